// An amendment is a draft that starts from a waiting shipment's orders, and replaces that shipment.
import ./age_limits
import ./calendar { Day }
import ./drafts { Draft, is_fit }
import ./groups { GroupId }
import ./reselection { are_tidy, need_last_bunch }
import ./selection { expected, taken_from }
import ./shipments { Shipment, Terms }
import ./state { State }
import ./units { Name }

// How many more of a group's bunches the shipment has once it's amended.
spec fn gain(draft: Draft, id: GroupId) -> Int {
  taken_from(draft.shipment.orders, id) - taken_from(draft.old_orders(), id)
}

// Each order is for fit fruit that's standing or is the shipment's own, at its field's yield.
spec fn takes_only_fit_fruit(state: State, draft: Draft) -> Bool {
  has_only_fit_fruit(state, draft.shipment) and every order in draft.shipment.orders {
    state.groups.row(order.group_id()) is some(group)
      and order.bunches <= taken_from(draft.old_orders(), order.group_id()) + group.standing
  }
}

spec fn has_only_fit_fruit(state: State, shipment: Shipment) -> Bool {
  every order in shipment.orders {
    is_fit(state, shipment, order.week)
      and state.fields.row(order.field)?.box_yield == order.box_yield
      and state.groups.row(order.group_id()) is not none
  }
}

// A fit bunch is freed only if the shipment is full without it, and has no later order.
spec fn frees_only_unfit_or_surplus(state: State, draft: Draft) -> Bool {
  every id: GroupId {
    if state.groups.row(id) is not none
        and is_fit(state, draft.shipment, id.0)
        and gain(draft, id) < 0 {
      draft.is_full() and every order in draft.shipment.orders { order.group_id() <= id }
    }
  }
}

// Fit fruit is left standing only if the shipment is full, and nothing later is added.
spec fn adds_oldest_first(state: State, draft: Draft) -> Bool {
  every id: GroupId {
    if state.groups.row(id) is some(group)
        and is_fit(state, draft.shipment, id.0)
        and gain(draft, id) < group.standing {
      draft.is_full() and every later: GroupId {
        if id < later { gain(draft, later) <= 0 }
      }
    }
  }
}

pub spec fn follows_rules(state: State, draft: Draft) -> Bool {
  are_tidy(draft.shipment.orders)
    and need_last_bunch(draft.shipment.orders, 100 * draft.shipment.terms.size)
    and takes_only_fit_fruit(state, draft)
    and frees_only_unfit_or_surplus(state, draft)
    and adds_oldest_first(state, draft)
}

// Whether a shipment's fruit is all fit, at the current yields, and just fills it.
pub spec fn is_settled(state: State, shipment: Shipment) -> Bool {
  are_tidy(shipment.orders)
    and has_only_fit_fruit(state, shipment)
    and expected(shipment.orders) >= 100 * shipment.terms.size
    and need_last_bunch(shipment.orders, 100 * shipment.terms.size)
}

pub fn plan(state: State, name: Name, terms: Terms, today: Day) -> Draft {
  // It's for what was asked, starts from the saved shipment, and has the grower's limit.
  claim if succeeds {
    result.name == name
      and result.original == state.shipments.row(name)?.without_losses()
      and result.shipment.status is :waiting
      and result.shipment.terms == terms
      and age_limits.max_age_for(state.age_limits, terms.voyage) == result.shipment.max_age
  }

  claim if succeeds { follows_rules(state, result) }
  claim if succeeds and result.original is some(was) {
    if was.terms == terms and was.max_age == result.shipment.max_age and is_settled(state, was) {
      result.shipment == was
    }
  }

  claim succeeds
    == (state.waiting(name) is not none
      and 0 <= terms.cutting_day.number - today.number <= 365
      and state.age_limits.any(limit => limit.voyage >= terms.voyage))

  // What it has lost plays no part in an amendment, so that mustn't make one stale.
  original = state.waiting_shipment(name).without_losses()
  max_age = drafts.limit_for(state, terms, today)
  lots = drafts.lots_on(state, terms.cutting_day, max_age)
  Draft { name, shipment: original.amended(terms, max_age, state.maturity.target, lots), original }
}
