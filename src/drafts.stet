// A draft is a shipment that a session has planned, and that holds no bunches yet.
import ./age_limits
import ./amendments
import ./calendar { Day, Days, Week }
import ./changes
import ./groups { GroupId }
import ./rejection { Rejection }
import ./selection { Lot, Order, Window }
import ./shipments { Shipment, Terms }
import ./state { State }
import ./units { Name }
import ./warmth { accumulated }

pub data Draft {
  name: Name,
  shipment: Shipment,
  original: Shipment? = none,  // for an amendment, the saved shipment, without its losses
}

pub fn Draft.old_orders(self) -> [Order] {
  if @original is some(original) { original.orders } else { [] }
}

pub fn Draft.window(self, state: State) -> Window {
  Window {
    cutting_day: @shipment.terms.cutting_day,
    max_age: @shipment.max_age,
    target: state.maturity.target,
  }
}

// Whether a group is mature on a shipment's cutting day, and within its age limit.
pub spec fn is_fit(state: State, shipment: Shipment, week: Week) -> Bool {
  day = shipment.terms.cutting_day
  accumulated(state.readings, state.maturity, week, day) >= state.maturity.target.units
    and day.number - 7 * week.number <= shipment.max_age
}

// Whether a group has fit fruit standing that the shipment doesn't take.
spec fn leaves_fit_fruit(state: State, shipment: Shipment, id: GroupId) -> Bool {
  state.groups.row(id) is some(group)
    and group.standing > 0
    and is_fit(state, shipment, id.0)
    and not any order in shipment.orders {
      order.group_id() == id and order.bunches == group.standing
    }
}

// Each order is for fit bunches that are standing, at their field's yield.
spec fn takes_only_fit_fruit(state: State, shipment: Shipment) -> Bool {
  every order in shipment.orders {
    is_fit(state, shipment, order.week)
      and state.fields.row(order.field)?.box_yield == order.box_yield
      and state.groups.row((order.week, order.field)) is some(group)
      and 1 <= order.bunches <= group.standing
  }
}

// The orders go by week and then by field, and pass over no fit fruit.
spec fn takes_oldest_first(state: State, shipment: Shipment) -> Bool {
  selection.orders_are_in_order(shipment.orders) and every id: GroupId {
    if leaves_fit_fruit(state, shipment, id) {
      every order in shipment.orders { order.group_id() <= id }
    }
  }
}

// It's short only if there's no more fit fruit, and would be short without its last bunch.
spec fn takes_just_enough(state: State, shipment: Shipment) -> Bool {
  spare = selection.expected(shipment.orders) - 100 * shipment.terms.size
  if spare < 0 {
    every id: GroupId { not leaves_fit_fruit(state, shipment, id) }
  } else {
    shipment.orders.last() is some(last) and spare < last.box_yield.units
  }
}

pub fn plan(state: State, name: Name, terms: Terms, today: Day) -> Draft {
  // A draft is for what was asked, and has the grower's limit for that voyage.
  claim if succeeds {
    result.name == name
      and result.original is none
      and result.shipment.terms == terms
      and age_limits.max_age_for(state.age_limits, terms.voyage) == result.shipment.max_age
  }

  claim if succeeds { takes_only_fit_fruit(state, result.shipment) }
  claim if succeeds { takes_oldest_first(state, result.shipment) }
  claim if succeeds { takes_just_enough(state, result.shipment) }

  claim succeeds
    == (state.shipments.row(name) is none
      and 0 <= terms.cutting_day.number - today.number <= 365
      and state.age_limits.any(limit => limit.voyage >= terms.voyage))

  if state.shipments.has(name) { fail Rejection.shipment_exists }
  max_age = limit_for(state, terms, today)
  lots = lots_on(state, terms.cutting_day, max_age)
  Draft { name, shipment: Shipment(terms, max_age, state.maturity.target, lots) }
}

// Returns the age limit for some terms, and fails if they can't be planned today.
pub fn limit_for(state: State, terms: Terms, today: Day) -> Days {
  if terms.cutting_day < today { fail Rejection.past }
  if terms.cutting_day > today.plus(calendar.max_days) { fail Rejection.too_far }
  age_limits.max_age_for(state.age_limits, terms.voyage) else fail Rejection.no_limit
}

// Whether a lot has its group's standing bunches, its field's yield, and its warmth on a day.
spec fn is_recorded(state: State, lot: Lot, day: Day) -> Bool {
  state.groups.row((lot.week, lot.field))?.standing == lot.standing
    and state.fields.row(lot.field)?.box_yield == lot.box_yield
    and lot.warmth.units == accumulated(state.readings, state.maturity, lot.week, day)
}

// Lists the standing bunches as they'll be on a day, from the week that was `max_age` days earlier.
pub fn lots_on(state: State, day: Day, max_age: Days) -> List<Lot> {
  claim every lot in result { is_recorded(state, lot, day) }

  // No group is listed twice, and none that's on the plants and within the limit is left out.
  claim selection.lots_are_in_order(result)
  claim every id: GroupId {
    if state.groups.row(id) is not none and 0 <= day.number - 7 * id.0.number <= max_age {
      any lot in result { lot.group_id() == id }
    }
  }

  oldest = day.plus(-max_age).week()
  warmth = state.warmth_on(day, oldest)
  var lots = List<Lot>()
  for row in state.groups.all().from(oldest).through(day.week()) {
    invariant every lot in lots { is_recorded(state, lot, day) }
    invariant selection.lots_are_in_order(lots)
    invariant every id: GroupId {
      if _rest.rows_left().has(id) {
        every lot in lots { lot.group_id() < id }
      }
    }

    invariant every id: GroupId {
      if state.groups.row(id) is not none and 0 <= day.number - 7 * id.0.number <= max_age {
        _rest.rows_left().has(id) or any lot in lots { lot.group_id() == id }
      }
    }

    (week, field) = row.key()
    standing = row.value().standing
    box_yield = state.fields.get(field)?.box_yield else panic("fields are never removed")
    lots.push(Lot { week, field, standing, box_yield, warmth: warmth.of(week) })
  }

  lots
}

// Fails unless planning again would give the same orders, from the same original. Changes to other
// groups don't matter.
pub fn Draft.check_is_current(self, state: State, today: Day) {
  again = if @original is none {
    plan(state, @name, @shipment.terms, today)
  } else {
    amendments.plan(state, @name, @shipment.terms, today)
  }

  if again != self { fail Rejection.stale }
}

pub spec fn Draft.is_full(self) -> Bool {
  selection.expected(@shipment.orders) >= 100 * @shipment.terms.size
}

pub fn Draft.commit(self, edit state: State, today: Day) {
  // What's saved is what the draft showed, with no losses to get back.
  claim if succeeds {
    state.shipments.row(@name) == @shipment and @shipment.lost.is_empty()
  }

  claim state.keeps_all_but(old state, @name)
  claim if succeeds {
    state.has_reassigned(old state, @old_orders(), @shipment.orders)
  }

  claim if succeeds and (old state).is_valid() { state.is_valid() }

  // It only replaces the shipment that was amended, with the terms, limit and orders that it had
  // then.
  claim if succeeds {
    (old state).shipments.row(@name)?.without_losses() == @original
      and (old state).waiting(@name)?.without_losses() == @original
  }

  // Whatever has happened since it was drafted, it's full, and right for the records as they are.
  claim if succeeds {
    @is_full()
      and today <= @shipment.terms.cutting_day
      and if @original is none {
        takes_only_fit_fruit(old state, @shipment)
          and takes_oldest_first(old state, @shipment)
          and takes_just_enough(old state, @shipment)
      } else {
        amendments.follows_rules(old state, self)
      }
  }

  // Amending again straight afterward, on the same terms, moves nothing.
  claim if succeeds and @original is not none {
    if amendments.plan(state, @name, @shipment.terms, today) returns again {
      again.shipment == @shipment
    }
  }

  // A full draft or amendment that would be planned again is never refused.
  claim if plan(old state, @name, @shipment.terms, today) returns again {
    if again == self and @is_full() { succeeds }
  }

  claim if amendments.plan(old state, @name, @shipment.terms, today) returns again {
    if again == self and @is_full() { succeeds }
  }

  @check_is_current(state, today)
  if @shipment.shortfall() > 0 { fail Rejection.short }

  // Both steps are in one change to the store, so nothing can see or save the records in between.
  if @original is not none { state.cancel(@name) }
  state.add_shipment(@name, @shipment)
  prove if @original is not none { amendments.is_settled(state, @shipment) }
}

// Its oldest order's week. If it has no orders, it's the oldest week that it found immature.
fn Draft.oldest_week_judged(self, state: State) -> Week? {
  if @shipment.orders.first() is some(order) { return order.week }
  Window { cutting_day, max_age, .. } = @window(state)
  standing = lots_on(state, cutting_day, max_age).filter(lot => lot.standing > 0)
  weeks = standing.map(lot => lot.week) + @old_orders().map(order => order.week)
  weeks.filter(week => week.age_on(cutting_day) <= max_age).min()
}

pub fn Draft.summary(self, state: State, today: Day) -> Text {
  // The oldest week's days include those of all the others.
  unread_days = @oldest_week_judged(state).map(week => state.unread_days(week, today)) else 0
  "max_age={@shipment.max_age} orders={@shipment.orders.size} bunches={@shipment.bunches()} "
    + "boxes={@shipment.boxes()} short={@shipment.shortfall()} unread_days={unread_days}"
}
