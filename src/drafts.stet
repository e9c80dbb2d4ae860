// A draft is a shipment that a session has planned, and that holds no bunches yet.
import ./age_limits
import ./calendar { Day, Days }
import ./groups { GroupId }
import ./rejection { Rejection }
import ./selection { Lot }
import ./shipments { Shipment, Terms }
import ./state { State }
import ./units { Name }
import ./warmth { accumulated }

pub data Draft { name: Name, shipment: Shipment }

pub fn plan(state: State, name: Name, terms: Terms, today: Day) -> Draft {
  // A draft is for what was asked, and has the grower's limit for that voyage.
  claim if succeeds {
    result.name == name
      and result.shipment.terms == terms
      and age_limits.max_age_for(state.age_limits, terms.voyage) == result.shipment.max_age
  }

  if state.shipments.has(name) { fail Rejection.shipment_exists }
  if terms.cutting_day < today { fail Rejection.past }
  if terms.cutting_day > today.plus(calendar.max_days) { fail Rejection.too_far }
  max_age = age_limits.max_age_for(state.age_limits, terms.voyage) else fail Rejection.no_limit
  lots = lots_on(state, terms.cutting_day, max_age)
  Draft { name, shipment: Shipment(terms, max_age, state.maturity.target, lots) }
}

// Whether a lot has its group's standing bunches, its field's yield, and its warmth on a day.
spec fn is_recorded(state: State, lot: Lot, day: Day) -> Bool {
  state.groups.row((lot.week, lot.field))?.standing == lot.standing
    and state.fields.row(lot.field)?.box_yield == lot.box_yield
    and lot.warmth.units == accumulated(state.readings, state.maturity, lot.week, day)
}

// Lists the standing bunches as they'll be on a day, from the week that was `max_age` days earlier.
pub fn lots_on(state: State, day: Day, max_age: Days) -> List<Lot> {
  claim every lot in result { is_recorded(state, lot, day) }

  // No group is listed twice, and none that's on the plants and within the limit is left out.
  claim every later in 0..result.size {
    every earlier in 0..later { result[earlier].group_id() < result[later].group_id() }
  }

  claim every id: GroupId {
    if state.groups.row(id) is not none and 0 <= day.number - 7 * id.0.number <= max_age {
      any lot in result { lot.group_id() == id }
    }
  }

  oldest = day.plus(-max_age).week()
  warmth = state.warmth_on(day, oldest)
  var lots = List<Lot>()
  for row in state.groups.all().from(oldest).through(day.week()) {
    invariant every lot in lots { is_recorded(state, lot, day) }
    invariant every later in 0..lots.size {
      every earlier in 0..later { lots[earlier].group_id() < lots[later].group_id() }
    }

    invariant every id: GroupId {
      if _rest.rows_left().has(id) {
        every lot in lots { lot.group_id() < id }
      }
    }

    invariant every id: GroupId {
      if state.groups.row(id) is not none and 0 <= day.number - 7 * id.0.number <= max_age {
        _rest.rows_left().has(id) or any lot in lots { lot.group_id() == id }
      }
    }

    (week, field) = row.key()
    standing = row.value().standing
    box_yield = state.fields.get(field)?.box_yield else panic("fields are never removed")
    lots.push(Lot { week, field, standing, box_yield, warmth: warmth.of(week) })
  }

  lots
}

// Fails unless planning again would give the same orders. Changes to other groups don't matter.
pub fn Draft.check_is_current(self, state: State, today: Day) {
  if plan(state, @name, @shipment.terms, today) != self { fail Rejection.stale }
}

pub fn Draft.commit(self, edit state: State, today: Day) {
  // What's saved is what the draft showed.
  claim if succeeds { state.shipments.row(@name) == @shipment }

  @check_is_current(state, today)
  if @shipment.shortfall() > 0 { fail Rejection.short }
  state.add_shipment(@name, @shipment)
}

pub fn Draft.summary(self, state: State, today: Day) -> Text {
  // The oldest week's days include those of all the others.
  unread_days = @shipment.orders.first().map(order => state.unread_days(order.week, today)) else 0
  "max_age={@shipment.max_age} orders={@shipment.orders.size} bunches={@shipment.bunches()} "
    + "boxes={@shipment.boxes()} short={@shipment.shortfall()} unread_days={unread_days}"
}
