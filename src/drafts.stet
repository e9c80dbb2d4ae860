// A draft is a shipment that a session has planned, and that holds no bunches yet.
import ./age_limits
import ./calendar { Day, Days }
import ./rejection { Rejection }
import ./selection { Lot }
import ./shipments { Shipment, Terms }
import ./state { State }
import ./units { Name }

pub data Draft { name: Name, shipment: Shipment }

pub fn plan(state: State, name: Name, terms: Terms, today: Day) -> Draft {
  // A draft is for what was asked, and has the grower's limit for that voyage.
  claim if succeeds {
    result.name == name
      and result.shipment.terms == terms
      and age_limits.max_age_for(state.age_limits, terms.voyage) == result.shipment.max_age
  }

  if state.shipments.has(name) { fail Rejection.shipment_exists }
  if terms.cutting_day < today { fail Rejection.past }
  if terms.cutting_day > today.plus(calendar.max_days) { fail Rejection.too_far }
  max_age = age_limits.max_age_for(state.age_limits, terms.voyage) else fail Rejection.no_limit
  lots = lots_on(state, terms.cutting_day, max_age)
  Draft { name, shipment: Shipment(terms, max_age, state.maturity.target, lots) }
}

// Lists the standing bunches as they'll be on a day, from the week that was `max_age` days earlier.
pub fn lots_on(state: State, day: Day, max_age: Days) -> List<Lot> {
  oldest = day.plus(-max_age).week()
  warmth = state.warmth_on(day, oldest)
  var lots = List<Lot>()
  for row in state.groups.all().from(oldest).through(day.week()) {
    (week, field) = row.key()
    standing = row.value().standing
    box_yield = state.fields.get(field)?.box_yield else panic("fields are never removed")
    lots.push(Lot { week, field, standing, box_yield, warmth: warmth.of(week) })
  }

  lots
}

// Fails unless planning again would give the same orders. Changes to other groups don't matter.
pub fn Draft.check_is_current(self, state: State, today: Day) {
  if plan(state, @name, @shipment.terms, today) != self { fail Rejection.stale }
}

pub fn Draft.commit(self, edit state: State, today: Day) {
  // What's saved is what the draft showed.
  claim if succeeds { state.shipments.row(@name) == @shipment }

  @check_is_current(state, today)
  if @shipment.shortfall() > 0 { fail Rejection.short }
  state.add_shipment(@name, @shipment)
}

pub fn Draft.summary(self, state: State, today: Day) -> Text {
  // The oldest week's days include those of all the others.
  unread_days = @shipment.orders.first().map(order => state.unread_days(order.week, today)) else 0
  "max_age={@shipment.max_age} orders={@shipment.orders.size} bunches={@shipment.bunches()} "
    + "boxes={@shipment.boxes()} short={@shipment.shortfall()} unread_days={unread_days}"
}
