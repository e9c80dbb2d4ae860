// An amendment is a draft that starts from a waiting shipment's orders, and replaces that shipment.
import ./calendar { Day }
import ./drafts { Draft }
import ./shipments { Terms }
import ./state { State }
import ./units { Name }

pub fn plan(state: State, name: Name, terms: Terms, today: Day) -> Draft {
  original = state.waiting_shipment(name)
  max_age = drafts.limit_for(state, terms, today)
  lots = drafts.lots_on(state, terms.cutting_day, max_age)
  Draft { name, shipment: original.amended(terms, max_age, state.maturity.target, lots), original }
}
