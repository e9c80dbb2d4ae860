// What state a shipment's fruit is in on the day of its cut, and whether to warn the crew of it.
import ./calendar { Day }
import ./selection { Order }
import ./shipments { Shipment }
import ./state { State }
import ./warmth { DegreeDays }

pub type Warning = too_old | immature

// The state of one order's fruit.
pub data Condition { order: Order, age: Int, warmth: DegreeDays, warning: Warning? }

pub fn inspect(state: State, shipment: Shipment, today: Day) -> List<Condition> {
  oldest = shipment.oldest_week() else return []
  day = shipment.day_of_cut(today)
  by_week = state.warmth_on(day, oldest)
  shipment.orders.map(order => {
    age = order.week.age_on(day)
    warmth = by_week.of(order.week)
    warning: Warning? = match shipment.status {
      :waiting if age > shipment.max_age => :too_old
      :waiting if warmth < state.maturity.target => :immature
      else => none
    }

    Condition { order, age, warmth, warning }
  })
}

pub fn bunches_with(conditions: [Condition], warning: Warning) -> Int {
  conditions.sum(condition => if condition.warning == warning {
    condition.order.bunches
  } else {
    0
  })
}
