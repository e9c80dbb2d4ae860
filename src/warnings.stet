// What state a shipment's fruit is in on the day of its cut, and whether to warn the crew of it.
import ./calendar { Day }
import ./selection { Order }
import ./shipments { Shipment }
import ./state { State }
import ./warmth { accumulated, DegreeDays }

pub type Warning = too_old | immature

// The state of one order's fruit.
pub data Condition { order: Order, age: Int, warmth: DegreeDays, warning: Warning? }

// Whether it has the age and warmth that the records give its fruit on a day.
spec fn Condition.is_for(self, state: State, day: Day) -> Bool {
  @age == day.number - 7 * @order.week.number
    and @warmth.units == accumulated(state.readings, state.maturity, @order.week, day)
}

pub fn inspect(state: State, shipment: Shipment, today: Day) -> List<Condition> {
  claim result.map(condition => condition.order) == shipment.orders
  claim every condition in result { condition.is_for(state, shipment.day_of_cut(today)) }

  claim every condition in result {
    if shipment.status is :harvested {
      condition.warning is none
    } else {
      (condition.warning is none)
          == (condition.warmth >= state.maturity.target and condition.age <= shipment.max_age)
        and (condition.warning is some(:too_old)) == (condition.age > shipment.max_age)
    }
  }

  // A crew that cuts a due shipment with no warnings doesn't then have its harvest refused.
  claim if shipment.status is :waiting and shipment.terms.cutting_day <= today {
    shipment.may_be_cut_on(today) or any condition in result { condition.warning is some(:too_old) }
  }

  oldest = shipment.oldest_week() else return []
  day = shipment.day_of_cut(today)
  by_week = state.warmth_on(day, oldest)
  shipment.orders.map(order => {
    age = order.week.age_on(day)
    warmth = by_week.of(order.week)
    warning: Warning? = match shipment.status {
      :waiting if age > shipment.max_age => :too_old
      :waiting if warmth < state.maturity.target => :immature
      else => none
    }

    Condition { order, age, warmth, warning }
  })
}

pub fn bunches_with(conditions: [Condition], warning: Warning) -> Int {
  conditions.sum(condition => if condition.warning == warning {
    condition.order.bunches
  } else {
    0
  })
}
