// Chooses the bunches that fill a shipment.
import ./calendar { Day, Days, Week }
import ./groups { GroupId }
import ./units { Boxes, BoxYield, Bunches, Name }
import ./warmth { DegreeDays, TargetWarmth }

// A group's standing bunches, with the warmth that they'll have had by the cutting day.
pub data Lot { week: Week, field: Name, standing: Bunches, box_yield: BoxYield, warmth: DegreeDays }

pub fn Lot.group_id(self) -> GroupId { (@week, @field) }

// What fruit has to meet if it's to be cut on one day for one voyage.
pub data Window { cutting_day: Day, max_age: Days, target: TargetWarmth }

pub fn Window.admits(self, lot: Lot) -> Bool {
  claim result == (lot.warmth >= @target and @cutting_day.number - 7 * lot.week.number <= @max_age)

  lot.warmth >= @target and lot.week.age_on(@cutting_day) <= @max_age
}

// An order to cut some of one group's bunches.
pub data Order { week: Week, field: Name, bunches: Bunches, box_yield: BoxYield }

pub fn Order.group_id(self) -> GroupId { (@week, @field) }

pub fn Order.boxes(self) -> Boxes { @box_yield * @bunches }

pub fn total_boxes(orders: [Order]) -> Boxes {
  claim result.units == expected(orders)

  orders.sum(order => order.boxes())
}

// The bunches that some orders take from one group.
pub spec fn taken_from(orders: [Order], id: GroupId) -> Int {
  orders.sum(order => if (order.week, order.field) == id { order.bunches } else { 0 })
}

spec fn comes_from(order: Order, lot: Lot) -> Bool {
  order.week == lot.week
    and order.field == lot.field
    and order.box_yield == lot.box_yield
    and 1 <= order.bunches <= lot.standing
}

spec fn takes_all_of(orders: [Order], lot: Lot) -> Bool {
  lot.standing == 0
    or any order in orders { comes_from(order, lot) and order.bunches == lot.standing }
}

// In hundredths of a box.
pub spec fn expected(orders: [Order]) -> Int {
  orders.sum(order => order.box_yield.units * order.bunches)
}

// By week and then by field, with no group twice.
pub spec fn lots_are_in_order(lots: [Lot]) -> Bool {
  every later in 0..lots.size {
    every earlier in 0..later { lots[earlier].group_id() < lots[later].group_id() }
  }
}

pub spec fn orders_are_in_order(orders: [Order]) -> Bool {
  every later in 0..orders.size {
    every earlier in 0..later { orders[earlier].group_id() < orders[later].group_id() }
  }
}

// Lots of the same week are taken in the order given.
pub fn select(lots: [Lot], window: Window, wanted: Boxes) -> List<Order> {
  // Only standing fruit is taken, and only if it's mature and within the age limit.
  claim every order in result {
    any lot in lots { comes_from(order, lot) and window.admits(lot) }
  }

  // No such fruit is left behind while younger fruit is taken.
  claim every lot in lots {
    every order in result {
      if window.admits(lot) and lot.week.number < order.week.number { takes_all_of(result, lot) }
    }
  }

  // The shipment is only short if there's no more such fruit.
  claim expected(result) >= wanted.units or every lot in lots {
    if window.admits(lot) { takes_all_of(result, lot) }
  }

  // It would be short without its last bunch.
  claim if result.last() is some(last) { expected(result) - last.box_yield.units < wanted.units }

  claim if wanted <= 0 { result.is_empty() }

  // If a week's lots come in the order of their fields, that's the order in which they're used up.
  claim if lots_are_in_order(lots) {
    orders_are_in_order(result) and every lot in lots {
      every order in result {
        if window.admits(lot) and lot.group_id() < order.group_id() { takes_all_of(result, lot) }
      }
    }
  }

  ready = lots.filter(lot => lot.standing > 0 and window.admits(lot))
  prove if lots_are_in_order(lots) { lots_are_in_order(ready) }
  oldest_first = ready.sorted_by(lot => lot.week.number)
  prove if lots_are_in_order(lots) { lots_are_in_order(oldest_first) }
  fill(oldest_first, wanted)
}

// Takes whole lots from the front, and then as much of one as is still needed.
fn fill(lots: [Lot], wanted: Boxes) -> List<Order> {
  require lots.all(lot => lot.standing > 0)
  claim result.size <= lots.size
  claim if wanted <= 0 { result.is_empty() }
  claim every i in 0..result.size { comes_from(result[i], lots[i]) }
  claim every i in 0..result.size {
    result[i].bunches == lots[i].standing
      or (i == result.size - 1 and expected(result) >= wanted.units)
  }

  claim result.size == lots.size or expected(result) >= wanted.units
  claim if result.last() is some(last) { expected(result) - last.box_yield.units < wanted.units }

  var orders = List<Order>(), missing = wanted.units  // in hundredths of a box
  for at, lot in lots {
    invariant orders.size == at and missing == wanted.units - expected(orders)

    if missing <= 0 { break }
    bunches = min(lot.standing, missing.ceil_div(lot.box_yield.units))
    orders.push(Order { week: lot.week, field: lot.field, bunches, box_yield: lot.box_yield })
    missing -= lot.box_yield.units * bunches
  }

  orders
}
