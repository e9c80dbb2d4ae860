import ./calendar { Day, Week }
import ./units { BoxYield, Bunches, Name }

// On this Monday, week 100 is 91 days old.
const test_window = Window { cutting_day: Day { number: 791 }, max_age: 91, target: 900 }

fn lot_of(week: Int, field: Name, standing: Bunches, box_yield: BoxYield = 1) -> Lot {
  Lot { week: Week { number: week }, field, standing, box_yield, warmth: 900 }
}

fn order_of(week: Int, field: Name, bunches: Bunches) -> Order {
  Order { week: Week { number: week }, field, bunches, box_yield: 1 }
}

fn chosen(orders: [Order], lots: [Lot], wanted: Boxes) -> Text {
  reselect(orders, lots, test_window, wanted)
    .map(order => "{order.week.number}/{order.field}={order.bunches}")
    .join(" ")
}

test "fit orders are kept, the oldest fruit is added, and any surplus comes off the end" {
  orders = [order_of(101, "b", 4), order_of(102, "a", 4)]
  lots = [lot_of(100, "c", 2), lot_of(101, "a", 2), lot_of(101, "b", 2), lot_of(102, "a", 0)]
  expect chosen(orders, lots, 3) == "101/b=3"
  expect chosen(orders, lots, 4) == "101/b=4"
  expect chosen(orders, lots, 8) == "101/b=4 102/a=4"
  expect chosen(orders, lots, 9) == "100/c=1 101/b=4 102/a=4"
  expect chosen(orders, lots, 13) == "100/c=2 101/a=2 101/b=5 102/a=4"
  expect chosen(orders, lots, 99) == "100/c=2 101/a=2 101/b=6 102/a=4"
  expect chosen([], lots, 3) == "100/c=2 101/a=1"
}

test "orders for fruit that's too old or immature are freed" {
  orders = [order_of(99, "a", 4), order_of(101, "a", 4)]
  lots = [lot_of(99, "a", 9), lot_of(100, "a", 3), Lot { ..lot_of(101, "a", 9), warmth: 899.99 }]
  expect chosen(orders, lots, 8) == "100/a=3"
  expect chosen(orders, [], 8) == ""
}

test "kept bunches count at their lot's yield" {
  expect chosen([order_of(100, "a", 8)], [lot_of(100, "a", 9, 2)], 8) == "100/a=4"
  expect chosen([order_of(100, "a", 8)], [lot_of(100, "a", 9, 0.5)], 8) == "100/a=16"
}

test "a heavy bunch can displace several later orders, but no earlier one" {
  orders = [order_of(100, "a", 3), order_of(102, "a", 2), order_of(103, "a", 1)]
  lots = [lot_of(100, "a", 0), lot_of(101, "b", 5, 10), lot_of(102, "a", 0), lot_of(103, "a", 0)]
  expect chosen(orders, lots, 7) == "100/a=3 101/b=1"
  expect chosen(orders, lots, 14) == "100/a=3 101/b=1 102/a=1"
}
