// On this Monday, week 100 is 91 days old.
const test_window = Window { cutting_day: Day { number: 791 }, max_age: 91, target: 900 }

fn lot_of(week: Int, field: Name, standing: Bunches, warmth: DegreeDays = 900) -> Lot {
  Lot { week: Week { number: week }, field, standing, box_yield: 1.25, warmth }
}

fn chosen(lots: [Lot], wanted: Boxes) -> Text {
  select(lots, test_window, wanted)
    .map(order => "{order.week.number}/{order.field}={order.bunches}")
    .join(" ")
}

test "the oldest lots go first, and the last is cut in part" {
  lots = [lot_of(102, "a", 8), lot_of(101, "b", 8), lot_of(101, "c", 8), lot_of(100, "d", 8)]
  expect chosen(lots, 1) == "100/d=1"
  expect chosen(lots, 10) == "100/d=8"
  expect chosen(lots, 11) == "100/d=8 101/b=1"
  expect chosen(lots, 25) == "100/d=8 101/b=8 101/c=4"
  expect chosen(lots, 41) == "100/d=8 101/b=8 101/c=8 102/a=8"
}

test "fruit that's too old, immature or gone is passed over" {
  lots = [lot_of(99, "old", 8), lot_of(100, "gone", 0), lot_of(101, "cold", 8, 899.99)]
  expect chosen(lots, 5) == ""
  expect chosen([], 5) == ""
}

test "the age limit is met to the day" {
  expect test_window.admits(lot_of(100, "a", 1))
  expect not Window { ..test_window, cutting_day: Day { number: 792 } }.admits(lot_of(100, "a", 1))
}
