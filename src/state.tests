test "a full plantation can change a field, but can't add one" {
  var state = State.new()
  for number in 0..1_000 { state.set_field("field-{number}", 1) }

  state.set_field("field-0", 2)
  expect state.fields.get("field-0")?.box_yield == 2
  expect state.set_field("one-more", 1) fails :too_many_fields
}

const today = Day { number: 791 }
const red = Label { field: "north", week: Week { number: 100 }, color: "red" }

// Returns whether the rules allow an edit, starting from a shipment that has 10 of 50 bunches.
// The edits below break the rules on purpose, which no command does.
fn is_allowed(make_edit: fn(edit State) fails Rejection) -> Bool {
  var before = State.new()
  before.set_field("north", 1)
  before.set_rotation(Rotation { first_week: red.week, colors: ["red"] })
  before.set_age_limits([age_limits.AgeLimit { voyage: 10, max_age: 98 }])
  before.tag(red, 50, today)
  before.add_shipment("ship", shipment_with_limit(98))

  var after = copy before, tx = saved_state.fake_tx("", Moment.epoch())
  make_edit(edit after)
  saved_state.run_rules(before, after, edit tx)
  tx.broken_rule is none
}

fn shipment_with_limit(max_age: calendar.Days) -> Shipment {
  lot = selection.Lot { week: red.week, field: "north", standing: 50, box_yield: 1, warmth: 900 }
  Shipment(shipments.Terms { cutting_day: today, size: 10, voyage: 10 }, max_age, 900, [lot])
}

test "orders and assigned bunches only change together" {
  expect is_allowed(state => state.cancel("ship"))
  expect not is_allowed(state => state.shipments.remove("ship"))
  expect not is_allowed(state => state.shipments.put("twin", shipment_with_limit(98)))
  expect not is_allowed(state => state.groups.remove(red.id()))
}

test "bunches are only harvested with their shipment" {
  expect is_allowed(state => state.harvest("ship", today, today))
  expect not is_allowed(state => {
    state.cancel("ship")
    _ = state.groups.update(red.id(), group => {
      group.assign(10)
      group.harvest(10)
    })
  })
}

test "a shipment can't have another limit than the grower's" {
  expect is_allowed(state => state.add_shipment("next", shipment_with_limit(98)))
  expect not is_allowed(state => state.add_shipment("next", shipment_with_limit(99)))
  expect not is_allowed(state => { state.age_limits = [] })
}

test "a group can't change color" {
  expect not is_allowed(state => {
    state.cancel("ship")
    state.groups.put(red.id(), Group("blue", 50))
  })
}
