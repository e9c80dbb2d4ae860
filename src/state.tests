test "a full plantation can change a field, but can't add one" {
  var state = State.new()
  for number in 0..1_000 { state.set_field("field-{number}", 1) }

  state.set_field("field-0", 2)
  expect state.fields.get("field-0")?.box_yield == 2
  expect state.set_field("one-more", 1) fails :too_many_fields
}

const today = Day { number: 791 }
const red = Label { field: "north", week: Week { number: 100 }, color: "red" }

// A plantation whose one shipment has 10 of 50 bunches.
fn with_waiting_ship() -> State {
  var state = State.new()
  state.set_field("north", 1)
  state.set_rotation(Rotation { first_week: red.week, colors: ["red"] })
  state.set_age_limits([age_limits.AgeLimit { voyage: 10, max_age: 98 }])
  state.tag(red, 50, today)
  state.add_shipment("ship", shipment_with_limit(98))
  state
}

fn shipment_with_limit(max_age: calendar.Days) -> Shipment {
  lot = selection.Lot { week: red.week, field: "north", standing: 50, box_yield: 1, warmth: 900 }
  Shipment(shipments.Terms { cutting_day: today, size: 10, voyage: 10 }, max_age, 900, [lot])
}

// Returns the first rule that an edit breaks. The edits below do that on purpose, unlike commands.
fn broken_from(before: State, make_edit: fn(edit State) fails Rejection) -> Text? {
  var after = copy before, tx = saved_state.fake_tx("", Moment.epoch())
  make_edit(edit after)
  saved_state.run_rules(before, after, edit tx)
  tx.broken_rule.map(rule => "{rule.text()}")
}

fn broken_by(make_edit: fn(edit State) fails Rejection) -> Text? {
  broken_from(with_waiting_ship(), make_edit)
}

test "orders and assigned bunches only change together" {
  rule = "a group's assigned bunches are those in waiting orders"
  expect broken_by(state => state.cancel("ship")) is none
  expect broken_by(state => state.shipments.remove("ship")) == rule
  expect broken_by(state => state.shipments.put("twin", shipment_with_limit(98))) == rule
  expect broken_by(state => state.groups.remove(red.id())) == rule
}

test "bunches are only harvested with their shipment" {
  expect broken_by(state => state.harvest("ship", today, today)) is none
  broken = broken_by(state => {
    state.cancel("ship")
    _ = state.groups.update(red.id(), group => {
      group.assign(10)
      group.harvest(10)
    })
  })

  expect broken == "a group's harvested bunches are those in harvested orders"
}

test "a harvested shipment can't be given another day, or taken back with its bunches" {
  rule = "a harvested shipment never changes"
  var cut = with_waiting_ship()
  cut.harvest("ship", today, today)
  expect broken_from(cut, state => state.lose_standing(red, 1)) is none

  redated = broken_from(cut, state => {
    _ = state.shipments.update("ship", shipment => shipment.harvest(today.plus(1)))
  })

  taken_back = broken_from(cut, state => {
    state.shipments.remove("ship")
    state.groups.put(red.id(), Group("red", 50))
  })

  expect redated == rule and taken_back == rule
}

test "a shipment can't have another limit than the grower's" {
  rule = "a waiting shipment has the grower's limit"
  expect broken_by(state => state.add_shipment("next", shipment_with_limit(98))) is none
  expect broken_by(state => state.add_shipment("next", shipment_with_limit(99))) == rule
  expect broken_by(state => { state.age_limits = [] }) == rule

  stretched = broken_by(state => {
    _ = state.shipments.update("ship", shipment => shipment.set_max_age(365))
    state.harvest("ship", today.plus(30), today.plus(30))
  })

  expect stretched == rule
}

test "a group can't change color" {
  broken = broken_by(state => {
    state.cancel("ship")
    state.groups.put(red.id(), Group("blue", 50))
  })

  expect broken == "a group never changes color"
}

test "a group can't have another color than its week's, whichever of the two is changed" {
  rule = "a group has its week's color"
  earlier = Week { number: 99 }
  expect broken_by(state => state.groups.put((red.week, "south"), Group("red", 5))) is none
  expect broken_by(state => state.groups.put((red.week, "south"), Group("blue", 5))) == rule
  expect broken_by(state => state.groups.put((earlier, "north"), Group("red", 5))) == rule

  expect broken_by(state => state.rotations.put(earlier, ["blue"])) is none
  expect broken_by(state => state.rotations.put(red.week, ["blue", "red"])) == rule
  expect broken_by(state => state.rotations.remove(red.week)) == rule
}

test "a used slip can't be freed, or given to another report" {
  rule = "a used slip is kept for good"
  loss = Report { label: red, count: 4, kind: :standing_loss }
  var used = with_waiting_ship()
  _ = used.record(loss, "a1")
  expect broken_from(used, state => { _ = state.record(loss, "a2") }) is none
  expect broken_from(used, state => state.slips.remove("a1")) == rule
  expect broken_from(used, state => state.slips.put("a1", Report { ..loss, count: 5 })) == rule
}
