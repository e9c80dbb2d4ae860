test "a full plantation can change a field, but can't add one" {
  var state = State.new()
  for number in 0..1_000 { state.set_field("field-{number}", 1) }

  state.set_field("field-0", 2)
  expect state.fields.get("field-0")?.box_yield == 2
  expect state.set_field("one-more", 1) fails :too_many_fields
}
