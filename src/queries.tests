import ./ribbons { Rotation }

type NameNumber = Int where 0 <= it <= 2
type WeekNumber = Int where 0 <= it <= 5

// The plantation doesn't have the last of each.
const field_names: List<Name> = ["north", "south", "west"]
const color_names: List<Name> = ["red", "blue", "black"]

// Returns the week, color and field of each row, or else why the query was refused.
fn listed_by(query: fn() -> Sheet fails Rejection) -> List<Text> {
  sheet = query() catch reason { return [reason.name] }
  sheet.rows.map(row => row.words().list()[..3].join(" "))
}

test "BUNCHES, HISTORY and COUNT all find just the groups that a filter names" (
  tagged_weeks: WeekNumber,
  field: NameNumber?,
  color: NameNumber?,
  first: WeekNumber?,
  last: WeekNumber?,
) {
  today = Day { number: 100 }
  filter = Filter {
    field: field.map(at => field_names[at]),
    color: color.map(at => color_names[at]),
    first_week: first.map(number => Week { number }),
    last_week: last.map(number => Week { number }),
  }

  var state = State.new(), expected = List<Text>()
  state.set_rotation(Rotation { first_week: Week { number: 0 }, colors: ["red", "blue"] })
  for name in field_names[..2] { state.set_field(name, 1) }

  for number in 0..tagged_weeks {
    for at in 0..2 {
      label = groups.Label {
        field: field_names[at],
        week: Week { number },
        color: color_names[number % 2],
      }

      state.tag(label, 1, today)
      is_named = (field is none or field == at) and (color is none or color == number % 2)
      if is_named and (first else 0) <= number <= (last else 5) {
        expected.push("{label.week} {label.color} {label.field}")
      }
    }
  }

  if filter.field == "west" {
    expected = ["no_field"]
    expect count(state, filter) fails :no_field
  } else {
    expect count(state, filter).starts_with("groups={expected.size} ")
  }

  expect listed_by(() => history(state, filter)) == expected
  expect listed_by(() => bunches(state, filter, today)) == expected
}
