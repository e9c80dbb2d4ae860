// Answers questions about the saved records.
import ./calendar { Day, Week }
import ./groups { Group, GroupId }
import ./rejection { Rejection }
import ./state { State }
import ./units { Name }

// Which groups a query is about. A part that's none matches all of them.
pub data Filter {
  color: Name? = none,
  field: Name? = none,
  first_week: Week? = none,
  last_week: Week? = none,
}

// Visits the groups that match, oldest first.
fn for_each_group(state: State, filter: Filter, visit: fn(GroupId, Group)) {
  if filter.field is some(field) { _ = state.field(field) }
  var rows = state.groups.all()
  if filter.first_week is some(week) { rows = rows.from(week) }
  if filter.last_week is some(week) { rows = rows.through(week) }
  for row in take rows {
    (week, name) = row.key()
    group = row.value()
    if filter.field is some(field) and field != name { continue }
    if filter.color is some(color) and color != group.color { continue }
    visit((week, name), group)
  }
}

pub fn count(state: State, filter: Filter) -> Text {
  var groups = 0, tagged = 0, standing = 0, assigned = 0, harvested = 0, lost = 0
  for_each_group(state, filter, (_, group) => {
    groups += 1
    tagged += group.tagged
    standing += group.standing
    assigned += group.assigned
    harvested += group.harvested
    lost += group.lost
  })

  "groups={groups} tagged={tagged} standing={standing} assigned={assigned} "
    + "harvested={harvested} lost={lost}"
}

pub fn warmth(state: State, week: Week, today: Day) -> Text {
  if week > today.week() { fail Rejection.future }
  total = state.warmth_on(today, week).of(week)
  "age={week.age_on(today)} warmth={total} unread_days={state.unread_days(week, today)}"
}
