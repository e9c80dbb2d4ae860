// Answers questions about the saved records.
import ./calendar { Day, Week }
import ./cursors { Sheet }
import ./groups { Group, GroupId }
import ./rejection { Rejection }
import ./shipments { Shipment }
import ./state { State }
import ./units { Name }
import ./warnings { bunches_with, Condition }

// Which groups a query is about. A part that's none matches all of them.
pub data Filter {
  color: Name? = none,
  field: Name? = none,
  first_week: Week? = none,
  last_week: Week? = none,
}

// Visits the groups that match, oldest first.
fn for_each_group(state: State, filter: Filter, visit: fn(GroupId, Group) fails Rejection) {
  if filter.field is some(field) { _ = state.field(field) }
  var rows = state.groups.all()
  if filter.first_week is some(week) { rows = rows.from(week) }
  if filter.last_week is some(week) { rows = rows.through(week) }
  for row in take rows {
    (week, name) = row.key()
    group = row.value()
    if filter.field is some(field) and field != name { continue }
    if filter.color is some(color) and color != group.color { continue }
    visit((week, name), group)
  }
}

pub fn count(state: State, filter: Filter) -> Text {
  var groups = 0, tagged = 0, standing = 0, assigned = 0, harvested = 0, lost = 0
  for_each_group(state, filter, (_, group) => {
    groups += 1
    tagged += group.tagged
    standing += group.standing
    assigned += group.assigned
    harvested += group.harvested
    lost += group.lost
  })

  "groups={groups} tagged={tagged} standing={standing} assigned={assigned} "
    + "harvested={harvested} lost={lost}"
}

pub fn warmth(state: State, week: Week, today: Day) -> Text {
  if week > today.week() { fail Rejection.future }
  total = state.warmth_on(today, week).of(week)
  "age={week.age_on(today)} warmth={total} unread_days={state.unread_days(week, today)}"
}

// Lists the groups that still have bunches on the plants.
pub fn bunches(state: State, filter: Filter, today: Day) -> Sheet {
  var sheet = Sheet("week,color,field,age,warmth,standing,assigned")
  var all_groups = state.groups.all()
  oldest = all_groups.next().map(row => row.key().0) else today.week()
  by_week = state.warmth_on(today, oldest)
  for_each_group(state, filter, ((week, field), group) => {
    if not group.is_on_plants() { return }

    // A tagged week can only be in the future if the date has been set back.
    growth = if week > today.week() { "- -" } else { "{week.age_on(today)} {by_week.of(week)}" }
    sheet.add("{week} {group.color} {field} {growth} {group.standing} {group.assigned}")
  })

  sheet
}

// Lists what has become of each group.
pub fn history(state: State, filter: Filter) -> Sheet {
  var sheet = Sheet("week,color,field,tagged,standing,assigned,harvested,lost")
  for_each_group(state, filter, ((week, field), group) => {
    fates = "{group.standing} {group.assigned} {group.harvested} {group.lost}"
    sheet.add("{week} {group.color} {field} {group.tagged} {fates}")
  })

  sheet
}

// Lists a shipment's cutting orders, with each group's age and warmth on the day of the cut.
pub fn orders(state: State, shipment: Shipment, today: Day) -> Sheet {
  var sheet = Sheet("week,color,field,age,warmth,bunches,boxes,lookalikes,warning")
  for condition in warnings.inspect(state, shipment, today) {
    Condition { order, age, warmth: total, warning } = condition
    group = state.group_of(order)
    fruit = "{order.week} {group.color} {order.field} {age} {total}"
    cautions = "{state.lookalikes(order.field, group)} {warning?.name else "none"}"
    sheet.add("{fruit} {order.bunches} {order.boxes()} {cautions}")
  }

  sheet
}

// A shipment's cells for cut_by, too_old and immature.
fn warning_cells(state: State, shipment: Shipment, today: Day) -> Text {
  cut_by = shipment.cut_by() else return "- 0 0"
  conditions = warnings.inspect(state, shipment, today)
  "{cut_by} {bunches_with(conditions, :too_old)} {bunches_with(conditions, :immature)}"
}

pub fn shipments_from(state: State, first: Day?, today: Day) -> Sheet {
  var sheet = Sheet(
    "shipment,status,cutting_date,size,voyage,max_age,bunches,boxes,short,cut_by,too_old,immature"
  )
  for row in state.shipments.all() {
    shipment = row.value()
    if first is some(day) and shipment.terms.cutting_day < day { continue }
    terms = "{shipment.terms.cutting_day} {shipment.terms.size} {shipment.terms.voyage}"
    totals = "{shipment.bunches()} {shipment.boxes()} {shipment.shortfall()}"
    cautions = warning_cells(state, shipment, today)
    sheet.add("{row.key()} {shipment.status.name} {terms} {shipment.max_age} {totals} {cautions}")
  }

  sheet
}

pub fn fields(state: State) -> Sheet {
  var sheet = Sheet("field,boxes_per_bunch")
  for row in state.fields.all() { sheet.add("{row.key()} {row.value().box_yield}") }

  sheet
}

// Lists the commands that would make the grower's settings.
pub fn settings(state: State) -> Sheet {
  var sheet = Sheet("command")
  for row in state.rotations.all() { sheet.add("RIBBONS {row.key()} {row.value().join(" ")}") }

  sheet.add("MATURITY {state.maturity.base} {state.maturity.target} {state.maturity.usual}")
  limits = state.age_limits.map(limit => "{limit.voyage}:{limit.max_age}")
  if not limits.is_empty() { sheet.add("LIMITS {limits.join(" ")}") }
  sheet
}

pub fn temperatures(state: State, first: Day, last: Day) -> Sheet {
  var sheet = Sheet("date,low,high,warmth")
  for row in state.readings.all().from(first).through(last) {
    reading = row.value()
    sheet.add("{row.key()} {reading.low} {reading.high} {state.maturity.warmth_of_day(reading)}")
  }

  sheet
}
