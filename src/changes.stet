// Compares a draft's orders with those that it would replace.
import ./cursors { Sheet }
import ./drafts { Draft }
import ./groups { GroupId }
import ./selection { Window }
import ./state { State }

// The bunches that a shipment takes from one group, before and after a draft is committed.
pub data Change { id: GroupId, before: Int = 0, after: Int = 0 }

// Lists the groups whose number of bunches changes, by week and then by field.
pub fn of_draft(draft: Draft) -> List<Change> {
  var by_group = Map<GroupId, Change>()
  for order in draft.old_orders() {
    id = order.group_id()
    by_group.get_or_insert(id, Change { id }).before += order.bunches
  }

  for order in draft.shipment.orders {
    id = order.group_id()
    by_group.get_or_insert(id, Change { id }).after += order.bunches
  }

  by_group.values().filter(change => change.before != change.after).sorted_by(change => change.id)
}

pub fn totals(draft: Draft) -> Text {
  changes = of_draft(draft)
  added = changes.sum(change => max(change.after - change.before, 0))
  freed = changes.sum(change => max(change.before - change.after, 0))
  "kept={draft.shipment.bunches() - added} added={added} freed={freed}"
}

// `fit` has the groups that the window admits.
fn Change.reason(self, window: Window, fit: Set<GroupId>) -> Str {
  if @after > @before { return "added" }
  if fit.has(@id) { return "surplus" }
  if @id.0.age_on(window.cutting_day) > window.max_age { "too_old" } else { "immature" }
}

pub fn explain(state: State, draft: Draft) -> Sheet {
  window = draft.window(state)
  lots = drafts.lots_on(state, window.cutting_day, window.max_age)
  fit = Set.of(lots.filter(lot => window.admits(lot)).map(lot => lot.group_id()))
  var sheet = Sheet("week,color,field,before,after,reason")
  for change in of_draft(draft) {
    (week, field) = change.id
    color = state.groups.get(change.id)?.color else panic("a group with orders isn't removed")
    sheet.add("{week} {color} {field} {change.before} {change.after} {change.reason(window, fit)}")
  }

  sheet
}
