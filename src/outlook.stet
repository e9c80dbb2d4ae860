// Shows what a draft would do to the coming weeks.
import ./changes
import ./cursors { Sheet }
import ./drafts { Draft }
import ./groups { GroupId }
import ./selection { Window }
import ./state { State }
import ./units { Boxes }

pub const max_weeks = 52

// The boxes that could be cut on a day. Those that are `expiring` will be too old a week later.
data Supply { ready: Boxes = 0, expiring: Boxes = 0 }

fn Supply.add(edit self, boxes: Boxes, is_expiring: Bool) {
  @ready += boxes
  if is_expiring { @expiring += boxes }
}

// Has a row for the cutting day, and for the same weekday of each later week. A row supposes a
// voyage like the draft's, and that no other standing fruit has been cut by then.
pub fn of_draft(state: State, draft: Draft, weeks: Int) -> Sheet {
  var sheet = Sheet("date,ready_before,ready_after,expiring_before,expiring_after")
  taken = Map.of(changes.of_draft(draft), change => (change.id, change.after - change.before))
  first = draft.window(state)
  for offset in 0..weeks {
    window = Window { ..first, cutting_day: first.cutting_day.plus(7 * offset) }
    (before, after) = supply(state, window, taken)
    sheet.add(
      "{window.cutting_day} {before.ready} {after.ready} {before.expiring} {after.expiring}"
    )
  }

  sheet
}

// Returns the supply as it is, and as it would be without the bunches that are `taken` from each
// group. That number is negative where an amendment frees some.
fn supply(state: State, window: Window, taken: Map<GroupId, Int>) -> (Supply, Supply) {
  var before = Supply {}, after = Supply {}
  for lot in drafts.lots_on(state, window.cutting_day, window.max_age) {
    if not window.admits(lot) { continue }
    boxes = lot.box_yield * lot.standing
    is_expiring = lot.week.age_on(window.cutting_day.plus(7)) > window.max_age
    before.add(boxes, is_expiring)
    after.add(boxes - lot.box_yield * (taken.get(lot.group_id()) else 0), is_expiring)
  }

  (before, after)
}
