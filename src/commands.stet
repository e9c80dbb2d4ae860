// Carries out the requests that write. Each edits a copy of the State that's discarded if the
// request is rejected, so none has to undo its earlier edits.
import ./calendar { Day, Week }
import ./groups { GroupId }
import ./outcomes { Outcome }
import ./protocol { Command }
import ./selection { taken_from }
import ./state { State }
import ./units { Name }

pub fn run(edit state: State, command: Command, today: Day) -> Outcome {
  // A slip is used up by any command that succeeds with it, and then changes nothing.
  claim if command is :report(:with_week(report), some(slip)) {
    (fails or state.slips.row(slip) == report)
      and ((old state).slips.row(slip) is none or identical(state, old state))
  }

  claim if command is :report(:by_color(loss), some(slip)) {
    (fails or (state.slips.row(slip) is some(saved) and loss.was_saved_as(saved)))
      and ((old state).slips.row(slip) is none or identical(state, old state))
  }

  // No week's bunches are ever written off for what may have been another's.
  claim if command is :report(:by_color(loss), _) {
    every one: Week {
      every other: Week {
        if one != other
            and (old state).could_be_from(loss, one, today)
            and (old state).could_be_from(loss, other, today) {
          identical(state, old state)
        }
      }
    }
  }

  // No command leaves a shipment with more of a group than its manager last committed.
  claim every name: Name {
    if succeeds and state.shipments.row(name) is some(now) {
      (old state).shipments.row(name) is some(was) and every id: GroupId {
        taken_from(now.orders, id) <= now.committed(id) and now.committed(id) == was.committed(id)
      }
    }
  }

  // A harvest that's accepted with a number records exactly that many bunches.
  claim if succeeds and command is :harvest(_, _, some(count)) {
    state.groups.sum_change((old state).groups, group => group.harvested) == count
  }

  match command {
    :set_field(name, box_yield) => state.set_field(name, box_yield)
    :set_rotation(rotation) => state.set_rotation(rotation)
    :set_maturity(maturity) => state.maturity = maturity
    :set_age_limits(limits) => state.set_age_limits(limits)
    :set_reading(day, reading) => state.set_reading(day, reading, today)
    :tag(label, count) => state.tag(label, count, today)
    :recount(label, count) => state.recount(label, count)
    :report(:with_week(report), slip) => return state.record(report, slip)
    :report(:by_color(loss), slip) => return state.record_by_color(loss, slip, today)
    :cancel(name) => state.cancel(name)
    :harvest(name, day, count) => state.harvest(name, day, today, count)
  }

  :applied
}
