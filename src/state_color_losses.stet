// Finding the week of a LOSS that leaves it out. It's then counted like any other report.
part of state

// For this many days after a harvest's date, a loss that's reported may be of its fruit.
const late_report_days = 7

// Whether a group has bunches in a shipment whose harvest is dated seven days ago or later.
spec fn State.was_just_cut(self, id: GroupId, today: Day) -> Bool {
  any name: Name {
    @shipments.row(name) is some(shipment)
      and shipment.status is :harvested
      and shipment.terms.cutting_day.number >= today.number - 7
      and any order in shipment.orders { (order.week, order.field) == id }
  }
}

// Whether a week's bunches of a loss's field and color are on the plants, or were just cut.
pub spec fn State.may_have_fallen(self, loss: ColorLoss, week: Week, today: Day) -> Bool {
  @groups.row((week, loss.field)) is some(group)
    and group.color == loss.color
    and (group.standing + group.assigned > 0 or @was_just_cut((week, loss.field), today))
}

// Whether a week has bunches of a loss's field and color on the plants, or in its shipment.
spec fn State.could_be_from(self, loss: ColorLoss, week: Week) -> Bool {
  @groups.row((week, loss.field)) is some(group)
    and group.color == loss.color
    and if loss.shipment is some(name) {
      @waiting(name) is some(shipment)
        and any order in shipment.orders { order.week == week and order.field == loss.field }
    } else {
      group.standing + group.assigned > 0
    }
}

spec fn State.must_be_from(self, loss: ColorLoss, week: Week, today: Day) -> Bool {
  @could_be_from(loss, week) and every other: Week {
    if @could_be_from(loss, other)
        or (loss.shipment is none and @may_have_fallen(loss, other, today)) {
      other == week
    }
  }
}

// The weeks of a shipment's orders for a loss's field and color.
fn State.weeks_in(self, shipment: Shipment, loss: ColorLoss) -> List<Week> {
  claim every week: Week {
    result.has(week)
      == (@groups.row((week, loss.field))?.color == loss.color
        and any order in shipment.orders { order.week == week and order.field == loss.field })
  }

  var weeks = List<Week>()
  for order in shipment.orders {
    if order.field == loss.field and @group_of(order).color == loss.color { weeks.push(order.week) }
  }

  weeks
}

// The weeks that a loss could be from, oldest first.
fn State.weeks_for(self, loss: ColorLoss) -> List<Week> {
  claim every week: Week {
    @could_be_from(loss, week) == (succeeds and result.has(week))
  }

  if loss.shipment is some(name) { return @weeks_in(@waiting_shipment(name), loss) }
  @groups.all_with_key(it => it.on_plants, (loss.field, loss.color)).keys().map(id => id.0)
}

// A week comes once for each shipment that it was cut for.
fn State.weeks_just_cut(self, loss: ColorLoss, today: Day) -> List<Week> {
  claim every week: Week {
    result.has(week)
      == (@groups.row((week, loss.field))?.color == loss.color
        and @was_just_cut((week, loss.field), today))
  }

  names = @shipments.all_by(it => it.harvested_on).from(today.plus(-late_report_days)).keys()
  var weeks = List<Week>()
  for done, name in names {
    invariant every week: Week {
      weeks.has(week)
        == (@groups.row((week, loss.field))?.color == loss.color and any other in names[..done] {
          @shipments.row(other) is some(cut)
            and any order in cut.orders { (order.week, order.field) == (week, loss.field) }
        })
    }

    weeks += @shipments.read(name, shipment => @weeks_in(shipment, loss))
      else panic("an index only has saved rows")
  }

  weeks
}

// Colors come round again, so a choice among several weeks would only be a guess.
fn State.find_week(self, loss: ColorLoss, today: Day) -> Week {
  claim if succeeds { @must_be_from(loss, result, today) }
  claim every week: Week {
    if @must_be_from(loss, week, today) { succeeds and result == week }
  }

  var weeks = @weeks_for(loss)
  week = weeks.first() else fail WeekError.no_group
  if loss.shipment is none { weeks += @weeks_just_cut(loss, today) }
  if weeks.any(other => other != week) { fail WeekError.ambiguous(Set.of(weeks).keys().sorted()) }
  week
}

pub fn State.record_by_color(edit self, loss: ColorLoss, slip: Name?, today: Day) -> Outcome {
  claim if slip is some(name) and (old @slips).row(name) is some(first) {
    identical(self, old self)
      and if loss.was_saved_as(first) {
        succeeds and result is :repeated
      } else {
        fails Rejection.slip_used
      }
  } else if succeeds {
    result is :applied_to(week)
      and (old self).must_be_from(loss, week, today)
      and @has_counted(old self, loss.typed_with(week))
  } else {
    identical(self, old self) and every week: Week {
      not ((old self).must_be_from(loss, week, today)
        and (old self).has_bunches_for(loss.typed_with(week)))
    }
  }

  // No week's bunches are ever written off for what may have been another's.
  claim every one: Week {
    every other: Week {
      if one != other
          and (old self).could_be_from(loss, one)
          and (old self).could_be_from(loss, other) {
        identical(self, old self)
      }
    }
  }

  // An accepted loss has used up its own slip, and no other.
  claim if slip is some(name) {
    @slips.differs_only_at(old @slips, name)
      and (fails or (@slips.row(name) is some(saved) and loss.was_saved_as(saved)))
  } else {
    identical(@slips, old @slips)
  }

  claim if succeeds and (old self).is_valid() { @is_valid() }

  // A used slip is judged by the week that it had, since the color may now find another, or none.
  if slip is some(name) and @slips.get(name) is some(first) {
    return @record(loss.in_week(first.label.week), slip)
  }

  week = @find_week(loss, today)
  _ = @record(loss.in_week(week), slip)
  :applied_to(week)
}

// A loss that's accepted without a week leaves the very counts and orders that it would with the
// week in its reply. This is only here to be proved.
pub fn color_loss_is_as_typed(
  state: State,
  loss: ColorLoss,
  slip: Name?,
  today: Day,
) -> ProofOnly<Bool> {
  claim succeeds and result

  var found = copy state, typed = copy state

  // allow(lost-edit): it's a dry run
  outcome = found.record_by_color(loss, slip, today) catch _ { return proof_only(true) }
  :applied_to(week) = outcome else return proof_only(true)

  // allow(lost-edit): it's a dry run
  _ = typed.record(Report { ..loss.in_week(week), is_by_color: false }, slip)
  proof_only(identical(found.groups, typed.groups) and identical(found.shipments, typed.shipments))
}
