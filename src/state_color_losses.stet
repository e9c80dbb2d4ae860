// Finding the week of a LOSS that leaves it out. It's then counted like any other report.
part of state

// For this many days after a harvest's date, a loss that's reported may be of its fruit.
const late_report_days = 7

// ## The rule

// A report can come in after its fruit was cut, so the bunches that fell needn't be uncut ones.
pub spec fn State.could_be_from(self, loss: ColorLoss, week: Week, today: Day) -> Bool {
  @is_uncut(loss, week) or @was_just_cut(loss, week, today)
}

// Whether this is the only week that a loss could be from, and has uncut bunches to take it from.
spec fn State.must_be_from(self, loss: ColorLoss, week: Week, today: Day) -> Bool {
  @is_uncut(loss, week) and every other: Week {
    if @could_be_from(loss, other, today) { other == week }
  }
}

// Whether a week has bunches of a loss's field and color in the waiting shipment that it names, or
// on the plants if it names none.
spec fn State.is_uncut(self, loss: ColorLoss, week: Week) -> Bool {
  @groups.row((week, loss.field)) is some(group)
    and group.color == loss.color
    and if loss.shipment is some(name) {
      @waiting(name) is some(shipment) and @has_order(shipment, loss, week)
    } else {
      group.standing + group.assigned > 0
    }
}

// Whether a week has bunches of a loss's field and color in a shipment whose harvest is dated seven
// days ago or later. A loss that names a shipment is of that one's fruit, so none of it was cut.
spec fn State.was_just_cut(self, loss: ColorLoss, week: Week, today: Day) -> Bool {
  loss.shipment is none and any name: Name {
    @shipments.row(name) is some(shipment)
      and shipment.status is :harvested
      and shipment.terms.cutting_day.number >= today.number - 7
      and @has_order(shipment, loss, week)
  }
}

// Whether a shipment has an order for a week's bunches of a loss's field and color.
spec fn State.has_order(self, shipment: Shipment, loss: ColorLoss, week: Week) -> Bool {
  @groups.row((week, loss.field))?.color == loss.color
    and any order in shipment.orders { order.week == week and order.field == loss.field }
}

// ## The search

// Colors come round again, so a choice among several weeks would only be a guess.
fn State.find_week(self, loss: ColorLoss, today: Day) -> Week {
  claim if succeeds { @must_be_from(loss, result, today) }
  claim every week: Week {
    if @must_be_from(loss, week, today) { succeeds and result == week }
  }

  uncut = @uncut_weeks(loss)
  week = uncut.first() else fail Rejection.no_group_of_color
  possible = uncut + @just_cut_weeks(loss, today)
  if possible.any(other => other != week) {
    fail Rejection.ambiguous(Set.of(possible).keys().sorted())
  }

  week
}

fn State.uncut_weeks(self, loss: ColorLoss) -> List<Week> {
  claim every week: Week { @is_uncut(loss, week) == (succeeds and result.has(week)) }

  if loss.shipment is some(name) { return @ordered_weeks(@waiting_shipment(name), loss) }
  @groups.all_with_key(it => it.on_plants, (loss.field, loss.color)).keys().map(id => id.0)
}

// A week comes once for each shipment that it was cut for.
fn State.just_cut_weeks(self, loss: ColorLoss, today: Day) -> List<Week> {
  claim every week: Week { @was_just_cut(loss, week, today) == result.has(week) }

  if loss.shipment is not none { return [] }
  names = @shipments.all_by(it => it.harvested_on).from(today.plus(-late_report_days)).keys()
  var weeks = List<Week>()
  for done, name in names {
    invariant every week: Week {
      weeks.has(week) == any other in names[..done] {
        @shipments.row(other) is some(cut) and @has_order(cut, loss, week)
      }
    }

    weeks += @shipments.read(name, shipment => @ordered_weeks(shipment, loss))
      else panic("an index only has saved rows")
  }

  weeks
}

fn State.ordered_weeks(self, shipment: Shipment, loss: ColorLoss) -> List<Week> {
  claim every week: Week { @has_order(shipment, loss, week) == result.has(week) }

  var weeks = List<Week>()
  for order in shipment.orders {
    if order.field == loss.field and @group_of(order).color == loss.color { weeks.push(order.week) }
  }

  weeks
}

// ## Recording the loss

pub fn State.record_by_color(edit self, loss: ColorLoss, slip: Name?, today: Day) -> Outcome {
  claim if slip is some(name) and (old @slips).row(name) is some(first) {
    identical(self, old self)
      and if loss.was_saved_as(first) {
        succeeds and result is :repeated
      } else {
        fails Rejection.slip_used
      }
  } else if succeeds {
    result is :applied_to(week)
      and (old self).must_be_from(loss, week, today)
      and @has_counted(old self, loss.typed_with(week))
  } else {
    identical(self, old self) and every week: Week {
      not ((old self).must_be_from(loss, week, today)
        and (old self).has_bunches_for(loss.typed_with(week)))
    }
  }

  // An accepted loss has used up its own slip, and no other.
  claim if slip is some(name) {
    @slips.differs_only_at(old @slips, name)
      and (fails or (@slips.row(name) is some(saved) and loss.was_saved_as(saved)))
  } else {
    identical(@slips, old @slips)
  }

  claim if succeeds and (old self).is_valid() { @is_valid() }

  // A used slip is judged by the week that it had, since the color may now find another, or none.
  if slip is some(name) and @slips.get(name) is some(first) {
    return @record(loss.in_week(first.label.week), slip)
  }

  week = @find_week(loss, today)
  _ = @record(loss.in_week(week), slip)
  :applied_to(week)
}

// A loss that's accepted without a week leaves the very counts and orders that it would with the
// week in its reply. This is only here to be proved.
pub fn color_loss_is_as_typed(
  state: State,
  loss: ColorLoss,
  slip: Name?,
  today: Day,
) -> ProofOnly<Bool> {
  claim succeeds and result

  var found = copy state, typed = copy state

  // allow(lost-edit): it's a dry run
  outcome = found.record_by_color(loss, slip, today) catch _ { return proof_only(true) }
  :applied_to(week) = outcome else return proof_only(true)

  // allow(lost-edit): it's a dry run
  _ = typed.record(Report { ..loss.in_week(week), is_by_color: false }, slip)
  proof_only(identical(found.groups, typed.groups) and identical(found.shipments, typed.shipments))
}
