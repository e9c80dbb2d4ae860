// The plantation's saved records, and the ways to change them.
part state_groups, state_rules, state_settings, state_shipments, state_temperatures

import server/saved_state
import server/store
import ./age_limits { AgeLimits }
import ./calendar { Day, Week }
import ./groups { Fate, Group, GroupId, Label }
import ./rejection { Rejection }
import ./reports { ColorLoss, Outcome, Report, WeekError }
import ./ribbons { Colors, Rotation }
import ./selection { Order, taken_from }
import ./shipments { has_enough, Shipment, Status, WrongCount }
import ./units { BoxYield, Bunches, Name }
import ./warmth { Maturity, Reading, WarmthByWeek }

// For this many days after a harvest's date, a loss that's reported may be of its fruit.
const late_report_days = 7

pub data Field { box_yield: BoxYield }

// The groups that still have bunches on the plants, by field and color.
data GroupIndexes { on_plants: store.Index<(Name, Name)> }

GroupIndexes is store.Indexes<GroupId, Group> {
  fn add_keys(edit self, id: GroupId, group: Group) {
    if group.is_on_plants() { @on_plants.add((id.1, group.color)) }
  }
}

data ShipmentIndexes { status: store.Index<Text>, harvested_on: store.Index<Day> }

ShipmentIndexes is store.Indexes<Name, Shipment> {
  fn add_keys(edit self, _name: Name, shipment: Shipment) {
    @status.add(shipment.status.name)
    if shipment.status is :harvested { @harvested_on.add(shipment.terms.cutting_day) }
  }
}

pub type State {
  pub readonly fields: store.Table<Name, Field> = store.Table(),

  // Each rotation's colors, by its first week. It lasts until the next one begins.
  pub readonly rotations: store.Table<Week, Colors> = store.Table(),
  pub readonly groups: store.Table<GroupId, Group, store.InMemory, GroupIndexes> = store.Table(),
  pub readonly readings: store.Table<Day, Reading> = store.Table(),
  pub maturity: Maturity = Maturity {},
  pub readonly age_limits: AgeLimits = [],
  pub readonly shipments: store.Table<Name, Shipment, store.InMemory, ShipmentIndexes> =
    store.Table(),

  // The report that used each slip.
  pub readonly slips: store.Table<Name, Report> = store.Table(),
}

pub State is store.Tables

pub const database = saved_state.Database<State>.new()

pub fn State.new() -> State { State {} }

// ## Reports and their slips

fn State.lose(edit self, label: Label, count: Bunches) {
  claim @differs_only_in(old self, label.id())
  claim if (old self).labeled(label) is some(was) and count <= was.standing {
    succeeds and @labeled(label) is some(now) and now.has_moved(was, count, :standing, :lost)
  } else {
    fails and identical(self, old self)
  }

  var group = @group(label)
  group.lose(count)
  @groups.put(label.id(), group)
}

fn State.find(edit self, label: Label, count: Bunches) {
  claim @differs_only_in(old self, label.id())
  claim if (old self).labeled(label) is some(was) and count <= was.lost {
    succeeds and @labeled(label) is some(now) and now.has_moved(was, count, :lost, :standing)
  } else {
    fails and identical(self, old self)
  }

  var group = @group(label)
  group.find(count)
  @groups.put(label.id(), group)
}

fn State.lose_assigned(edit self, label: Label, count: Bunches, name: Name) {
  claim if succeeds and (old self).is_valid() { @is_valid() }
  claim @groups.differs_only_at(old @groups, label.id()) and @keeps_all_but(old self, name)
  claim if fails { identical(self, old self) }
  claim succeeds
    == ((old self).labeled(label) is not none
      and (old self).waiting(name) is some(was)
      and has_enough(was.orders, label.id(), count))

  claim if succeeds and (old self).labeled(label) is some(was) {
    @labeled(label) is some(now) and now.has_moved(was, count, :assigned, :lost)
  }

  claim if succeeds and (old self).waiting(name) is some(was) {
    @waiting(name) is some(now) and now.has_lost(was, label.id(), count)
  }

  var shipment = @waiting_shipment(name), group = @group(label)
  shipment.lose(label.id(), count)
  group.release(count)
  group.lose(count)
  @groups.put(label.id(), group)
  @shipments.put(name, shipment)
}

fn State.find_assigned(edit self, label: Label, count: Bunches, name: Name) {
  claim if succeeds and (old self).is_valid() { @is_valid() }
  claim @groups.differs_only_at(old @groups, label.id()) and @keeps_all_but(old self, name)
  claim if (old self).labeled(label) is some(earlier)
      and count <= earlier.lost
      and (old self).waiting(name) is some(was)
      and was.may_regain(label.id(), count) {
    succeeds
      and @labeled(label) is some(group)
      and group.has_moved(earlier, count, :lost, :assigned)
      and @waiting(name) is some(now)
      and now.has_regained(was, label.id(), count)
  } else {
    fails and identical(self, old self)
  }

  var shipment = @waiting_shipment(name), group = @group(label)
  group.find(count)
  group.assign(count)
  shipment.regain(label.id(), count)
  @groups.put(label.id(), group)
  @shipments.put(name, shipment)
}

// Whether there are as many such bunches as a report says, and a shipment may have any that it
// gets.
spec fn State.has_bunches_for(self, report: Report) -> Bool {
  @labeled(report.label) is some(group) and match report.kind {
    :standing_loss => report.count <= group.standing
    :assigned_loss(name) => @waiting(name) is some(shipment)
      and has_enough(shipment.orders, report.label.id(), report.count)
    :found => report.count <= group.lost
    :assigned_found(name) => report.count <= group.lost
      and @waiting(name) is some(shipment)
      and shipment.may_regain(report.label.id(), report.count)
  }
}

// Whether the records, apart from the slips, are `was` with a report counted once.
spec fn State.has_counted(self, was: State, report: Report) -> Bool {
  id = report.label.id()
  has_moved = was.labeled(report.label) is some(earlier)
    and @labeled(report.label) is some(now)
    and match report.kind {
      :standing_loss => now.has_moved(earlier, report.count, :standing, :lost)
      :assigned_loss(_) => now.has_moved(earlier, report.count, :assigned, :lost)
      :found => now.has_moved(earlier, report.count, :lost, :standing)
      :assigned_found(_) => now.has_moved(earlier, report.count, :lost, :assigned)
    }

  has_right_orders = if report.kind is :assigned_loss(name) | :assigned_found(name) {
    @shipments.differs_only_at(was.shipments, name)
      and was.waiting(name) is some(before)
      and @waiting(name) is some(after)
      and if report.kind is :assigned_loss(_) {
        after.has_lost(before, id, report.count)
      } else {
        after.has_regained(before, id, report.count)
      }
  } else {
    identical(@shipments, was.shipments)
  }

  has_moved
    and has_right_orders
    and @groups.differs_only_at(was.groups, id)
    and identical(self, State { ..was, groups: @groups, shipments: @shipments, slips: @slips })
}

pub fn State.record(edit self, report: Report, slip: Name?) -> Outcome {
  claim if slip is some(name) and (old @slips).row(name) is some(first) {
    identical(self, old self)
      and if report == first { succeeds and result is :repeated } else { fails Rejection.slip_used }
  } else if (old self).has_bunches_for(report) {
    succeeds and result is :applied and @has_counted(old self, report)
  } else {
    fails and identical(self, old self)
  }

  // An accepted report has used up its own slip, and no other.
  claim if slip is some(name) {
    @slips.differs_only_at(old @slips, name) and (fails or @slips.row(name) == report)
  } else {
    identical(@slips, old @slips)
  }

  claim if succeeds and (old self).is_valid() { @is_valid() }

  if slip is some(name) and @slips.get(name) is some(first) {
    if report != first { fail Rejection.slip_used }
    return :repeated
  }

  match report.kind {
    :standing_loss => @lose(report.label, report.count)
    :assigned_loss(shipment) => @lose_assigned(report.label, report.count, shipment)
    :found => @find(report.label, report.count)
    :assigned_found(shipment) => @find_assigned(report.label, report.count, shipment)
  }

  if slip is some(name) { @slips.insert(name, report) }
  :applied
}

// ## Losses that leave their week out

// Whether a group has bunches in a shipment whose harvest is dated seven days ago or later.
spec fn State.was_just_cut(self, id: GroupId, today: Day) -> Bool {
  any name: Name {
    @shipments.row(name) is some(shipment)
      and shipment.status is :harvested
      and shipment.terms.cutting_day.number >= today.number - 7
      and any order in shipment.orders { (order.week, order.field) == id }
  }
}

// Whether a week's bunches of a loss's field and color are on the plants, or were just cut.
pub spec fn State.may_have_fallen(self, loss: ColorLoss, week: Week, today: Day) -> Bool {
  @groups.row((week, loss.field)) is some(group)
    and group.color == loss.color
    and (group.standing + group.assigned > 0 or @was_just_cut((week, loss.field), today))
}

// Whether a week has bunches of a loss's field and color on the plants, or in its shipment.
spec fn State.could_be_from(self, loss: ColorLoss, week: Week) -> Bool {
  @groups.row((week, loss.field)) is some(group)
    and group.color == loss.color
    and if loss.shipment is some(name) {
      @waiting(name) is some(shipment)
        and any order in shipment.orders { order.week == week and order.field == loss.field }
    } else {
      group.standing + group.assigned > 0
    }
}

spec fn State.must_be_from(self, loss: ColorLoss, week: Week, today: Day) -> Bool {
  @could_be_from(loss, week) and every other: Week {
    if @could_be_from(loss, other)
        or (loss.shipment is none and @may_have_fallen(loss, other, today)) {
      other == week
    }
  }
}

// The weeks of a shipment's orders for a loss's field and color.
fn State.weeks_in(self, shipment: Shipment, loss: ColorLoss) -> List<Week> {
  claim every week: Week {
    result.has(week)
      == (@groups.row((week, loss.field))?.color == loss.color
        and any order in shipment.orders { order.week == week and order.field == loss.field })
  }

  var weeks = List<Week>()
  for order in shipment.orders {
    if order.field == loss.field and @group_of(order).color == loss.color { weeks.push(order.week) }
  }

  weeks
}

// The weeks that a loss could be from, oldest first.
fn State.weeks_for(self, loss: ColorLoss) -> List<Week> {
  claim every week: Week {
    @could_be_from(loss, week) == (succeeds and result.has(week))
  }

  if loss.shipment is some(name) { return @weeks_in(@waiting_shipment(name), loss) }
  @groups.all_with_key(it => it.on_plants, (loss.field, loss.color)).keys().map(id => id.0)
}

// A week comes once for each shipment that it was cut for.
fn State.weeks_just_cut(self, loss: ColorLoss, today: Day) -> List<Week> {
  claim every week: Week {
    result.has(week)
      == (@groups.row((week, loss.field))?.color == loss.color
        and @was_just_cut((week, loss.field), today))
  }

  names = @shipments.all_by(it => it.harvested_on).from(today.plus(-late_report_days)).keys()
  var weeks = List<Week>()
  for done, name in names {
    invariant every week: Week {
      weeks.has(week)
        == (@groups.row((week, loss.field))?.color == loss.color and any other in names[..done] {
          @shipments.row(other) is some(cut)
            and any order in cut.orders { (order.week, order.field) == (week, loss.field) }
        })
    }

    weeks += @shipments.read(name, shipment => @weeks_in(shipment, loss))
      else panic("an index only has saved rows")
  }

  weeks
}

// Colors come round again, so a choice among several weeks would only be a guess.
fn State.find_week(self, loss: ColorLoss, today: Day) -> Week {
  claim if succeeds { @must_be_from(loss, result, today) }
  claim every week: Week {
    if @must_be_from(loss, week, today) { succeeds and result == week }
  }

  var weeks = @weeks_for(loss)
  week = weeks.first() else fail WeekError.no_group
  if loss.shipment is none { weeks += @weeks_just_cut(loss, today) }
  if weeks.any(other => other != week) { fail WeekError.ambiguous(Set.of(weeks).keys().sorted()) }
  week
}

pub fn State.record_by_color(edit self, loss: ColorLoss, slip: Name?, today: Day) -> Outcome {
  claim if slip is some(name) and (old @slips).row(name) is some(first) {
    identical(self, old self)
      and if loss.was_saved_as(first) {
        succeeds and result is :repeated
      } else {
        fails Rejection.slip_used
      }
  } else if succeeds {
    result is :applied_to(week)
      and (old self).must_be_from(loss, week, today)
      and @has_counted(old self, loss.typed_with(week))
  } else {
    identical(self, old self) and every week: Week {
      not ((old self).must_be_from(loss, week, today)
        and (old self).has_bunches_for(loss.typed_with(week)))
    }
  }

  // No week's bunches are ever written off for what may have been another's.
  claim every one: Week {
    every other: Week {
      if one != other
          and (old self).could_be_from(loss, one)
          and (old self).could_be_from(loss, other) {
        identical(self, old self)
      }
    }
  }

  // An accepted loss has used up its own slip, and no other.
  claim if slip is some(name) {
    @slips.differs_only_at(old @slips, name)
      and (fails or (@slips.row(name) is some(saved) and loss.was_saved_as(saved)))
  } else {
    identical(@slips, old @slips)
  }

  claim if succeeds and (old self).is_valid() { @is_valid() }

  // A used slip is judged by the week that it had, since the color may now find another, or none.
  if slip is some(name) and @slips.get(name) is some(first) {
    return @record(loss.in_week(first.label.week), slip)
  }

  week = @find_week(loss, today)
  _ = @record(loss.in_week(week), slip)
  :applied_to(week)
}

// A loss that's accepted without a week leaves the very counts and orders that it would with the
// week in its reply. This is only here to be proved.
pub fn color_loss_is_as_typed(
  state: State,
  loss: ColorLoss,
  slip: Name?,
  today: Day,
) -> ProofOnly<Bool> {
  claim succeeds and result

  var found = copy state, typed = copy state

  // allow(lost-edit): it's a dry run
  outcome = found.record_by_color(loss, slip, today) catch _ { return proof_only(true) }
  :applied_to(week) = outcome else return proof_only(true)

  // allow(lost-edit): it's a dry run
  _ = typed.record(Report { ..loss.in_week(week), is_by_color: false }, slip)
  proof_only(identical(found.groups, typed.groups) and identical(found.shipments, typed.shipments))
}
