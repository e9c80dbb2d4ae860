// The plantation's saved records, and the ways to change them.
part state_rules, state_settings, state_temperatures

import server/saved_state
import server/store
import ./age_limits { AgeLimits }
import ./calendar { Day, Week }
import ./groups { Fate, Group, GroupId, Label }
import ./rejection { Rejection }
import ./reports { ColorLoss, Outcome, Report, WeekError }
import ./ribbons { Colors, Rotation }
import ./selection { Order, taken_from }
import ./shipments { has_enough, Shipment, Status, WrongCount }
import ./units { BoxYield, Bunches, Name }
import ./warmth { Maturity, Reading, WarmthByWeek }

// For this many days after a harvest's date, a loss that's reported may be of its fruit.
const late_report_days = 7

pub data Field { box_yield: BoxYield }

// The groups that still have bunches on the plants, by field and color.
data GroupIndexes { on_plants: store.Index<(Name, Name)> }

GroupIndexes is store.Indexes<GroupId, Group> {
  fn add_keys(edit self, id: GroupId, group: Group) {
    if group.is_on_plants() { @on_plants.add((id.1, group.color)) }
  }
}

data ShipmentIndexes { status: store.Index<Text>, harvested_on: store.Index<Day> }

ShipmentIndexes is store.Indexes<Name, Shipment> {
  fn add_keys(edit self, _name: Name, shipment: Shipment) {
    @status.add(shipment.status.name)
    if shipment.status is :harvested { @harvested_on.add(shipment.terms.cutting_day) }
  }
}

pub type State {
  pub readonly fields: store.Table<Name, Field> = store.Table(),

  // Each rotation's colors, by its first week. It lasts until the next one begins.
  pub readonly rotations: store.Table<Week, Colors> = store.Table(),
  pub readonly groups: store.Table<GroupId, Group, store.InMemory, GroupIndexes> = store.Table(),
  pub readonly readings: store.Table<Day, Reading> = store.Table(),
  pub maturity: Maturity = Maturity {},
  pub readonly age_limits: AgeLimits = [],
  pub readonly shipments: store.Table<Name, Shipment, store.InMemory, ShipmentIndexes> =
    store.Table(),

  // The report that used each slip.
  pub readonly slips: store.Table<Name, Report> = store.Table(),
}

pub State is store.Tables

pub const database = saved_state.Database<State>.new()

pub fn State.new() -> State { State {} }

// ## Counts

// Whether all the records are as they were, apart from the group of one week and field.
spec fn State.differs_only_in(self, was: State, id: GroupId) -> Bool {
  identical(self, State { ..was, groups: @groups }) and @groups.differs_only_at(was.groups, id)
}

// The group of a label's week and field, if it also has the label's color.
spec fn State.labeled(self, label: Label) -> Group? {
  group = try @groups.row((label.week, label.field))
  if group.color == label.color { group } else { none }
}

pub fn State.tag(edit self, label: Label, count: Bunches, today: Day) {
  // No other group changes, whatever its color.
  claim @differs_only_in(old self, label.id())
  claim if fails { identical(self, old self) }

  claim succeeds
    == (@fields.row(label.field) is not none
      and 7 * label.week.number <= today.number
      and @gives_color(label.week, label.color)
      and (old @groups).row(label.id()) is none)

  claim if succeeds {
    @labeled(label) is some(group) and group.tagged == count and group.standing == count
  }

  _ = @field(label.field)
  if label.week > today.week() { fail Rejection.future }
  if label.color != @color_of(label.week) { fail Rejection.wrong_color }
  if @groups.has(label.id()) { fail Rejection.group_exists }
  @groups.insert(label.id(), Group(label.color, count))
}

fn State.group(self, label: Label) -> Group {
  group = @groups.get(label.id()) else fail Rejection.no_group
  if group.color != label.color { fail Rejection.wrong_color }
  group
}

// Counts the other weeks whose bunches hang in the same field with the same color.
pub fn State.lookalikes(self, field: Name, group: Group) -> Int {
  count = @groups.count_by(it => it.on_plants, (field, group.color))
  if group.is_on_plants() { count - 1 } else { count }
}

// A count of 0 removes a group that was loaded by mistake.
pub fn State.recount(edit self, label: Label, count: Bunches) {
  claim @differs_only_in(old self, label.id())
  claim if (old self).labeled(label) is some(was) and count >= was.tagged - was.standing {
    succeeds
      and if count == 0 {
        @groups.row(label.id()) is none
      } else {
        @labeled(label) is some(now)
          and now.tagged == count
          and (now.assigned, now.harvested, now.lost) == (was.assigned, was.harvested, was.lost)
      }
  } else {
    fails and identical(self, old self)
  }

  var group = @group(label)
  group.recount(count)
  if count == 0 { @groups.remove(label.id()) } else { @groups.put(label.id(), group) }
}

fn State.lose(edit self, label: Label, count: Bunches) {
  claim @differs_only_in(old self, label.id())
  claim if (old self).labeled(label) is some(was) and count <= was.standing {
    succeeds and @labeled(label) is some(now) and now.has_moved(was, count, :standing, :lost)
  } else {
    fails and identical(self, old self)
  }

  var group = @group(label)
  group.lose(count)
  @groups.put(label.id(), group)
}

fn State.find(edit self, label: Label, count: Bunches) {
  claim @differs_only_in(old self, label.id())
  claim if (old self).labeled(label) is some(was) and count <= was.lost {
    succeeds and @labeled(label) is some(now) and now.has_moved(was, count, :lost, :standing)
  } else {
    fails and identical(self, old self)
  }

  var group = @group(label)
  group.find(count)
  @groups.put(label.id(), group)
}

// ## Shipments

pub fn State.shipment(self, name: Name) -> Shipment {
  @shipments.get(name) else fail Rejection.no_shipment
}

fn State.waiting_names(self) -> List<Name> {
  @shipments.all_with_key(it => it.status, Status.waiting.name).keys()
}

pub fn State.waiting_shipment(self, name: Name) -> Shipment {
  shipment = @shipment(name)
  if shipment.status is :harvested { fail Rejection.harvested }
  shipment
}

pub fn State.group_of(self, order: Order) -> Group {
  @groups.get(order.group_id()) else panic("a group with orders isn't removed")
}

// Whether each group is as it was, except that its bunches in `orders` have changed their fate.
pub spec fn State.has_moved(self, was: State, orders: [Order], from: Fate, to: Fate) -> Bool {
  every id: GroupId {
    if was.groups.row(id) is some(earlier) {
      @groups.row(id) is some(now) and now.has_moved(earlier, taken_from(orders, id), from, to)
    } else {
      @groups.row(id) is none and taken_from(orders, id) == 0
    }
  }
}

// Whether each group is as it was, except that the bunches in `after` are assigned in place of
// those in `before`.
pub spec fn State.has_reassigned(self, was: State, before: [Order], after: [Order]) -> Bool {
  every id: GroupId {
    if was.groups.row(id) is some(earlier) {
      @groups.row(id) is some(now)
        and now.has_moved(
          earlier,
          taken_from(after, id) - taken_from(before, id),
          :standing,
          :assigned,
        )
    } else {
      @groups.row(id) is none and taken_from(before, id) == 0 and taken_from(after, id) == 0
    }
  }
}

// Whether the settings and readings are as they were, and so is every shipment but one.
pub spec fn State.keeps_all_but(self, was: State, name: Name) -> Bool {
  identical(self, State { ..was, groups: @groups, shipments: @shipments })
    and @groups.has_same_origin(was.groups)
    and @shipments.differs_only_at(was.shipments, name)
}

pub spec fn State.waiting(self, name: Name) -> Shipment? {
  shipment = try @shipments.row(name)
  if shipment.status is :waiting { shipment } else { none }
}

pub fn State.add_shipment(edit self, name: Name, shipment: Shipment) {
  claim if succeeds {
    @shipments.row(name) == shipment and (old @shipments).row(name) is none
  }

  claim if succeeds { @has_moved(old self, shipment.orders, :standing, :assigned) }
  claim @keeps_all_but(old self, name)
  claim if selection.orders_are_in_order(shipment.orders) and every order in shipment.orders {
    (old @groups).row(order.group_id()) is some(group) and order.bunches <= group.standing
  } {
    succeeds
  }

  for done, order in shipment.orders {
    invariant @has_moved(old self, shipment.orders[..done], :standing, :assigned)

    var group = @group_of(order)
    group.assign(order.bunches)
    @groups.put(order.group_id(), group)
  }

  @shipments.insert(name, shipment)
}

// The shipment's bunches are standing again, and its name is free.
pub fn State.cancel(edit self, name: Name) {
  claim if succeeds and (old self).is_valid() { @is_valid() }
  claim @keeps_all_but(old self, name)
  claim if (old self).waiting(name) is some(was) {
    succeeds
      and @shipments.row(name) is none
      and @has_moved(old self, was.orders, :assigned, :standing)
  } else {
    fails and identical(self, old self)
  }

  shipment = @waiting_shipment(name)
  for done, order in shipment.orders {
    invariant @has_moved(old self, shipment.orders[..done], :assigned, :standing)

    var group = @group_of(order)
    group.release(order.bunches)
    @groups.put(order.group_id(), group)
  }

  @shipments.remove(name)
}

fn State.lose_assigned(edit self, label: Label, count: Bunches, name: Name) {
  claim if succeeds and (old self).is_valid() { @is_valid() }
  claim @groups.differs_only_at(old @groups, label.id()) and @keeps_all_but(old self, name)
  claim if fails { identical(self, old self) }
  claim succeeds
    == ((old self).labeled(label) is not none
      and (old self).waiting(name) is some(was)
      and has_enough(was.orders, label.id(), count))

  claim if succeeds and (old self).labeled(label) is some(was) {
    @labeled(label) is some(now) and now.has_moved(was, count, :assigned, :lost)
  }

  claim if succeeds and (old self).waiting(name) is some(was) {
    @waiting(name) is some(now) and now.has_lost(was, label.id(), count)
  }

  var shipment = @waiting_shipment(name), group = @group(label)
  shipment.lose(label.id(), count)
  group.release(count)
  group.lose(count)
  @groups.put(label.id(), group)
  @shipments.put(name, shipment)
}

fn State.find_assigned(edit self, label: Label, count: Bunches, name: Name) {
  claim if succeeds and (old self).is_valid() { @is_valid() }
  claim @groups.differs_only_at(old @groups, label.id()) and @keeps_all_but(old self, name)
  claim if (old self).labeled(label) is some(earlier)
      and count <= earlier.lost
      and (old self).waiting(name) is some(was)
      and was.may_regain(label.id(), count) {
    succeeds
      and @labeled(label) is some(group)
      and group.has_moved(earlier, count, :lost, :assigned)
      and @waiting(name) is some(now)
      and now.has_regained(was, label.id(), count)
  } else {
    fails and identical(self, old self)
  }

  var shipment = @waiting_shipment(name), group = @group(label)
  group.find(count)
  group.assign(count)
  shipment.regain(label.id(), count)
  @groups.put(label.id(), group)
  @shipments.put(name, shipment)
}

// `count` is how many bunches were cut, if the request says.
pub fn State.harvest(edit self, name: Name, day: Day, today: Day, count: Int? = none) {
  claim if succeeds and (old self).is_valid() { @is_valid() }
  claim @keeps_all_but(old self, name)
  claim if (old self).waiting(name) is some(was)
      and was.may_be_cut_on(day)
      and day <= today
      and (count is none or count == was.bunches()) {
    succeeds
      and @has_moved(old self, was.orders, :assigned, :harvested)
      and @shipments.row(name) is some(now)
      and now.is_harvest_of(was, day)
      and @groups.sum_change(old @groups, group => group.harvested) == was.bunches()
  } else {
    fails and identical(self, old self)
  }

  var shipment = @waiting_shipment(name)
  if day > today { fail Rejection.future }
  shipment.harvest(day)
  total = shipment.bunches()
  if count is some(cut) and cut != total { fail WrongCount { total } }
  for done, order in shipment.orders {
    invariant @has_moved(old self, shipment.orders[..done], :assigned, :harvested)
    invariant @groups.sum_change(old @groups, group => group.harvested)
      == shipment.orders[..done].sum(cut => cut.bunches)

    var group = @group_of(order)
    group.harvest(order.bunches)
    @groups.put(order.group_id(), group)
  }

  @shipments.put(name, shipment)
}

// ## Reports and their slips

// Whether there are as many such bunches as a report says, and a shipment may have any that it
// gets.
spec fn State.has_bunches_for(self, report: Report) -> Bool {
  @labeled(report.label) is some(group) and match report.kind {
    :standing_loss => report.count <= group.standing
    :assigned_loss(name) => @waiting(name) is some(shipment)
      and has_enough(shipment.orders, report.label.id(), report.count)
    :found => report.count <= group.lost
    :assigned_found(name) => report.count <= group.lost
      and @waiting(name) is some(shipment)
      and shipment.may_regain(report.label.id(), report.count)
  }
}

// Whether the records, apart from the slips, are `was` with a report counted once.
spec fn State.has_counted(self, was: State, report: Report) -> Bool {
  id = report.label.id()
  has_moved = was.labeled(report.label) is some(earlier)
    and @labeled(report.label) is some(now)
    and match report.kind {
      :standing_loss => now.has_moved(earlier, report.count, :standing, :lost)
      :assigned_loss(_) => now.has_moved(earlier, report.count, :assigned, :lost)
      :found => now.has_moved(earlier, report.count, :lost, :standing)
      :assigned_found(_) => now.has_moved(earlier, report.count, :lost, :assigned)
    }

  has_right_orders = if report.kind is :assigned_loss(name) | :assigned_found(name) {
    @shipments.differs_only_at(was.shipments, name)
      and was.waiting(name) is some(before)
      and @waiting(name) is some(after)
      and if report.kind is :assigned_loss(_) {
        after.has_lost(before, id, report.count)
      } else {
        after.has_regained(before, id, report.count)
      }
  } else {
    identical(@shipments, was.shipments)
  }

  has_moved
    and has_right_orders
    and @groups.differs_only_at(was.groups, id)
    and identical(self, State { ..was, groups: @groups, shipments: @shipments, slips: @slips })
}

pub fn State.record(edit self, report: Report, slip: Name?) -> Outcome {
  claim if slip is some(name) and (old @slips).row(name) is some(first) {
    identical(self, old self)
      and if report == first { succeeds and result is :repeated } else { fails Rejection.slip_used }
  } else if (old self).has_bunches_for(report) {
    succeeds and result is :applied and @has_counted(old self, report)
  } else {
    fails and identical(self, old self)
  }

  // An accepted report has used up its own slip, and no other.
  claim if slip is some(name) {
    @slips.differs_only_at(old @slips, name) and (fails or @slips.row(name) == report)
  } else {
    identical(@slips, old @slips)
  }

  claim if succeeds and (old self).is_valid() { @is_valid() }

  if slip is some(name) and @slips.get(name) is some(first) {
    if report != first { fail Rejection.slip_used }
    return :repeated
  }

  match report.kind {
    :standing_loss => @lose(report.label, report.count)
    :assigned_loss(shipment) => @lose_assigned(report.label, report.count, shipment)
    :found => @find(report.label, report.count)
    :assigned_found(shipment) => @find_assigned(report.label, report.count, shipment)
  }

  if slip is some(name) { @slips.insert(name, report) }
  :applied
}

// ## Losses that leave their week out

// Whether a group has bunches in a shipment whose harvest is dated seven days ago or later.
spec fn State.was_just_cut(self, id: GroupId, today: Day) -> Bool {
  any name: Name {
    @shipments.row(name) is some(shipment)
      and shipment.status is :harvested
      and shipment.terms.cutting_day.number >= today.number - 7
      and any order in shipment.orders { (order.week, order.field) == id }
  }
}

// Whether a week's bunches of a loss's field and color are on the plants, or were just cut.
pub spec fn State.may_have_fallen(self, loss: ColorLoss, week: Week, today: Day) -> Bool {
  @groups.row((week, loss.field)) is some(group)
    and group.color == loss.color
    and (group.standing + group.assigned > 0 or @was_just_cut((week, loss.field), today))
}

// Whether a week has bunches of a loss's field and color on the plants, or in its shipment.
spec fn State.could_be_from(self, loss: ColorLoss, week: Week) -> Bool {
  @groups.row((week, loss.field)) is some(group)
    and group.color == loss.color
    and if loss.shipment is some(name) {
      @waiting(name) is some(shipment)
        and any order in shipment.orders { order.week == week and order.field == loss.field }
    } else {
      group.standing + group.assigned > 0
    }
}

spec fn State.must_be_from(self, loss: ColorLoss, week: Week, today: Day) -> Bool {
  @could_be_from(loss, week) and every other: Week {
    if @could_be_from(loss, other)
        or (loss.shipment is none and @may_have_fallen(loss, other, today)) {
      other == week
    }
  }
}

// The weeks of a shipment's orders for a loss's field and color.
fn State.weeks_in(self, shipment: Shipment, loss: ColorLoss) -> List<Week> {
  claim every week: Week {
    result.has(week)
      == (@groups.row((week, loss.field))?.color == loss.color
        and any order in shipment.orders { order.week == week and order.field == loss.field })
  }

  var weeks = List<Week>()
  for order in shipment.orders {
    if order.field == loss.field and @group_of(order).color == loss.color { weeks.push(order.week) }
  }

  weeks
}

// The weeks that a loss could be from, oldest first.
fn State.weeks_for(self, loss: ColorLoss) -> List<Week> {
  claim every week: Week {
    @could_be_from(loss, week) == (succeeds and result.has(week))
  }

  if loss.shipment is some(name) { return @weeks_in(@waiting_shipment(name), loss) }
  @groups.all_with_key(it => it.on_plants, (loss.field, loss.color)).keys().map(id => id.0)
}

// A week comes once for each shipment that it was cut for.
fn State.weeks_just_cut(self, loss: ColorLoss, today: Day) -> List<Week> {
  claim every week: Week {
    result.has(week)
      == (@groups.row((week, loss.field))?.color == loss.color
        and @was_just_cut((week, loss.field), today))
  }

  names = @shipments.all_by(it => it.harvested_on).from(today.plus(-late_report_days)).keys()
  var weeks = List<Week>()
  for done, name in names {
    invariant every week: Week {
      weeks.has(week)
        == (@groups.row((week, loss.field))?.color == loss.color and any other in names[..done] {
          @shipments.row(other) is some(cut)
            and any order in cut.orders { (order.week, order.field) == (week, loss.field) }
        })
    }

    weeks += @shipments.read(name, shipment => @weeks_in(shipment, loss))
      else panic("an index only has saved rows")
  }

  weeks
}

// Colors come round again, so a choice among several weeks would only be a guess.
fn State.find_week(self, loss: ColorLoss, today: Day) -> Week {
  claim if succeeds { @must_be_from(loss, result, today) }
  claim every week: Week {
    if @must_be_from(loss, week, today) { succeeds and result == week }
  }

  var weeks = @weeks_for(loss)
  week = weeks.first() else fail WeekError.no_group
  if loss.shipment is none { weeks += @weeks_just_cut(loss, today) }
  if weeks.any(other => other != week) { fail WeekError.ambiguous(Set.of(weeks).keys().sorted()) }
  week
}

pub fn State.record_by_color(edit self, loss: ColorLoss, slip: Name?, today: Day) -> Outcome {
  claim if slip is some(name) and (old @slips).row(name) is some(first) {
    identical(self, old self)
      and if loss.was_saved_as(first) {
        succeeds and result is :repeated
      } else {
        fails Rejection.slip_used
      }
  } else if succeeds {
    result is :applied_to(week)
      and (old self).must_be_from(loss, week, today)
      and @has_counted(old self, loss.typed_with(week))
  } else {
    identical(self, old self) and every week: Week {
      not ((old self).must_be_from(loss, week, today)
        and (old self).has_bunches_for(loss.typed_with(week)))
    }
  }

  // No week's bunches are ever written off for what may have been another's.
  claim every one: Week {
    every other: Week {
      if one != other
          and (old self).could_be_from(loss, one)
          and (old self).could_be_from(loss, other) {
        identical(self, old self)
      }
    }
  }

  // An accepted loss has used up its own slip, and no other.
  claim if slip is some(name) {
    @slips.differs_only_at(old @slips, name)
      and (fails or (@slips.row(name) is some(saved) and loss.was_saved_as(saved)))
  } else {
    identical(@slips, old @slips)
  }

  claim if succeeds and (old self).is_valid() { @is_valid() }

  // A used slip is judged by the week that it had, since the color may now find another, or none.
  if slip is some(name) and @slips.get(name) is some(first) {
    return @record(loss.in_week(first.label.week), slip)
  }

  week = @find_week(loss, today)
  _ = @record(loss.in_week(week), slip)
  :applied_to(week)
}

// A loss that's accepted without a week leaves the very counts and orders that it would with the
// week in its reply. This is only here to be proved.
pub fn color_loss_is_as_typed(
  state: State,
  loss: ColorLoss,
  slip: Name?,
  today: Day,
) -> ProofOnly<Bool> {
  claim succeeds and result

  var found = copy state, typed = copy state

  // allow(lost-edit): it's a dry run
  outcome = found.record_by_color(loss, slip, today) catch _ { return proof_only(true) }
  :applied_to(week) = outcome else return proof_only(true)

  // allow(lost-edit): it's a dry run
  _ = typed.record(Report { ..loss.in_week(week), is_by_color: false }, slip)
  proof_only(identical(found.groups, typed.groups) and identical(found.shipments, typed.shipments))
}
