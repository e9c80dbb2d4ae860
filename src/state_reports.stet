// Counting a LOSS or a FOUND, and using up its slip.
part of state

// Whether there are as many such bunches as a report says, and a shipment may have any that it
// gets.
spec fn State.has_bunches_for(self, report: Report) -> Bool {
  @labeled(report.label) is some(group) and match report.kind {
    :standing_loss => report.count <= group.standing
    :assigned_loss(name) => @waiting(name) is some(shipment)
      and has_enough(shipment.orders, report.label.id(), report.count)
    :found => report.count <= group.lost
    :assigned_found(name) => report.count <= group.lost
      and @waiting(name) is some(shipment)
      and shipment.may_regain(report.label.id(), report.count)
  }
}

// Whether the records, apart from the slips, are `was` with a report counted once.
spec fn State.has_counted(self, was: State, report: Report) -> Bool {
  id = report.label.id()
  has_moved = was.labeled(report.label) is some(earlier)
    and @labeled(report.label) is some(now)
    and match report.kind {
      :standing_loss => now.has_moved(earlier, report.count, :standing, :lost)
      :assigned_loss(_) => now.has_moved(earlier, report.count, :assigned, :lost)
      :found => now.has_moved(earlier, report.count, :lost, :standing)
      :assigned_found(_) => now.has_moved(earlier, report.count, :lost, :assigned)
    }

  has_right_orders = if report.kind is :assigned_loss(name) | :assigned_found(name) {
    @shipments.differs_only_at(was.shipments, name)
      and was.waiting(name) is some(before)
      and @waiting(name) is some(after)
      and if report.kind is :assigned_loss(_) {
        after.has_lost(before, id, report.count)
      } else {
        after.has_regained(before, id, report.count)
      }
  } else {
    identical(@shipments, was.shipments)
  }

  has_moved
    and has_right_orders
    and @groups.differs_only_at(was.groups, id)
    and identical(self, State { ..was, groups: @groups, shipments: @shipments, slips: @slips })
}

pub fn State.record(edit self, report: Report, slip: Name?) -> Outcome {
  claim if slip is some(name) and (old @slips).row(name) is some(first) {
    identical(self, old self)
      and if report == first { succeeds and result is :repeated } else { fails Rejection.slip_used }
  } else if (old self).has_bunches_for(report) {
    succeeds and result is :applied and @has_counted(old self, report)
  } else {
    fails and identical(self, old self)
  }

  // An accepted report has used up its own slip, and no other.
  claim if slip is some(name) {
    @slips.differs_only_at(old @slips, name) and (fails or @slips.row(name) == report)
  } else {
    identical(@slips, old @slips)
  }

  claim if succeeds and (old self).is_valid() { @is_valid() }

  if slip is some(name) and @slips.get(name) is some(first) {
    if report != first { fail Rejection.slip_used }
    return :repeated
  }

  match report.kind {
    :standing_loss => @lose_standing(report.label, report.count)
    :assigned_loss(shipment) => @lose_assigned(report.label, report.count, shipment)
    :found => @regain_standing(report.label, report.count)
    :assigned_found(shipment) => @regain_assigned(report.label, report.count, shipment)
  }

  if slip is some(name) { @slips.insert(name, report) }
  :applied
}

// ## The four kinds of report
// A LOSS loses bunches and a FOUND regains them. They're assigned ones if it names a shipment.

fn State.lose_standing(edit self, label: Label, count: Bunches) {
  claim @differs_only_in(old self, label.id())
  claim if (old self).labeled(label) is some(was) and count <= was.standing {
    succeeds and @labeled(label) is some(now) and now.has_moved(was, count, :standing, :lost)
  } else {
    fails and identical(self, old self)
  }

  var group = @group(label)
  group.lose(count)
  @groups.put(label.id(), group)
}

fn State.regain_standing(edit self, label: Label, count: Bunches) {
  claim @differs_only_in(old self, label.id())
  claim if (old self).labeled(label) is some(was) and count <= was.lost {
    succeeds and @labeled(label) is some(now) and now.has_moved(was, count, :lost, :standing)
  } else {
    fails and identical(self, old self)
  }

  var group = @group(label)
  group.regain(count)
  @groups.put(label.id(), group)
}

fn State.lose_assigned(edit self, label: Label, count: Bunches, name: Name) {
  claim if succeeds and (old self).is_valid() { @is_valid() }
  claim @groups.differs_only_at(old @groups, label.id()) and @keeps_all_but(old self, name)
  claim if (old self).labeled(label) is some(earlier)
      and (old self).waiting(name) is some(was)
      and has_enough(was.orders, label.id(), count) {
    succeeds
      and @labeled(label) is some(group)
      and group.has_moved(earlier, count, :assigned, :lost)
      and @waiting(name) is some(now)
      and now.has_lost(was, label.id(), count)
  } else {
    fails and identical(self, old self)
  }

  var shipment = @waiting_shipment(name), group = @group(label)
  shipment.lose(label.id(), count)
  group.release(count)
  group.lose(count)
  @groups.put(label.id(), group)
  @shipments.put(name, shipment)
}

fn State.regain_assigned(edit self, label: Label, count: Bunches, name: Name) {
  claim if succeeds and (old self).is_valid() { @is_valid() }
  claim @groups.differs_only_at(old @groups, label.id()) and @keeps_all_but(old self, name)
  claim if (old self).labeled(label) is some(earlier)
      and count <= earlier.lost
      and (old self).waiting(name) is some(was)
      and was.may_regain(label.id(), count) {
    succeeds
      and @labeled(label) is some(group)
      and group.has_moved(earlier, count, :lost, :assigned)
      and @waiting(name) is some(now)
      and now.has_regained(was, label.id(), count)
  } else {
    fails and identical(self, old self)
  }

  var shipment = @waiting_shipment(name), group = @group(label)
  group.regain(count)
  group.assign(count)
  shipment.regain(label.id(), count)
  @groups.put(label.id(), group)
  @shipments.put(name, shipment)
}
