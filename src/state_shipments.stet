// Adding, canceling and harvesting a shipment. Each moves all the bunches in its orders.
part of state

pub fn State.shipment(self, name: Name) -> Shipment {
  @shipments.get(name) else fail Rejection.no_shipment
}

fn State.waiting_names(self) -> List<Name> {
  @shipments.all_with_key(it => it.status, Status.waiting.name).keys()
}

pub fn State.waiting_shipment(self, name: Name) -> Shipment {
  shipment = @shipment(name)
  if shipment.status is :harvested { fail Rejection.harvested }
  shipment
}

pub fn State.group_of(self, order: Order) -> Group {
  @groups.get(order.group_id()) else panic("a group with orders isn't removed")
}

// Whether each group is as it was, except that its bunches in `orders` have changed their fate.
pub spec fn State.has_moved(self, was: State, orders: [Order], from: Fate, to: Fate) -> Bool {
  every id: GroupId {
    if was.groups.row(id) is some(earlier) {
      @groups.row(id) is some(now) and now.has_moved(earlier, taken_from(orders, id), from, to)
    } else {
      @groups.row(id) is none and taken_from(orders, id) == 0
    }
  }
}

// Whether each group is as it was, except that the bunches in `after` are assigned in place of
// those in `before`.
pub spec fn State.has_reassigned(self, was: State, before: [Order], after: [Order]) -> Bool {
  every id: GroupId {
    if was.groups.row(id) is some(earlier) {
      @groups.row(id) is some(now)
        and now.has_moved(
          earlier,
          taken_from(after, id) - taken_from(before, id),
          :standing,
          :assigned,
        )
    } else {
      @groups.row(id) is none and taken_from(before, id) == 0 and taken_from(after, id) == 0
    }
  }
}

// Whether the settings and readings are as they were, and so is every shipment but one.
pub spec fn State.keeps_all_but(self, was: State, name: Name) -> Bool {
  identical(self, State { ..was, groups: @groups, shipments: @shipments })
    and @groups.has_same_origin(was.groups)
    and @shipments.differs_only_at(was.shipments, name)
}

pub spec fn State.waiting(self, name: Name) -> Shipment? {
  shipment = try @shipments.row(name)
  if shipment.status is :waiting { shipment } else { none }
}

pub fn State.add_shipment(edit self, name: Name, shipment: Shipment) {
  claim if succeeds {
    @shipments.row(name) == shipment and (old @shipments).row(name) is none
  }

  claim if succeeds { @has_moved(old self, shipment.orders, :standing, :assigned) }
  claim @keeps_all_but(old self, name)
  claim if selection.orders_are_in_order(shipment.orders) and every order in shipment.orders {
    (old @groups).row(order.group_id()) is some(group) and order.bunches <= group.standing
  } {
    succeeds
  }

  for done, order in shipment.orders {
    invariant @has_moved(old self, shipment.orders[..done], :standing, :assigned)

    var group = @group_of(order)
    group.assign(order.bunches)
    @groups.put(order.group_id(), group)
  }

  @shipments.insert(name, shipment)
}

// The shipment's bunches are standing again, and its name is free.
pub fn State.cancel(edit self, name: Name) {
  claim if succeeds and (old self).is_valid() { @is_valid() }
  claim @keeps_all_but(old self, name)
  claim if (old self).waiting(name) is some(was) {
    succeeds
      and @shipments.row(name) is none
      and @has_moved(old self, was.orders, :assigned, :standing)
  } else {
    fails and identical(self, old self)
  }

  shipment = @waiting_shipment(name)
  for done, order in shipment.orders {
    invariant @has_moved(old self, shipment.orders[..done], :assigned, :standing)

    var group = @group_of(order)
    group.release(order.bunches)
    @groups.put(order.group_id(), group)
  }

  @shipments.remove(name)
}

// `count` is how many bunches were cut, if the request says.
pub fn State.harvest(edit self, name: Name, day: Day, today: Day, count: Int? = none) {
  claim if succeeds and (old self).is_valid() { @is_valid() }
  claim @keeps_all_but(old self, name)
  claim if (old self).waiting(name) is some(was)
      and was.may_be_cut_on(day)
      and day <= today
      and (count is none or count == was.bunches()) {
    succeeds
      and @has_moved(old self, was.orders, :assigned, :harvested)
      and @shipments.row(name) is some(now)
      and now.is_harvest_of(was, day)
      and @groups.sum_change(old @groups, group => group.harvested) == was.bunches()
  } else {
    fails and identical(self, old self)
  }

  var shipment = @waiting_shipment(name)
  if day > today { fail Rejection.future }
  shipment.harvest(day)
  total = shipment.bunches()
  if count is some(cut) and cut != total { fail Rejection.wrong_count(total) }
  for done, order in shipment.orders {
    invariant @has_moved(old self, shipment.orders[..done], :assigned, :harvested)
    invariant @groups.sum_change(old @groups, group => group.harvested)
      == shipment.orders[..done].sum(cut => cut.bunches)

    var group = @group_of(order)
    group.harvest(order.bunches)
    @groups.put(order.group_id(), group)
  }

  @shipments.put(name, shipment)
}
