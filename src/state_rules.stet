// The rules that every change to the records has to follow.
part of state

pub State is saved_state.Stored {
  // This runs after every change, and nothing is saved if a rule is broken.
  fn rules(before: State, after: State, edit tx: saved_state.Tx) {
    colors_are_fixed = after.groups.all_changes(before.groups, (_, was, now) => {
      was is none or now is none or was?.color == now?.color
    })

    kept_colors = tx.keeps_rule("a group never changes color", colors_are_fixed)
    proved require kept_colors

    tx.guard_rule("a group has its week's color", colors_match(before, after))

    assigned_match = orders_match(before, after, :waiting, group => group.assigned)
    tx.guard_rule("a group's assigned bunches are those in waiting orders", assigned_match)

    harvested_match = orders_match(before, after, :harvested, group => group.harvested)
    tx.guard_rule("a group's harvested bunches are those in harvested orders", harvested_match)

    harvests_are_fixed =
      after.shipments.all_old_rows(before.shipments, shipment => shipment.status is :waiting)
    kept_harvests = tx.keeps_rule("a harvested shipment never changes", harvests_are_fixed)
    proved require kept_harvests

    tx.guard_rule("a waiting shipment has the grower's limit", limits_match(before, after))

    slips_are_fixed = after.slips.all_old_rows(before.slips, _ => false)
    kept_slips = tx.keeps_rule("a used slip is kept for good", slips_are_fixed)
    proved require kept_slips

    // The guards look at the rows that changed. These are about all of them, and are proved.
    if not tx.skips_proof {
      proved require if before.is_valid() { after.is_valid() }
      proved require if before.is_valid() { after.harvests_meet_limits(before) }
    }
  }
}

// What's true of the records in a new plantation, and after every change.
pub spec fn State.is_valid(self) -> Bool {
  @has_right_colors() and @counts_match_orders() and @has_current_limits()
}

pub proof fn new_plantation_is_valid() { claim State {}.is_valid() }

// Between them, the shipments never have more of a group's bunches than were tagged and not lost.
pub proof fn no_bunch_is_promised_twice(state: State, id: GroupId) {
  require state.is_valid()
  claim state.ordered(id, :waiting) + state.ordered(id, :harvested)
    <= if state.groups.row(id) is some(group) { group.tagged - group.lost } else { 0 }
}

// No fruit that's waiting to be cut is older than the grower now allows for its voyage.
pub proof fn no_waiting_fruit_is_too_old(state: State, name: Name) {
  require state.is_valid()
  claim if state.waiting(name) is some(shipment) {
    any limit in state.age_limits {
      limit.voyage >= shipment.terms.voyage and shipment.meets(limit.max_age)
    }
  }
}

spec fn State.has_right_colors(self) -> Bool {
  every id: GroupId {
    if @groups.row(id) is some(group) { @gives_color(id.0, group.color) }
  }
}

// The bunches of one group that are in the orders of all the shipments of one status.
spec fn State.ordered(self, id: GroupId, status: Status) -> Int {
  @shipments.sum(shipment => if shipment.status == status {
    taken_from(shipment.orders, id)
  } else {
    0
  })
}

spec fn State.counts_match_orders(self) -> Bool {
  every id: GroupId {
    @ordered(id, :waiting) == (@groups.row(id)?.assigned else 0)
      and @ordered(id, :harvested) == (@groups.row(id)?.harvested else 0)
  }
}

spec fn State.has_current_limits(self) -> Bool {
  every name: Name {
    if @waiting(name) is some(shipment) {
      age_limits.max_age_for(@age_limits, shipment.terms.voyage) == shipment.max_age
    }
  }
}

// Whether each shipment that a change harvests is within the limit that the grower had for it.
spec fn State.harvests_meet_limits(self, before: State) -> Bool {
  every name: Name {
    if @shipments.row(name) is some(shipment) and shipment.status is :harvested {
      before.shipments.row(name)?.status == :harvested
        or age_limits.max_age_for(before.age_limits, shipment.terms.voyage) == shipment.max_age
    }
  }
}

// Tests the groups that are new, and those from the first week whose rotation has changed.
fn colors_match(before: State, after: State) -> Bool {
  var changed = List<Week>()
  _ = after.rotations.all_changes(before.rotations, (week, _, _) => {
    changed.push(week)
    true
  })

  if changed.min() is some(first) {
    for row in after.groups.all().from(first) {
      if not after.has_color_of(row.key(), row.value()) { return false }
    }
  }

  after.groups.all_changes(
    before.groups,
    (id, was, now) => was is not none or after.has_color_of(id, now),
  )
}

fn State.has_color_of(self, id: GroupId, row: Group?) -> Bool {
  group = row else return true
  rotation = @rotation_for(id.0) else return false
  rotation.color_of(id.0) == group.color
}

// Returns whether each group's count has moved by as much as its orders in shipments of one status.
fn orders_match(before: State, after: State, status: Status, count: fn(Group) -> Int) -> Bool {
  var gaps = Map<GroupId, Int>()
  _ = after.groups.all_changes(before.groups, (id, was, now) => {
    gaps[id] = (now.map(count) else 0) - (was.map(count) else 0)
    true
  })

  _ = after.shipments.all_changes(before.shipments, (_, was, now) => {
    for (version, sign) in [(was, 1), (now, -1)] {
      shipment = version else continue
      if shipment.status != status { continue }
      for order in shipment.orders {
        gaps.get_or_insert(order.group_id(), 0) += sign * order.bunches
      }
    }

    true
  })

  gaps.all((_, gap) => gap == 0)
}

fn limits_match(before: State, after: State) -> Bool {
  if after.age_limits != before.age_limits {
    return after.waiting_names().all(name => after.has_limit_of(after.shipments.get(name)))
  }

  after.shipments.all_changes(before.shipments, (_, _, now) => after.has_limit_of(now))
}

fn State.has_limit_of(self, row: Shipment?) -> Bool {
  shipment = row else return true
  age_limits.max_age_for(@age_limits, shipment.terms.voyage) == shipment.max_age
}
