// The rules that every change to the records has to follow.
part of state

pub State is saved_state.Stored {
  // This runs after every change, and nothing is saved if a rule is broken.
  fn rules(before: State, after: State, edit tx: saved_state.Tx) {
    colors_are_fixed = after.groups.all_changes(before.groups, (_, was, now) => {
      was is none or now is none or was?.color == now?.color
    })

    tx.guard_rule("a group never changes color", colors_are_fixed)

    assigned_match = orders_match(before, after, :waiting, group => group.assigned)
    tx.guard_rule("a group's assigned bunches are those in waiting orders", assigned_match)

    harvested_match = orders_match(before, after, :harvested, group => group.harvested)
    tx.guard_rule("a group's harvested bunches are those in harvested orders", harvested_match)

    harvests_are_fixed =
      after.shipments.all_old_rows(before.shipments, shipment => shipment.status is :waiting)
    tx.guard_rule("a harvested shipment never changes", harvests_are_fixed)

    tx.guard_rule("a waiting shipment has the grower's limit", limits_match(before, after))
  }
}

// Returns whether each group's count has moved by as much as its orders in shipments of one status.
fn orders_match(before: State, after: State, status: Status, count: fn(Group) -> Int) -> Bool {
  var gaps = Map<GroupId, Int>()
  _ = after.groups.all_changes(before.groups, (id, was, now) => {
    gaps[id] = (now.map(count) else 0) - (was.map(count) else 0)
    true
  })

  _ = after.shipments.all_changes(before.shipments, (_, was, now) => {
    for (version, sign) in [(was, 1), (now, -1)] {
      shipment = version else continue
      if shipment.status != status { continue }
      for order in shipment.orders {
        gaps.get_or_insert(order.group_id(), 0) += sign * order.bunches
      }
    }

    true
  })

  gaps.all((_, gap) => gap == 0)
}

fn limits_match(before: State, after: State) -> Bool {
  if after.age_limits != before.age_limits {
    return after.waiting_names().all(name => after.has_limit_of(after.shipments.get(name)))
  }

  after.shipments.all_changes(before.shipments, (_, _, now) => after.has_limit_of(now))
}

fn State.has_limit_of(self, row: Shipment?) -> Bool {
  shipment = row else return true
  age_limits.max_age_for(@age_limits, shipment.terms.voyage) == shipment.max_age
}
