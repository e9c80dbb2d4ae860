// Chooses the bunches for a shipment that has orders already, and disturbs those little.
import ./groups { GroupId }
import ./selection {
  expected, Lot, lots_are_in_order, Order, orders_are_in_order, taken_from, total_boxes, Window,
}
import ./units { Boxes }

// Whether an order is for fit fruit, at its lot's yield.
pub spec fn is_fit(order: Order, lots: [Lot], window: Window) -> Bool {
  any lot in lots {
    lot.group_id() == order.group_id() and lot.box_yield == order.box_yield and window.admits(lot)
  }
}

// By week and then by field, with one for each group, and none empty.
pub spec fn are_tidy(orders: [Order]) -> Bool {
  orders_are_in_order(orders) and every order in orders { order.bunches > 0 }
}

pub spec fn need_last_bunch(orders: [Order], wanted: Int) -> Bool {
  if orders.last() is some(last) { expected(orders) - last.box_yield.units < wanted } else { true }
}

// `lots` has to list each group that may be fit, even if none of its bunches is standing.
pub fn reselect(orders: [Order], lots: [Lot], window: Window, wanted: Boxes) -> List<Order> {
  proved require lots_are_in_order(lots)
  claim are_tidy(result) and need_last_bunch(result, wanted.units)
  claim every order in result { is_fit(order, lots, window) }

  // It adds only standing bunches.
  claim every lot in lots {
    taken_from(result, lot.group_id()) <= taken_from(orders, lot.group_id()) + lot.standing
  }

  // It passes over no fit fruit to add any.
  claim every lot in lots {
    every id: GroupId {
      if window.admits(lot)
          and lot.group_id() < id
          and taken_from(result, id) > taken_from(orders, id) {
        taken_from(result, lot.group_id()) == taken_from(orders, lot.group_id()) + lot.standing
      }
    }
  }

  // It's only short if it has all the fit fruit.
  claim expected(result) >= wanted.units or every lot in lots {
    if window.admits(lot) {
      taken_from(result, lot.group_id()) == taken_from(orders, lot.group_id()) + lot.standing
    }
  }

  // It frees fit fruit only from the end.
  claim every lot in lots {
    if window.admits(lot)
        and taken_from(result, lot.group_id()) < taken_from(orders, lot.group_id()) {
      every order in result { order.group_id() <= lot.group_id() }
    }
  }

  // It leaves orders alone if they're fit, and just enough.
  claim if are_tidy(orders)
      and need_last_bunch(orders, wanted.units)
      and expected(orders) >= wanted.units
      and every order in orders { is_fit(order, lots, window) } {
    result == orders
  }

  kept = keep_fit(orders, lots, window)
  added = selection.select(lots, window, wanted - total_boxes(kept))
  proof totals_are_orders(added)
  prove every lot in lots { 0 <= taken_from(added, lot.group_id()) <= lot.standing }
  prove every id: GroupId {
    taken_from(kept + added, id) == taken_from(kept, id) + taken_from(added, id)
  }

  prove expected(kept + added) == expected(kept) + expected(added)
  without_surplus(combine(kept + added), wanted)
}

// With one order for each group, a group's total is that of its order.
pub proof fn totals_are_orders(orders: [Order]) {
  require orders_are_in_order(orders)
  claim every order in orders { taken_from(orders, order.group_id()) == order.bunches }
  claim every id: GroupId {
    taken_from(orders, id) == 0 or any order in orders { order.group_id() == id }
  }

  if orders.size > 0 { totals_are_orders(orders[..orders.size - 1]) }
}

// Returns the orders for fit fruit, each at its lot's yield.
fn keep_fit(orders: [Order], lots: [Lot], window: Window) -> List<Order> {
  proved require lots_are_in_order(lots)
  claim every order in result { is_fit(order, lots, window) and order.bunches > 0 }
  claim every id: GroupId { taken_from(result, id) <= taken_from(orders, id) }
  claim every lot in lots {
    if window.admits(lot) {
      taken_from(result, lot.group_id()) == taken_from(orders, lot.group_id())
    }
  }

  claim if every order in orders { is_fit(order, lots, window) and order.bunches > 0 } {
    result == orders
  }

  yields = Map.of(lots.filter(lot => window.admits(lot)), lot => (lot.group_id(), lot.box_yield))
  prove every lot in lots {
    if window.admits(lot) { yields.get(lot.group_id()) == lot.box_yield }
  }

  var kept = List<Order>()
  for at, order in orders {
    invariant every held in kept { is_fit(held, lots, window) and held.bunches > 0 }
    invariant every id: GroupId {
      taken_from(kept, id) == if yields.has(id) { taken_from(orders[..at], id) } else { 0 }
    }

    invariant if every held in orders { is_fit(held, lots, window) and held.bunches > 0 } {
      kept == orders[..at]
    }

    if order.bunches > 0 and yields.get(order.group_id()) is some(box_yield) {
      kept.push(Order { ..order, box_yield })
    }
  }

  kept
}

spec fn yields_agree(orders: [Order]) -> Bool {
  every one in orders {
    every other in orders {
      one.group_id() != other.group_id() or one.box_yield == other.box_yield
    }
  }
}

// Whether each of some orders has the group and the yield of one of `sources`.
spec fn come_from(orders: [Order], sources: [Order]) -> Bool {
  every order in orders {
    any source in sources {
      order.group_id() == source.group_id() and order.box_yield == source.box_yield
    }
  }
}

// Makes one order for each group, by week and then by field.
fn combine(orders: [Order]) -> List<Order> {
  proved require yields_agree(orders) and every order in orders { order.bunches > 0 }
  claim are_tidy(result) and come_from(result, orders)
  claim expected(result) == expected(orders)
  claim every id: GroupId { taken_from(result, id) == taken_from(orders, id) }
  claim if orders_are_in_order(orders) { result == orders }

  sorted = orders.sorted_by(order => order.group_id())
  prove yields_agree(sorted)
  prove if orders_are_in_order(orders) { sorted == orders }
  var combined = List<Order>()
  for at, order in sorted {
    invariant are_tidy(combined)
    invariant come_from(combined, sorted[..at])
    invariant expected(combined) == expected(sorted[..at])
    invariant every id: GroupId { taken_from(combined, id) == taken_from(sorted[..at], id) }
    invariant if orders_are_in_order(sorted) { combined == sorted[..at] }

    if combined.last()?.group_id() == order.group_id() {
      combined[combined.size - 1].bunches += order.bunches
    } else {
      combined.push(order)
    }
  }

  combined
}

// Frees bunches from the end, until the last one is needed.
fn without_surplus(take orders: List<Order>, wanted: Boxes) -> List<Order> {
  proved require are_tidy(orders)
  claim is_trimmed(result, old orders)
  claim are_tidy(result) and come_from(result, old orders)
  claim need_last_bunch(result, wanted.units)
  claim if need_last_bunch(old orders, wanted.units) {
    result == old orders
  } else {
    expected(result) >= wanted.units
  }

  claim every id: GroupId {
    taken_from(result, id) == taken_from(old orders, id)
      or (taken_from(result, id) < taken_from(old orders, id)
        and every order in result { order.group_id() <= id })
  }

  var spare = total_boxes(orders) - wanted
  while orders.last() is some(last) and spare >= last.box_yield {
    invariant is_trimmed(orders, old orders)
    invariant are_tidy(orders)
    invariant spare.units == expected(orders) - wanted.units
    invariant if need_last_bunch(old orders, wanted.units) {
      orders == old orders
    } else {
      spare >= 0
    }

    invariant every id: GroupId {
      taken_from(orders, id) == taken_from(old orders, id)
        or (taken_from(orders, id) < taken_from(old orders, id)
          and every order in orders { order.group_id() <= id })
    }

    freed = min(last.bunches, spare.units / last.box_yield.units)
    spare -= last.box_yield * freed
    if freed == last.bunches { _ = orders.pop() } else { orders[orders.size - 1].bunches -= freed }
  }

  orders
}

// Whether some orders are the first few of `whole`, apart from their numbers of bunches.
spec fn is_trimmed(orders: [Order], whole: [Order]) -> Bool {
  orders.size <= whole.size
    and every at, order in orders { order == Order { ..whole[at], bunches: order.bunches } }
}
