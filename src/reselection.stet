// Chooses the bunches for a shipment that has orders already, and disturbs those little.
import ./selection { Lot, Order, total_boxes, Window }
import ./units { Boxes }

// `lots` has to list each group that may be fit, even if none of its bunches is standing.
pub fn reselect(orders: [Order], lots: [Lot], window: Window, wanted: Boxes) -> List<Order> {
  kept = keep_fit(orders, lots, window)
  added = selection.select(lots, window, wanted - total_boxes(kept))
  without_surplus(combine(kept + added), wanted)
}

// Returns the orders for fit fruit, each at its lot's yield.
fn keep_fit(orders: [Order], lots: [Lot], window: Window) -> List<Order> {
  yields = Map.of(lots.filter(lot => window.admits(lot)), lot => (lot.group_id(), lot.box_yield))
  orders.filter_map(order => Order { ..order, box_yield: try yields.get(order.group_id()) })
}

// Makes one order for each group, by week and then by field.
fn combine(orders: [Order]) -> List<Order> {
  var combined = List<Order>()
  for order in orders.sorted_by(order => order.group_id()) {
    if combined.last()?.group_id() == order.group_id() {
      combined[combined.size - 1].bunches += order.bunches
    } else {
      combined.push(order)
    }
  }

  combined
}

// Frees bunches from the end, until the last one is needed.
fn without_surplus(take orders: List<Order>, wanted: Boxes) -> List<Order> {
  var spare = total_boxes(orders) - wanted
  while orders.last() is some(last) and spare >= last.box_yield {
    freed = min(last.bunches, spare.units / last.box_yield.units)
    spare -= last.box_yield * freed
    if freed == last.bunches { _ = orders.pop() } else { orders[orders.size - 1].bunches -= freed }
  }

  orders
}
