// A shipment and its cutting orders. Only this module can make one or change it.
import bytes { Bytes }
import ./calendar { Day, Days, Week }
import ./groups { GroupId }
import ./rejection { Rejection }
import ./reselection
import ./selection { Lot, Order, taken_from, Window }
import ./units { Boxes, Bunches, ShipmentSize }
import ./warmth { TargetWarmth }

// What a shipment asks for.
pub data Terms { cutting_day: Day, size: ShipmentSize, voyage: Days }

fn Terms.boxes(self) -> Boxes { Boxes.units(100 * @size) }

pub type Status = waiting | harvested

pub type Shipment {
  pub readonly status: Status = :waiting,
  pub readonly terms: Terms,
  pub readonly max_age: Days,
  pub readonly orders: List<Order>,  // oldest first

  // What the orders have lost since they were committed, and not got back, in the same order.
  pub readonly lost: List<Order> = [],
}
  // None of its fruit is over its age limit on the cutting day.
  claim every order in @orders { order.week.age_on(@terms.cutting_day) <= @max_age }

pub Shipment is Bytes

pub fn Shipment.new(terms: Terms, max_age: Days, target: TargetWarmth, lots: [Lot]) -> Shipment {
  claim result.status is :waiting and result.terms == terms and result.max_age == max_age
  claim result.lost.is_empty()
  claim result.orders == selection.select(
    lots,
    Window { cutting_day: terms.cutting_day, max_age, target },
    terms.boxes(),
  )

  window = Window { cutting_day: terms.cutting_day, max_age, target }
  Shipment { terms, max_age, orders: selection.select(lots, window, terms.boxes()) }
}

pub fn Shipment.amended(
  self,
  terms: Terms,
  max_age: Days,
  target: TargetWarmth,
  lots: [Lot],
) -> Shipment {
  proved require selection.lots_are_in_order(lots)
  claim result.status is :waiting and result.terms == terms and result.max_age == max_age
  claim result.lost.is_empty()
  claim result.orders == reselection.reselect(
    @orders,
    lots,
    Window { cutting_day: terms.cutting_day, max_age, target },
    terms.boxes(),
  )

  window = Window { cutting_day: terms.cutting_day, max_age, target }
  Shipment { terms, max_age, orders: reselection.reselect(@orders, lots, window, terms.boxes()) }
}

pub fn Shipment.bunches(self) -> Int { @orders.sum(order => order.bunches) }

pub fn Shipment.boxes(self) -> Boxes { selection.total_boxes(@orders) }

// The boxes that its orders aren't expected to fill.
pub fn Shipment.shortfall(self) -> Boxes { Boxes.units(max(100 * @terms.size - @boxes().units, 0)) }

// The day on which it was cut, or else the first on which it still can be.
pub fn Shipment.day_of_cut(self, today: Day) -> Day {
  claim if @status is :waiting {
    result.number == max(@terms.cutting_day.number, today.number)
  } else {
    result == @terms.cutting_day
  }

  if @status is :waiting and @terms.cutting_day < today { today } else { @terms.cutting_day }
}

pub fn Shipment.oldest_week(self) -> Week? { @orders.min_by(order => order.week.number)?.week }

// The last day on which all of its fruit is within the limit, if it has any left to cut.
pub fn Shipment.cut_by(self) -> Day? {
  claim (result is none) == (@status is :harvested or @orders.is_empty())
  claim if result is some(last) {
    last >= @terms.cutting_day
      and every day: Day { @may_be_cut_on(day) == (@terms.cutting_day <= day <= last) }
  }

  if @status is :harvested { return none }
  (try @oldest_week()).monday().plus(@max_age)
}

fn Shipment.is_within(self, max_age: Days, day: Day) -> Bool {
  @orders.all(order => order.week.age_on(day) <= max_age)
}

pub spec fn Shipment.meets(self, max_age: Days) -> Bool {
  every order in @orders { @terms.cutting_day.number - 7 * order.week.number <= max_age }
}

pub fn Shipment.set_max_age(edit self, max_age: Days) {
  claim succeeds == (old self).meets(max_age)
  claim if succeeds { self == Shipment { ..old self, max_age } }

  if not @is_within(max_age, @terms.cutting_day) { fail Rejection.too_old }
  @max_age = max_age
}

// How many of a group's bunches it had when its manager last committed it.
pub spec fn Shipment.committed(self, id: GroupId) -> Int {
  taken_from(@orders, id) + taken_from(@lost, id)
}

pub fn Shipment.without_losses(self) -> Shipment { Shipment { ..self, lost: [] } }

// Whether this is `was` with `count` of one group's bunches moved from its orders to its losses.
pub spec fn Shipment.has_lost(self, was: Shipment, id: GroupId, count: Bunches) -> Bool {
  has_given(@orders, was.orders, id, count)
    and has_taken(@lost, was.lost, id, count, was.orders)
    and (@status, @terms, @max_age) == (was.status, was.terms, was.max_age)
}

// Whether this is `was` with `count` of one group's bunches moved from its losses to its orders.
pub spec fn Shipment.has_regained(self, was: Shipment, id: GroupId, count: Bunches) -> Bool {
  has_given(@lost, was.lost, id, count)
    and has_taken(@orders, was.orders, id, count, was.lost)
    and (@status, @terms, @max_age) == (was.status, was.terms, was.max_age)
}

// Takes lost bunches out of an order. Nothing replaces them, so the shipment may be left short.
pub fn Shipment.lose(edit self, id: GroupId, count: Bunches) {
  claim if succeeds { @has_lost(old self, id, count) }
  claim succeeds == has_enough(old @orders, id, count)

  put_in(edit @lost, take_out(edit @orders, id, count))
}

pub spec fn Shipment.may_regain(self, id: GroupId, count: Bunches) -> Bool {
  has_enough(@lost, id, count) and @terms.cutting_day.number - 7 * id.0.number <= @max_age
}

// Takes back a loss that was reported by mistake.
pub fn Shipment.regain(edit self, id: GroupId, count: Bunches) {
  claim if succeeds { @has_regained(old self, id, count) }
  claim succeeds == (old self).may_regain(id, count)

  found = take_out(edit @lost, id, count)

  // The limit may have been lowered while the order was empty.
  if found.week.age_on(@terms.cutting_day) > @max_age { fail Rejection.too_old }
  put_in(edit @orders, found)
}

pub spec fn Shipment.may_be_cut_on(self, day: Day) -> Bool {
  day.number >= @terms.cutting_day.number
    and every order in @orders { day.number - 7 * order.week.number <= @max_age }
}

pub spec fn Shipment.is_harvest_of(self, was: Shipment, day: Day) -> Bool {
  @status is :harvested
    and @terms == Terms { ..was.terms, cutting_day: day }
    and @max_age == was.max_age
    and (@orders, @lost) == (was.orders, was.lost)
}

// The day on which it was really cut becomes its cutting day, so a late cut has to meet the limit.
pub fn Shipment.harvest(edit self, day: Day) {
  claim if succeeds { @is_harvest_of(old self, day) }
  claim succeeds == (old self).may_be_cut_on(day)

  // A cut on the planned day is never refused.
  claim if day == old @terms.cutting_day { succeeds }

  if day < @terms.cutting_day { fail Rejection.too_early }
  if not @is_within(@max_age, day) { fail Rejection.too_old }
  @terms.cutting_day = day
  @status = :harvested
}

// ## Moving bunches between orders and losses

// Whether the order for a group has at least this many bunches.
pub spec fn has_enough(orders: [Order], id: GroupId, count: Bunches) -> Bool {
  orders.first_where(order => (order.week, order.field) == id) is some(found)
    and count <= found.bunches
}

// Whether one of `orders` is for the same group, at the same yield.
spec fn is_among(order: Order, orders: [Order]) -> Bool {
  any other in orders { order == Order { ..other, bunches: order.bunches } }
}

spec fn differ_by(more: [Order], fewer: [Order], id: GroupId, count: Bunches) -> Bool {
  every other: GroupId {
    taken_from(more, other) - taken_from(fewer, other) == if other == id { count } else { 0 }
  }
}

// Whether `orders` is `was` with `count` fewer of one group's bunches, and the same yields.
spec fn has_given(orders: [Order], was: [Order], id: GroupId, count: Bunches) -> Bool {
  differ_by(was, orders, id, count) and every order in orders { is_among(order, was) }
}

// Whether `orders` is `was` with `count` more of one group's bunches, at its yields or `source`'s.
spec fn has_taken(
  orders: [Order],
  was: [Order],
  id: GroupId,
  count: Bunches,
  source: [Order],
) -> Bool {
  differ_by(orders, was, id, count)
    and every order in orders { is_among(order, was) or is_among(order, source) }
}

// Returns the bunches as an order of their own, and drops one that they leave empty.
fn take_out(edit orders: List<Order>, id: GroupId, count: Bunches) -> Order {
  claim succeeds == has_enough(old orders, id, count)
  claim if succeeds {
    has_given(orders, old orders, id, count)
      and result.group_id() == id
      and result.bunches == count
      and is_among(result, old orders)
  } else {
    orders == old orders
  }

  at = orders.find_where(order => order.group_id() == id) else fail Rejection.too_few
  if count > orders[at].bunches { fail Rejection.too_few }
  part = Order { ..orders[at], bunches: count }
  if count == orders[at].bunches { _ = orders.remove(at) } else { orders[at].bunches -= count }
  part
}

// Adds to the group's order, or else makes one in its place by week and field.
fn put_in(edit orders: List<Order>, take part: Order) {
  claim has_taken(orders, old orders, part.group_id(), part.bunches, [part])

  at = orders.find_where(order => order.group_id() >= part.group_id()) else orders.size
  if orders.get(at)?.group_id() == part.group_id() {
    orders[at].bunches += part.bunches
  } else {
    orders.insert(at, part)
  }
}
