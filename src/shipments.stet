// A shipment and its cutting orders. Only this module can make one or change it.
import bytes { Bytes }
import ./calendar { Day, Days }
import ./groups { GroupId }
import ./rejection { Rejection }
import ./selection { Lot, Order, Window }
import ./units { Boxes, Bunches, ShipmentSize }
import ./warmth { TargetWarmth }

// What a shipment asks for.
pub data Terms { cutting_day: Day, size: ShipmentSize, voyage: Days }

pub type Status = waiting | harvested

pub type Shipment {
  pub readonly status: Status = :waiting,
  pub readonly terms: Terms,
  pub readonly max_age: Days,
  pub readonly orders: List<Order>,  // oldest first
}
  // None of its fruit is over its age limit on the cutting day.
  claim every order in @orders { order.week.age_on(@terms.cutting_day) <= @max_age }

pub Shipment is Bytes

pub fn Shipment.new(terms: Terms, max_age: Days, target: TargetWarmth, lots: [Lot]) -> Shipment {
  claim result.terms == terms and result.max_age == max_age

  window = Window { cutting_day: terms.cutting_day, max_age, target }
  Shipment { terms, max_age, orders: selection.select(lots, window, terms.size) }
}

pub fn Shipment.bunches(self) -> Int { @orders.sum(order => order.bunches) }

pub fn Shipment.boxes(self) -> Boxes { @orders.sum(order => order.boxes()) }

// The boxes that its orders aren't expected to fill.
pub fn Shipment.shortfall(self) -> Boxes { Boxes.units(max(100 * @terms.size - @boxes().units, 0)) }

fn Shipment.is_within(self, max_age: Days, day: Day) -> Bool {
  @orders.all(order => order.week.age_on(day) <= max_age)
}

pub fn Shipment.set_max_age(edit self, max_age: Days) {
  claim if succeeds { self == Shipment { ..old self, max_age } }

  if not @is_within(max_age, @terms.cutting_day) { fail Rejection.too_old }
  @max_age = max_age
}

// Takes lost bunches out of an order. Nothing replaces them, so the shipment may be left short.
pub fn Shipment.lose(edit self, id: GroupId, count: Bunches) {
  at = @orders.find_where(order => order.group_id() == id) else fail Rejection.too_few
  if count > @orders[at].bunches { fail Rejection.too_few }
  if count == @orders[at].bunches { _ = @orders.remove(at) } else { @orders[at].bunches -= count }
}

// The day on which it was really cut becomes its cutting day, so a late cut has to meet the limit.
pub fn Shipment.harvest(edit self, day: Day) {
  claim if succeeds {
    self == Shipment {
      ..old self,
      status: :harvested,
      terms: Terms { ..old @terms, cutting_day: day },
    }
  }

  // A cut on the planned day is never refused.
  claim if day == old @terms.cutting_day { succeeds }

  if day < @terms.cutting_day { fail Rejection.too_early }
  if not @is_within(@max_age, day) { fail Rejection.too_old }
  @terms.cutting_day = day
  @status = :harvested
}
