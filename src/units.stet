// Names and amounts. Each range is part of its type, so it's checked where the value comes in.

// The name of a field, a color, a shipment or a cursor.
pub type Name = Text where is_name(it)

fn is_name(text: Str) -> Bool {
  1 <= text.size <= 32 and text.bytes.all(c => c is 'a'..='z' | '0'..='9' | '-' | '_')
}

pub const max_bunches = 10_000_000

// A number of bunches in one group.
pub type Bunches = Int where 0 <= it <= max_bunches

pub type Boxes = Decimal(2)

// The boxes that one bunch is expected to fill.
pub type BoxYield = Boxes where 0.01 <= it <= 100

pub const max_shipment_size = 100_000_000

// In whole boxes.
pub type ShipmentSize = Int where 1 <= it <= max_shipment_size

// The largest shipment's bunches, at the lowest yield.
pub const max_shipment_bunches = 100 * max_shipment_size
