// A report is a LOSS or a FOUND. One that's sent with a slip is kept, so that it only counts once.
import bytes { Bytes }
import ./groups { Label }
import ./units { Bunches, Name }

pub data Report { label: Label, count: Bunches, kind: Kind }

pub type Kind = standing_loss | assigned_loss(shipment: Name) | found

pub Report is Bytes

// What became of a write that wasn't refused. Only a report with a slip can be a repeat.
pub type Outcome = applied | repeated
