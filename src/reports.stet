// A report is a LOSS or a FOUND. One that's sent with a slip is kept, so that it only counts once.
import bytes { Bytes }
import ./calendar { Week }
import ./groups { Label }
import ./units { Bunches, Name }

pub data Report {
  label: Label,
  count: Bunches,
  kind: Kind,
  is_by_color: Bool = false,  // The request left the week out, and the server found it.
}

pub type Kind =
  | standing_loss
  | assigned_loss(shipment: Name)
  | found
  | assigned_found(shipment: Name)

pub Report is Bytes

// A LOSS that leaves its week out.
pub data ColorLoss { field: Name, color: Name, count: Bunches, shipment: Name? }

// The report that it makes, once its week has been found.
pub fn ColorLoss.in_week(self, week: Week) -> Report {
  Report {
    label: Label { field: @field, week, color: @color },
    count: @count,
    kind: if @shipment is some(name) { :assigned_loss(name) } else { :standing_loss },
    is_by_color: true,
  }
}

// The report that a LOSS would make if it gave this week. Claims use this, and not `in_week`.
pub spec fn ColorLoss.typed_with(self, week: Week) -> Report {
  label = Label { field: @field, week, color: @color }
  match @shipment {
    some(name) => Report { label, count: @count, kind: :assigned_loss(name) }
    none => Report { label, count: @count, kind: :standing_loss }
  }
}

// Whether a saved report came from a request that was just this one, and had no week.
pub spec fn ColorLoss.was_saved_as(self, report: Report) -> Bool {
  report == Report { ..@typed_with(report.label.week), is_by_color: true }
}
