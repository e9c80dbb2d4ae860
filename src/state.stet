// The plantation's saved records. state_rules has what every change has to keep, and each of the
// other parts has the ways to change one kind of record.
part state_settings, state_temperatures, state_groups, state_shipments
part state_reports, state_color_losses
part state_rules

import server/saved_state
import server/store
import ./age_limits { AgeLimits }
import ./calendar { Day, Week }
import ./groups { Fate, Group, GroupId, Label }
import ./outcomes { Outcome }
import ./rejection { Rejection }
import ./reports { ColorLoss, Report }
import ./ribbons { Colors, Rotation }
import ./selection { Order, taken_from }
import ./shipments { has_enough, Shipment, Status }
import ./units { BoxYield, Bunches, Name }
import ./warmth { Maturity, Reading, WarmthByWeek }

pub data Field { box_yield: BoxYield }

// The groups that still have bunches on the plants, by field and color.
data GroupIndexes { on_plants: store.Index<(Name, Name)> }

GroupIndexes is store.Indexes<GroupId, Group> {
  fn add_keys(edit self, id: GroupId, group: Group) {
    if group.is_on_plants() { @on_plants.add((id.1, group.color)) }
  }
}

data ShipmentIndexes { status: store.Index<Text>, harvested_on: store.Index<Day> }

ShipmentIndexes is store.Indexes<Name, Shipment> {
  fn add_keys(edit self, _name: Name, shipment: Shipment) {
    @status.add(shipment.status.name)
    if shipment.status is :harvested { @harvested_on.add(shipment.terms.cutting_day) }
  }
}

pub type State {
  pub readonly fields: store.Table<Name, Field> = store.Table(),

  // Each rotation's colors, by its first week. It lasts until the next one begins.
  pub readonly rotations: store.Table<Week, Colors> = store.Table(),
  pub readonly groups: store.Table<GroupId, Group, store.InMemory, GroupIndexes> = store.Table(),
  pub readonly readings: store.Table<Day, Reading> = store.Table(),
  pub maturity: Maturity = Maturity {},
  pub readonly age_limits: AgeLimits = [],
  pub readonly shipments: store.Table<Name, Shipment, store.InMemory, ShipmentIndexes> =
    store.Table(),

  // The report that used each slip.
  pub readonly slips: store.Table<Name, Report> = store.Table(),
}

pub State is store.Tables

pub const database = saved_state.Database<State>.new()

pub fn State.new() -> State { State {} }
