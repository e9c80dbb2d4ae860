// The plantation's saved records, and the rules that every change to them has to follow.
import server/saved_state
import server/store
import ./calendar { Week }
import ./rejection { Rejection }
import ./ribbons { Colors, Rotation }
import ./units { BoxYield, Name }

const max_fields = 1_000

pub data Field { box_yield: BoxYield }

pub type State {
  pub readonly fields: store.Table<Name, Field> = store.Table(),

  // Each rotation's colors, by its first week. It lasts until the next one begins.
  pub readonly rotations: store.Table<Week, Colors> = store.Table(),
}

pub State is store.Tables

pub const database = saved_state.Database<State>.new()

pub fn State.new() -> State { State {} }

pub State is saved_state.Stored {
  fn rules(_before: State, _after: State, edit _tx: saved_state.Tx) {}
}

// ## The grower's settings

pub fn State.set_field(edit self, name: Name, box_yield: BoxYield) {
  if @fields.size() >= max_fields and not @fields.has(name) { fail Rejection.too_many_fields }
  @fields.put(name, Field { box_yield })
}

// Replaces the colors of the weeks from `first_week` on.
pub fn State.set_rotation(edit self, rotation: Rotation) {
  for week in @rotations.all().from(rotation.first_week).keys() { @rotations.remove(week) }

  @rotations.insert(rotation.first_week, rotation.colors)
}

pub fn State.color_of(self, week: Week) -> Name {
  var earlier = @rotations.all().through(week).reversed()
  latest = earlier.next() else fail Rejection.no_rotation
  Rotation { first_week: latest.key(), colors: latest.value() }.color_of(week)
}
