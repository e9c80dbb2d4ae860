// A group is the bunches that were tagged in one field in one week. Only this module can change its
// counts.
import bytes { Bytes }
import ./calendar { Week }
import ./rejection { Rejection }
import ./units { Bunches, Name }

// The color is no part of a group's identity, since it comes round again. Older groups sort first.
pub type GroupId = (Week, Name)  // The name is the field's.

// How a request names a group. The color has to be the week's, which catches a mistyped week.
pub data Label { field: Name, week: Week, color: Name }

pub fn Label.id(self) -> GroupId { (@week, @field) }

pub type Group {
  pub readonly color: Name,
  pub readonly tagged: Bunches,
  pub readonly standing: Bunches,      // on the plants, and not promised to a shipment
  pub readonly assigned: Bunches = 0,  // on the plants, and promised to a shipment
  pub readonly harvested: Bunches = 0,
  pub readonly lost: Bunches = 0,
}
  // Every bunch that was tagged is accounted for, once.
  claim @tagged == @standing + @assigned + @harvested + @lost

pub Group is Bytes

pub fn Group.new(color: Name, tagged: Bunches) -> Group {
  Group { color, tagged, standing: tagged }
}

// What has become of a bunch.
pub type Fate = standing | assigned | harvested | lost

// Whether this is `was` with `count` bunches moved from one fate to another, and no other change.
pub spec fn Group.has_moved(self, was: Group, count: Int, from: Fate, to: Fate) -> Bool {
  @color == was.color
    and @standing == was.standing + gain(:standing, count, from, to)
    and @assigned == was.assigned + gain(:assigned, count, from, to)
    and @harvested == was.harvested + gain(:harvested, count, from, to)
    and @lost == was.lost + gain(:lost, count, from, to)
}

spec fn gain(fate: Fate, count: Int, from: Fate, to: Fate) -> Int {
  if fate == to { count } else if fate == from { -count } else { 0 }
}

pub fn Group.is_on_plants(self) -> Bool { @standing > 0 or @assigned > 0 }

// Corrects the number that was tagged. The difference comes out of the standing bunches.
pub fn Group.recount(edit self, tagged: Bunches) {
  claim succeeds == (tagged >= old @assigned + old @harvested + old @lost)
  claim if succeeds { self == Group { ..old self, tagged, standing: @standing } }

  standing = Bunches.of(@standing + tagged - @tagged) else fail Rejection.already_used
  @standing = standing
  @tagged = tagged
}

pub fn Group.lose(edit self, count: Bunches) {
  claim succeeds == (count <= old @standing)
  claim if succeeds {
    self == Group { ..old self, standing: @standing, lost: old @lost + count }
  }

  if count > @standing { fail Rejection.too_few }
  @standing -= count
  @lost += count
}

// Takes back a loss that was reported by mistake.
pub fn Group.regain(edit self, count: Bunches) {
  claim succeeds == (count <= old @lost)
  claim if succeeds {
    self == Group { ..old self, standing: @standing, lost: old @lost - count }
  }

  if count > @lost { fail Rejection.too_few }
  @lost -= count
  @standing += count
}

pub fn Group.assign(edit self, count: Bunches) {
  // Only standing bunches can be promised, so none is promised twice.
  claim succeeds == (count <= old @standing)
  claim if succeeds {
    self == Group { ..old self, standing: @standing, assigned: old @assigned + count }
  }

  if count > @standing { fail Rejection.too_few }
  @standing -= count
  @assigned += count
}

pub fn Group.release(edit self, count: Bunches) {
  require count <= @assigned
  claim self == Group { ..old self, standing: @standing, assigned: old @assigned - count }

  @assigned -= count
  @standing += count
}

pub fn Group.harvest(edit self, count: Bunches) {
  require count <= @assigned
  claim self
    == Group { ..old self, assigned: old @assigned - count, harvested: old @harvested + count }

  @assigned -= count
  @harvested += count
}
