// The grower's fields, ribbon colors and age limits.
part of state

const max_fields = 1_000

pub fn State.field(self, name: Name) -> Field { @fields.get(name) else fail Rejection.no_field }

pub fn State.set_field(edit self, name: Name, box_yield: BoxYield) {
  claim identical(self, State { ..old self, fields: @fields })
  claim @fields.differs_only_at(old @fields, name)
  claim if succeeds { @fields.row(name) == Field { box_yield } }
  claim succeeds == ((old @fields).row(name) is not none or (old @fields).size() < 1_000)

  if @fields.size() >= max_fields and not @fields.has(name) { fail Rejection.too_many_fields }
  @fields.put(name, Field { box_yield })
}

// Whether each group from a rotation's first week on has the color that it would be given.
spec fn State.agrees_with(self, rotation: Rotation) -> Bool {
  every id: GroupId {
    if id.0.number >= rotation.first_week.number and @groups.row(id) is some(group) {
      group.color == rotation.color_of(id.0)
    }
  }
}

fn State.check_agrees_with(self, rotation: Rotation) {
  claim succeeds == @agrees_with(rotation)

  for row in @groups.all().from(rotation.first_week) {
    invariant every id: GroupId {
      if id.0.number >= rotation.first_week.number and @groups.row(id) is some(group) {
        _rest.rows_left().has(id) or group.color == rotation.color_of(id.0)
      }
    }

    (week, _) = row.key()
    if row.value().color != rotation.color_of(week) { fail Rejection.already_tagged }
  }
}

// Replaces the colors of the weeks from `first_week` on.
pub fn State.set_rotation(edit self, rotation: Rotation) {
  claim identical(self, State { ..old self, rotations: @rotations })
  claim succeeds == (old self).agrees_with(rotation)
  claim if succeeds {
    @rotations.row(rotation.first_week) == rotation.colors and every week: Week {
      if week < rotation.first_week {
        @rotations.row(week) == (old @rotations).row(week)
      } else {
        @is_in_force(rotation.first_week, week)
      }
    }
  }

  claim if succeeds and (old self).is_valid() { @is_valid() }

  @check_agrees_with(rotation)
  replaced = @rotations.all().from(rotation.first_week).keys()
  for done, week in replaced {
    invariant every other: Week {
      @rotations.row(other)
        == if replaced[..done].has(other) { none } else { (old @rotations).row(other) }
    }

    @rotations.remove(week)
  }

  prove every week: Week {
    @rotations.row(week)
      == if week < rotation.first_week { (old @rotations).row(week) } else { none }
  }

  @rotations.insert(rotation.first_week, rotation.colors)

  // Each group keeps a right color: the later weeks by the new rotation, and the rest by their own.
  prove every week: Week {
    if week >= rotation.first_week {
      @is_in_force(rotation.first_week, week) and @gives_color(week, rotation.color_of(week))
    }
  }

  prove every week: Week {
    every first: Week {
      if week < rotation.first_week and (old self).is_in_force(first, week) {
        @is_in_force(first, week)
      }
    }
  }
}

// Whether the last rotation to begin by `week` is one that began in `first`.
spec fn State.is_in_force(self, first: Week, week: Week) -> Bool {
  @rotations.row(first) is not none and first.number <= week.number and every later: Week {
    if first.number < later.number <= week.number { @rotations.row(later) is none }
  }
}

// Whether the rotations give a week this color.
spec fn State.gives_color(self, week: Week, color: Name) -> Bool {
  any first: Week {
    @is_in_force(first, week)
      and @rotations.row(first) is some(colors)
      and color == colors[(week.number - first.number) % colors.size]
  }
}

fn State.rotation_for(self, week: Week) -> Rotation? {
  claim if result is some(rotation) {
    @is_in_force(rotation.first_week, week)
      and @rotations.row(rotation.first_week) == rotation.colors
  } else {
    every first: Week { not @is_in_force(first, week) }
  }

  var earlier = @rotations.all().through(week).reversed()
  latest = try earlier.next()
  Rotation { first_week: latest.key(), colors: latest.value() }
}

pub fn State.color_of(self, week: Week) -> Name {
  claim if succeeds { @gives_color(week, result) }
  claim every color: Name {
    if @gives_color(week, color) { succeeds and result == color }
  }

  rotation = @rotation_for(week) else fail Rejection.no_rotation
  rotation.color_of(week)
}

// Whether a row is as it was, except that a waiting shipment has its limit from `limits`.
spec fn is_relimited(row: Shipment?, earlier: Shipment?, limits: AgeLimits) -> Bool {
  if earlier is some(was) and was.status is :waiting {
    row is some(now)
      and (now.status, now.terms, now.orders, now.lost)
        == (was.status, was.terms, was.orders, was.lost)
      and age_limits.max_age_for(limits, was.terms.voyage) == now.max_age
  } else {
    row == earlier
  }
}

// The new limits also apply to the shipments that are waiting to be cut.
pub fn State.set_age_limits(edit self, limits: AgeLimits) {
  claim if succeeds {
    identical(self, State { ..old self, age_limits: limits, shipments: @shipments })
  }

  claim @shipments.has_same_origin(old @shipments)
  claim if succeeds {
    every name: Name {
      is_relimited(@shipments.row(name), (old @shipments).row(name), limits)
    }
  }

  claim succeeds == every name: Name {
    if (old self).waiting(name) is some(was) {
      age_limits.max_age_for(limits, was.terms.voyage) is some(max_age) and was.meets(max_age)
    }
  }

  claim if succeeds and (old self).is_valid() { @is_valid() }

  names = @waiting_names()
  for done, name in names {
    invariant every other: Name {
      if names[..done].has(other) {
        is_relimited(@shipments.row(other), (old @shipments).row(other), limits)
      } else {
        @shipments.row(other) == (old @shipments).row(other)
      }
    }

    invariant if (old self).counts_match_orders() { @counts_match_orders() }

    var shipment = @shipment(name)
    max_age = age_limits.max_age_for(limits, shipment.terms.voyage) else fail Rejection.no_limit
    shipment.set_max_age(max_age)
    @shipments.put(name, shipment)
  }

  @age_limits = limits
}
