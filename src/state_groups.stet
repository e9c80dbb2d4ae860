// Tagging a group, correcting its count, and looking it up.
part of state

// Whether all the records are as they were, apart from the group of one week and field.
spec fn State.differs_only_in(self, was: State, id: GroupId) -> Bool {
  identical(self, State { ..was, groups: @groups }) and @groups.differs_only_at(was.groups, id)
}

// The group of a label's week and field, if it also has the label's color.
spec fn State.labeled(self, label: Label) -> Group? {
  group = try @groups.row((label.week, label.field))
  if group.color == label.color { group } else { none }
}

pub fn State.tag(edit self, label: Label, count: Bunches, today: Day) {
  // No other group changes, whatever its color.
  claim @differs_only_in(old self, label.id())
  claim if fails { identical(self, old self) }

  claim succeeds
    == (@fields.row(label.field) is not none
      and 7 * label.week.number <= today.number
      and @gives_color(label.week, label.color)
      and (old @groups).row(label.id()) is none)

  claim if succeeds {
    @labeled(label) is some(group) and group.tagged == count and group.standing == count
  }

  _ = @field(label.field)
  if label.week > today.week() { fail Rejection.future }
  if label.color != @color_of(label.week) { fail Rejection.wrong_color }
  if @groups.has(label.id()) { fail Rejection.group_exists }
  @groups.insert(label.id(), Group(label.color, count))
}

fn State.group(self, label: Label) -> Group {
  group = @groups.get(label.id()) else fail Rejection.no_group
  if group.color != label.color { fail Rejection.wrong_color }
  group
}

// Counts the other weeks whose bunches hang in the same field with the same color.
pub fn State.lookalikes(self, field: Name, group: Group) -> Int {
  count = @groups.count_by(it => it.on_plants, (field, group.color))
  if group.is_on_plants() { count - 1 } else { count }
}

// A count of 0 removes a group that was loaded by mistake.
pub fn State.recount(edit self, label: Label, count: Bunches) {
  claim @differs_only_in(old self, label.id())
  claim if (old self).labeled(label) is some(was) and count >= was.tagged - was.standing {
    succeeds
      and if count == 0 {
        @groups.row(label.id()) is none
      } else {
        @labeled(label) is some(now)
          and now.tagged == count
          and (now.assigned, now.harvested, now.lost) == (was.assigned, was.harvested, was.lost)
      }
  } else {
    fails and identical(self, old self)
  }

  var group = @group(label)
  group.recount(count)
  if count == 0 { @groups.remove(label.id()) } else { @groups.put(label.id(), group) }
}
