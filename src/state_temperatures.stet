// The daily temperatures, and the warmth that they add up to.
part of state

// Replaces any earlier reading for that day.
pub fn State.set_reading(edit self, day: Day, reading: Reading, today: Day) {
  claim identical(self, State { ..old self, readings: @readings })
  claim @readings.differs_only_at(old @readings, day)
  claim if day <= today { succeeds and @readings.row(day) == reading } else { fails }

  if day > today { fail Rejection.future }
  @readings.put(day, reading)
}

pub fn State.warmth_on(self, day: Day, oldest: Week) -> WarmthByWeek {
  WarmthByWeek(@readings, @maturity, oldest, day)
}

// Counts the days from the start of a week through yesterday that have no reading.
pub fn State.unread_days(self, week: Week, today: Day) -> Int {
  if week > today.week() { return 0 }
  week.age_on(today) - @readings.all().from(week.monday()).before(today).count()
}
