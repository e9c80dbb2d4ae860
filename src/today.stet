// Where the server gets the plantation's date.
import zone
import ./calendar { Day }

// A fixed date is for practice and for replaying a past season.
pub type DateSource = clock(zone.Zone) | fixed(Day)

pub fn DateSource.today(self) -> Day {
  match self {
    :fixed(day) => day
    :clock(local) => Day.from_date(local.to_local(Clock.now()).date)
      else panic("the machine's clock is between the years 2000 and 2999")
  }
}
