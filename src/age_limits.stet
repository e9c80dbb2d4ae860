// How old the grower lets fruit be when it's cut, by the length of its voyage.
import ./calendar { Days }

// On a voyage of up to `voyage` days, fruit may be `max_age` days old.
pub data AgeLimit { voyage: Days, max_age: Days }

pub type AgeLimits = List<AgeLimit> where is_in_order(it)

// Each voyage is longer than those before it, and allows no older fruit.
fn is_in_order(limits: [AgeLimit]) -> Bool {
  every later in 0..limits.size {
    every earlier in 0..later {
      limits[earlier].voyage < limits[later].voyage
        and limits[earlier].max_age >= limits[later].max_age
    }
  }
}

// Returns the limit for the shortest listed voyage that's at least this long, if there is one.
pub fn max_age_for(limits: AgeLimits, voyage: Days) -> Days? {
  claim (result is none) == limits.all(limit => limit.voyage < voyage)
  claim if result is some(age) {
    limits.any(limit => limit.voyage >= voyage and limit.max_age == age)
      and limits.all(limit => limit.voyage < voyage or limit.max_age <= age)
  }

  limits.first_where(limit => voyage <= limit.voyage)?.max_age
}

pub proof fn longer_voyage_never_gets_older_fruit(limits: AgeLimits, short: Days, long: Days) {
  require short <= long
  claim if max_age_for(limits, long) is some(long_age) {
    max_age_for(limits, short) is some(short_age) and long_age <= short_age
  }
}
