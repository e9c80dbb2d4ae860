// Compares the server with a plain model that follows each bunch, and shares none of its code.
import sim
import time
import server/scenarios { move_clock }
import ./scenes { load, outcome, rows, with_plantation }

// Days count from Monday of 2026-W41, and weeks from that week. Temperatures are whole degrees.
const field_names: List<Text> = ["north", "south"]
const color_names: List<Text> = ["red", "blue", "white", "green"]
const quarter_boxes = [5, 4]  // per bunch, in each field
const weeks = 6

type Ship = alpha | beta | gamma
type Fate = standing | assigned(Ship) | harvested(Ship) | lost
data Place { week: Int, field: Int }
data Bunch { place: Place, fate: Fate }
data Voyage { cutting_day: Int, max_age: Int, is_cut: Bool = false }

type Model {
  today: Int = 94,
  bunches: List<Bunch> = [],  // by week, and then by field
  means: Map<Int, Int> = Map(),
  voyages: Map<Ship, Voyage> = Map(),
}

fn date_of(day: Int) -> time.Date {
  time.Date { year: 2026, month: 10, day: 5 }.plus_days(day) else panic("that's a date")
}

fn Place.label(self) -> Text {
  "{field_names[@field]} 2026-W{41 + @week} {color_names[@week % 4]}"
}

fn Place.row_start(self) -> Text {
  "2026-W{41 + @week} {color_names[@week % 4]} {field_names[@field]}"
}

fn all_places() -> List<Place> {
  List.filled_by(2 * weeks, i => Place { week: i / 2, field: i % 2 })
}

fn Model.warmth(self, week: Int, cutting_day: Int) -> Int {
  var total = 0
  for day in 7 * week..cutting_day { total += max((@means.get(day) else 26) - 14, 0) }

  total
}

fn Model.count(self, place: Place, test: fn(Fate) -> Bool) -> Int {
  @bunches.count(bunch => bunch.place == place and test(bunch.fate))
}

// Changes the fate of one bunch, if there is such a bunch.
fn Model.change_one(edit self, place: Place, from: Fate, to: Fate) -> Bool {
  at = @bunches.find(Bunch { place, fate: from }) else return false
  @bunches[at].fate = to
  true
}

fn Model.change_all(edit self, from: Fate, to: Fate) {
  for edit bunch in @bunches {
    if bunch.fate == from { bunch.fate = to }
  }
}

fn Model.commit(edit self, ship: Ship, voyage: Voyage, boxes: Int) -> Bool {
  if @voyages.has(ship) { return false }
  var filled = 0
  for at in 0..@bunches.size {
    Bunch { place, fate } = @bunches[at]
    if filled >= 4 * boxes or fate != :standing { continue }
    if voyage.cutting_day - 7 * place.week > voyage.max_age { continue }
    if @warmth(place.week, voyage.cutting_day) < 900 { continue }
    @bunches[at].fate = :assigned(ship)
    filled += quarter_boxes[place.field]
  }

  if filled < 4 * boxes {
    @change_all(:assigned(ship), :standing)
    return false
  }

  @voyages[ship] = voyage
  true
}

fn Model.cancel(edit self, ship: Ship) -> Bool {
  if @voyages.get(ship)?.is_cut != false { return false }
  _ = @voyages.swap_remove(ship)
  @change_all(:assigned(ship), :standing)
  true
}

fn Model.harvest_today(edit self, ship: Ship) -> Bool {
  voyage = @voyages.get(ship) else return false
  if voyage.is_cut or @today < voyage.cutting_day { return false }
  for bunch in @bunches {
    if bunch.fate == :assigned(ship) and @today - 7 * bunch.place.week > voyage.max_age {
      return false
    }
  }

  @voyages[ship] = Voyage { ..voyage, is_cut: true }
  @change_all(:assigned(ship), :harvested(ship))
  true
}

fn Model.history(self) -> List<Text> {
  all_places().map(place => {
    counts = [
      @count(place, _ => true),
      @count(place, fate => fate is :standing),
      @count(place, fate => fate is :assigned(_)),
      @count(place, fate => fate is :harvested(_)),
      @count(place, fate => fate is :lost),
    ]
    "{place.row_start()} {counts.map(count => "{count}").join(" ")}"
  })
}

// Takes a random step in both, and expects both to accept it or both to refuse it.
fn take_step(edit model: Model) {
  place = all_places()[Sim.below(2 * weeks)]
  ship = Ship.all[Sim.below(3)]
  match Sim.below(10) {
    0 => expect is_accepted("LOSS {place.label()} 1") == model.change_one(place, :standing, :lost)
    1 => expect is_accepted("FOUND {place.label()} 1") == model.change_one(place, :lost, :standing)
    2 => {
      target = model.bunches.first_where(bunch => bunch.fate == :assigned(ship))?.place else place
      expect is_accepted("LOSS {target.label()} 1 {ship.name}")
        == model.change_one(target, :assigned(ship), :lost)
    }
    3 => {
      day = model.today - Sim.below(30)
      mean = 5 + Sim.below(40)
      load("clerk", ["TEMP {date_of(day)} {mean - 3} {mean + 3}"])
      model.means[day] = mean
    }
    4 => {
      days = 1 + Sim.below(4)
      move_clock(24h * days)
      model.today += days
    }
    5 => expect is_accepted("CANCEL {ship.name}") == model.cancel(ship)
    6 => expect is_accepted("HARVEST {ship.name} {date_of(model.today)}")
      == model.harvest_today(ship)
    else => {
      length = 9 + Sim.below(4)
      boxes = 1 + Sim.below(20)
      voyage = Voyage {
        cutting_day: model.today + Sim.below(3) * Sim.below(5),
        max_age: if length <= 10 { 98 } else { 87 },
      }

      _ = is_accepted("DRAFT {ship.name} {date_of(voyage.cutting_day)} {boxes} {length}")
      expect is_accepted("COMMIT {ship.name}") == model.commit(ship, voyage, boxes)
    }
  }
}

// The model has no failed saves, so those count as neither answer.
fn is_accepted(request: Str) -> Bool {
  word = outcome("manager", request)
  expect word is not "no reply" | "not_saved" | "maybe_saved" | "syntax"
  word == "OK"
}

test "the server agrees with the model" (_seed: u8) with scenarios {
  set_time_limit(120s)
  with_plantation(() => {
    var model = Model {}
    load("manager", ["LIMITS 10:98 20:87"])
    for place in all_places() {
      count = 1 + Sim.below(6)
      load("clerk", ["TAG {place.label()} {count}"])
      for _ in 0..count { model.bunches.push(Bunch { place, fate: :standing }) }
    }

    for _ in 0..30 {
      take_step(edit model)
      expect rows("clerk", "HISTORY") == model.history()
    }
  })
}
