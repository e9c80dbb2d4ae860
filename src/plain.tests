// A plain model of the plantation that follows each bunch, and shares none of the server's code.
// Days count from Monday of 2026-W41, and weeks from that week. Temperatures are whole degrees,
// and yields are hundredths of a box.
import time

pub const field_names: List<Text> = ["north", "south"]
pub const color_names: List<Text> = ["red", "blue", "white", "green"]
pub const weeks = 8

pub type Refusal =
  | no_group
  | wrong_color
  | future
  | group_exists
  | already_tagged
  | already_used
  | too_few
  | past
  | no_limit
  | no_draft
  | stale
  | short
  | shipment_exists
  | no_shipment
  | too_old
  | too_early
  | harvested
  | slip_used
  | ambiguous
  | wrong_count

pub type Ship = alpha | beta | gamma
pub type Fate = standing | assigned(Ship) | harvested(Ship) | lost
pub data Place { week: Int, field: Int }
pub data Bunch { place: Place, fate: Fate }
pub data Limit { voyage: Int, max_age: Int }
pub data Ask { ship: Ship, cutting_day: Int, boxes: Int, voyage: Int }

// One bunch in a plan, with the yield that its field had then.
pub data Pick { place: Place, box_yield: Int }

pub data Plan { ask: Ask, max_age: Int, picks: List<Pick>, is_cut: Bool = false }

// An amendment also has the shipment that was amended.
pub data Draft { plan: Plan, amended: Plan? = none }

// A LOSS or a FOUND.
pub data Report {
  is_loss: Bool,
  place: Place,
  color: Text,
  count: Int,
  ship: Ship? = none,
  has_week: Bool = true,  // If it's false, the place's week isn't sent, and means nothing.
}

pub data Model {
  today: Int = 94,
  bunches: List<Bunch> = [],  // by week, and then by field
  colors: List<Text> = List.filled_by(weeks, week => color_names[week % 4]),
  yields: List<Int> = [125, 100],
  means: Map<Int, Int> = Map(),
  base: Int = 14,
  target: Int = 900,
  usual: Int = 26,
  limits: List<Limit> = [Limit { voyage: 10, max_age: 98 }, Limit { voyage: 20, max_age: 87 }],
  shipments: Map<Ship, Plan> = Map(),
  committed: Map<Ship, List<Pick>> = Map(),  // each shipment's picks at its last commit
  slips: Map<Text, Report> = Map(),
}

pub fn all_places() -> List<Place> {
  List.filled_by(2 * weeks, i => Place { week: i / 2, field: i % 2 })
}

fn Place.age(self, day: Int) -> Int { day - 7 * @week }

fn Model.warmth(self, place: Place, cutting_day: Int) -> Int {
  var total = 0
  for day in 7 * place.week..cutting_day { total += max((@means.get(day) else @usual) - @base, 0) }

  total
}

fn Model.is_fit(self, place: Place, day: Int, max_age: Int) -> Bool {
  place.age(day) <= max_age and @warmth(place, day) >= @target
}

fn Model.is_ready(self, bunch: Bunch, day: Int, max_age: Int) -> Bool {
  bunch.fate is :standing and @is_fit(bunch.place, day, max_age)
}

fn Model.count(self, place: Place, test: fn(Fate) -> Bool) -> Int {
  @bunches.count(bunch => bunch.place == place and test(bunch.fate))
}

fn Model.tagged(self, place: Place) -> Int { @count(place, _ => true) }

fn Model.shipments_by_name(self) -> List<Plan> {
  @shipments.values().sorted_by(plan => plan.ask.ship.name)
}

// ## Settings

pub fn Model.set_ribbons(edit self, first: Int, colors: [Text]) {
  for bunch in @bunches {
    week = bunch.place.week
    if week >= first and colors[(week - first) % colors.size] != @colors[week] {
      fail Refusal.already_tagged
    }
  }

  for week in first..weeks { @colors[week] = colors[(week - first) % colors.size] }
}

fn max_age_in(limits: [Limit], voyage: Int) -> Int {
  limits.first_where(limit => limit.voyage >= voyage)?.max_age else fail Refusal.no_limit
}

pub fn Model.set_limits(edit self, limits: [Limit]) {
  var shipments = copy @shipments
  for plan in @shipments_by_name() {
    if plan.is_cut { continue }
    max_age = max_age_in(limits, plan.ask.voyage)
    if plan.picks.any(pick => pick.place.age(plan.ask.cutting_day) > max_age) {
      fail Refusal.too_old
    }

    shipments[plan.ask.ship] = Plan { ..plan, max_age }
  }

  @shipments = shipments
  @limits = limits
}

// ## Counts

fn Model.check_group(self, place: Place, color: Str) {
  if @tagged(place) == 0 { fail Refusal.no_group }
  if color != @colors[place.week] { fail Refusal.wrong_color }
}

fn Model.add_bunch(edit self, place: Place) {
  @bunches.push(Bunch { place, fate: :standing })
  @bunches.sort_by(bunch => (bunch.place.week, bunch.place.field))
}

fn Model.move_some(edit self, place: Place, count: Int, from: Fate, to: Fate) {
  var bunches = copy @bunches
  for _ in 0..count {
    at = bunches.find(Bunch { place, fate: from }) else fail Refusal.too_few
    bunches[at].fate = to
  }

  @bunches = bunches
}

pub fn Model.tag(edit self, place: Place, color: Str, count: Int) {
  if color != @colors[place.week] { fail Refusal.wrong_color }
  if @tagged(place) > 0 { fail Refusal.group_exists }
  for _ in 0..count { @add_bunch(place) }
}

pub fn Model.recount(edit self, place: Place, color: Str, count: Int) {
  @check_group(place, color)
  var bunches = copy @bunches
  for _ in count..@tagged(place) {
    at = bunches.find(Bunch { place, fate: :standing }) else fail Refusal.already_used
    _ = bunches.remove(at)
  }

  @bunches = bunches
  while @tagged(place) < count { @add_bunch(place) }
}

fn Model.lose_standing(edit self, place: Place, color: Str, count: Int) {
  @check_group(place, color)
  @move_some(place, count, :standing, :lost)
}

fn Model.regain_standing(edit self, place: Place, color: Str, count: Int) {
  @check_group(place, color)
  @move_some(place, count, :lost, :standing)
}

// ## Shipments

fn Plan.boxes(self) -> Int { @picks.sum(pick => pick.box_yield) }

fn Plan.short(self) -> Int { max(100 * @ask.boxes - @boxes(), 0) }

fn Model.pick(self, bunch: Bunch) -> Pick {
  Pick { place: bunch.place, box_yield: @yields[bunch.place.field] }
}

pub fn Model.draft(self, ask: Ask) -> Draft {
  if @shipments.has(ask.ship) { fail Refusal.shipment_exists }
  if ask.cutting_day < @today { fail Refusal.past }
  var plan = Plan { ask, max_age: max_age_in(@limits, ask.voyage), picks: [] }
  for bunch in @bunches {
    if plan.short() > 0 and @is_ready(bunch, ask.cutting_day, plan.max_age) {
      plan.picks.push(@pick(bunch))
    }
  }

  Draft { plan }
}

pub fn Model.amend(self, ask: Ask) -> Draft {
  amended = @waiting(ask.ship)
  if ask.cutting_day < @today { fail Refusal.past }
  var plan = Plan { ask, max_age: max_age_in(@limits, ask.voyage), picks: [] }
  fit = @bunches.filter(bunch => @is_fit(bunch.place, ask.cutting_day, plan.max_age))
  for bunch in fit {
    if bunch.fate == :assigned(ask.ship) { plan.picks.push(@pick(bunch)) }
  }

  for bunch in fit {
    if bunch.fate is :standing and plan.short() > 0 { plan.picks.push(@pick(bunch)) }
  }

  plan.picks.sort_by(pick => (pick.place.week, pick.place.field))
  while plan.picks.last() is some(last) and plan.boxes() - last.box_yield >= 100 * ask.boxes {
    _ = plan.picks.pop()
  }

  Draft { plan, amended }
}

pub fn Model.current(self, held: Draft?) -> Draft {
  draft = held else fail Refusal.no_draft
  again = if draft.amended is none { @draft(draft.plan.ask) } else { @amend(draft.plan.ask) }
  if again != draft { fail Refusal.stale }
  draft
}

// Leaves a plan's ship with just that plan's bunches.
fn Model.assign(edit self, plan: Plan) {
  for edit bunch in @bunches {
    if bunch.fate == :assigned(plan.ask.ship) { bunch.fate = :standing }
  }

  for pick in plan.picks {
    @move_some(pick.place, 1, :standing, :assigned(plan.ask.ship))
  }
}

pub fn Model.commit(edit self, draft: Draft?) {
  plan = @current(draft).plan
  if plan.short() > 0 { fail Refusal.short }
  @assign(plan)
  @shipments[plan.ask.ship] = plan
  @committed[plan.ask.ship] = plan.picks
}

fn Model.waiting(self, ship: Ship) -> Plan {
  plan = @shipments.get(ship) else fail Refusal.no_shipment
  if plan.is_cut { fail Refusal.harvested }
  plan
}

pub fn Model.cancel(edit self, ship: Ship) {
  for pick in @waiting(ship).picks { @move_some(pick.place, 1, :assigned(ship), :standing) }

  _ = @shipments.swap_remove(ship)
}

fn Model.lose_assigned(edit self, place: Place, color: Str, count: Int, ship: Ship) {
  var plan = @waiting(ship)
  @check_group(place, color)
  @move_some(place, count, :assigned(ship), :lost)
  first = plan.picks.find_where(pick => pick.place == place) else panic("they were assigned")
  plan.picks.remove_range(first, first + count)
  @shipments[ship] = plan
}

fn Model.regain_assigned(edit self, place: Place, color: Str, count: Int, ship: Ship) {
  var plan = @waiting(ship)
  @check_group(place, color)
  committed = @committed[ship].filter(pick => pick.place == place)
  if @count(place, fate => fate == :assigned(ship)) + count > committed.size
      or @count(place, fate => fate is :lost) < count {
    fail Refusal.too_few
  }

  if place.age(plan.ask.cutting_day) > plan.max_age { fail Refusal.too_old }
  @move_some(place, count, :lost, :assigned(ship))
  plan.picks.extend(committed[..count])
  plan.picks.sort_by(pick => (pick.place.week, pick.place.field))
  @shipments[ship] = plan
}

pub fn Model.harvest(edit self, ship: Ship, day: Int, count: Int?) {
  plan = @waiting(ship)
  if day > @today { fail Refusal.future }
  if day < plan.ask.cutting_day { fail Refusal.too_early }
  if plan.picks.any(pick => pick.place.age(day) > plan.max_age) { fail Refusal.too_old }
  if count is some(cut) and cut != @bunches.count(bunch => bunch.fate == :assigned(ship)) {
    fail Refusal.wrong_count
  }

  for pick in plan.picks { @move_some(pick.place, 1, :assigned(ship), :harvested(ship)) }

  @shipments[ship] = Plan { ..plan, ask: Ask { ..plan.ask, cutting_day: day }, is_cut: true }
}

// ## Reports and their slips

pub fn Report.line(self) -> Text {
  var line = "{if @is_loss { "LOSS" } else { "FOUND" }} {field_names[@place.field]}"
  if @has_week { line.add(" {week_name(@place.week)}") }
  line.add(" {@color} {@count}")
  if @ship is some(ship) { line.add(" {ship.name}") }
  line
}

// The one place that has bunches such as a report describes, whatever its week.
fn Model.find_place(self, report: Report) -> Place {
  if report.ship is some(ship) { _ = @waiting(ship) }
  found = @bunches.filter(bunch => {
    is_looked_at = match (report.ship, bunch.fate) {
      (some(ship), _) => bunch.fate == :assigned(ship)
      (none, :harvested(ship)) => @today - @shipments[ship].ask.cutting_day <= 7
      (none, _) => bunch.fate is not :lost
    }

    is_looked_at
      and bunch.place.field == report.place.field
      and @colors[bunch.place.week] == report.color
  })

  place =
    found.last_where(bunch => bunch.fate is not :harvested(_))?.place else fail Refusal.no_group
  if found.any(bunch => bunch.place != place) { fail Refusal.ambiguous }
  place
}

// Returns the reply.
pub fn Model.report(edit self, report: Report, slip: Text?) -> Text {
  if slip is some(name) and @slips.get(name) is some(first) {
    if first.line() == report.line() { return "OK repeated=yes" }
    fail Refusal.slip_used
  }

  Report { is_loss, color, count, ship, has_week, .. } = report
  place = if has_week { report.place } else { @find_place(report) }
  match ship {
    some(named) if is_loss => @lose_assigned(place, color, count, named)
    some(named) => @regain_assigned(place, color, count, named)
    none if is_loss => @lose_standing(place, color, count)
    none => @regain_standing(place, color, count)
  }

  if slip is some(name) { @slips[name] = report }
  if has_week { "OK" } else { "OK week={week_name(place.week)}" }
}

// ## What the server should print

pub fn date_of(day: Int) -> time.Date {
  time.Date { year: 2026, month: 10, day: 5 }.plus_days(day) else panic("that's a date")
}

pub fn week_name(week: Int) -> Text { "2026-W{41 + week}" }

pub fn decimal(hundredths: Int) -> Text { "{hundredths / 100}.{(hundredths % 100).zero_pad(2)}" }

fn Model.row_start(self, place: Place) -> Text {
  "{week_name(place.week)} {@colors[place.week]} {field_names[place.field]}"
}

pub fn Model.history(self) -> List<Text> {
  all_places().filter(place => @tagged(place) > 0).map(place => {
    counts = [
      @tagged(place),
      @count(place, fate => fate is :standing),
      @count(place, fate => fate is :assigned(_)),
      @count(place, fate => fate is :harvested(_)),
      @count(place, fate => fate is :lost),
    ]
    "{@row_start(place)} {counts.map(count => "{count}").join(" ")}"
  })
}

fn Model.warning(self, plan: Plan, place: Place) -> Text {
  is_waiting = @shipments.has(plan.ask.ship) and not plan.is_cut
  day = @day_of_cut(plan)
  if is_waiting and place.age(day) > plan.max_age { return "too_old" }
  if is_waiting and @warmth(place, day) < @target { return "immature" }
  "none"
}

fn Plan.cut_by(self) -> Text {
  if @is_cut or @picks.is_empty() { return "-" }
  var day = 0
  while @picks.all(pick => pick.place.age(day + 1) <= @max_age) { day += 1 }

  "{date_of(day)}"
}

pub fn Model.shipment_rows(self) -> List<Text> {
  @shipments_by_name().map(plan => {
    Ask { ship, cutting_day, boxes, voyage } = plan.ask
    status = if plan.is_cut { "harvested" } else { "waiting" }
    too_old = plan.picks.count(pick => @warning(plan, pick.place) == "too_old")
    immature = plan.picks.count(pick => @warning(plan, pick.place) == "immature")
    "{ship.name} {status} {date_of(cutting_day)} {boxes} {voyage} {plan.max_age} "
      + "{plan.picks.size} {decimal(plan.boxes())} {decimal(plan.short())} "
      + "{plan.cut_by()} {too_old} {immature}"
  })
}

fn Model.growth(self, place: Place, day: Int) -> Text {
  "{@row_start(place)} {place.age(day)} {@warmth(place, day)}.00"
}

fn Model.hanging_places(self) -> List<Place> {
  all_places().filter(place => @count(place, fate => fate is :standing | :assigned(_)) > 0)
}

pub fn Model.bunch_rows(self, color: Str) -> List<Text> {
  @hanging_places().filter(place => @colors[place.week] == color).map(place => {
    standing = @count(place, fate => fate is :standing)
    assigned = @count(place, fate => fate is :assigned(_))
    "{@growth(place, @today)} {standing} {assigned}"
  })
}

fn Plan.places(self) -> List<Place> {
  all_places().filter(place => @picks.any(pick => pick.place == place))
}

// A place's bunches in the shipment before the draft, and after it.
fn Draft.counts(self, place: Place) -> (Int, Int) {
  old_picks = @amended?.picks else []
  (old_picks.count(pick => pick.place == place), @plan.picks.count(pick => pick.place == place))
}

fn Draft.totals(self) -> Text {
  was = @amended else return ""
  kept = all_places().map(place => @counts(place)).sum(((before, after)) => min(before, after))
  " kept={kept} added={@plan.picks.size - kept} freed={was.picks.size - kept}"
}

pub fn Model.changes(self, draft: Draft) -> List<Text> {
  day = draft.plan.ask.cutting_day
  all_places().filter_map(place => {
    (before, after) = draft.counts(place)
    reason = match (after - before).sign() {
      0 => return none
      1 => "added"
      _ if place.age(day) > draft.plan.max_age => "too_old"
      _ if @warmth(place, day) < @target => "immature"
      else => "surplus"
    }

    "{@row_start(place)} {before} {after} {reason}"
  })
}

pub fn Model.summary(self, draft: Draft) -> Text {
  plan = draft.plan
  open_to_it = @bunches.filter(bunch => {
    (bunch.fate is :standing or bunch.fate == :assigned(plan.ask.ship))
      and bunch.place.age(plan.ask.cutting_day) <= plan.max_age
  })

  judged = if plan.picks.is_empty() { open_to_it.map(bunch => bunch.place) } else { plan.places() }
  var unread_days = 0
  for day in 0..@today {
    if not @means.has(day) and judged.any(place => place.age(day) >= 0) { unread_days += 1 }
  }

  "max_age={plan.max_age} orders={plan.places().size} bunches={plan.picks.size} "
    + "boxes={decimal(plan.boxes())} short={decimal(plan.short())} unread_days={unread_days}"
    + draft.totals()
}

// The day on which it was cut, or else the first on which it still can be.
fn Model.day_of_cut(self, plan: Plan) -> Int {
  var day = plan.ask.cutting_day
  while not plan.is_cut and day < @today { day += 1 }

  day
}

pub fn Model.orders(self, plan: Plan) -> List<Text> {
  plan.places().map(place => {
    picks = plan.picks.filter(pick => pick.place == place)
    boxes = decimal(picks.sum(pick => pick.box_yield))
    lookalikes = @hanging_places().count(other => {
      other.field == place.field
        and other.week != place.week
        and @colors[other.week] == @colors[place.week]
    })

    "{@growth(place, @day_of_cut(plan))} {picks.size} {boxes} {lookalikes} " + @warning(plan, place)
  })
}

// The boxes that are ready on a day, and those of them that won't be a week later.
fn Model.supply(self, day: Int, max_age: Int) -> (Text, Text) {
  var ready = 0, expiring = 0
  for bunch in @bunches.filter(bunch => @is_ready(bunch, day, max_age)) {
    ready += @yields[bunch.place.field]
    if not @is_ready(bunch, day + 7, max_age) { expiring += @yields[bunch.place.field] }
  }

  (decimal(ready), decimal(expiring))
}

// Compares the plantation with one in which the draft's bunches really have been assigned.
pub fn Model.outlook(self, plan: Plan, count: Size) -> List<Text> {
  var assigned = copy self
  assigned.assign(plan)
  List.filled_by(count, week => {
    day = plan.ask.cutting_day + 7 * week
    (ready, expiring) = @supply(day, plan.max_age)
    (ready_after, expiring_after) = assigned.supply(day, plan.max_age)
    "{date_of(day)} {ready} {ready_after} {expiring} {expiring_after}"
  })
}
