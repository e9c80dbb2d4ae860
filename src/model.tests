// Sends random requests to the server and to the model in plain.tests, and compares their answers.
import sim
import server/scenarios { move_clock, power_loss, start }
import ./plain {
  all_places, Ask, Bunch, color_names, date_of, Draft, field_names, Limit, Model, Pick, Place,
  Refusal, Report, Ship, week_name, weeks,
}
import ./scenes { load, manager_token, outcome, rows, send, sign_in, with_plantation }

// A manager's connection, and the draft that it should be holding.
data Desk { connection: Text, draft: Draft? = none }

fn between(least: Int, most: Int) -> Int { least + Sim.below(most - least + 1) }

// Expects both to accept a request, or both to refuse it for the same reason.
fn expect_same(request: Str, in_model: fn() fails Refusal, connection: Str = "manager") {
  var expected = "OK"
  in_model() catch refusal { expected = refusal.name }
  expect (request, outcome(connection, request)) == (request, expected)
}

fn label(place: Place, color: Str) -> Text {
  "{field_names[place.field]} {week_name(place.week)} {color}"
}

// It's usually the right one.
fn draw_color(model: Model, place: Place) -> Text {
  if Sim.below(6) < 5 { model.colors[place.week] } else { sim.one_of(color_names) }
}

fn send_report(edit model: Model, report: Report, slip: Text?) {
  var request = report.line()
  if slip is some(name) { request.add(" slip={name}") }
  connection = sim.one_of(["manager", "clerk"])
  expected = model.report(report, slip) catch refusal {
    expect (request, outcome(connection, request)) == (request, refusal.name)
    return
  }

  expect (request, send(connection, request)) == (request, expected)
}

fn draw_slip() -> Text? {
  if Sim.below(3) == 0 { none } else { "s{Sim.below(20)}" }
}

// Sends a used slip again, with its first report or with one part of that drawn anew.
fn reuse_slip(edit model: Model) {
  if model.slips.is_empty() { return }
  used = sim.one_of(model.slips.entry_list())
  var report = copy used.value
  match Sim.below(12) {
    0 => report.place.field = Sim.below(2)
    1 => report.place.week = Sim.below(weeks)
    2 => report.color = sim.one_of(color_names)
    3 => report.count = between(1, 3)
    4 => report.ship = sim.one_of(Ship.all)
    5 => report = Report { ..report, is_loss: Sim.below(2) == 0, ship: none, has_week: true }
    6 if report.is_loss => report.has_week = not report.has_week
    7 if report.has_week => report.is_loss = not report.is_loss
    else => {}
  }

  send_report(edit model, report, used.key)
}

// It's usually for a bunch that was tagged, and then names any shipment that has that bunch.
fn lose_by_color(edit model: Model) {
  stray = Bunch { place: sim.one_of(all_places()), fate: :assigned(sim.one_of(Ship.all)) }
  bunch = if Sim.below(6) == 0 { stray } else { sim.one_of(model.bunches + [stray]) }
  report = Report {
    is_loss: true,
    place: bunch.place,
    color: draw_color(model, bunch.place),
    count: between(1, 3),
    ship: match bunch.fate {
      :assigned(ship) | :harvested(ship) if Sim.below(4) > 0 => ship
      else => none
    },
    has_week: false,
  }

  send_report(edit model, report, draw_slip())
}

// It's usually a saved one.
fn draw_ship(model: Model) -> Ship { sim.one_of(model.shipments.keys() + [sim.one_of(Ship.all)]) }

// It's usually that of one of the picks.
fn draw_place(picks: [Pick]) -> Place {
  sim.one_of(picks.map(pick => pick.place) + [sim.one_of(all_places())])
}

fn report_for_shipment(edit model: Model, ship: Ship, place: Place, is_loss: Bool) {
  report = Report { is_loss, place, color: draw_color(model, place), count: between(1, 3), ship }
  send_report(edit model, report, draw_slip())
}

// One LOSS, from a group that the shipment has now.
fn lose_from_orders(edit model: Model) {
  ship = draw_ship(model)
  place = draw_place(model.shipments.get(ship)?.picks else [])
  report_for_shipment(edit model, ship, place, is_loss: true)
}

// Three reports for one group, so that a FOUND often follows its LOSS. The group is one that the
// shipment was committed with, so its order may be empty by now.
fn lose_and_regain_committed(edit model: Model) {
  ship = draw_ship(model)
  place = draw_place(model.committed.get(ship) else [])
  for _ in 0..3 {
    report_for_shipment(edit model, ship, place, is_loss: Sim.below(2) == 0)
  }
}

fn change_count(edit model: Model) {
  place = sim.one_of(all_places())
  color = draw_color(model, place)
  group = label(place, color)
  count = between(1, 3)
  match Sim.below(5) {
    0 | 1 => send_report(edit model, Report { is_loss: true, place, color, count }, draw_slip())
    2 => expect_same("TAG {group} {count}", () => model.tag(place, color, count))
    3 => {
      tagged = between(0, 7)
      expect_same("RECOUNT {group} {tagged}", () => model.recount(place, color, tagged))
    }
    else => {
      lost_at = sim.one_of(
        model.bunches.filter(bunch => bunch.fate is :lost).map(bunch => bunch.place) + [place]
      )
      report = Report { is_loss: false, place: lost_at, color: draw_color(model, lost_at), count }
      send_report(edit model, report, draw_slip())
    }
  }
}

fn change_setting(edit model: Model) {
  match Sim.below(4) {
    0 => {
      field = Sim.below(2)
      model.yields[field] = between(10, 250)
      load("manager", ["FIELD {field_names[field]} {plain.decimal(model.yields[field])}"])
    }
    1 => {
      model.base = between(13, 15)
      model.target = 12 * between(45, 90)  // Fruit often has just this much.
      model.usual = between(25, 27)
      load("manager", ["MATURITY {model.base} {model.target} {model.usual}"])
    }
    2 => {
      near = Limit { voyage: between(9, 10), max_age: between(85, 110) }
      far = Limit { voyage: between(11, 13), max_age: near.max_age - between(0, 14) }
      request = "LIMITS {near.voyage}:{near.max_age} {far.voyage}:{far.max_age}"
      expect_same(request, () => model.set_limits([near, far]))
    }
    else => {
      first = between(3, weeks - 1)
      offset = Sim.below(4)
      colors = List.filled_by(between(1, 4), i => color_names[(first + offset + i) % 4])
      expect_same(
        "RIBBONS {week_name(first)} {colors.join(" ")}",
        () => model.set_ribbons(first, colors),
      )
    }
  }
}

fn load_temperature(edit model: Model) {
  day = model.today - Sim.below(30)
  mean = between(5, 44)
  load("clerk", ["TEMP {date_of(day)} {mean - 3} {mean + 3}"])
  model.means[day] = mean
}

fn pass_days(edit model: Model) {
  days = between(1, 4)
  move_clock(24h * days)
  model.today += days
}

// Half the time it gives a number, which is usually the orders' total, now or at their commit.
fn harvest(edit model: Model, ship: Ship, day: Int) {
  totals = [model.shipments.get(ship)?.picks.size else 0, model.committed.get(ship)?.size else 0]
  count = if Sim.below(2) == 0 { none } else { sim.one_of([totals[0], totals[1], between(0, 20)]) }
  var request = "HARVEST {ship.name} {date_of(day)}"
  if count is some(cut) { request.add(" {cut}") }
  expect_same(request, () => model.harvest(ship, day, count))
}

fn cancel(edit model: Model, ship: Ship) {
  expect_same("CANCEL {ship.name}", () => model.cancel(ship))
}

// It's usually today.
fn draw_harvest_day(model: Model) -> Int { model.today + sim.one_of([0, 0, 0, -1, -3, 1]) }

fn draw_ask(model: Model) -> Ask {
  Ask {
    ship: sim.one_of(Ship.all),
    cutting_day: model.today + Sim.below(3) * Sim.below(5),
    boxes: between(1, 20),
    voyage: between(9, 12),
  }
}

// It's usually for a saved shipment, and keeps each of its terms about half the time.
fn draw_amendment(model: Model) -> Ask {
  fresh = draw_ask(model)
  var ask = sim.one_of(model.shipments.values().map(plan => plan.ask) + [fresh])
  if Sim.below(2) == 0 { ask.cutting_day = fresh.cutting_day }
  if Sim.below(2) == 0 { ask.boxes = fresh.boxes }
  if Sim.below(2) == 0 { ask.voyage = fresh.voyage }
  ask
}

fn Desk.ask_for(edit self, model: Model, verb: Str, ask: Ask) {
  reply =
    send(@connection, "{verb} {ask.ship.name} {date_of(ask.cutting_day)} {ask.boxes} {ask.voyage}")
  @draft = none
  draft = (if verb == "AMEND" { model.amend(ask) } else { model.draft(ask) }) catch refusal {
    expect reply.starts_with("ERR {refusal.name} ")
    return
  }

  expect reply == "OK {model.summary(draft)}"
  @draft = draft
}

fn Desk.commit(edit self, edit model: Model) {
  ship = @draft?.plan.ask.ship else Ship.alpha
  expect_same("COMMIT {ship.name}", () => {
    model.commit(@draft)
    @draft = none
  }, copy @connection)
}

fn Desk.compare_draft(self, model: Model) {
  draft = model.current(@draft) catch refusal {
    expect outcome(@connection, "OPEN c ORDERS") == refusal.name
    expect outcome(@connection, "OPEN c CHANGES") == refusal.name
    expect outcome(@connection, "OPEN c OUTLOOK 3") == refusal.name
    return
  }

  expect rows(@connection, "ORDERS") == model.orders(draft.plan)
  expect rows(@connection, "CHANGES") == model.changes(draft)
  expect rows(@connection, "OUTLOOK 3") == model.outlook(draft.plan, 3)
}

fn compare_records(model: Model, connection: Str) {
  expect rows(connection, "HISTORY") == model.history()
  expect rows(connection, "SHIPMENTS") == model.shipment_rows()
  for ship, plan in model.shipments {
    expect rows(connection, "ORDERS {ship.name}") == model.orders(plan)
  }

  color = sim.one_of(color_names)
  expect rows(connection, "BUNCHES color={color}") == model.bunch_rows(color)
  week = Sim.below(weeks)
  expect send(connection, "COLOR {week_name(week)}") == "OK color={model.colors[week]}"
}

// Each kind of step is drawn in proportion to its weight.
table Step                  | weight: Size {
  draft                     | 16
  amend                     | 16
  commit                    | 8
  cancel                    | 3
  harvest                   | 6
  change_count              | 12
  lose_by_color             | 12
  lose_from_orders          | 3
  lose_and_regain_committed | 12
  reuse_slip                | 8
  change_setting            | 8
  load_temperature          | 4
  pass_days                 | 4
}

fn draw_step() -> Step {
  sim.one_of(Step.all.flat_map(step => List.filled(step.weight, step)))
}

fn take_step(edit model: Model, edit desk: Desk) {
  step = draw_step()
  match step {
    :draft => desk.ask_for(model, "DRAFT", draw_ask(model))
    :amend => desk.ask_for(model, "AMEND", draw_amendment(model))
    :commit => desk.commit(edit model)
    :cancel => cancel(edit model, draw_ship(model))
    :harvest => harvest(edit model, draw_ship(model), draw_harvest_day(model))
    :change_count => change_count(edit model)
    :lose_by_color => lose_by_color(edit model)
    :lose_from_orders => lose_from_orders(edit model)
    :lose_and_regain_committed => lose_and_regain_committed(edit model)
    :reuse_slip => reuse_slip(edit model)
    :change_setting => change_setting(edit model)
    :load_temperature => load_temperature(edit model)
    :pass_days => pass_days(edit model)
  }

  // A draft that isn't committed at once is held through the writes that follow.
  if step is :draft | :amend and Sim.below(3) == 0 { desk.commit(edit model) }
}

// ## The test, a stage at a time

// The last two weeks begin untagged, so that their colors can change.
fn tag_first_weeks(edit model: Model) {
  for place in all_places().filter(place => place.week < weeks - 2) {
    color = model.colors[place.week]
    count = between(1, 6)
    expect_same("TAG {label(place, color)} {count}", () => model.tag(place, color, count))
  }
}

fn take_random_steps(edit model: Model, edit desks: [Desk]) {
  for _ in 0..108 {
    take_step(edit model, edit desks[Sim.below(desks.size)])
    compare_records(model, "clerk")
    for desk in desks { desk.compare_draft(model) }
  }
}

// Random steps seldom leave committed fruit immature, and a long cold spell does.
fn load_cold_spell(edit model: Model) {
  for days_ago in 1..=21 {
    load("clerk", ["TEMP {date_of(model.today - days_ago)} 10 10"])
    model.means[model.today - days_ago] = 10
    if days_ago % 7 == 0 { compare_records(model, "clerk") }
  }
}

fn amend_each_shipment_to_today(model: Model, edit desk: Desk) {
  for _, plan in model.shipments {
    desk.ask_for(model, "AMEND", Ask { ..plan.ask, cutting_day: model.today })
    desk.compare_draft(model)
  }
}

// Random steps seldom report a loss in the days after a cut.
fn harvest_and_report_late_losses(edit model: Model) {
  for ship in model.shipments.keys() { harvest(edit model, ship, model.today) }

  for _ in 0..5 {
    pass_days(edit model)
    for _ in 0..4 { lose_by_color(edit model) }
  }
}

fn compare_after_power_loss(model: Model) {
  power_loss()
  start([])
  sign_in("later", manager_token)
  compare_records(model, "later")
}

test "the server agrees with the model" (_seed: u8) with scenarios {
  set_time_limit(120s)
  with_plantation(() => {
    var model = Model {}
    load("manager", ["LIMITS 10:98 20:87"])
    tag_first_weeks(edit model)

    var desks = [Desk { connection: "first" }, Desk { connection: "second" }]
    for desk in desks { sign_in(desk.connection, manager_token) }

    take_random_steps(edit model, edit desks)
    load_cold_spell(edit model)
    amend_each_shipment_to_today(model, edit desks[0])
    harvest_and_report_late_losses(edit model)
    compare_after_power_loss(model)
  })
}
