// Parses a line into a request. README.md describes the commands.
import ./access { Role }
import ./age_limits { AgeLimits }
import ./arguments { SyntaxError }
import ./calendar { Day, Week }
import ./cursors
import ./groups { Label }
import ./outlook
import ./queries { Filter }
import ./reports { ColorLoss, Kind, Report }
import ./ribbons { Rotation }
import ./shipments { Terms }
import ./units { BoxYield, Bunches, Name }
import ./warmth { Maturity, Reading }

// Each command, who may send it, and how it's written.
pub table Verb | role: Role | usage: Str {
  field        | :manager   | "FIELD name boxes-per-bunch"
  ribbons      | :manager   | "RIBBONS first-week color..."
  color        | :clerk     | "COLOR week"
  maturity     | :manager   | "MATURITY base-celsius degree-days usual-celsius"
  limits       | :manager   | "LIMITS voyage-days:age-days..."
  temp         | :clerk     | "TEMP date low-celsius high-celsius"
  warmth       | :clerk     | "WARMTH week"
  tag          | :clerk     | "TAG field week color bunches"
  recount      | :clerk     | "RECOUNT field week color bunches"
  loss         | :clerk     | "LOSS field [week] color bunches [shipment] [slip=name]"
  found        | :clerk     | "FOUND field week color bunches [shipment] [slip=name]"
  count        | :clerk     | "COUNT [color=name] [field=name] [from=week] [through=week]"
  draft        | :clerk     | "DRAFT shipment cutting-date boxes voyage-days"
  amend        | :clerk     | "AMEND shipment cutting-date boxes voyage-days"
  rollback     | :clerk     | "ROLLBACK"
  commit       | :manager   | "COMMIT shipment"
  cancel       | :manager   | "CANCEL shipment"
  harvest      | :clerk     | "HARVEST shipment date [bunches]"
  open         | :clerk     | "OPEN cursor query"
  fetch        | :clerk     | "FETCH cursor rows"
  close        | :clerk     | "CLOSE cursor"
  help         | :clerk     | "HELP"
  quit         | :clerk     | "QUIT"
}

// A request that changes the saved records.
pub type Command =
  | set_field(name: Name, box_yield: BoxYield)
  | set_rotation(Rotation)
  | set_maturity(Maturity)
  | set_age_limits(AgeLimits)
  | set_reading(day: Day, reading: Reading)
  | tag(label: Label, count: Bunches)
  | recount(label: Label, count: Bunches)
  | report(entry: Entry, slip: Name?)
  | cancel(shipment: Name)
  | harvest(shipment: Name, day: Day, count: Int?)

// A LOSS or a FOUND as it was entered, apart from its slip.
pub type Entry = with_week(Report) | by_color(ColorLoss)

// What a cursor lists.
pub type Query =
  | bunches(Filter)
  | history(Filter)
  | draft_orders
  | changes
  | outlook(weeks: Int)
  | orders(shipment: Name)
  | shipments(first: Day?)
  | fields
  | settings
  | temperatures(first: Day, last: Day)

pub fn Query.is_about_draft(self) -> Bool { self is :draft_orders | :changes | :outlook(_) }

pub const query_usage = "BUNCHES [filters], HISTORY [filters], TEMPS first-date last-date, "
  + "ORDERS [shipment], CHANGES, OUTLOOK weeks, SHIPMENTS [first-date], FIELDS or SETTINGS"

pub type Request =
  | change(Command)
  | color(Week)
  | warmth(Week)
  | count(Filter)
  | draft(name: Name, terms: Terms)
  | amend(name: Name, terms: Terms)
  | rollback
  | commit(shipment: Name)
  | open(cursor: Name, query: Query)
  | fetch(cursor: Name, count: Size)
  | close(cursor: Name)
  | help
  | quit

// This doesn't use Verb's table, so that a slip there breaks a proof.
pub spec fn Request.is_for_managers(self) -> Bool {
  self is :commit(_) | :change(
    :cancel(_) | :set_field(_, _) | :set_rotation(_) | :set_maturity(_) | :set_age_limits(_)
  )
}

// Returns the token in a connection's first line, which has to be "LOGIN token".
pub fn parse_login(line: [u8]) -> Str? {
  [verb, token] = (try line.utf8()).words().list()[..] else return none
  if verb.equals_no_case_ascii("LOGIN") { token } else { none }
}

// Splits a line into its verb and its arguments. Returns none if it doesn't begin with a verb.
pub fn split(line: Str) -> (Verb, List<Str>)? {
  words = line.words().list()
  verb = try Verb.from_name((try words.first()).lower_ascii())
  (verb, copy words[1..])
}

pub fn parse(verb: Verb, words: [Str]) -> Request {
  claim if succeeds { result.is_for_managers() == (verb.role is :manager) }

  match (verb, words) {
    (:field, [name, boxes]) => :change(:set_field(arguments.name(name), arguments.box_yield(boxes)))
    (:ribbons, [week, ..]) => :change(:set_rotation(parse_rotation(week, words[1..])))
    (:color, [week]) => :color(arguments.week(week))
    (:maturity, [base, target, usual]) =>
      :change(:set_maturity(arguments.maturity(base, target, usual)))
    (:limits, [_, ..]) => :change(:set_age_limits(arguments.limits(words)))
    (:temp, [day, low, high]) =>
      :change(:set_reading(arguments.day(day), arguments.reading(low, high)))
    (:warmth, [week]) => :warmth(arguments.week(week))
    (:tag, [field, week, color, count]) =>
      :change(:tag(arguments.label(field, week, color), arguments.bunches(count)))
    (:recount, [field, week, color, count]) =>
      :change(:recount(arguments.label(field, week, color), arguments.bunches(count, least: 0)))
    (:loss, _) => :change(parse_with_slip(words, parse_loss))
    (:found, _) => :change(parse_with_slip(words, parse_found))
    (:count, _) => :count(arguments.filter(words))
    (:draft, [name, day, boxes, voyage]) =>
      :draft(arguments.name(name), arguments.terms(day, boxes, voyage))
    (:amend, [name, day, boxes, voyage]) =>
      :amend(arguments.name(name), arguments.terms(day, boxes, voyage))
    (:rollback, []) => :rollback
    (:commit, [name]) => :commit(arguments.name(name))
    (:cancel, [name]) => :change(:cancel(arguments.name(name)))
    (:harvest, [name, day]) => :change(:harvest(arguments.name(name), arguments.day(day), none))
    (:harvest, [name, day, count]) =>
      :change(:harvest(arguments.name(name), arguments.day(day), arguments.shipment_bunches(count)))
    (:open, [cursor, kind, ..]) => :open(arguments.name(cursor), parse_query(kind, words[2..]))
    (:fetch, [cursor, count]) =>
      :fetch(arguments.name(cursor), arguments.whole_number(count, 1, cursors.max_fetch, "rows"))
    (:close, [cursor]) => :close(arguments.name(cursor))
    (:help, []) => :help
    (:quit, []) => :quit
    else => fail SyntaxError { expected: verb.usage }
  }
}

fn parse_rotation(week: Str, colors: [Str]) -> Rotation {
  Rotation { first_week: arguments.week(week), colors: arguments.colors(colors) }
}

// Reads a LOSS or a FOUND, and then any "slip=name" that it ends with.
fn parse_with_slip(words: [Str], parse_entry: fn([Str]) -> Entry fails SyntaxError) -> Command {
  slip = words.last()?.strip_prefix("slip=") else return :report(parse_entry(words), none)
  :report(parse_entry(words[..words.size - 1]), arguments.name(slip))
}

fn parse_loss(words: [Str]) -> Entry {
  if leaves_week_out(words) { return :by_color(parse_color_loss(words)) }
  (label, count, shipment) = parse_bunches(words, Verb.loss.usage)
  kind: Kind = if shipment is some(name) { :assigned_loss(name) } else { :standing_loss }
  :with_week(Report { label, count, kind })
}

fn parse_found(words: [Str]) -> Entry {
  (label, count, shipment) = parse_bunches(words, Verb.found.usage)
  kind: Kind = if shipment is some(name) { :assigned_found(name) } else { :found }
  :with_week(Report { label, count, kind })
}

// Reads "field week color bunches [shipment]".
fn parse_bunches(words: [Str], usage: Str) -> (Label, Bunches, Name?) {
  match words {
    [field, week, color, count] =>
      (arguments.label(field, week, color), arguments.bunches(count), none)
    [field, week, color, count, shipment] =>
      (arguments.label(field, week, color), arguments.bunches(count), arguments.name(shipment))
    else => fail SyntaxError { expected: usage }
  }
}

// A week is never a name, since it has a capital W. Looking for the number as well means that a
// mistyped week, as in "north 2026-w42 blue 4", is still refused as one.
fn leaves_week_out(words: [Str]) -> Bool {
  3 <= words.size <= 4 and Name.of(words[1]) is not none and words[2].bytes.all(c => c.is_digit())
}

fn parse_color_loss(words: [Str]) -> ColorLoss {
  ColorLoss {
    field: arguments.name(words[0]),
    color: arguments.name(words[1]),
    count: arguments.bunches(words[2]),
    shipment: words.get(3).map(word => arguments.name(word)),
  }
}

fn parse_query(kind: Str, words: [Str]) -> Query {
  match (kind.upper_ascii()[..], words) {
    ("BUNCHES", _) => :bunches(arguments.filter(words))
    ("HISTORY", _) => :history(arguments.filter(words))
    ("ORDERS", []) => :draft_orders
    ("ORDERS", [name]) => :orders(arguments.name(name))
    ("CHANGES", []) => :changes
    ("OUTLOOK", [weeks]) => :outlook(arguments.whole_number(weeks, 1, outlook.max_weeks, "weeks"))
    ("SHIPMENTS", []) => :shipments(none)
    ("SHIPMENTS", [first]) => :shipments(arguments.day(first))
    ("FIELDS", []) => :fields
    ("SETTINGS", []) => :settings
    ("TEMPS", [first, last]) => :temperatures(arguments.day(first), arguments.day(last))
    else => fail SyntaxError { expected: query_usage }
  }
}
