// Parses a line into a request. README.md describes the commands.
import ./access { Role }
import ./arguments { SyntaxError }
import ./calendar { Week }
import ./ribbons { Rotation }
import ./units { BoxYield, Name }

// Each command, who may send it, and how it's written.
pub table Verb | role: Role | usage: Str {
  field        | :manager   | "FIELD name boxes-per-bunch"
  ribbons      | :manager   | "RIBBONS first-week color..."
  color        | :clerk     | "COLOR week"
  help         | :clerk     | "HELP"
  quit         | :clerk     | "QUIT"
}

// A request that changes the saved records.
pub type Command = set_field(name: Name, box_yield: BoxYield) | set_rotation(Rotation)

pub type Request = change(Command) | color(Week) | help | quit

// Returns the token in a connection's first line, which has to be "LOGIN token".
pub fn parse_login(line: [u8]) -> Str? {
  [verb, token] = (try line.utf8()).words().list()[..] else return none
  if verb.equals_no_case_ascii("LOGIN") { token } else { none }
}

// Splits a line into its verb and its arguments. Returns none if it doesn't begin with a verb.
pub fn split(line: [u8]) -> (Verb, List<Str>)? {
  words = (try line.utf8()).words().list()
  verb = try Verb.from_name((try words.first()).lower_ascii())
  (verb, copy words[1..])
}

pub fn parse(verb: Verb, words: [Str]) -> Request {
  match (verb, words) {
    (:field, [name, boxes]) => :change(:set_field(arguments.name(name), arguments.box_yield(boxes)))
    (:ribbons, [week, ..]) => :change(:set_rotation(parse_rotation(week, words[1..])))
    (:color, [week]) => :color(arguments.week(week))
    (:help, []) => :help
    (:quit, []) => :quit
    else => fail SyntaxError { expected: verb.usage }
  }
}

fn parse_rotation(week: Str, colors: [Str]) -> Rotation {
  Rotation { first_week: arguments.week(week), colors: arguments.colors(colors) }
}
