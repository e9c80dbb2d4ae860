// Parses a line into a request. README.md describes the commands.
import ./arguments { SyntaxError }
import ./units { BoxYield, Name }

pub table Verb | usage: Str {
  field        | "FIELD name boxes-per-bunch"
}

// A request that changes the saved records.
pub type Command = set_field(name: Name, box_yield: BoxYield)

pub type Request = change(Command)

// Splits a line into its verb and its arguments. Returns none if it doesn't begin with a verb.
pub fn split(line: [u8]) -> (Verb, List<Str>)? {
  words = (try line.utf8()).words().list()
  verb = try Verb.from_name((try words.first()).lower_ascii())
  (verb, copy words[1..])
}

pub fn parse(verb: Verb, words: [Str]) -> Request {
  match (verb, words) {
    (:field, [name, boxes]) => :change(:set_field(arguments.name(name), arguments.box_yield(boxes)))
    else => fail SyntaxError { expected: verb.usage }
  }
}
