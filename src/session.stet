// One signed-in client's requests. A write gets its reply only once it's on disk.
import error
import server/rules
import ./access { Role }
import ./arguments { SyntaxError }
import ./calendar { Day }
import ./commands
import ./protocol { Request, Verb }
import ./queries
import ./rejection { Rejection }
import ./state { database }

pub type Session { role: Role, pub readonly has_quit: Bool = false }

pub fn Session.new(role: Role) -> Session { Session { role } }

// Returns the reply to a line, without its last line break.
pub fn Session.respond(edit self, line: [u8], today: Day) -> Text {
  @run_line(line, today) catch e {
    match e {
      SyntaxError(syntax) => "ERR syntax expected {syntax.expected}"
      Rejection(reason) => "ERR {reason.name} {reason.explanation}"
      error.Error(failure) => describe_failed_save(failure)
    }
  }
}

fn describe_failed_save(failure: error.Error) -> Text {
  Log.line("can't save a change: {failure}")
  if failure.had_no_effect() { return "ERR not_saved the server couldn't save that" }
  "ERR maybe_saved check the records before you send that again"
}

fn Session.run_line(edit self, line: [u8], today: Day) -> Text {
  (verb, words) = protocol.split(line) else fail Rejection.unknown_command
  if not @role.includes(verb.role) { fail Rejection.forbidden }
  @run(protocol.parse(verb, words), today)
}

fn Session.run(edit self, request: Request, today: Day) -> Text {
  match request {
    :change(command) => {
      database.change(rules.no_caller(), (state, _) => commands.run(edit state, command, today))
      "OK"
    }
    :color(week) => "OK color={database.state().color_of(week)}"
    :warmth(week) => "OK {queries.warmth(database.state(), week, today)}"
    :count(filter) => "OK {queries.count(database.state(), filter)}"
    :help => listing(Verb.all.filter(verb => @role.includes(verb.role)).map(verb => "{verb.usage}"))
    :quit => {
      @has_quit = true
      "OK"
    }
  }
}

// The first line says how many more lines follow.
fn listing(rows: [Text]) -> Text {
  var reply = "OK rows={rows.size}"
  for row in rows { reply.add("\n{row}") }

  reply
}
