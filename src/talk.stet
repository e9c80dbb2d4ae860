// Handles one connection. A write gets its reply only once it's on disk.
import error
import net
import server/listener
import server/rules
import ./arguments { SyntaxError }
import ./commands
import ./protocol { Verb }
import ./rejection { Rejection }
import ./state { database }

const max_line_size = 4_096

pub const options: listener.Options = listener.Options {
  idle_timeout: 30m,  // A manager may think over a draft for a while.
  request_read_timeout: 30s,
  shutdown_timeout: 4s,
  files_per_connection: 0,
}

pub fn handle_connection(edit connection: listener.Connection) {
  loop {
    connection.mark_idle()  // A shutdown doesn't wait for a connection that is between requests.
    line = connection.read_line(max_line_size)
    (verb, words) = protocol.split(line) else return connection.send("ERR unknown command\n")
    reply = respond(verb, words) catch e {
      match e {
        SyntaxError(syntax) => "ERR syntax expected {syntax.expected}"
        Rejection(reason) => "ERR {reason.name} {reason.explanation}"
        error.Error(failure) => describe_failed_save(failure)
      }
    }

    connection.send("{reply}\n")
  }
}

fn respond(verb: Verb, words: [Str]) -> Text {
  match protocol.parse(verb, words) {
    :change(command) => {
      database.change(rules.no_caller(), (state, _) => commands.run(edit state, command))
      "OK"
    }
  }
}

fn describe_failed_save(failure: error.Error) -> Text {
  Log.line("can't save a change: {failure}")
  if failure.had_no_effect() { return "ERR not_saved the server couldn't save that" }
  "ERR maybe_saved check the records before you send that again"
}

pub fn send_goodbye(socket: net.Conn, reason: listener.EndReason) {
  match reason {
    :full => _ = Net.write(socket, "ERR busy the server has no room for this session\n")
    :too_long => _ = Net.write(socket, "ERR too_long a line may have {max_line_size} bytes\n")
    :draining | :idle | :stopped(_) | :closed | :aborted => {}
  }
}
