// Handles one connection: signs its client in, and then replies to each line.
import net
import server/listener
import ./access { Role, Staff }
import ./protocol
import ./session { Session }
import ./today { DateSource }

const max_line_size = 4_096

pub const options: listener.Options = listener.Options {
  idle_timeout: 30m,  // A manager may think over a draft for a while.
  request_read_timeout: 30s,
  shutdown_timeout: 4s,
  files_per_connection: 0,
  memory_per_connection: 24 << 20,  // full cursors
}

pub fn handle_connection(edit connection: listener.Connection, staff: Staff, dates: DateSource) {
  role = sign_in(edit connection, staff)
    else return connection.send("ERR denied begin with LOGIN and a valid token\n")
  connection.send("OK role={role.name} today={dates.today()}\n")

  var session = Session(role)
  while not session.has_quit {
    connection.mark_idle()  // A shutdown doesn't wait for a connection that is between requests.
    line = connection.read_line(max_line_size)
    connection.send("{session.respond(line, dates.today())}\n")

    // `send` holds replies back during a batch, and a crash would lose those of saved writes.
    connection.flush()
  }
}

fn sign_in(edit connection: listener.Connection, staff: Staff) -> Role? {
  connection.mark_idle()
  line = connection.read_line(max_line_size)
  staff.role_of(connection.socket, try protocol.parse_login(line))
}

pub fn send_goodbye(socket: net.Conn, reason: listener.EndReason) {
  match reason {
    :full => _ = Net.write(socket, "ERR busy the server has no room for this session\n")
    :too_long => _ = Net.write(socket, "ERR too_long a line may have {max_line_size} bytes\n")
    :draining | :idle | :stopped(_) | :closed | :aborted => {}
  }
}
