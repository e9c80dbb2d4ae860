// ribbons --listen HOST:PORT --managers NAMES [--data DIR [--today DATE]]
//
// A plantation server that drafts banana harvests. README.md describes its protocol.
// TOKENS holds the staff's tokens, as in ana:TOKEN,luis:TOKEN.
import cli
import net
import system
import tasks
import time
import zone
import server/config
import server/listener
import server/saved_state
import ./access { Staff }
import ./calendar { Day }
import ./drafts
import ./state { database }
import ./talk
import ./today { DateSource }

// A commit is the only way to save a new shipment.
claim never uses state.State.add_shipment except [drafts.Draft.commit]

// With a practice date, the only records that are opened are those in the folder that --data names.
claim before saved_state.Database.open_in(_, folder, _) {
  any cli.read<Options>(_, _, _, _, _) returned options {
    options.today is none or options.data?.path() == folder
  }
}

data Options is cli.Cli {
  listen: net.Address,  // where clients connect
  managers: Text,       // the managers' names in TOKENS, separated by commas
  data: cli.File?,      // the folder for the plantation's records (data by default)
  today: time.Date?,    // a date to use in place of the machine's, for practice (needs --data)
}

fn records_folder(options: Options) -> Path {
  if options.data is some(folder) { return folder.path() }
  if options.today is none { return "data" }
  fail config.exit_error(2, "--today needs --data, so that practice can't change the real records")
}

fn date_source(fixed: time.Date?) -> DateSource {
  date = fixed else return :clock(zone.local(system.time_zone()))
  :fixed(Day.from_date(date) else fail config.exit_error(2, "--today must be in 2000 to 2999"))
}

fn serve(address: net.Address, staff: Staff, dates: DateSource) {
  has_listened = listener.serve(
    address.host,
    address.port,
    talk.options,
    port => Console.line("listening on {address.line_with_port(port)}"),
    connection => talk.handle_connection(edit connection, staff, dates),
    talk.send_goodbye,
  )
  if not has_listened { tasks.quit(1) }
}

pub fn main() {
  system.private_file_modes()  // so that this machine's other users can't read what it saves
  options = cli.read<Options>("ribbons")
  folder = records_folder(options)
  staff = Staff(config.tokens_from_env("TOKENS"), options.managers)
  dates = date_source(options.today)
  with saved_state.Store = database.open_in(folder, saved_state.Options {}) {
    database.upkeep().run(() => serve(options.listen, staff, dates))
  }
}
