// partlog --listen HOST:PORT [--data DIR] [--session-timeout 15s]
//
// A partitioned log with consumer groups. README.md describes its protocol.
import cli
import net
import system
import tasks
import server/listener
import server/rules
import server/saved_state
import server/saved_state_disk
import ./changes
import ./consumer { Consumer }
import ./coordinator { Door, Doorman, Timeouts }
import ./groups { Groups }
import ./ledger { Books, Ledger }
import ./state { State, database }
import ./sweeper
import ./talk
import ./topics { Topics }

// No request can commit or release without `Consumer.commit`'s checks.
claim never uses Groups.commit except [Consumer.commit]
claim never uses Groups.release except [Consumer.commit]

// Nor can one rewind to anywhere but the time that it names, or the start.
claim never uses Groups.rewind except [State.rewind, State.rewind_to_start]

// Or begin a group anywhere but at the starts or the ends.
claim never uses Groups.join except [State.join]

// Only the sweeper removes records. If requests did, the work that others wait for would grow with
// the number of clients.
claim never uses Topics.remove_due except [sweeper.run]

data Options is cli.Cli {
  listen: net.Address,                    // where clients connect
  data: cli.File?,                        // the folder that holds the log (data by default)
  session_timeout: SessionTimeout = 15s,  // how long a member may be silent
}

type SessionTimeout = Duration where 100ms <= it <= 1h

// This finds work only at the first start on an older release's data, whose disk may well be full.
fn measure_old_partitions() {
  changes.isolated(() => {
    database.change(rules.no_caller(), (state, tx) => {
      tx.allow_when_full()
      state.topics.measure()
    })
  }) catch tasks.StopReport(stop) {
    Log.line("can't add up the partitions' sizes: {stop}")
    tasks.quit(if stop.code == "damaged_row" { 4 } else { 1 })
  }
}

fn run_listener(options: Options) {
  timeouts = Timeouts { session: options.session_timeout }
  has_listened = listener.serve(
    options.listen.host,
    options.listen.port,
    talk.options,
    port => Console.line("listening on {options.listen.line_with_port(port)}"),
    connection => talk.handle_connection(edit connection, timeouts),
    talk.send_goodbye,
    background: () => {
      _ = tasks.all(() => coordinator.run(timeouts), () => sweeper.run())
    },
  )
  if not has_listened { tasks.quit(1) }
}

// The exit code is 2 for a bad option, 3 if the data is in use, 4 if it's damaged, and 1 for any
// other failure.
fn main() {
  system.private_file_modes()  // so that this machine's other users can't read the records
  options = cli.read<Options>("partlog")
  data: Path = options.data?.path() else "data"
  with saved_state.Store = saved_state_disk.open_in(database, data),
      Door = Doorman(),
      Ledger = Books() {
    database.upkeep().run(() => {
      measure_old_partitions()
      run_listener(options)
    })
  }
}
