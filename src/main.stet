// needles --listen HOST:PORT [--data DIR] [--pace 3m]
//
// The Scribbling Needles, a game of amateur seismology that's played over plain lines of text.
import cli
import net
import system
import tasks
import server/listener
import server/saved_state
import ./privacy
import ./state { database }
import ./talk
import ./waits { Pace }

data Options is cli.Cli {
  listen: net.Address,  // where players connect
  data: cli.File?,      // the folder that the island is saved in (data by default)
  pace: Pace = 3m,      // the average time between tremors
}

fn serve(options: Options) {
  address = options.listen
  has_listened = listener.serve(
    address.host,
    address.port,
    talk.options,
    port => Console.line("listening on {address.line_with_port(port)}"),
    connection => talk.handle_connection(edit connection),
    talk.send_goodbye,
    background: () => waits.keep_trembling(options.pace),
  )
  if not has_listened { tasks.quit(1) }
}

fn main() {
  system.private_file_modes()  // The saved island says where the faults are.
  options = cli.read<Options>("needles")
  data: Path = options.data?.path() else "data"
  with saved_state.Store = database.open_in(data) { database.upkeep().run(() => serve(options)) }
}
