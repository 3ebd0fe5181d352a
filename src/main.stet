// needles --listen HOST:PORT [--data DIR] [--pace 3m]
//
// The Scribbling Needles, a game of amateur seismology that's played over plain lines of text.
import cli
import net
import random
import system
import tasks
import server/listener
import server/rules
import server/saved_state
import ./privacy
import ./seasons
import ./state { database }
import ./talk
import ./waits { Pace }

data Options is cli.Cli {
  listen: net.Address,  // where players connect
  data: cli.File?,      // the folder that the island is saved in (data by default)
  pace: Pace = 3m,      // the average time between tremors
}

fn keep_trembling(pace: Pace) {
  while not tasks.is_canceled() { bring_next_tremor(pace) }
}

// Takes up the saved wait, and saves it now and then until it's over. Each save holds all the time
// that has elapsed, so the next one makes up for any that fails.
fn bring_next_tremor(pace: Pace) {
  latest = database.state().latest
  var wait = database.state().waits.get(latest) else waits.fresh()
  began = Clock.monotonic() - wait.elapsed
  loop {
    wait.elapsed = Clock.monotonic() - began
    database.change(rules.no_caller(), (state, _) => {
      var rng = random.new(Random.bytes(8).load_le64(0))
      seasons.pass_time(edit state, edit rng, latest, wait, pace)
    }) catch e {
      Log.line("couldn't save the island's time: {e}")
    }

    if database.state().latest != latest { return }
    if tasks.sleep(began + wait.next_save(pace) - Clock.monotonic()) is not :woke { return }
  }
}

fn serve(options: Options) {
  address = options.listen
  has_listened = listener.serve(
    address.host,
    address.port,
    talk.options,
    port => Console.line("listening on {address.line_with_port(port)}"),
    connection => talk.handle_connection(edit connection),
    talk.send_goodbye,
    background: () => keep_trembling(options.pace),
  )
  if not has_listened { tasks.quit(1) }
}

fn main() {
  system.private_file_modes()  // The saved island says where the faults are.
  options = cli.read<Options>("needles")
  data: Path = options.data?.path() else "data"
  with saved_state.Store = database.open_in(data) { database.upkeep().run(() => serve(options)) }
}
