// Helpers that run the real main on a simulated network, disk and clock, and the tests of its
// flags. The other tests that use them are in talk.tests, crashes.tests and waits.tests.
import server/scenarios { send_sigterm, wait, write_bytes }
import ./help
import ./waits { Wait }

with scenarios

// With no pace, the server keeps its default.
pub fn flags_for(pace: Duration?) -> List<Text> {
  listen: List<Text> = ["--listen", "127.0.0.1:8090"]
  if pace is some(given) { listen + ["--pace", "{given}"] } else { listen }
}

pub fn with_server(pace: Duration? = none, scenario: fn()) {
  scenarios.run(main, settings: flags_for(pace).map(flag => flag[..]), scenario)
}

// A pace for tests that wait through several tremors.
pub const restless = 6s

// Sends a line on the named connection, which stays open, and returns what comes back, apart from
// the welcome and any news.
pub fn send(connection: Str, line: Str) -> Text {
  reply = write_bytes(connection, "{line}\n", 2s).bytes().utf8_lossy()
  blocks =
    reply.split_text("\n\n").filter(block => block != help.welcome and not block.starts_with("* "))
  blocks.join("\n\n").trim_end()
}

pub fn receive(connection: Str) -> Text { write_bytes(connection, "", 1s).bytes().utf8_lossy() }

// Waits until the connection is told of the next tremor, and returns that news.
pub fn next_news(connection: Str) -> Text {
  write_bytes(connection, "", 5m).bytes().utf8_lossy().trim_end()
}

// Joins on a connection of the same name, and returns the command that signs in again.
pub fn join(name: Str) -> Text {
  send(name, "join {name}").lines().last() else panic("no reply")
}

// Ann has picked tremor 1 at two stations. Returns the command that signs her in.
pub fn ann_picks() -> Text {
  login = join("ann")
  for station in ["i5", "n11"] { _ = send("ann", "plant {station}") }
  _ = next_news("ann")
  for station in ["i5", "n11"] { _ = send("ann", "pick 1 {station} 10 20") }
  login
}

// The wait, as a start would find it on the disk.
pub fn saved_wait() -> Wait {
  [row] = scenarios.stored_rows("waits") else panic("there's one wait at a time")
  [stretch, ms] = row.value.split_in(ascii_set(":,}")).filter_map(word => word.to_int())
    else panic("that isn't a wait")
  Wait { stretch, elapsed: Duration.from_ms(ms) }
}

test "the server doesn't start at a pace that's out of range" {
  with_server(() => {
    send_sigterm()
    outcome = scenarios.run_command("--listen 127.0.0.1:8090 --pace {each("99ms", "25h")}")
    expect outcome.stderr == "error: --pace must be 100ms to 24h\n"
    expect outcome.exit_code == 2
  })
}

test "the server runs at the fastest pace" {
  with_server(pace: 100ms, () => {
    wait(1s)
    expect scenarios.stored_rows("tremors").size >= 7
  })
}
