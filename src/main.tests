// These tests run the real main on a simulated network, disk and clock.
import tasks
import server/scenarios {
  DiskFault, kill, power_loss, send_sigterm, set_disk_fault, start, wait, write_bytes,
}
import ./help

with scenarios

// With no pace, the server keeps its default.
fn flags_for(pace: Duration?) -> List<Text> {
  listen: List<Text> = ["--listen", "127.0.0.1:8090"]
  if pace is some(given) { listen + ["--pace", "{given}"] } else { listen }
}

fn with_server(pace: Duration? = none, scenario: fn()) {
  scenarios.run(main, settings: flags_for(pace).map(flag => flag[..]), scenario)
}

// A pace for tests that wait through several tremors.
const restless = 6s

// Sends a line on the named connection, which stays open, and returns what comes back, apart from
// the welcome and any news.
fn send(connection: Str, line: Str) -> Text {
  reply = write_bytes(connection, "{line}\n", 2s).bytes().utf8_lossy()
  blocks =
    reply.split_text("\n\n").filter(block => block != help.welcome and not block.starts_with("* "))
  blocks.join("\n\n").trim_end()
}

// Joins on a connection of the same name, and returns the command that signs in again.
fn join(name: Str) -> Text {
  send(name, "join {name}").lines().last() else panic("no reply")
}

test "an observer's key still works after a power failure" {
  with_server(() => {
    login = join("ann")
    power_loss()
    start([])
    expect send("later", login) == "Welcome back, ann."
    expect send("later", "join bob") == "! You're signed in already."
  })
}

test "a wrong key closes the connection" {
  with_server(() => {
    _ = join("ann")
    reply = write_bytes("thief", "login {each("ann", "nobody")} 1234\nhelp\n", 1s)
    expect reply.bytes().ends_with("! That name and key don't match.\n\n")
    expect reply.is_closed()
  })
}

test "when several ask for a name at once, one gets it" {
  with_server(() => {
    replies = simulate(only: [], () => tasks.map_index(3, i => send("client-{i}", "join ann")))
    expect replies.count(reply => reply.starts_with("Welcome, ann.")) == 1
    expect replies.count(reply => reply == "! That name is taken.") == 2
  })
}

test "one address can join only 30 times in an hour" {
  with_server(() => {
    for i in 0..30 { expect join("ann{i}").starts_with("login") }
    expect join("bob").starts_with("! Too many observers")
  })
}

test "a typo is forgiven, unless it's the first line" {
  with_server(() => {
    expect send("ann", "help").contains("join NAME")
    expect send("ann", "hlep") == "! That isn't a command. Try: help"

    expect write_bytes("stranger", "EHLO there\njoin ann\n", 1s).is_closed()
    expect join("ann").starts_with("login")
  })
}

test "a change that can't be saved isn't confirmed" {
  with_server(() => {
    set_disk_fault(:full)
    expect join("ann") == "! The server couldn't do that just now. Try again later."
    set_disk_fault(:ok)
    expect join("ann").starts_with("login")
  })
}

test "a shutdown says goodbye to an idle player" {
  with_server(() => {
    _ = join("ann")
    send_sigterm()
    expect write_bytes("ann", "", 1s).bytes() == "! The server is stopping. Goodbye.\n\n"
  })
}

test "anyone sees the stations, but only an observer plants one" {
  with_server(() => {
    _ = join("ann")
    expect send("ann", "plant i5").starts_with("Your station at I5 stands on quiet bedrock.")
    expect send("ann", "island").contains(" 5        , . . . ^ @ ^ .")
    expect send("visitor", "island").contains(" 5        , . . . ^ o ^ .")
    expect send("visitor", "lift i5") == "! Only an observer can do that. Type: join NAME"
  })
}

test "a station is lifted once, and quitting closes the connection" {
  with_server(() => {
    _ = join("ann")
    _ = send("ann", "plant I5")
    expect send("ann", "lift I5") == "You've lifted your station at I5."
    expect send("ann", "lift I5") == "! You have no station at I5."
    goodbye = write_bytes("ann", "quit\n", 1s)
    expect goodbye.bytes() == "The needles scribble on.\n\n"
    expect goodbye.is_closed()
  })
}

fn receive(connection: Str) -> Text { write_bytes(connection, "", 1s).bytes().utf8_lossy() }

// Waits until the connection is told of the next tremor, and returns that news.
fn next_news(connection: Str) -> Text {
  write_bytes(connection, "", 5m).bytes().utf8_lossy().trim_end()
}

test "the island trembles every two to four minutes, and everyone is told" {
  with_server(() => {
    _ = join("ann")
    _ = join("bob")
    _ = send("ann", "plant i5")
    wait(115s)
    expect receive("ann") == ""
    wait(2m + 5s)
    expect receive("ann")
      == "* The ground shakes! This is tremor 1. Your needles caught it: trace 1\n\n"
    expect receive("bob") == "* The ground shakes! This is tremor 1. You had no station up.\n\n"
  })
}

test "a tremor that comes before I log in doesn't deny my stations" {
  with_server(() => {
    login = join("ann")
    for station in ["i5", "u9", "g17"] { _ = send("ann", "plant {station}") }
    _ = send("again", "")
    expect next_news("again") == "* The ground shakes! This is tremor 1. You aren't signed in."
    _ = send("again", login)
    expect send("again", "trace").count("Tremor 1 at ") == 3
  })
}

test "a visitor is told of a season's last tremor, and of its end" {
  with_server(pace: restless, () => {
    _ = send("visitor", "")
    for _ in 1..20 { _ = next_news("visitor") }
    expect next_news("visitor")
      == "* The ground shakes! This is tremor 20, the season's last. You aren't signed in."
    expect next_news("visitor").lines() == [
      "* Season 1 is over, and the faults have moved. See where they ran: faults",
      "* Nobody won it.",
      "* The ground shakes! This is tremor 21. You aren't signed in.",
    ]
  })
}

test "a trace looks the same after a restart" {
  with_server(() => {
    login = join("ann")
    _ = send("ann", "plant i5")
    _ = next_news("ann")
    trace = send("ann", "trace")
    expect trace.starts_with("Tremor 1 at I5")

    power_loss()
    start([])
    _ = send("later", login)
    expect send("later", "trace") == trace
  })
}

// Ann has picked tremor 1 at two stations. Returns the command that signs her in.
fn ann_picks() -> Text {
  login = join("ann")
  for station in ["i5", "n11"] { _ = send("ann", "plant {station}") }
  _ = next_news("ann")
  for station in ["i5", "n11"] { _ = send("ann", "pick 1 {station} 10 20") }
  login
}

test "each connection is answered as its own observer, and sees nothing of another's work" {
  with_server(() => {
    _ = join("bob")
    _ = send("bob", "plant n11")
    _ = ann_picks()
    _ = send("visitor", "help")
    lines = ["status", "trace 1", "predict", "publish 1", "publish 1 n11", "readings 1", "map 1"]
    outsiders_see = ["bob", "visitor"].flat_map(who => lines.map(line => send(who, line)))
    expect not outsiders_see.any(reply => reply.contains("Picked") or reply.contains("Published"))

    expect send("ann", "pick 1 n11 3 9").contains("Picked")
    expect send("ann", "predict k8").contains("on 1 of the 40")
    expect ["bob", "visitor"].flat_map(who => lines.map(line => send(who, line))) == outsiders_see
  })
}

test "a key signs in only its own observer" {
  with_server(() => {
    _ = join("ann")
    bobs_login = join("bob")
    expect send("thief", bobs_login.replace("bob", "ann")) == "! That name and key don't match."
  })
}

test "a pick is published once, though two connections ask at once" {
  with_server(() => {
    _ = send("second", ann_picks())
    replies = simulate(only: [], () => tasks.map(["ann", "second"], at => send(at, "publish 1")))
    expect replies.count(reply => reply.count("Published reading") == 2) == 1
    expect replies.has("! There's no new pick to publish.")
  })
}

test "each part is published once, though four connections ask at once" {
  with_server(() => {
    login = ann_picks()
    for station in ["i5", "n11"] { _ = send("ann", "pick 1b {station} 30 45") }
    for at in 0..4 { _ = send("client-{at}", login) }
    names = ["1", "1b", "1", "1b"]
    replies =
      simulate(only: [], () => tasks.map_index(4, at => send("client-{at}", "publish {names[at]}")))
    expect replies.count(reply => reply == "! There's no new pick to publish.") == 2
    for (part, gap) in [("1", 10), ("1b", 15)] {
      expect replies.count(reply => reply.count("of tremor {part}: gap {gap} ") == 2) == 1
      expect send("ann", "readings {part}").starts_with("Tremor {part} is open, with 2 readings.")
    }
  })
}

test "both parts' readings, and a second pick, are still there after the server is killed" {
  with_server(() => {
    login = ann_picks()
    for line in ["publish 1", "pick 1b i5 30 38 2", "publish 1b", "pick 1b n11 0 75"] {
      expect not send("ann", line).starts_with("!")
    }

    views = ["trace 1", "readings 1", "readings 1b"]
    before = views.map(view => send("ann", view))
    expect before[0].contains("\n1b: Published: gap 8 ")
      and before[0].contains("\n1b: Picked: gap 75 ")

    kill()
    start([])
    _ = send("later", login)
    expect views.map(view => send("later", view)) == before
  })
}

fn expect_both_readings_or_neither(login: Str, reply: Str) {
  wait(30s)  // A save may outlast its connection, and mustn't land between the two looks below.
  _ = send("later", login)
  map = send("later", "map 1")
  was_saved = map.starts_with("Tremor 1, from 2 of 2")
  expect was_saved or (map.starts_with("Tremor 1, from 0 of 0") and not reply.contains("Published"))
  expect send("later", "trace 1").count("Published") == if was_saved { 2 } else { 0 }
}

test "whatever fails, readings are published whole or not at all, and confirmed ones are kept" {
  with_server(() => {
    login = ann_picks()
    expect_both_readings_or_neither(login, simulate(() => send("ann", "publish 1")))
  })
}

test "readings are published whole, though the connection drops during a slow save" {
  with_server(() => {
    login = ann_picks()
    set_disk_fault(:slow(200ms))
    reply = write_bytes("ann", "publish 1\n", 10ms).bytes().utf8_lossy()
    scenarios.close("ann")
    expect_both_readings_or_neither(login, reply)
  })
}

// Call this just after a restless server's tremor. The wait is saved some 20 times before the next,
// and faults in all of those would crowd out the ones in the tremor's own save.
fn try_faults_at_the_next_tremor() {
  (stretch, elapsed) = saved_wait()
  latest = scenarios.stored_rows("tremors").size
  wait(restless * stretch / 300 - elapsed - 400ms)
  expect scenarios.stored_rows("tremors").size == latest
  simulate(() => wait(500ms))
}

test "whatever fails as a tremor closes, its readings are paid once" {
  with_server(pace: restless, () => {
    _ = ann_picks()
    _ = send("ann", "pick 1 i5 0 75")  // No source is this far away.
    _ = send("ann", "pick 1b i5 0 75")
    for part in ["1", "1b"] {
      expect send("ann", "publish {part} i5").starts_with("Published")
    }

    for _ in 2..=4 { _ = next_news("ann") }
    expect send("ann", "scores").ends_with(" 0")

    try_faults_at_the_next_tremor()
    wait(20s)
    expect send("visitor", "scores").ends_with("ann                   -6        -6")
  })
}

test "whatever fails as a season ends, a predicted square is paid once" {
  set_time_limit(120s)
  with_server(pace: restless, () => {
    _ = join("ann")
    _ = send("ann", "predict k8")
    while not next_news("ann").contains("the season's last") {}

    try_faults_at_the_next_tremor()
    wait(20s)
    faults = send("visitor", "faults")
    points = points_for_k8(faults.lines())
    expect send("visitor", "scores").lines()[1].words().list() == ["1", "ann", "0", "{points}"]
  })
}

// Goes by the chart of the revealed faults.
fn points_for_k8(lines: [Str]) -> Int {
  if lines[9][24] == '#' { return 10 }
  if lines[8..11].any(line => line[22..27].has('#')) { 3 } else { -4 }
}

test "each kind of action is kept, if the power fails just after it's confirmed" {
  with_server(() => {
    login = ann_picks()
    _ = send("ann", "predict k8 m8")
    views = ["island", "trace 1", "readings 1", "predict"]
    before = views.map(view => send("ann", view))
    action = each("plant f16", "lift i5", "pick 1 i5 3 9 1", "publish 1", "predict k9", "erase k8")
    expect not send("ann", action).starts_with("!")
    confirmed = views.map(view => send("ann", view))
    expect confirmed != before

    power_loss()
    start([])
    _ = send("later", login)
    expect views.map(view => send("later", view)) == confirmed
  })
}

test "a reading that races its tremor's closing is either paid or refused" {
  with_server(pace: restless, () => {
    _ = ann_picks()
    _ = send("ann", "pick 1 i5 0 75")  // No source is this far away.
    for _ in 2..=4 { _ = next_news("ann") }

    // The next tremor is from four to eight seconds away.
    wait(each(3s, 5s, 6s, 7s, 9s))
    reply = simulate(only: [], () => send("ann", "publish 1 i5"))
    wait(10s)
    is_published = reply.starts_with("Published")
    expect is_published or reply == "! Tremor 1 is closed."
    expect send("visitor", "scores").ends_with(if is_published { " -3" } else { " 0" })
  })
}

test "the longest line is served, and a longer one closes the connection" {
  with_server(() => {
    _ = join("ann")
    longest = "predict {"d8 w8 ".repeat(169)}d8"
    expect longest.size == 1_024
    expect send("ann", longest).contains("on 20 of the 40 squares")
    expect send("ann", "{longest} ") == "! That line is too long. Goodbye."
  })
}

fn login_in(heard: Str) -> Text? {
  Text(try heard.lines().first_where(line => line.starts_with("login ann ")))
}

test "a join that may have been saved still tells the key" {
  with_server(() => {
    set_disk_fault(:slow(10s))
    _ = write_bytes("ann", "help\njoin ann\n", 100ms)
    send_sigterm()
    login = login_in(receive("ann"))

    set_disk_fault(:ok)
    start([])
    expect send("later", "join ann") == "! That name is taken."
    expect send("later", login else "no key was sent") == "Welcome back, ann."
  })
}

test "a key isn't held back while the next commands are saved" {
  with_server(() => {
    _ = send("ann", "help")
    set_disk_fault(:slow(1s))
    lines = "join ann\nplant i5\nplant n11\nplant f16\nlift i5\n"
    expect write_bytes("ann", lines, 2500ms).bytes().contains("\nlogin ann ")
  })
}

// A crash while the join itself is being synced is left out, since no reply can come before that.
test "however a join ends, its name is still free or I've been sent its key" {
  set_time_limit(120s)
  sync_time = each(1s, 3s, 10s)
  fault = each(DiskFault.slow(sync_time), DiskFault.error, DiskFault.error_after(1), DiskFault.full)
  next_lines = each("", "plant i5\nplant n11\nlift i5\n")
  is_crash = each(false, true)
  with_server(() => {
    _ = send("ann", "help")
    set_disk_fault(fault, optional: true)
    pause = if is_crash { sync_time + 500ms } else { 100ms }
    heard = write_bytes("ann", "join ann\n{next_lines}", pause).bytes().utf8_lossy()
    if is_crash { kill() } else { send_sigterm() }
    login = login_in(heard + receive("ann"))

    set_disk_fault(:ok)
    start([])
    if send("later", "join ann").starts_with("Welcome") { return }
    expect send("later", login else "no key was sent") == "Welcome back, ann."
  })
}

test "a player may be silent for an hour, or take two minutes over a line" {
  (sent, limit) = each(("", 1h), ("sta", 2m))
  with_server(pace: 24h, () => {
    _ = join("ann")
    _ = write_bytes("ann", sent, 1s)
    wait(limit - 10s)
    expect receive("ann") == ""
    wait(20s)
    expect receive("ann") == "! You've been quiet for a long time. Goodbye.\n\n"
  })
}

type Stop = clean | killed | power_cut

fn stop_server(how: Stop) {
  match how {
    :clean => send_sigterm()
    :killed => kill()
    :power_cut => power_loss()
  }
}

// This takes a tenth of a second.
fn tremors_so_far() -> Int {
  status = send("counter", "status")
  scenarios.close("counter")
  [season, left, ..] = status.words().filter_map(word => word.to_int()) else panic("no status")
  20 * season - left
}

test "tremors come, though the server never runs for a whole wait" {
  how = each(Stop.all)
  with_server(pace: 3s, () => {
    for _ in 0..4 {
      wait(1500ms)
      stop_server(how)
      start([])
    }

    wait(500ms)
    expect 1 <= tremors_so_far() < 4
  })
}

test "time spent down brings no tremor" {
  how = each(Stop.all)
  with_server(pace: 3s, () => {
    wait(500ms)
    stop_server(how)
    wait(5s)
    start([])
    wait(1s)
    expect send("ann", "status") == "Season 1 has 20 tremors to come."
  })
}

// A run's length is in hundredths of the pace. It's too short to hold two tremors.
type RunLength = Int where 1 <= it <= 60

data Run { length: RunLength, stop: Stop, paces_down: u8 }

// Checks after each run that the wait is within a third of the pace, counting just the time that
// the server has run.
fn expect_steady_tremors(pace: Duration, runs: [Run]) {
  allowed_loss = max(pace / 10, 250ms)
  with_server(pace, () => {
    // Between these lies the time that has to count toward the next tremor.
    var least = 0s, most = 0s
    var tremors = 0
    for run in runs {
      length = pace * run.length / 100
      wait(length)
      now = tremors_so_far()
      stop_server(run.stop)

      most += length + 150ms  // Asking and stopping take time too.
      if now == tremors {
        expect least + length <= pace * 4 / 3
        least += max(length - allowed_loss, 0s)
      } else {
        expect now == tremors + 1 and most >= pace * 2 / 3
        (least, most) = (0s, length + 300ms)
      }

      tremors = now
      wait(pace * Int(run.paces_down), jumps: 1)
      start([])
    }
  })
}

test "whatever the restarts, each wait is within a third of the pace" (runs: [Run; 12]) {
  set_time_limit(120s)
  expect_steady_tremors(1m, runs)
}

test "runs that are only just longer than a stop may lose still add up" {
  set_time_limit(120s)
  (pace, length) = each((1m, RunLength(12)), (1s, RunLength(27)))
  expect_steady_tremors(pace, List.filled(70, Run { length, stop: :power_cut, paces_down: 1 }))
}

test "a new pace sets the wait, and one overdue tremor comes at once" {
  with_server(pace: 1h, () => {
    wait(10m)
    stop_server(each(Stop.all))
    start(flags_for(3s))
    expect tremors_so_far() == 1
    wait(1500ms)
    expect tremors_so_far() == 1
    wait(2500ms)
    expect tremors_so_far() >= 2
  })
}

test "at a slower pace, the time that has run counts for no more than it was" {
  with_server(pace: 1m, () => {
    wait(39s)
    stop_server(each(Stop.all))
    start(flags_for(2m))
    wait(40s)
    expect tremors_so_far() == 0
  })
}

test "time that runs while the disk is full still counts" {
  with_server(pace: 1m, () => {
    set_disk_fault(:full)
    wait(200s)
    expect tremors_so_far() == 0
    set_disk_fault(:ok)
    wait(6s)
    expect tremors_so_far() == 1
  })
}

// The wait's stretch and its elapsed time, as a start would find them on the disk.
fn saved_wait() -> (Int, Duration) {
  [row] = scenarios.stored_rows("waits") else panic("there's one wait at a time")
  [stretch, ms] = row.value.split_in(ascii_set(":,}")).filter_map(word => word.to_int())
    else panic("that isn't a wait")
  (stretch, Duration.from_ms(ms))
}

test "a stop loses no more than it may, and a restart doesn't draw the wait again" {
  pace = each(1s, 3s, 3m)
  length = pace * each(3, 9, 11, 19, 29) / 100
  how = each(Stop.all)
  var started = scenarios.now()
  with_server(pace, () => {
    var first_stretch: Int? = none, kept = 0s
    for _ in 0..2 {
      wait(length)
      stop_server(how)
      uptime = Duration.from_ms(scenarios.now() - started)

      (stretch, elapsed) = saved_wait()
      expect length - max(pace / 10, 250ms) <= elapsed - kept <= uptime
      expect stretch == (first_stretch else stretch)
      (first_stretch, kept) = (stretch, elapsed)
      wait(pace)
      started = scenarios.now()
      start([])
    }
  })
}

test "the server doesn't start at a pace that's out of range" {
  with_server(() => {
    send_sigterm()
    outcome = scenarios.run_command("--listen 127.0.0.1:8090 --pace {each("99ms", "25h")}")
    expect outcome.stderr == "error: --pace must be 100ms to 24h\n"
    expect outcome.exit_code == 2
  })
}

test "the server runs at the fastest pace" {
  with_server(pace: 100ms, () => {
    wait(1s)
    expect scenarios.stored_rows("tremors").size >= 7
  })
}
