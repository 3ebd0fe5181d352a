// What the running server keeps, when it's killed or its disk or network fails.
import server/scenarios {
  DiskFault, kill, power_loss, send_sigterm, set_disk_fault, start, wait, write_bytes,
}
import ./main { ann_picks, join, next_news, receive, restless, saved_wait, send, with_server }

with scenarios

test "an observer's key still works after a power failure" {
  with_server(() => {
    login = join("ann")
    power_loss()
    start([])
    expect send("later", login) == "Welcome back, ann."
    expect send("later", "join bob") == "! You're signed in already."
  })
}

test "a trace looks the same after a restart" {
  with_server(() => {
    login = join("ann")
    _ = send("ann", "plant i5")
    _ = next_news("ann")
    trace = send("ann", "trace")
    expect trace.starts_with("Tremor 1 at I5")

    power_loss()
    start([])
    _ = send("later", login)
    expect send("later", "trace") == trace
  })
}

test "both parts' readings, and a second pick, are still there after the server is killed" {
  with_server(() => {
    login = ann_picks()
    for line in ["publish 1", "pick 1b i5 30 38 2", "publish 1b", "pick 1b n11 0 75"] {
      expect not send("ann", line).starts_with("!")
    }

    views = ["trace 1", "readings 1", "readings 1b"]
    before = views.map(view => send("ann", view))
    expect before[0].contains("\n1b: Published: gap 8 ")
      and before[0].contains("\n1b: Picked: gap 75 ")

    kill()
    start([])
    _ = send("later", login)
    expect views.map(view => send("later", view)) == before
  })
}

test "each kind of action is kept, if the power fails just after it's confirmed" {
  with_server(() => {
    login = ann_picks()
    _ = send("ann", "predict k8 m8")
    views = ["island", "trace 1", "readings 1", "predict"]
    before = views.map(view => send("ann", view))
    action = each("plant f16", "lift i5", "pick 1 i5 3 9 1", "publish 1", "predict k9", "erase k8")
    expect not send("ann", action).starts_with("!")
    confirmed = views.map(view => send("ann", view))
    expect confirmed != before

    power_loss()
    start([])
    _ = send("later", login)
    expect views.map(view => send("later", view)) == confirmed
  })
}

test "a change that can't be saved isn't confirmed" {
  with_server(() => {
    set_disk_fault(:full)
    expect join("ann") == "! The server couldn't do that just now. Try again later."
    set_disk_fault(:ok)
    expect join("ann").starts_with("login")
  })
}

fn expect_both_readings_or_neither(login: Str, reply: Str) {
  wait(30s)  // A save may outlast its connection, and mustn't land between the two looks below.
  _ = send("later", login)
  map = send("later", "map 1")
  was_saved = map.starts_with("Tremor 1, from 2 of 2")
  expect was_saved or (map.starts_with("Tremor 1, from 0 of 0") and not reply.contains("Published"))
  expect send("later", "trace 1").count("Published") == if was_saved { 2 } else { 0 }
}

test "whatever fails, readings are published whole or not at all, and confirmed ones are kept" {
  with_server(() => {
    login = ann_picks()
    expect_both_readings_or_neither(login, simulate(() => send("ann", "publish 1")))
  })
}

test "readings are published whole, though the connection drops during a slow save" {
  with_server(() => {
    login = ann_picks()
    set_disk_fault(:slow(200ms))
    reply = write_bytes("ann", "publish 1\n", 10ms).bytes().utf8_lossy()
    scenarios.close("ann")
    expect_both_readings_or_neither(login, reply)
  })
}

// Call this just after a restless server's tremor. The wait is saved some 20 times before the next,
// and faults in all of those would crowd out the ones in the tremor's own save.
fn try_faults_at_the_next_tremor() {
  saved = saved_wait()
  latest = scenarios.stored_rows("tremors").size
  wait(saved.length(restless) - saved.elapsed - 400ms)
  expect scenarios.stored_rows("tremors").size == latest
  simulate(() => wait(500ms))
}

test "whatever fails as a tremor closes, its readings are paid once" {
  with_server(pace: restless, () => {
    _ = ann_picks()
    _ = send("ann", "pick 1 i5 0 75")  // No source is this far away.
    _ = send("ann", "pick 1b i5 0 75")
    for part in ["1", "1b"] {
      expect send("ann", "publish {part} i5").starts_with("Published")
    }

    for _ in 2..=4 { _ = next_news("ann") }
    expect send("ann", "scores").ends_with(" 0")

    try_faults_at_the_next_tremor()
    wait(20s)
    expect send("visitor", "scores").ends_with("ann                   -6        -6")
  })
}

// Goes by the chart of the revealed faults.
fn points_for_k8(lines: [Str]) -> Int {
  if lines[9][24] == '#' { return 10 }
  if lines[8..11].any(line => line[22..27].has('#')) { 3 } else { -4 }
}

test "whatever fails as a season ends, a predicted square is paid once" {
  set_time_limit(120s)
  with_server(pace: restless, () => {
    _ = join("ann")
    _ = send("ann", "predict k8")
    while not next_news("ann").contains("the season's last") {}

    try_faults_at_the_next_tremor()
    wait(20s)
    faults = send("visitor", "faults")
    points = points_for_k8(faults.lines())
    expect send("visitor", "scores").lines()[1].words().list() == ["1", "ann", "0", "{points}"]
  })
}

fn login_in(heard: Str) -> Text? {
  Text(try heard.lines().first_where(line => line.starts_with("login ann ")))
}

test "a join that may have been saved still tells the key" {
  with_server(() => {
    set_disk_fault(:slow(10s))
    _ = write_bytes("ann", "help\njoin ann\n", 100ms)
    send_sigterm()
    login = login_in(receive("ann"))

    set_disk_fault(:ok)
    start([])
    expect send("later", "join ann") == "! That name is taken."
    expect send("later", login else "no key was sent") == "Welcome back, ann."
  })
}

test "a key isn't held back while the next commands are saved" {
  with_server(() => {
    _ = send("ann", "help")
    set_disk_fault(:slow(1s))
    lines = "join ann\nplant i5\nplant n11\nplant f16\nlift i5\n"
    expect write_bytes("ann", lines, 2500ms).bytes().contains("\nlogin ann ")
  })
}

// A crash while the join itself is being synced is left out, since no reply can come before that.
test "however a join ends, its name is still free or I've been sent its key" {
  set_time_limit(120s)
  sync_time = each(1s, 3s, 10s)
  fault = each(DiskFault.slow(sync_time), DiskFault.error, DiskFault.error_after(1), DiskFault.full)
  next_lines = each("", "plant i5\nplant n11\nlift i5\n")
  is_crash = each(false, true)
  with_server(() => {
    _ = send("ann", "help")
    set_disk_fault(fault, optional: true)
    pause = if is_crash { sync_time + 500ms } else { 100ms }
    heard = write_bytes("ann", "join ann\n{next_lines}", pause).bytes().utf8_lossy()
    if is_crash { kill() } else { send_sigterm() }
    login = login_in(heard + receive("ann"))

    set_disk_fault(:ok)
    start([])
    if send("later", "join ann").starts_with("Welcome") { return }
    expect send("later", login else "no key was sent") == "Welcome back, ann."
  })
}
