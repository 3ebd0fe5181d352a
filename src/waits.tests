// When tremors come on the running server, through restarts and changes of pace.
import server/scenarios { kill, power_loss, send_sigterm, set_disk_fault, start, wait }
import ./main { flags_for, join, receive, saved_wait, send, with_server }

with scenarios

type Stop = clean | killed | power_cut

fn stop_server(how: Stop) {
  match how {
    :clean => send_sigterm()
    :killed => kill()
    :power_cut => power_loss()
  }
}

// This takes a tenth of a second.
fn tremors_so_far() -> Int {
  status = send("counter", "status")
  scenarios.close("counter")
  [season, left, ..] = status.words().filter_map(word => word.to_int()) else panic("no status")
  20 * season - left
}

test "the island trembles every two to four minutes, and everyone is told" {
  with_server(() => {
    _ = join("ann")
    _ = join("bob")
    _ = send("ann", "plant i5")
    wait(115s)
    expect receive("ann") == ""
    wait(2m + 5s)
    expect receive("ann")
      == "* The ground shakes! This is tremor 1. Your needles caught it: trace 1\n\n"
    expect receive("bob") == "* The ground shakes! This is tremor 1. You had no station up.\n\n"
  })
}

test "tremors come, though the server never runs for a whole wait" {
  how = each(Stop.all)
  with_server(pace: 3s, () => {
    for _ in 0..4 {
      wait(1500ms)
      stop_server(how)
      start([])
    }

    wait(500ms)
    expect 1 <= tremors_so_far() < 4
  })
}

test "time spent down brings no tremor" {
  how = each(Stop.all)
  with_server(pace: 3s, () => {
    wait(500ms)
    stop_server(how)
    wait(5s)
    start([])
    wait(1s)
    expect send("ann", "status") == "Season 1 has 20 tremors to come."
  })
}

// A run's length is in hundredths of the pace. It's too short to hold two tremors.
type RunLength = Int where 1 <= it <= 60

data Run { length: RunLength, stop: Stop, paces_down: u8 }

// Checks after each run that the wait is within a third of the pace, counting just the time that
// the server has run.
fn expect_steady_tremors(pace: Duration, runs: [Run]) {
  allowed_loss = max(pace / 10, 250ms)
  with_server(pace, () => {
    // Between these lies the time that has to count toward the next tremor.
    var least = 0s, most = 0s
    var tremors = 0
    for run in runs {
      length = pace * run.length / 100
      wait(length)
      now = tremors_so_far()
      stop_server(run.stop)

      most += length + 150ms  // Asking and stopping take time too.
      if now == tremors {
        expect least + length <= pace * 4 / 3
        least += max(length - allowed_loss, 0s)
      } else {
        expect now == tremors + 1 and most >= pace * 2 / 3
        (least, most) = (0s, length + 300ms)
      }

      tremors = now
      wait(pace * Int(run.paces_down), jumps: 1)
      start([])
    }
  })
}

test "whatever the restarts, each wait is within a third of the pace" (runs: [Run; 12]) {
  set_time_limit(120s)
  expect_steady_tremors(1m, runs)
}

test "runs that are only just longer than a stop may lose still add up" {
  set_time_limit(120s)
  (pace, length) = each((1m, RunLength(12)), (1s, RunLength(27)))
  expect_steady_tremors(pace, List.filled(70, Run { length, stop: :power_cut, paces_down: 1 }))
}

test "a new pace sets the wait, and one overdue tremor comes at once" {
  with_server(pace: 1h, () => {
    wait(10m)
    stop_server(each(Stop.all))
    start(flags_for(3s))
    expect tremors_so_far() == 1
    wait(1500ms)
    expect tremors_so_far() == 1
    wait(2500ms)
    expect tremors_so_far() >= 2
  })
}

test "at a slower pace, the time that has run counts for no more than it was" {
  with_server(pace: 1m, () => {
    wait(39s)
    stop_server(each(Stop.all))
    start(flags_for(2m))
    wait(40s)
    expect tremors_so_far() == 0
  })
}

test "time that runs while the disk is full still counts" {
  with_server(pace: 1m, () => {
    set_disk_fault(:full)
    wait(200s)
    expect tremors_so_far() == 0
    set_disk_fault(:ok)
    wait(6s)
    expect tremors_so_far() == 1
  })
}

test "a stop loses no more than it may, and a restart doesn't draw the wait again" {
  pace = each(1s, 3s, 3m)
  length = pace * each(3, 9, 11, 19, 29) / 100
  how = each(Stop.all)
  var started = scenarios.now()
  with_server(pace, () => {
    var first_stretch: Int? = none, kept = 0s
    for _ in 0..2 {
      wait(length)
      stop_server(how)
      uptime = Duration.from_ms(scenarios.now() - started)

      Wait { stretch, elapsed } = saved_wait()
      expect length - max(pace / 10, 250ms) <= elapsed - kept <= uptime
      expect stretch == (first_stretch else stretch)
      (first_stretch, kept) = (stretch, elapsed)
      wait(pace)
      started = scenarios.now()
      start([])
    }
  })
}
