// Has the watcher come back to a long backlog from recorders whose clocks are a little slow.
import server/scenarios { HostProcess, wait }
import ./scenes { Room, append, lines_with, rows_of, start_watch }
import ./signals { mono, samples }
import ./sittings { has_any_of, joined_seconds, run_join, with_folders }

// The meeting lasts 1,850 s, and the watcher is away from 20 s to 1,820 s. The clocks are 0.04%
// slow, so each second has 1,999.2 frames. Both recorders lose this many seconds from 600 s.
fn sit_away(said: [u8], lost: Int) -> HostProcess {
  began = Room.new().now
  var watcher = start_watch(), from = 0
  for half in 1..=3702 {
    if 40 < half < 3640 and half != 1200 and half != 1200 + 2 * lost { continue }
    wait(max(began + 500ms * half - 1ms * scenarios.now(), 0s))
    to = bytes_by(500ms * half)
    if not 1200 < half <= 1200 + 2 * lost {
      append("a/1.raw", said[from..to])
      append("b/1.raw", said[from..to])
    }

    from = to
    if half == 40 { watcher.signal(:kill) }
    if half == 3640 { watcher = start_watch("--for 30s") }
  }

  expect watcher.wait_for_exit(5m) is not none
  watcher
}

fn bytes_by(time: Duration) -> Size { mono.bytes_in(time * 9996 / 10_000) }

test "a slow clock loses no time while the watcher is away" with scenarios {
  set_time_limit(120s)
  said = samples(:speech, 0s, 1852s)
  with_folders(() => {
    watcher = sit_away(said, lost: 0)
    expect watcher.exit_code() == 0 and lines_with("ALARM", watcher) == []
    expect watcher.stdout().ends_with("The whole meeting was captured.\n")
    expect run_join("--omit 09:00:15.10-09:05:00.10").exit_code == 0
    expect 1561.0 <= joined_seconds() <= 1564.0
    expect not has_any_of(said[bytes_by(15s)..bytes_by(300s)])
  })
}

test "a real loss is still reported beside a slow clock" with scenarios {
  set_time_limit(120s)
  said = samples(:speech, 0s, 1852s)
  with_folders(() => {
    watcher = sit_away(said, lost: 10)
    expect watcher.exit_code() == 1 and lines_with("lost 10.7 s of sound", watcher).size == 2
    expect lines_with("NOT CAPTURED: 0:00:10.7", watcher).size == 1
  })
}
