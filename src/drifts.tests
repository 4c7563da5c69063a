// Has the watcher come back to a long backlog from recorders whose clocks are a little slow.
import server/scenarios { HostProcess, wait }
import ./disk_helpers { append }
import ./join_helpers { has_any_of, joined_seconds, run_join }
import ./meeting_helpers { Play }
import ./signals { mono, samples }
import ./watch_helpers { Room, lines_with, start_watch, with_folders }

// The meeting lasts 1,850 s, and the watcher is away from 20 s to 1,820 s. The clocks are 0.04%
// slow, so each second has 1,999.2 frames. Both recorders lose this many seconds from 600 s.
fn sit_away(said: [u8], lost: Int) -> HostProcess {
  began = Room.new().now
  var watcher = start_watch(), from = 0
  for half in 1..=3702 {
    if 40 < half < 3640 and half != 1200 and half != 1200 + 2 * lost { continue }
    wait(max(began + 500ms * half - 1ms * scenarios.now(), 0s))
    to = bytes_by(500ms * half)
    if not 1200 < half <= 1200 + 2 * lost {
      append("a/1.raw", said[from..to])
      append("b/1.raw", said[from..to])
    }

    from = to
    if half == 40 { watcher.signal(:kill) }
    if half == 3640 { watcher = start_watch("--for 30s") }
  }

  expect watcher.wait_for_exit(5m) is not none
  watcher
}

fn bytes_by(time: Duration) -> Size { mono.bytes_in(time * 9996 / 10_000) }

test "a slow clock loses no time while the watcher is away" with scenarios {
  set_time_limit(120s)
  said = samples(:speech, 0s, 1852s)
  with_folders(() => {
    watcher = sit_away(said, lost: 0)
    expect watcher.exit_code() == 0 and lines_with("ALARM", watcher) == []
    expect watcher.stdout().ends_with("The whole meeting was captured.\n")
    expect run_join("--omit 09:00:15.10-09:05:00.10").exit_code == 0
    expect 1561.0 <= joined_seconds() <= 1564.0
    expect not has_any_of(said[bytes_by(15s)..bytes_by(300s)])
  })
}

test "a real loss is still reported beside a slow clock" with scenarios {
  set_time_limit(120s)
  said = samples(:speech, 0s, 1852s)
  with_folders(() => {
    watcher = sit_away(said, lost: 10)
    expect watcher.exit_code() == 1 and lines_with("lost 10.7 s of sound", watcher).size == 2
    expect lines_with("NOT CAPTURED: 0:00:10.7", watcher).size == 1
  })
}

type Minutes = Int where 1 <= it <= 720
type Files = Int where 1 <= it <= 6
type Millionths = Int where -500 <= it <= 500
type Thousandths = Int where 0 <= it <= 1000

// Main alone records, and the watcher is away from 20 s for this long. What it then finds is in
// equal files, whose times may be of no use.
data Backlog { away: Duration, files: Files, has_times: Bool }

// How fast a recorder's clock is, and what it loses. Times are from the start of the backlog.
data Pace { millionths: Int = 0, loss: Duration = 0s, lost_at: Duration = 0s }

fn Pace.sound_by(self, time: Duration) -> Duration {
  time + time * @millionths / 1_000_000 - (time - @lost_at).clamp(0s, @loss)
}

// The backlog's files are numbered from 1.
fn play_backlog(backlog: Backlog, pace: Pace) -> Play {
  var play = Play {}
  play.run(20s, :hears(:voice), :off)
  var from = 0
  for file in 1..=backlog.files {
    time = backlog.away * file / backlog.files
    to = mono.bytes_in(pace.sound_by(time))
    play.change_file(:main)
    play.write_heard(
      :main,
      to - from,
      [:voice],
      20s + if backlog.has_times { time } else { backlog.away },
    )
    from = to
  }

  play.change_file(:main)
  play.run(10s, :hears(:voice), :off)
  play.finish()
  play
}

test "a clock that's off by up to 0.05% is no fault, however long the backlog" (
  minutes: Minutes,
  files: Files,
  has_times: Bool,
  millionths: Millionths,
) {
  play = play_backlog(Backlog { away: 1m * minutes, files, has_times }, Pace { millionths })
  expect play.alarms().all(((_, notice)) => notice is :trouble(:backup, :stall, _))
  expect play.meeting.recorder(:main).track.losses == []
}

test "a loss that passes for a slow clock widens a cut by enough, and no more" (
  minutes: Minutes,
  files: Files,
  has_times: Bool,
  lost: (Thousandths, Thousandths),
  closed: (Thousandths, Thousandths),
) {
  away = 1m * minutes
  file_length = away / files
  loss = (if has_times { file_length } else { away }) / 2002 * lost.0 / 1000
  pace = Pace { loss, lost_at: (away - loss) * lost.1 / 1000 }
  play = play_backlog(Backlog { away, files, has_times }, pace)
  (from, to) = (away * min(closed.0, closed.1) / 1000, away * max(closed.0, closed.1) / 1000 + 1s)
  plan = play.plan([(20s + from, 20s + to)], 0s)
  for line in plan.lines {
    if line.part.content is not :sound(_, file, _, _) or not 1 <= file <= files { continue }
    before = pace.sound_by(file_length * (file - 1))
    expect before + mono.duration(line.to) <= pace.sound_by(from)
      or before + mono.duration(line.from) >= pace.sound_by(to)
  }

  joined = mono.duration(2 * plan.lines.sum(line => line.samples))
  expect joined >= play.now - loss - (to - from + 1s) - loss - 100ms
}

test "a fast clock is no surplus in files that all seem to have been written at once" {
  play = play_backlog(Backlog { away: 51m, files: 3, has_times: false }, Pace { millionths: 494 })
  expect play.alarms().all(((_, notice)) => notice is :trouble(:backup, :stall, _))
}
