// Has inputs get stuck on a loop, and runs the real main.
import server/scenarios { HostProcess, wait }
import ./disk_helpers { append, rename }
import ./join_helpers { Sitting, has_any_of, joined, joined_seconds, omitting, run_join }
import ./signals { Loop, Signal, mono, samples, speaker }
import ./watch_helpers {
  Room, burst_bytes, burst_time, gaps_of, lines_with, rows_of, start_watch, with_folders,
}

// In a meeting of 50 s, main repeats its last `turn` from one time to another. It writes every
// `burst`, and loses `loss` at each change of file. The watcher is killed at `killed_at` for 2 s.
data Stuck {
  turn: Duration,
  // How much of the turn's end is zeros.
  pause: Duration = 0s,
  from: Duration,
  to: Duration = 1m,
  burst: Duration = 500ms,
  file_length: Duration = 1m,
  loss: Duration = 0s,
  killed_at: Duration? = none,
  backup_until: Duration = 0s,
}

fn Sitting.between(self, from: Duration, to: Duration) -> [u8] {
  @said[0][mono.bytes_in(from)..mono.bytes_in(to)]
}

const tick = 100ms

// Returns each run of the watcher.
fn sit_stuck(stuck: Stuck, sitting: Sitting, began: Duration) -> List<HostProcess> {
  var input = copy sitting.said[0]
  for at in mono.bytes_in(stuck.from - stuck.pause)..mono.bytes_in(stuck.from) { input[at] = 0 }
  for at in mono.bytes_in(stuck.from)..min(mono.bytes_in(stuck.to), input.size) {
    input[at] = input[at - mono.bytes_in(stuck.turn)]
  }

  var watchers: List<HostProcess> = [start_watch("--for 50s")], written = 0s, number = 0
  for ticks in 1..=510 {
    now = tick * ticks
    wait(max(began + now - 1ms * scenarios.now(), 0s))
    is_last = now == stuck.file_length * (number + 1)
    if now - written >= stuck.burst or is_last {
      append("a/{number}.raw", input[mono.bytes_in(written)..mono.bytes_in(now)])
      written = now
    }

    if is_last { (number, written) = (number + 1, now + stuck.loss) }
    if ticks % 5 == 0 and now <= stuck.backup_until {
      append("b/1.raw", sitting.said[1][mono.bytes_in(now - 500ms)..mono.bytes_in(now)])
    }

    if stuck.killed_at == now { watchers[0].signal(:kill) }
    if stuck.killed_at == now - 2s { watchers.push(start_watch("--for {(50s - now).ms()}ms")) }
  }

  expect watchers[watchers.size - 1].wait_for_exit(1m) == 1
  watchers
}

// The seconds at which main was said to be stuck, and to be mended.
fn words_on_main(watchers: [HostProcess]) -> (List<Int>, List<Int>) {
  (
    watchers.flat_map(watcher => seconds_of("main has been repeating", watcher)),
    watchers.flat_map(watcher => seconds_of("main is no longer stuck", watcher)),
  )
}

fn seconds_of(words: Str, watcher: HostProcess) -> List<Int> {
  lines_with(words, watcher).filter_map(line => line[6..8].to_int())
}

test "a loop stays one loop through a restart, or changes of file that lose a little"
    with scenarios {
  plain = Stuck { turn: 1.5s, from: 15s, backup_until: 20s }
  stuck = each(Stuck { ..plain, killed_at: 32s }, Stuck { ..plain, file_length: 5s, loss: 200ms })
  with_folders(() => {
    began = Room.new().now
    watchers = sit_stuck(stuck, Sitting.from(began), began)
    (alarms, oks) = words_on_main(watchers)
    expect alarms.first() is some(first) and first <= 28 and oks == []
    expect rows_of(watchers[watchers.size - 1]).filter(row => not row.contains("neither"))
      == ["0-20 backup 1.raw"]
    expect run_join(omitting(10, 20)).exit_code == 1 and joined_seconds() == 39.0
    expect joined()[mono.bytes_in(9.5s)..].all(byte => byte == 0)
  })
}

test "the last of a loop isn't joined with the speech that follows it" with scenarios {
  with_folders(() => {
    began = Room.new().now
    sitting = Sitting.from(began)
    (_, oks) = words_on_main(sit_stuck(Stuck { turn: 500ms, from: 26s, to: 40.1s }, sitting, began))
    expect oks is [second] and 40 <= second < 42
    expect run_join(omitting(20, 30)).exit_code == 1
    expect not has_any_of(sitting.between(25.5s, 26s))
    expect joined().contains(sitting.between(40.5s, 49.9s))
  })
}

type Frames = Int where 20 <= it <= 4000
type Onset = Int where 10_000 <= it <= 30_000
type Ticks = Int where 1 <= it <= 20
type FileTicks = Int where 20 <= it <= 100
type LostTicks = Int where 0 <= it <= 4
type Kill = Int where 30 <= it <= 450

// This goes by the samples in the recording, since speech never repeats any.
fn expect_one_loop(stuck: Stuck) {
  with_folders(() => {
    began = Room.new().now
    sitting = Sitting.from(began)
    watchers = sit_stuck(stuck, sitting, began)
    (alarms, oks) = words_on_main(watchers)

    // In files of about one turn, the same part may be lost for five turns, and is then new.
    unheard_for = if stuck.file_length < stuck.turn * 2 { stuck.turn * 5 } else { 0s }
    expect alarms.first() is some(first) and 1s * first <= stuck.from + unheard_for + 19s
    expect oks.size <= watchers.size and oks.all(second => 1s * second >= stuck.to - 1s)
    expect rows_of(watchers[watchers.size - 1]).all(row => {
      [start, end] = row.words().list()[0].split('-').filter_map(time => time.to_int()) else never
      row.contains("neither") or 1s * end <= stuck.from + 3s or 1s * start >= stuck.to - 1s
    })

    expect run_join().exit_code == 1
    recording = joined()

    // A skip may leave a scrap of the loop that's too short to be told from chance.
    size = if stuck.loss == 0s { 16 } else { 64 }
    var seen = Set<[u8]>()
    for at in 0..recording.size - size by 2 {
      frames = recording[at..at + size]
      if frames.count(byte => byte == 0) < 4 { expect seen.add(frames) }
    }

    // No more than a quarter of a second of good sound goes with it.
    after = sitting.between(stuck.to + 250ms, stuck.to + 300ms)
    if stuck.loss == 0s { expect recording.contains(after) }
  })
}

test "however a loop is cut up, it gets no ok while it lasts, and none of it is joined" (
  turn: Frames,
  has_pause: Bool,
  ends: (Onset, Frames),
  burst: Ticks,
  files: (FileTicks, LostTicks)?,
  killed_at: Kill?,
) with scenarios {
  frame = mono.duration(2)
  expect_one_loop(Stuck {
    turn: frame * turn,
    pause: if has_pause { frame * (turn / 2) } else { 0s },
    from: frame * ends.0,
    to: 40s + frame * ends.1,
    burst: tick * burst,
    file_length: tick * (files?.0 else 600),
    loss: tick * (files?.1 else 0),
    killed_at: killed_at.map(ticks => tick * ticks),
  })
}

// One skips before it's found, one ends just after a skip, one loses the same part for several
// turns, and one has lost part of its first turn.
test "a loop in short files that each lose a little is left out from end to end" with scenarios {
  (turn, from, burst, file_length, loss) = each(
    (52ms, 9378.5ms, 300ms, 2.4s, 300ms),
    (14.5ms, 5.6s, 100ms, 2.1s, 100ms),
    (1997ms, 5s, 100ms, 2.1s, 300ms),
    (700ms, 5s, 100ms, 2.2s, 100ms),
  )

  expect_one_loop(Stuck { turn, from, to: 40.01s, burst, file_length, loss })
}

test "a short loop with a pause is left out from its first repeat" with scenarios {
  expect_one_loop(Stuck { turn: 149ms, pause: 74.5ms, from: 5550.5ms, to: 40.01s, burst: 600ms })
}

test "a loop with a pause is left out to its end, though it skipped just before" with scenarios {
  expect_one_loop(Stuck {
    turn: 223.5ms,
    pause: 111.5ms,
    from: 5s,
    to: 40_093.5ms,
    burst: 600ms,
    file_length: 3.3s,
    loss: 200ms,
  })
}

type Break = file_moved_out | stray

test "a loop goes on though its file has gone at a restart, or a stray comes between"
    with scenarios {
  stuck = Signal.repeat(Loop { frames: 3000, loud: 3000, room_level: none })
  with_folders(() => {
    var room = Room.new(), watcher = start_watch()
    room.record(5s, :speech, none)
    room.record(15s, stuck, none)
    match each(Break.all) {
      :file_moved_out => {
        room.record(2s, none, none)
        watcher.signal(:kill)
        rename("a/1.raw", "away.raw")
        room.files[0] = "a/2.raw"
        watcher = start_watch()
      }
      :stray => append("a/b.raw", samples(:speech, 100s, 115s))
    }

    room.record(10s, stuck, none)
    expect lines_with("no longer stuck", watcher) == []
    room.record(5s, :speech, none)
    expect room.stop(watcher) == 1 and lines_with("no longer stuck", watcher).size == 1
    expect rows_of(watcher).count(row => row.contains(".raw") and not row.contains("b.raw")) == 2
  })
}

test "two inputs that get stuck while the room is quiet are reported" with scenarios {
  stuck = Signal.repeat(Loop { frames: 1000, loud: 0, room_level: -66 })
  with_folders(() => {
    var room = Room.new()
    watcher = start_watch()
    room.record(10s, speaker, speaker)
    room.record(30s, stuck, stuck)
    room.record(5s, speaker, speaker)
    report = room.report(watcher)
    expect lines_with("has been repeating the same samples since 09:00:10", watcher).size == 2
    expect report.alarms.size == 2 and report.oks == [("backup", 40), ("main", 40)]
    expect report.rows is [.., (_, 11), ("neither", 40), ("main", 45)] and report.exit_code == 1
  })
}

test "the pauses in a loop aren't listed as captured" with scenarios {
  stuck = Signal.repeat(Loop { frames: 4000, loud: 2000, room_level: each(-66, none) })
  with_folders(() => {
    var room = Room.new()
    watcher = start_watch()
    room.record(10s, speaker, none)
    room.record(16s, stuck, none)
    room.record(4s, speaker, none)
    expect room.report(watcher).rows == [("main", 12), ("neither", 26), ("main", 30)]
  })
}

// Makes this much of an input repeat the half second before it.
fn get_stuck(edit input: [u8], from: Duration, to: Duration) {
  for at in mono.bytes_in(from)..mono.bytes_in(to) { input[at] = input[at - burst_bytes] }
}

test "two loops get an alarm each, and the speech between them is kept" with scenarios {
  with_folders(() => {
    var room = Room.new(), input = samples(:speech, 0s, 61s)
    get_stuck(edit input, 10s, 25s)
    get_stuck(edit input, 35s, 50s)
    watcher = start_watch("--for 60s")
    for frames in input.chunks(burst_bytes) {
      room.record(burst_time, none, none)
      append("a/1.raw", frames)
    }

    expect watcher.wait_for_exit(30s) == 1 and gaps_of(watcher) == ["10-25", "35-50"]
    expect words_on_main([watcher]) == ([20, 45], [25, 50])
    expect run_join().exit_code == 1
    recording = joined()
    expect recording.contains(input[mono.bytes_in(25.5s)..mono.bytes_in(34.5s)])
    for (from, to) in [(10.5s, 24.5s), (35.5s, 49.5s)] {
      expect recording[mono.bytes_in(from)..mono.bytes_in(to)].all(byte => byte == 0)
    }
  })
}

test "a loop in another format keeps its alarm through a restart, and gets one ok" with scenarios {
  with_folders(() => {
    var room = Room.new(), input = samples(:speech, 0s, 51s, seed: 1)
    get_stuck(edit input, 15s, 40s)
    options = "--backup-format s24le,2000,2"
    var watchers: List<HostProcess> = [start_watch(options)]
    for half, frames in input.chunks(burst_bytes).list() {
      if half == 60 { watchers[0].signal(:kill) }
      if half == 64 { watchers.push(start_watch("{options} --for 18s")) }
      room.record(burst_time, if half < 20 { :speech } else { none }, none)
      append("b/1.raw", frames.chunks(2)
        .list()
        .flat_map(sample => concat([[0], sample, [0], sample])))
    }

    expect watchers[1].wait_for_exit(30s) == 1
    expect watchers.map(watcher => seconds_of("backup has been repeating", watcher)) == [[25], [32]]
    expect watchers.map(watcher => seconds_of("backup is no longer", watcher)) == [[], [40]]
    expect rows_of(watchers[1]) == [
      "0-15 backup 1.raw",
      "15-40 neither: main: nothing recorded; backup: input stuck",
      "40-50 backup 1.raw",
    ]
  })
}
