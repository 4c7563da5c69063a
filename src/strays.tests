// Puts other files in main's folder during a meeting, and joins it with the real main.
import server/scenarios { CommandResult, remove_file, wait }
import ./disk_helpers { append, bytes_of }
import ./join_helpers {
  Sitting, has_any_of, index_parts, index_text, joined, joined_seconds, omitting, run_join,
}
import ./signals { mono, samples }
import ./spans
import ./watch_helpers {
  Room, burst_bytes, burst_time, lines_with, rows_of, start_watch, with_folders,
}

// This recorder changes file at 15 s. At 25.3 s, its 1.raw is saved in main's folder.
fn sit_with_stray(side: spans.Side, name: Str, header: [u8]) -> Sitting {
  var room = Room.new()
  sitting = Sitting.from(room.now)
  watcher = start_watch("--for 40s")
  finished = copy room.files[Int(side)]
  room.record(15s, :speech, :speech)
  room.files[Int(side)] = finished.replace("1", "2")
  room.record(10s, :speech, :speech)
  wait(300ms)
  append("a/{name}", concat([header, bytes_of(finished)]))
  room.record(16s, :speech, :speech)
  expect watcher.wait_for_exit(30s) == 0
  sitting
}

test "a stray gets a note, and is only left out with --omit" with scenarios {
  (side, name, header) = each<(spans.Side, Str, Int)>((:backup, "b.raw", 0), (:main, "1.wav", 44))
  with_folders(() => {
    sitting = sit_with_stray(side, name, List.filled(header, u8(7)))
    result = run_join("{omitting(5, 12)} --fade {each("0s", "5s")}")
    expect not sitting.leaks(5s, 12s) and joined_seconds() == 32.0
    expect result.exit_code == 0 and not result.stdout.contains(name)
    expect result.stderr.lines() is [note] and note.contains("main's {name} is a stray")

    expect run_join() is CommandResult { exit_code: 0, stderr, .. } and stderr == result.stderr
    expect joined_seconds() == 55.0 and index_parts().has("25 main {name}")
  })
}

// Main records nothing from 20 s until a stray of 15 s arrives, and backup nothing at all.
fn sit_with_gap(length: Duration) -> Sitting {
  var room = Room.new()
  sitting = Sitting.from(room.now)
  watcher = start_watch("--for 40s")
  room.record(20s, :speech, none)
  room.record(length, none, none)
  append("a/b.raw", samples(:speech, 100s, 115s))
  room.record(21s - length, :speech, none)
  expect watcher.wait_for_exit(30s) == 0
  sitting
}

test "a stray's time is omitted if the other recorder can't fill it" with scenarios {
  with_folders(() => {
    sitting = sit_with_gap(7s)
    if each(false, true) { remove_file("a/b.raw") }
    expect run_join(omitting(5, 12)).exit_code == 0
    expect sitting.contents() == "main 0-4.5, main 12.5-20, main 27-40"
    expect index_parts()[3] == "12 neither OMITTED" and index_text().count("a stray file") == 1
    expect index_text().ends_with("Time omitted: 0:00:15.00.\n")
  })
}

test "a file that's under twice as long as its gap passes for sound" with scenarios {
  with_folders(() => {
    _ = sit_with_gap(8s)
    expect run_join(omitting(5, 12)) is CommandResult { exit_code: 0, stderr: "", .. }
    expect has_any_of(samples(:speech, 100s, 115s))
  })
}

test "a file whose only write is mostly from before the meeting is no stray" with scenarios {
  with_folders(() => {
    var room = Room.new()
    sitting = Sitting.from(room.now)
    watcher = start_watch("--for 40s")
    room.record(1s, none, :speech)
    append("a/1.raw", concat([samples(:speech, 100s, 109s), sitting.main_at(0)]))
    for first in 1..41 by 10 {
      room.record(10s, none, :speech)
      append(
        "a/2.raw",
        sitting.said[0][mono.bytes_in(1s * first)..mono.bytes_in(1s * (first + 10))],
      )
    }

    expect watcher.wait_for_exit(30s) == 0
    expect run_join(omitting(5, 12)) is CommandResult { exit_code: 0, stderr: "", .. }
    expect sitting.contents() == "main 0-4.5, main 12.5-40"
  })
}

test "a file that begins by catching up is no stray" with scenarios {
  with_folders(() => {
    var room = Room.new()
    sitting = Sitting.from(room.now)
    watcher = start_watch("--for 40s")
    room.record(15s, :speech, :speech)
    room.record(12s, none, :speech)
    append("a/2.raw", sitting.said[0][mono.bytes_in(15s)..mono.bytes_in(27s)])
    room.files[0] = each("a/2.raw", "a/3.raw")
    room.record(14s, :speech, :speech)
    expect watcher.wait_for_exit(30s) == 0
    expect run_join(omitting(5, 12)) is CommandResult { exit_code: 0, stderr: "", .. }
    expect sitting.contents() == "main 0-4.5, main 12.5-40"
  })
}

test "a stray in backup's folder is left out too, with the moment that it took" with scenarios {
  with_folders(() => {
    var room = Room.new()
    sitting = Sitting.from(room.now)
    watcher = start_watch("--for 40s")
    room.record(15s, :speech, :speech)
    room.record(10s, none, :speech)
    wait(250ms)
    append("b/m.raw", bytes_of("a/1.raw"))
    room.record(16s, none, :speech)
    expect watcher.wait_for_exit(30s) == 0

    result = run_join(omitting(5, 12))
    expect result.stderr.lines() is [note] and note.contains("backup's m.raw is a stray")
    expect result.exit_code == 0 and sitting.contents() == "backup 0-4.5, backup 12.5-40"
    expect result.stdout.lines().filter(line => line.contains("a stray file")) is [line]
      and line.words().list() is [_, from, to, "neither", "OMITTED", ..]
      and "09:00:24.7" < from < to < "09:00:25.7"
    expect run_join().stderr == result.stderr and joined_seconds() == 55.0
  })
}

test "a short file between two writes is only a stray if it's over 2 s too long" with scenarios {
  (length, is_stray) = each((3s, true), (2s, false))
  other = samples(:speech, 100s, 100s + length)
  with_folders(() => {
    var room = Room.new()
    watcher = start_watch("--for 40s")
    room.record(25s, :speech, none)
    wait(250ms)
    append("a/b.raw", other)
    room.record(16s, :speech, none)
    expect watcher.wait_for_exit(30s) == 0

    notes = run_join(omitting(5, 12)).stderr
    if is_stray {
      expect notes.lines() is [note] and note.contains("main's b.raw is a stray")
      expect joined_seconds() == 32.0 and not has_any_of(other)
    } else {
      expect notes == "" and joined_seconds() == 34.0 and joined().contains(other)
    }
  })
}

test "the list names a stray that lands in a real gap, and --omit leaves it out" with scenarios {
  with_folders(() => {
    var room = Room.new()
    watcher = start_watch("--for 40s")
    room.record(15s, :speech, none)
    room.record(7s, none, none)
    append("a/b.raw", samples(:speech, 100s, 120s))
    room.files[0] = "a/2.raw"
    room.record(19s, :speech, none)
    expect watcher.wait_for_exit(30s) == 0 and rows_of(watcher).has("15-22 main b.raw")
    expect watcher.stdout().ends_with("The whole meeting was captured.\n")
    expect lines_with("ALARM  main has written more sound", watcher).size == 1
    expect run_join(omitting(5, 12)).exit_code == 0 and joined_seconds() == 25.0
    expect index_parts().has("7 neither OMITTED") and index_text().count("a stray file") == 1
  })
}

type Halves = Int where 1 <= it <= 20
type Late = Int where 42 <= it <= 80
type Chunks = Int where 1 <= it <= 6
type Second = Int where 15 <= it <= 40
type Length = Int where 1 <= it <= 9

// Times are in half seconds. Main writes in bursts, and may lose some time. The stray arrives a
// chunk at each half second, and is too long for any gap that those can leave.
data Intrusion { burst: Halves, off: (Late, Halves)?, arrival: Late, chunks: Chunks }

// This goes by what was said, and not by where the watcher placed it.
test "however a stray arrives, the recording has none of it, and nothing of the closed session" (
  intrusion: Intrusion,
  has_backup: Bool,
  closed: (Second, Length),
  is_faded: Bool,
) with scenarios {
  Intrusion { burst, off, arrival, chunks } = intrusion
  (from, to) = (closed.0, closed.0 + closed.1)
  stray = samples(:speech, 100s, 180s)
  with_folders(() => {
    var room = Room.new(), buffer = List<u8>()
    sitting = Sitting.from(room.now)
    watcher = start_watch("--for 50s")
    for half in 0..110 {
      if 0 <= half - arrival < chunks {
        wait(250ms)
        append("a/b.raw", stray.chunks(stray.size.ceil_div(chunks)).list()[half - arrival])
      }

      room.record(burst_time, none, if has_backup { :speech } else { none })
      if off is some((start, length)) and start <= half < start + length { continue }
      buffer.extend(sitting.said[0][half * burst_bytes..(half + 1) * burst_bytes])
      if buffer.size == burst * burst_bytes { append("a/1.raw", replace(edit buffer, [])) }
    }

    expect watcher.wait_for_exit(1m) is some(0 | 1)
    result = run_join("{omitting(from, to)} --fade {if is_faded { 5 } else { 0 }}s")
    expect not has_any_of(stray) and not sitting.leaks(1s * from, 1s * to)
    expect result.stderr.lines() is [note] and note.contains("main's b.raw is a stray")

    // With backup to fill in, nothing is missing and nothing comes twice.
    if has_backup {
      expect result.exit_code == 0 and (joined_seconds() - F64(49 - closed.1)).abs() <= 1.0
    }
  })
}
