// Copies files within main's folder during a meeting, and runs the real main.
import server/scenarios { HostProcess, read_file, remove_file, run_command }
import ./disk_helpers { append, bytes_of, cut_to, rename }
import ./signals { Loop, Signal, samples, second_bytes, talk }
import ./watch_helpers {
  Opening, Report, Room, Watching, burst_bytes, burst_time, lines_with, listed_around, report_of,
  restart, rows_of, start_watch, with_folders,
}

test "a copy of a recording gets a note, and fills no time" with scenarios {
  has_gap = each(true, false)
  with_folders(() => {
    var room = Room.new()
    watcher = start_watch("--for 55s")
    for second in 0..56 {
      if second == if has_gap { 38 } else { 20 } { append("a/copy.raw", bytes_of("a/1.raw")) }

      room.files[0] = "a/{1 + [10, 22].count(change => change <= second)}.raw"
      signal: Signal? = if has_gap and 25 <= second < 40 { none } else { talk }
      room.record(1s, signal, signal)
    }

    expect watcher.wait_for_exit(1s) == if has_gap { 1 } else { 0 }
    expect lines_with("copy.raw", watcher) is [note]
      and note.ends_with(
        "note   main's copy.raw is a copy of the earlier 1.raw, and isn't taken for new sound."
      )
    report = report_of(watcher)
    if has_gap {
      expect report.oks == [("backup", 40), ("main", 40)]
      expect rows_of(watcher).has("25-40 neither: main: nothing recorded; backup: nothing recorded")
    } else {
      expect report == Report { rows: [("main", 10), ("main", 22), ("main", 55)] }
    }

    expect run_command("list m").stdout == read_file("m/list.txt")
  })
}

test "files that are all zeros aren't copies of each other" with scenarios {
  with_folders(() => {
    var room = Room.new()
    watcher = start_watch("--for 50s")
    for second in 0..51 {
      room.files[0] = "a/{second / 5}.raw"
      room.record(1s, if 8 <= second < 38 { :zeros } else { talk }, talk)
    }

    expect watcher.wait_for_exit(1s) == 0 and lines_with("copy", watcher) == []
    expect report_of(watcher)
      == Report { alarms: [("main", 18)], oks: [("main", 38)], rows: [("backup", 50)] }
  })
}

// A restart just before the copy can change the alarms, which README.md gives as a limit.
type WatchingOfCopy = Watching where it is not :restarted_before

type FirstChunk = Int where 1 <= it <= 60_000
type Chunks = Int where 1 <= it <= 12

// Main's first file has 10 s of the meeting. From 18 s, it's copied a chunk at each half second.
data Copying {
  opening: Opening,
  watching: WatchingOfCopy,
  has_gap: Bool,
  first: FirstChunk,
  later: Chunks,
}

// Returns what the clerk is told of the recorders, and the list's rows.
fn meeting_with(copying: Copying, is_copied: Bool) -> (Report, List<Text>) {
  var outcome: (Report, List<Text>)? = none
  with_folders(() => {
    if copying.opening is :before_the_meeting { append("a/1.raw", samples(talk, 1m, 70s)) }

    var room = Room.new(), watcher = start_watch()
    room.record(1.5s, copying.opening.signal(talk), none)
    if copying.watching is :away { watcher.signal(:kill) }
    room.record(8.5s, talk, none)
    room.files[0] = "a/2.raw"
    room.record(2s, talk, none)
    meanwhile: Signal? = if copying.has_gap { none } else { talk }
    room.record(6s, meanwhile, none)
    original = bytes_of("a/1.raw")
    var copied = 0
    for chunk in 0..=12 {
      first = min(copying.first, original.size)
      to = first + (original.size - first) * min(chunk, copying.later) / copying.later
      if is_copied and to > copied { append("a/0.raw", original[copied..to]) }
      copied = to
      room.record(burst_time, meanwhile, none)
      if chunk == 4 and copying.watching is :restarted_midway { watcher = restart(watcher) }
      if chunk == 4 and copying.watching is :away { watcher = start_watch() }
    }

    room.files[0] = "a/3.raw"
    room.record(6s, talk, none)
    watcher.signal(:int)
    room.record(1s, talk, none)
    _ = watcher.wait_for_exit(1m)
    expect run_command("list m").stdout == read_file("m/list.txt")
    if copying.watching is not :restarted_midway {
      expect lines_with("0.raw", watcher).size == if is_copied { 1 } else { 0 }
    }

    outcome = (report_of(watcher), rows_of(watcher))
  })

  outcome else panic("the scene has run")
}

test "however a file is copied, the alarms and the list are as they'd be without the copy" (
  copying: Copying,
) with scenarios {
  expect meeting_with(copying, is_copied: true) == meeting_with(copying, is_copied: false)
}

test "a copy that begins with a loop isn't taken for more of that loop" with scenarios {
  copying = Copying { opening: :stuck, watching: :away, has_gap: false, first: 1, later: 1 }

  expect meeting_with(copying, is_copied: true) == meeting_with(copying, is_copied: false)
}

type FileBursts = Int where 1 <= it <= 12

type LoopFrames = Int
  where it == 1 or it == 40 or it == 500 or it == 2000 or it == 3000 or it == 4000

// Each loop fits a whole number of times in some few files, so those are equal. A loop of one frame
// is flat. The input gets stuck in the same way twice, each time as a file begins.
test "no file of a stuck input is taken for a copy, and the recorder doesn't stall" (
  bursts: FileBursts,
  frames: LoopFrames,
) with scenarios {
  stuck = Signal.repeat(Loop { frames, loud: frames, room_level: none })
  with_folders(() => {
    var room = Room.new()
    watcher = start_watch()
    for number in 0..96 {
      room.files[0] = "a/{number / 24}-{number % 24 / bursts}.raw"
      room.record(burst_time, if number / 24 % 2 == 1 { stuck } else { talk }, talk)
    }

    expect room.stop(watcher) == 0 and lines_with("copy", watcher) == []
    expect lines_with("ALARM", watcher)
      .all(line => line.contains("flat") or line.contains("repeating"))
  })
}

// Main alone records 10 s in 1.raw, of which the start is zeros, and 2 s in 2.raw. Then `next`
// plays.
fn after_two_files(zeros: Duration, next: fn(edit Room, HostProcess)) {
  with_folders(() => {
    var room = Room.new()
    watcher = start_watch("--for 30s")
    room.record(zeros, :zeros, none)
    room.record(10s - zeros, talk, none)
    room.files[0] = "a/2.raw"
    room.record(2s, talk, none)
    next(edit room, watcher)
  })
}

test "a copy that's too slow to show itself in time still fills none of a gap" with scenarios {
  after_two_files(6s, (edit room, watcher) => {
    room.record(5s, none, none)
    for chunk in bytes_of("a/1.raw").chunks(burst_bytes) {
      append("a/copy.raw", chunk)
      room.record(burst_time, none, none)
    }

    expect watcher.wait_for_exit(1m) == 1 and lines_with("copy.raw", watcher).size == 2
    expect rows_of(watcher).filter(row => not row.contains("neither"))
      == ["0-10 main 1.raw", "10-12 main 2.raw"]
    expect lines_with("main: only a copy of another file", watcher).size == 1
  })
}

test "a file that only begins as another does is listed in full" with scenarios {
  after_two_files(0s, (edit room, watcher) => {
    for chunk in bytes_of("a/1.raw").chunks(burst_bytes).list().first_items(2) {
      room.record(burst_time, none, none)
      append("a/3.raw", chunk)
    }

    room.files[0] = "a/3.raw"
    room.record(18s, talk, none)
    expect watcher.wait_for_exit(1m) == 0 and lines_with("ALARM  main", watcher) == []
    expect rows_of(watcher) == ["0-10 main 1.raw", "10-12 main 2.raw", "12-30 main 3.raw"]
  })
}

type Sequel = added_to | begun_again | removed | made_again | put_in_place

test "what the recorder or the clerk later does with a copy loses nothing" with scenarios {
  sequel = each(Sequel.all)
  after_two_files(0s, (edit room, watcher) => {
    original = bytes_of("a/1.raw")
    append("a/3.raw", original)
    room.record(2s, talk, none)
    match sequel {
      :added_to => {}
      :begun_again => cut_to("a/3.raw", 0)
      :removed => remove_file("a/3.raw")
      :made_again => cut_to("a/3.raw", 10_000)
      :put_in_place => rename("a/3.raw", "a/1.raw")
    }

    room.record(1s, talk, none)
    if sequel is :made_again { append("a/3.raw", original[10_000..]) }
    room.files[0] = if sequel is :made_again { "a/4.raw" } else { "a/3.raw" }
    room.record(16s, talk, none)
    expect watcher.wait_for_exit(1m) == 0 and lines_with("ALARM  main", watcher) == []
    expect rows_of(watcher)
      == ["0-10 main 1.raw", "10-15 main 2.raw", "15-30 main {room.files[0][2..]}"]
    start = room.now - 10s
    expect listed_around(start + burst_time / 2, watcher) is some(bytes)
      and samples(talk, start, start + burst_time).contains(bytes)
  })
}

// It comes from another disk, so it has a new inode and arrives a chunk at a time.
test "a file that's copied back is no new sound, and counts again once it has its name"
    with scenarios {
  (name, chunk_size) = (each("1.raw", "restored.raw"), each(100, 3000, 12_000, 40_000))
  after_two_files(0s, (edit room, watcher) => {
    original = bytes_of("a/1.raw")
    rename("a/1.raw", "away.raw")
    room.record(2s, talk, none)
    for chunk in [original[..chunk_size]] + original[chunk_size..].chunks(2 * second_bytes).list() {
      append("a/{name}", chunk)
      room.record(burst_time, talk, none)
    }

    room.record(17s, talk, none)
    is_back = name == "1.raw"
    expect watcher.wait_for_exit(1m) == if is_back { 0 } else { 1 }
    expect lines_with("ALARM  main", watcher) == []
    expect rows_of(watcher) == [
      if is_back { "0-10 main 1.raw" } else { "0-10 main 1.raw: the file has left its folder" },
      "10-30 main 2.raw",
    ]
  })
}

test "a file that comes back short has been cut short, once it has stopped growing" with scenarios {
  after_two_files(0s, (edit room, watcher) => {
    original = bytes_of("a/1.raw")
    rename("a/1.raw", "away.raw")
    room.record(2s, talk, none)
    append("a/1.raw", original[..6 * second_bytes])
    room.record(17s, talk, none)
    expect watcher.wait_for_exit(1m) == 1
    expect lines_with("ALARM  main", watcher) is [alarm]
      and alarm.contains("1.raw has been cut short")
    expect report_of(watcher).rows == [("main", 6), ("neither", 10), ("main", 30)]
  })
}
