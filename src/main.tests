// These tests run the real main on a simulated machine.
import server/scenarios {
  CommandResult, HostProcess, main_host, move_clock, power_loss, read_file, read_file_bytes,
  remove_file, run_command, set_disk_fault, wait, write_file,
}
import ./disk_helpers {
  Bursts, Mishap, append, befall, bytes_of, cut_to, deny, make_folder, rename, set_readable,
  write_at,
}
import ./signals { Loop, Signal, samples, second_bytes, speaker }
import ./watch_helpers {
  Opening, Report, Room, Watching, burst_bytes, burst_time, lines_with, listed_around, report_of,
  restart, rows_of, start_watch, with_folders,
}

// Watches a meeting in which, for each length of time, main and backup record these signals.
fn expect_report(parts: [(Duration, Signal?, Signal?)], expected: Report) {
  with_folders(() => {
    var room = Room.new()
    watcher = start_watch()
    for (length, main, backup) in parts { room.record(length, main, backup) }
    expect room.report(watcher) == expected
  })
}

test "a meeting with changes of file and a quiet spell raises no alarm" with scenarios {
  with_folders(() => {
    var room = Room.new()
    watcher = start_watch()
    room.record(10s, :speech, :speech)
    room.files[0] = "a/2.raw"
    room.record(15s, :room, :faintest)
    room.files[1] = "b/2.raw"
    room.record(5s, :speech, :speech)
    expect room.stop(watcher) == 0
    expect watcher.stdout() == """
      09:00:00  note   Watching. Press Ctrl-C when the meeting ends, and then stop the recorders.
      09:00:00  note   main is writing 1.raw.
      09:00:00  note   backup is writing 1.raw.
      09:00:10  note   main is writing 2.raw.
      09:00:25  note   backup is writing 2.raw.
      09:00:30  note   Waiting for the recorders' last writes. Press Ctrl-C to skip that.

      Meeting of 2027-03-01, from 09:00:00 to 09:00:30

      From         To           Length      Recorder  File   Starting at  Bytes     Remarks
      09:00:00.11  09:00:10.09  0:00:09.99  main      1.raw  0:00:00.02   60-40000
      09:00:10.09  09:00:30.11  0:00:20.02  main      2.raw  0:00:00.00   0-80076

      The whole meeting was captured.

      """
  })
}

test "each kind of dead input is reported once, even across a change of file" with scenarios {
  (signal, warning) = each(
    (Signal.zeros, "main has been flat since 09:00:05"),
    (Signal.stuck_value, "main has been flat since 09:00:05"),
    (Signal.room, "main has been silent since 09:00:05"),
    (Signal.hum, "main has had only a hum since 09:00:05"),
    (Signal.stuck_loop, "main has been repeating the same samples since 09:00:06"),
  )

  with_folders(() => {
    var room = Room.new()
    watcher = start_watch()
    room.record(5.5s, :speech, :speech)
    room.record(5s, signal, :speech)
    room.files[0] = "a/2.raw"
    room.record(6.5s, signal, :speech)
    expect lines_with("ALARM", watcher) is [alarm] and alarm.contains(warning)
    room.record(1s, :speech, :speech)
    expect lines_with("  ok  ", watcher).size == 1
    expect room.stop(watcher) == 0
    expect lines_with("  backup    1.raw", watcher).size == 1
  })
}

test "an input with only steady noise is reported once, at any level" with scenarios {
  pinks = [-61, -60, -58, -56, -52, -48, -40].map(level => Signal.pink(level))
  noise = each(pinks + [Signal.white(-60), Signal.white(-54)])
  expect_report([(10s, speaker, speaker), (55s, noise, speaker), (5s, speaker, speaker)], Report {
    alarms: [("main", 20)],
    oks: [("main", 65)],
    rows: [("backup", 70)],
  })
}

test "a recorder that's far from the speakers raises no alarm" with scenarios {
  expect_report([(60s, :talk(-46, -60), speaker)], Report { rows: [("main", 60)] })
}

test "two inputs that only write zeros are both reported, and capture nothing" with scenarios {
  with_folders(() => {
    var room = Room.new()
    watcher = start_watch("--for 40s")
    room.record(41s, :zeros, :zeros)
    expect room.report(watcher)
      == Report { alarms: [("backup", 10), ("main", 10)], rows: [("neither", 40)], exit_code: 1 }
  })
}

test "a stuck input is reported while the other has stalled, across changes of file"
    with scenarios {
  with_folders(() => {
    var room = Room.new()
    watcher = start_watch()
    room.record(10s, speaker, speaker)
    for second in 0..35 {
      room.files[0] = "a/stuck{second / 4}.raw"
      room.record(1s, :constant(13_107), none)
    }

    room.record(15s, speaker, speaker)
    expect room.report(watcher) == Report {
      alarms: [("backup", 13), ("backup", 48), ("main", 20)],
      oks: [("backup", 45), ("main", 45)],
      rows: [("backup", 10), ("neither", 45), ("main", 60)],
      exit_code: 1,
    }

    expect lines_with("main: input flat; backup: nothing recorded", watcher).size == 1
  })
}

test "a flat input is reported though the other is already known to be dead" with scenarios {
  expect_report(
    [
      (5s, speaker, speaker),
      (20s, :zeros, speaker),
      (25s, :zeros, :zeros),
      (10s, speaker, speaker),
    ],
    Report {
      alarms: [("backup", 35), ("main", 15)],
      oks: [("backup", 50), ("main", 50)],
      rows: [("backup", 25), ("neither", 50), ("main", 60)],
      exit_code: 1,
    },
  )
}

test "a quiet room whose samples hardly move is captured" with scenarios {
  expect_report(
    [(10s, speaker, speaker), (35s, :faintest, :white(-50)), (15s, speaker, speaker)],
    Report { rows: [("backup", 60)] },
  )
}

test "zeros on both within the limit are no fault" with scenarios {
  expect_report([(10s, speaker, speaker), (8s, :zeros, :zeros), (22s, speaker, speaker)], Report {
    rows: [("main", 40)],
  })
}

test "a soft speaker is taken from the recorder that heard them, with no alarm" with scenarios {
  soft = Signal.talk(-52, -66)
  expect_report([(10s, soft, soft), (35s, :white(-72), soft), (5s, soft, soft)], Report {
    rows: [("backup", 50)],
  })
}

test "a stretch that neither recorder captured is named" with scenarios {
  with_folders(() => {
    var room = Room.new()
    watcher = start_watch("--for 30s")
    room.record(10s, :speech, :speech)
    room.record(5s, none, :speech)
    room.record(5s, none, none)
    room.record(11s, :speech, :speech)
    expect watcher.wait_for_exit(1s) == 1
    expect lines_with("ALARM", watcher).map(line => copy line[17..]).sorted() == [
      "backup has written nothing since 09:00:15. Check the recorder and its disk.",
      "backup lost 5.0 s of sound before 09:00:20.",
      "main has written nothing since 09:00:10. Check the recorder and its disk.",
      "main lost 10.0 s of sound before 09:00:20.",
    ]
    expect lines_with("neither", watcher) is [row] and row.starts_with("09:00:15.09  09:00:20.09")
  })
}

test "a disk that hangs is reported, and the other recorder is still watched" with scenarios {
  with_folders(() => {
    var room = Room.new()
    watcher = start_watch()
    room.record(5s, :speech, :speech)
    set_disk_fault(:stalled("b"))
    room.record(13s, :stuck_loop, none)
    expect lines_with("ALARM", watcher) is [first, second]
      and first.contains("backup has written nothing")
      and second.contains("main has been repeating")
    watcher.signal(:term)
    expect watcher.wait_for_exit(10s) == 1
    set_disk_fault(:ok)
  })
}

test "setting the date, or pausing the watcher, raises no alarm" with scenarios {
  with_folders(() => {
    var room = Room.new()
    watcher = start_watch()
    room.record(5s, :speech, :speech)
    move_clock(each(1h, -1h))
    room.record(5s, :speech, :speech)
    watcher.signal(:stop)
    room.record(30s, :speech, :speech)
    watcher.signal(:cont)
    room.record(5s, :speech, :speech)
    expect room.stop(watcher) == 0
    expect lines_with("ALARM", watcher) == [] and lines_with("wasn't running", watcher).size == 1
  })
}

test "a mistake on the command line is refused at once" with scenarios {
  with_folders(() => {
    for (arguments, message) in [
      ("a c", "\"c\": no such file or folder"),
      ("a ./a", "need three different folders"),
      ("a m", "need three different folders"),
      ("a b --format s16le,48,1", "--format"),
      ("a b --silence 0s", "must be more than 0s"),
      ("a b --silence-level -20", "--silence-level is above --sound-level"),
    ] {
      expect run_command("watch --meeting m {arguments}")
          is CommandResult { exit_code: 2, stdout: "", stderr }
        and stderr.contains(message)
    }
  })
}

test "the list is saved, and the journal gives the same one" with scenarios {
  with_folders(() => {
    var room = Room.new()
    watcher = start_watch()
    room.record(5s, :speech, :zeros)
    room.record(4s, none, :stuck_loop)
    expect room.stop(watcher) == 1
    saved = read_file("m/list.txt") else ""
    expect saved.contains("backup: input stuck") and watcher.stdout().ends_with("\n\n{saved}")
    expect run_command("list m") == CommandResult { exit_code: 1, stdout: saved }
  })
}

test "a watcher that's cut off takes up the meeting where it left it" with scenarios {
  with_folders(() => {
    var room = Room.new()
    first = start_watch()
    room.record(8s, :speech, :speech)
    if each(true, false) { first.signal(:kill) } else { power_loss() }
    so_far = run_command("list m")
    expect so_far.exit_code == 0 and so_far.stderr.contains("the list may end early")

    room.record(10s, :speech, :speech)
    room.files = ["a/2.raw", "b/2.raw"]
    room.record(20s, :zeros, :speech)
    second = start_watch()
    room.record(5s, :speech, :speech)
    expect room.stop(second) == 0
    expect lines_with("ALARM", second) is [alarm]
      and alarm.contains("main has been flat since 09:00:18")
    expect lines_with("  backup    ", second).map(row => copy row.words().list()[4])
      == ["1.raw", "2.raw"]
    expect run_command("list m").stdout == read_file("m/list.txt")
  })
}

test "a meeting has one watcher, and one pair of recorders" with scenarios {
  with_folders(() => {
    var room = Room.new()
    watchers = [start_watch(), start_watch()]
    room.record(5s, :speech, :speech)
    [refused] = watchers.filter(watcher => watcher.exit_code() == 2) else panic("one gives way")
    expect refused.stderr() == "still-recording: another watcher is using m\n"
    expect room.stop(if refused == watchers[0] { watchers[1] } else { watchers[0] }) == 0
    expect run_command("watch b a --meeting m").stderr.contains("other folders or formats")
  })
}

test "warnings go on while the journal's disk fails, and the journal catches up" with scenarios {
  with_folders(() => {
    var room = Room.new()
    watcher = start_watch()
    room.record(5s, :speech, :speech)
    is_hung = each(true, false)
    if is_hung { set_disk_fault(:stalled("m")) } else { deny(["m/journal.jsonl"]) }
    room.record(12s, :speech, :zeros)
    expect lines_with("ALARM", watcher).size == 1
    expect lines_with("can't be saved", watcher).size == if is_hung { 0 } else { 1 }
    if is_hung { set_disk_fault(:ok) } else { deny([]) }
    expect room.stop(watcher) == 0
    expect run_command("list m") == CommandResult { stdout: read_file("m/list.txt") else "" }
  })
}

test "the list is printed even if nothing can be saved" with scenarios {
  with_folders(() => {
    var room = Room.new()
    watcher = start_watch()
    room.record(5s, :speech, :speech)
    deny(["m/journal.jsonl"])
    expect room.stop(watcher) == 2
    expect watcher.stdout().ends_with("The whole meeting was captured.\n")
  })
}

test "a watcher whose output is closed stops, and saves the list" with scenarios {
  with_folders(() => {
    var room = Room.new()
    watcher = start_watch()
    room.record(5s, :speech, :speech)
    watcher.close_output()
    room.record(13s, :speech, :zeros)
    expect watcher.exit_code() == 2
    expect run_command("list m") == CommandResult { stdout: read_file("m/list.txt") else "" }
  })
}

test "a recorder that renames each finished file is followed, with or without inotify"
    with scenarios {
  with_folders(() => {
    main_host().edit_disk(disk => { disk.max_watches = each(none, 0) })
    var room = Room.new()
    watcher = start_watch()
    for part in 2..=4 {
      room.record(5s, :speech, :speech)
      rename("a/1.raw", "a/part{part}.raw")
      room.files[1] = "b/{part}.raw"
    }

    expect room.stop(watcher) == 0
    expect lines_with("ALARM", watcher) == []
    expect lines_with("  main      ", watcher).map(row => copy row.words().list()[4]).first_items(3)
      == ["part2.raw", "part3.raw", "part4.raw"]
  })
}

test "files that aren't recordings are left out, and an overwritten one is reported"
    with scenarios {
  with_folders(() => {
    var room = Room.new()
    watcher = start_watch("--files '*.raw'")
    room.record(5s, :speech, :speech)
    for name in ["a/minutes.txt", "a/.copy.raw"] { write_file(name, "x".repeat(50_000)) }
    room.record(2s, :speech, :speech)
    write_file("a/1.raw", "")
    room.record(5s, :speech, :speech)
    expect room.stop(watcher) == 0
    expect lines_with("ALARM", watcher) is [alarm] and alarm.contains("main has overwritten 1.raw")
  })
}

test "a folder that can't be read is named once, and its sound is picked up later" with scenarios {
  with_folders(() => {
    var room = Room.new()
    watcher = start_watch()
    room.record(5s, :speech, none)
    deny(["a", "a/1.raw"])
    wait(3s)
    deny([])
    room.record(8s, :speech, none)
    expect lines_with("can't be read", watcher).size == 1
    expect room.stop(watcher) == 0
  })
}

test "the levels are the ones that were given" with scenarios {
  (options, alarms) = each(("", 1), ("--sound-level -5", 0), ("--silence-level -90", 0))
  with_folders(() => {
    var room = Room.new()
    watcher = start_watch("--silence 3s {options}")
    room.record(6s, :room, :hum)
    expect room.report(watcher).alarms.size == alarms
  })
}

test "the slack is the one that was given" with scenarios {
  (options, exit_code) = each(("", 1), ("--slack 2s", 0))
  with_folders(() => {
    var room = Room.new()
    watcher = start_watch("--for 12s {options}")
    room.record(5s, :speech, :speech)
    room.files = ["a/2.raw", "b/2.raw"]
    room.record(1.5s, none, none)
    room.record(10s, :speech, :speech)
    expect watcher.wait_for_exit(1s) == exit_code
    expect lines_with("ALARM", watcher).size == 2 * exit_code
  })
}

// The backup writes as many bytes as main does, which at its own rate is twice too many.
test "the backup is held to its own format" with scenarios {
  with_folders(() => {
    var room = Room.new()
    watcher = start_watch("--backup-format s16le,1000,1")
    room.record(8s, :speech, :speech)
    expect room.stop(watcher) == 0
    expect lines_with("ALARM", watcher) is [alarm]
      and alarm.contains("backup has written more sound")
  })
}

test "a file that can't be read is a stall, and its sound is picked up later" with scenarios {
  with_folders(() => {
    var room = Room.new()
    watcher = start_watch()
    room.record(5s, :speech, :speech)
    wait(400ms)
    append("a/1.raw", samples(:speech, room.now, room.now + 400ms))
    deny(["a/1.raw"])
    room.record(5s, none, :speech)
    expect lines_with("main's files can't be read", watcher).size == 1
    expect lines_with("ALARM", watcher) is [alarm] and alarm.contains("main has written nothing")
    deny([])
    room.record(1s, none, :speech)
    expect lines_with("main is writing again", watcher).size == 1
    expect room.stop(watcher) == 0
  })
}

test "a folder within a recorder's is left out, and the recordings stay as they were"
    with scenarios {
  with_folders(() => {
    var room = Room.new()
    watcher = start_watch()
    write_file("a/copies/1.raw", "x".repeat(50_000))
    room.record(5s, :speech, :speech)
    recorded = read_file_bytes("a/1.raw")

    // A second Ctrl-C skips the wait for the last writes.
    wait(300ms)
    for _ in 0..2 {
      watcher.signal(:int)
      wait(200ms)
    }

    expect watcher.exit_code() == 1 and lines_with("ALARM", watcher) == []
    expect read_file_bytes("a/1.raw") == recorded and read_file("a/old.raw") == "earlier"
  })
}

test "a watcher that sleeps through the end of the meeting still lists all of it" with scenarios {
  with_folders(() => {
    var room = Room.new()
    watcher = start_watch("--for 12s")
    room.record(5s, :speech, :speech)
    watcher.signal(:stop)
    room.record(30s, :speech, :speech)
    watcher.signal(:cont)
    expect watcher.wait_for_exit(30s) == 0
    expect report_of(watcher) == Report { rows: [("main", 12)] }
  })
}

test "sound that couldn't be read for a while is listed when it was recorded" with scenarios {
  with_folders(() => {
    var room = Room.new()
    watcher = start_watch("--for 25s")
    room.record(5s, :speech, none)
    set_readable("a/1.raw", false)
    room.record(5s, :speech, none)
    room.record(10s, none, none)
    set_readable("a/1.raw", true)
    expect watcher.wait_for_exit(30s) == 1
    expect report_of(watcher).rows == [("main", 10), ("neither", 25)]
  })
}

// The folder is missing, or it's an empty place for a disk that hasn't been mounted yet.
test "a disk that comes back after the watcher does is listed when it was recorded" with scenarios {
  has_mount_point = each(false, true)
  with_folders(() => {
    var room = Room.new()
    first = start_watch()
    room.record(5s, :speech, none)
    first.signal(:kill)
    room.record(5s, :speech, none)
    rename("a", "away")
    if has_mount_point { make_folder("a") }
    room.record(5s, none, none)
    second = start_watch("--for 10s")
    room.record(5s, none, none)
    rename("away", "a")
    expect second.wait_for_exit(1m) == 1
    expect report_of(second).rows == [("main", 10), ("neither", 25)]
  })
}

type Holdup = asleep | asleep_past_the_end | cut_off | slow_to_wake | locked_out
type Seconds = Int where 0 <= it <= 45

// Main records for a while that the watcher can't see, and is then switched off. The meeting ends
// as soon as the watcher is back.
test "however the watcher is held up, the list has all that was recorded, in its place" (
  holdup: Holdup,
  unseen: Seconds,
  off: Seconds,
) with scenarios {
  with_folders(() => {
    var room = Room.new()
    var watcher =
      start_watch(if holdup is :asleep_past_the_end { "--for {7 + unseen}s" } else { "" })
    room.record(5s, :speech, :speech)
    watcher.signal(if holdup is :cut_off { :kill } else { :stop })
    room.record(1s * unseen, :speech, none)
    if holdup is :locked_out {
      set_readable("a/1.raw", false)
      watcher.signal(:cont)
    }

    room.record(3s + 1s * off, none, none)
    set_readable("a/1.raw", true)
    if holdup is :slow_to_wake { set_disk_fault(:stalled("a")) }
    if holdup is :cut_off { watcher = start_watch() } else { watcher.signal(:cont) }
    wait(if holdup is :locked_out { 500ms } else { 50ms })
    if holdup is not :asleep_past_the_end { watcher.signal(:int) }
    wait(10s)
    set_disk_fault(:ok)
    expect watcher.wait_for_exit(1m) == 1
    expect report_of(watcher).rows is [.., (_, end), ("neither", _)] and end == 5 + unseen
    expect lines_with("neither", watcher).size == 1
  })
}

// Main writes each of its files all at once, with nothing lost between them.
fn expect_whole_files_captured(length: Duration, has_inotify: Bool) {
  with_folders(() => {
    if not has_inotify {
      main_host().edit_disk(disk => { disk.max_watches = 0 })
    }

    var room = Room.new()
    watcher = start_watch("--for 80s")
    for number in 0..100s / length { room.record_whole_file("a/{number}.raw", length) }
    expect watcher.wait_for_exit(1s) == 0 and lines_with("ALARM  main", watcher) == []
  })
}

test "without inotify, a new file that's found late isn't taken for lost time" with scenarios {
  expect_whole_files_captured(7.1s, has_inotify: false)
}

type Tenths = Int where 10 <= it <= 90

test "files that are each written at once cover the meeting, however they're found" (
  length: Tenths,
  has_inotify: Bool,
) with scenarios {
  expect_whole_files_captured(100ms * length, has_inotify)
}

test "a folder that's slow to list at the start loses nothing of the meeting" with scenarios {
  with_folders(() => {
    var room = Room.new()
    set_disk_fault(:stalled("a"))
    watcher = start_watch()
    room.record(3s, none, :speech)
    set_disk_fault(:ok)
    room.record(5s, none, :speech)
    expect room.stop(watcher) == 0
  })
}

test "a meeting is taken up again beside a disk that has hung" with scenarios {
  with_folders(() => {
    var room = Room.new()
    first = start_watch()
    room.record(5s, :speech, :speech)
    first.signal(:kill)
    set_disk_fault(:stalled("b"))
    second = start_watch()
    room.record(13s, :stuck_loop, none)
    expect lines_with("ALARM", second) is [stall, stuck]
      and stall.contains("backup has written nothing")
      and stuck.contains("main has been repeating")
    set_disk_fault(:ok)
  })
}

test "a file that loses its end in a power cut keeps the rest, and doesn't fill the outage"
    with scenarios {
  with_folders(() => {
    var room = Room.new()
    _ = start_watch()
    room.record(12s, :speech, none)
    power_loss()
    cut_to("a/1.raw", 9 * second_bytes + 1)
    room.record(15s, none, none)
    room.files[0] = "a/2.raw"
    second = start_watch("--for 5s")
    room.record(10s, :speech, none)
    expect second.wait_for_exit(30s) == 1
    expect lines_with("ALARM  main's 1.raw has been cut short", second).size == 1
    expect run_command("list m").stdout == read_file("m/list.txt")
    expect report_of(second).rows is [("main", 9), ("neither", _), ("neither", 27), ("main", 32)]
  })
}

test "a file that's begun again while the watcher is away has lost its earlier sound"
    with scenarios {
  with_folders(() => {
    var room = Room.new()
    first = start_watch()
    room.record(6s, :speech, none)
    first.signal(:kill)
    cut_to("a/1.raw", 0)
    room.record(12s, :speech, none)
    second = start_watch("--for 5s")
    room.record(10s, :speech, none)
    expect second.wait_for_exit(30s) == 1
    expect lines_with("main has overwritten 1.raw", second).size == 1
    expect report_of(second).rows is [("neither", _), .., ("main", 23)]
    expect lines_with("  main      1.raw", second) is [row] and row.contains("  0-")
  })
}

type MishapInWatch = Mishap
  where it is :loses(_) | :emptied | :removed | :copied_over | :trades_names

// This cuts up the files as they are at the end. Every burst has samples of its own.
test "whatever befalls a file, each burst that's left is listed at its time, and nothing else is" (
  mishap: MishapInWatch,
  is_watched: Bool,
  lengths: (Bursts, Bursts),
  is_file_used_again: Bool,
) with scenarios {
  with_folders(() => {
    var room = Room.new(), watcher = start_watch()
    began = room.now
    room.record(4s, :speech, none)
    room.files[0] = "a/2.raw"
    room.record(burst_time * lengths.0, :speech, none)
    room.record(2s, none, none)
    if not is_watched { watcher.signal(:kill) }
    befall("a/2.raw", mishap)
    room.record(4s, none, none)

    // Sound that's added to a whole file after a pause can't be placed without watching.
    is_whole = mishap is :copied_over | :trades_names
    if not is_file_used_again or is_whole { room.files[0] = "a/3.raw" }
    room.record(burst_time * lengths.1, :speech, none)
    if not is_watched { watcher = start_watch() }
    room.record(4s, :speech, none)
    watcher.signal(:int)
    expect watcher.wait_for_exit(30s) == 1

    var left = List<u8>()
    for name in ["1", "2", "3"] { left.append(read_file_bytes("a/{name}.raw") else []) }

    for number in 1..(room.now - began) / burst_time - 1 {
      start = began + burst_time * number
      recorded = samples(:speech, start, start + burst_time)
      listed = listed_around(start + burst_time / 2, watcher)
      expect (listed is not none) == left.contains(recorded)
      if listed is some(bytes) { expect recorded.contains(bytes) }
    }
  })
}

test "a header that's filled in when a file is closed is no overwriting" with scenarios {
  with_folders(() => {
    var room = Room.new()
    watcher = start_watch()
    room.record(5s, :speech, :speech)
    write_at("a/1.raw", 4, "size")
    room.files[0] = "a/2.raw"
    room.record(5s, :speech, :speech)
    expect room.stop(watcher) == 0 and lines_with("ALARM", watcher) == []
  })
}

test "two inputs that get stuck while the room is quiet are reported" with scenarios {
  stuck = Signal.repeat(Loop { frames: 1000, loud: 0, room_level: -66 })
  with_folders(() => {
    var room = Room.new()
    watcher = start_watch()
    room.record(10s, speaker, speaker)
    room.record(30s, stuck, stuck)
    room.record(5s, speaker, speaker)
    report = room.report(watcher)
    expect lines_with("has been repeating the same samples since 09:00:10", watcher).size == 2
    expect report.alarms.size == 2 and report.oks == [("backup", 40), ("main", 40)]
    expect report.rows is [.., (_, 11), ("neither", 40), ("main", 45)] and report.exit_code == 1
  })
}

test "the pauses in a loop aren't listed as captured" with scenarios {
  stuck = Signal.repeat(Loop { frames: 4000, loud: 2000, room_level: each(-66, none) })
  with_folders(() => {
    var room = Room.new()
    watcher = start_watch()
    room.record(10s, speaker, none)
    room.record(16s, stuck, none)
    room.record(4s, speaker, none)
    expect room.report(watcher).rows == [("main", 12), ("neither", 26), ("main", 30)]
  })
}

const talk = Signal.phrases(-26, 0)

// The backup may also have begun late, by less than the slack, which puts its sound that much
// early.
test "a pause for breath is no dropout, however the recorders' writes fall" with scenarios {
  (lag, first_sound) = each<(Duration, Signal?)>((130ms, talk), (370ms, talk), (450ms, none))
  with_folders(() => {
    var room = Room.new()
    watcher = start_watch("--for 3m")
    room.stagger(lag, first_sound)
    room.record(181s, talk, talk)
    expect report_of(watcher).alarms == [] and rows_of(watcher) == ["0-180 main 1.raw"]
  })
}

test "a dropout of three seconds is taken from the other recorder, with no alarm" with scenarios {
  expect_report([(20s, talk, talk), (3s, :white(-72), talk), (10s, talk, talk)], Report {
    rows: [("backup", 33)],
  })
}

test "a deleted file isn't listed beside a recorder that works" with scenarios {
  with_folders(() => {
    var room = Room.new()
    watcher = start_watch("--for 50s")
    room.stagger(130ms, talk)
    for number, length in [14s, 16s, 10s] {
      room.files[0] = "a/{number + 1}.raw"
      room.record(length, talk, talk)
    }

    remove_file("a/2.raw")
    room.record(6s, talk, talk)
    room.files[0] = "a/4.raw"
    room.record(5s, talk, talk)
    expect watcher.wait_for_exit(1s) == 0 and rows_of(watcher) == ["0-50 backup 1.raw"]
    expect watcher.stdout().ends_with("\nThe whole meeting was captured.\n")
  })
}

const soft_talk = Signal.phrases(-52, 0)

test "soft speech is listed over an input that has only noise or a hum" with scenarios {
  dull = each(Signal.pink(-56), Signal.white(-56), Signal.wandering(-56), Signal.mains(-40))
  has_outage = each(false, true)
  with_folders(() => {
    var room = Room.new()
    watcher = start_watch("--for 50s")
    room.record(10s, soft_talk, soft_talk)
    room.record(10s, dull, soft_talk)
    room.record(10s, dull, if has_outage { none } else { soft_talk })
    room.record(15s, dull, soft_talk)
    room.record(6s, soft_talk, soft_talk)
    expect watcher.wait_for_exit(1s) == 0
    expect lines_with(if has_outage { "ALARM  main" } else { "ALARM" }, watcher) == []
    expect rows_of(watcher)
      == if has_outage {
        ["0-20 backup 1.raw", "20-30 main 1.raw", "30-50 backup 1.raw"]
      } else {
        ["0-50 backup 1.raw"]
      }
  })
}

// Only main's second file has the time from 14 to 30. `meddle` is called before each second.
fn watch_with_one_copy(meddle: fn(Int)) -> HostProcess {
  var room = Room.new()
  watcher = start_watch("--for 50s")
  for second in 0..51 {
    meddle(second)
    room.files[0] = "a/{1 + [14, 30, 46].count(change => change <= second)}.raw"
    room.record(1s, talk, if 10 <= second < 35 { none } else { talk })
  }

  watcher
}

test "a meeting that needs a deleted file isn't called captured" with scenarios {
  with_folders(() => {
    watcher = watch_with_one_copy(second => {
      if second == 40 { remove_file("a/2.raw") }
    })

    expect watcher.wait_for_exit(1s) == 1
    expect rows_of(watcher).has("14-30 main 2.raw: the file has left its folder")
    saved = read_file("m/list.txt") else ""
    expect saved.ends_with(
      "\nMOVED OR DELETED: 0:00:16.00, in files that have left their folders.\n"
    )
    expect watcher.stdout().ends_with(saved)
    expect run_command("list m") == CommandResult { exit_code: 1, stdout: saved }
  })
}

test "a file that has come back counts as before" with scenarios {
  with_folders(() => {
    watcher = watch_with_one_copy(second => {
      if second == 35 { rename("a/2.raw", "away.raw") }
      if second == 42 { rename("away.raw", "a/2.raw") }
    })

    expect watcher.wait_for_exit(1s) == 0 and rows_of(watcher).has("14-30 main 2.raw")
    expect watcher.stdout().ends_with("\nThe whole meeting was captured.\n")
  })
}

type Leaving = removed | moved_out | moved_below | renamed | folder_moved | folder_emptied

// Main has recorded the start, and has been switched off. The backup has the rest. Something is
// done to main's file `lead` milliseconds before Ctrl-C.
test "the whole meeting is captured just if each file that's named is still in its folder"
    with scenarios {
  (leaving, lead, is_watched) = (each(Leaving.all), each(0, 50, 150, 1300), each(true, false))
  with_folders(() => {
    var room = Room.new(), watcher = start_watch()
    room.record(5s, talk, none)
    room.record(2s, talk, talk)
    room.record(6s, none, talk)
    if not is_watched { watcher.signal(:kill) }
    wait(400ms - 1ms * (lead % 400))
    match leaving {
      :removed => remove_file("a/1.raw")
      :moved_out => rename("a/1.raw", "1.raw")
      :moved_below => {
        make_folder("a/done")
        rename("a/1.raw", "a/done/1.raw")
      }
      :renamed => rename("a/1.raw", "a/first.raw")
      :folder_moved | :folder_emptied => rename("a", "away")
    }

    if leaving is :folder_emptied { make_folder("a") }
    if not is_watched { watcher = start_watch() }
    wait(1ms * (lead % 400) + if is_watched { 0s } else { 50ms })
    room.record(burst_time * (lead / 400), none, talk)
    watcher.signal(:int)
    room.record(1s, none, talk)
    is_there = leaving is :renamed
    expect watcher.wait_for_exit(30s) == if is_there { 0 } else { 1 }
    expect watcher.stdout().ends_with("The whole meeting was captured.\n") == is_there
    expect lines_with("NOT CAPTURED", watcher) == []
    expect run_command("list m") == CommandResult {
      exit_code: if is_there { 0 } else { 1 },
      stdout: read_file("m/list.txt") else "",
    }
  })
}

// Main is no longer waited for, and the backup's last write comes at once.
test "a file that's deleted just before Ctrl-C is known to have left" with scenarios {
  lag = 50ms * each(0..8)
  with_folders(() => {
    var room = Room.new()
    watcher = start_watch()
    room.stagger(lag, none)
    room.record(5s, talk, none)
    room.record(2s, talk, talk)
    room.record(30s, none, talk)
    wait(480ms)
    remove_file("a/1.raw")
    watcher.signal(:int)
    room.record(1s, none, talk)
    expect watcher.wait_for_exit(30s) == 1 and lines_with("MOVED OR DELETED", watcher).size == 1
  })
}

test "a hum on both recorders gets one note and a remark, even if one has stalled" with scenarios {
  hum = Signal.mains(-30)
  backup: Signal? = each(hum, none)
  with_folders(() => {
    var room = Room.new()
    watcher = start_watch("--for 100s")
    room.record(10s, talk, talk)
    room.record(80s, hum, backup)
    room.record(11s, talk, talk)
    expect watcher.wait_for_exit(1s) == 0
    expect lines_with("No clear voices since 09:00:10", watcher) is [note]
      and note.starts_with("09:01:10  note")
    expect report_of(watcher).alarms
      == if backup is none { [("backup", 13), ("backup", 73), ("backup", 93)] } else { [] }
    expect rows_of(watcher)
      == ["0-10 main 1.raw", "10-90 main 1.raw: no clear voices on either", "90-100 main 1.raw"]
  })
}

test "a copy of a recording gets a note, and fills no time" with scenarios {
  has_gap = each(true, false)
  with_folders(() => {
    var room = Room.new()
    watcher = start_watch("--for 55s")
    for second in 0..56 {
      if second == if has_gap { 38 } else { 20 } { append("a/copy.raw", bytes_of("a/1.raw")) }

      room.files[0] = "a/{1 + [10, 22].count(change => change <= second)}.raw"
      signal: Signal? = if has_gap and 25 <= second < 40 { none } else { talk }
      room.record(1s, signal, signal)
    }

    expect watcher.wait_for_exit(1s) == if has_gap { 1 } else { 0 }
    expect lines_with("copy.raw", watcher) is [note]
      and note.ends_with(
        "note   main's copy.raw is a copy of the earlier 1.raw, and isn't taken for new sound."
      )
    report = report_of(watcher)
    if has_gap {
      expect report.oks == [("backup", 40), ("main", 40)]
      expect rows_of(watcher).has("25-40 neither: main: nothing recorded; backup: nothing recorded")
    } else {
      expect report == Report { rows: [("main", 10), ("main", 22), ("main", 55)] }
    }

    expect run_command("list m").stdout == read_file("m/list.txt")
  })
}

test "files that are all zeros aren't copies of each other" with scenarios {
  with_folders(() => {
    var room = Room.new()
    watcher = start_watch("--for 50s")
    for second in 0..51 {
      room.files[0] = "a/{second / 5}.raw"
      room.record(1s, if 8 <= second < 38 { :zeros } else { talk }, talk)
    }

    expect watcher.wait_for_exit(1s) == 0 and lines_with("copy", watcher) == []
    expect report_of(watcher)
      == Report { alarms: [("main", 18)], oks: [("main", 38)], rows: [("backup", 50)] }
  })
}

// A restart just before the copy can change the alarms, which README.md gives as a limit.
type WatchingOfCopy = Watching where it is not :restarted_before

type FirstChunk = Int where 1 <= it <= 60_000
type Chunks = Int where 1 <= it <= 12

// Main's first file has 10 s of the meeting. From 18 s, it's copied a chunk at each half second.
data Copying {
  opening: Opening,
  watching: WatchingOfCopy,
  has_gap: Bool,
  first: FirstChunk,
  later: Chunks,
}

// Returns what the clerk is told of the recorders, and the list's rows.
fn meeting_with(copying: Copying, is_copied: Bool) -> (Report, List<Text>) {
  var outcome: (Report, List<Text>)? = none
  with_folders(() => {
    if copying.opening is :before_the_meeting { append("a/1.raw", samples(talk, 1m, 70s)) }

    var room = Room.new(), watcher = start_watch()
    room.record(1.5s, copying.opening.signal(talk), none)
    if copying.watching is :away { watcher.signal(:kill) }
    room.record(8.5s, talk, none)
    room.files[0] = "a/2.raw"
    room.record(2s, talk, none)
    meanwhile: Signal? = if copying.has_gap { none } else { talk }
    room.record(6s, meanwhile, none)
    original = bytes_of("a/1.raw")
    var copied = 0
    for chunk in 0..=12 {
      first = min(copying.first, original.size)
      to = first + (original.size - first) * min(chunk, copying.later) / copying.later
      if is_copied and to > copied { append("a/0.raw", original[copied..to]) }
      copied = to
      room.record(burst_time, meanwhile, none)
      if chunk == 4 and copying.watching is :restarted_midway { watcher = restart(watcher) }
      if chunk == 4 and copying.watching is :away { watcher = start_watch() }
    }

    room.files[0] = "a/3.raw"
    room.record(6s, talk, none)
    watcher.signal(:int)
    room.record(1s, talk, none)
    _ = watcher.wait_for_exit(1m)
    expect run_command("list m").stdout == read_file("m/list.txt")
    if copying.watching is not :restarted_midway {
      expect lines_with("0.raw", watcher).size == if is_copied { 1 } else { 0 }
    }

    outcome = (report_of(watcher), rows_of(watcher))
  })

  outcome else panic("the scene has run")
}

test "however a file is copied, the alarms and the list are as they'd be without the copy" (
  copying: Copying,
) with scenarios {
  expect meeting_with(copying, is_copied: true) == meeting_with(copying, is_copied: false)
}

test "a copy that begins with a loop isn't taken for more of that loop" with scenarios {
  copying = Copying { opening: :stuck, watching: :away, has_gap: false, first: 1, later: 1 }

  expect meeting_with(copying, is_copied: true) == meeting_with(copying, is_copied: false)
}

type FileBursts = Int where 1 <= it <= 12

type LoopFrames = Int
  where it == 1 or it == 40 or it == 500 or it == 2000 or it == 3000 or it == 4000

// Each loop fits a whole number of times in some few files, so those are equal. A loop of one frame
// is flat. The input gets stuck in the same way twice, each time as a file begins.
test "no file of a stuck input is taken for a copy, and the recorder doesn't stall" (
  bursts: FileBursts,
  frames: LoopFrames,
) with scenarios {
  stuck = Signal.repeat(Loop { frames, loud: frames, room_level: none })
  with_folders(() => {
    var room = Room.new()
    watcher = start_watch()
    for number in 0..96 {
      room.files[0] = "a/{number / 24}-{number % 24 / bursts}.raw"
      room.record(burst_time, if number / 24 % 2 == 1 { stuck } else { talk }, talk)
    }

    expect room.stop(watcher) == 0 and lines_with("copy", watcher) == []
    expect lines_with("ALARM", watcher)
      .all(line => line.contains("flat") or line.contains("repeating"))
  })
}

// Main alone records 10 s in 1.raw, of which the start is zeros, and 2 s in 2.raw. Then `next`
// plays.
fn after_two_files(zeros: Duration, next: fn(edit Room, HostProcess)) {
  with_folders(() => {
    var room = Room.new()
    watcher = start_watch("--for 30s")
    room.record(zeros, :zeros, none)
    room.record(10s - zeros, talk, none)
    room.files[0] = "a/2.raw"
    room.record(2s, talk, none)
    next(edit room, watcher)
  })
}

test "a copy that's too slow to show itself in time still fills none of a gap" with scenarios {
  after_two_files(6s, (edit room, watcher) => {
    room.record(5s, none, none)
    for chunk in bytes_of("a/1.raw").chunks(burst_bytes) {
      append("a/copy.raw", chunk)
      room.record(burst_time, none, none)
    }

    expect watcher.wait_for_exit(1m) == 1 and lines_with("copy.raw", watcher).size == 2
    expect rows_of(watcher).filter(row => not row.contains("neither"))
      == ["0-10 main 1.raw", "10-12 main 2.raw"]
    expect lines_with("main: only a copy of another file", watcher).size == 1
  })
}

test "a file that only begins as another does is listed in full" with scenarios {
  after_two_files(0s, (edit room, watcher) => {
    for chunk in bytes_of("a/1.raw").chunks(burst_bytes).list().first_items(2) {
      room.record(burst_time, none, none)
      append("a/3.raw", chunk)
    }

    room.files[0] = "a/3.raw"
    room.record(18s, talk, none)
    expect watcher.wait_for_exit(1m) == 0 and lines_with("ALARM  main", watcher) == []
    expect rows_of(watcher) == ["0-10 main 1.raw", "10-12 main 2.raw", "12-30 main 3.raw"]
  })
}

type Sequel = added_to | begun_again | removed | made_again | put_in_place

test "what the recorder or the clerk later does with a copy loses nothing" with scenarios {
  sequel = each(Sequel.all)
  after_two_files(0s, (edit room, watcher) => {
    original = bytes_of("a/1.raw")
    append("a/3.raw", original)
    room.record(2s, talk, none)
    match sequel {
      :added_to => {}
      :begun_again => cut_to("a/3.raw", 0)
      :removed => remove_file("a/3.raw")
      :made_again => cut_to("a/3.raw", 10_000)
      :put_in_place => rename("a/3.raw", "a/1.raw")
    }

    room.record(1s, talk, none)
    if sequel is :made_again { append("a/3.raw", original[10_000..]) }
    room.files[0] = if sequel is :made_again { "a/4.raw" } else { "a/3.raw" }
    room.record(16s, talk, none)
    expect watcher.wait_for_exit(1m) == 0 and lines_with("ALARM  main", watcher) == []
    expect rows_of(watcher)
      == ["0-10 main 1.raw", "10-15 main 2.raw", "15-30 main {room.files[0][2..]}"]
    start = room.now - 10s
    expect listed_around(start + burst_time / 2, watcher) is some(bytes)
      and samples(talk, start, start + burst_time).contains(bytes)
  })
}

// It comes from another disk, so it has a new inode and arrives a chunk at a time.
test "a file that's copied back is no new sound, and counts again once it has its name"
    with scenarios {
  (name, chunk_size) = (each("1.raw", "restored.raw"), each(100, 3000, 12_000, 40_000))
  after_two_files(0s, (edit room, watcher) => {
    original = bytes_of("a/1.raw")
    rename("a/1.raw", "away.raw")
    room.record(2s, talk, none)
    for chunk in [original[..chunk_size]] + original[chunk_size..].chunks(2 * second_bytes).list() {
      append("a/{name}", chunk)
      room.record(burst_time, talk, none)
    }

    room.record(17s, talk, none)
    is_back = name == "1.raw"
    expect watcher.wait_for_exit(1m) == if is_back { 0 } else { 1 }
    expect lines_with("ALARM  main", watcher) == []
    expect rows_of(watcher) == [
      if is_back { "0-10 main 1.raw" } else { "0-10 main 1.raw: the file has left its folder" },
      "10-30 main 2.raw",
    ]
  })
}

test "a file that comes back short has been cut short, once it has stopped growing" with scenarios {
  after_two_files(0s, (edit room, watcher) => {
    original = bytes_of("a/1.raw")
    rename("a/1.raw", "away.raw")
    room.record(2s, talk, none)
    append("a/1.raw", original[..6 * second_bytes])
    room.record(17s, talk, none)
    expect watcher.wait_for_exit(1m) == 1
    expect lines_with("ALARM  main", watcher) is [alarm]
      and alarm.contains("1.raw has been cut short")
    expect report_of(watcher).rows == [("main", 6), ("neither", 10), ("main", 30)]
  })
}
