// Tries the watch's options and what it prints and saves, by running the real main on a simulated
// machine. Its other subjects have files of their own.
import server/scenarios {
  CommandResult, read_file, read_file_bytes, run_command, set_disk_fault, wait, write_file,
}
import ./disk_helpers { deny }
import ./watch_helpers { Room, Watching, lines_with, start_watch, with_folders }

test "a meeting with changes of file and a quiet spell raises no alarm" with scenarios {
  with_folders(() => {
    var room = Room.new()
    watcher = start_watch()
    room.record(10s, :speech, :speech)
    room.files[0] = "a/2.raw"
    room.record(15s, :room, :faintest)
    room.files[1] = "b/2.raw"
    room.record(5s, :speech, :speech)
    expect room.stop(watcher) == 0
    expect watcher.stdout() == """
      09:00:00  note   Watching. Press Ctrl-C when the meeting ends, and then stop the recorders.
      09:00:00  note   main is writing 1.raw.
      09:00:00  note   backup is writing 1.raw.
      09:00:10  note   main is writing 2.raw.
      09:00:25  note   backup is writing 2.raw.
      09:00:30  note   Waiting for the recorders' last writes. Press Ctrl-C to skip that.

      Meeting of 2027-03-01, from 09:00:00 to 09:00:30

      From         To           Length      Recorder  File   Starting at  Bytes     Remarks
      09:00:00.11  09:00:10.09  0:00:09.99  main      1.raw  0:00:00.02   60-40000
      09:00:10.09  09:00:30.11  0:00:20.02  main      2.raw  0:00:00.00   0-80076

      The whole meeting was captured.

      """
  })
}

test "a mistake on the command line is refused at once" with scenarios {
  with_folders(() => {
    for (arguments, message) in [
      ("a c", "\"c\": no such file or folder"),
      ("a ./a", "need three different folders"),
      ("a m", "need three different folders"),
      ("a b --format s16le,48,1", "--format"),
      ("a b --silence 0s", "must be more than 0s"),
      ("a b --silence-level -20", "--silence-level is above --sound-level"),
    ] {
      expect run_command("watch --meeting m {arguments}")
          is CommandResult { exit_code: 2, stdout: "", stderr }
        and stderr.contains(message)
    }
  })
}

test "the list is saved, and the journal gives the same one" with scenarios {
  with_folders(() => {
    var room = Room.new()
    watcher = start_watch()
    room.record(5s, :speech, :zeros)
    room.record(4s, none, :stuck_loop)
    expect room.stop(watcher) == 1
    saved = read_file("m/list.txt") else ""
    expect saved.contains("backup: input stuck") and watcher.stdout().ends_with("\n\n{saved}")
    expect run_command("list m") == CommandResult { exit_code: 1, stdout: saved }
  })
}

test "a meeting has one watcher, and one pair of recorders" with scenarios {
  with_folders(() => {
    var room = Room.new()
    watchers = [start_watch(), start_watch()]
    room.record(5s, :speech, :speech)
    [refused] = watchers.filter(watcher => watcher.exit_code() == 2) else panic("one gives way")
    expect refused.stderr() == "still-recording: another watcher is using m\n"
    expect room.stop(if refused == watchers[0] { watchers[1] } else { watchers[0] }) == 0
    expect run_command("watch b a --meeting m").stderr.contains("other folders or formats")
  })
}

test "warnings go on while the journal's disk fails, and the journal catches up" with scenarios {
  with_folders(() => {
    var room = Room.new()
    watcher = start_watch()
    room.record(5s, :speech, :speech)
    is_hung = each(true, false)
    if is_hung { set_disk_fault(:stalled("m")) } else { deny(["m/journal.jsonl"]) }
    room.record(12s, :speech, :zeros)
    expect lines_with("ALARM", watcher).size == 1
    expect lines_with("can't be saved", watcher).size == if is_hung { 0 } else { 1 }
    if is_hung { set_disk_fault(:ok) } else { deny([]) }
    expect room.stop(watcher) == 0
    expect run_command("list m") == CommandResult { stdout: read_file("m/list.txt") else "" }
  })
}

test "the list is printed even if nothing can be saved" with scenarios {
  with_folders(() => {
    var room = Room.new()
    watcher = start_watch()
    room.record(5s, :speech, :speech)
    deny(["m/journal.jsonl"])
    expect room.stop(watcher) == 2
    expect watcher.stdout().ends_with("The whole meeting was captured.\n")
  })
}

test "a watcher whose output is closed stops, and saves the list" with scenarios {
  with_folders(() => {
    var room = Room.new()
    watcher = start_watch()
    room.record(5s, :speech, :speech)
    watcher.close_output()
    room.record(13s, :speech, :zeros)
    expect watcher.exit_code() == 2
    expect run_command("list m") == CommandResult { stdout: read_file("m/list.txt") else "" }
  })
}

test "files that aren't recordings are left out, and an overwritten one is reported"
    with scenarios {
  with_folders(() => {
    var room = Room.new()
    watcher = start_watch("--files '*.raw'")
    room.record(5s, :speech, :speech)
    for name in ["a/minutes.txt", "a/.copy.raw"] { write_file(name, "x".repeat(50_000)) }
    room.record(2s, :speech, :speech)
    write_file("a/1.raw", "")
    room.record(5s, :speech, :speech)
    expect room.stop(watcher) == 0
    expect lines_with("ALARM", watcher) is [alarm] and alarm.contains("main has overwritten 1.raw")
  })
}

test "the levels are the ones that were given" with scenarios {
  (options, alarms) = each(("", 1), ("--sound-level -5", 0), ("--silence-level -90", 0))
  with_folders(() => {
    var room = Room.new()
    watcher = start_watch("--silence 3s {options}")
    room.record(6s, :room, :hum)
    expect room.report(watcher).alarms.size == alarms
  })
}

test "the slack is the one that was given" with scenarios {
  (options, exit_code) = each(("", 1), ("--slack 2s", 0))
  with_folders(() => {
    var room = Room.new()
    watcher = start_watch("--for 12s {options}")
    room.record(5s, :speech, :speech)
    room.files = ["a/2.raw", "b/2.raw"]
    room.record(1.5s, none, none)
    room.record(10s, :speech, :speech)
    expect watcher.wait_for_exit(1s) == exit_code
    expect lines_with("ALARM", watcher).size == 2 * exit_code
  })
}

// The backup writes as many bytes as main does, which at its own rate is twice too many.
test "the backup is held to its own format" with scenarios {
  with_folders(() => {
    var room = Room.new()
    watcher = start_watch("--backup-format s16le,1000,1")
    room.record(8s, :speech, :speech)
    expect room.stop(watcher) == 0
    expect lines_with("ALARM", watcher) is [alarm]
      and alarm.contains("backup has written more sound")
  })
}

test "a folder within a recorder's is left out, and the recordings stay as they were"
    with scenarios {
  with_folders(() => {
    var room = Room.new()
    watcher = start_watch()
    write_file("a/copies/1.raw", "x".repeat(50_000))
    room.record(5s, :speech, :speech)
    recorded = read_file_bytes("a/1.raw")

    // A second Ctrl-C skips the wait for the last writes.
    wait(300ms)
    for _ in 0..2 {
      watcher.signal(:int)
      wait(200ms)
    }

    expect watcher.exit_code() == 1 and lines_with("ALARM", watcher) == []
    expect read_file_bytes("a/1.raw") == recorded and read_file("a/old.raw") == "earlier"
  })
}
