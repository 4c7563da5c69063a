// Has recorders stop or write late, and disks stop answering, and runs the real main.
import server/scenarios { main_host, set_disk_fault, wait }
import ./disk_helpers { append, deny, set_readable }
import ./signals { samples }
import ./watch_helpers { Room, lines_with, report_of, start_watch, with_folders }

test "a stretch that neither recorder captured is named" with scenarios {
  with_folders(() => {
    var room = Room.new()
    watcher = start_watch("--for 30s")
    room.record(10s, :speech, :speech)
    room.record(5s, none, :speech)
    room.record(5s, none, none)
    room.record(11s, :speech, :speech)
    expect watcher.wait_for_exit(1s) == 1
    expect lines_with("ALARM", watcher).map(line => copy line[17..]).sorted() == [
      "backup has written nothing since 09:00:15. Check the recorder and its disk.",
      "backup lost 5.0 s of sound before 09:00:20.",
      "main has written nothing since 09:00:10. Check the recorder and its disk.",
      "main lost 10.0 s of sound before 09:00:20.",
    ]
    expect lines_with("neither", watcher) is [row] and row.starts_with("09:00:15.09  09:00:20.09")
  })
}

test "a disk that hangs is reported, and the other recorder is still watched" with scenarios {
  with_folders(() => {
    var room = Room.new()
    watcher = start_watch()
    room.record(5s, :speech, :speech)
    set_disk_fault(:stalled("b"))
    room.record(13s, :stuck_loop, none)
    expect lines_with("ALARM", watcher) is [first, second]
      and first.contains("backup has written nothing")
      and second.contains("main has been repeating")
    watcher.signal(:term)
    expect watcher.wait_for_exit(10s) == 1
    set_disk_fault(:ok)
  })
}

test "a folder that can't be read is named once, and its sound is picked up later" with scenarios {
  with_folders(() => {
    var room = Room.new()
    watcher = start_watch()
    room.record(5s, :speech, none)
    deny(["a", "a/1.raw"])
    wait(3s)
    deny([])
    room.record(8s, :speech, none)
    expect lines_with("can't be read", watcher).size == 1
    expect room.stop(watcher) == 0
  })
}

test "a file that can't be read is a stall, and its sound is picked up later" with scenarios {
  with_folders(() => {
    var room = Room.new()
    watcher = start_watch()
    room.record(5s, :speech, :speech)
    wait(400ms)
    append("a/1.raw", samples(:speech, room.now, room.now + 400ms))
    deny(["a/1.raw"])
    room.record(5s, none, :speech)
    expect lines_with("main's files can't be read", watcher).size == 1
    expect lines_with("ALARM", watcher) is [alarm] and alarm.contains("main has written nothing")
    deny([])
    room.record(1s, none, :speech)
    expect lines_with("main is writing again", watcher).size == 1
    expect room.stop(watcher) == 0
  })
}

test "sound that couldn't be read for a while is listed when it was recorded" with scenarios {
  with_folders(() => {
    var room = Room.new()
    watcher = start_watch("--for 25s")
    room.record(5s, :speech, none)
    set_readable("a/1.raw", false)
    room.record(5s, :speech, none)
    room.record(10s, none, none)
    set_readable("a/1.raw", true)
    expect watcher.wait_for_exit(30s) == 1
    expect report_of(watcher).rows == [("main", 10), ("neither", 25)]
  })
}

test "a folder that's slow to list at the start loses nothing of the meeting" with scenarios {
  with_folders(() => {
    var room = Room.new()
    set_disk_fault(:stalled("a"))
    watcher = start_watch()
    room.record(3s, none, :speech)
    set_disk_fault(:ok)
    room.record(5s, none, :speech)
    expect room.stop(watcher) == 0
  })
}

// Main writes each of its files all at once, with nothing lost between them.
fn expect_whole_files_captured(length: Duration, has_inotify: Bool) {
  with_folders(() => {
    if not has_inotify {
      main_host().edit_disk(disk => { disk.max_watches = 0 })
    }

    var room = Room.new()
    watcher = start_watch("--for 80s")
    for number in 0..100s / length { room.record_whole_file("a/{number}.raw", length) }
    expect watcher.wait_for_exit(1s) == 0 and lines_with("ALARM  main", watcher) == []
  })
}

test "without inotify, a new file that's found late isn't taken for lost time" with scenarios {
  expect_whole_files_captured(7.1s, has_inotify: false)
}

type Tenths = Int where 10 <= it <= 90

test "files that are each written at once cover the meeting, however they're found" (
  length: Tenths,
  has_inotify: Bool,
) with scenarios {
  expect_whole_files_captured(100ms * length, has_inotify)
}
