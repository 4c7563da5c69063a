// Renames, moves and deletes files during a meeting, and runs the real main.
import server/scenarios {
  CommandResult, HostProcess, main_host, read_file, remove_file, run_command, wait,
}
import ./disk_helpers { make_folder, rename }
import ./signals { talk }
import ./watch_helpers { Room, burst_time, lines_with, rows_of, start_watch, with_folders }

test "a recorder that renames each finished file is followed, with or without inotify"
    with scenarios {
  with_folders(() => {
    main_host().edit_disk(disk => { disk.max_watches = each(none, 0) })
    var room = Room.new()
    watcher = start_watch()
    for part in 2..=4 {
      room.record(5s, :speech, :speech)
      rename("a/1.raw", "a/part{part}.raw")
      room.files[1] = "b/{part}.raw"
    }

    expect room.stop(watcher) == 0
    expect lines_with("ALARM", watcher) == []
    expect lines_with("  main      ", watcher).map(row => copy row.words().list()[4]).first_items(3)
      == ["part2.raw", "part3.raw", "part4.raw"]
  })
}

test "a deleted file isn't listed beside a recorder that works" with scenarios {
  with_folders(() => {
    var room = Room.new()
    watcher = start_watch("--for 50s")
    room.stagger(130ms, talk)
    for number, length in [14s, 16s, 10s] {
      room.files[0] = "a/{number + 1}.raw"
      room.record(length, talk, talk)
    }

    remove_file("a/2.raw")
    room.record(6s, talk, talk)
    room.files[0] = "a/4.raw"
    room.record(5s, talk, talk)
    expect watcher.wait_for_exit(1s) == 0 and rows_of(watcher) == ["0-50 backup 1.raw"]
    expect watcher.stdout().ends_with("\nThe whole meeting was captured.\n")
  })
}

// Only main's second file has the time from 14 to 30. `meddle` is called before each second.
fn watch_with_one_copy(meddle: fn(Int)) -> HostProcess {
  var room = Room.new()
  watcher = start_watch("--for 50s")
  for second in 0..51 {
    meddle(second)
    room.files[0] = "a/{1 + [14, 30, 46].count(change => change <= second)}.raw"
    room.record(1s, talk, if 10 <= second < 35 { none } else { talk })
  }

  watcher
}

test "a meeting that needs a deleted file isn't called captured" with scenarios {
  with_folders(() => {
    watcher = watch_with_one_copy(second => {
      if second == 40 { remove_file("a/2.raw") }
    })

    expect watcher.wait_for_exit(1s) == 1
    expect rows_of(watcher).has("14-30 main 2.raw: the file has left its folder")
    saved = read_file("m/list.txt") else ""
    expect saved.ends_with(
      "\nMOVED OR DELETED: 0:00:16.00, in files that have left their folders.\n"
    )
    expect watcher.stdout().ends_with(saved)
    expect run_command("list m") == CommandResult { exit_code: 1, stdout: saved }
  })
}

test "a file that has come back counts as before" with scenarios {
  with_folders(() => {
    watcher = watch_with_one_copy(second => {
      if second == 35 { rename("a/2.raw", "away.raw") }
      if second == 42 { rename("away.raw", "a/2.raw") }
    })

    expect watcher.wait_for_exit(1s) == 0 and rows_of(watcher).has("14-30 main 2.raw")
    expect watcher.stdout().ends_with("\nThe whole meeting was captured.\n")
  })
}

type Leaving = removed | moved_out | moved_below | renamed | folder_moved | folder_emptied

// Main has recorded the start, and has been switched off. The backup has the rest. Something is
// done to main's file `lead` milliseconds before Ctrl-C.
test "the whole meeting is captured just if each file that's named is still in its folder"
    with scenarios {
  (leaving, lead, is_watched) = (each(Leaving.all), each(0, 50, 150, 1300), each(true, false))
  with_folders(() => {
    var room = Room.new(), watcher = start_watch()
    room.record(5s, talk, none)
    room.record(2s, talk, talk)
    room.record(6s, none, talk)
    if not is_watched { watcher.signal(:kill) }
    wait(400ms - 1ms * (lead % 400))
    match leaving {
      :removed => remove_file("a/1.raw")
      :moved_out => rename("a/1.raw", "1.raw")
      :moved_below => {
        make_folder("a/done")
        rename("a/1.raw", "a/done/1.raw")
      }
      :renamed => rename("a/1.raw", "a/first.raw")
      :folder_moved | :folder_emptied => rename("a", "away")
    }

    if leaving is :folder_emptied { make_folder("a") }
    if not is_watched { watcher = start_watch() }
    wait(1ms * (lead % 400) + if is_watched { 0s } else { 50ms })
    room.record(burst_time * (lead / 400), none, talk)
    watcher.signal(:int)
    room.record(1s, none, talk)
    is_there = leaving is :renamed
    expect watcher.wait_for_exit(30s) == if is_there { 0 } else { 1 }
    expect watcher.stdout().ends_with("The whole meeting was captured.\n") == is_there
    expect lines_with("NOT CAPTURED", watcher) == []
    expect run_command("list m") == CommandResult {
      exit_code: if is_there { 0 } else { 1 },
      stdout: read_file("m/list.txt") else "",
    }
  })
}

// Main is no longer waited for, and the backup's last write comes at once.
test "a file that's deleted just before Ctrl-C is known to have left" with scenarios {
  lag = 50ms * each(0..8)
  with_folders(() => {
    var room = Room.new()
    watcher = start_watch()
    room.stagger(lag, none)
    room.record(5s, talk, none)
    room.record(2s, talk, talk)
    room.record(30s, none, talk)
    wait(480ms)
    remove_file("a/1.raw")
    watcher.signal(:int)
    room.record(1s, none, talk)
    expect watcher.wait_for_exit(30s) == 1 and lines_with("MOVED OR DELETED", watcher).size == 1
  })
}
