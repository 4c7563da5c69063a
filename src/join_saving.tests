// Has joins refused, interrupted or failed by the disk, and looks at the files that they leave.
import file_details
import unix
import server/scenarios {
  CommandResult, main_host, read_file_bytes, remove_file, run_command, set_disk_fault,
  start_command, wait, write_file,
}
import ./disk_helpers { bytes_of, rename }
import ./join_helpers { Sitting, all_files, expect_refusal, run_join, sit }
import ./watch_helpers { Room, start_watch, with_folders }

// Joins a meeting, and then removes a file so that the next join would differ.
fn join_once() -> Map<Text, List<u8>> {
  _ = sit()
  expect run_join().exit_code == 0
  remove_file("a/2.raw")
  all_files()
}

test "a join that's refused changes nothing" with scenarios {
  with_folders(() => {
    before = join_once()
    expect_refusal(run_join("--omit 09:00:20"), "must be like 19:40:00-20:15:00")
    expect_refusal(run_join("--omit 09:00:30-09:00:20"), "doesn't end after it begins")
    expect_refusal(run_join("--omit 21:00:10-21:00:20"), "is outside the meeting")
    expect_refusal(run_join("--omit 08:59:00-09:01:50"), "no recorded sound is left")
    expect_refusal(run_command("join b a --meeting m"), "no recorded sound is left")
    expect_refusal(run_command("join a b --meeting n"), "has no meeting's journal")
    expect all_files() == before and not main_host().edit_disk(disk => disk.is_folder("n"))
  })
}

test "a meeting that's being watched again isn't joined" with scenarios {
  with_folders(() => {
    before = join_once()
    _ = start_watch()
    wait(1s)
    expect_refusal(run_join(), "a watcher or another join is using m")
    for path in ["m/meeting.wav", "m/meeting.txt"] {
      expect read_file_bytes(path) == before.get(path)
    }
  })
}

// The recording has 200,044 bytes, so with that many there's no room for the index.
test "a disk that fills leaves both files as they were" with scenarios {
  with_folders(() => {
    before = join_once()
    room = each(0, 100_000, 200_100)
    main_host().edit_disk(disk => { disk.free_bytes = room })
    expect run_join() is CommandResult { exit_code: 2, stdout: "", .. }
    expect all_files() == before
  })
}

test "a join whose index can't be printed replaces nothing" with scenarios {
  with_folders(() => {
    before = join_once()
    joiner = start_command("join a b --meeting m")
    joiner.close_output()
    expect joiner.wait_for_exit(10s) is some(code) and code > 1
    expect all_files() == before
  })
}

test "a join that's interrupted leaves nothing behind, or the next one clears up" with scenarios {
  with_folders(() => {
    before = join_once()
    set_disk_fault(:slow(100ms))
    joiner = start_command("join a b --meeting m")
    expect scenarios.becomes_true(1m, () => read_file_bytes("m/.meeting.wav.draft") is not none)
    signal = each<unix.SignalKind>(:int, :term, :hup, :kill)
    joiner.signal(signal)
    expect joiner.wait_for_exit(1m) is some(code) and code > 1
    expect before.all((path, bytes) => read_file_bytes(path) == bytes)
    set_disk_fault(:ok)
    if signal is :kill { expect run_join().exit_code == 0 }
    expect all_files().size == before.size
  })
}

test "whichever change to the disk fails, both files are replaced or neither is" with scenarios {
  with_folders(() => {
    before = join_once()
    var codes = Set<Int>()
    for passing in 0..25 {
      for path in ["m/meeting.wav", "m/meeting.txt"] {
        write_file(path, before.get(path) else panic("{path}"))
      }

      main_host().edit_disk(disk => { disk.failing_changes = [passing] })
      code = run_join().exit_code
      main_host().edit_disk(disk => disk.failing_changes.clear())
      _ = codes.add(code)
      for path in ["m/meeting.wav", "m/meeting.txt"] {
        expect (read_file_bytes(path) == before.get(path)) == (code == 2)
      }
    }

    expect codes == Set.of([0, 2])
  })
}

test "whatever fails, meeting.wav is the earlier recording or a whole new one" with scenarios {
  with_folders(() => {
    var room = Room.new()
    sitting = Sitting.from(room.now)
    watcher = start_watch("--for 2s")
    room.record(5s, :speech, :speech)
    expect watcher.wait_for_exit(10s) == 0 and run_join().exit_code == 0
    (earlier, new) = ("an earlier recording".bytes, bytes_of("m/meeting.wav"))
    write_file("m/meeting.wav", earlier)
    result = simulate(() => run_join())
    now = bytes_of("m/meeting.wav")
    if result.exit_code == 2 or now == earlier {
      expect result.exit_code >= 2 and now == earlier
    } else if result.stderr.contains("main's") {
      // What couldn't be read is taken from backup.
      expect now.size == new.size and sitting.runs().all(run => run.source != "zeros")
    } else {
      expect now == new
    }

    expect run_join().exit_code == 0 and bytes_of("m/meeting.wav") == new
  })
}

test "a disk that can't swap files has them replaced all the same" with scenarios {
  with_folders(() => {
    before = join_once()
    main_host().edit_disk(disk => { disk.supports_swaps = false })
    expect run_join().exit_code == 0 and all_files().size == before.size
    for path in ["m/meeting.wav", "m/meeting.txt"] {
      expect read_file_bytes(path) != before.get(path)
    }
  })
}

test "two joins at once make one whole recording" with scenarios {
  with_folders(() => {
    sitting = sit()
    set_disk_fault(:slow(10ms))
    joiners = [start_command("join a b --meeting m"), start_command("join a b --meeting m")]
    expect joiners.filter_map(joiner => joiner.wait_for_exit(1m)).sorted() == [0, 2]
    expect sitting.contents() == "main 0-50"
  })
}

test "a recorder's file isn't changed, even if meeting.wav is it or a link to it" with scenarios {
  with_folders(() => {
    _ = sit()
    own = bytes_of("a/2.raw")
    for n in 1..=4 { rename("a/{n}.raw", "m/{n}.raw") }
    main_host().run_function(() => {
      file_details.make_symlink("2.raw", "m/meeting.wav") catch e { panic("{e}") }
    })

    expect_refusal(run_command("join m b --meeting m"), "access is denied")
    rename("m/meeting.wav", "link")
    expect run_command("join m b --meeting m").exit_code == 0 and bytes_of("m/2.raw") == own
    rename("m/2.raw", "m/meeting.wav")
    expect_refusal(run_command("join m b --meeting m"), "so rename it")
    expect bytes_of("m/meeting.wav") == own
  })
}
