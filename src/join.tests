// These tests watch a meeting and then join it, by running the real main on a simulated machine.
import server/scenarios {
  CommandResult, main_host, read_file, read_file_bytes, remove_file, run_command, write_file,
}
import ./main
import ./scenes { Room, bytes_of, start_watch }
import ./signals { samples }
import ./sittings { Sitting, Spell, index_parts, joined, run_join, sit, sit_with }

fn with_folders(scene: fn()) {
  scenarios.run(main.main, autostart: false, files: scenes.earlier_files, scene)
}

fn all_files() -> Map<Text, List<u8>> { main_host().edit_disk(disk => copy disk.files) }

const recorded = ["a/1.raw", "a/2.raw", "a/3.raw", "a/4.raw", "b/1.raw"]

// Cuts out the list's ranges of bytes by hand, as the clerk used to.
fn cut_by_list() -> List<u8> {
  var bytes = List<u8>()
  for line in (read_file("m/list.txt") else "").lines() {
    [_, _, _, "main", name, _, range, ..] = line.words().list() else continue
    [from, to] = range.split('-').filter_map(number => number.to_int()) else panic("{line}")
    bytes.extend(bytes_of("a/{name}")[from..to])
  }

  bytes
}

test "the recording is the list's ranges end to end, wherever the files are" with scenarios {
  with_folders(() => {
    sitting = sit()
    before = all_files()
    result = run_join()
    expect result == CommandResult { stdout: read_file("m/meeting.txt") else "" }
    expect joined() == cut_by_list() and sitting.contents() == "main 0-50"
    expect index_parts() == ["0 main 1.raw", "14 main 2.raw", "30 main 3.raw", "46 main 4.raw"]
    expect all_files().size == before.size + 2
    expect before.all((path, bytes) => read_file_bytes(path) == bytes)

    first = bytes_of("m/meeting.wav")
    expect first[..44] == wav.header(2000, 100_000)[..]
    for n, path in recorded { write_file("copy_{path[..1]}/{4 - n}.raw", bytes_of(path)) }
    expect run_command("join copy_a copy_b --meeting m")
      is CommandResult { exit_code: 0, stderr: "", .. }
    expect bytes_of("m/meeting.wav") == first and index_parts()[0] == "0 main 4.raw"
  })
}

test "time that neither recorder captured is silence, and is named" with scenarios {
  with_folders(() => {
    sitting = sit([Spell { from: 15, to: 27 }], [Spell { from: 20, to: 32 }])
    result = run_join()
    expect result.exit_code == 1 and result.stdout.contains("Time not captured: 0:00:07.00.")
    expect sitting.contents() == "backup 0-20, zeros 7, main 27-50"
    expect index_parts().has("20 neither NOT")
  })
}

test "backup fills the time of a file that's deleted, replaced or unreadable" with scenarios {
  with_folders(() => {
    sitting = sit()
    listed = run_command("list m")
    match each(0..3) {
      0 => remove_file("a/2.raw")
      1 => write_file("a/2.raw", samples(:speech, 100s, 116s))
      else => scenes.set_readable("a/2.raw", false)
    }

    result = run_join()
    expect result.exit_code == 0
      and result.stderr
        == "still-recording: main's 2.raw is missing, unreadable or overwritten, and isn't used\n"
    expect sitting.contents() == "main 0-14, backup 14-30, main 30-50"
    expect run_command("list m") == listed
  })
}

test "sound that's overwritten in the middle of a file isn't used" with scenarios {
  with_folders(() => {
    sitting = sit()
    scenes.write_at("a/2.raw", 20_000, samples(:speech, 100s, 102s))
    expect run_join().stderr.contains("main's 2.raw is cut short or damaged")
    expect sitting.contents() == "main 0-19, backup 19-21, main 21-50"
  })
}

test "a folder that's gone counts as empty" with scenarios {
  with_folders(() => {
    sitting = sit()
    scenes.rename("a", "elsewhere")
    result = run_join()
    expect result.exit_code == 0 and result.stderr.contains("main's folder counts as empty")
    expect sitting.contents() == "backup 0-50"
  })
}

const stuck = Spell { from: 10, to: 35, signal: :constant(13_107) }

test "a stuck input doesn't fill the end of a file that's cut short" with scenarios {
  with_folders(() => {
    sitting = sit(backup: [stuck])
    scenes.cut_to("a/2.raw", 8 * 4000)
    expect run_join().exit_code == 1
    expect sitting.contents() == "main 0-22, zeros 8, main 30-50"
    expect index_parts().has("22 neither NOT")
  })
}

test "a file that had left and is back is used" with scenarios {
  with_folders(() => {
    sitting = sit_with([], [stuck], second => if second == 40 { scenes.rename("a/2.raw", "away") })
    expect run_command("list m").stdout.contains("MOVED OR DELETED")
    expect run_join().exit_code == 1
    scenes.rename("away", "a/2.raw")
    expect run_join() is CommandResult { exit_code: 0, stderr: "", .. }
    expect sitting.contents() == "main 0-50"
  })
}

test "a meeting whose watcher was cut off is joined, with a warning" with scenarios {
  with_folders(() => {
    var room = Room.new()
    sitting = Sitting.from(room.now)
    watcher = start_watch()
    room.record(8.5s, :speech, :speech)
    watcher.signal(:kill)
    result = run_join()
    expect result.exit_code == 0 and result.stderr.contains("the watcher was cut off")
    expect sitting.runs() is [run] and run.source == "main" and run.size > 7 * 4000
  })
}
