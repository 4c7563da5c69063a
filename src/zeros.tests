// Leaves zeros in place of sound that the watcher has heard, and runs the real main.
import file_details
import io
import system { FileTime }
import server/scenarios { CommandResult, HostProcess, main_host, read_file_bytes, run_command }
import ./disk_helpers { cut_to, write_at }
import ./join_helpers { Sitting, index_text, run_join }
import ./signals { mono, second_bytes }
import ./watch_helpers {
  Room, burst_time, gaps_of, lines_with, listed_around, rows_of, start_watch, with_folders,
}

fn zero(path: Path, from: Size, to: Size) { write_at(path, from, List.filled(to - from, u8(0))) }

fn time_of(path: Path) -> FileTime {
  main_host().run_function(
    () => (io.stat(path) catch e { panic("{e}") })?.modified else panic("it has been recorded")
  )
}

fn set_time(path: Path, time: FileTime) {
  main_host().run_function(() => file_details.set_times(path, time, time) catch e { panic("{e}") })
}

test "zeros that a power cut leaves are a loss, and don't fill the outage" with scenarios {
  with_folders(() => {
    var room = Room.new()
    sitting = Sitting.from(room.now)
    first = start_watch()
    room.record(19s, :speech, :speech)
    earlier = time_of("a/1.raw")
    room.record(1s, :speech, :speech)
    first.signal(:kill)
    zero("a/1.raw", 15 * second_bytes, 20 * second_bytes)
    zero("b/1.raw", 15 * second_bytes, 20 * second_bytes)
    set_time("a/1.raw", earlier)
    set_time("b/1.raw", earlier)
    room.record(10s, none, none)
    second = start_watch("--for 15s")
    room.record(2s, none, none)
    room.files = ["a/2.raw", "b/2.raw"]
    room.record(14s, :speech, :speech)
    expect second.wait_for_exit(30s) == 1

    // Backup writes a moment after main, so its sound is placed that much later and lasts longer.
    expect rows_of(second).filter(row => not row.contains("neither"))
      == ["0-15 backup 1.raw", "32-45 main 2.raw"]
    expect lines_with("NOT CAPTURED: 0:00:16.99", second).size == 1
    expect run_join().exit_code == 1 and index_text().contains("Time not captured: 0:00:16.99")
    expect sitting.contents() == "backup 0-15, zeros 17, main 32-45"
  })
}

// A count of frames, in a file of 20 s. The last 2 s may not have reached the journal.
type Place = Int where 0 <= it <= 36_000
type Length = Int where 1000 <= it <= 40_000
type Lost = Int where 1 <= it <= 2000

// The zeros run to the end of the file if they have no length. The file may lose its end as well.
data Harm { from: Place, length: Length?, short_by: Lost?, is_watched: Bool, is_used_again: Bool }

// Main stops at 20 s, when its file is harmed, and goes on from 32 s. This cuts up the files as
// they are at the end.
fn expect_zeros_lost(harm: Harm) {
  with_folders(() => {
    var room = Room.new(), watcher = start_watch()
    (began, sitting) = (room.now, Sitting.from(room.now))
    room.record(20s, :speech, none)
    if harm.is_watched { room.record(1s, none, none) } else { watcher.signal(:kill) }
    zero(
      "a/1.raw",
      2 * harm.from,
      min(2 * (harm.from + (harm.length else 40_000)), 20 * second_bytes),
    )
    cut_to("a/1.raw", 20 * second_bytes - 2 * (harm.short_by else 0))
    room.record(began + 30s - room.now, none, none)
    if not harm.is_watched { watcher = start_watch() }
    room.record(2s, none, none)
    if not harm.is_used_again { room.files[0] = "a/2.raw" }
    room.record(8s, :speech, none)
    watcher.signal(:int)
    room.record(1s, :speech, none)
    expect watcher.wait_for_exit(1m) == 1
    expect lines_with("ALARM", watcher).any(line => line.contains("1.raw"))

    // Each moment is listed just if its sound is still there, give or take a window.
    files = ["1", "2"].filter_map(name => read_file_bytes("a/{name}.raw"))
    for half in 1..79 {
      time = burst_time * half

      // What hadn't reached the journal is placed by the file's time, which is later than its end.
      if not harm.is_watched and harm.short_by is not none and 19s <= time < 20s { continue }
      near = sitting.said[0][mono.bytes_in(time - 500ms)..mono.bytes_in(time + 500ms)]
      if listed_around(began + time, watcher) is some(bytes) {
        expect near.contains(bytes)
      } else {
        expect not files.any(file => file.contains(near))
      }
    }
  })
}

test "wherever zeros take the place of sound, just that sound is listed as lost" (harm: Harm)
    with scenarios {
  expect_zeros_lost(harm)
}

test "a file that's all but wiped with zeros is a loss, and no dead input" with scenarios {
  (length, short_by) = each<(Length?, Lost?)>((none, none), (none, 1), (39_501, none))
  expect_zeros_lost(Harm {
    from: 0,
    length,
    short_by,
    is_watched: each(true, false),
    is_used_again: false,
  })
}

test "a hole is found in a file that's cut short at the same time" with scenarios {
  expect_zeros_lost(Harm {
    from: 1000,
    length: 1000,
    short_by: 1,
    is_watched: true,
    is_used_again: false,
  })
}

// Only main's 1.raw has 5 to 30 s. At 35 s, its 10 to 20 s become zeros.
fn sit_with_hole(is_restored_in_time: Bool) -> (Sitting, HostProcess) {
  var room = Room.new()
  sitting = Sitting.from(room.now)
  watcher = start_watch("--for 45s")
  for second in 0..46 {
    if second == 30 { room.files[0] = "a/2.raw" }
    if second == 35 { zero("a/1.raw", 10 * second_bytes, 20 * second_bytes) }
    if second == 39 and is_restored_in_time { fill_hole(sitting) }
    room.record(1s, :speech, if 5 <= second < 32 { none } else { :speech })
  }

  expect watcher.wait_for_exit(30s) is not none
  (sitting, watcher)
}

fn fill_hole(sitting: Sitting) {
  write_at("a/1.raw", 10 * second_bytes, sitting.said[0][10 * second_bytes..20 * second_bytes])
}

test "a hole that's filled again during the watch has one alarm, and loses nothing" with scenarios {
  with_folders(() => {
    (_, watcher) = sit_with_hole(is_restored_in_time: true)
    expect lines_with("ALARM  main", watcher) is [alarm] and alarm.contains("overwritten 1.raw")
    expect rows_of(watcher)[0] == "0-30 main 1.raw" and watcher.exit_code() == 0
    expect watcher.stdout().ends_with("The whole meeting was captured.\n")
  })
}

test "a hole that's filled after the watch is still listed, but is joined" with scenarios {
  with_folders(() => {
    (sitting, watcher) = sit_with_hole(is_restored_in_time: false)
    fill_hole(sitting)
    expect gaps_of(watcher) == ["10-20"] and watcher.exit_code() == 1
    listed = run_command("list m")
    expect listed.exit_code == 1 and watcher.stdout().ends_with(listed.stdout)
    expect run_join() is CommandResult { exit_code: 0, stderr: "", .. }
    expect sitting.contents() == "main 0-45"
  })
}
