// Leaves zeros in place of sound that the watcher has heard, and runs the real main.
import file_details
import io
import system { FileTime }
import server/scenarios { main_host }
import ./scenes { Room, bytes_of, cut_to, lines_with, rows_of, start_watch, write_at }
import ./sittings { Sitting, index_text, run_join, with_folders }

fn zero(path: Path, from: Size, to: Size) { write_at(path, from, List.filled(to - from, u8(0))) }

fn time_of(path: Path) -> FileTime {
  main_host().run_function(
    () => (io.stat(path) catch e { panic("{e}") })?.modified else panic("it has been recorded")
  )
}

fn set_time(path: Path, time: FileTime) {
  main_host().run_function(() => file_details.set_times(path, time, time) catch e { panic("{e}") })
}

// A second of sound is 4,000 bytes.
test "zeros that a power cut leaves are a loss, and don't fill the outage" with scenarios {
  with_folders(() => {
    var room = Room.new()
    sitting = Sitting.from(room.now)
    first = start_watch()
    room.record(19s, :speech, :speech)
    earlier = time_of("a/1.raw")
    room.record(1s, :speech, :speech)
    first.signal(:kill)
    zero("a/1.raw", 60_000, 80_000)
    zero("b/1.raw", 60_000, 80_000)
    set_time("a/1.raw", earlier)
    set_time("b/1.raw", earlier)
    room.record(10s, none, none)
    second = start_watch("--for 15s")
    room.record(2s, none, none)
    room.files = ["a/2.raw", "b/2.raw"]
    room.record(14s, :speech, :speech)
    expect second.wait_for_exit(30s) == 1
    expect rows_of(second).filter(row => not row.contains("neither"))
      == ["0-15 main 1.raw", "32-45 main 2.raw"]
    expect lines_with("NOT CAPTURED: 0:00:17.0", second).size == 1
    expect run_join().exit_code == 1 and index_text().contains("Time not captured: 0:00:17.0")
    expect sitting.contents() == "main 0-15, zeros 17, main 32-45"
  })
}
