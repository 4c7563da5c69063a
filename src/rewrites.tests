// Writes main's files again during a meeting, and joins it with the real main.
import server/scenarios { wait }
import ./scenes { Room, append, bytes_of, cut_to, lines_with, rows_of, start_watch }
import ./signals { Signal, mono, samples }
import ./sittings { Sitting, index_text, joined_seconds, omitting, run_join, with_folders }

// Writes over main's 1.raw as `cp` does, with a chunk in each half second.
fn Room.copy_back(edit self, saved: [u8], chunks: Int, main: Signal?, backup: Signal?) {
  cut_to("a/1.raw", 0)
  for chunk in saved.chunks(saved.size.ceil_div(chunks)) {
    append("a/1.raw", chunk)
    @record(scenes.burst, main, backup)
  }
}

// A second of sound is 4,000 bytes.
test "a file that's put back is joined once" with scenarios {
  is_cut = each(true, false)
  with_folders(() => {
    var room = Room.new()
    sitting = Sitting.from(room.now)
    watcher = start_watch("--for 40s")
    room.record(15s, :speech, :speech)
    room.files[0] = "a/2.raw"
    room.record(5s, :speech, :speech)
    saved = bytes_of("a/1.raw")
    if is_cut {
      cut_to("a/1.raw", 12_000)
      room.record(5s, :speech, :speech)
    }

    room.copy_back(saved, if is_cut { 1 } else { 6 }, :speech, :speech)
    room.record(18s, :speech, :speech)
    expect watcher.wait_for_exit(30s) == 0
    expect lines_with("ALARM", watcher) is [alarm] and alarm.contains("1.raw has been cut short")
    expect run_join(omitting(5, 12)).exit_code == 0
    expect sitting.contents() == "main 0-4.5, main 12.5-40"
    expect run_join().exit_code == 0 and sitting.contents() == "main 0-40"
  })
}

test "a file that's put back fills no gap" with scenarios {
  with_folders(() => {
    var room = Room.new()
    sitting = Sitting.from(room.now)
    watcher = start_watch("--for 40s")
    room.record(15s, :speech, none)
    room.record(5s, none, none)
    saved = bytes_of("a/1.raw")
    cut_to("a/1.raw", 12_000)
    room.record(7s, none, none)
    room.files[0] = "a/2.raw"
    room.copy_back(saved, 1, :speech, none)
    room.record(14s, :speech, none)
    expect watcher.wait_for_exit(30s) == 1
    expect rows_of(watcher).has("15-27 neither: main: nothing recorded; backup: nothing recorded")
    expect run_join().exit_code == 1 and index_text().contains("Time not captured: 0:00:12.00.")
    expect sitting.contents() == "main 0-15, zeros 12, main 27-40"
  })
}

test "a recorder that records over an old file is followed, even if its input is dead"
    with scenarios {
  signal = each(Signal.speech, Signal.zeros)
  with_folders(() => {
    var room = Room.new()
    watcher = start_watch("--for 40s")
    room.record(15s, :speech, none)
    room.files[0] = "a/2.raw"
    room.record(5s, :speech, none)
    cut_to("a/1.raw", 0)
    room.files[0] = "a/1.raw"
    room.record(21s, signal, none)
    expect watcher.wait_for_exit(30s) == 1
    expect lines_with("ALARM  main", watcher).size == if signal is :zeros { 2 } else { 1 }
    expect rows_of(watcher)[1..] == [
      "15-20 main 2.raw",
      if signal is :zeros {
        "20-40 neither: main: input flat; backup: nothing recorded"
      } else {
        "20-40 main 1.raw"
      },
    ]
  })
}
