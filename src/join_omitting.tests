// Leaves closed sessions out of the recording with --omit, by running the real main.
import server/scenarios { move_clock }
import ./disk_helpers { append }
import ./join_helpers { Sitting, index_parts, joined, run_join, sit }
import ./signals { Signal, second_bytes }
import ./watch_helpers { Room, start_watch, with_folders }

test "a range is left out with its slack, however it's given" with scenarios {
  with_folders(() => {
    sitting = sit()
    result = run_join("--omit 09:00:20.11-09:00:30.11")
    expect result.exit_code == 0 and result.stdout.ends_with("Time omitted: 0:00:11.00.\n")
    expect sitting.contents() == "main 0-19.5, main 30.5-50" and joined().size == 39 * second_bytes
    expect index_parts()[2..4] == ["19.5 neither OMITTED", "19.5 main 3.raw"]

    first = joined()
    expect run_join("--omit 09:00:24-09:00:30.11 --omit 09:00:20.11-09:00:26") == result
    expect joined() == first
    expect run_join("--omit 08:59:00-09:00:10").exit_code == 0
    expect sitting.contents() == "main 10.5-50"
  })
}

test "a range may run past midnight" with scenarios {
  with_folders(() => {
    move_clock(15h - 25s)
    sitting = sit()
    expect run_join("--omit 23:59:55-00:00:05").exit_code == 0
    expect sitting.contents() == "main 0-19.5, main 30.5-50"
  })
}

test "the slack that's left out is the watch's last" with scenarios {
  with_folders(() => {
    var room = Room.new()
    sitting = Sitting.from(room.now)
    first = start_watch()
    room.record(10s, :speech, :speech)
    expect room.stop(first) == 0
    second = start_watch("--slack 2s")
    room.record(9s, :speech, :speech)
    expect room.stop(second) == 0 and run_join("--omit 09:00:05-09:00:07").exit_code == 0
    expect sitting.contents() == "main 0-3, main 9-20"
  })
}

// Main writes every 4 s, and loses 22 to 40. So its write at 42 has 20 to 22 and 40 to 42.
test "the write after lost time isn't used if that time meets a range" with scenarios {
  with_folders(() => {
    var room = Room.new()
    sitting = Sitting.from(room.now)
    watcher = start_watch("--for 50s")
    backup = each<Signal?>(none, :speech)
    var buffer = List<u8>()
    for second in 0..54 {
      room.record(1s, none, backup)
      if not 22 <= second < 40 { buffer.append(sitting.main_at(second)) }
      if buffer.size == 4 * second_bytes { append("a/1.raw", replace(edit buffer, [])) }
    }

    expect watcher.wait_for_exit(30s) is some(0 | 1)
    code = run_join("--omit 09:00:18-09:00:30").exit_code
    expect (code, sitting.contents())
      == if backup is none {
        (1, "main 0-17.5, zeros 7.5, main 42-50")
      } else {
        (0, "backup 0-17.5, backup 30.5-50")
      }

    if backup is none {
      _ = run_join("--omit 09:00:05-09:00:10")
      expect sitting.contents() == "main 0-4.5, main 10.5-20, zeros 18, main 20-22, main 40-50"
    }
  })
}
