// Cuts short or replaces files during a meeting, and runs the real main.
import server/scenarios { power_loss, read_file, read_file_bytes, run_command }
import ./disk_helpers { Bursts, Mishap, befall, cut_to, write_at }
import ./signals { samples, second_bytes }
import ./watch_helpers {
  Room, burst_time, lines_with, listed_around, report_of, start_watch, with_folders,
}

test "a file that loses its end in a power cut keeps the rest, and doesn't fill the outage"
    with scenarios {
  with_folders(() => {
    var room = Room.new()
    _ = start_watch()
    room.record(12s, :speech, none)
    power_loss()
    cut_to("a/1.raw", 9 * second_bytes + 1)
    room.record(15s, none, none)
    room.files[0] = "a/2.raw"
    second = start_watch("--for 5s")
    room.record(10s, :speech, none)
    expect second.wait_for_exit(30s) == 1
    expect lines_with("ALARM  main's 1.raw has been cut short", second).size == 1
    expect run_command("list m").stdout == read_file("m/list.txt")
    expect report_of(second).rows is [("main", 9), ("neither", _), ("neither", 27), ("main", 32)]
  })
}

test "a file that's begun again while the watcher is away has lost its earlier sound"
    with scenarios {
  with_folders(() => {
    var room = Room.new()
    first = start_watch()
    room.record(6s, :speech, none)
    first.signal(:kill)
    cut_to("a/1.raw", 0)
    room.record(12s, :speech, none)
    second = start_watch("--for 5s")
    room.record(10s, :speech, none)
    expect second.wait_for_exit(30s) == 1
    expect lines_with("main has overwritten 1.raw", second).size == 1
    expect report_of(second).rows is [("neither", _), .., ("main", 23)]
    expect lines_with("  main      1.raw", second) is [row] and row.contains("  0-")
  })
}

test "a header that's filled in when a file is closed is no overwriting" with scenarios {
  with_folders(() => {
    var room = Room.new()
    watcher = start_watch()
    room.record(5s, :speech, :speech)
    write_at("a/1.raw", 4, "size")
    room.files[0] = "a/2.raw"
    room.record(5s, :speech, :speech)
    expect room.stop(watcher) == 0 and lines_with("ALARM", watcher) == []
  })
}

type MishapInWatch = Mishap
  where it is :loses(_) | :emptied | :removed | :copied_over | :trades_names

// This cuts up the files as they are at the end. Every burst has samples of its own.
test "whatever befalls a file, each burst that's left is listed at its time, and nothing else is" (
  mishap: MishapInWatch,
  is_watched: Bool,
  lengths: (Bursts, Bursts),
  is_file_used_again: Bool,
) with scenarios {
  with_folders(() => {
    var room = Room.new(), watcher = start_watch()
    began = room.now
    room.record(4s, :speech, none)
    room.files[0] = "a/2.raw"
    room.record(burst_time * lengths.0, :speech, none)
    room.record(2s, none, none)
    if not is_watched { watcher.signal(:kill) }
    befall("a/2.raw", mishap)
    room.record(4s, none, none)

    // Sound that's added to a whole file after a pause can't be placed without watching.
    is_whole = mishap is :copied_over | :trades_names
    if not is_file_used_again or is_whole { room.files[0] = "a/3.raw" }
    room.record(burst_time * lengths.1, :speech, none)
    if not is_watched { watcher = start_watch() }
    room.record(4s, :speech, none)
    watcher.signal(:int)
    expect watcher.wait_for_exit(30s) == 1

    var left = List<u8>()
    for name in ["1", "2", "3"] { left.append(read_file_bytes("a/{name}.raw") else []) }

    for number in 1..(room.now - began) / burst_time - 1 {
      start = began + burst_time * number
      recorded = samples(:speech, start, start + burst_time)
      listed = listed_around(start + burst_time / 2, watcher)
      expect (listed is not none) == left.contains(recorded)
      if listed is some(bytes) { expect recorded.contains(bytes) }
    }
  })
}
