// Writes main's files again during a meeting, and joins it with the real main.
import server/scenarios { read_file, read_file_bytes, remove_file }
import ./disk_helpers { append, bytes_of, cut_to, rename, write_at }
import ./join_helpers {
  Sitting, has_any_of, index_text, joined, joined_seconds, omitting, run_join,
}
import ./signals { Signal, mono, samples, second_bytes }
import ./watch_helpers {
  Opening, Room, Watching, burst_time, gaps_of, lines_with, restart, rows_of, start_watch,
  with_folders,
}

// Writes over main's 1.raw as `cp` does, with a chunk in each half second.
fn Room.copy_back(edit self, saved: [u8], chunks: Int, main: Signal?, backup: Signal?) {
  cut_to("a/1.raw", 0)
  for chunk in saved.chunks(saved.size.ceil_div(chunks)) {
    append("a/1.raw", chunk)
    @record(burst_time, main, backup)
  }
}

test "a file that's put back is joined once" with scenarios {
  is_cut = each(true, false)
  with_folders(() => {
    var room = Room.new()
    sitting = Sitting.from(room.now)
    watcher = start_watch("--for 40s")
    room.record(15s, :speech, :speech)
    room.files[0] = "a/2.raw"
    room.record(5s, :speech, :speech)
    saved = bytes_of("a/1.raw")
    if is_cut {
      cut_to("a/1.raw", 3 * second_bytes)
      room.record(5s, :speech, :speech)
    }

    room.copy_back(saved, if is_cut { 1 } else { 6 }, :speech, :speech)
    room.record(18s, :speech, :speech)
    expect watcher.wait_for_exit(30s) == 0
    expect lines_with("ALARM", watcher) is [alarm] and alarm.contains("1.raw has been cut short")
    expect run_join(omitting(5, 12)).exit_code == 0
    expect sitting.contents() == "main 0-4.5, main 12.5-40"
    expect run_join().exit_code == 0 and sitting.contents() == "main 0-40"
  })
}

test "a file that's put back fills no gap" with scenarios {
  with_folders(() => {
    var room = Room.new()
    sitting = Sitting.from(room.now)
    watcher = start_watch("--for 40s")
    room.record(15s, :speech, none)
    room.record(5s, none, none)
    saved = bytes_of("a/1.raw")
    cut_to("a/1.raw", 3 * second_bytes)
    room.record(7s, none, none)
    room.files[0] = "a/2.raw"
    room.copy_back(saved, 1, :speech, none)
    room.record(14s, :speech, none)
    expect watcher.wait_for_exit(30s) == 1
    expect rows_of(watcher).has("15-27 neither: main: nothing recorded; backup: nothing recorded")
    expect run_join().exit_code == 1 and index_text().contains("Time not captured: 0:00:12.00.")
    expect sitting.contents() == "main 0-15, zeros 12, main 27-40"
  })
}

test "a recorder that records over an old file is followed, even if its input is dead"
    with scenarios {
  signal = each(Signal.speech, Signal.zeros)
  with_folders(() => {
    var room = Room.new()
    watcher = start_watch("--for 40s")
    room.record(15s, :speech, none)
    room.files[0] = "a/2.raw"
    room.record(5s, :speech, none)
    cut_to("a/1.raw", 0)
    room.files[0] = "a/1.raw"
    room.record(21s, signal, none)
    expect watcher.wait_for_exit(30s) == 1
    expect lines_with("ALARM  main", watcher).size == if signal is :zeros { 2 } else { 1 }
    expect rows_of(watcher)[1..] == [
      "15-20 main 2.raw",
      if signal is :zeros {
        "20-40 neither: main: input flat; backup: nothing recorded"
      } else {
        "20-40 main 1.raw"
      },
    ]
  })
}

// A count of frames, in a file that has 12 s of the meeting.
type Frames = Int where 1 <= it <= 24_000
type Chunks = Int where 1 <= it <= 12
type Damage = unharmed | cut(Frames) | emptied | removed | start_overwritten
type Way = over_it | renamed_over_it | from_the_cut

// Main's 1.raw is damaged at 14 s. From 17 s, all but `short_by` of it is put back: `first` at
// once, and then a chunk in each half second. Main may go on in that file from 26 s.
data PuttingBack {
  opening: Opening,
  damage: Damage,
  way: Way,
  first: Frames,
  later: Chunks,
  short_by: Frames?,
  watching: Watching,
  has_gap: Bool,
  is_used_again: Bool,
}

fn spoil(damage: Damage) {
  match damage {
    :unharmed => {}
    :cut(frames) => cut_to("a/1.raw", bytes_of("a/1.raw").size - 2 * frames)
    :emptied => cut_to("a/1.raw", 0)
    :removed => remove_file("a/1.raw")
    :start_overwritten => write_at("a/1.raw", 0, samples(:speech, 200s, 201s))
  }
}

fn sit_through(rewrite: PuttingBack) -> Sitting {
  if rewrite.opening is :before_the_meeting { append("a/1.raw", samples(:speech, 100s, 110s)) }
  var room = Room.new(), watcher = start_watch()
  sitting = Sitting.from(room.now)
  room.record(2s, rewrite.opening.signal(:speech), none)
  room.record(10s, :speech, none)
  room.files[0] = "a/2.raw"
  meanwhile: Signal? = if rewrite.has_gap { none } else { :speech }
  room.record(2s, meanwhile, none)
  saved = bytes_of("a/1.raw")
  if rewrite.watching is :away { watcher.signal(:kill) }
  spoil(rewrite.damage)
  room.record(2s, meanwhile, none)
  if rewrite.watching is :restarted_before { watcher = restart(watcher) }
  room.record(1s, meanwhile, none)

  path = if rewrite.way is :renamed_over_it { "a/.part" } else { "a/1.raw" }
  if rewrite.way is :over_it { cut_to("a/1.raw", 0) }
  start = read_file_bytes(path)?.size else 0
  size = max(saved.size - 2 * (rewrite.short_by else 0), start)
  var copied = start
  for chunk in 0..=12 {
    first = min(start + 2 * rewrite.first, size)
    to = first + (size - first) * min(chunk, rewrite.later) / rewrite.later
    append(path, saved[copied..to])
    copied = to
    room.record(burst_time, meanwhile, none)
    if chunk == 3 and rewrite.watching is :restarted_midway { watcher = restart(watcher) }
  }

  if rewrite.way is :renamed_over_it { rename("a/.part", "a/1.raw") }
  room.record(1.5s, meanwhile, none)
  if rewrite.watching is :away { watcher = start_watch() }
  room.record(1s, meanwhile, none)
  room.files[0] = if rewrite.is_used_again { "a/1.raw" } else { "a/3.raw" }
  room.record(9s, :speech, none)
  watcher.signal(:int)
  room.record(1s, :speech, none)
  expect watcher.wait_for_exit(1m) is some(0 | 1)
  sitting
}

// This goes by what's in the files in the end, and not by the journal or the list.
fn expect_in_place(sitting: Sitting, has_gap: Bool) {
  result = run_join()
  recording = joined()
  left = ["1", "2", "3"].filter_map(name => read_file_bytes("a/{name}.raw"))
  expect (joined_seconds() - 35.0).abs() <= 0.5
  expect not has_any_of(samples(:speech, 100s, 110s))
  probe = mono.bytes_in(625ms)
  for second in 0..35 {
    said = sitting.main_at(second)
    places = recording.find_all_bytes(said[probe..probe + 16])
    expect places.size <= 1
      and places.all(at => (at - second * second_bytes - probe).abs() <= mono.bytes_in(500ms))
    if left.any(file => file.contains(said)) { expect places.size == 1 }
  }

  if has_gap {
    expect result.exit_code == 1
      and recording[13 * second_bytes..25 * second_bytes].all(byte => byte == 0)
    listed = read_file("m/list.txt") else ""
    expect listed.lines().all(line => {
      [start, end, _, "main", ..] = line.words().list() else return true
      end < "09:00:13" or start > "09:00:25"
    })
  }

  _ = run_join(omitting(1, 11))
  expect not sitting.leaks(1s, 11s)
}

test "however a file is put back, what it has is joined once, at the time that it was said" (
  rewrite: PuttingBack,
) with scenarios {
  with_folders(() => expect_in_place(sit_through(rewrite), rewrite.has_gap))
}

const at_once = PuttingBack {
  opening: :speech,
  damage: :unharmed,
  way: :over_it,
  first: 24_000,
  later: 1,
  short_by: none,
  watching: :throughout,
  has_gap: true,
  is_used_again: false,
}

test "a copy that stops before the file's first checksum is no new sound" with scenarios {
  (opening, way) =
    (each<Opening>(:speech, :before_the_meeting), each(Way.over_it, Way.renamed_over_it))
  rewrite = PuttingBack { ..at_once, opening, way, short_by: 23_600 }
  with_folders(() => expect_in_place(sit_through(rewrite), has_gap: true))
}

test "what's left of a file whose start is overwritten keeps its time" with scenarios {
  rewrite = PuttingBack {
    ..at_once,
    damage: :start_overwritten,
    way: :from_the_cut,
    is_used_again: each(false, true),
  }

  with_folders(() => expect_in_place(sit_through(rewrite), has_gap: true))
}

test "less than a window that's put back a frame at a time is no new sound" with scenarios {
  rewrite = PuttingBack {
    ..at_once,
    damage: :cut(6003),
    way: :from_the_cut,
    first: 1,
    short_by: 6001,
  }

  with_folders(() => expect_in_place(sit_through(rewrite), has_gap: true))
}

test "what comes before a file's first checksum is no new sound, even after a restart"
    with scenarios {
  rewrite = PuttingBack {
    ..at_once,
    opening: each<Opening>(:before_the_meeting, :zeros),
    damage: :removed,
    first: 1,
    short_by: each<Frames?>(none, 23_600),
    watching: :restarted_before,
    is_used_again: true,
  }

  with_folders(() => expect_in_place(sit_through(rewrite), has_gap: true))
}

test "a file that's emptied and partly put back is listed as lost, and what it has is joined"
    with scenarios {
  with_folders(() => {
    var room = Room.new()
    sitting = Sitting.from(room.now)
    watcher = start_watch("--for 40s")
    room.record(15s, none, :speech)
    room.files[1] = "b/2.raw"
    room.record(5s, none, :speech)
    saved = bytes_of("b/1.raw")
    cut_to("b/1.raw", 0)
    room.record(5s, none, :speech)
    append("b/1.raw", saved[..10 * second_bytes])
    room.record(16s, none, :speech)
    expect watcher.wait_for_exit(30s) == 1 and gaps_of(watcher) == ["0-15"]
    expect lines_with("ALARM  backup", watcher) is [alarm] and alarm.contains("overwritten 1.raw")
    expect lines_with("backup's 1.raw is a copy", watcher).size == 1

    result = run_join()
    expect result.exit_code == 1 and sitting.contents() == "backup 0-10, zeros 5, backup 15-40"
    expect result.stderr.lines() is [note]
      and note.contains("backup's 1.raw")
      and note.ends_with("only what's left is used")
  })
}
