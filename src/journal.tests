import zone
import ./file_record { File }
import ./final_list
import ./limits { Limits }
import ./notices
import ./pcm
import ./signals { mono }
import ./track { Write }

const setup = Setup { main_format: mono, backup_format: mono, limits: Limits {} }
const run = Run { began: Moment.epoch(), main_folder: "a", backup_folder: "b", setup }

// A file, and five seconds of sound in it.
fn recording() -> Text {
  var entries: List<Entry> = [:saw(:file(:main, File { id: 0, name: "x", inode: 1, followed: 0 }))]
  for n in 0..5 {
    (from, to) = (mono.bytes_in(1s * n), mono.bytes_in(1s * (n + 1)))
    entries.push(:saw(:wrote(:main, Write {
      file: 0,
      from,
      to,
      at: 1s * (n + 1),
      sounds: [:voice],
    })))
  }

  lines(entries)
}

fn history_of(text: [u8]) -> History {
  var history = History {}
  for line in text.trim().split('\n') { history.add_line(line) }
  history
}

fn pieces_in(text: Str) -> List<track.Piece> {
  history_of(text).replay(setup).recorder(:main).track.pieces
}

test "the latest run says how the meeting ended" {
  stopped = lines([:started(run), :running(4s), :stopped(4.5s)])
  expect history_of(stopped) == History { run, end: 4.5s, was_stopped: true }
  expect history_of(stopped + lines([:started(run), :running(9s)])) == History { run, end: 9s }
}

test "the list of a watcher that was cut off leaves out a buffer, and not a stall" {
  (last_run, end) = each((25s, 5s), (26s, 26s))
  history = history_of(recording() + lines([:running(last_run)]))
  expect history.end_of_list(history.replay(setup)) == end
}

test "a torn line is skipped, and lines that were saved twice count once" {
  torn = "{recording().first_bytes(each(10, 150, 400))}\n{recording()}"
  expect history_of(torn).damaged_lines == 1
  expect pieces_in(torn) == pieces_in(recording()) and pieces_in(torn).size == 5
}

test "a later run may change the limits, and nothing else" {
  expect Run { ..run, setup: Setup { ..setup, limits: Limits { stall: 1m } } }.continues(run)
  expect not Run { ..run, backup_folder: "c" }.continues(run)
  expect not Run {
    ..run,
    setup: Setup { ..setup, main_format: pcm.Format { ..mono, rate: 8000 } },
  }.continues(run)
}

test "whatever a journal holds, a list can be made from it" (
  events: List<Event>,
  end: Duration,
  damage: List<(u16, u8)>,
) {
  var text = (recording() + lines(events.map(event => Entry.saw(event)))).into_bytes()
  for (position, byte) in damage { text[Int(position) % text.size] = byte }
  var replayed = history_of(text).replay(setup)
  _ = replayed.finish()
  clock = notices.WallClock { began: run.began, zone: zone.Zone.new_utc() }
  _ = final_list.make(replayed, end.abs(), clock)
}

test "an alarm that still stands is told again after a replay" {
  write = Write { file: 0, from: 20_000, to: 80_000, at: 20s, sounds: [:looping] }
  history = history_of(recording() + lines([:saw(:wrote(:main, write)), :running(20s)]))
  var replayed = history.replay(setup)
  expect replayed.tick(30s) == [:away(20s), :trouble(:main, :input(:repetition), 5s)]
}

test "a write that the first release saved is read as it was" {
  sounds = `["silent","murmur","hiss","drone","noise","voice","looping"]`
  line =
    `{"saw":{"wrote":["main",{"file":0,"from":0,"to":7000,"at":1750,"sounds":` + sounds + "}]}}"
  expect history_of(line).events is [:wrote(:main, write)]
    and write.sounds == [:silent, :murmur, :hiss, :drone, :noise, :voice, :looping]
}
