import zone
import ./limits { Limits }
import ./signals { mono }
import ./track { Track, Write }

fn placed(range: Str, began: Str, length: Duration, rule: Str = "UTC0") -> (Duration, Duration) {
  clock = WallClock {
    began: time.parse(began) else panic("{began}"),
    zone: zone.parse_posix(rule) else panic("{rule}"),
  }

  session = (Range.read(range) else panic("{range}")).place(clock, length)
  (session.from, session.to)
}

const evening = "2027-01-09T19:30:00Z"
const berlin = "CET-1CEST,M3.5.0,M10.5.0/3"

test "a range is two times of day, with their seconds" {
  expect placed("19:40:00-20:15:00.25", evening, 1h) == (10m, 45m + 250ms)
  malformed = each(
    "",
    "-",
    "19:40:00",
    "19:40-20:15",
    "19:40:00-",
    "19:40:00-24:00:00",
    "1:00:00-2:00:00-3:00:00",
  )
  expect Range.read(malformed) is none
}

test "each time is its occurrence nearest the middle of the meeting" {
  expect placed("23:59:55-00:00:05", "2027-01-09T23:59:35Z", 50s) == (20s, 30s)
  expect placed("19:29:00-19:31:50", evening, 50s) == (-60s, 110s)
  expect placed("20:40:00-21:15:00", evening, 1h, berlin) == (10m, 45m)
  expect placed("19:40:00-19:50:00", evening, 30h) == (24h + 10m, 24h + 20m)

  // The clocks go back from 03:00 to 02:00 at 01:00 in UTC.
  expect placed("02:10:00-02:20:00", "2027-10-31T00:00:00Z", 1h, berlin) == (10m, 20m)
  expect placed("02:50:00-02:10:00", "2027-10-31T00:00:00Z", 2h, berlin) == (50m, 70m)
}

test "a range has to end after it begins, and have some of the meeting" {
  range = each(
    "19:30:30-19:30:20",
    "19:30:20-19:30:20",
    "07:30:10-07:30:20",
    "19:29:00-19:30:00",
    "19:30:50-19:31:00",
  )

  expect placed(range, evening, 50s) fails error.Error { .. }
}

test "the write after lost time is withheld just if the lost time meets the range" {
  loss = LostTime { start: 20s, end: 38s, doubtful_until: 42s }
  (from, to, until) = each(
    (18s, 30s, 42s),
    (10s, 19.5s, 42s),
    (38.5s, 39s, 42s),
    (10s, 19s, 19.5s),
    (41s, 45s, 45.5s),
    (18s, 50s, 50.5s),
  )

  expect ClosedSession { from, to }.widen(500ms, [loss], [])
    == Omission { start: from - 500ms, end: to + 500ms, withheld_until: [until, to + 500ms] }
}

// A watcher that was away may have half an hour as one write, with a second lost anywhere in it.
test "a range within the write after lost time is lengthened by that time" {
  loss = LostTime { start: 20s, end: 21s, doubtful_until: 30m }
  expect ClosedSession { from: 10m, to: 11m }.widen(500ms, [], [loss]).withheld_until
    == [11m + 500ms, 11m + 1.5s]
}

const step = 100ms

type Steps = Int where 1 <= it <= 80
type Burst = Int where 1 <= it <= 40

// A recorder that `hangs` goes on recording until its buffer is full, and can't write.
type Turn = records(Steps) | loses(Steps) | hangs(Steps) | changes_file

// Plays a recorder to a track. `written` has, for each file, when each of its steps was really
// said.
data Machine {
  burst: Int,
  track: Track = Track.new(mono, Limits {}),
  now: Duration = 0s,
  buffer: List<Duration> = [],
  written: List<List<Duration>> = [[]],
}

fn Machine.pass(edit self, count: Int, hears: Bool, can_write: Bool) {
  for _ in 0..count {
    if hears and @buffer.size < 2 * @burst { @buffer.push(@now) }
    @now += step
    if can_write and @buffer.size >= @burst { @flush() }
  }
}

// A full buffer takes several writes. A recorder that kept some back would look just like one that
// doesn't, so README.md gives that as a limit.
fn Machine.flush(edit self) {
  while not @buffer.is_empty() { @write(min(@buffer.size, @burst)) }
}

fn Machine.write(edit self, count: Int) {
  file = @written.size - 1
  from = mono.bytes_in(step * @written[file].size)
  @written[file].extend(@buffer[..count])
  @buffer.remove_range(0, count)
  to = from + mono.bytes_in(step * count)
  _ = @track.add(Write { file, from, to, at: @now, sounds: List.filled(count, :voice) })
}

test "however time is lost, nothing that was said in a range is placed outside what's left out" (
  burst: Burst,
  turns: List<Turn>,
  lengths: (Steps, Steps),
) {
  var machine = Machine { burst }
  for turn in turns + [:records(80)] {
    match turn {
      :records(count) => machine.pass(count, hears: true, can_write: true)
      :loses(count) => machine.pass(count, hears: false, can_write: true)
      :hangs(count) => machine.pass(count, hears: true, can_write: false)
      :changes_file => {
        machine.flush()
        machine.written.push([])
      }
    }
  }

  _ = machine.track.finish()
  for piece in machine.track.pieces {
    said = machine.written[piece.file][piece.from / mono.bytes_in(step)]
    for (before, after) in [(0s, step), (step * lengths.0, step * lengths.1)] {
      session = ClosedSession { from: said - before, to: said + after }
      omission = session.widen(500ms, machine.track.losses, [])
      for placed in [piece.start, piece.end - 1us] {
        expect omission.covers(placed) or omission.withholds(:main, placed)
      }
    }
  }
}
