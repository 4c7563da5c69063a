import ./signals { mono }

// Plays a recorder's writes to a track. `made` is how much sound its current file has.
type Bench {
  track: Track = Track.new(mono, Limits {}),
  findings: List<Finding> = [],
  now: Duration = 0s,
  file: FileId = 0,
  made: Duration = 0s,
}

fn write_of(file: FileId, from: Duration, to: Duration, at: Duration) -> Write {
  Write { file, from: mono.bytes_in(from), to: mono.bytes_in(to), at, sounds: [:voice] }
}

fn Bench.write(edit self, after: Duration, length: Duration, times: Int = 1) {
  for _ in 0..times {
    @now += after
    @findings.append(@track.add(write_of(@file, @made, @made + length, @now)))
    @made += length
  }
}

fn Bench.next_file(edit self) { (@file, @made) = (@file + 1, 0s) }

fn Bench.gaps(self) -> List<(Duration, Duration)> {
  var gaps = List<(Duration, Duration)>(), end = 0s
  for piece in @track.pieces {
    if piece.start > end { gaps.push((end, piece.start)) }
    end = piece.end
  }

  gaps
}

test "a stall that the recorder makes up for loses nothing" {
  var bench = Bench {}
  bench.write(1s, 1s, times: 10)
  if each(true, false) {
    bench.write(13s, 13s)
  } else {
    bench.write(13s, 1s)
    bench.write(1s, 2s, times: 12)
  }

  bench.write(1s, 1s, times: 5)
  expect bench.findings == [] and bench.gaps() == [] and bench.track.settled == bench.now
}

test "a stall that it doesn't make up for is lost time" {
  var bench = Bench {}
  bench.write(1s, 1s, times: 10)
  bench.write(8s, 1s)
  bench.write(1s, 1s, times: 3)
  expect bench.findings == [:lost(7s, 17s)] and bench.gaps() == [(10s, 17s)]
  expect bench.track.pieces.filter(piece => piece.is_unsure).map(piece => piece.start) == [17s]
  expect bench.track.rhythm.usual_pause() == 1s
}

test "small losses are reported once they add up" {
  var bench = Bench {}
  bench.write(1s, 1s, times: 10)
  for _ in 0..4 {
    bench.write(1.3s, 1s)
    bench.write(1s, 1s, times: 5)
  }

  expect bench.findings is [:lost(amount, _)] and 1.1s < amount <= 1.2s
}

test "a clock that's a little fast or slow is no fault, even after hours" {
  var bench = Bench {}
  bench.write(each(4.999s, 5.001s), 5s, times: 5000)
  expect bench.findings == [] and bench.gaps() == []
  expect (bench.track.settled - bench.now).abs() < 10ms
}

test "a recorder at the wrong rate is found out" {
  var slow = Bench {}, fast = Bench {}
  slow.write(1s, 919ms, times: 30)
  fast.write(1s, 2s, times: 10)
  expect slow.findings.first() is some(:lost(_, _)) and fast.findings.first() is some(:surplus)
}

test "a recorder that starts late has lost nothing that it was recording" {
  var bench = Bench {}
  bench.write(31s, 1s)
  bench.write(1s, 1s, times: 5)
  expect bench.findings == [] and bench.gaps() == [(0s, 30s)]
}

test "the end of a file goes before the next file, even if it's written after it" {
  var bench = Bench {}
  tail = each(200ms, 1.5s)
  bench.write(2s, 2s, times: 5)
  bench.next_file()
  bench.write(tail + 2s, 2s)
  bench.findings.append(bench.track.add(write_of(0, 10s, 10s + tail, bench.now + 1s)))
  bench.write(2s, 2s, times: 3)
  expect bench.findings == [] and bench.gaps() == []
  expect bench.track.pieces.map(piece => piece.file).is_sorted()
}

test "a change of file that loses too much is reported" {
  var bench = Bench {}
  bench.write(1s, 1s, times: 10)
  bench.next_file()
  bench.write(3s, 1s)
  expect bench.track.finish() == [:lost(2s, 12s)] and bench.gaps() == [(10s, 12s)]
}

test "a time leads to the byte that was recorded then" {
  var bench = Bench {}
  bench.write(1s, 3s)
  bench.write(1s, 1s, times: 5)
  piece = bench.track.piece_from(0s) else panic("the first write covers it")
  expect piece.byte_at(0s, mono) == mono.bytes_in(2s) and piece.end == 1s
}

test "whatever is written, pieces are in order and none is later than the last write" (
  writes: List<(u16, u16, Bool)>,
) {
  var bench = Bench {}
  for (after, length, is_new_file) in writes {
    if is_new_file { bench.next_file() }
    bench.write(1ms * Int(after), 1ms * (Int(length) + 1))
  }

  _ = bench.track.finish()
  pieces = bench.track.pieces
  expect pieces.all(piece => piece.start < piece.end <= bench.now)
  for index in 1..pieces.size { expect pieces[index - 1].end <= pieces[index].start }
}

// These count steps of 50 ms, so together they're the whole slack.
type Loss = Int where 0 <= it <= 4
type Delay = Int where 0 <= it <= 6

test "writes that are late by turns and changes of file raise no alarm" (
  writes: List<(Delay, Loss?)>,
) {
  var bench = Bench {}, late = 0s
  burst = each(400ms, 2s, 9s)
  for (delay, loss) in writes {
    if loss is not none { bench.next_file() }
    bench.write(burst - late + 50ms * (delay + (loss else 0)), burst)
    late = 50ms * delay
  }

  expect bench.findings == [] and bench.track.finish() == []
}

// A file that begins with late writes is placed late, and is squeezed once they're on time again.
test "files that each begin a little late don't add up to a surplus" {
  var bench = Bench {}
  bench.write(4s, 4s, times: 5)
  for _ in 0..20 {
    bench.next_file()
    bench.write(4s + 200ms + 300ms, 4s)
    bench.write(4s, 4s)
    bench.write(4s - 300ms, 4s)
    bench.write(4s, 4s, times: 12)
  }

  expect bench.findings == []
}
