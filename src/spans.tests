import ./limits { Limits }
import ./signals { mono }
import ./track { Write }

fn track_of(at: Duration, length: Duration, sounds: [Sound]) -> Track {
  var made = Track.new(mono, Limits {})
  _ = made.add(Write { file: 0, from: 0, to: mono.bytes_in(length), at, sounds })
  _ = made.finish()
  made
}

test "a span ends wherever either track changes" {
  spans = cut(track_of(4s, 4s, [:voice, :silent]), track_of(5s, 2s, [:noise]), 1s, 6s)
  expect spans.map(span => (span.start, span.end, span.sound(:main), span.sound(:backup))) == [
    (1s, 2s, :voice, none),
    (2s, 3s, :silent, none),
    (3s, 4s, :silent, :noise),
    (4s, 5s, none, :noise),
    (5s, 6s, none, none),
  ]
}

// A machine with no clock battery may begin a meeting in 1970, and take it up again today.
test "a span may be longer than `forever`" {
  recorded = track_of(4s, 4s, [:voice])
  expect cut(recorded, recorded, 0s, 500_000h).map(span => span.end) == [4s, 500_000h]
}
