// Lays the two recorders' tracks side by side.
import json { Json }
import ./sound { Sound }
import ./track { FileId, Track }

pub type Side = main | backup
pub Side is Json

pub fn Side.other(self) -> Side {
  if self is :main { :backup } else { :main }
}

// `to` is where the piece that has the sound ends in its file.
pub data Heard { file: FileId, sound: Sound, is_unsure: Bool = false, to: Size = 0 }

// A time in which nothing changes on either recorder. A side is none if it recorded nothing then.
pub data Span { start: Duration, end: Duration, main: Heard?, backup: Heard? } where start < end

pub fn Span.heard(self, side: Side) -> Heard? {
  if side is :main { @main } else { @backup }
}

pub fn Span.sound(self, side: Side) -> Sound? { @heard(side)?.sound }

pub fn Span.is_silent(self, side: Side) -> Bool {
  @sound(side) is some(sound) and sound.is_silent()
}

// Whether this recorder was silent or recorded nothing.
pub fn Span.is_blank(self, side: Side) -> Bool { @is_silent(side) or @sound(side) is none }

pub fn Span.length(self) -> Duration { @end - @start }

// Whether `heard` is what this track has throughout the time from `start` to `end`.
pub spec fn is_true_of(heard: Heard?, recorded: Track, start: Duration, end: Duration) -> Bool {
  if heard is some(found) {
    any piece in recorded.pieces {
      piece.start <= start
        and end <= piece.end
        and piece.file == found.file
        and piece.sound == found.sound
        and piece.to == found.to
    }
  } else {
    every piece in recorded.pieces { piece.end <= start or end <= piece.start }
  }
}

// Whether each span begins where the one before it ends.
pub spec fn are_joined(spans: [Span]) -> Bool {
  every i in 1..spans.size { spans[i].start == spans[i - 1].end }
}

// Whether the spans run from the start of the meeting to `end`, with no hole and no overlap.
pub spec fn run_to(spans: [Span], end: Duration) -> Bool {
  are_joined(spans) and (spans.first()?.start else 0s) == 0s and (spans.last()?.end else 0s) == end
}

pub proof fn are_within(spans: [Span], end: Duration) {
  require run_to(spans, end)

  claim end >= 0s and every span in spans { 0s <= span.start and span.end <= end }

  if spans.last() is some(last) { are_within(spans[..spans.size - 1], last.start) }
}

// Cuts the time from `start` to `end` wherever either track changes.
pub fn cut(main: Track, backup: Track, start: Duration, end: Duration) -> List<Span> {
  claim (result.last()?.end else start) == max(start, end)
  claim every span in result { start < span.end <= end }
  claim every i in 0..result.size {
    result[i].start == if i == 0 { start } else { result[i - 1].end }
  }

  claim every span in result {
    is_true_of(span.main, main, span.start, span.end)
      and is_true_of(span.backup, backup, span.start, span.end)
  }

  var spans = List<Span>(), at = start
  while at < end {
    (on_main, main_until) = heard_at(main, at, end)
    (on_backup, until) = heard_at(backup, at, main_until)
    spans.push(Span { start: at, end: until, main: on_main, backup: on_backup })
    at = until
  }

  spans
}

// Returns what a track has at this time, and how long that lasts, up to `end` at the most.
fn heard_at(recorded: Track, at: Duration, end: Duration) -> (Heard?, Duration) {
  piece = recorded.piece_from(at) else return (none, end)
  if piece.start > at { return (none, min(piece.start, end)) }
  heard = Heard { file: piece.file, sound: piece.sound, is_unsure: piece.is_unsure, to: piece.to }
  (heard, min(piece.end, end))
}
