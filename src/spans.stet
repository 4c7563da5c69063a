// Lays the two recorders' tracks side by side.
import json { Json }
import ./sound { Sound }
import ./track { FileId, Piece, Track }

pub type Side = main | backup
pub Side is Json

pub fn Side.other(self) -> Side {
  if self is :main { :backup } else { :main }
}

pub data Heard { file: FileId, sound: Sound, is_unsure: Bool = false }

// A time in which nothing changes on either recorder. A side is none if it recorded nothing then.
pub data Span { start: Duration, end: Duration, main: Heard?, backup: Heard? } where start < end

pub fn Span.heard(self, side: Side) -> Heard? {
  if side is :main { @main } else { @backup }
}

pub fn Span.sound(self, side: Side) -> Sound? { @heard(side)?.sound }
pub fn Span.length(self) -> Duration { @end - @start }

// Cuts the time from `start` to `end` wherever either track changes.
pub fn cut(main: Track, backup: Track, start: Duration, end: Duration) -> List<Span> {
  var spans = List<Span>(), at = start
  while at < end {
    (on_main, main_until) = main.piece_at(at)
    (on_backup, backup_until) = backup.piece_at(at)
    until = min(min(main_until, backup_until), end)
    spans.push(Span { start: at, end: until, main: heard_in(on_main), backup: heard_in(on_backup) })
    at = until
  }

  spans
}

fn heard_in(piece: Piece?) -> Heard? {
  piece.map(found => Heard { file: found.file, sound: found.sound, is_unsure: found.is_unsure })
}
