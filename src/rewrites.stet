// Judges a file that has taken the place of earlier recordings. It may be one of them being put
// back, or have zeros where their sound was, and neither of those may pass for new sound.
import ./catalog { Catalog, Listed }
import ./copies { Copies }
import ./file_record { Copied, File }
import ./marks { Mark }
import ./reading
import ./sound
import ./track { FileId }

// A shorter run of equal frames may be part of a sound.
const shortest_flat = 10ms

// A new file's first write may have sound from this long before the last write of the one before.
const longest_delay = 2s

pub type Finding =
  // It has no sign of an earlier recording, and is judged as any other file is.
  | unrelated
  // So far it's only an earlier recording again.
  | put_back(Copied)
  // Only from this byte on can its sound be new.
  | new_from(Size)
  // It may be the start of an earlier recording, and mustn't be read until it's longer.
  | too_short_to_tell

// A file that has grown, and the recordings whose place it has taken.
data Rewrite {
  copies: read Copies,
  catalog: read Catalog,
  file: read File,
  listed: read Listed,
  displaced: List<FileId>,
}

// Judges what a file has gained. `idle` is the time since the recorder last wrote, and
// `on_progress` is called for each window that's read.
pub fn judge(
  copies: Copies,
  catalog: Catalog,
  file: File,
  listed: Listed,
  idle: Duration,
  on_progress: fn(),
) -> Finding {
  displaced = catalog.displaced_by(file)
  if displaced.is_empty() { return :unrelated }
  rewrite = Rewrite { copies, catalog, file, listed, displaced }

  // A checksum comes first, since it's the only proof. It overrules anything that was guessed at an
  // earlier look, even if the file was then read as sound.
  if rewrite.last_match(on_progress) is some(copied) {
    return rewrite.judge_by_match(copied, on_progress)
  }

  // The rest is guessed from where the file's first sound would be, so it's too late once that's
  // read.
  if rewrite.was_read() { return :unrelated }
  if file.followed > 0 {
    :new_from(rewrite.first_new_byte(on_progress))
  } else {
    rewrite.judge_from_start(idle, on_progress)
  }
}

fn Rewrite.was_read(self) -> Bool { @catalog.first_heard(@file.id) is not none }

// Returns the last of the earlier recordings' marks that's in what the file has gained.
fn Rewrite.last_match(self, on_progress: fn()) -> Copied? {
  var latest: Copied? = none
  for id in @displaced {
    for mark in reverse @catalog.marks_of(id) {
      if mark.to <= (latest?.mark.to else @file.followed) { break }
      if mark.to > @listed.size { continue }
      on_progress()
      if @holds(mark) { latest = Copied { of: id, mark } }
    }
  }

  latest
}

fn Rewrite.judge_by_match(self, copied: Copied, on_progress: fn()) -> Finding {
  // What has been read already was no new sound either, and calling it a copy takes that back.
  if @was_read() or @copies.still_repeats(@catalog, copied, @listed) { return :put_back(copied) }
  :new_from(@skip_remains(copied.of, copied.mark.to, on_progress))
}

// For a file whose start is accounted for, as what was left by a cut or skipped at an earlier look.
fn Rewrite.first_new_byte(self, on_progress: fn()) -> Size {
  from = @file.followed

  // At a cut or within a window, what follows may be earlier sound that's too short for a checksum.
  continued = @displaced.first_where(id => {
    @catalog.file(id).size_left() == from
      or @catalog.marks_of(id).any(mark => mark.from < from < mark.to)
  })

  if continued is some(id) {
    @skip_remains(id, from, on_progress)
  } else {
    @skip_equal_frames(from, on_progress)
  }
}

// For a file of which nothing is accounted for yet.
fn Rewrite.judge_from_start(self, idle: Duration, on_progress: fn()) -> Finding {
  // Zeros come first. A short file of them could pass for the flat start of an earlier recording,
  // and would then be waited for.
  for id in @displaced {
    if @wiped_size(id, idle, on_progress) is some(size) { return :new_from(size) }
  }

  // Waiting comes before guessing, since a file that grows to a checksum needs no guess.
  if @displaced.any(id => @may_be_start_of(id)) { return :too_short_to_tell }

  // It may have only what the other had before the meeting, of which just the head has a mark.
  for id in @displaced {
    if @catalog.file(id).head is some(head) and @holds(head) {
      from = min(@catalog.marks_of(id)[0].from, @listed.size)
      return :new_from(@skip_remains(id, from, on_progress))
    }
  }

  :unrelated
}

// If the file has only zeros where this recording had its marks, returns how much of it was wiped.
// A recorder with a dead input may be writing them, but then they're fresh, there was time for
// them, and they're all that the file has.
fn Rewrite.wiped_size(self, id: FileId, idle: Duration, on_progress: fn()) -> Size? {
  (known, marks, size) = (@catalog.file(id).followed, @catalog.marks_of(id), @listed.size)
  start = [marks[0].to, marks[0].from].first_where(edge => edge < min(known, size)) else 0
  end = @skip_equal_frames(start, on_progress)
  is_being_recorded = @listed.is_fresh
    and end == size
    and end != known
    and @copies.format.duration(end) <= idle + longest_delay
  last = marks.last_where(mark => mark.to <= size)?.from else size
  if end == start or end < last or is_being_recorded { return none }
  @skip_window(id, end)
}

// Whether the file is too short for this recording's first mark, and begins as that might have.
fn Rewrite.may_be_start_of(self, id: FileId) -> Bool {
  first = @catalog.marks_of(id)[0]
  if first.to <= @listed.size { return false }

  if @catalog.file(id).head is some(head) {
    return @listed.size < head.to or (@listed.is_fresh and @holds(head))
  }

  // The first window has no mark, and nor has any that's flat.
  (step, end) = (@copies.format.bytes_in(sound.window), min(@listed.size, first.from))
  if end <= step { return true }
  @catalog.first_heard(id) == 0 and sound.is_flat(@copies.format, @read(max(end - step, step), end))
}

// Returns the first byte past all that may remain of this recording, which the file has up to
// `from`. Zeros in place of the rest are a loss, however far they run, and the window at each end
// of them may be mixed.
fn Rewrite.skip_remains(self, id: FileId, from: Size, on_progress: fn()) -> Size {
  changed = @skip_window(id, @skip_equal_frames(from, on_progress))
  end = @skip_equal_frames(changed, on_progress)
  if end > changed { @skip_window(id, end) } else { end }
}

// Returns the end of this recording's mark that has this byte, or else the byte itself. It stops at
// the end of the file.
fn Rewrite.skip_window(self, id: FileId, byte: Size) -> Size {
  end = @catalog.marks_of(id).first_where(mark => mark.from <= byte < mark.to)?.to else byte
  min(end, @listed.size)
}

// Returns the end of the run of equal frames that begins at this byte, or that byte if there's no
// such run. Any one value counts as zeros.
fn Rewrite.skip_equal_frames(self, from: Size, on_progress: fn()) -> Size {
  format = @copies.format
  (frame, step) = (format.frame_bytes(), format.bytes_in(sound.window))
  var end = from + frame
  while end < @listed.size {
    on_progress()
    frames = @read(end - frame, min(end + step, @listed.size))
    var same = frame
    while same < frames.size and frames[same] == frames[same - frame] { same += 1 }
    end += format.whole_frames(same) - frame
    if same < frames.size { break }
  }

  if end - from >= format.bytes_in(shortest_flat) { end } else { from }
}

fn Rewrite.read(self, from: Size, to: Size) -> List<u8> {
  reading.read(@copies.folder, @listed, from, to)
}

fn Rewrite.holds(self, mark: Mark) -> Bool { reading.holds(@copies.folder, @listed, mark) }
