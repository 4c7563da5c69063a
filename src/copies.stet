// Tells a copy of one of the meeting's files from a new recording. A stuck input writes equal files
// too, so it takes a window of sound that's neither flat nor part of a loop to show a copy. A file
// that takes an earlier one's place is also checked for that one's sound, and for zeros instead.
import ./catalog { Catalog, Listed }
import ./file_record { Copied, File }
import ./folder
import ./marks { Mark }
import ./pcm { Format }
import ./reading
import ./sound { Ear }
import ./track { FileId }

// Nearly every new recording is told from all the others by the end of its first few bytes. Those
// before that may be a header, which some recorders go back to fill in.
const head_size = 512
const compared_size = 64

// A shorter run of equal frames may be part of a sound.
const shortest_flat = 10ms

// A new file's first write may have sound from this long before the last write of the one before.
const longest_delay = 2s

// A `recording` has new sound from this byte on. A file is `undecided` while it has begun as
// another does, and has nothing yet that would tell. It's a `stub` if that other is one that it has
// replaced, and then it isn't read until it does tell.
pub type Verdict = recording(from: Size) | copied(Copied) | undecided | stub

pub type Copies { folder: Path, format: Format, heads: Map<FileId, List<u8>> = Map() }

pub fn Copies.new(folder: Path, format: Format) -> Copies { Copies { folder, format } }

// A file that may have been copied. It's `listed` if it's in the folder, and whole.
data Original { id: FileId, size: Size, listed: Listed? }

// Judges a new file, of which the bytes up to `followed` have told nothing. `ear` has heard all
// that the recorder wrote until then. `on_progress` is called for each window.
pub fn Copies.judge(
  edit self,
  catalog: Catalog,
  id: FileId,
  listed: Listed,
  candidates: [FileId],
  ear: Ear,
  on_progress: fn(),
) -> Verdict {
  head = reading.read(@folder, listed, 0, min(listed.size, head_size))
  var alike = candidates.filter(other => other != id and @begins_as(catalog, other, listed, head))
  if alike.is_empty() { return :recording(0) }

  step = @format.bytes_in(sound.window)
  var listener = copy ear, end = catalog.file(id).followed
  while end < listed.size and not alike.is_empty() {
    on_progress()
    added = min(step, listed.size - end)
    end += added
    from = max(end - step, 0)
    frames = reading.read(@folder, listed, from, end)
    is_loop = listener.hear(frames.last_items(added)).is_looping()
    if is_loop or from < step or not sound.is_distinctive(@format, frames) { continue }

    var originals = alike.map(other => @original(catalog, other))
    originals.retain(original => end <= original.size and @agrees(catalog, original, listed, end))
    alike = originals.map(original => original.id)
    original = originals.first_where(each => {
      @mark_before(catalog, each, end) is some(mark)
        and mark.to > from
        and @agrees(catalog, each, listed, min(listed.size, each.size))
    }) else continue

    if @comes_round_again(catalog, original, from, frames) { continue }
    if listed.size > original.size { return :recording(original.size) }
    return :copied(Copied { of: original.id, mark: Mark.of(from, frames) })
  }

  if alike.is_empty() { :recording(0) } else { :undecided }
}

// Judges what a file has gained, by the marks of the recordings whose place it has taken. Returns
// none if there's no sign of their sound in that. `idle` is the time since the recorder last wrote.
pub fn Copies.judge_rewrite(
  self,
  catalog: Catalog,
  file: File,
  listed: Listed,
  idle: Duration,
  on_progress: fn(),
) -> Verdict? {
  displaced = catalog.displaced_by(file)
  var latest: Copied? = none
  for id in displaced {
    for mark in reverse catalog.marks_of(id) {
      if mark.to <= (latest?.mark.to else file.followed) { break }
      if mark.to > listed.size { continue }
      on_progress()
      if reading.holds(@folder, listed, mark) { latest = Copied { of: id, mark } }
    }
  }

  // What has been read already was no new sound either, and calling it a copy takes that back.
  was_read = catalog.first_heard(file.id) is not none
  if latest is some(copied) {
    if was_read or @still_repeats(catalog, copied, listed) { return :copied(copied) }
    return :recording(@end_of_old(catalog, copied.of, listed, copied.mark.to, on_progress))
  }

  if was_read or displaced.is_empty() { return none }
  for id in displaced {
    is_mid_window = catalog.marks_of(id).any(mark => mark.from < file.followed < mark.to)
    if is_mid_window or catalog.file(id).size_left() == file.followed {
      return :recording(@end_of_old(catalog, id, listed, file.followed, on_progress))
    }
  }

  if file.followed > 0 {
    return :recording(@end_of_flat(listed, file.followed, on_progress))
  }

  for id in displaced {
    if @end_of_blank(catalog, id, listed, idle, on_progress) is some(end) { return :recording(end) }
  }

  if displaced.any(id => @is_stub_of(catalog, id, listed)) { return :stub }

  // It may have only what the other had before the meeting.
  for id in displaced {
    if catalog.file(id).head is some(head) and reading.holds(@folder, listed, head) {
      from = min(catalog.marks_of(id)[0].from, listed.size)
      return :recording(@end_of_old(catalog, id, listed, from, on_progress))
    }
  }

  none
}

// If a file has only zeros where an earlier one had its marks, returns where they end. A recorder
// with a dead input may be writing them, but then they're fresh, there was time for them, and
// they're all that the file has.
fn Copies.end_of_blank(
  self,
  catalog: Catalog,
  id: FileId,
  listed: Listed,
  idle: Duration,
  on_progress: fn(),
) -> Size? {
  (known, marks) = (catalog.file(id).followed, catalog.marks_of(id))
  start = [marks[0].to, marks[0].from].first_where(edge => edge < min(known, listed.size)) else 0
  end = @end_of_flat(listed, start, on_progress)
  is_being_recorded = listed.is_fresh
    and end == listed.size
    and end != known
    and @format.duration(end) <= idle + longest_delay
  last = marks.last_where(mark => mark.to <= listed.size)?.from else listed.size
  if end == start or end < last or is_being_recorded { return none }
  min(past_mark(marks, end), listed.size)
}

// Whether a file is too short for the first mark of one that it has replaced, and may well be its
// start.
fn Copies.is_stub_of(self, catalog: Catalog, id: FileId, listed: Listed) -> Bool {
  first = catalog.marks_of(id)[0]
  if first.to <= listed.size { return false }

  if catalog.file(id).head is some(head) {
    return listed.size < head.to or (listed.is_fresh and reading.holds(@folder, listed, head))
  }

  // The first window has no mark, and nor has any that's flat.
  (step, end) = (@format.bytes_in(sound.window), min(listed.size, first.from))
  if end <= step { return true }
  catalog.first_heard(id) == 0
    and sound.is_flat(@format, reading.read(@folder, listed, max(end - step, step), end))
}

// Returns the mark of a file's first bytes, if they've been remembered and would show a copy.
pub fn Copies.head_of(self, id: FileId) -> Mark? {
  known = try @heads.get(id)
  frames = known[..@format.whole_frames(known.size)]
  if sound.is_distinctive(@format, frames) { Mark.of(0, frames) } else { none }
}

// Returns where new sound can begin in a file that has an earlier one's up to `from`. Zeros in
// place of the rest are a loss, however far they run, and the window at each end of them may be
// mixed.
fn Copies.end_of_old(
  self,
  catalog: Catalog,
  id: FileId,
  listed: Listed,
  from: Size,
  on_progress: fn(),
) -> Size {
  known = catalog.marks_of(id)
  changed = min(past_mark(known, @end_of_flat(listed, from, on_progress)), listed.size)
  end = @end_of_flat(listed, changed, on_progress)
  if end > changed { min(past_mark(known, end), listed.size) } else { end }
}

// Returns the end of the mark that has this byte, or else the byte itself.
fn past_mark(known: [Mark], byte: Size) -> Size {
  known.first_where(mark => mark.from <= byte < mark.to)?.to else byte
}

// Returns the end of the run of equal frames that begins at this byte, or that byte if there's no
// such run.
fn Copies.end_of_flat(self, listed: Listed, from: Size, on_progress: fn()) -> Size {
  (frame, step) = (@format.frame_bytes(), @format.bytes_in(sound.window))
  var end = from + frame
  while end < listed.size {
    on_progress()
    frames = reading.read(@folder, listed, end - frame, min(end + step, listed.size))
    var same = frame
    while same < frames.size and frames[same] == frames[same - frame] { same += 1 }
    end += @format.whole_frames(same) - frame
    if same < frames.size { break }
  }

  if end - from >= @format.bytes_in(shortest_flat) { end } else { from }
}

// Whether what has been added to a copy is more of its original.
pub fn Copies.still_repeats(self, catalog: Catalog, copied: Copied, listed: Listed) -> Bool {
  if not catalog.files.has(copied.of) { return false }
  original = @original(catalog, copied.of)
  listed.size <= original.size and @agrees(catalog, original, listed, listed.size)
}

// Keeps a file's first bytes, so that each new file is compared with it at no cost, even once it
// has left.
pub fn Copies.remember(edit self, id: FileId, listed: Listed) {
  if @heads.has(id) or listed.size < head_size { return }
  @heads[id] = reading.try_read(@folder, listed, 0, head_size) else return
}

fn Copies.begins_as(edit self, catalog: Catalog, id: FileId, listed: Listed, head: [u8]) -> Bool {
  if not @heads.has(id) and @original(catalog, id).listed is some(found) { @remember(id, found) }
  if @heads.get(id) is some(known) {
    return known.first_items(head.size).ends_with(head.last_items(compared_size))
  }

  catalog.marks_of(id).first() is some(mark)
    and mark.to <= listed.size
    and reading.holds(@folder, listed, mark)
}

// Whether a file has the last that's known of the original's sound before this byte.
fn Copies.agrees(self, catalog: Catalog, original: Original, listed: Listed, end: Size) -> Bool {
  mark = @mark_before(catalog, original, end) else return true
  reading.holds(@folder, listed, mark)
}

// An original that can't be read is known by its marks, and mustn't hold up a new recording.
fn Copies.mark_before(self, catalog: Catalog, original: Original, end: Size) -> Mark? {
  from = max(end - @format.bytes_in(sound.window), 0)
  if original.listed is some(listed)
      and reading.try_read(@folder, listed, from, end) is some(frames) {
    return Mark.of(from, frames)
  }

  known = catalog.marks_of(original.id)
  known[..known.partition_point(mark => mark.to <= end)].last()
}

// A loop's first turn sounds new, until it repeats in the original or in the files after that.
fn Copies.comes_round_again(
  self,
  catalog: Catalog,
  original: Original,
  from: Size,
  frames: [u8],
) -> Bool {
  wanted = @format.bytes_in(sound.longest_loop) + frames.size
  var ahead = List<u8>(), at = from
  for id in [original.id] + catalog.with_sound().filter(id => id > original.id) {
    Original { size, listed, .. } = @original(catalog, id)
    end = min(size, at + wanted - ahead.size)
    if end <= at { break }
    ahead.append(reading.try_read(@folder, listed else break, at, end) else break)
    at = 0
  }

  ahead.size > 0 and ahead[1..].contains(frames)
}

fn Copies.original(self, catalog: Catalog, id: FileId) -> Original {
  file = catalog.file(id)
  absent = Original { id, size: file.followed, listed: none }
  if not file.can_grow() { return absent }
  listed = folder.try_look_up(@folder, file.name) else return absent
  if listed.inode != file.inode { return absent }
  Original { id, size: @format.whole_frames(listed.size), listed }
}
