// Tells a copy of one of the meeting's files from a new recording. A stuck input writes equal files
// too, so it takes a window of sound that's neither flat nor part of a loop to show a copy.
import ./catalog { Catalog, Listed }
import ./file_record { Copied }
import ./folder
import ./loops
import ./marks { Mark }
import ./pcm { Format }
import ./reading
import ./sound { Ear }
import ./track { FileId }

// Nearly every new recording is told from all the others by the end of its first few bytes. Those
// before that may be a header, which some recorders go back to fill in.
const head_size = 512
const compared_size = 64

pub type Verdict =
  // It has new sound from this byte on.
  | new_from(Size)
  | copied(Copied)
  // It has begun as another file does, and has nothing yet that would tell them apart.
  | may_be_copy

pub type Copies {
  pub readonly folder: Path,
  pub readonly format: Format,
  heads: Map<FileId, List<u8>> = Map(),
}

pub fn Copies.new(folder: Path, format: Format) -> Copies { Copies { folder, format } }

// A file that may have been copied. It's `listed` if it's in the folder, and whole.
data Original { id: FileId, size: Size, listed: Listed? }

// Judges a new file, of which the bytes up to `followed` have told nothing. `ear` has heard all
// that the recorder wrote until then. `on_progress` is called for each window.
pub fn Copies.judge(
  edit self,
  catalog: Catalog,
  id: FileId,
  listed: Listed,
  candidates: [FileId],
  ear: Ear,
  on_progress: fn(),
) -> Verdict {
  head = reading.read(@folder, listed, 0, min(listed.size, head_size))
  var alike = candidates.filter(other => other != id and @begins_as(catalog, other, listed, head))
  if alike.is_empty() { return :new_from(0) }

  step = @format.bytes_in(sound.window)
  var listener = copy ear, end = catalog.file(id).followed
  while end < listed.size and not alike.is_empty() {
    on_progress()
    added = min(step, listed.size - end)
    end += added
    from = max(end - step, 0)
    frames = reading.read(@folder, listed, from, end)
    is_loop = listener.hear(frames.last_items(added)).sound.is_looping()
    if is_loop or from < step or not sound.is_distinctive(@format, frames) { continue }

    var originals = alike.map(other => @original(catalog, other))
    originals.retain(original => end <= original.size and @agrees(catalog, original, listed, end))
    alike = originals.map(original => original.id)
    original = originals.first_where(each => {
      @mark_before(catalog, each, end) is some(mark)
        and mark.to > from
        and @agrees(catalog, each, listed, min(listed.size, each.size))
    }) else continue

    if @comes_round_again(catalog, original, from, frames) { continue }
    if listed.size > original.size { return :new_from(original.size) }
    return :copied(Copied { of: original.id, mark: Mark.of(from, frames) })
  }

  if alike.is_empty() { :new_from(0) } else { :may_be_copy }
}

// Returns the mark of a file's first bytes, if they've been remembered and would show a copy.
pub fn Copies.head_of(self, id: FileId) -> Mark? {
  known = try @heads.get(id)
  frames = known[..@format.whole_frames(known.size)]
  if sound.is_distinctive(@format, frames) { Mark.of(0, frames) } else { none }
}

// Whether what has been added to a copy is more of its original.
pub fn Copies.still_repeats(self, catalog: Catalog, copied: Copied, listed: Listed) -> Bool {
  if not catalog.files.has(copied.of) { return false }
  original = @original(catalog, copied.of)
  listed.size <= original.size and @agrees(catalog, original, listed, listed.size)
}

// Keeps a file's first bytes, so that each new file is compared with it at no cost, even once it
// has left.
pub fn Copies.remember(edit self, id: FileId, listed: Listed) {
  if @heads.has(id) or listed.size < head_size { return }
  @heads[id] = reading.try_read(@folder, listed, 0, head_size) else return
}

fn Copies.begins_as(edit self, catalog: Catalog, id: FileId, listed: Listed, head: [u8]) -> Bool {
  if not @heads.has(id) and @original(catalog, id).listed is some(found) { @remember(id, found) }
  if @heads.get(id) is some(known) {
    return known.first_items(head.size).ends_with(head.last_items(compared_size))
  }

  catalog.marks_of(id).first() is some(mark)
    and mark.to <= listed.size
    and reading.holds(@folder, listed, mark)
}

// Whether a file has the last that's known of the original's sound before this byte.
fn Copies.agrees(self, catalog: Catalog, original: Original, listed: Listed, end: Size) -> Bool {
  mark = @mark_before(catalog, original, end) else return true
  reading.holds(@folder, listed, mark)
}

// An original that can't be read is known by its marks, and mustn't hold up a new recording.
fn Copies.mark_before(self, catalog: Catalog, original: Original, end: Size) -> Mark? {
  from = max(end - @format.bytes_in(sound.window), 0)
  if original.listed is some(listed)
      and reading.try_read(@folder, listed, from, end) is some(frames) {
    return Mark.of(from, frames)
  }

  known = catalog.marks_of(original.id)
  known[..known.partition_point(mark => mark.to <= end)].last()
}

// A loop's first turn sounds new, until it repeats in the original or in the files after that.
fn Copies.comes_round_again(
  self,
  catalog: Catalog,
  original: Original,
  from: Size,
  frames: [u8],
) -> Bool {
  wanted = @format.bytes_in(loops.longest_loop) + frames.size
  var ahead = List<u8>(), at = from
  for id in [original.id] + catalog.with_sound().filter(id => id > original.id) {
    Original { size, listed, .. } = @original(catalog, id)
    end = min(size, at + wanted - ahead.size)
    if end <= at { break }
    ahead.append(reading.try_read(@folder, listed else break, at, end) else break)
    at = 0
  }

  ahead.size > 0 and ahead[1..].contains(frames)
}

fn Copies.original(self, catalog: Catalog, id: FileId) -> Original {
  file = catalog.file(id)
  absent = Original { id, size: file.followed, listed: none }
  if not file.can_grow() { return absent }
  listed = folder.try_look_up(@folder, file.name) else return absent
  if listed.inode != file.inode { return absent }
  Original { id, size: @format.whole_frames(listed.size), listed }
}
