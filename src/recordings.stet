// Finds one recorder's files after the meeting, by their sound, and reads what's left of them.
import error
import io
import ./catalog { Listed }
import ./file_record { File }
import ./fingerprint { Fingerprint, Remains }
import ./marks { Mark }
import ./reading { OpenFile }
import ./track { FileId }

// A file that has been renamed is looked for by this many of its checksums, from first to last.
const probe_count = 5

// A file that had part of the meeting. Its time is no later than `written_by` unless it has
// changed.
pub data Wanted { file: File, print: Fingerprint, written_by: Moment }

// `name` is the one that it has now. It `is_checked` unless that name is all that it's known by.
pub data Recording { name: Text, remains: Remains, is_checked: Bool = true }

pub data Recordings { folder: Path, found: Map<FileId, Recording> = Map() }

pub fn find(place: Path, listing: [Listed], wanted: [Wanted]) -> Recordings {
  var recordings = Recordings { folder: place }
  for each in wanted {
    for listed in listing {
      if each.has_name_or_inode(listed)
          and (each.print.has_checksums() or each.is_untouched(listed)) {
        recordings.consider(each, listed)
      }
    }
  }

  for probe in 0..probe_count { recordings.search(listing, wanted, probe) }
  recordings.match_leftovers(listing, wanted)
  recordings
}

fn Wanted.has_name_or_inode(self, listed: Listed) -> Bool {
  listed.inode == @file.inode or listed.name == @file.name
}

fn Wanted.has_size(self, listed: Listed) -> Bool {
  @print.format.whole_frames(listed.size) == @file.followed
}

fn Wanted.is_untouched(self, listed: Listed) -> Bool {
  @has_size(listed) and listed.modified <= @written_by
}

fn Recordings.has_all_of(self, id: FileId) -> Bool { @found.get(id)?.remains.is_whole == true }

// Takes a file in the folder for the wanted one, if it has more of that one's sound than any so
// far.
fn Recordings.consider(edit self, wanted: Wanted, listed: Listed, is_checked: Bool = true) {
  id = wanted.file.id
  if @has_all_of(id) or @found.get(id)?.name == listed.name { return }
  opened = @try_open(listed) else return
  remains = wanted.print.remains((from, to) => try_read(opened, listed, from, to))
  if remains.marks.size > (@found.get(id)?.remains.marks.size else 0) {
    @found[id] = Recording { name: listed.name, remains, is_checked }
  }
}

// Looks in every file for one checksum of each that isn't whole yet. Regular writes put most of
// those at the same few places, and each place is read once.
fn Recordings.search(edit self, listing: [Listed], wanted: [Wanted], probe: Int) {
  var places = Set<(Size, Size)>(), owners = Map<Mark, List<Size>>()
  for index, each in wanted {
    if @has_all_of(each.file.id) { continue }
    mark = each.print.sample_mark(probe, probe_count - 1) else continue
    _ = places.add((mark.from, mark.to))
    owners.get_or_insert(mark, []).push(index)
  }

  if places.is_empty() { return }
  for listed in listing {
    opened = @try_open(listed) else continue
    for (from, to) in places {
      frames = try_read(opened, listed, from, to) else continue
      for index in owners.get(Mark.of(from, frames)) else [] { @consider(wanted[index], listed) }
    }
  }
}

// Files that can have no checksum get those that nothing else has accounted for. Any flat file will
// do for a flat one, so that isn't tried in a folder that has none of this recorder's other sound.
fn Recordings.match_leftovers(edit self, listing: [Listed], wanted: [Wanted]) {
  if @found.is_empty() and wanted.any(each => each.print.has_checksums()) { return }
  var taken = Set.of(@found.values().map(recording => recording.name))

  // If a name was used twice, it's the later file's.
  for index, each in reverse wanted {
    Wanted { file, print, .. } = each
    if @found.has(file.id) or print.has_checksums() or file.has_lost_its_end() { continue }
    is_flat = print.is_flat()
    if not is_flat and not print.predates_checksums() { continue }
    may_have_grown = index == wanted.size - 1
    candidates = listing.filter(listed => {
      not taken.has(listed.name)
        and (is_flat or each.has_name_or_inode(listed))
        and (may_have_grown or each.has_size(listed))
    })

    for listed in candidates.sorted_by(listed => (listed.name != file.name, listed.size)) {
      @consider(each, listed, is_checked: is_flat)
    }

    if @found.get(file.id) is some(recording) { _ = taken.add(recording.name) }
  }
}

fn Recordings.try_open(self, listed: Listed) -> OpenFile? {
  OpenFile(@folder, listed.name) catch io.Error(_) { none }
}

// What can't be read counts as not recorded.
fn try_read(opened: OpenFile, listed: Listed, from: Size, to: Size) -> List<u8>? {
  if to > listed.size { return none }
  opened.read(from, to) catch io.Error(_) { none }
}

pub fn Recordings.recording(self, id: FileId) -> read Recording {
  @found.get(id) else panic("only a file that was found is used")
}

// What the clerk should be told about a wanted file, after its name.
pub fn Recordings.news_of(self, id: FileId) -> Str? {
  found = @found.get(id) else return "is missing, unreadable or overwritten, and isn't used"
  if not found.remains.is_whole {
    return "is partly cut off, overwritten or unreadable, so only what's left is used"
  }

  if found.is_checked {
    none
  } else {
    "is known only by its name, since the journal is an early one"
  }
}

// Whether a file still has all of these bytes.
pub fn Recordings.has(self, id: FileId, from: Size, to: Size) -> Bool {
  @found.has(id) and @count(id, from, to) == to - from
}

// How many of these bytes of a file are still there.
pub fn Recordings.count(self, id: FileId, from: Size, to: Size) -> Size {
  @found.get(id)?.remains.count(from, to) else 0
}

// Passes on the bytes that `count` counts, a window at a time. Each is checked again first, since a
// file may change at any time.
pub fn Recordings.read<E>(self, id: FileId, from: Size, to: Size, add: fn([u8]) fails E) {
  recording = @recording(id)
  opened = OpenFile(@folder, recording.name)
  for mark in recording.remains.marks_over(from, to) {
    frames = opened.read_marked(mark)
      else fail error.other("{recording.name} changed while it was being joined, so try again")
    add(frames[max(from, mark.from) - mark.from..min(to, mark.to) - mark.from])
  }
}
