// Keeps track of one recorder's files as they're created, renamed, cut short, overwritten and
// removed.
import ./file_record { Copied, File }
import ./marks { Hole, Mark }
import ./track { FileId, Write }

// A power cut takes what the system hadn't yet written out, which is within about the last minute.
// That's this many marks.
const recent_marks = 240

// A file that changes without growing is checked at about this many places.
const probe_count = 64

// A file in a listing of the folder. It `is_fresh` if it was written in the last few seconds.
pub data Listed { name: Text, inode: Int, size: Size, modified: Moment, is_fresh: Bool = false }

// Some bytes of a file.
pub data Extent { file: FileId, from: Size, to: Size }

pub fn Extent.size(self) -> Size { @to - @from }

pub type Catalog {
  // These are in the order that they were found.
  pub readonly files: Map<FileId, File> = Map(),
  // All that has been listened to, in that order.
  pub readonly heard: List<Extent> = [],
  marks: Map<FileId, List<Mark>> = Map(),
  // How each file was listed when its marks were last found, so that they aren't read again.
  recognized: Map<FileId, Listed> = Map(),
  // How each was listed when it was last looked at for holes.
  inspected: Map<FileId, Listed> = Map(),
}

pub fn Catalog.new() -> Catalog { Catalog {} }

pub fn Catalog.put(edit self, file: File) { @files[file.id] = file }

// A damaged journal may have left holes in the numbering.
fn Catalog.free_id(self) -> FileId {
  var id = @files.size
  while @files.has(id) { id += 1 }
  id
}

pub fn Catalog.file(self, id: FileId) -> read File {
  @files.get(id) else panic("a file is cataloged before its writes, and is never taken out")
}

pub fn Catalog.follow_to(edit self, id: FileId, followed: Size) {
  @put(File { ..@file(id), followed })
}

pub fn Catalog.add_write(edit self, write: Write) {
  @follow_to(write.file, write.to)
  if @heard.last() is some(last) and last.file == write.file and last.to == write.from {
    @heard[@heard.size - 1].to = write.to
  } else {
    @heard.push(Extent { file: write.file, from: write.from, to: write.to })
  }

  if not write.marks.is_empty() { @marks.get_or_insert(write.file, []).extend(write.marks) }
}

pub fn Catalog.marks_of(self, id: FileId) -> [Mark] { @marks.get(id) else [] }

// Returns the first byte of a file that was listened to, if any was.
pub fn Catalog.first_heard(self, id: FileId) -> Size? {
  @heard.first_where(extent => extent.file == id)?.from
}

// The recordings whose place a file has taken, and whose sound it may be about to have again. It's
// no longer taken for one once it has had a whole window of other sound.
pub fn Catalog.displaced_by(self, file: File) -> List<FileId> {
  @files.filter_map((id, other) => {
    // An inode that's used again after a file has left shows nothing.
    is_displaced = if other.has_left() {
      other.name == file.name
    } else {
      other.has_lost_its_end() and (other.inode == file.inode or other.name == file.name)
    }

    if not is_displaced or other.copied is not none or other.followed <= file.followed {
      return none
    }

    start = @first_heard(file.id) else file.followed
    known = @marks_of(id)
    next = known.get(known.partition_point(mark => mark.from < start))
    if known.is_empty() or (next is some(mark) and mark.to <= file.followed) { none } else { id }
  })
}

// The recordings that have had some sound in the meeting, in the order that it was heard.
pub fn Catalog.with_sound(self) -> List<FileId> {
  @marks.keys().filter(id => @file(id).copied is none)
}

// What a listing shows. `changed` has the files whose records are new or different, and `grown`
// those that have bytes past `followed`, with the earliest written first.
pub data Survey { changed: List<File>, grown: List<(FileId, Listed)> }

// Brings the catalog up to date with a listing of the whole folder. `is_recording` is only asked
// about new files, so a recording is still followed after it gets some other kind of name. `holds`
// says whether a file has a mark, or none if it can't be read.
pub fn Catalog.survey<E>(
  edit self,
  listing: [Listed],
  is_recording: fn(Str) -> Bool,
  holds: fn(Listed, Mark) -> Bool? fails E,
) -> Survey {
  found = @identify(listing, holds)
  changed = @update_known(listing, found, holds)
  added = @add_new(listing, found, is_recording)

  var grown = found.map((id, each) => (id, copy each.listed)) + added
  grown.retain(((id, listed)) => @file(id).can_grow() and listed.size > @file(id).followed)
  grown.sort_by(((id, listed)) => (listed.modified, id))
  Survey { changed: changed + added.map(((id, _)) => copy @file(id)), grown }
}

// Where a cataloged file is in a listing, and how many of its bytes are left there.
data Found { listed: Listed, size_left: Size }

// Brings the records of the cataloged files up to date, and returns those that have changed.
fn Catalog.update_known<E>(
  edit self,
  listing: [Listed],
  found: Map<FileId, Found>,
  holds: fn(Listed, Mark) -> Bool? fails E,
) -> List<File> {
  var changed = List<File>()
  for id, file in @files {
    updated = if found.get(id) is some(Found { listed, size_left }) {
      holes = @holes_in(file, listed, size_left, holds)
      File { ..file.found_with(size_left, holes), name: listed.name, inode: listed.inode }
    } else if file.is_present() {
      is_there = listing.any(listed => listed.inode == file.inode and listed.name == file.name)
      File { ..file, presence: if is_there { :overwritten } else { :left } }
    } else {
      continue
    }

    if updated != file { changed.push(updated) }
  }

  for file in changed { @put(file) }
  for id, each in found {
    if @marks.has(id) { @inspected[id] = each.listed }
  }

  changed
}

// Catalogs the recordings that are new in a listing, and returns them. What's added to a file after
// it was cut short is one too.
fn Catalog.add_new(
  edit self,
  listing: [Listed],
  found: Map<FileId, Found>,
  is_recording: fn(Str) -> Bool,
) -> List<(FileId, Listed)> {
  // By inode, how much is left of the files that were cut short. None of that is new sound.
  var remains = Map<Int, Size>(), inodes = Set<Int>()
  for id, Found { listed, size_left } in found {
    if @file(id).is_cut_short() {
      remains[listed.inode] = max(size_left, remains.get(listed.inode) else 0)
    } else {
      _ = inodes.add(listed.inode)
    }
  }

  var added = List<(FileId, Listed)>()
  for listed in listing {
    followed = remains.get(listed.inode) else 0
    is_new = if followed > 0 { listed.size > followed } else { is_recording(listed.name) }

    // A second name for a file, as in the middle of a rename by linking, isn't a new file.
    if not is_new or not inodes.add(listed.inode) { continue }
    id = @free_id()
    @put(File { id, name: listed.name, inode: listed.inode, followed })
    added.push((id, listed))
  }

  added
}

// Finds the cataloged files in a listing, and how much of each survives. A file keeps its inode
// when it's renamed, and keeps its name when it's replaced by a copy or its disk is mounted again.
fn Catalog.identify<E>(
  edit self,
  listing: [Listed],
  holds: fn(Listed, Mark) -> Bool? fails E,
) -> Map<FileId, Found> {
  var found = Map<FileId, Found>(), inodes = Set<Int>()

  // A copy that's put in its original's place becomes the original.
  for are_copies in [false, true] {
    var by_inode = Map<Int, FileId>()
    var by_name = Map<Text, FileId>()
    var cut_short = List<File>()
    for id, file in @files {
      if file.is_overwritten() or (file.copied is not none) != are_copies { continue }
      if file.is_cut_short() {
        cut_short.push(file)
      } else {
        by_inode[file.inode] = id
        by_name[file.name] = id
      }
    }

    if by_inode.is_empty() and cut_short.is_empty() { continue }
    for is_by_inode in [true, false] {
      for listed in listing {
        known = if is_by_inode { by_inode.get(listed.inode) } else { by_name.get(listed.name) }
        id = known else continue
        if found.has(id) or inodes.has(listed.inode) { continue }
        found[id] = Found { listed, size_left: @recognize(id, listed, holds) else continue }
        _ = inodes.add(listed.inode)
      }

      // These share their place in the folder with whatever was added after the cut.
      for file in cut_short {
        if found.has(file.id) { continue }
        listed = listing.first_where(each => {
          if is_by_inode { each.inode == file.inode } else { each.name == file.name }
        }) else continue

        found[file.id] = Found {
          listed,
          size_left: @recognize(file.id, listed, holds) else continue,
        }
      }
    }
  }

  found
}

// Returns the holes that a file has now. Reading all of it would hold up the warnings, so that's
// only done once a probe finds a mark that has changed, or one in a hole that has been put back.
fn Catalog.holes_in<E>(
  self,
  file: File,
  listed: Listed,
  size_left: Size,
  holds: fn(Listed, Mark) -> Bool? fails E,
) -> List<Hole> {
  before = @inspected.get(file.id)
  is_untouched = before?.modified == listed.modified and before?.inode == listed.inode
  if is_untouched or file.copied is not none { return file.holes }

  all = @marks_of(file.id)
  left = all[..all.partition_point(mark => mark.to <= size_left)]
  probes = @probes_for(file, listed, left)
  is_as_before = probes.all(mark => holds(listed, mark) != file.is_in_hole(mark.to))
  if is_as_before { file.holes } else { marks.holes(left, mark => holds(listed, mark) == false) }
}

// Picks the few of a file's marks at which damage would be likeliest to show.
fn Catalog.probes_for(self, file: File, listed: Listed, left: [Mark]) -> List<Mark> {
  // A file is recognized by its last mark, but whatever writes over it usually begins at its start.
  first = left.first_where(mark => not file.is_in_hole(mark.to)) else return []
  var probes: List<Mark> = [first]
  match @inspected.get(file.id) {
    // This run hasn't looked at it yet, and may follow a power cut. So probe all that it has of the
    // recorder's last minute, of which the later files have the rest.
    none => {
      later = @marks.map((id, each) => if id > file.id { each.size } else { 0 }).sum()
      probes.extend(left.last_items(max(recent_marks - later, 0)))
    }
    // It has changed without growing, so that may have been anywhere in it.
    some(before) if listed.size <= before.size => {
      for index in 0..left.size by left.size.ceil_div(probe_count) { probes.push(left[index]) }
    }
    // It's being recorded, and changes too often for any more probes.
    some(_) => {}
  }

  probes
}

type Unreadable {}

// Returns how many of a cataloged file's bytes this one still has, or none if it's another file.
fn Catalog.recognize<E>(
  edit self,
  id: FileId,
  listed: Listed,
  holds: fn(Listed, Mark) -> Bool? fails E,
) -> Size? {
  known = @file(id).size_left()
  if @recognized.get(id) == listed and listed.size >= known { return known }

  // A copy that's made again has lost nothing, and is just a new file.
  copied = @file(id).copied
  if copied is not none and listed.size < known { return none }
  own: [Mark] = if copied is some(Copied { mark, .. }) { [mark] } else { @marks_of(id) }
  surviving = marks.surviving(own, known, listed.size, mark => {
    holds(listed, mark) else fail Unreadable {}
  }) catch Unreadable(_) {
    return if listed.size < known { none } else { known }
  }

  // One that's still being copied back hasn't been cut short.
  if @file(id).has_left() and listed.is_fresh and surviving == listed.size < known { return none }

  if surviving == known and (@marks.has(id) or copied is not none) { @recognized[id] = listed }
  if surviving == 0 and known > 0 { none } else { surviving }
}

pub fn Catalog.has_only_grown<E>(
  edit self,
  id: FileId,
  listed: Listed,
  holds: fn(Listed, Mark) -> Bool? fails E,
) -> Bool {
  file = copy @file(id)
  file.can_grow() and listed.inode == file.inode and @recognize(id, listed, holds) == file.followed
}
