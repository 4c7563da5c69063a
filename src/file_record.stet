// What the journal says of one of a recorder's files, and what that means for its sound.
import json { Json }
import ./marks { Hole, Mark }
import ./track { FileId }

// A file that has `left` may have been moved elsewhere, and may come back, as when a disk is
// mounted again. One that's `overwritten` has other bytes in its place, so the watcher stops
// looking for it. `join` still looks, and uses any of its sound that has been put back.
pub type Presence = present | left | overwritten

// A file's damage is in `presence`, `cut_to` and `holes`, which journals have under those names. It
// may have all three kinds at once, so code asks the methods below and doesn't combine them itself.
pub data File {
  id: FileId,
  name: Text,
  inode: Int,
  // How many of its bytes are accounted for.
  followed: Size,
  presence: Presence = :present,
  // How many of those are left, if it has been cut short. What's added after that is a new File.
  cut_to: Size? = none,
  copied: Copied? = none,
  holes: List<Hole> = [],
  // Its first bytes, if it had them before the meeting, since those have no other mark.
  head: Mark? = none,
}

pub File is Json

// Says that a file is only a copy of another, and has the mark that showed it.
pub data Copied { of: FileId, mark: Mark }

pub fn File.is_present(self) -> Bool { @presence is :present }

pub fn File.has_left(self) -> Bool { @presence is :left }

pub fn File.is_overwritten(self) -> Bool { @presence is :overwritten }

pub fn File.is_cut_short(self) -> Bool { @cut_to is not none }

// Whether it's in the folder at its full length, so that any more bytes there would be its own.
pub fn File.can_grow(self) -> Bool { @is_present() and not @is_cut_short() }

// How many of the bytes that are accounted for haven't been cut off.
pub fn File.size_left(self) -> Size { @cut_to else @followed }

// Whether the sound that was read just before this byte is in a hole.
pub fn File.is_in_hole(self, to: Size) -> Bool { @holes.any(hole => hole.from < to <= hole.to) }

// Whether the sound that was read just before this byte is known to be gone. Leaving the folder
// doesn't show that.
pub fn File.has_lost(self, to: Size) -> Bool {
  @is_overwritten() or (@cut_to is some(size) and size < to) or @is_in_hole(to)
}

// Whether the last that was read from it is known to be gone, whatever else is left.
pub fn File.has_lost_its_end(self) -> Bool { @has_lost(@followed) }

pub fn File.has_new_cut(self, before: File) -> Bool { @is_cut_short() and @cut_to != before.cut_to }

pub fn File.has_new_hole(self, before: File) -> Bool { @holes.size > before.holes.size }

// Returns the record of a file that's in the folder, with this many bytes left but for these holes.
pub fn File.found_with(self, size_left: Size, holes: [Hole]) -> File {
  cut_to = if size_left < @followed { some(size_left) } else { none }
  File { ..self, presence: :present, cut_to, holes }
}

// Returns the record of a file that `join` has found. If that isn't whole, `end` is where the last
// of its sound ends. It only ever takes damage back, since `join` has its own check for the rest.
pub fn File.put_back(self, end: Size?, is_filled: fn(Hole) -> Bool) -> File {
  cut_to = if end is some(size) and not @has_lost(size) { @cut_to } else { end }
  File { ..self, presence: :present, cut_to, holes: @holes.filter(hole => not is_filled(hole)) }
}
