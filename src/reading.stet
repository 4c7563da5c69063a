// Reads parts of a recorder's files, and checks them against their marks. Any file may change or go
// at any moment.
import cores
import file_details
import io
import ./catalog { Listed }
import ./marks { Mark }

// The file was renamed, replaced or cut short since it was listed.
pub type Changed {}

// For reading many parts of one file after the meeting, when no alarm is waiting on the disk.
pub type OpenFile { file: io.File }

pub fn OpenFile.new(folder: Path, name: Str) -> OpenFile {
  OpenFile { file: file_details.open_regular_file("{folder}/{name}") }
}

// Returns none if the file ends too soon.
pub fn OpenFile.read(self, from: Size, to: Size) -> List<u8>? { @file.read_exact(from, to - from) }

// Returns a mark's bytes, or none if the file no longer has them.
pub fn OpenFile.read_marked(self, mark: Mark) -> List<u8>? {
  bytes = try @read(mark.from, mark.to)
  if mark.matches(bytes) { bytes } else { none }
}

// Returns none if the file has changed. Another thread makes the calls, so a disk that has stopped
// answering holds up only its own follower.
pub fn read_if_unchanged(folder: Path, listed: Listed, from: Size, to: Size) -> List<u8>? {
  cores.without_blocking(() => {
    opened = OpenFile(folder, listed.name) catch io.Error { reason: :missing, .. } { return none }
    if opened.file.stat().inode != listed.inode { return none }
    opened.read(from, to)
  })
}

pub fn read(folder: Path, listed: Listed, from: Size, to: Size) -> List<u8> {
  read_if_unchanged(folder, listed, from, to) else fail Changed {}
}

// Returns none if the file has changed or can't be read.
pub fn try_read(folder: Path, listed: Listed, from: Size, to: Size) -> List<u8>? {
  read_if_unchanged(folder, listed, from, to) catch io.Error(_) { none }
}

// Whether a file still has a mark's bytes.
pub fn holds(folder: Path, listed: Listed, mark: Mark) -> Bool {
  mark.matches(read(folder, listed, mark.from, mark.to))
}

// Returns none if there's no telling, since the file has changed or can't be read.
pub fn try_holds(folder: Path, listed: Listed, mark: Mark) -> Bool? {
  mark.matches(try try_read(folder, listed, mark.from, mark.to))
}
