// Reads a recorder's folder. Other threads make the calls, so a disk or a share that has stopped
// answering holds up only its own follower, and the stall is still reported.
import cores
import file_details
import io
import system
import ./catalog { Listed }

pub fn list(folder: Path) -> List<Listed> {
  cores.without_blocking(() => io.list(folder)).filter_map(entry => listed(entry.name, entry.stat))
}

fn listed(name: Str, stat: io.Stat) -> Listed? {
  if stat.kind is not :file { return none }
  Listed { name, inode: stat.inode, size: stat.size, modified: stat.modified.moment() }
}

// Returns none if the file has been renamed, replaced or cut short since it was listed.
pub fn read_part(folder: Path, file: Listed, from: Size, to: Size) -> List<u8>? {
  cores.without_blocking(() => {
    opened = file_details.open_regular_file(
      "{folder}/{file.name}"
    ) catch io.Error { reason: :missing, .. } {
      return none
    }

    if opened.stat().inode != file.inode { return none }
    opened.read_exact(from, to - from)
  })
}
