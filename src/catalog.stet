// Keeps track of one recorder's files as they're created, renamed, overwritten and removed.
import json { Json }
import ./track { FileId }

// A file that has `left` may have been moved elsewhere, and may come back, as when a disk is
// mounted again. One that's `overwritten` is gone for good.
pub type Presence = present | left | overwritten

// `followed` is how many of its bytes are accounted for.
pub data File { id: FileId, name: Text, inode: Int, followed: Size, presence: Presence = :present }

pub File is Json

// A file in a listing of the folder.
pub data Listed { name: Text, inode: Int, size: Size, modified: Moment }

pub fn File.has_only_grown(self, listed: Listed) -> Bool {
  @presence is :present and listed.inode == @inode and listed.size >= @followed
}

// `files` is in the order that they were found.
pub type Catalog { pub readonly files: Map<FileId, File> = Map() }

pub fn Catalog.new() -> Catalog { Catalog {} }

pub fn Catalog.put(edit self, file: File) { @files[file.id] = file }

// A damaged journal may have left holes in the numbering.
fn Catalog.free_id(self) -> FileId {
  var id = @files.size
  while @files.has(id) { id += 1 }
  id
}

pub fn Catalog.file(self, id: FileId) -> read File {
  @files.get(id) else panic("a file is cataloged before its writes, and is never taken out")
}

pub fn Catalog.follow_to(edit self, id: FileId, followed: Size) {
  @put(File { ..@file(id), followed })
}

// What a listing shows. `changed` has the files whose records are new or different, and `grown`
// those that have bytes past `followed`, with the earliest written first.
pub data Survey { changed: List<File>, grown: List<(FileId, Listed)> }

// Brings the catalog up to date with a listing of the whole folder. `is_recording` is only asked
// about new files, so a recording is still followed after it gets some other kind of name.
pub fn Catalog.survey(edit self, listing: [Listed], is_recording: fn(Str) -> Bool) -> Survey {
  found = @identify(listing)
  var changed = List<File>()
  for id, file in @files {
    updated = if found.get(id) is some(listed) {
      File { ..file, name: listed.name, inode: listed.inode, presence: :present }
    } else if file.presence is :present {
      is_there = listing.any(listed => listed.inode == file.inode and listed.name == file.name)
      File { ..file, presence: if is_there { :overwritten } else { :left } }
    } else {
      continue
    }

    if updated != file { changed.push(updated) }
  }

  for file in changed { @put(file) }

  var all = found.map((id, listed) => (id, listed))
  var inodes = Set.of(all.map(((_, listed)) => listed.inode))
  for listed in listing {
    // A second name for a file, as in the middle of a rename by linking, isn't a new file.
    if not is_recording(listed.name) or not inodes.add(listed.inode) { continue }
    file = File { id: @free_id(), name: listed.name, inode: listed.inode, followed: 0 }
    all.push((file.id, listed))
    @put(file)
    changed.push(file)
  }

  all.retain(((id, listed)) => listed.size > @file(id).followed)
  all.sort_by(((id, listed)) => (listed.modified, id))
  Survey { changed, grown: all }
}

// Finds the cataloged files in a listing. A file keeps its inode when it's renamed, and keeps its
// name when it's replaced by a longer copy or its disk is mounted again. Recordings only grow, so a
// file that's shorter than it was is another one.
fn Catalog.identify(self, listing: [Listed]) -> Map<FileId, Listed> {
  var by_inode = Map<Int, FileId>(), by_name = Map<Text, FileId>()
  for id, file in @files {
    if file.presence is :overwritten { continue }
    by_inode[file.inode] = id
    by_name[file.name] = id
  }

  var found = Map<FileId, Listed>(), inodes = Set<Int>()
  for is_by_inode in [true, false] {
    for listed in listing {
      known = if is_by_inode { by_inode.get(listed.inode) } else { by_name.get(listed.name) }
      id = known else continue
      if found.has(id) or listed.size < @file(id).followed { continue }
      if inodes.add(listed.inode) { found[id] = listed }
    }
  }

  found
}
