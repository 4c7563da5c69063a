import system { FakeDisk }
import ./file_record { File }
import ./fingerprint_helpers { file_of, window_bytes, write_of }
import ./signals { Signal, mono }

with Fs, Disk, FileInfo, FileControl = FakeDisk.new()

const watched_until = Moment.epoch() + 1h

fn speech(seed: Int) -> List<u8> { file_of(List.filled(10, Signal.speech), seed) }

// The files are 0.raw, 1.raw and so on.
fn wanted_for(files: [List<u8>], has_marks: Bool = true) -> List<Wanted> {
  List.filled_by(files.size, id => {
    var write = track.Write { ..write_of(files[id]), file: id }
    if not has_marks { write.marks.clear() }
    print = fingerprint.of_files([:wrote(:main, write)], :main, mono).get(id) else never
    file = File { id, name: "{id}.raw", inode: id, followed: files[id].size }
    Wanted { file, print, written_by: watched_until }
  })
}

// Puts these files in a folder, with inodes of their own.
fn find_among(
  files: [(Str, List<u8>)],
  wanted: [Wanted],
  modified: Moment = watched_until + 1s,
) -> Recordings {
  var listing = List<Listed>()
  for (name, bytes) in files {
    Fs.files["a/{name}"] = bytes
    listing.push(Listed { name, inode: 100 + listing.size, size: bytes.size, modified })
  }

  find("a", listing, wanted)
}

// Returns each file's name now, and how many of its windows are left.
fn Recordings.summary(self) -> List<(FileId, Text, Int)> {
  @found.map((id, each) => (id, copy each.name, each.remains.marks.size)).sorted()
}

test "files are known by their sound, whatever their names" {
  found = find_among([("0.raw", speech(1)), ("1.raw", speech(7)), (".x", speech(0))], wanted_for([
    speech(0),
    speech(1),
    speech(2),
  ]))

  expect found.summary() == [(0, ".x", 10), (1, "0.raw", 10)]
}

test "a file that's renamed is found though it has lost both of its ends" {
  damaged = concat([speech(1)[..2500], speech(0)[2500..7 * window_bytes]])
  expect find_among([("x", damaged)], wanted_for([speech(0)])).summary() == [(0, "x", 4)]
}

test "of several files that have its sound, the one with the most is used" {
  files: List<(Str, List<u8>)> = [
    ("0.raw", copy speech(0)[..4 * window_bytes]),
    ("x", copy speech(0)[..8 * window_bytes]),
    ("y", copy speech(0)[..6 * window_bytes]),
  ]
  expect find_among(files, wanted_for([speech(0)])).summary() == [(0, "x", 8)]
}

test "a file that can't be read isn't found" {
  Fs.denied = ["a/0.raw"]
  expect find_among([("0.raw", speech(0))], wanted_for([speech(0)])).summary() == []
}

test "a file that's too short for a checksum is only used if it hasn't been touched" {
  short = file_of([:speech])
  expect find_among([("0.raw", short)], wanted_for([short]), watched_until).found.has(0)
  expect not find_among([("0.raw", short)], wanted_for([short])).found.has(0)
  expect not find_among([("0.raw", speech(1))], wanted_for([short]), watched_until).found.has(0)
}

test "a flat file may have any name, but only in the right folder" {
  (long, short) = (file_of([:zeros, :zeros, :zeros]), file_of([:zeros, :zeros]))
  wanted = wanted_for([speech(0), long, short, short])
  expect find_among([("x", long), ("y", short), ("z", speech(0))], wanted).summary().size == 3
  expect find_among([("x", long), ("y", short), ("z", speech(1))], wanted).summary() == []
}

test "the files of a journal with no checksums are known by their names" {
  found = find_among(
    [("0.raw", speech(0)), ("1.raw", copy speech(1)[..9 * window_bytes]), ("x", speech(2))],
    wanted_for([speech(0), speech(1), speech(2)], has_marks: false),
  )

  expect found.summary() == [(0, "0.raw", 10)] and found.found.get(0)?.is_checked == false
}

test "just the bytes that are asked for are read, and only while they stay the same" {
  found = find_among([("0.raw", speech(0))], wanted_for([speech(0)]))
  var bytes = List<u8>()
  found.read(0, 1234, 5678, frames => bytes.extend(frames))
  expect bytes == speech(0)[1234..5678] and found.count(0, 1234, 5678) == bytes.size

  Fs.files["a/0.raw"] = each(concat([speech(1)[..2], speech(0)[2..]]), [])
  expect found.read(0, 0, 5678, _ => panic("that isn't what was heard")) fails error.Error { .. }
}
