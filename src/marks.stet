// Recognizes a recording by the sound that was heard in it. Its name, inode and size don't settle
// that, since any of them may be used again, and a power cut may take its end.
import crc
import json { Json }

// The checksum of some of a file's bytes.
pub data Mark { from: Size, to: Size, checksum: u32 } where from < to

pub Mark is Json

pub fn Mark.of(from: Size, bytes: [u8]) -> Mark {
  Mark { from, to: from + bytes.size, checksum: crc.crc32(0, bytes) }
}

// Whether these are the bytes that it was made from.
pub fn Mark.matches(self, bytes: [u8]) -> Bool {
  bytes.size == @to - @from and crc.crc32(0, bytes) == @checksum
}

// A file that had `known` bytes, with these marks in order, may be one that has `size` now. Returns
// how many bytes at the start of that one are still the same, apart from any holes. With no mark to
// go by, it's all of them unless the file is shorter, since recordings only grow.
pub fn surviving<E>(
  marks: [Mark],
  known: Size,
  size: Size,
  holds: fn(Mark) -> Bool fails E,
) -> Size {
  claim if succeeds { result <= min(known, size) }

  common = min(known, size)
  within = marks[..marks.partition_point(mark => mark.to <= common)]
  last = within.last() else return if size < known { 0 } else { known }
  if holds(last) { return common }
  if not holds(within[0]) { return 0 }
  min(within[..within.partition_point(holds)].last()?.to else 0, common)
}

// Some bytes that have changed, in a file that still has its later sound.
pub data Hole { from: Size, to: Size }

pub Hole is Json

// Each hole runs from one mark that's intact to the next.
pub fn holes<E>(marks: [Mark], has_changed: fn(Mark) -> Bool fails E) -> List<Hole> {
  var found = List<Hole>(), intact_to = 0
  for index, mark in marks {
    if not has_changed(mark) {
      intact_to = mark.to
      continue
    }

    if found.last()?.from == intact_to { _ = found.pop() }
    found.push(Hole { from: intact_to, to: marks.get(index + 1)?.from else mark.to })
  }

  found
}
