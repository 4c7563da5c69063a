// What the journal knows of the sound in one file, and how much of that sound a file still has.
import ./marks { Mark }
import ./meeting { Event }
import ./pcm { Format }
import ./sound
import ./spans { Side }
import ./track { FileId, Write }

// A file's first window has no checksum, and nor has any in the earliest journals.
type Evidence = checksum(u32) | flat | nothing

data Window { from: Size, to: Size, evidence: Evidence } where from < to

pub type Fingerprint {
  pub readonly format: Format,
  // These are in order, and don't overlap.
  windows: List<Window> = [],
  pub readonly last_write_at: Duration = 0s,
}

// Returns a fingerprint for each file that this recorder wrote to.
pub fn of_files(events: [Event], side: Side, format: Format) -> Map<FileId, Fingerprint> {
  var prints = Map<FileId, Fingerprint>()
  for event in events {
    if event is :wrote(which, write) and which == side {
      prints.get_or_insert(write.file, Fingerprint { format }).add(write)
    }
  }

  prints
}

fn Fingerprint.add(edit self, write: Write) {
  // A save that was tried again may have put a write in the journal twice.
  if write.from < (@windows.last()?.to else 0) { return }
  @last_write_at = write.at
  var from = write.from, next = 0
  for index, heard in write.sounds {
    var to = @format.part_way(write.from, write.to, index + 1, write.sounds.size)
    var evidence: Evidence = if heard is :flat { :flat } else { :nothing }

    // The marks have the true edges, which are a frame off if the write wasn't read to its end.
    if write.marks.get(next) is some(mark) {
      if mark.from == from {
        (to, evidence) = (mark.to, :checksum(mark.checksum))
        next += 1
      } else if mark.from - @format.frame_bytes() <= to {
        to = mark.from
      }
    }

    if from >= to { continue }
    @windows.push(Window { from, to, evidence })
    from = to
  }
}

pub fn Fingerprint.has_checksums(self) -> Bool {
  @windows.any(window => window.evidence is :checksum(_))
}

pub fn Fingerprint.is_flat(self) -> Bool { @windows.all(window => window.evidence is :flat) }

// Whether some of it was heard by a watcher that didn't yet keep checksums.
pub fn Fingerprint.predates_checksums(self) -> Bool {
  @windows.any(window => window.evidence is :nothing and window.from > 0)
}

// Returns the checksum that's `part` in `whole` of the way through those that it has.
pub fn Fingerprint.sample_mark(self, part: Int, whole: Int) -> Mark? {
  known = @windows.filter_map(window => {
    :checksum(checksum) = window.evidence else return none
    Mark { from: window.from, to: window.to, checksum }
  })

  known.get((known.size - 1) * part / whole)
}

// `marks` has one for each window that a file still has, in order, by which it can be checked again
// when it's used. It `is_whole` if that's every window.
pub data Remains { marks: List<Mark> = [], is_whole: Bool = false }

// `read` returns a file's bytes from one place to another, or none if it can't.
pub fn Fingerprint.remains(self, read: fn(Size, Size) -> List<u8>?) -> Remains {
  has_checksums = @has_checksums()
  var found = List<Mark?>(), is_recognized = not has_checksums
  for window in @windows {
    mark = read(window.from, window.to).map(frames => window.mark_in(frames, @format)) else none
    if mark is none and not has_checksums { return Remains {} }
    if mark is not none and window.evidence is :checksum(_) { is_recognized = true }
    found.push(mark)
  }

  if not is_recognized { return Remains {} }

  // A window with nothing to go by needs all to be as it was, up to a checksum on each side.
  for is_forward in [true, false] {
    var is_intact = true
    for step in 0..@windows.size {
      index = if is_forward { step } else { @windows.size - 1 - step }
      match @windows[index].evidence {
        :checksum(_) => is_intact = found[index] is not none
        :flat => if found[index] is none { is_intact = false }
        :nothing => if not is_intact { found[index] = none }
      }
    }
  }

  marks = found.filter_map(mark => mark)
  Remains { marks, is_whole: marks.size == @windows.size }
}

// Returns none if these frames aren't the ones that were heard.
fn Window.mark_in(self, frames: [u8], format: Format) -> Mark? {
  mark = Mark.of(@from, frames)
  is_same = match @evidence {
    :checksum(checksum) => mark.checksum == checksum
    :flat => sound.is_flat(format, frames)
    :nothing => true
  }

  if is_same { mark } else { none }
}

// Returns the marks that have some of these bytes.
pub fn Remains.marks_over(self, from: Size, to: Size) -> [Mark] {
  later = @marks[@marks.partition_point(mark => mark.to <= from)..]
  later[..later.partition_point(mark => mark.from < to)]
}

// How many of these bytes remain.
pub fn Remains.count(self, from: Size, to: Size) -> Size {
  @marks_over(from, to).sum(mark => min(mark.to, to) - max(mark.from, from))
}
