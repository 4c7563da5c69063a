// For tests of recognizing files. Makes short ones, and the writes that a watcher would have saved.
import ./marks { Mark }
import ./signals { Signal, mono, samples }
import ./sound
import ./track { Write }

pub const window_bytes = mono.bytes_in(250ms)

pub fn file_of(windows: [Signal], seed: Int = 0) -> List<u8> {
  var file = List<u8>()
  for n, signal in windows {
    file.append(samples(signal, 250ms * n, 250ms * (n + 1), seed))
  }

  file
}

// Hears a file in one write, as a follower does.
pub fn write_of(file: [u8]) -> Write {
  var sounds = List<sound.Sound>(), marks = List<Mark>()
  for index, frames in file.chunks(window_bytes) {
    sounds.push(if sound.is_flat(mono, frames) { :flat } else { :voice })
    if index > 0 and sounds[index] is not :flat {
      marks.push(Mark.of(window_bytes * index, frames))
    }
  }

  Write { file: 0, from: 0, to: file.size, at: 1s, sounds, marks }
}
