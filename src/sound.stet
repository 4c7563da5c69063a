// Says what kind of sound a recorder has written. Whether that's a fault depends on the other
// recorder, and is decided in inputs.stet.
import json { Json }
import ./loops { Loops }
import ./pcm { Format }

// A sound is steady if its level hardly moves, as with mains hum, and is lively if its level swings
// as speech does. `rustle` and `noise` are between the two, as an amplifier's hiss often is.
// `looping` repeats earlier samples exactly, which no room does, so it doesn't count as loud
// whatever its level. A `silent_loop` is both that and silence. In a `flat` sound each channel
// holds one value, which no room does either.
pub table Sound | is_loud: Bool | is_steady: Bool | is_lively: Bool {
  flat          | false         | false           | false
  silent        | false         | false           | false
  hiss          | false         | true            | false
  rustle        | false         | false           | false
  murmur        | false         | false           | true
  drone         | true          | true            | false
  noise         | true          | false           | false
  voice         | true          | false           | true
  looping       | false         | false           | false
  silent_loop   | false         | false           | false
}

pub Sound is Json

pub fn Sound.is_silent(self) -> Bool { self is :flat | :silent | :silent_loop }

pub fn Sound.is_looping(self) -> Bool { self is :looping | :silent_loop }

// In decibels from full scale. Between the two, a sound is neither silent nor loud, so that two
// microphones with slightly different gain can't land on opposite sides.
pub data Levels { silence: Int, sound: Int }

// Each verdict is about this much sound, which is measured in several blocks.
pub const window = 250ms
const block_count = 5

// A click this long is never taken for sound, wherever it falls.
const longest_click = 10ms

// A silent window that has fewer changes of value than this might repeat by chance.
const min_changes_in_loop = 20

// How far the level moves within a window, in decibels.
const max_steady_swing = 2.0
const min_voice_swing = 6.0

// Listens to one recorder's samples, from file to file.
pub type Ear {
  format: Format,
  levels: Levels,
  // The latest frames, and a window before them.
  recent: List<u8> = [],
  was_flat: Bool = false,
  loops: Loops,
}

pub fn Ear.new(format: Format, levels: Levels) -> Ear {
  Ear { format, levels, loops: Loops(format) }
}

// What some frames sounded like. If they're part of a loop, `loop_lead` is how many bytes before
// them have turned out to be part of it too.
pub data Hearing { sound: Sound, loop_lead: Size = 0 }

// Takes the next whole frames, and judges the window that ends with them.
pub fn Ear.hear(edit self, frames: [u8]) -> Hearing {
  size = @format.bytes_in(window)
  @recent.remove_range(0, max(@recent.size - size, 0))
  @recent.extend(frames)

  // Going from one held value to another is a change too.
  overlap = if @was_flat { @format.frame_bytes() } else { 0 }
  @was_flat = is_flat(@format, @recent.last_items(frames.size + overlap))
  level: Sound = if @was_flat { :flat } else { @judge_level(@recent.last_items(size)) }

  loop_lead = @loops.follow(frames, level) else return Hearing { sound: level }
  Hearing { sound: if level.is_silent() { :silent_loop } else { :looping }, loop_lead }
}

// Says that the next frames are from another file.
pub fn Ear.change_file(edit self) { @loops.change_file() }

// Says that the input was stuck on a loop when it was last heard.
pub fn Ear.presume_loop(edit self) { @loops.presume() }

fn Ear.judge_level(self, frames: [u8]) -> Sound {
  (lowest, level) = level_range(@format, frames)
  if level < F64(@levels.silence) { return :silent }

  swing = level - lowest
  is_loud = level >= F64(@levels.sound)
  if swing <= max_steady_swing {
    return if is_loud { :drone } else { :hiss }
  }

  if swing < min_voice_swing {
    return if is_loud { :noise } else { :rustle }
  }

  if is_loud { :voice } else { :murmur }
}

// Whether the last that it heard was flat or a loop.
pub fn Ear.is_stuck(self) -> Bool { @was_flat or @loops.is_looping() }

// Whether each channel holds one value.
pub fn is_flat(format: Format, frames: [u8]) -> Bool { not has_changes(format, frames, 1) }

// Whether a window changes too often to repeat by chance.
pub fn is_distinctive(format: Format, frames: [u8]) -> Bool {
  has_changes(format, frames, min_changes_in_loop)
}

// Whether at least this many samples differ from their channel's in the frame before.
fn has_changes(format: Format, frames: [u8], count: Int) -> Bool {
  (encoding, step) = (format.encoding, format.frame_bytes())
  var found = 0
  for at in step..frames.size by encoding.width {
    if encoding.sample(frames, at) != encoding.sample(frames, at - step) { found += 1 }
    if found == count { return true }
  }

  false
}

// Returns the levels of the quietest block and of the loudest, in decibels. So that a loose plug's
// click doesn't pass for a live input, the very loudest is left out, and so are the edges beside
// it, which may have part of the same click.
fn level_range(format: Format, frames: [u8]) -> (F64, F64) {
  edges = List.filled_by(block_count + 1, n => format.part_way(0, frames.size, n, block_count))
  blocks = List.filled_by(block_count, n => level_of(format, frames[edges[n]..edges[n + 1]]))
  click = blocks.find_max_by(level => level) else panic("a window has blocks")
  var highest = -F64.infinity()
  for index, level in blocks {
    if (index - click).abs() > 1 {
      highest = max(highest, level)
    } else if index != click {
      block = frames[edges[index]..edges[index + 1]]
      size = max(block.size - format.bytes_in(longest_click), 0)
      far_side = if index < click { block.first_items(size) } else { block.last_items(size) }
      highest = max(highest, min(level, level_of(format, far_side)))
    }
  }

  (blocks.min() else panic("a window has blocks"), highest)
}

// The level of the loudest channel, in decibels.
fn level_of(format: Format, frames: [u8]) -> F64 {
  var loudest = 0.0
  for channel in 0..format.channels { loudest = max(loudest, power(format, frames, channel)) }
  10.0 * loudest.log10()
}

// This is the variance, and not the mean square, so a constant offset doesn't count as sound.
fn power(format: Format, frames: [u8], channel: Int) -> F64 {
  if frames.is_empty() { return 0.0 }
  first_at = channel * format.encoding.width
  first = format.encoding.sample(frames, first_at)
  var sum = 0.0, squares = 0.0
  for at in first_at..frames.size by format.frame_bytes() {
    value = format.encoding.sample(frames, at) - first
    sum += value
    squares += value * value
  }

  count = F64(frames.size / format.frame_bytes())
  squares / count - (sum / count).powi(2)
}
