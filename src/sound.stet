// Says what kind of sound a recorder has written. Whether that's a fault depends on the other
// recorder, and is decided in inputs.stet.
import json { Json }
import ./pcm { Format }

// A sound is steady if its level hardly moves, as with mains hum, and is lively if its level swings
// as speech does. `rustle` and `noise` are between the two, as an amplifier's hiss often is.
// `looping` repeats earlier samples exactly, which no room does, so it doesn't count as loud
// whatever its level. A `silent_loop` is both that and silence. In a `flat` sound each channel
// holds one value, which no room does either.
pub table Sound | is_loud: Bool | is_steady: Bool | is_lively: Bool {
  flat          | false         | false           | false
  silent        | false         | false           | false
  hiss          | false         | true            | false
  rustle        | false         | false           | false
  murmur        | false         | false           | true
  drone         | true          | true            | false
  noise         | true          | false           | false
  voice         | true          | false           | true
  looping       | false         | false           | false
  silent_loop   | false         | false           | false
}

pub Sound is Json

pub fn Sound.is_silent(self) -> Bool { self is :flat | :silent | :silent_loop }

pub fn Sound.is_looping(self) -> Bool { self is :looping | :silent_loop }

// In decibels from full scale. Between the two, a sound is neither silent nor loud, so that two
// microphones with slightly different gain can't land on opposite sides.
pub data Levels { silence: Int, sound: Int }

// Each verdict is about this much sound, which is measured in several blocks.
pub const window = 250ms
const block_count = 5

// A click this long is never taken for sound, wherever it falls.
const longest_click = 10ms

// The longest loop that's found. A driver's ring buffer is usually far shorter.
pub const longest_loop = 2s

// A loop that skips, as when a change of file loses some of it, is known by this much of what came
// before. That's several turns, so that what some of them lost is in another.
pub const loop_memory = longest_loop * 8

// The start of a loop is looked for across this much that its first turn may have lost.
const longest_skip = 500ms
const skip_step = 5ms

// A silent window that has fewer changes of value than this might repeat by chance.
const min_changes_in_loop = 20

// How far the level moves within a window, in decibels.
const max_steady_swing = 2.0
const min_voice_swing = 6.0

// Follows one recorder's samples from file to file, so that a change of file doesn't hide a loop.
pub type Ear {
  format: Format,
  levels: Levels,
  recent: List<u8>,
  was_flat: Bool = false,
  // While there's a loop, the number of bytes after which it repeats.
  period: Size? = none,
  // How many bytes have been heard since the last that were part of a loop.
  since_loop: Size? = none,
  // What had been heard when a loop last stopped or skipped.
  before_break: List<u8> = [],
  // For how many more bytes that's looked for.
  wary_for: Size = 0,
  // How many more bytes are taken for a loop that can't be checked yet.
  presumed_for: Size = 0,
  // If the latest frames were the first to show a loop, how many bytes before them were part of it.
  pub readonly loop_lead: Size = 0,
}

pub fn Ear.new(format: Format, levels: Levels) -> Ear { Ear { format, levels, recent: [] } }

// Takes the next whole frames, and judges the window that ends with them.
pub fn Ear.hear(edit self, frames: [u8]) -> Sound {
  memory = @format.bytes_in(loop_memory)
  if @recent.size > 2 * memory { @recent.remove_range(0, @recent.size - memory) }
  @recent.extend(frames)

  has_loop = @has_any_of_loop(frames)
  heard = @judge(frames, has_loop)

  // Getting back in step after a skip shows just where the loop ends.
  if has_loop and @period is none and is_distinctive(@format, frames) {
    @period = @repeat_ending_at(@recent.size)?.1
  }

  // What seemed new between two parts of the same loop had only been lost from its earlier turns.
  is_soon_after = @since_loop is some(size) and size <= @format.bytes_in(longest_loop)
  @loop_lead = if has_loop and is_soon_after { @since_loop else 0 } else { 0 }
  if @period is some(period) and not has_loop {
    @loop_lead = @repeats_before(frames.size, period)

    // Sound from before its first turn mustn't be taken for part of it later.
    kept = frames.size + @loop_lead + @format.bytes_in(longest_loop + window)
    if not is_soon_after { @recent.remove_range(0, max(@recent.size - kept, 0)) }
  }

  @since_loop = if heard.is_looping() {
    some(0)
  } else {
    @since_loop.map(size => size + frames.size)
  }

  @presumed_for = if @period is none { max(@presumed_for - frames.size, 0) } else { 0 }
  if heard.is_looping() and (@period is not none or is_distinctive(@format, frames)) {
    @wary_for = @format.bytes_in(longest_loop)
  } else if heard is not :flat {
    @wary_for = max(@wary_for - frames.size, 0)
  }

  heard
}

// Another file may take up the last loop at any point, and may have too little of it to tell.
pub fn Ear.change_file(edit self) {
  @wary_for = @format.bytes_in(longest_loop)
  if @period is not none { @presumed_for = max(@presumed_for, 1) }
}

// Says that the input was stuck. If too little of that has been heard, it's taken to go on until
// it would have come round again.
pub fn Ear.presume_loop(edit self) {
  @presumed_for = max(@format.bytes_in(longest_loop + window) - @recent.size, 0)
}

// Whether the latest frames have any of a loop that's known already.
fn Ear.has_any_of_loop(edit self, frames: [u8]) -> Bool {
  // A loop that's been found goes on through its pauses, even if they're flat.
  if @period is some(period) {
    expected = @recent[..@recent.size - period].last_items(frames.size)
    if expected == frames { return true }
    is_begun = expected.starts_with(frames.first_items(@format.frame_bytes()))
    @before_break = @recent[..@recent.size - frames.size].last_items(@format.bytes_in(loop_memory))
    @period = none
    if is_begun { return true }
  }

  if @presumed_for > 0 { return true }
  if @wary_for == 0 or @before_break.is_empty() { return false }
  if not is_distinctive(@format, frames) {
    return @since_loop == 0 and @before_break.contains(frames)
  }

  Edge.all.any(edge => @before_break.contains(telling_part(@format, frames, edge)))
}

// Returns how far back the sound before the last `size` bytes is a repeat. A loop is only found
// once it fills a window, and later still if it skips.
fn Ear.repeats_before(self, size: Size, period: Size) -> Size {
  end = @recent.size - size

  // The period may be several turns, which would stop short of the first.
  var start = end, distance = @repeat_ending_at(@recent.size)?.1 else period
  while end - start < @format.bytes_in(longest_loop) {
    while start > distance and @recent[start - 1] == @recent[start - 1 - distance] { start -= 1 }
    start = end - @format.whole_frames(end - start)

    (start, distance) = @repeat_across_skip(start) else break
  }

  end - start
}

// Like `repeat_ending_at`, but passes over any part of the loop that its first turn lost.
fn Ear.repeat_across_skip(self, end: Size) -> (Size, Size)? {
  for skipped in 0..=min(@format.bytes_in(longest_skip), end) by @format.bytes_in(skip_step) {
    if @repeat_ending_at(end - skipped) is some(found) { return found }
  }

  none
}

// If the bytes before `end` have come before, returns where they start, and how long ago that was.
fn Ear.repeat_ending_at(self, end: Size) -> (Size, Size)? {
  earlier = @recent[..end].last_items(@format.bytes_in(longest_loop + window))
  if not is_distinctive(@format, earlier) { return none }
  tail = telling_part(@format, earlier, :tail)
  at = try earlier[..earlier.size - 1].find_last_bytes(tail)
  (end - tail.size, earlier.size - tail.size - at)
}

type Edge = head | tail

fn Edge.of(self, frames: [u8], size: Size) -> [u8] {
  if self is :head { frames.first_items(size) } else { frames.last_items(size) }
}

// Returns the fewest of these frames that are distinctive, from one end or the other.
fn telling_part(format: Format, frames: [u8], edge: Edge) -> [u8] {
  var too_few = 0, enough = frames.size
  while enough - too_few > format.frame_bytes() {
    size = format.part_way(too_few, enough, 1, 2)
    if is_distinctive(format, edge.of(frames, size)) { enough = size } else { too_few = size }
  }

  edge.of(frames, enough)
}

fn Ear.judge(edit self, frames: [u8], has_loop: Bool) -> Sound {
  // Going from one held value to another is a change too.
  overlap = if @was_flat { @format.frame_bytes() } else { 0 }
  @was_flat = is_flat(@format, @recent.last_items(frames.size + overlap))
  if @was_flat {
    return if has_loop { :silent_loop } else { :flat }
  }

  remembered = @recent.last_items(@format.bytes_in(longest_loop + window))
  latest = remembered.last_items(@format.bytes_in(window))
  (lowest, level) = level_range(@format, latest)
  is_silent = level < F64(@levels.silence)
  if @period is none and (not is_silent or is_distinctive(@format, latest)) {
    earlier = remembered[..remembered.size - 1].find_bytes(latest)
    @period = earlier.map(at => remembered.size - latest.size - at)
  }

  if has_loop or @period is not none {
    return if is_silent { :silent_loop } else { :looping }
  }

  if is_silent { return :silent }

  swing = level - lowest
  is_loud = level >= F64(@levels.sound)
  if swing <= max_steady_swing {
    return if is_loud { :drone } else { :hiss }
  }

  if swing < min_voice_swing {
    return if is_loud { :noise } else { :rustle }
  }

  if is_loud { :voice } else { :murmur }
}

// Whether the last that it heard was flat or a loop.
pub fn Ear.is_stuck(self) -> Bool { @was_flat or @since_loop == 0 }

// Whether each channel holds one value.
pub fn is_flat(format: Format, frames: [u8]) -> Bool { not has_changes(format, frames, 1) }

// Whether a window changes too often to repeat by chance.
pub fn is_distinctive(format: Format, frames: [u8]) -> Bool {
  has_changes(format, frames, min_changes_in_loop)
}

// Whether at least this many samples differ from their channel's in the frame before.
fn has_changes(format: Format, frames: [u8], count: Int) -> Bool {
  (encoding, step) = (format.encoding, format.frame_bytes())
  var found = 0
  for at in step..frames.size by encoding.width {
    if encoding.sample(frames, at) != encoding.sample(frames, at - step) { found += 1 }
    if found == count { return true }
  }

  false
}

// Returns the levels of the quietest block and of the loudest, in decibels. So that a loose plug's
// click doesn't pass for a live input, the very loudest is left out, and so are the edges beside
// it, which may have part of the same click.
fn level_range(format: Format, frames: [u8]) -> (F64, F64) {
  edges = List.filled_by(block_count + 1, n => format.part_way(0, frames.size, n, block_count))
  blocks = List.filled_by(block_count, n => level_of(format, frames[edges[n]..edges[n + 1]]))
  click = blocks.find_max_by(level => level) else panic("a window has blocks")
  var highest = -F64.infinity()
  for index, level in blocks {
    if (index - click).abs() > 1 {
      highest = max(highest, level)
    } else if index != click {
      block = frames[edges[index]..edges[index + 1]]
      size = max(block.size - format.bytes_in(longest_click), 0)
      far_side = if index < click { block.first_items(size) } else { block.last_items(size) }
      highest = max(highest, min(level, level_of(format, far_side)))
    }
  }

  (blocks.min() else panic("a window has blocks"), highest)
}

// The level of the loudest channel, in decibels.
fn level_of(format: Format, frames: [u8]) -> F64 {
  var loudest = 0.0
  for channel in 0..format.channels { loudest = max(loudest, power(format, frames, channel)) }
  10.0 * loudest.log10()
}

// This is the variance, and not the mean square, so a constant offset doesn't count as sound.
fn power(format: Format, frames: [u8], channel: Int) -> F64 {
  if frames.is_empty() { return 0.0 }
  first_at = channel * format.encoding.width
  first = format.encoding.sample(frames, first_at)
  var sum = 0.0, squares = 0.0
  for at in first_at..frames.size by format.frame_bytes() {
    value = format.encoding.sample(frames, at) - first
    sum += value
    squares += value * value
  }

  count = F64(frames.size / format.frame_bytes())
  squares / count - (sum / count).powi(2)
}
