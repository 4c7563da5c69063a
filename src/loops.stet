// Finds where an input repeats its own samples, and follows that loop through skips and changes of
// file.
import ./pcm { Format }
import ./sound { Sound, is_distinctive, window }

// The longest loop that's found. A driver's ring buffer is usually far shorter.
pub const longest_loop = 2s

// A loop that skips, as when a change of file loses some of it, is known by this much of what came
// before. That's several turns, so that what some of them lost is in another.
pub const loop_memory = longest_loop * 8

// The start of a loop is looked for across this much that its first turn may have lost.
const longest_skip = 500ms
const skip_step = 5ms

// What's known of one recorder's loops. All sizes are in bytes.
pub type Loops {
  format: Format,
  recent: List<u8> = [],
  // While there's a loop, how long it takes to repeat.
  period: Size? = none,
  // How much has been heard since the last that was part of a loop.
  since_loop: Size? = none,
  // What had been heard when a loop last stopped or skipped, and for how much more it's looked for.
  before_break: List<u8> = [],
  wary_for: Size = 0,
  // How much more is taken for a loop that can't be checked yet.
  presumed_for: Size = 0,
  // Whether the next frames are from another file than the last were.
  is_new_file: Bool = false,
}

pub fn Loops.new(format: Format) -> Loops { Loops { format } }

// What the latest frames have to do with a loop.
type Finding =
  // They're just what its period foretold.
  | in_step
  // They have some of a loop that's known, which has skipped or ended. This is its period from here
  // on, if they show one.
  | out_of_step(period: Size?)
  // They're the first to show a loop.
  | begins(period: Size)
  | no_loop

// Takes the next whole frames, which sound like `level` if loops are ignored. Returns none unless
// they're part of a loop, and then how many bytes before them have turned out to be part of it too.
pub fn Loops.follow(edit self, frames: [u8], level: Sound) -> Size? {
  memory = @format.bytes_in(loop_memory)
  if @recent.size > 2 * memory { @recent.remove_range(0, @recent.size - memory) }
  @recent.extend(frames)

  finding = @find(frames, level)
  lead = match finding {
    :no_loop => none
    :begins(period) => some(@repeats_before(frames.size, period))
    // What seemed new between two parts of the same loop had only been lost from its earlier turns.
    :in_step | :out_of_step(_) => some(@short_break() else 0)
  }

  @move_on(finding, frames, level, lead)
  lead
}

// Another file may take up the last loop at any point, and may have too little of it to tell.
pub fn Loops.change_file(edit self) {
  @wary_for = @format.bytes_in(longest_loop)
  @is_new_file = true
}

// Says that the input was stuck. If too little of that has been heard, it's taken to go on until
// it would have come round again.
pub fn Loops.presume(edit self) {
  @presumed_for = max(@format.bytes_in(longest_loop + window) - @recent.size, 0)
}

// Whether the latest frames were part of a loop.
pub fn Loops.is_looping(self) -> Bool { @since_loop == 0 }

// Returns how much has been heard since the last loop, if it's little enough to be part of that.
fn Loops.short_break(self) -> Size? {
  size = try @since_loop
  if size <= @format.bytes_in(longest_loop) { size } else { none }
}

fn Loops.find(self, frames: [u8], level: Sound) -> Finding {
  if @period is some(period) {
    // A loop that's been found goes on through its pauses, even if they're flat.
    expected = @recent[..@recent.size - period].last_items(frames.size)
    if expected == frames { return :in_step }

    // It may have ended within these frames, or have skipped at a change of file.
    if @is_new_file or expected.starts_with(frames.first_items(@format.frame_bytes())) {
      return :out_of_step(@period_after_skip(frames, level))
    }
  }

  if @presumed_for > 0 or @takes_up_loop(frames) {
    return :out_of_step(@period_after_skip(frames, level))
  }

  if @period_of_window(level) is some(period) { :begins(period) } else { :no_loop }
}

// Whether the latest frames have some part of a loop that they've broken, or that broke lately.
fn Loops.takes_up_loop(self, frames: [u8]) -> Bool {
  known = if @period is none { @before_break[..] } else { @heard_before(frames) }
  if @wary_for == 0 or known.is_empty() { return false }
  if not is_distinctive(@format, frames) { return @is_looping() and known.contains(frames) }
  Edge.all.any(edge => known.contains(telling_part(@format, frames, edge)))
}

fn Loops.heard_before(self, frames: [u8]) -> [u8] {
  @recent[..@recent.size - frames.size].last_items(@format.bytes_in(loop_memory))
}

// If the last whole window has come before, and not by chance, returns how long ago that was.
fn Loops.period_of_window(self, level: Sound) -> Size? {
  remembered = @recent.last_items(@format.bytes_in(longest_loop + window))
  latest = remembered.last_items(@format.bytes_in(window))
  if level is :flat or (level is :silent and not is_distinctive(@format, latest)) { return none }
  at = try remembered[..remembered.size - 1].find_bytes(latest)
  remembered.size - latest.size - at
}

// Less than a window will do here. Getting back in step at once shows just where the loop ends.
fn Loops.period_after_skip(self, frames: [u8], level: Sound) -> Size? {
  if @period_of_window(level) is some(period) { return period }
  if is_distinctive(@format, frames) { @repeat_ending_at(@recent.size)?.1 } else { none }
}

// Brings all that's known up to date with the latest frames.
fn Loops.move_on(edit self, finding: Finding, frames: [u8], level: Sound, lead: Size?) {
  if @period is not none and finding is not :in_step { @before_break = @heard_before(frames) }

  // Sound from before a loop's first turn mustn't be taken for part of it later.
  if finding is :begins(_) and @short_break() is none and lead is some(size) {
    kept = frames.size + size + @format.bytes_in(longest_loop + window)
    @recent.remove_range(0, max(@recent.size - kept, 0))
  }

  @period = match finding {
    :in_step => @period
    :out_of_step(period) => period
    :begins(period) => some(period)
    :no_loop => none
  }

  is_loop = finding is not :no_loop
  @since_loop = if is_loop { some(0) } else { @since_loop.map(size => size + frames.size) }
  @presumed_for = if @period is none { max(@presumed_for - frames.size, 0) } else { 0 }
  @is_new_file = false
  if is_loop and (@period is not none or is_distinctive(@format, frames)) {
    @wary_for = @format.bytes_in(longest_loop)
  } else if is_loop or level is not :flat {
    @wary_for = max(@wary_for - frames.size, 0)
  }
}

// Returns how far back the sound before the last `size` bytes is a repeat. A loop is only found
// once it fills a window, and later still if it skips.
fn Loops.repeats_before(self, size: Size, period: Size) -> Size {
  end = @recent.size - size

  // The period may be several turns, which would stop short of the first.
  var start = end, distance = @repeat_ending_at(@recent.size)?.1 else period
  while end - start < @format.bytes_in(longest_loop) {
    while start > distance and @recent[start - 1] == @recent[start - 1 - distance] { start -= 1 }
    start = end - @format.whole_frames(end - start)

    (start, distance) = @repeat_across_skip(start) else break
  }

  end - start
}

// Like `repeat_ending_at`, but passes over any part of the loop that its first turn lost.
fn Loops.repeat_across_skip(self, end: Size) -> (Size, Size)? {
  for skipped in 0..=min(@format.bytes_in(longest_skip), end) by @format.bytes_in(skip_step) {
    if @repeat_ending_at(end - skipped) is some(found) { return found }
  }

  none
}

// If the bytes before `end` have come before, returns where they start, and how long ago that was.
fn Loops.repeat_ending_at(self, end: Size) -> (Size, Size)? {
  earlier = @recent[..end].last_items(@format.bytes_in(longest_loop + window))
  if not is_distinctive(@format, earlier) { return none }
  tail = telling_part(@format, earlier, :tail)
  at = try earlier[..earlier.size - 1].find_last_bytes(tail)
  (end - tail.size, earlier.size - tail.size - at)
}

type Edge = head | tail

fn Edge.of(self, frames: [u8], size: Size) -> [u8] {
  if self is :head { frames.first_items(size) } else { frames.last_items(size) }
}

// Returns the fewest of these frames that are distinctive, from one end or the other.
fn telling_part(format: Format, frames: [u8], edge: Edge) -> [u8] {
  var too_few = 0, enough = frames.size
  while enough - too_few > format.frame_bytes() {
    size = format.part_way(too_few, enough, 1, 2)
    if is_distinctive(format, edge.of(frames, size)) { enough = size } else { too_few = size }
  }

  edge.of(frames, enough)
}
