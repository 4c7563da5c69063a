// Finds long times in which neither recorder hears voices. Comparing can't tell a quiet room from
// two dead inputs, so they get a note and a remark. A thump, or a step from one noise to another,
// is too little to count as voices.
import ./inputs { Signs }
import ./pcm { Format }
import ./spans { Side, Span }
import ./track { Write }

pub const long_hush = 1m

// Goes by writes as they come, since those that are waiting to be placed may have voices too.
pub type Hush {
  signs: [Signs; 2] = [Signs {}, Signs {}],
  last_voices_at: Duration = 0s,
  // The end of the minute that was last noted. Only voices after that can begin another hush.
  noted_until: Duration = 0s,
}

pub fn Hush.new() -> Hush { Hush {} }

pub fn Hush.hear(edit self, side: Side, write: Write, format: Format) {
  (length, count) = (format.duration(write.to - write.from), write.sounds.size)
  for index, sound in write.sounds {
    if sound is not :voice { continue }
    end = write.at - length * (count - index - 1) / count
    edit signs = @signs[Int(side)]
    signs.add(end - length / count, end)
    if signs.are_enough() { @last_voices_at = max(@last_voices_at, end) }
  }
}

// Returns when the hush began, the first time that it has become a long one.
pub fn Hush.check(edit self, written_until: Duration) -> Duration? {
  minute_end = @last_voices_at + long_hush
  if written_until <= minute_end or @last_voices_at < @noted_until { return none }
  @noted_until = minute_end
  @last_voices_at
}

// Returns the indexes of the spans in which this recorder heard voices.
pub fn voices_in(spans: [Span], side: Side) -> List<Size> {
  var found = List<Size>(), signs = Signs {}, latest = List<Size>()
  for index, span in spans {
    if span.sound(side) != :voice { continue }
    signs.add(span.start, span.end)
    latest.push(index)
    latest.retain(each => spans[each].start >= signs.since)
    if signs.are_enough() { found.append(replace(edit latest, [])) }
  }

  found
}
