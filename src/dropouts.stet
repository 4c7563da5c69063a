// Tells a dropout from a pause that both recorders heard. Their windows begin at different moments,
// and their sound may be placed up to the slack apart, so one always seems to fall quiet first.
import ./inputs { Fault }
import ./sound { Sound }
import ./spans { Side, Span }

// The windows at a dropout's two ends have speech in them too. So one that misses a second of
// speech is seen for longer than this, and seems to miss more than that. A pause seems to miss one
// window.
pub const shortest = 600ms
const least_missed = 450ms

// The recorders are lined up by the pauses that are this near, at this many shifts each way.
const reach = 10s
const shift_count = 10

data Spell { start: Duration, end: Duration }

// Whether this recorder missed some of the other's speech in a run of spans, where it had only the
// sound of this fault.
pub fn misses_speech(
  spans: [Span],
  run: [Size],
  side: Side,
  fault: Fault,
  slack: Duration,
) -> Bool {
  (first, last) = (run[0], run[run.size - 1])
  from = spans.partition_point(span => span.end <= spans[first].start - reach)
  to = spans.partition_point(span => span.start < spans[last].end + reach)
  (within, near) = (spans[first..last + 1], spans[from..to])

  // Steady sound may be a held note, unless it's loud in all the other's pauses, as a hum is.
  counts_steady = fault is :silence and near.any(span => span.sound(side.other())?.is_loud == false)
  speech = spells(near, side.other(), sound => sound is :voice or (counts_steady and sound.is_loud))
  suspect = spells(within, side, sound => fault.sounds_like(sound))
  if overlap(suspect, speech, 0s) <= sound.window { return false }

  pauses = spells(near, side, sound => fault.sounds_like(sound))
  shifts = List.filled_by(2 * shift_count + 1, n => slack * (n - shift_count) / shift_count)
  best = shifts.min_by(shift => (overlap(pauses, speech, shift), shift.abs())) else never
  overlap(suspect, speech, best) > least_missed
}

// Returns the times at which this recorder had such a sound.
fn spells(spans: [Span], side: Side, is_wanted: fn(Sound) -> Bool) -> List<Spell> {
  var found = List<Spell>()
  for span in spans {
    if not is_wanted(span.sound(side) else continue) { continue }
    if found.last()?.end == span.start {
      found[found.size - 1].end = span.end
    } else {
      found.push(Spell { start: span.start, end: span.end })
    }
  }

  found
}

// How much time they have in common, once `ours` are moved later by `shift`.
fn overlap(ours: [Spell], theirs: [Spell], shift: Duration) -> Duration {
  var total = 0s
  for spell in ours {
    (start, end) = (spell.start + shift, spell.end + shift)
    for other in theirs[theirs.partition_point(each => each.end <= start)..] {
      if other.start >= end { break }
      total += min(end, other.end) - max(start, other.start)
    }
  }

  total
}
