// The rules for a dead input, as README.md and NOTES.md give them, for claims to use. They share no
// test and no constant with the checks, so a slip in either shows up in the proof.
import ./inputs { Evidence, Fault, Proven, Signs }
import ./sound { Sound }
import ./spans { Side, Span, are_joined }
import ./track { Piece }

pub spec fn sounds_like(own: Sound?, fault: Fault) -> Bool {
  match fault {
    :flatness => own is some(:flat)
    :silence => own is some(:flat | :silent | :silent_loop)
    :hum => own is some(:hiss | :drone)
    :repetition => own is some(:looping | :silent_loop)
    :deafness => own is some(:flat | :silent | :silent_loop | :hiss | :rustle | :drone | :noise)
  }
}

// Whether this sound starts the count again. Lost time never does.
pub spec fn clears(own: Sound?, fault: Fault) -> Bool {
  own is not none
    and not sounds_like(own, fault)
    and not (fault is :repetition and own is some(:flat | :silent))
}

pub spec fn is_lively(own: Sound?) -> Bool { own is some(:voice | :murmur) }

// Whether the last of the spans counts toward the limit. Beside silence any loud sound does, unless
// it's the steady noise of a deaf input.
pub spec fn counts(spans: [Span], side: Side, fault: Fault, limit: Duration) -> Bool {
  span = spans.last() else return false
  other = span.sound(side.other())
  sounds_like(span.sound(side), fault) and match fault {
    :flatness | :repetition => true
    :hum | :deafness => other is some(:voice)
    :silence => other is some(:voice)
      or (other is some(:noise | :drone) and not is_deaf(spans, side.other(), limit))
  }
}

// Adds a span to the count. A pause of up to 2 s between two spans that count is counted too.
spec fn counted(before: Evidence, span: Span, is_cleared: Bool, is_counted: Bool) -> Evidence {
  length = span.end - span.start
  if is_cleared { return Evidence { ..before, amount: 0s } }
  if not is_counted { return Evidence { ..before, pause: before.pause + length } }
  if before.amount == 0s { return Evidence { amount: length, since: span.start } }
  breath = if before.pause <= 2s { before.pause } else { 0s }
  Evidence { amount: before.amount + breath + length, since: before.since }
}

// Past the limit, it takes 0.4 s of lively sound, with no pause over 2 s, to clear deafness.
pub spec fn deafness_in(spans: [Span], side: Side, limit: Duration) -> Evidence {
  claim result.amount >= 0s and result.pause >= 0s and result.signs.amount >= 0s

  span = spans.last() else return Evidence {}
  before = deafness_in(spans[..spans.size - 1], side, limit)
  own = span.sound(side)
  if before.amount <= limit {
    is_counted = sounds_like(own, :deafness) and span.sound(side.other()) is some(:voice)
    return counted(before, span, clears(own, :deafness), is_counted)
  }

  signs = if is_lively(own) { with_sign(before.signs, span) } else { before.signs }
  Evidence { ..before, amount: if signs.amount >= 400ms { 0s } else { before.amount }, signs }
}

spec fn with_sign(signs: Signs, span: Span) -> Signs {
  length = span.end - span.start
  if signs.amount > 0s and span.start - signs.until <= 2s {
    Signs { amount: signs.amount + length, since: signs.since, until: span.end }
  } else {
    Signs { amount: length, since: span.start, until: span.end }
  }
}

pub spec fn is_deaf(spans: [Span], side: Side, limit: Duration) -> Bool {
  deafness_in(spans, side, limit).amount > limit
}

// What there is against one recorder, at the end of these spans.
pub spec fn evidence_in(spans: [Span], side: Side, fault: Fault, limit: Duration) -> Evidence {
  claim result.amount >= 0s and result.pause >= 0s

  if fault is :deafness { return deafness_in(spans, side, limit) }
  span = spans.last() else return Evidence {}
  before = evidence_in(spans[..spans.size - 1], side, fault, limit)
  counted(before, span, clears(span.sound(side), fault), counts(spans, side, fault, limit))
}

pub spec fn is_over(spans: [Span], side: Side, fault: Fault, limit: Duration) -> Bool {
  evidence_in(spans, side, fault, limit).amount > limit
}

// Whether the span at this index is the one that takes the count past the limit.
pub spec fn passes_at(
  spans: [Span],
  index: Int,
  side: Side,
  fault: Fault,
  limit: Duration,
) -> Bool {
  0 <= index < spans.size
    and is_over(spans[..index + 1], side, fault, limit)
    and not is_over(spans[..index], side, fault, limit)
}

// Each time that the count passed the limit, in order.
pub spec fn signals_in(spans: [Span], side: Side, fault: Fault, limit: Duration) -> [Proven] {
  span = spans.last() else return []
  before = signals_in(spans[..spans.size - 1], side, fault, limit)
  if not passes_at(spans, spans.size - 1, side, fault, limit) { return before }
  before
    + [Proven { fault, since: evidence_in(spans, side, fault, limit).since, passed_at: span.end }]
}

// How much time has passed since this recorder last had a sound that clears the fault.
pub spec fn uncleared_micros(spans: [Span], side: Side, fault: Fault) -> Int {
  claim result >= 0

  last = spans.last() else return 0
  if clears(last.sound(side), fault) { return 0 }
  uncleared_micros(spans[..spans.size - 1], side, fault) + last.end.micros() - last.start.micros()
}

// No input is found dead, or deaf, until it has gone for longer than the limit without a sound that
// would clear it.
pub proof fn none_is_blamed_too_soon(spans: [Span], side: Side, fault: Fault, limit: Duration) {
  require limit > 0s

  claim if passes_at(spans, spans.size - 1, side, fault, limit) {
    uncleared_micros(spans, side, fault) > limit.micros()
  }

  if spans.size > 0 {
    count_is_within_time(spans[..spans.size - 1], side, fault, limit)
  }
}

proof fn count_is_within_time(spans: [Span], side: Side, fault: Fault, limit: Duration) {
  require limit > 0s

  spec found = evidence_in(spans, side, fault, limit)
  claim if 0s < found.amount <= limit {
    found.amount.micros() + found.pause.micros() <= uncleared_micros(spans, side, fault)
  }

  if spans.size > 0 {
    count_is_within_time(spans[..spans.size - 1], side, fault, limit)
  }
}

// How long this recorder's sound has been lively, with no break, at the end of these spans.
pub spec fn lively_micros(spans: [Span], side: Side) -> Int {
  claim result >= 0

  last = spans.last() else return 0
  if not is_lively(last.sound(side)) { return 0 }
  earlier = spans[..spans.size - 1]
  before = if earlier.last()?.end == last.start { lively_micros(earlier, side) } else { 0 }
  before + last.end.micros() - last.start.micros()
}

// No input is deaf for good: 0.4 s of speech ends that, whatever came before.
pub proof fn none_is_deaf_for_good(spans: [Span], side: Side, limit: Duration) {
  require limit > 0s

  claim if lively_micros(spans, side) >= 400_000 { not is_deaf(spans, side, limit) }

  speech_is_counted(spans, side, limit)
}

proof fn speech_is_counted(spans: [Span], side: Side, limit: Duration) {
  require limit > 0s

  spec signs = deafness_in(spans, side, limit).signs
  claim if is_deaf(spans, side, limit) {
    lively_micros(spans, side) <= signs.amount.micros() < 400_000
  }

  claim if is_deaf(spans, side, limit) and lively_micros(spans, side) > 0 {
    spans.last()?.end == signs.until
  }

  if spans.size > 0 { speech_is_counted(spans[..spans.size - 1], side, limit) }
}

// Whether the count is past the limit at this span, or gets there before anything clears it.
pub spec fn leads_over(
  spans: [Span],
  index: Int,
  side: Side,
  fault: Fault,
  limit: Duration,
) -> Bool {
  decreases spans.size - index

  if not 0 <= index < spans.size { return false }
  is_over(spans[..index + 1], side, fault, limit)
    or (not clears(spans[index].sound(side), fault)
      and leads_over(spans, index + 1, side, fault, limit))
}

// When the sound began that next ends this recorder's deafness, from this span on.
pub spec fn next_repair(spans: [Span], index: Int, side: Side, limit: Duration) -> Duration? {
  decreases spans.size - index

  if not 0 <= index < spans.size { return none }
  if is_deaf(spans[..index], side, limit) and not is_deaf(spans[..index + 1], side, limit) {
    return deafness_in(spans[..index + 1], side, limit).signs.since
  }

  next_repair(spans, index + 1, side, limit)
}

// Whether, with hindsight, this recorder had the fault at this span. Deafness takes in a pop, and
// lasts until the repair begins.
pub spec fn is_dead(spans: [Span], index: Int, side: Side, fault: Fault, limit: Duration) -> Bool {
  if not 0 <= index < spans.size or not leads_over(spans, index, side, fault, limit) {
    return false
  }

  if fault is not :deafness { return sounds_like(spans[index].sound(side), fault) }
  if next_repair(spans, index, side, limit) is some(repair) {
    spans[index].end <= repair
  } else {
    true
  }
}

// A fault that passes the limit counts from its start.
pub proof fn counts_from_its_start(
  spans: [Span],
  first: Int,
  last: Int,
  side: Side,
  fault: Fault,
  limit: Duration,
) {
  require 0 <= first <= last < spans.size and is_over(spans[..last + 1], side, fault, limit)
  require every i in first..last { not clears(spans[i].sound(side), fault) }
  decreases last - first

  claim leads_over(spans, first, side, fault, limit)

  if first < last {
    counts_from_its_start(spans, first + 1, last, side, fault, limit)
  }
}

pub proof fn flatness_is_counted(spans: [Span], side: Side, limit: Duration) {
  claim evidence_in(spans, side, :flatness, limit).amount.micros()
    >= inputs.flat_micros(spans, side)

  if spans.size > 0 { flatness_is_counted(spans[..spans.size - 1], side, limit) }
}

// Whether this recorder's level never swings from `first` to `last`, while the other's voices there
// add up to more than the limit. This is said without the counts above.
pub spec fn misses_voices(
  spans: [Span],
  first: Int,
  last: Int,
  side: Side,
  limit: Duration,
) -> Bool {
  0 <= first <= last < spans.size
    and (every i in first..=last {
      spans[i].sound(side) is not some(:voice | :murmur | :looping)
    })
    and min(voice_micros(spans, first, last + 1, side), 1 << 60) > limit.micros()
}

// How long the other recorder heard voices while this one was recording, from `first` up to `end`.
spec fn voice_micros(spans: [Span], first: Int, end: Int, side: Side) -> Int {
  decreases end - first

  if not 0 <= first < end <= spans.size { return 0 }
  span = spans[end - 1]
  is_missed = span.sound(side) is not none and span.sound(side.other()) is some(:voice)
  voice_micros(spans, first, end - 1, side)
    + if is_missed { span.end.micros() - span.start.micros() } else { 0 }
}

// Under a limit of 2 s, all of it could lie between two sounds that make up one repair.
pub proof fn missing_voices_is_deafness(
  spans: [Span],
  first: Int,
  last: Int,
  side: Side,
  limit: Duration,
) {
  require are_joined(spans) and limit >= 2s and misses_voices(spans, first, last, side, limit)

  claim every i in first..=last { is_dead(spans, i, side, :deafness, limit) }

  voices_are_counted(spans, first, last + 1, side, limit)
  repair_is_later(spans, last + 1, side, limit, spans[last].end)
  prove every i in first..=last { is_dead(spans, i, side, :deafness, limit) } by {
    counts_from_its_start(spans, i, last, side, :deafness, limit)
    dull_sound_is_no_repair(spans, i, last + 1, side, limit)
  }
}

proof fn voices_are_counted(spans: [Span], first: Int, end: Int, side: Side, limit: Duration) {
  require are_joined(spans)
    and limit > 0s
    and 0 <= first <= end <= spans.size
    and first < spans.size
  require every i in first..end { not clears(spans[i].sound(side), :deafness) }
  decreases end - first

  spec found = deafness_in(spans[..end], side, limit)
  spec voices = voice_micros(spans, first, end, side)
  spec now = if end == first { spans[first].start } else { spans[end - 1].end }
  claim found.amount > limit or found.amount.micros() >= min(voices, 1 << 60)
  claim if found.amount > limit and found.signs.amount > 0s {
    found.signs.amount < 400ms and found.signs.until.micros() + voices <= now.micros()
  }

  if end > first {
    voices_are_counted(spans, first, end - 1, side, limit)
  } else {
    signs_are_past(spans[..end], side, limit)
  }
}

proof fn signs_are_past(spans: [Span], side: Side, limit: Duration) {
  require are_joined(spans) and limit > 0s

  spec signs = deafness_in(spans, side, limit).signs
  claim if is_deaf(spans, side, limit) and signs.amount > 0s {
    signs.amount < 400ms and spans.last() is some(last) and signs.until <= last.end
  }

  if spans.size > 0 { signs_are_past(spans[..spans.size - 1], side, limit) }
}

proof fn dull_sound_is_no_repair(spans: [Span], first: Int, end: Int, side: Side, limit: Duration) {
  require are_joined(spans) and limit > 0s and 0 <= first <= end <= spans.size
  require every i in first..end { not clears(spans[i].sound(side), :deafness) }
  decreases end - first

  claim next_repair(spans, first, side, limit) == next_repair(spans, end, side, limit)

  if first < end { dull_sound_is_no_repair(spans, first + 1, end, side, limit) }
}

proof fn repair_is_later(spans: [Span], index: Int, side: Side, limit: Duration, time: Duration) {
  require are_joined(spans)
    and limit > 0s
    and 0 < index <= spans.size
    and time <= spans[index - 1].end

  spec signs = deafness_in(spans[..index], side, limit).signs

  require not is_deaf(spans[..index], side, limit)
    or signs.amount == 0s
    or (signs.amount < 400ms
      and (signs.since >= time or time.micros() - signs.until.micros() > 2_000_000))
  decreases spans.size - index

  claim if next_repair(spans, index, side, limit) is some(repair) { repair >= time }

  if index < spans.size { repair_is_later(spans, index + 1, side, limit, time) }
}

// Whether this sound counts toward calling off an alarm for this fault.
pub spec fn mends(own: Sound, fault: Fault) -> Bool {
  match fault {
    :flatness => own is not :flat | :looping | :silent_loop
    :repetition => own is not :flat | :silent | :looping | :silent_loop
    :silence => own is :voice | :murmur | :noise | :drone
    :hum | :deafness => own is :voice | :murmur
  }
}

// How much such sound there is in the pieces that end after a fault passed the limit, up to `end`.
pub spec fn mending_micros(pieces: [Piece], proven: Proven, end: Duration) -> Int {
  claim result >= 0

  last = pieces.last() else return 0
  before = mending_micros(pieces[..pieces.size - 1], proven, end)
  if not (proven.passed_at < last.end <= end and mends(last.sound, proven.fault)) { return before }
  before + max(last.end.micros() - last.start.micros(), 0)
}
