// Tells a dead or stuck input from a quiet room, by comparing what the two recorders heard.
import ./rules
import ./sound { Sound }
import ./spans { Side, Span }

// Flatness and loops are faults whatever the other recorder hears, so they're found even while that
// one is down.
// Deafness is any mixture of silence, hum and noise while the other hears voices. It comes last,
// since the first fault that fits gives the alarm its words.
pub table Fault | needs_other: Bool {
  flatness      | false
  silence       | true
  hum           | true
  repetition    | false
  deafness      | true
}

// Whether this sound is what the fault sounds like.
pub fn Fault.sounds_like(self, sound: Sound) -> Bool {
  match self {
    :flatness => sound is :flat
    :silence => sound.is_silent()
    :hum => sound.is_steady
    :repetition => sound.is_looping()
    :deafness => not sound.is_lively and sound is not :looping
  }
}

// Whether this sound shows that the input doesn't have the fault. A loop may have silence in it.
pub fn Fault.is_ruled_out_by(self, sound: Sound) -> Bool {
  not @sounds_like(sound) and not (self is :repetition and sound.is_silent())
}

// Whether the other recorder shows that the room doesn't explain what this one heard.
fn Fault.is_confirmed_by(self, other: Sound?) -> Bool {
  match self {
    :silence => other is some(sound) and sound.is_loud
    :hum | :deafness => other == :voice
    :flatness | :repetition => true
  }
}

// People pause for breath, and a pause this short counts as part of the sound around it.
const longest_breath = 2s

// A step from one kind of noise to another swings like speech, but for less time than this.
const mending_time = 400ms

// The latest signs that a dead input has been mended, which are no more than a breath apart.
pub data Signs { amount: Duration = 0s, since: Duration = 0s, until: Duration = 0s }

pub fn Signs.add(edit self, start: Duration, end: Duration) {
  if @amount == 0s or start - @until > longest_breath { self = Signs { since: start } }
  @amount += end - start
  @until = end
}

pub fn Signs.are_enough(self) -> Bool { @amount >= mending_time }

// How long one recorder has shown a fault, since it last showed that it hasn't. `since` is when the
// first of that began, and `pause` is the time since the last of it.
pub data Evidence {
  amount: Duration = 0s,
  since: Duration = 0s,
  pause: Duration = 0s,
  signs: Signs = Signs {},
}

fn Evidence.add(edit self, fault: Fault, limit: Duration, span: Span, own: Sound?, other: Sound?) {
  if fault is :deafness and @amount > limit {
    // Past the limit, one pop is no longer enough to clear it.
    if own is some(sound) and sound.is_lively { @signs.add(span.start, span.end) }
    if @signs.are_enough() { @amount = 0s }
  } else if own is some(sound) and fault.is_ruled_out_by(sound) {
    @amount = 0s
  } else if own is some(sound) and fault.sounds_like(sound) and fault.is_confirmed_by(other) {
    if @amount == 0s { @since = span.start }
    if @amount > 0s and @pause <= longest_breath { @amount += @pause }
    @amount += span.length()
    @pause = 0s
    @signs = Signs {}
  } else {
    @pause += span.length()
  }
}

// Watches one recorder for one fault.
pub type Check {
  pub readonly side: Side,
  pub readonly fault: Fault,
  pub readonly limit: Duration,
  pub readonly evidence: Evidence = Evidence {},
  pub readonly other_deafness: Evidence = Evidence {},
  pub readonly seen: ProofOnly<List<Span>> = proof_only([]),
}
  claim @limit > 0s and @evidence.amount >= 0s and @evidence.pause >= 0s
  // Both counts are just what the rules make of the spans so far.
  claim @evidence == rules.evidence_in(@seen, @side, @fault, @limit)
  claim @other_deafness == rules.deafness_in(@seen, @side.other(), @limit)
  // No silence against sound goes uncounted, however the time was cut up. A Duration ends at 2^60.
  claim if @fault is :silence {
    @evidence.amount.micros() >= min(missed_micros(@seen, @side, @limit), 1 << 60)
  }
  // Nor does any flatness, whatever the other recorder did.
  claim if @fault is :flatness { @evidence.amount.micros() >= flat_micros(@seen, @side) }

// How much flat sound this recorder has written, in any files, since its samples last moved.
pub spec fn flat_micros(spans: [Span], side: Side) -> Int {
  claim result >= 0

  last = spans.last() else return 0
  before = flat_micros(spans[..spans.size - 1], side)
  match last.sound(side) {
    some(:flat) => min(before + last.end.micros() - last.start.micros(), 1 << 60)
    some(_) => 0
    none => before
  }
}

// How long the other recorder has heard loud sound while this one was silent, since this one last
// heard anything. It leaves out only the steady noise of an input that's deaf by the rules.
pub spec fn missed_micros(spans: [Span], side: Side, limit: Duration) -> Int {
  claim result >= 0

  last = spans.last() else return 0
  before = missed_micros(spans[..spans.size - 1], side, limit)
  (own, other) = if side is :main { (last.main, last.backup) } else { (last.backup, last.main) }
  longer = before + last.end.micros() - last.start.micros()
  match (own?.sound, other?.sound) {
    (some(:flat | :silent | :silent_loop), some(:voice)) => longer
    (some(:flat | :silent | :silent_loop), some(:noise | :drone)) => if rules.is_deaf(
      spans,
      side.other(),
      limit,
    ) {
      before
    } else {
      longer
    }
    (some(:flat | :silent | :silent_loop) | none, _) => before
    (some(_), _) => 0
  }
}

pub fn Check.new(side: Side, fault: Fault, limit: Duration) -> Check {
  require limit > 0s

  Check { side, fault, limit }
}

// A fault that began at `since`, and had passed the limit by `passed_at`.
pub data Proven { fault: Fault, since: Duration, passed_at: Duration }

// Takes the next span into account, and says if that takes the evidence past the limit.
pub fn Check.add(edit self, span: Span) -> Proven? {
  claim @seen == old @seen + [span]
  claim @side == old @side and @fault == old @fault and @limit == old @limit
  claim (result is not none) == (@evidence.amount > @limit and old @evidence.amount <= @limit)
  claim if result is some(proven) {
    proven == Proven { fault: @fault, since: @evidence.since, passed_at: span.end }
  }

  // Any loud sound counts against silence, unless it's from a recorder that's been found deaf.
  claim if @fault is :silence
      and span.sound(@side) is some(:flat | :silent | :silent_loop)
      and span.sound(@side.other()) is some(:voice | :noise | :drone)
      and @other_deafness.amount <= @limit {
    @evidence.amount >= old @evidence.amount + span.length()
  }

  // Only something that this recorder hears can start the count of silence again.
  claim if @fault is :silence and @evidence.amount < old @evidence.amount {
    span.sound(@side) is some(own) and own is not :flat | :silent | :silent_loop
  }

  // Any fault but flatness or a loop needs the other recorder to hear sound at that very time.
  claim if result is not none {
    span.sound(@side) is some(:flat | :looping | :silent_loop)
      or span.sound(@side.other()) is some(:voice | :noise | :drone)
  }

  was_over = @evidence.amount > @limit
  (own, other) = (span.sound(@side), span.sound(@side.other()))

  // Once the other recorder has been reported as deaf, its noise no longer counts as sound, or a
  // working recorder would be blamed whenever the room fell quiet.
  @other_deafness.add(:deafness, @limit, span, other, own)
  is_discounted = @other_deafness.amount > @limit and other != :voice
  @evidence.add(@fault, @limit, span, own, if is_discounted { none } else { other })
  @seen = proof_only(@seen + [span])

  if was_over or @evidence.amount <= @limit { return none }
  Proven { fault: @fault, since: @evidence.since, passed_at: span.end }
}

// A burst of writing may hold a whole fault, which is still reported.
pub fn Check.follow(edit self, spans: [Span]) -> List<Proven> {
  claim @seen == old @seen + spans
  claim @side == old @side and @fault == old @fault and @limit == old @limit
  claim rules.signals_in(@seen, @side, @fault, @limit)
    == rules.signals_in(old @seen, @side, @fault, @limit) + result
  claim every proven in result {
    any span in spans { proven.passed_at == span.end }
  }

  var found = List<Proven>()
  for done, span in spans {
    invariant @seen == old @seen + spans[..done]
    invariant @side == old @side and @fault == old @fault and @limit == old @limit
    invariant rules.signals_in(@seen, @side, @fault, @limit)
      == rules.signals_in(old @seen, @side, @fault, @limit) + found

    if @add(span) is some(proven) { found.push(proven) }
  }

  found
}
