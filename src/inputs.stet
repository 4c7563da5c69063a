// Tells a dead or stuck input from a quiet room, by comparing what the two recorders heard.
import ./sound { Sound }
import ./spans { Side, Span }

// A loop is a fault whatever the other recorder hears, so it's found even while that one is down.
pub table Fault | needs_other: Bool {
  silence       | true
  hum           | true
  repetition    | false
}

// Whether this sound is what the fault sounds like.
pub fn Fault.sounds_like(self, sound: Sound) -> Bool {
  match self {
    :silence => sound is :silent
    :hum => sound.is_steady
    :repetition => sound is :looping
  }
}

// Whether this sound shows that the input doesn't have the fault. A loop may have silence in it.
pub fn Fault.is_ruled_out_by(self, sound: Sound) -> Bool {
  not @sounds_like(sound) and not (self is :repetition and sound is :silent)
}

// Whether the other recorder shows that the room doesn't explain what this one heard.
fn Fault.is_confirmed_by(self, other: Sound?) -> Bool {
  match self {
    :silence => other is some(sound) and sound.is_loud
    :hum => other == :voice
    :repetition => true
  }
}

// People pause for breath, and a pause this short counts as part of the sound around it.
const longest_breath = 2s

// How long one recorder has shown a fault, since it last showed that it hasn't. `since` is when the
// first of that began, and `pause` is the time since the last of it.
pub data Evidence { amount: Duration = 0s, since: Duration = 0s, pause: Duration = 0s }

fn Evidence.add(edit self, fault: Fault, span: Span, own: Sound?, other: Sound?) {
  if own is some(sound) and fault.is_ruled_out_by(sound) {
    @amount = 0s
  } else if own is some(sound) and fault.sounds_like(sound) and fault.is_confirmed_by(other) {
    if @amount == 0s { @since = span.start }
    if @amount > 0s and @pause <= longest_breath { @amount += @pause }
    @amount += span.length()
    @pause = 0s
  } else {
    @pause += span.length()
  }
}

// Watches one recorder for one fault.
pub type Check {
  pub readonly side: Side,
  pub readonly fault: Fault,
  limit: Duration,
  pub readonly evidence: Evidence = Evidence {},
  other_hum: Evidence = Evidence {},
}

pub fn Check.new(side: Side, fault: Fault, limit: Duration) -> Check {
  Check { side, fault, limit }
}

pub fn Check.is_over_limit(self) -> Bool { @evidence.amount > @limit }

// Takes the next span into account. Once the other recorder's hum has been reported, it no longer
// counts as sound, or a working recorder would be blamed whenever the room fell quiet.
pub fn Check.add(edit self, span: Span) {
  (own, other) = (span.sound(@side), span.sound(@side.other()))
  @other_hum.add(:hum, span, other, own)
  @evidence.add(@fault, span, own, if @other_hum.amount > @limit { none } else { other })
}

pub type Change = began(since: Duration) | ended

// Takes the next spans into account, and returns each time that the evidence passed the limit or
// was cleared again. A burst of writing may hold a whole fault, which is still reported.
pub fn Check.follow(edit self, spans: [Span]) -> List<Change> {
  var changes = List<Change>()
  for span in spans {
    was_over = @is_over_limit()
    @add(span)
    is_over = @is_over_limit()
    if is_over and not was_over { changes.push(:began(@evidence.since)) }
    if was_over and not is_over { changes.push(:ended) }
  }

  changes
}
