// Tells a dead or stuck input from a quiet room, by comparing what the two recorders heard.
import ./sound { Sound }
import ./spans { Side, Span }

// A loop is a fault whatever the other recorder hears, so it's found even while that one is down.
pub table Fault | needs_other: Bool {
  silence       | true
  hum           | true
  repetition    | false
}

// Whether this sound is what the fault sounds like.
pub fn Fault.sounds_like(self, sound: Sound) -> Bool {
  match self {
    :silence => sound is :silent
    :hum => sound.is_steady
    :repetition => sound is :looping
  }
}

// Whether this sound shows that the input doesn't have the fault. A loop may have silence in it.
pub fn Fault.is_ruled_out_by(self, sound: Sound) -> Bool {
  not @sounds_like(sound) and not (self is :repetition and sound is :silent)
}

// Whether the other recorder shows that the room doesn't explain what this one heard.
fn Fault.is_confirmed_by(self, other: Sound?) -> Bool {
  match self {
    :silence => other is some(sound) and sound.is_loud
    :hum => other == :voice
    :repetition => true
  }
}

// People pause for breath, and a pause this short counts as part of the sound around it.
const longest_breath = 2s

// Gathers the evidence that one recorder has one fault, since it last showed that it hasn't.
pub type Check {
  pub readonly side: Side,
  pub readonly fault: Fault,
  pub readonly evidence: Duration = 0s,
  // When the first of that evidence began.
  pub readonly since: Duration = 0s,
  // The time since the last of it.
  pause: Duration = 0s,
}

pub fn Check.new(side: Side, fault: Fault) -> Check { Check { side, fault } }

// Takes the next span into account.
pub fn Check.add(edit self, span: Span) {
  own = span.sound(@side)
  if own is some(sound) and @fault.is_ruled_out_by(sound) {
    @evidence = 0s
  } else if own is some(sound)
      and @fault.sounds_like(sound)
      and @fault.is_confirmed_by(span.sound(@side.other())) {
    if @evidence == 0s {
      @since = span.start
    } else if @pause <= longest_breath {
      @evidence += @pause
    }

    @evidence += span.length()
    @pause = 0s
  } else {
    @pause += span.length()
  }
}

pub type Change = began(since: Duration) | ended

// Takes the next spans into account, and returns each time that the evidence passed the limit or
// was cleared again. A burst of writing may hold a whole fault, which is still reported.
pub fn Check.follow(edit self, spans: [Span], limit: Duration) -> List<Change> {
  var changes = List<Change>()
  for span in spans {
    was_over = @evidence > limit
    @add(span)
    is_over = @evidence > limit
    if is_over and not was_over { changes.push(:began(@since)) }
    if was_over and not is_over { changes.push(:ended) }
  }

  changes
}
