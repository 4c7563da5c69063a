// The time for which an input is dead. It may pass from one fault to another, and it only ends with
// a sound that none of them explains. That takes just the recorder's own sound, so the clerk hears
// at once that a repair worked, even while the other recorder is down.
import ./inputs { Fault, Proven, Signs }
import ./rules
import ./sound { Sound }
import ./track { Track }

// Whether this sound speaks for a repair. Noise that has drifted up out of silence doesn't.
fn is_sign_of_life(sound: Sound, fault: Fault) -> Bool {
  // Voices count whatever the fault was, and for a deaf input nothing else does.
  claim if sound is :voice | :murmur { result }
  claim if fault is :deafness and result { sound is :voice | :murmur }
  claim if sound is :flat | :looping | :silent_loop { not result }
  claim if sound is :silent { result == (fault is :flatness) }
  claim result == rules.mends(sound, fault)

  match fault {
    :flatness => sound is not :flat and not sound.is_looping()
    :repetition => fault.is_ruled_out_by(sound)
    :silence => sound.is_lively or sound.is_loud
    :hum | :deafness => sound.is_lively
  }
}

pub type Outage {
  // The fault that raised the alarm.
  pub readonly first: Proven,
  faults: List<Fault>,
  // Whether the input has since sounded like something else.
  pub readonly has_changed: Bool = false,
  // How far it has been followed, which is its end if it has ended.
  pub readonly until: Duration,
  signs: Signs = Signs {},
}
  claim @signs.amount >= 0s

// Whether the input has had 0.4 s of sound that speaks for a repair, since this fault passed the
// limit.
pub spec fn is_mended(recorded: Track, proven: Proven) -> Bool {
  rules.mending_micros(recorded.pieces, proven, recorded.settled) >= 400_000
}

// Whether all that's still to be listened to comes after this time.
pub spec fn Outage.has_reached(self, recorded: Track, time: Duration) -> Bool {
  every piece in recorded.pieces {
    if piece.end > @until { piece.end > time }
  }
}

// Whether this outage can't end until that fault is mended.
pub spec fn Outage.waits_for(self, recorded: Track, proven: Proven) -> Bool {
  @faults.has(proven.fault)
    and @has_reached(recorded, proven.passed_at)
    and @signs.amount.micros() <= rules.mending_micros(recorded.pieces, proven, @until)
}

pub fn Outage.new(first: Proven) -> Outage {
  Outage { first, faults: [first.fault], until: first.passed_at }
}

// Earlier signs of life say nothing about this fault, so they're forgotten.
pub fn Outage.include(edit self, fault: Fault) {
  _ = @faults.push_unique(fault)
  @signs = Signs {}
}

pub fn Outage.wait_for_voices(edit self) {
  if not @faults.has(:deafness) { @include(:deafness) }
}

pub fn Outage.has_ended(self) -> Bool { @signs.are_enough() }

pub fn Outage.overlaps(self, other: Outage) -> Bool {
  @first.passed_at <= other.until and other.first.since < @until
}

// Listens on as far as `end`, unless the outage ends sooner.
pub fn Outage.follow(edit self, recorded: Track, end: Duration) {
  claim @first == old @first and (@has_ended() or @has_reached(recorded, end))
  claim every proven: Proven {
    if (old self).waits_for(recorded, proven) { @waits_for(recorded, proven) }
  }

  while not @has_ended() and recorded.piece_from(@until) is some(piece) and piece.end <= end {
    // A piece is only a sign of life if it's one for every fault that the outage waits for.
    invariant every proven: Proven {
      if (old self).waits_for(recorded, proven) { @waits_for(recorded, proven) }
    }

    if @faults.all(fault => is_sign_of_life(piece.sound, fault)) {
      @signs.add(piece.start, piece.end)
    }

    if @first.fault.is_ruled_out_by(piece.sound) { @has_changed = true }
    @until = piece.end
  }
}
