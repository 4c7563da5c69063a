// The time for which an input is dead. It may pass from one fault to another, and it only ends with
// a sound that none of them explains. That takes just the recorder's own sound, so the clerk hears
// at once that a repair worked, even while the other recorder is down.
import ./inputs { Fault, Proven, Signs }
import ./sound { Sound }
import ./track { Track }

// Whether this sound speaks for a repair. Noise that has drifted up out of silence doesn't.
fn is_sign_of_life(sound: Sound, fault: Fault) -> Bool {
  // Voices count whatever the fault was, and for a deaf input nothing else does.
  claim if sound is :voice | :murmur { result }
  claim if fault is :deafness and result { sound is :voice | :murmur }
  claim if sound is :flat | :looping { not result }
  claim if sound is :silent { result == (fault is :flatness) }

  match fault {
    :flatness => sound is not :flat | :looping
    :repetition => fault.is_ruled_out_by(sound)
    :silence => sound.is_lively or sound.is_loud
    :hum | :deafness => sound.is_lively
  }
}

pub type Outage {
  // The fault that raised the alarm.
  pub readonly first: Proven,
  faults: List<Fault>,
  // Whether the input has since sounded like something else.
  pub readonly has_changed: Bool = false,
  // How far it has been followed, which is its end if it has ended.
  pub readonly until: Duration,
  signs: Signs = Signs {},
}

pub fn Outage.new(first: Proven) -> Outage {
  Outage { first, faults: [first.fault], until: first.passed_at }
}

// Earlier signs of life say nothing about this fault, so they're forgotten.
pub fn Outage.include(edit self, fault: Fault) {
  _ = @faults.push_unique(fault)
  @signs = Signs {}
}

pub fn Outage.wait_for_voices(edit self) {
  if not @faults.has(:deafness) { @include(:deafness) }
}

pub fn Outage.has_ended(self) -> Bool { @signs.are_enough() }

pub fn Outage.overlaps(self, other: Outage) -> Bool {
  @first.passed_at <= other.until and other.first.since < @until
}

// Listens on as far as `end`, unless the outage ends sooner.
pub fn Outage.follow(edit self, recorded: Track, end: Duration) {
  while not @has_ended() and recorded.piece_from(@until) is some(piece) and piece.end <= end {
    if @faults.all(fault => is_sign_of_life(piece.sound, fault)) {
      @signs.add(piece.start, piece.end)
    }

    if @first.fault.is_ruled_out_by(piece.sound) { @has_changed = true }
    @until = piece.end
  }
}
