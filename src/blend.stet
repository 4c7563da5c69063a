// Mixes a fade into the end of the outgoing part, as that part's samples go by.

// Sample `step` of a fade that has `steps`, to the nearest.
fn mix(outgoing: i16, incoming: i16, step: Size, steps: Size) -> i16 {
  require step < steps
  claim 2 * (Int(result) * steps - (Int(outgoing) * (steps - step) + Int(incoming) * step)).abs()
    <= steps

  // It's never louder than the louder of the two.
  claim min(outgoing, incoming) <= result <= max(outgoing, incoming)

  exact = Int(outgoing) * (steps - step) + Int(incoming) * step
  i16((exact + steps / 2).floor_div(steps))
}

fn sample_at(samples: [u8], index: Size) -> i16 {
  i16.wrap(samples.le16(2 * index) else panic("only whole samples are blended"))
}

// `step` is the next sample's place in the fade, which is below 0 until the fade begins.
pub type Blend { incoming: List<u8>, pub readonly step: Int }

// For a part of this many samples, whose last ones are to be blended with all of `incoming`.
pub fn Blend.new(outgoing: Size, take incoming: List<u8>) -> Blend {
  require incoming.size / 2 <= outgoing
  claim result.step == (old incoming).size / 2 - outgoing

  Blend { step: incoming.size / 2 - outgoing, incoming }
}

// Takes the outgoing part's next samples, and returns them as they go in the recording.
pub fn Blend.pass(edit self, take samples: List<u8>) -> List<u8> {
  // Nothing is added or dropped, and nothing before the fade is changed.
  claim result.size == (old samples).size and @step == old @step + result.size / 2
  claim every at in 0..result.size {
    if at < -2 * old @step { result[at] == (old samples)[at] }
  }

  count = samples.size / 2
  for index in max(-@step, 0)..count {
    step = @step + index
    mixed = mix(sample_at(samples, index), sample_at(@incoming, step), step, @incoming.size / 2)
    [low, high] = u16.wrap(mixed).le_bytes()
    samples[2 * index] = low
    samples[2 * index + 1] = high
  }

  @step += count
  samples
}
