import ./signals { Signal, mono, samples }

const usual = Levels { silence: -60, sound: -45 }

// Returns the verdicts on the last of four seconds, which are heard in steps of this length.
fn verdicts(signal: Signal, step: Duration, levels: Levels = usual) -> List<Sound> {
  var ear = Ear.new(mono, levels)
  all = List.filled_by(4s / step, n => ear.hear(samples(signal, step * n, step * (n + 1))))
  all.last_items(1s / step)
}

test "each signal is told from the others, however it's cut up" {
  (signal, expected) = each(
    (Signal.zeros, Sound.silent),
    (Signal.room, Sound.silent),
    (Signal.stuck_value, Sound.silent),
    (Signal.speech, Sound.voice),
    (Signal.hum, Sound.drone),
    (Signal.stuck_loop, Sound.looping),
  )

  expect verdicts(signal, each(50ms, 250ms)).all(sound => sound == expected)
}

test "between the two levels, a sound is neither silent nor loud" {
  wide = Levels { silence: -90, sound: -5 }
  expect verdicts(:hum, 250ms, wide).all(sound => sound is :hiss)
  expect verdicts(:speech, 250ms, wide).all(sound => sound is :murmur)
}

test "a click on a dead input is still silence" {
  var ear = Ear.new(mono, usual), frames = samples(:zeros, 0s, 250ms)
  frames[301] = 0x7f
  expect ear.hear(frames) is :silent
}

test "a loop of two seconds is found for as long as it lasts" {
  var ear = Ear.new(mono, usual)
  for step in 0..80 {
    start = 250ms * (step % 8)
    expect (ear.hear(samples(:speech, start, start + 250ms)) is :looping) == (step >= 8)
  }
}

test "one live channel is enough" {
  var ear = Ear.new(Format { ..mono, channels: 2 }, usual), frames = List<u8>()
  for sample in samples(:speech, 0s, 250ms).chunks(2) { frames.append(concat([[0, 0], sample])) }
  expect ear.hear(frames) is :voice
}

test "any whole frames can be heard" (encoding: pcm.Encoding, writes: List<List<u8>>) {
  format = Format { encoding, rate: 1000, channels: 2 }
  var ear = Ear.new(format, usual)
  for bytes in writes { _ = ear.hear(bytes[..format.whole_frames(bytes.size)]) }
}
