import random
import ./signals { Signal, mono, samples }

const usual = Levels { silence: -60, sound: -45 }

// Returns the verdicts on the last of four seconds, which are heard in steps of this length.
fn verdicts(signal: Signal, step: Duration, levels: Levels = usual) -> List<Sound> {
  var ear = Ear.new(mono, levels)
  all = List.filled_by(4s / step, n => ear.hear(samples(signal, step * n, step * (n + 1))).sound)
  all.last_items(1s / step)
}

test "each signal is told from the others, however it's cut up" {
  (signal, expected) = each(
    (Signal.zeros, Sound.flat),
    (Signal.faintest, Sound.silent),
    (Signal.room, Sound.silent),
    (Signal.stuck_value, Sound.flat),
    (Signal.speech, Sound.voice),
    (Signal.hum, Sound.drone),
    (Signal.stuck_loop, Sound.looping),
  )

  expect verdicts(signal, each(50ms, 250ms)).all(sound => sound == expected)
}

test "between the two levels, a sound is neither silent nor loud" {
  wide = Levels { silence: -90, sound: -5 }
  expect verdicts(:hum, 250ms, wide).all(sound => sound is :hiss)
  expect verdicts(:speech, 250ms, wide).all(sound => sound is :murmur)
}

test "a click on a dead input is still silence" {
  var ear = Ear.new(mono, usual), frames = samples(:zeros, 0s, 250ms)
  frames[301] = 0x7f
  expect ear.hear(frames).sound is :silent
}

test "a click that falls across two blocks is still silence" {
  var ear = Ear.new(mono, usual), frames = samples(:room, 0s, window)
  signals.add_click(edit frames, 199, 2)
  expect ear.hear(frames).sound is :silent
}

type ClickFrames = Int where 1 <= it <= 20

test "a click of up to 10 ms never passes for life, wherever it falls" (length: ClickFrames) {
  signal = each(Signal.zeros, Signal.room, Signal.white(-54), Signal.hum)
  for at in 500..600 {
    var ear = Ear.new(mono, usual), bytes = samples(signal, 0s, 750ms)
    signals.add_click(edit bytes, at, length)
    heard = bytes.chunks(mono.bytes_in(50ms)).map(frames => ear.hear(frames).sound)
    for sound in heard[5..] {
      expect not sound.is_lively and sound.is_silent() == (signal is :zeros | :room)
    }
  }
}

test "each channel may hold its own value, and the least change in any of them isn't flat" {
  format = Format { encoding: each(pcm.Encoding.all), rate: 1000, channels: 2 }
  width = format.encoding.width
  held = List.filled_by(format.bytes_in(window), at => u8(1 + at / width % 2))
  var ear = Ear.new(format, usual), moved = copy held
  expect ear.hear(held).sound is :flat and ear.hear(held).sound is :flat
  moved[each(0, width, held.size - width)] += 1
  expect ear.hear(moved).sound is :silent
}

test "a step from one held value to another isn't flat, even between two writes" {
  var ear = Ear.new(mono, usual)
  heard = [0, 0, 1, 1].map(value => ear.hear(samples(:constant(i16(value)), 0s, window)).sound)
  expect heard == [:flat, :flat, :silent, :flat]
}

test "a loop of two seconds is found for as long as it lasts" {
  var ear = Ear.new(mono, usual)
  for step in 0..80 {
    start = 250ms * (step % 8)
    expect (ear.hear(samples(:speech, start, start + 250ms)).sound is :looping) == (step >= 8)
  }
}

test "a working input whose samples seldom move isn't taken for a loop" (seed: u64) {
  var ear = Ear.new(mono, usual), rng = random.new(seed)
  for _ in 0..40 {
    var frames = samples(:zeros, 0s, window)
    for _ in 0..rng.below(4) { frames[2 * rng.below(frames.size / 2)] = 1 }
    expect ear.hear(frames).sound is :flat | :silent
  }
}

test "one live channel is enough" {
  var ear = Ear.new(Format { ..mono, channels: 2 }, usual), frames = List<u8>()
  for sample in samples(:speech, 0s, 250ms).chunks(2) { frames.append(concat([[0, 0], sample])) }
  expect ear.hear(frames).sound is :voice
}

test "any whole frames can be heard" (encoding: pcm.Encoding, writes: List<List<u8>>) {
  format = Format { encoding, rate: 1000, channels: 2 }
  var ear = Ear.new(format, usual)
  for bytes in writes { _ = ear.hear(bytes[..format.whole_frames(bytes.size)]) }
}

test "a loop with pauses that turns into zeros is flat, once they're too long for a pause" {
  var ear = Ear.new(mono, usual)
  stuck = Signal.repeat(signals.Loop { frames: 2000, loud: 1000, room_level: none })
  heard = List.filled_by(
    40,
    n => ear.hear(samples(if n < 20 { stuck } else { :zeros }, window * n, window * (n + 1))).sound,
  )
  expect heard[19] is :silent_loop and heard[30..].all(sound => sound is :flat)
}
