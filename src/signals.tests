// Makes sound for tests.
import math { tau }
import random
import ./pcm { Format }

pub const mono = Format { encoding: :s16le, rate: 2000, channels: 1 }
pub const second_bytes = mono.bytes_in(1s)

// Levels are in decibels from full scale. `talk` has syllables, and a pause every three seconds.
// `wandering` is noise whose level moves by up to 5 dB. At this rate, `pink` can now and then move
// by more than 6. `phrases` has a pause of 0.15 to 0.6 s in every two seconds, at places that its
// script decides, over room noise at -66 dB.
pub type Signal =
  | zeros
  | room
  | speech
  | hum
  | stuck_value
  | stuck_loop
  | constant(value: i16)
  | faintest
  | mains(level: Int)
  | white(level: Int)
  | pink(level: Int)
  | wandering(level: Int)
  | talk(level: Int, room_level: Int)
  | phrases(level: Int, script: u8)
  | repeat(Loop)

// The same frames again and again. The first `loud` are at -20 dB, and the rest are zeros or the
// noise of a quiet room.
pub data Loop { frames: Int, loud: Int, room_level: Int? }

// What a working recorder hears while someone has the floor.
pub const speaker = Signal.talk(-26, -66)

// The same, with pauses for breath that come at uneven times.
pub const talk = Signal.phrases(-26, 0)

// Returns the frames from `start` to `end`. The same seed and times give the same samples.
pub fn samples(signal: Signal, start: Duration, end: Duration, seed: Int = 0) -> List<u8> {
  var bytes = List<u8>()
  var rng = random.new(u64.wrap(start.micros() * 2 + seed))
  var octaves = List.filled_by(7, _ => rng.normal()), gain = 1.0
  for frame in start * mono.rate / 1s..end * mono.rate / 1s {
    seconds = F64(frame) / F64(mono.rate)
    value = match signal {
      :zeros => 0
      :room => rng.between(-12, 12)
      :speech => rng.between(-8000, 8000) / if frame / 200 % 2 == 0 { 1 } else { 6 }
      :hum => (2000.0 * (tau * 50.0 * seconds).sin()).to_int_clamped(-2000, 2000) + rng.below(9)
      :stuck_value => 20_000
      :stuck_loop => (frame % 1024).pow(3) % 9973
      :constant(value) => Int(value)
      :faintest => rng.between(-1, 1)
      :mains(level) =>
        scaled(2.0.sqrt() * (tau * 50.0 * seconds).sin(), level) + scaled(rng.normal(), -66)
      :white(level) => scaled(rng.normal(), level)
      :pink(level) => {
        for index in 0..octaves.size {
          if frame % (1 << index) == 0 { octaves[index] = rng.normal() }
        }

        scaled(octaves.sum() / F64(octaves.size).sqrt(), level)
      }
      :wandering(level) => {
        if frame % 100 == 0 { gain = 10.0.pow((rng.float() - 0.5) * 5.0 / 20.0) }
        scaled(if rng.chance(0.5) { gain } else { -gain }, level)
      }
      :repeat(Loop { frames, loud, room_level }) => {
        level = if frame % frames < loud { some(-20) } else { room_level }
        var same = random.new(u64.wrap(frame % frames))
        level.map(db => scaled(same.normal(), db)) else 0
      }
      :talk(level, room_level) => {
        syllable = if frame % (3 * mono.rate) < 5000 { (tau * 2.0 * seconds).sin() } else { 0.0 }
        scaled(rng.normal() * syllable.powi(2), level) + scaled(rng.normal(), room_level)
      }
      :phrases(level, script) => {
        syllable = 0.3 + 1.2 * (tau * 2.3 * seconds).sin().powi(2)
        fade = min(F64(frames_from_pause(script, frame)) / 200.0, 1.0).powi(3)
        scaled(rng.normal() * syllable * fade, level) + scaled(rng.normal(), -66)
      }
    }

    bytes.put_le16(u16.wrap(value))
  }

  bytes
}

// This is 0 within a pause.
pub fn frames_from_pause(script: u8, frame: Int) -> Int {
  phrase = 2 * mono.rate
  var rng = random.new(u64.wrap(frame / phrase * 256 + Int(script)))
  start = mono.rate * rng.between(100, 1200) / 1000
  end = start + mono.rate * rng.between(150, 600) / 1000
  max(max(start - frame % phrase, frame % phrase - end), 0)
}

// Puts a loud click of this many frames at this frame.
pub fn add_click(edit bytes: [u8], at: Size, length: Size) {
  for frame in at..at + length {
    bytes[2 * frame + 1] = if frame % 2 == 0 { 0x30 } else { 0xd0 }
  }
}

fn scaled(value: F64, level: Int) -> Int {
  (value * 32_768.0 * 10.0.pow(F64(level) / 20.0)).round().to_int_clamped(-16_000, 16_000)
}
