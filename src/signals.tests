// Makes sound for tests.
import math { tau }
import random
import ./pcm { Format }

pub const mono = Format { encoding: :s16le, rate: 2000, channels: 1 }

pub type Signal = zeros | room | speech | hum | stuck_value | stuck_loop

// Returns the frames from `start` to `end`. The same seed and times give the same samples.
pub fn samples(signal: Signal, start: Duration, end: Duration, seed: Int = 0) -> List<u8> {
  var bytes = List<u8>()
  var rng = random.new(u64.wrap(start.micros() * 2 + seed))
  for frame in start * mono.rate / 1s..end * mono.rate / 1s {
    seconds = F64(frame) / F64(mono.rate)
    value = match signal {
      :zeros => 0
      :room => rng.between(-12, 12)
      :speech => rng.between(-8000, 8000) / if frame / 200 % 2 == 0 { 1 } else { 6 }
      :hum => (2000.0 * (tau * 50.0 * seconds).sin()).to_int_clamped(-2000, 2000) + rng.below(9)
      :stuck_value => 20_000
      :stuck_loop => (frame % 1024).pow(3) % 9973
    }

    bytes.put_le16(u16.wrap(value))
  }

  bytes
}
