// Turns a recorder's frames into the recording's samples, a little at a time.
//
// To change the rate, each new sample is a weighted sum of the old ones around it. The weights are
// a windowed sinc, which also takes out whatever is too high for the lower of the two rates. Each
// part of the recording is converted by itself, so nothing from beyond its ends can get into it.
// A part's lead is the sound just before it in its file, which a fade uses.
import math { pi }
import ./pcm { Format, Rate }
import ./wav

// How far the sum reaches each way, in samples of the lower rate.
const half_width = 24

// Where the filter cuts off, as a part of the highest pitch that the lower rate can hold.
const cutoff = 0.94

// A new sample is placed to within one part in this many of a sample of the lower rate.
const finest_step = 1024

pub type Converter {
  format: Format,
  rate: Rate,
  // How many old samples count on each side of a new one. It's even.
  reach: Int,
  // There's a row of weights for each of these steps from one old sample to the next, and for both.
  steps: Int,
  weights: List<List<F64>>,
  // The part's old samples that are still needed, which come after `dropped` others. The part is
  // lengthened at each end by holding its value there.
  pending: List<F64> = [],
  dropped: Size = 0,
  bytes_taken: Size = 0,
  samples_made: Size = 0,
}

pub fn Converter.new(format: Format, rate: Rate) -> Converter {
  lower = min(format.rate, rate)
  reach = (half_width * format.rate).ceil_div(lower).round_up(2)
  steps = min(rate / rate.gcd(format.rate), (finest_step * lower).ceil_div(format.rate))
  pitch = cutoff * F64(lower) / F64(format.rate)
  weights = List.filled_by(steps + 1, step => weights_at(F64(step) / F64(steps), reach, pitch))
  Converter { format, rate, reach, steps, weights }
}

// They add up to 1, which keeps the level.
fn weights_at(offset: F64, reach: Int, pitch: F64) -> List<F64> {
  raw = List.filled_by(2 * reach, index => {
    angle = pi * (F64(index + 1 - reach) - offset)
    blackman = 0.42 + 0.5 * (angle / F64(reach)).cos() + 0.08 * (2.0 * angle / F64(reach)).cos()
    if angle == 0.0 { blackman } else { blackman * (angle * pitch).sin() / (angle * pitch) }
  })

  total = raw.sum()
  raw.map(weight => weight / total)
}

// How many samples a part of this many bytes becomes.
pub fn samples_for(bytes: Size, format: Format, rate: Rate) -> Size {
  (bytes / format.frame_bytes() * rate + format.rate / 2) / format.rate
}

// The most samples that a lead of this many bytes can give.
pub fn lead_samples(bytes: Size, format: Format, rate: Rate) -> Size {
  bytes / format.frame_bytes() * rate / format.rate
}

// The fewest bytes that give a lead of this many samples.
pub fn lead_bytes(samples: Size, format: Format, rate: Rate) -> Size {
  (samples * format.rate).ceil_div(rate) * format.frame_bytes()
}

// How much of the start of a part counts toward the last samples of its lead.
pub fn Converter.overlap_bytes(self) -> Size { @reach * @format.frame_bytes() }

// Returns the `count` samples that come just before a part's first, and are in step with it.
// `values` has the old samples of the lead, and from `start` on those of the overlap.
pub fn Converter.lead(self, values: [F64], start: Size, count: Size) -> List<u8> {
  require 0 < start <= values.size and count * @format.rate <= start * @rate

  if @format.rate == @rate { return wav.encode(values[start - count..start]) }
  var held = List.filled(@reach - 1, values[0])
  held.extend(values)
  held.grow_by(@reach, values[values.size - 1])
  first = start * @rate - count * @format.rate
  wav.encode(List.filled_by(count, index => @value_at(first + index * @format.rate, held, 0)))
}

// Takes a part's next whole frames, and returns the samples that are ready.
pub fn Converter.add(edit self, frames: [u8]) -> List<u8> {
  if @format == wav.format(@rate) { return copy frames }
  values = @format.mix(frames)
  if @format.rate == @rate { return wav.encode(values) }
  if @bytes_taken == 0 and values.first() is some(first) { @pending.grow_by(@reach - 1, first) }
  @pending.extend(values)
  @bytes_taken += frames.size
  known = max(@bytes_taken / @format.frame_bytes() - @reach, 0)
  @make_up_to((known * @rate).ceil_div(@format.rate))
}

// Returns the last of a part's samples, and gets ready for another part.
pub fn Converter.finish(edit self) -> List<u8> {
  last = @pending.last() else return []
  @pending.grow_by(@reach, last)
  samples = @make_up_to(samples_for(@bytes_taken, @format, @rate))
  (@pending, @dropped, @bytes_taken, @samples_made) = ([], 0, 0, 0)
  samples
}

fn Converter.make_up_to(edit self, count: Size) -> List<u8> {
  values = List.filled_by(count - @samples_made, index => {
    @value_at((@samples_made + index) * @format.rate, @pending, @dropped)
  })

  @samples_made = count
  unneeded = count * @format.rate / @rate - @dropped
  @pending.remove_range(0, unneeded)
  @dropped += unneeded
  wav.encode(values)
}

// `place` goes up by the new rate from one old sample to the next. `held` is laid out as `pending`.
fn Converter.value_at(self, place: Size, held: [F64], dropped: Size) -> F64 {
  weights = @weights[(place % @rate * @steps + @rate / 2) / @rate]
  first = place / @rate - dropped
  around = held[first..first + weights.size]

  // Four sums run side by side, which is several times as fast as one.
  var sums = [0.0; 4]
  for at in 0..weights.size by 4 {
    for lane in 0..4 { sums[lane] += weights[at + lane] * around[at + lane] }
  }

  sums[0] + sums[1] + sums[2] + sums[3]
}
