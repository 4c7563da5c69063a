import math { tau }

fn note(pitch: Int, rate: Rate, count: Size) -> List<F64> {
  List.filled_by(count, n => 0.5 * (tau * F64(pitch * n) / F64(rate)).sin())
}

fn convert(values: [F64], from: Rate, to: Rate) -> List<F64> {
  var converter = Converter.new(wav.format(from), to)
  wav.format(to).mix(converter.add(wav.encode(values)) + converter.finish())
}

test "a note keeps its pitch, its level and its time" {
  (from, to) = each(
    (16_000, 48_000),
    (48_000, 8000),
    (44_100, 48_000),
    (48_000, 44_100),
    (8001, 47_999),
    (768_000, 8000),
  )

  pitch = each(440, 3000)
  made = convert(note(pitch, from, from / 10), from, to)
  expected = note(pitch, to, made.size)
  expect (made.size - to / 10).abs() <= 1
  for n in to / 100..made.size - to / 100 { expect (made[n] - expected[n]).abs() < 0.001 }
}

test "a note that's too high for the new rate is left out, and not turned into another" {
  made = convert(note(each(4500, 7000, 20_000), 48_000, 4800), 48_000, 8000)
  expect made[80..720].all(value => value.abs() < 0.001)
}

test "a part has nothing of the one before it" {
  var converter = Converter.new(wav.format(16_000), each(8000, 48_000))
  _ = converter.add(wav.encode(note(440, 16_000, 1234)))
  _ = converter.finish()
  next = converter.add(List.filled(800, u8(0))) + converter.finish()
  expect next.size > 0 and next.all(byte => byte == 0)
}

type Kilohertz = Int where 1 <= it <= 12

test "a part's samples are as many as was said, however it's split up" (
  pieces: List<List<u16>>,
  rates: (Kilohertz, Kilohertz),
  odd: u8,
) {
  (format, rate) = (wav.format(rates.0 * 1000), rates.1 * 1000 + Int(odd) % 2 * 25)
  var converter = Converter.new(format, rate), whole = List<u8>(), made = List<u8>()
  for piece in pieces {
    frames = piece.flat_map(sample => copy sample.le_bytes()[..])
    whole.extend(frames)
    made.append(converter.add(frames))
  }

  made.append(converter.finish())
  expect made.size == 2 * samples_for(whole.size, format, rate)
  expect made == converter.add(whole) + converter.finish()
  if format.rate == rate { expect made == whole }
}

test "a lead runs on into its part, in step with it" {
  (from, to) =
    each((8000, 8000), (16_000, 48_000), (48_000, 8000), (44_100, 48_000), (8001, 47_999))

  (format, start, count) = (wav.format(from), from / 10 + 7, to / 20 + each(0, 1))
  converter = Converter.new(format, to)
  first = start - lead_bytes(count, format, to) / 2
  values = note(440, from, from)[first..start + converter.overlap_bytes() / 2]
  made = wav.format(to).mix(converter.lead(values, start - first, count))
  expect made.size == count
  for n in to / 100..count {
    seconds = F64(start) / F64(from) - F64(count - n) / F64(to)
    expect (made[n] - 0.5 * (tau * 440.0 * seconds).sin()).abs() < 0.001
  }
}

test "a lead of any size gives all the samples that it's said to, even with no overlap" (
  rates: (Kilohertz, Kilohertz),
  frames: u8,
) {
  (format, rate) = (wav.format(rates.0 * 1000), rates.1 * 1000 + 25)
  count = lead_samples(2 * Int(frames), format, rate)
  expect lead_bytes(count, format, rate) <= 2 * Int(frames) < lead_bytes(count + 1, format, rate)
  if count == 0 { return }
  made = Converter.new(format, rate).lead(List.filled(frames, 0.25), frames, count)
  expect made == wav.encode(List.filled(count, 0.25))
}
