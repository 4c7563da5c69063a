import codec

test "the header is the one that other programs write" {
  expect codec.hex(header(8000, 3))
    == "524946462a00000057415645666d74201000000001000100401f0000803e0000020010006461746106000000"
}

test "the largest recording is a file of 4 GiB" {
  largest = header(768_000, max_samples)
  expect largest.size == header_size and largest.le32(4) == 0xffff_fff8
  expect largest.le32(40) == 0xffff_ffd4
}

fn converted(format: Format, frames: [u8]) -> List<Int> {
  encode(format.mix(frames)).chunks(2).map(sample => Int(i16.wrap(sample.le16(0) else never)))
}

test "channels are averaged, and samples are rounded to the nearest and clipped" {
  (left, right, expected) = each(
    (25_600, 76_800, 200),
    (8_388_607, 8_388_607, 32_767),
    (-8_388_608, -8_388_608, -32_768),
    (8_388_607, -8_388_607, 0),
    (127, 127, 0),
    (129, 129, 1),
    (-127, -127, 0),
    (-129, -129, -1),
  )

  frame = concat([u32.wrap(left).le_bytes()[..3], u32.wrap(right).le_bytes()[..3]])
  expect converted(Format { encoding: :s24le, rate: 48_000, channels: 2 }, frame) == [expected]
}

test "floats past full scale are clipped, and those that aren't numbers are silence" {
  var frames = List<u8>()
  for bits in [0x3f00_0000, 0x4040_0000, 0xc040_0000, 0x7fc0_0000] { frames.put_le32(u32(bits)) }
  expect converted(Format { encoding: :f32le, rate: 8000, channels: 1 }, frames)
    == [16_384, 32_767, -32_768, 0]
}

test "a sample of 16 bits stays as it is" (sample: u16) {
  expect encode(format(8000).mix(sample.le_bytes())) == sample.le_bytes()[..]
}
