const stereo = Format { encoding: :s24le, rate: 44_100, channels: 2 }

test "a format reads back from its text" (format: Format) {
  expect Format.read(format.text()) == format
}

test "a format that makes no sense is refused" {
  text = each("", "s16le", "s16le,48,1", "s16le,48000,0", "mp3,48000,1", "s16le,48000,1,1")
  expect Format.read(text) is none
}

test "bytes and time convert both ways" {
  expect stereo.bytes_in(250ms) == 11_025 * 6
  expect stereo.duration(11_025 * 6) == 250ms
  expect stereo.duration(stereo.bytes_in(1000h)) == 1000h
  expect stereo.whole_frames(17) == 12
}

test "each encoding has the same full scale" {
  expect Encoding.s16le.sample([0, 0x80], 0) == -1.0
  expect Encoding.s16le.sample([9, 0, 0x40], 1) == 0.5
  expect Encoding.s24le.sample([0, 0, 0xc0], 0) == -0.5
  expect Encoding.s24le.sample([0xff, 0xff, 0xff], 0) == -1.0 / 8_388_608.0
  expect Encoding.s32le.sample([0, 0, 0, 0xc0], 0) == -0.5
  expect Encoding.f32le.sample([0, 0, 0, 0x3f], 0) == 0.5
  expect Encoding.f32le.sample([0, 0, each(0x80, 0xc0), 0x7f], 0) == 0.0
}
