// The layout of raw sound. The files have no header, so the clerk says what's in them.

pub table Encoding | width: Int {
  s16le            | 2
  s24le            | 3
  s32le            | 4
  f32le            | 4
}

// These ranges take in all sound hardware, and catch a rate that's given in kHz.
pub type Rate = Int where 1000 <= it <= 768_000
pub type Channels = Int where 1 <= it <= 256

// A frame is one sample for each channel, and `rate` is the number of frames in a second.
pub data Format { encoding: Encoding, rate: Rate, channels: Channels }

pub Format is Shown, FromText {
  misfit = "must be like s16le,48000,1, with s16le, s24le, s32le or f32le"

  fn text(self) -> Text { "{@encoding.name},{@rate},{@channels}" }

  fn read(text: Str) -> Format? {
    [encoding, rate, channels] = text.split(',').list() else return none
    Format {
      encoding: try Encoding.from_name(encoding),
      rate: try Rate.of(try rate.to_int()),
      channels: try Channels.of(try channels.to_int()),
    }
  }
}

pub fn Format.frame_bytes(self) -> Int { @encoding.width * @channels }

// Rounds a number of bytes down to whole frames, since a write may end in the middle of one.
pub fn Format.whole_frames(self, bytes: Size) -> Size { bytes - bytes % @frame_bytes() }

// How long this many bytes take to play.
pub fn Format.duration(self, bytes: Size) -> Duration {
  per_second = @frame_bytes() * @rate
  1s * (bytes / per_second) + 1s * (bytes % per_second) / per_second
}

// The size of the whole frames that play in this time.
pub fn Format.bytes_in(self, time: Duration) -> Size { time * @rate / 1s * @frame_bytes() }

// Returns the start of the frame that's `part` in `whole` of the way from one byte to another.
pub fn Format.part_way(self, from: Size, to: Size, part: Int, whole: Int) -> Size {
  require from <= to and 0 <= part <= whole and whole > 0

  from + @whole_frames((to - from).mul_div(part, whole, :floor) else never)
}

// Returns the average of each frame's channels.
pub fn Format.mix(self, frames: [u8]) -> List<F64> {
  step = @frame_bytes()
  List.filled_by(frames.size / step, index => {
    var sum = 0.0
    for channel in 0..@channels {
      sum += @encoding.sample(frames, index * step + channel * @encoding.width)
    }

    sum / F64(@channels)
  })
}

// Returns the sample that begins at this byte, where full scale is 1. A float that isn't a finite
// number carries no sound, and is read as 0.
pub fn Encoding.sample(self, bytes: [u8], at: Size) -> F64 {
  match self {
    :s16le => F64(i16.wrap(Int(bytes[at]) | (Int(bytes[at + 1]) << 8))) / 32_768.0
    :s24le => {
      high = Int(i8.wrap(bytes[at + 2]))
      F64(Int(bytes[at]) + Int(bytes[at + 1]) * 256 + high * 65_536) / 8_388_608.0
    }
    :s32le => F64(i32.wrap(word(bytes, at))) / 2_147_483_648.0
    :f32le => {
      value = F64(F32.from_bits(word(bytes, at)))
      if value.is_finite() { value } else { 0.0 }
    }
  }
}

fn word(bytes: [u8], at: Size) -> u32 { bytes.le32(at) else panic("only whole frames are read") }
