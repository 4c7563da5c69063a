// Decides how long the fade is at each change of recorder.
import ./converter
import ./index { Fade, Line }
import ./meeting { Meeting }
import ./omissions { Omission }
import ./recordings { Recordings }
import ./salvage { Choice }
import ./spans { Side }
import ./track { FileId }

// All that the parts were chosen by.
pub data Material {
  meeting: read Meeting,
  found: [Recordings],
  choices: [Choice],
  left_out: [Omission],
}

// Gives a fade of up to this length to each line that follows the other recorder's sound.
pub fn add(edit lines: [Line], length: Duration, material: Material) {
  longest = length * material.meeting.setup.main_format.rate / 1s
  var previous: Size? = none
  for index in 0..lines.size {
    if lines[index].samples == 0 { continue }
    if previous is some(last) {
      lines[index].fade = between(lines[last], lines[index], longest, material)
    }

    previous = index
  }
}

fn between(outgoing: Line, incoming: Line, longest: Size, material: Material) -> Fade? {
  :sound(side, file, _, _) = incoming.part.content else return none
  if outgoing.part.content is not :sound(other, _, _, _) or other == side { return none }
  (format, rate) = (material.meeting.setup.format(side), material.meeting.setup.main_format.rate)
  wanted = min(longest, outgoing.samples)
  if wanted == 0 { return none }

  since = max(
    recorded_since(incoming, side, file, converter.lead_bytes(wanted, format, rate), material),
    open_since(incoming.part.start, side, material.left_out),
  )

  if since >= incoming.part.start { return none }
  (first, _) = material.meeting.recorder(side).track.bytes_between(since, incoming.part.start)
  samples = min(wanted, converter.lead_samples(incoming.from - first, format, rate))
  if samples == 0 { return none }
  Fade { samples, since }
}

// Returns how far back from a part its file has live sound with no break, and is still as it was.
// It looks no further once it has enough bytes.
fn recorded_since(
  incoming: Line,
  side: Side,
  file: FileId,
  bytes: Size,
  material: Material,
) -> Duration {
  Material { meeting, found, choices, .. } = material
  recorded = meeting.recorder(side).track
  earlier = choices.partition_point(choice => choice.stretch.start < incoming.part.start)
  var since = incoming.part.start, limit = 0s
  for index in reverse 0..earlier {
    stretch = choices[index].stretch
    if stretch.offer(side) is not :captured(offered, _) or offered != file { break }
    piece = recorded.piece_from(stretch.start) else panic("it was recorded")
    if not found[Int(side)].has(file, piece.from, incoming.from) { break }

    // The time that was lost before such a write may really have been lost within it.
    if piece.is_unsure { limit = max(limit, since - meeting.setup.limits.slack) }
    since = max(stretch.start, limit)
    if since == limit or incoming.from - piece.byte_at(since, recorded.format) >= bytes { break }
  }

  since
}

// Returns the time from which nothing of this recorder's is left out, up to `start`.
fn open_since(start: Duration, side: Side, left_out: [Omission]) -> Duration {
  var since = 0s
  for each in left_out {
    if each.start < start {
      since = max(since, max(each.end, each.withheld_until[Int(side)]))
    }
  }

  since
}
