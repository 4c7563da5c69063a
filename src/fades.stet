// Decides how long the fade is at each change of recorder.
import ./converter
import ./index { Fade, Line }
import ./meeting { Meeting }
import ./omissions { Omission }
import ./recordings { Recordings }
import ./salvage { Choice }
import ./spans { Side }
import ./track { FileId }

// All that the parts were chosen by.
pub data Material {
  meeting: read Meeting,
  found: [Recordings],
  choices: [Choice],
  left_out: [Omission],
}

// Whether this fade lies within the last line that has samples, and that's the other recorder's.
pub spec fn fits(fade: Fade, side: Side, earlier: [Line]) -> Bool {
  any last in 0..earlier.size {
    earlier[last].part.content is :sound(other, _, _, _)
      and other != side
      and 0 < fade.samples <= earlier[last].samples
      and every i in last + 1..earlier.size { earlier[i].samples == 0 }
  }
}

// Whether this file captured all of this time.
spec fn is_captured(
  start: Duration,
  end: Duration,
  side: Side,
  file: FileId,
  choices: [Choice],
) -> Bool {
  every choice in choices {
    if start < end and choice.stretch.start < end and start < choice.stretch.end {
      choice.stretch.offer(side) is :captured(offered, _) and offered == file
    }
  }
}

// Whether none of this time is left out of this recorder's sound.
spec fn is_open(start: Duration, end: Duration, side: Side, left_out: [Omission]) -> Bool {
  every each in left_out {
    end <= each.start or (each.end <= start and each.withheld_until[Int(side)] <= start)
  }
}

// Whether a line's fade, if it has one, reaches back only over sound that may be used.
pub spec fn has_clean_lead(line: Line, choices: [Choice], left_out: [Omission]) -> Bool {
  fade = line.fade else return true
  :sound(side, file, _, _) = line.part.content else return false
  fade.since < line.part.start
    and is_captured(fade.since, line.part.start, side, file, choices)
    and is_open(fade.since, line.part.start, side, left_out)
}

// Gives a fade of up to this length to each line that follows the other recorder's sound.
pub fn add(edit lines: [Line], length: Duration, material: Material) {
  proved require salvage.are_unbroken(material.choices)
  proved require every line in lines { line.fade is none }

  // No part is moved or changed, and with no length there's no fade.
  claim lines.size == (old lines).size
    and every i in 0..lines.size { Line { ..lines[i], fade: none } == (old lines)[i] }

  claim if length == 0s {
    every line in lines { line.fade is none }
  }

  claim every line in lines { has_clean_lead(line, material.choices, material.left_out) }
  claim every i in 0..lines.size {
    if lines[i].fade is some(fade) {
      lines[i].part.content is :sound(side, _, _, _)
        and fits(fade, side, (old lines)[..i])
        and fade.samples * 1_000_000 <= length.micros() * material.meeting.setup.main_format.rate
    }
  }

  longest = length * material.meeting.setup.main_format.rate / 1s
  var previous: Size? = none
  for index in 0..lines.size {
    invariant every i in (previous else -1) + 1..index { (old lines)[i].samples == 0 }
    invariant (previous else -1) < index

    if lines[index].samples == 0 { continue }
    if previous is some(last) {
      lines[index].fade = between(lines[last], lines[index], longest, material)
    }

    previous = index
  }
}

fn between(outgoing: Line, incoming: Line, longest: Size, material: Material) -> Fade? {
  proved require salvage.are_unbroken(material.choices)
  claim has_clean_lead(Line { ..incoming, fade: result }, material.choices, material.left_out)
  claim if result is some(fade) {
    0 < fade.samples <= min(longest, outgoing.samples)
      and outgoing.part.content is :sound(falling, _, _, _)
      and incoming.part.content is :sound(rising, _, _, _)
      and falling != rising
  }

  :sound(side, file, _, _) = incoming.part.content else return none
  if outgoing.part.content is not :sound(other, _, _, _) or other == side { return none }
  (format, rate) = (material.meeting.setup.format(side), material.meeting.setup.main_format.rate)
  wanted = min(longest, outgoing.samples)
  if wanted == 0 { return none }

  since = max(
    recorded_since(incoming, side, file, converter.lead_bytes(wanted, format, rate), material),
    open_since(incoming.part.start, side, material.left_out),
  )

  if since >= incoming.part.start { return none }
  (first, _) = material.meeting.recorder(side).track.bytes_between(since, incoming.part.start)
  samples = min(wanted, converter.lead_samples(incoming.from - first, format, rate))
  if samples == 0 { return none }
  Fade { samples, since }
}

// Returns how far back from a part its file has live sound with no break, and is still as it was.
// It looks no further once it has enough bytes.
fn recorded_since(
  incoming: Line,
  side: Side,
  file: FileId,
  bytes: Size,
  material: Material,
) -> Duration {
  proved require salvage.are_unbroken(material.choices)
  claim is_captured(result, incoming.part.start, side, file, material.choices)

  proof salvage.are_in_order(material.choices)
  Material { meeting, found, choices, .. } = material
  recorded = meeting.recorder(side).track
  earlier = choices.partition_point(choice => choice.stretch.start < incoming.part.start)
  var since = incoming.part.start, limit = 0s
  for index in reverse 0..earlier {
    invariant every later in choices[index..] { since <= later.stretch.start }

    stretch = choices[index].stretch
    if stretch.offer(side) is not :captured(offered, _) or offered != file { break }
    piece = recorded.piece_from(stretch.start) else panic("it was recorded")
    if not found[Int(side)].has(file, piece.from, incoming.from) { break }

    // The time that was lost before such a write may really have been lost within it.
    if piece.is_unsure { limit = max(limit, since - meeting.setup.limits.slack) }
    since = max(stretch.start, limit)
    if since == limit or incoming.from - piece.byte_at(since, recorded.format) >= bytes { break }
  }

  since
}

// Returns the time from which nothing of this recorder's is left out, up to `start`.
fn open_since(start: Duration, side: Side, left_out: [Omission]) -> Duration {
  claim is_open(result, start, side, left_out)

  var since = 0s
  for each in left_out {
    if each.start < start {
      since = max(since, max(each.end, each.withheld_until[Int(side)]))
    }
  }

  since
}
