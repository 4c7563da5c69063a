// Decides what goes in the recording for each moment of the meeting.
import ./coverage { Failure, Quality }
import ./omissions { Omission }
import ./salvage { Choice }
import ./spans { Side }
import ./track { FileId }

// A `gap` becomes silence. Time is `withheld` if all that captured it may be from an omitted time.
pub type Content =
  | sound(Side, FileId, Quality, is_hushed: Bool)
  | gap(main: Failure, backup: Failure)
  | omitted
  | withheld

// One line of the index.
pub data Part { start: Duration, end: Duration, content: Content }

pub fn divide(choices: [Choice], left_out: [Omission]) -> List<Part> {
  var parts = List<Part>()
  for choice in choices {
    var at = choice.stretch.start
    while at < choice.stretch.end {
      end = next_edge(left_out, at, choice.stretch.end)
      add(edit parts, Part { start: at, end, content: content_at(at, choice, left_out) })
      at = end
    }
  }

  parts
}

fn add(edit parts: List<Part>, part: Part) {
  if parts.last()?.content == part.content {
    parts[parts.size - 1].end = part.end
  } else {
    parts.push(part)
  }
}

// Returns the first time after `at` when what's left out changes, or else `limit`.
fn next_edge(left_out: [Omission], at: Duration, limit: Duration) -> Duration {
  var next = limit
  for each in left_out {
    for edge in [each.start, each.end, each.withheld_until[0], each.withheld_until[1]] {
      if at < edge { next = min(next, edge) }
    }
  }

  next
}

fn content_at(moment: Duration, choice: Choice, left_out: [Omission]) -> Content {
  if left_out.any(each => each.covers(moment)) { return :omitted }
  stretch = choice.stretch
  for side in [choice.listed, choice.listed.other()] {
    :captured(file, quality) = stretch.offer(side) else continue
    if not left_out.any(each => each.withholds(side, moment)) {
      return :sound(side, file, quality, stretch.is_hushed)
    }
  }

  if (stretch.main, stretch.backup) is (:failed(main), :failed(backup)) {
    :gap(main, backup)
  } else {
    :withheld
  }
}
