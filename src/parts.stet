// Decides what goes in the recording for each moment of the meeting.
import ./coverage { Failure, Quality }
import ./omissions { Omission }
import ./salvage { Choice }
import ./spans { Side }
import ./track { FileId }

// A `gap` becomes silence. Time is `withheld` if all that captured it may be from an omitted time,
// and is `stray` if a stray file took it and the other recorder doesn't have it.
pub type Content =
  | sound(Side, FileId, Quality, is_hushed: Bool)
  | gap(main: Failure, backup: Failure)
  | omitted
  | withheld
  | stray

// One line of the index.
pub data Part { start: Duration, end: Duration, content: Content }

// Whether the parts run from the start of the meeting to `end`, with no hole and no overlap.
pub spec fn run_to(parts: [Part], end: Duration) -> Bool {
  (parts.last()?.end else 0s) == end and every i in 0..parts.size {
    parts[i].start == (if i == 0 { 0s } else { parts[i - 1].end }) and parts[i].start < parts[i].end
  }
}

pub spec fn is_closed(moment: Duration, left_out: [Omission]) -> Bool {
  any each in left_out { each.start <= moment < each.end }
}

spec fn is_usable(side: Side, moment: Duration, choice: Choice, left_out: [Omission]) -> Bool {
  choice.stretch.offer(side) is :captured(_, _)
    and every each in left_out { not each.end <= moment < each.withheld_until[Int(side)] }
}

// The list's recorder is used if it can be, and otherwise the other. Time that's left out is never
// a gap.
pub spec fn is_right(
  content: Content,
  moment: Duration,
  choice: Choice,
  left_out: [Omission],
) -> Bool {
  if is_closed(moment, left_out) { return content is :omitted }
  stretch = choice.stretch
  match content {
    :sound(side, file, quality, _) => stretch.offer(side) == :captured(file, quality)
      and is_usable(side, moment, choice, left_out)
      and (side == choice.listed or not is_usable(choice.listed, moment, choice, left_out))
    :gap(main, backup) => stretch.main == :failed(main)
      and stretch.backup == :failed(backup)
      and main is not :stray
      and backup is not :stray
    :stray => (stretch.main, stretch.backup) is (:failed(:stray), :failed(_))
      | (:failed(_), :failed(:stray))
    :omitted => false
    :withheld => (stretch.main is :captured(_, _) or stretch.backup is :captured(_, _))
      and not is_usable(:main, moment, choice, left_out)
      and not is_usable(:backup, moment, choice, left_out)
  }
}

// Whether every moment of every part is right.
pub spec fn are_right(parts: [Part], choices: [Choice], left_out: [Omission]) -> Bool {
  every part in parts {
    every choice in choices {
      every moment: Duration {
        if part.start <= moment < part.end and choice.stretch.start <= moment < choice.stretch.end {
          is_right(part.content, moment, choice, left_out)
        }
      }
    }
  }
}

// Whether no part that has sound, or is called a gap, has a moment of these omissions.
pub spec fn keep_out(parts: [Part], left_out: [Omission]) -> Bool {
  every part in parts {
    every each in left_out {
      every moment: Duration {
        if part.start <= moment < part.end {
          (if each.start <= moment < each.end { part.content is :omitted })
            and if part.content is :sound(side, _, _, _) {
              not each.end <= moment < each.withheld_until[Int(side)]
            }
        }
      }
    }
  }
}

pub spec fn is_offered(content: Content, choices: [Choice]) -> Bool {
  :sound(side, file, quality, _) = content else return true
  any choice in choices { choice.stretch.offer(side) == :captured(file, quality) }
}

pub fn divide(choices: [Choice], left_out: [Omission]) -> List<Part> {
  proved require salvage.are_unbroken(choices)
  claim run_to(result, salvage.end_of(choices))
  claim are_right(result, choices, left_out)
  claim keep_out(result, left_out)
  claim every part in result { is_offered(part.content, choices) }

  var parts = List<Part>()
  for done, choice in choices {
    invariant every earlier in choices[..done] {
      earlier.stretch.end <= salvage.end_of(choices[..done])
    }

    invariant are_right(parts, choices[..done], left_out) and keep_out(parts, left_out)

    var at = choice.stretch.start
    while at < choice.stretch.end {
      invariant choice.stretch.start <= at <= choice.stretch.end and run_to(parts, at)
      invariant are_right(parts, choices[..done + 1], left_out) and keep_out(parts, left_out)

      end = next_edge(left_out, at, choice.stretch.end)
      add(edit parts, Part { start: at, end, content: content_at(at, choice, left_out) })
      at = end
    }
  }

  parts
}

fn add(edit parts: List<Part>, part: Part) {
  if parts.last()?.content == part.content {
    parts[parts.size - 1].end = part.end
  } else {
    parts.push(part)
  }
}

// Returns the first time after `at` when what's left out changes, or else `limit`.
fn next_edge(left_out: [Omission], at: Duration, limit: Duration) -> Duration {
  claim result <= limit and if at < limit { at < result }
  claim every each in left_out {
    not at < each.start < result
      and not at < each.end < result
      and not at < each.withheld_until[0] < result
      and not at < each.withheld_until[1] < result
  }

  var next = limit
  for each in left_out {
    for edge in [each.start, each.end, each.withheld_until[0], each.withheld_until[1]] {
      if at < edge { next = min(next, edge) }
    }
  }

  next
}

fn content_at(moment: Duration, choice: Choice, left_out: [Omission]) -> Content {
  claim is_right(result, moment, choice, left_out)

  if left_out.any(each => each.covers(moment)) { return :omitted }
  stretch = choice.stretch
  for side in [choice.listed, choice.listed.other()] {
    :captured(file, quality) = stretch.offer(side) else continue
    if not left_out.any(each => each.withholds(side, moment)) {
      return :sound(side, file, quality, stretch.is_hushed)
    }
  }

  if (stretch.main, stretch.backup) is (:failed(main), :failed(backup)) {
    if main is :stray or backup is :stray { :stray } else { :gap(main, backup) }
  } else {
    :withheld
  }
}
