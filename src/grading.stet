// Judges, with hindsight, what each recorder has to offer for each moment of the meeting. A fault
// counts from where it began, and not from where it passed the limit.
import ./catalog { Presence }
import ./coverage { Failure, Offer, Quality, Stretch }
import ./inputs { Check, Fault }
import ./limits { Limits }
import ./meeting { Meeting, long_hush }
import ./sound
import ./spans { Heard, Side, Span }
import ./track { Track }

// A file is only offered for a time that it was recorded in, and a recorder is only said to have
// recorded nothing when that's so.
spec fn is_honest(offer: Offer, recorded: Track, start: Duration, end: Duration) -> Bool {
  match offer {
    :captured(file, _) => any piece in recorded.pieces {
      piece.start <= start and end <= piece.end and piece.file == file and piece.sound != :looping
    }
    :failed(:nothing) => every piece in recorded.pieces { piece.end <= start or end <= piece.start }
    :failed(_) => true
  }
}

// Marking may change a recording's quality or rule it out, and nothing else.
spec fn are_regraded(before: [Stretch], after: [Stretch]) -> Bool {
  before.size == after.size and every i in 0..before.size {
    before[i].start == after[i].start
      and before[i].end == after[i].end
      and is_regraded(before[i].main, after[i].main)
      and is_regraded(before[i].backup, after[i].backup)
  }
}

spec fn is_regraded(before: Offer, after: Offer) -> Bool {
  match (before, after) {
    (:captured(file, _), :captured(same, _)) => file == same
    (:captured(_, _), :failed(failure)) => failure is :flat | :silent | :hum
    (:failed(_), _) => before == after
  }
}

// Whether `first` is a flat span, and the samples don't move again before the end of `last`, by
// when they've been flat for longer than the limit.
spec fn is_flat_too_long(
  spans: [Span],
  side: Side,
  first: Int,
  last: Int,
  limit: Duration,
) -> Bool {
  0 <= first <= last < spans.size
    and spans[first].sound(side) is some(:flat)
    and (every i in first..=last { spans[i].sound(side) is some(:flat) | none })
    and inputs.flat_micros(spans[..last + 1], side) > limit.micros()
}

spec fn is_flatness_ruled_out(
  stretches: [Stretch],
  spans: [Span],
  side: Side,
  limit: Duration,
) -> Bool {
  stretches.size == spans.size and every first in 0..spans.size {
    every last in first..spans.size {
      if is_flat_too_long(spans, side, first, last, limit) {
        stretches[first].offer(side) is :failed(_)
      }
    }
  }
}

// Returns a stretch for each span of the meeting up to `end`.
pub fn grade(meeting: Meeting, end: Duration) -> List<Stretch> {
  claim coverage.are_unbroken(result) and coverage.end_of(result) == max(end, 0s)
  claim every stretch in result {
    is_honest(stretch.main, meeting.recorder(:main).track, stretch.start, stretch.end)
      and is_honest(stretch.backup, meeting.recorder(:backup).track, stretch.start, stretch.end)
  }

  claim every side: Side {
    is_flatness_ruled_out(result, meeting.spans(0s, end), side, meeting.setup.limits.silence)
  }

  var spans = meeting.spans(0s, end)
  var stretches = spans.map(span => Stretch {
    start: span.start,
    end: span.end,
    main: first_offer(meeting, :main, span.main),
    backup: first_offer(meeting, :backup, span.backup),
  })

  // The first offers are honest, and marking them keeps them so.
  prove every stretch in stretches {
    is_honest(stretch.main, meeting.recorder(:main).track, stretch.start, stretch.end)
      and is_honest(stretch.backup, meeting.recorder(:backup).track, stretch.start, stretch.end)
  }

  spec offered = stretches
  limits = meeting.setup.limits
  mark_fault(edit stretches, spans, :main, :flatness, limits)
  mark_fault(edit stretches, spans, :backup, :flatness, limits)
  for side in Side.all { join_flats(edit stretches, spans, side) }

  // Deafness goes next and is then left out, so that its noise isn't taken for sound that the other
  // recorder missed.
  for side in Side.all { mark_deafness(edit stretches, spans, side, limits) }
  for index, stretch in stretches {
    if stretch.main is :failed(:silent | :hum) { spans[index].main = none }
    if stretch.backup is :failed(:silent | :hum) { spans[index].backup = none }
  }

  for side in Side.all { mark_fault(edit stretches, spans, side, :hum, limits) }
  for side in Side.all { mark_fault(edit stretches, spans, side, :silence, limits) }
  for side in Side.all { mark_unconfirmed(edit stretches, spans, side, limits) }
  for side in Side.all { mark_outheard(edit stretches, spans, side, limits) }
  mark_quiet(edit stretches, spans)
  prove coverage.are_unbroken(offered) and are_regraded(offered, stretches)
  stretches
}

fn first_offer(meeting: Meeting, side: Side, heard: Heard?) -> Offer {
  found = heard else return :failed(:nothing)
  offer_for(found, meeting.recorder(side).catalog.file(found.file).presence)
}

fn offer_for(heard: Heard, presence: Presence) -> Offer {
  if presence is :overwritten { return :failed(:overwritten) }
  if heard.sound is :looping { return :failed(:stuck) }
  :captured(
    heard.file,
    if heard.is_unsure { :unsure } else if presence is :left { :moved } else { :good },
  )
}

// A fault that passed the limit spoils all that sounded like it, until it was ruled out. A shorter
// silence or hum only makes the other recorder the better choice.
fn mark_fault(edit stretches: [Stretch], spans: [Span], side: Side, fault: Fault, limits: Limits) {
  claim are_regraded(old stretches, stretches)
  claim if fault is :flatness and stretches.size == spans.size {
    is_flatness_ruled_out(stretches, spans, side, limits.silence)
  }

  failure: Failure = if fault is :flatness { :flat } else if fault is :hum { :hum } else { :silent }
  var check = Check.new(side, fault, limits.silence), suspects = List<Size>(), amount = 0s
  for index, span in spans {
    invariant check.seen == spans[..index] and check.side == side and check.fault == fault

    // Each flat span since the samples last moved is a suspect.
    invariant if fault is :flatness {
      every first in 0..index {
        if spans[first].sound(side) is some(:flat)
            and index < spans.size
            and (every i in first..index { spans[i].sound(side) is some(:flat) | none }) {
          suspects.has(first)
        }
      }
    }

    // What's been flat too long is ruled out, or will be when the flatness ends.
    invariant if fault is :flatness and stretches.size == spans.size {
      every first in 0..index {
        every last in first..index {
          if is_flat_too_long(spans, side, first, last, limits.silence) {
            stretches[first].offer(side) is :failed(_)
              or (index < spans.size and suspects.has(first) and amount > limits.silence)
          }
        }
      }
    }

    _ = check.add(span)
    amount = max(amount, check.evidence.amount)
    sound = span.sound(side)
    if sound is some(own) and fault.sounds_like(own) { suspects.push(index) }
    has_ended = index == spans.size - 1 or (sound is some(own) and fault.is_ruled_out_by(own))
    if not has_ended { continue }

    spec before = stretches
    for done, suspect in suspects {
      invariant are_regraded(before, stretches)
      invariant if amount > limits.silence {
        every each in suspects[..done] { stretches[each].offer(side) is :failed(_) }
      }

      if amount > limits.silence {
        stretches[suspect].rule_out(side, failure)
      } else if amount > limits.slack and fault is not :flatness {
        stretches[suspect].mark(side, :dropout)
      }
    }

    suspects.clear()
    amount = 0s
  }
}

// A verdict is about a whole window, so a change may be seen that much early or late.
const blur = sound.window * 2

// A click or a step to another value spoils the verdict on the flat sound around it.
fn join_flats(edit stretches: [Stretch], spans: [Span], side: Side) {
  claim are_regraded(old stretches, stretches)

  var previous: Size? = none
  for index, span in spans {
    if stretches[index].offer(side) != :failed(:flat) { continue }
    if previous is some(last) and span.start - spans[last].end <= blur {
      for between in last + 1..index {
        if spans[between].is_silent(side) { stretches[between].rule_out(side, :flat) }
      }
    }

    previous = index
  }
}

// A deaf input captures nothing from when it last heard the room until it next does. Within the
// limit it's as good as the other, since a working recorder often swings a little less.
fn mark_deafness(edit stretches: [Stretch], spans: [Span], side: Side, limits: Limits) {
  claim are_regraded(old stretches, stretches)

  var check = Check.new(side, :deafness, limits.silence), suspects = List<Size>(), is_proven = false
  for index, span in spans {
    if check.add(span) is not none { is_proven = true }
    suspects.push(index)
    signs = check.evidence.signs
    is_mended = is_proven and signs.are_enough()
    if is_mended {
      suspects.retain(suspect => spans[suspect].end <= signs.since)
    }

    if is_mended or (is_proven and index == spans.size - 1) {
      // One reason stands for it all, or noise that wanders about the level would make many rows.
      is_silent = suspects.all(suspect => spans[suspect].is_blank(side))
      for suspect in suspects {
        stretches[suspect].rule_out(side, if is_silent { :silent } else { :hum })
      }

      is_proven = false
    }

    if not is_proven and span.sound(side) is some(own) and Fault.deafness.is_ruled_out_by(own) {
      suspects.clear()
    }
  }
}

// With the other recorder out of action, silence may be a quiet room or a dead input.
fn mark_unconfirmed(edit stretches: [Stretch], spans: [Span], side: Side, limits: Limits) {
  claim are_regraded(old stretches, stretches)

  is_alone = List.filled_by(spans.size, index => {
    spans[index].is_silent(side)
      and stretches[index].offer(side) != :failed(:flat)
      and stretches[index].offer(side.other()) is :failed(_)
  })

  for run in long_runs(spans, is_alone, limits.silence) {
    for index in run { stretches[index].mark(side, :unconfirmed) }
  }
}

// Through a long silence the other recorder is the better one, up to the last thing that it heard,
// however soft. Lost time doesn't end a silence.
fn mark_outheard(edit stretches: [Stretch], spans: [Span], side: Side, limits: Limits) {
  claim are_regraded(old stretches, stretches)

  is_blank = spans.map(span => span.is_blank(side))
  for run in long_runs(spans, is_blank, limits.silence) {
    silence = run.filter(index => spans[index].is_silent(side))
    start = spans[silence.first() else continue].start
    end = spans[silence.last() else continue].end
    covered = silence.filter(index => stretches[index].offer(side.other()) is :captured(_, _))
    heard = covered.filter(index => not spans[index].is_silent(side.other()))

    // The recorders may disagree on where a quiet spell begins and ends, which shows nothing.
    is_clear =
      heard.any(index => spans[index].end > start + blur and spans[index].start < end - blur)
    if end - start <= limits.silence or not is_clear { continue }

    for index in covered {
      if index <= heard[heard.size - 1] { stretches[index].mark(side, :outheard) }
    }
  }
}

fn mark_quiet(edit stretches: [Stretch], spans: [Span]) {
  claim are_regraded(old stretches, stretches)

  is_quiet = List.filled_by(spans.size, index => Side.all.all(side => {
    spans[index].sound(side)?.is_loud == false and stretches[index].offer(side) != :failed(:flat)
  }))

  for run in long_runs(spans, is_quiet, long_hush) {
    for index in run {
      for side in Side.all { stretches[index].mark(side, :quiet) }
    }
  }
}

// Returns the indexes of the spans in each flagged run of more than this length.
fn long_runs(spans: [Span], flags: [Bool], length: Duration) -> List<List<Size>> {
  var found = List<List<Size>>(), first = 0
  for index in 0..=spans.size {
    if flags.get(index) == true { continue }
    if index > first and spans[index - 1].end - spans[first].start > length {
      found.push(List.filled_by(index - first, offset => first + offset))
    }

    first = index + 1
  }

  found
}
