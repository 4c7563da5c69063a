// What grading's claims mean, and the lemmas that they need.
part of grading

// A file is only offered for a time that it was recorded in, and a recorder is only said to have
// recorded nothing when that's so.
spec fn is_honest(offer: Offer, recorded: Track, start: Duration, end: Duration) -> Bool {
  match offer {
    :captured(file, _) => any piece in recorded.pieces {
      piece.start <= start
        and end <= piece.end
        and piece.file == file
        and piece.sound is not :looping | :silent_loop
    }
    :failed(:nothing) => every piece in recorded.pieces { piece.end <= start or end <= piece.start }
    :failed(_) => true
  }
}

pub spec fn are_honest(stretch: Stretch, meeting: Meeting) -> Bool {
  is_honest(stretch.main, meeting.recorder(:main).track, stretch.start, stretch.end)
    and is_honest(stretch.backup, meeting.recorder(:backup).track, stretch.start, stretch.end)
}

// Marking may change a recording's quality, and nothing else.
spec fn is_regraded(before: Offer, after: Offer) -> Bool {
  if before is :captured(file, _) {
    after is :captured(same, _) and same == file
  } else {
    after == before
  }
}

spec fn are_regraded(before: [Stretch], after: [Stretch]) -> Bool {
  before.size == after.size and every i in 0..before.size {
    before[i].start == after[i].start
      and before[i].end == after[i].end
      and is_regraded(before[i].main, after[i].main)
      and is_regraded(before[i].backup, after[i].backup)
  }
}

// Whether nothing has changed but this side's offers.
spec fn is_rest_kept(before: [Stretch], after: [Stretch], side: Side) -> Bool {
  before.size == after.size and every i in 0..before.size {
    before[i].start == after[i].start
      and before[i].end == after[i].end
      and before[i].offer(side.other()) == after[i].offer(side.other())
  }
}

// Whether a recording has been ruled out for this reason if it's dead, and kept if it isn't.
spec fn is_ruled(before: Offer, after: Offer, is_dead: Bool, failure: Failure) -> Bool {
  if is_dead and before is :captured(_, _) {
    after == :failed(failure)
  } else {
    is_regraded(before, after)
  }
}

// Whether this is a silence of half a second at most, with an input that's flat past the limit on
// both sides of it.
spec fn is_between_flats(spans: [Span], index: Int, side: Side, limit: Duration) -> Bool {
  0 <= index < spans.size
    and spans[index].sound(side) is some(:flat | :silent | :silent_loop)
    and any first in 0..index {
      any last in index + 1..spans.size {
        rules.is_dead(spans, first, side, :flatness, limit)
          and rules.is_dead(spans, last, side, :flatness, limit)
          and spans[last].start - spans[first].end <= 500ms
      }
    }
}

// Whether a recording that was flat or deaf past the limit has been ruled out, and no other has.
spec fn is_judged_alone(
  before: Offer,
  after: Offer,
  spans: [Span],
  index: Int,
  side: Side,
  limit: Duration,
) -> Bool {
  if before is :failed(_) { return after == before }
  if rules.is_dead(spans, index, side, :flatness, limit) { return after == :failed(:flat) }
  if after == :failed(:flat) { return is_between_flats(spans, index, side, limit) }
  if rules.is_dead(spans, index, side, :deafness, limit) {
    return is_called_deaf(after, spans.get(index), side)
  }

  is_regraded(before, after)
}

spec fn is_called_deaf(offer: Offer, span: Span?, side: Side) -> Bool {
  offer == :failed(:hum) or (offer == :failed(:silent) and span?.is_blank(side) == true)
}

// Whether `first` is a flat span, and the samples don't move again before the end of `last`, by
// when they've been flat for longer than the limit.
spec fn is_flat_too_long(
  spans: [Span],
  side: Side,
  first: Int,
  last: Int,
  limit: Duration,
) -> Bool {
  0 <= first <= last < spans.size
    and spans[first].sound(side) is some(:flat)
    and (every i in first..=last { spans[i].sound(side) is some(:flat) | none })
    and inputs.flat_micros(spans[..last + 1], side) > limit.micros()
}

spec fn is_flatness_ruled_out(
  stretches: [Stretch],
  spans: [Span],
  side: Side,
  limit: Duration,
) -> Bool {
  stretches.size == spans.size and every first in 0..spans.size {
    every last in first..spans.size {
      if is_flat_too_long(spans, side, first, last, limit) {
        stretches[first].offer(side) is :failed(_)
      }
    }
  }
}

spec fn are_missed_voices_ruled_out(
  stretches: [Stretch],
  spans: [Span],
  side: Side,
  limit: Duration,
) -> Bool {
  stretches.size == spans.size and every first in 0..spans.size {
    every last in first..spans.size {
      if rules.misses_voices(spans, first, last, side, limit) {
        every i in first..=last { stretches[i].offer(side) is :failed(_) }
      }
    }
  }
}

// What's offered before any fault is looked for.
spec fn untested_offer(meeting: Meeting, side: Side, span: Span) -> Offer {
  heard = span.heard(side) else return :failed(:nothing)
  if meeting.recorder(side).catalog.files.get(heard.file)?.copied is not none {
    return :failed(:copied)
  }

  if meeting.recorder(side).catalog.files.get(heard.file) is some(file)
      and (file.presence is :overwritten
        or heard.to > (file.cut_to else heard.to)
        or any hole in file.holes { hole.from < heard.to <= hole.to }) {
    return :failed(:overwritten)
  }

  if heard.sound is :looping | :silent_loop
      or track.has_start_of_loop(meeting.recorder(side).track, span.start) {
    :failed(:stuck)
  } else {
    :captured(heard.file, :good)
  }
}

spec fn is_left_out(
  stretches: [Stretch],
  spans: [Span],
  index: Int,
  side: Side,
  limit: Duration,
) -> Bool {
  0 <= index < stretches.size
    and stretches[index].offer(side) is :failed(:silent | :hum)
    and rules.is_dead(spans, index, side, :deafness, limit)
}

// The spans, without what was ruled out as deaf.
spec fn without_deaf(stretches: [Stretch], spans: [Span], limit: Duration) -> [Span] {
  range_list(0, spans.size).map(i => Span {
    ..spans[i],
    main: if is_left_out(stretches, spans, i, :main, limit) { none } else { spans[i].main },
    backup: if is_left_out(stretches, spans, i, :backup, limit) { none } else { spans[i].backup },
  })
}

// Whether a recording has been ruled out just if it was dead past the limit, for the first reason
// that fits. Silence and hum are judged by `compared`.
spec fn is_judged(
  before: Offer,
  after: Offer,
  spans: [Span],
  compared: [Span],
  index: Int,
  side: Side,
  limit: Duration,
) -> Bool {
  if before is :failed(_) { return after == before }
  if rules.is_dead(spans, index, side, :flatness, limit) { return after == :failed(:flat) }
  if after == :failed(:flat) { return is_between_flats(spans, index, side, limit) }
  if rules.is_dead(spans, index, side, :deafness, limit) {
    return is_called_deaf(after, spans.get(index), side)
  }

  if rules.is_dead(compared, index, side, :hum, limit) { return after == :failed(:hum) }
  is_ruled(before, after, rules.is_dead(compared, index, side, :silence, limit), :silent)
}

spec fn is_ruled_for_deafness(
  before: Offer,
  after: Offer,
  spans: [Span],
  index: Int,
  side: Side,
  limit: Duration,
) -> Bool {
  if before is :captured(_, _) and rules.is_dead(spans, index, side, :deafness, limit) {
    is_called_deaf(after, spans.get(index), side)
  } else {
    is_regraded(before, after)
  }
}

proof fn regrading_leaves_out_the_same(
  before: [Stretch],
  after: [Stretch],
  spans: [Span],
  limit: Duration,
) {
  require are_regraded(before, after)

  claim without_deaf(after, spans, limit) == without_deaf(before, spans, limit)
}

proof fn dead_flatness_is_enough(stretches: [Stretch], spans: [Span], side: Side, limit: Duration) {
  require stretches.size == spans.size and every i in 0..spans.size {
    if rules.is_dead(spans, i, side, :flatness, limit) { stretches[i].offer(side) is :failed(_) }
  }

  claim is_flatness_ruled_out(stretches, spans, side, limit)

  prove every first in 0..spans.size {
    every last in first..spans.size {
      if is_flat_too_long(spans, side, first, last, limit) {
        rules.is_dead(spans, first, side, :flatness, limit)
      }
    }
  } by {
    rules.flatness_is_counted(spans[..last + 1], side, limit)
    rules.counts_from_its_start(spans, first, last, side, :flatness, limit)
  }
}

proof fn dead_deafness_is_enough(stretches: [Stretch], spans: [Span], side: Side, limit: Duration) {
  require are_joined(spans) and stretches.size == spans.size and every i in 0..spans.size {
    if rules.is_dead(spans, i, side, :deafness, limit) { stretches[i].offer(side) is :failed(_) }
  }

  claim if limit >= 2s { are_missed_voices_ruled_out(stretches, spans, side, limit) }

  prove every first in 0..spans.size {
    every last in first..spans.size {
      if limit >= 2s and rules.misses_voices(spans, first, last, side, limit) {
        every i in first..=last { rules.is_dead(spans, i, side, :deafness, limit) }
      }
    }
  } by {
    rules.missing_voices_is_deafness(spans, first, last, side, limit)
  }
}

proof fn speech_is_kept(
  before: Offer,
  after: Offer,
  spans: [Span],
  compared: [Span],
  index: Int,
  side: Side,
  limit: Duration,
) {
  require 0 <= index < spans.size == compared.size and rules.is_lively(spans[index].sound(side))
  require not rules.is_deaf(spans[..index + 1], side, limit)
  require compared[index].sound(side) is none
    or compared[index].sound(side) == spans[index].sound(side)
  require is_judged(before, after, spans, compared, index, side, limit)

  claim is_regraded(before, after)
}
