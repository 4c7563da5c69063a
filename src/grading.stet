// Judges, with hindsight, what each recorder has to offer for each moment of the meeting. A fault
// counts from where it began, and not from where it passed the limit.
part grading_rules

import ./coverage { Failure, Offer, Quality, Stretch }
import ./dropouts
import ./file_record { File }
import ./hush
import ./inputs { Check, Fault }
import ./limits { Limits }
import ./meeting { Meeting }
import ./rules
import ./sound { Sound }
import ./spans { Heard, Side, Span, are_joined }
import ./track { Track }

// Returns a stretch for each span of the meeting up to `end`.
pub fn grade(meeting: Meeting, end: Duration) -> List<Stretch> {
  claim coverage.are_unbroken(result) and coverage.end_of(result) == max(end, 0s)
  claim every stretch in result { are_honest(stretch, meeting) }

  spec all = meeting.spans(0s, end)
  spec limit = meeting.setup.limits.silence
  claim every side: Side { is_flatness_ruled_out(result, all, side, limit) }

  // All that was dead past the limit is ruled out, and nothing else that's still in its file.
  claim result.size == all.size and every i in 0..all.size {
    result[i].start == all[i].start and result[i].end == all[i].end and every side: Side {
      is_judged(
        untested_offer(meeting, side, all[i]),
        result[i].offer(side),
        all,
        without_deaf(result, all, limit),
        i,
        side,
        limit,
      )
    }
  }

  // No input is offered for a time when it was missing the other's voices for longer than the
  // limit.
  claim every side: Side {
    if limit >= 2s { are_missed_voices_ruled_out(result, all, side, limit) }
  }

  // Speech is never called dead, unless it's too little to end a deafness that had passed the
  // limit, or has the start of a loop in it.
  claim every i in 0..all.size {
    every side: Side {
      if all[i].sound(side) is some(:voice | :murmur)
          and not track.has_start_of_loop(meeting.recorder(side).track, all[i].start)
          and not rules.is_deaf(all[..i + 1], side, limit) {
        result[i].offer(side) is :captured(_, _) | :failed(:overwritten | :copied)
      }
    }
  }

  var spans = meeting.spans(0s, end)
  var stretches = spans.map(span => Stretch {
    start: span.start,
    end: span.end,
    main: first_offer(meeting, :main, span),
    backup: first_offer(meeting, :backup, span),
  })

  limits = meeting.setup.limits
  spec offered = stretches
  rule_out_dead(edit stretches, edit spans, limits)
  spec judged = stretches
  mark_doubts(edit stretches, spans, limits)

  // Speech clears every fault, so it's only dead in a deafness that's past the limit already.
  prove every i in 0..all.size {
    every side: Side {
      if rules.is_lively(all[i].sound(side))
          and not track.has_start_of_loop(meeting.recorder(side).track, all[i].start)
          and not rules.is_deaf(all[..i + 1], side, limit) {
        stretches[i].offer(side) is :captured(_, _) | :failed(:overwritten | :copied)
      }
    }
  } by {
    speech_is_kept(offered[i].offer(side), judged[i].offer(side), all, spans, i, side, limit)
  }

  // Doubts rule nothing out, so the verdicts stand, and the other claims follow from them.
  prove without_deaf(stretches, all, limit) == spans by {
    regrading_leaves_out_the_same(judged, stretches, all, limit)
  }

  prove every i in 0..all.size {
    every side: Side {
      is_judged(offered[i].offer(side), stretches[i].offer(side), all, spans, i, side, limit)
    }
  }

  prove every side: Side {
    if limit >= 2s { are_missed_voices_ruled_out(stretches, all, side, limit) }
  } by {
    dead_deafness_is_enough(stretches, all, side, limit)
  }

  prove every side: Side { is_flatness_ruled_out(stretches, all, side, limit) } by {
    dead_flatness_is_enough(stretches, all, side, limit)
  }

  stretches
}

fn rule_out_dead(edit stretches: [Stretch], edit spans: [Span], limits: Limits) {
  proved require stretches.size == spans.size and are_joined(spans)
  proved require every stretch in stretches {
    stretch.main is not :failed(:flat | :silent | :hum)
      and stretch.backup is not :failed(:flat | :silent | :hum)
  }

  claim spans == without_deaf(stretches, old spans, limits.silence)
  claim stretches.size == spans.size and every i in 0..spans.size {
    stretches[i].start == (old stretches)[i].start
      and stretches[i].end == (old stretches)[i].end
      and every side: Side {
        is_judged(
          (old stretches)[i].offer(side),
          stretches[i].offer(side),
          old spans,
          spans,
          i,
          side,
          limits.silence,
        )
      }
  }

  judge_alone(edit stretches, spans, :main, limits)
  judge_alone(edit stretches, spans, :backup, limits)
  leave_out_deaf(edit spans, stretches)
  compare(edit stretches, spans, :main, limits)
  compare(edit stretches, spans, :backup, limits)
}

fn judge_alone(edit stretches: [Stretch], spans: [Span], side: Side, limits: Limits) {
  proved require stretches.size == spans.size and are_joined(spans)
  proved require every stretch in stretches { stretch.offer(side) != :failed(:flat) }
  claim is_rest_kept(old stretches, stretches, side)
  claim every i in 0..spans.size {
    is_judged_alone(
      (old stretches)[i].offer(side),
      stretches[i].offer(side),
      spans,
      i,
      side,
      limits.silence,
    )
  }

  mark_fault(edit stretches, spans, side, :flatness, limits)
  join_flats(edit stretches, spans, side, proof_only(limits.silence))
  mark_deafness(edit stretches, spans, side, limits)
}

// A deaf input's noise mustn't be taken for sound that the other recorder missed.
fn leave_out_deaf(edit spans: [Span], stretches: [Stretch]) {
  proved require stretches.size == spans.size
  claim spans.size == stretches.size and every i in 0..spans.size {
    spans[i] == Span {
      ..(old spans)[i],
      main: if stretches[i].main is :failed(:silent | :hum) { none } else { (old spans)[i].main },
      backup: if stretches[i].backup is :failed(:silent | :hum) {
        none
      } else {
        (old spans)[i].backup
      },
    }
  }

  for index, stretch in stretches {
    if stretch.main is :failed(:silent | :hum) { spans[index].main = none }
    if stretch.backup is :failed(:silent | :hum) { spans[index].backup = none }
  }
}

fn compare(edit stretches: [Stretch], spans: [Span], side: Side, limits: Limits) {
  proved require stretches.size == spans.size
  claim is_rest_kept(old stretches, stretches, side)
  claim every i in 0..spans.size {
    if rules.is_dead(spans, i, side, :hum, limits.silence) {
      is_ruled((old stretches)[i].offer(side), stretches[i].offer(side), true, :hum)
    } else {
      is_ruled(
        (old stretches)[i].offer(side),
        stretches[i].offer(side),
        rules.is_dead(spans, i, side, :silence, limits.silence),
        :silent,
      )
    }
  }

  mark_fault(edit stretches, spans, side, :hum, limits)
  mark_fault(edit stretches, spans, side, :silence, limits)
}

fn mark_doubts(edit stretches: [Stretch], spans: [Span], limits: Limits) {
  claim are_regraded(old stretches, stretches)

  // Speech comes first, since an input that misses it has nothing to hold against the other.
  for cue in [Cue.speech, Cue.any_sound] {
    for side in Side.all { mark_outheard(edit stretches, spans, side, cue, limits) }
  }

  for side in Side.all { mark_dropouts(edit stretches, spans, side, limits) }
  for side in Side.all { mark_unconfirmed(edit stretches, spans, side, limits) }
  mark_hushes(edit stretches, spans, limits)
}

fn first_offer(meeting: Meeting, side: Side, span: Span) -> Offer {
  found = span.heard(side) else return :failed(:nothing)
  recorder = meeting.recorder(side)
  offer_for(found, recorder.catalog.file(found.file), recorder.track.leads_into_loop(span.start))
}

fn offer_for(heard: Heard, file: File, leads_into_loop: Bool) -> Offer {
  if file.copied is not none { return :failed(:copied) }
  if file.has_lost(heard.to) { return :failed(:overwritten) }
  if heard.sound.is_looping() or leads_into_loop { return :failed(:stuck) }
  :captured(
    heard.file,
    if heard.is_unsure { :unsure } else if file.has_left() { :moved } else { :good },
  )
}

table failure_for(fault: Fault) -> Failure {
  :flatness => :flat
  :hum      => :hum
  else      => :silent
}

// A fault that passed the limit spoils all that sounded like it, until it was ruled out.
fn mark_fault(edit stretches: [Stretch], spans: [Span], side: Side, fault: Fault, limits: Limits) {
  proved require stretches.size == spans.size and fault is not :deafness
  claim is_rest_kept(old stretches, stretches, side)
  claim every i in 0..spans.size {
    is_ruled(
      (old stretches)[i].offer(side),
      stretches[i].offer(side),
      rules.is_dead(spans, i, side, fault, limits.silence),
      failure_for(fault),
    )
  }

  spec limit = limits.silence
  spec var first = 0
  var check = Check.new(side, fault, limits.silence), suspects = List<Size>(), amount = 0s
  for index, span in spans {
    invariant check.seen == spans[..index]
      and check.side == side
      and check.fault == fault
      and check.limit == limit
    invariant 0 <= first <= index and (index < spans.size or first == index)
    invariant if index < spans.size { amount == check.evidence.amount }

    // What's before `first` has been decided, and the rest stands or falls with this span.
    invariant every i in 0..first {
      is_ruled(
        (old stretches)[i].offer(side),
        stretches[i].offer(side),
        rules.is_dead(spans, i, side, fault, limit),
        failure_for(fault),
      )
    }

    invariant every i in first..spans.size { stretches[i] == (old stretches)[i] }
    invariant every i in first..index {
      rules.leads_over(spans, i, side, fault, limit)
        == (amount > limit or rules.leads_over(spans, index, side, fault, limit))
    }

    invariant every i in first..index {
      if rules.sounds_like(spans[i].sound(side), fault) { suspects.has(i) }
    }

    invariant every i in suspects {
      first <= i < index and rules.sounds_like(spans[i].sound(side), fault)
    }

    _ = check.add(span)
    prove check.seen == spans[..index + 1]
    amount = max(amount, check.evidence.amount)
    sound = span.sound(side)
    if sound is some(own) and fault.sounds_like(own) { suspects.push(index) }
    has_ended = index == spans.size - 1 or (sound is some(own) and fault.is_ruled_out_by(own))
    if not has_ended { continue }

    prove not rules.leads_over(spans, spans.size, side, fault, limit)
    prove every i in first..=index {
      rules.is_dead(spans, i, side, fault, limit) == (amount > limit and suspects.has(i))
    }

    if amount > limits.silence {
      rule_out_each(edit stretches, suspects, side, failure_for(fault))
    }

    spec first = index + 1
    suspects.clear()
    amount = 0s
  }
}

fn rule_out_each(edit stretches: [Stretch], indexes: [Size], side: Side, failure: Failure) {
  claim is_rest_kept(old stretches, stretches, side)
  claim every i in 0..stretches.size {
    if indexes.has(i) {
      is_ruled((old stretches)[i].offer(side), stretches[i].offer(side), true, failure)
    } else {
      stretches[i] == (old stretches)[i]
    }
  }

  for index in indexes { stretches[index].rule_out(side, failure) }
}

fn mark_each(edit stretches: [Stretch], indexes: [Size], side: Side, quality: Quality) {
  claim is_rest_kept(old stretches, stretches, side) and are_regraded(old stretches, stretches)
  claim every i in 0..stretches.size { indexes.has(i) or stretches[i] == (old stretches)[i] }

  for index in indexes { stretches[index].mark(side, quality) }
}

// A verdict is about a whole window, so a change may be seen that much early or late.
const blur = sound.window * 2

// A click or a step to another value spoils the verdict on the flat sound around it.
fn join_flats(edit stretches: [Stretch], spans: [Span], side: Side, limit: ProofOnly<Duration>) {
  proved require stretches.size == spans.size and every i in 0..spans.size {
    if stretches[i].offer(side) == :failed(:flat) {
      rules.is_dead(spans, i, side, :flatness, limit)
    }
  }

  claim is_rest_kept(old stretches, stretches, side)
  claim every i in 0..spans.size {
    stretches[i] == (old stretches)[i]
      or (is_ruled((old stretches)[i].offer(side), stretches[i].offer(side), true, :flat)
        and is_between_flats(spans, i, side, limit))
  }

  var previous: Size? = none
  for index, span in spans {
    invariant every i in index..spans.size { stretches[i] == (old stretches)[i] }

    invariant if previous is some(last) {
      last < index and rules.is_dead(spans, last, side, :flatness, limit)
    }

    if stretches[index].offer(side) != :failed(:flat) { continue }
    if previous is some(last) and span.start - spans[last].end <= blur {
      for between in last + 1..index {
        if spans[between].is_silent(side) { stretches[between].rule_out(side, :flat) }
      }
    }

    previous = index
  }
}

// A deaf input captures nothing from when it last heard the room until it next does. Within the
// limit it's as good as the other, since a working recorder often swings a little less.
fn mark_deafness(edit stretches: [Stretch], spans: [Span], side: Side, limits: Limits) {
  proved require stretches.size == spans.size and are_joined(spans)
  claim is_rest_kept(old stretches, stretches, side)
  claim every i in 0..spans.size {
    is_ruled_for_deafness(
      (old stretches)[i].offer(side),
      stretches[i].offer(side),
      spans,
      i,
      side,
      limits.silence,
    )
  }

  spec limit = limits.silence
  spec var first = 0
  var check = Check.new(side, :deafness, limits.silence), suspects = List<Size>(), is_proven = false
  for index, span in spans {
    invariant check.seen == spans[..index]
      and check.side == side
      and check.fault == :deafness
      and check.limit == limit
    invariant 0 <= first <= index
    invariant is_rest_kept(old stretches, stretches, side)
    invariant if index < spans.size {
      is_proven == (check.evidence.amount > limit)
    } else {
      not is_proven
    }

    invariant if is_proven { not check.evidence.signs.are_enough() }
    invariant if index < spans.size and check.evidence.signs.amount > 0s {
      check.evidence.signs.since <= spans[index].start
    }

    // What's before `first` has been decided, and the rest stands or falls with this span.
    invariant every i in 0..first {
      is_ruled_for_deafness(
        (old stretches)[i].offer(side),
        stretches[i].offer(side),
        spans,
        i,
        side,
        limit,
      )
    }

    invariant every i in first..spans.size { stretches[i] == (old stretches)[i] }
    invariant every i in first..index {
      rules.leads_over(spans, i, side, :deafness, limit)
          == (is_proven or rules.leads_over(spans, index, side, :deafness, limit))
        and rules.next_repair(spans, i, side, limit) == rules.next_repair(spans, index, side, limit)
    }

    invariant if index < spans.size {
      (every i in first..index { suspects.has(i) }) and every i in suspects { first <= i < index }
    }

    if check.add(span) is not none { is_proven = true }
    prove check.seen == spans[..index + 1]
    suspects.push(index)
    signs = check.evidence.signs
    is_mended = is_proven and signs.are_enough()
    if is_mended {
      suspects.retain(suspect => spans[suspect].end <= signs.since)
    }

    prove not rules.leads_over(spans, spans.size, side, :deafness, limit)
    prove rules.next_repair(spans, spans.size, side, limit) is none
    if is_mended or (is_proven and index == spans.size - 1) {
      prove every i in first..=index {
        rules.is_dead(spans, i, side, :deafness, limit) == suspects.has(i)
      }

      // One reason stands for it all, or noise that wanders about the level would make many rows.
      is_silent = suspects.all(suspect => spans[suspect].is_blank(side))
      rule_out_each(edit stretches, suspects, side, if is_silent { :silent } else { :hum })
      is_proven = false
      spec first = index + 1
    }

    if not is_proven and span.sound(side) is some(own) and Fault.deafness.is_ruled_out_by(own) {
      suspects.clear()
      spec first = index + 1
    }
  }
}

// A silence or a hum that's within the limit only makes the other recorder the better choice.
fn mark_dropouts(edit stretches: [Stretch], spans: [Span], side: Side, limits: Limits) {
  claim are_regraded(old stretches, stretches)

  for fault in [Fault.hum, Fault.silence] {
    is_dull = spans.map(span => span.sound(side).map(own => fault.sounds_like(own)) else true)
    for run in long_runs(spans, is_dull, dropouts.shortest) {
      if dropouts.misses_speech(spans, run, side, fault, limits.slack) {
        doubtful =
          run.filter(index => stretches[index].offer(side.other()) is not :captured(_, :outheard))
        mark_each(edit stretches, doubtful, side, :dropout)
      }
    }
  }
}

// With the other recorder out of action, silence may be a quiet room or a dead input.
fn mark_unconfirmed(edit stretches: [Stretch], spans: [Span], side: Side, limits: Limits) {
  claim are_regraded(old stretches, stretches)

  is_alone = List.filled_by(spans.size, index => {
    spans[index].is_silent(side)
      and stretches[index].offer(side) != :failed(:flat)
      and stretches[index].offer(side.other()) is :failed(_)
  })

  for run in long_runs(spans, is_alone, limits.silence) {
    for index in run { stretches[index].mark(side, :unconfirmed) }
  }
}

// What one recorder may hear, however softly, while the other doesn't.
type Cue = speech | any_sound

fn Cue.is_in(self, sound: Sound) -> Bool {
  match self {
    :speech => sound.is_lively
    :any_sound => not sound.is_silent()
  }
}

// When a recorder goes without the cue for longer than the limit, the other is the better one, up
// to the last of it that it heard. Lost time doesn't end that.
fn mark_outheard(edit stretches: [Stretch], spans: [Span], side: Side, cue: Cue, limits: Limits) {
  claim are_regraded(old stretches, stretches)

  is_without = spans.map(span => not (span.sound(side) is some(own) and cue.is_in(own)))
  for run in long_runs(spans, is_without, limits.silence) {
    recorded = run.filter(index => spans[index].sound(side) is not none)
    start = spans[recorded.first() else continue].start
    end = spans[recorded.last() else continue].end
    covered = recorded.filter(
      index => stretches[index].offer(side.other()) is :captured(_, other)
        and other is not :outheard
    )
    heard =
      covered.filter(index => spans[index].sound(side.other()) is some(other) and cue.is_in(other))

    // The recorders may disagree on where a quiet spell begins and ends, which shows nothing.
    is_clear =
      heard.any(index => spans[index].end > start + blur and spans[index].start < end - blur)
    if end - start <= limits.silence or not is_clear { continue }

    for index in covered {
      if index <= heard[heard.size - 1] { stretches[index].mark(side, :outheard) }
    }
  }
}

fn mark_hushes(edit stretches: [Stretch], spans: [Span], limits: Limits) {
  claim are_regraded(old stretches, stretches)

  var is_voiceless = List.filled(spans.size, true)
  for side in Side.all {
    for index in hush.voices_in(spans, side) { is_voiceless[index] = false }
  }

  for run in long_runs(spans, is_voiceless, hush.long_hush) {
    captured =
      run.filter(index => Side.all.any(side => stretches[index].offer(side) is :captured(_, _)))

    // A breath on either side of a long gap is no hush.
    if captured.sum(index => spans[index].length()) <= limits.silence { continue }
    for index in captured { stretches[index].is_hushed = true }
  }
}

// Returns the indexes of the spans in each flagged run of more than this length.
fn long_runs(spans: [Span], flags: [Bool], length: Duration) -> List<List<Size>> {
  var found = List<List<Size>>(), first = 0
  for index in 0..=spans.size {
    if flags.get(index) == true { continue }
    if index > first and spans[index - 1].end - spans[first].start > length {
      found.push(List.filled_by(index - first, offset => first + offset))
    }

    first = index + 1
  }

  found
}
