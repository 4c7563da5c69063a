// Joins a meeting's sound into one recording.
import error
import io
import tasks
import ./blend { Blend }
import ./converter { Converter }
import ./coverage { Stretch }
import ./fades { Material }
import ./grading
import ./index { Fade, Line }
import ./meeting { Meeting, Setup }
import ./omissions { ClosedSession, Omission }
import ./parts { Part }
import ./pcm { Rate }
import ./recordings { Recordings }
import ./salvage
import ./spans { Side }
import ./strays { Strays }
import ./wav

// Silence is written this many samples at a time.
const silence_step = 65_536

// All that's needed to write the recording.
pub type Plan { setup: Setup, found: [Recordings; 2], pub readonly lines: List<Line> }

pub fn Plan.rate(self) -> Rate { @setup.main_format.rate }

// Whether all of a closed session and its slack is omitted and has no samples, and no sound is from
// the write after lost time that meets it.
spec fn keeps_out(line: Line, session: ClosedSession, meeting: Meeting) -> Bool {
  (start, end) =
    (session.from - meeting.setup.limits.slack, session.to + meeting.setup.limits.slack)
  every moment: Duration {
    if line.part.start <= moment < line.part.end {
      (if start <= moment < end { line.part.content is :omitted and line.samples == 0 })
        and if line.part.content is :sound(side, _, _, _) {
          every loss in meeting.recorder(side).track.losses {
            not (loss.start <= end and start <= loss.end <= moment < loss.doubtful_until)
          }
        }
    }
  }
}

spec fn is_allowed(part: Part, listed: Stretch) -> Bool {
  :sound(side, _, _, _) = part.content else return true
  every moment: Duration {
    if part.start <= moment < part.end and listed.start <= moment < listed.end {
      listed.offer(side) is :captured(_, _) | :failed(:overwritten)
    }
  }
}

// The time that a line's fade may draw on, as if it were a part with that many samples.
spec fn lead_of(line: Line, fade: Fade) -> Line {
  Line {
    part: Part { ..line.part, start: fade.since, end: line.part.start },
    samples: fade.samples,
  }
}

pub fn plan(
  meeting: Meeting,
  end: Duration,
  take found: [Recordings; 2],
  all_strays: [Strays; 2],
  closed: [ClosedSession],
  fade: Duration,
) -> Plan {
  proved require identical(all_strays[0], strays.find(meeting.recorder(:main)))
    and identical(all_strays[1], strays.find(meeting.recorder(:backup)))

  // The lines account for the whole meeting, in order, and fit in a WAV.
  claim if succeeds {
    parts.run_to(result.lines.map(line => line.part), max(end, 0s))
      and result.lines.sum(line => line.samples) <= wav.max_samples
  }

  claim if succeeds {
    every line in result.lines {
      every session in closed { keeps_out(line, session, meeting) }
    }
  }

  // With any closed session, no stray is used. A fade's sound is from its own part's file.
  claim if succeeds and not closed.is_empty() {
    every line in result.lines {
      if line.part.content is :sound(side, file, _, _) {
        not strays.find(meeting.recorder(side)).files.has(file)
      }
    }
  }

  // No sound is used that the list rules out, unless that was for the loss of its file.
  spec listed = grading.grade(meeting, end)
  claim if succeeds {
    every line in result.lines {
      every stretch in listed { is_allowed(line.part, stretch) }
    }
  }

  // The same two rules hold of the sound that fades in, which crosses no time that was lost.
  claim if succeeds {
    every line in result.lines {
      if line.fade is some(used) {
        line.part.content is :sound(_, _, _, _)
          and (every session in closed { keeps_out(lead_of(line, used), session, meeting) })
          and every stretch in listed { is_allowed(lead_of(line, used).part, stretch) }
      }
    }
  }

  // Strays are only left out along with a closed session.
  unused: [Strays; 2] = if closed.is_empty() { [Strays {}, Strays {}] } else { all_strays }
  left_out = closed.map(session => omission_for(session, meeting, unused))
  choices = strays.leave_out(salvage.choices(meeting, end, found), unused)
  prove every i in 0..listed.size {
    choices[i].stretch.start == listed[i].start
      and choices[i].stretch.end == listed[i].end
      and every side: Side {
        if choices[i].stretch.offer(side) is :captured(_, _) {
          listed[i].offer(side) is :captured(_, _) | :failed(:overwritten)
        }
      }
  }

  prove every i in 0..closed.size {
    every side: Side {
      left_out[i].start <= closed[i].from - meeting.setup.limits.slack
        and closed[i].to + meeting.setup.limits.slack <= left_out[i].end
        and omissions.withholds_first_writes(left_out[i], side, meeting.recorder(side).track.losses)
    }
  }

  var lines = parts.divide(choices, left_out).map(part => line_for(part, meeting, found))
  fades.add(edit lines, fade, Material { meeting, found, choices, left_out })
  made = Plan { setup: meeting.setup, found, lines }
  error.check(
    made.lines.any(line => line.part.content is :sound(_, _, _, _) and line.samples > 0),
    "no recorded sound is left to join",
  )

  error.check(made.samples() <= wav.max_samples, "the recording would be over a WAV's 4 GiB")
  made
}

fn omission_for(session: ClosedSession, meeting: Meeting, unused: [Strays; 2]) -> Omission {
  (main, backup) = (meeting.recorder(:main).track, meeting.recorder(:backup).track)
  session.allow_for(main.shortfalls + backup.shortfalls).widen(
    meeting.setup.limits.slack,
    main.losses + unused[0].as_lost_time(),
    backup.losses + unused[1].as_lost_time(),
  )
}

fn Plan.samples(self) -> Int { @lines.sum(line => line.samples) }

fn line_for(part: Part, meeting: Meeting, found: [Recordings; 2]) -> Line {
  rate = meeting.setup.main_format.rate
  match part.content {
    :omitted | :withheld | :stray => Line { part, samples: 0 }
    :gap(_, _) => Line { part, samples: (part.end - part.start) * rate / 1s }
    :sound(side, file, _, _) => {
      (from, to) = meeting.recorder(side).track.bytes_between(part.start, part.end)
      bytes = found[Int(side)].count(file, from, to)
      samples = converter.samples_for(bytes, meeting.setup.format(side), rate)
      Line { part, samples, name: found[Int(side)].recording(file).name, from, to }
    }
  }
}

// Passes on the whole WAV, a little at a time.
pub fn Plan.write(self, add: fn([u8]) fails io.Error) {
  add(wav.header(@rate(), @samples()))
  var converters = Side.all.map(side => Converter.new(@setup.format(side), @rate()))
  silence = List.filled(2 * silence_step, u8(0))
  for number, line in @lines {
    match line.part.content {
      :omitted | :withheld | :stray => {}
      :gap(_, _) => for done in 0..line.samples by silence_step {
        stop_if_interrupted()
        add(silence.first_items(2 * (line.samples - done)))
      }
      :sound(side, file, _, _) => {
        var blend = Blend.new(line.samples, @lead_over(number, converters))
        @found[Int(side)].read(file, line.from, line.to, frames => {
          stop_if_interrupted()
          add(blend.pass(converters[Int(side)].add(frames)))
        })

        add(blend.pass(converters[Int(side)].finish()))
      }
    }
  }
}

// Returns the incoming samples of the fade at the end of this line, if it has one.
fn Plan.lead_over(self, number: Size, converters: [Converter]) -> List<u8> {
  if @lines[number].samples == 0 { return [] }
  next = @lines[number + 1..].first_where(line => line.samples > 0) else return []
  fade = next.fade else return []
  :sound(side, file, _, _) = next.part.content else panic("only sound fades in")
  format = @setup.format(side)
  bytes = converter.lead_bytes(fade.samples, format, @rate())
  to = min(next.from + converters[Int(side)].overlap_bytes(), next.to)
  var values = List<F64>()
  @found[Int(side)].read(file, next.from - bytes, to, frames => {
    stop_if_interrupted()
    values.append(format.mix(frames))
  })

  converters[Int(side)].lead(values, bytes / format.frame_bytes(), fade.samples)
}

fn stop_if_interrupted() { error.check(tasks.yield_now(), "the join was interrupted") }
