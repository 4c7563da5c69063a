// Joins a meeting's sound into one recording.
import error
import io
import system
import tasks
import ./blend { Blend }
import ./converter { Converter }
import ./coverage { Stretch }
import ./fades { Material }
import ./final_list
import ./fingerprint
import ./folder
import ./grading
import ./index { Fade, Line }
import ./journal { Replay }
import ./meeting { Meeting, Setup }
import ./messages { warn }
import ./omissions
import ./parts { Part }
import ./pcm { Rate }
import ./recordings { Recordings, Wanted }
import ./salvage
import ./spans { Side }
import ./strays { Strays }
import ./wav

// Silence is written this many samples at a time.
const silence_step = 65_536

// Looks for the files that had part of the meeting, and notes each one that has lost any of it or
// is a stray.
pub fn find_files(place: Path, side: Side, past: Replay) -> Recordings {
  Replay { meeting, events, end, clock } = past
  recorder = meeting.recorder(side)
  used = Set.of(recorder.track.pieces.filter_map(piece => {
    if piece.end > 0s and piece.start < end { piece.file } else { none }
  }))

  var wanted = List<Wanted>()
  for id, print in fingerprint.of_files(events, side, meeting.setup.format(side)) {
    if not used.has(id) or recorder.catalog.file(id).copied is not none { continue }
    written_by = clock.began + print.last_write_at + meeting.setup.limits.slack
    wanted.push(Wanted { file: recorder.catalog.file(id), print, written_by })
  }

  listing = folder.list(place) catch io.Error(e) {
    warn("{whose(side)} folder counts as empty: {e}")
    []
  }

  found = recordings.find(place, listing, wanted)
  for each in wanted {
    news = found.news_of(each.file.id) else continue
    warn("{whose(side)} {each.file.name} {system.unquoted_line(news)}")
  }

  for id, fit in strays.find(recorder).files {
    name = found.found.get(id)?.name else recorder.catalog.file(id).name
    news =
      "is a stray, with {final_list.length(fit.length)} of sound in {final_list.length(fit.time)}"
    warn("{whose(side)} {name} {system.unquoted_line(news)}, so --omit leaves it out")
  }

  found
}

// A log line would quote a name that began it.
fn whose(side: Side) -> LogLine { system.unquoted_line("{side.name}'s") }

// All that's needed to write the recording.
pub type Plan { setup: Setup, found: [Recordings; 2], pub readonly lines: List<Line> }

pub fn Plan.rate(self) -> Rate { @setup.main_format.rate }

// Whether all of a closed session and its slack is omitted and has no samples, and no sound is from
// the write after lost time that meets it.
spec fn keeps_out(line: Line, from: Duration, to: Duration, meeting: Meeting) -> Bool {
  (start, end) = (from - meeting.setup.limits.slack, to + meeting.setup.limits.slack)
  every moment: Duration {
    if line.part.start <= moment < line.part.end {
      (if start <= moment < end { line.part.content is :omitted and line.samples == 0 })
        and if line.part.content is :sound(side, _, _, _) {
          every loss in meeting.recorder(side).track.losses {
            not (loss.start <= end and start <= loss.end <= moment < loss.doubtful_until)
          }
        }
    }
  }
}

spec fn is_allowed(part: Part, listed: Stretch) -> Bool {
  :sound(side, _, _, _) = part.content else return true
  every moment: Duration {
    if part.start <= moment < part.end and listed.start <= moment < listed.end {
      listed.offer(side) is :captured(_, _) | :failed(:overwritten)
    }
  }
}

// The time that a line's fade may draw on, as if it were a part with that many samples.
spec fn lead_of(line: Line, fade: Fade) -> Line {
  Line {
    part: Part { ..line.part, start: fade.since, end: line.part.start },
    samples: fade.samples,
  }
}

// `closed` has the two ends of each stretch that the clerk wants left out.
pub fn plan(
  meeting: Meeting,
  end: Duration,
  take found: [Recordings; 2],
  closed: [(Duration, Duration)],
  fade: Duration,
) -> Plan {
  // The lines account for the whole meeting, in order, and fit in a WAV.
  claim if succeeds {
    parts.run_to(result.lines.map(line => line.part), max(end, 0s))
      and result.lines.sum(line => line.samples) <= wav.max_samples
  }

  claim if succeeds {
    every line in result.lines {
      every range in closed { keeps_out(line, range.0, range.1, meeting) }
    }
  }

  // With any closed session, no stray is used. A fade's sound is from its own part's file.
  claim if succeeds and not closed.is_empty() {
    every line in result.lines {
      if line.part.content is :sound(side, file, _, _) {
        not strays.find(meeting.recorder(side)).files.has(file)
      }
    }
  }

  // No sound is used that the list rules out, unless that was for the loss of its file.
  spec listed = grading.grade(meeting, end)
  claim if succeeds {
    every line in result.lines {
      every stretch in listed { is_allowed(line.part, stretch) }
    }
  }

  // The same two rules hold of the sound that fades in, which crosses no time that was lost.
  claim if succeeds {
    every line in result.lines {
      if line.fade is some(used) {
        line.part.content is :sound(_, _, _, _)
          and (every range in closed { keeps_out(lead_of(line, used), range.0, range.1, meeting) })
          and every stretch in listed { is_allowed(lead_of(line, used).part, stretch) }
      }
    }
  }

  intruders = if closed.is_empty() {
    [Strays {}, Strays {}]
  } else {
    [strays.find(meeting.recorder(:main)), strays.find(meeting.recorder(:backup))]
  }

  (main, backup) = (meeting.recorder(:main).track, meeting.recorder(:backup).track)
  left_out = closed.map(range => {
    (from, to) = omissions.allow_for(range.0, range.1, main.shortfalls + backup.shortfalls)
    omissions.widen(
      from,
      to,
      meeting.setup.limits.slack,
      main.losses + intruders[0].as_lost_time(),
      backup.losses + intruders[1].as_lost_time(),
    )
  })

  choices = strays.leave_out(salvage.choices(meeting, end, found), intruders)
  prove every i in 0..listed.size {
    choices[i].stretch.start == listed[i].start
      and choices[i].stretch.end == listed[i].end
      and every side: Side {
        if choices[i].stretch.offer(side) is :captured(_, _) {
          listed[i].offer(side) is :captured(_, _) | :failed(:overwritten)
        }
      }
  }

  prove every i in 0..closed.size {
    every side: Side {
      left_out[i].start <= closed[i].0 - meeting.setup.limits.slack
        and closed[i].1 + meeting.setup.limits.slack <= left_out[i].end
        and omissions.withholds_first_writes(left_out[i], side, meeting.recorder(side).track.losses)
    }
  }

  var lines = parts.divide(choices, left_out).map(part => line_for(part, meeting, found))
  fades.add(edit lines, fade, Material { meeting, found, choices, left_out })
  made = Plan { setup: meeting.setup, found, lines }
  error.check(
    made.lines.any(line => line.part.content is :sound(_, _, _, _) and line.samples > 0),
    "no recorded sound is left to join",
  )

  error.check(made.samples() <= wav.max_samples, "the recording would be over a WAV's 4 GiB")
  made
}

fn Plan.samples(self) -> Int { @lines.sum(line => line.samples) }

fn line_for(part: Part, meeting: Meeting, found: [Recordings; 2]) -> Line {
  rate = meeting.setup.main_format.rate
  match part.content {
    :omitted | :withheld | :stray => Line { part, samples: 0 }
    :gap(_, _) => Line { part, samples: (part.end - part.start) * rate / 1s }
    :sound(side, file, _, _) => {
      (from, to) = meeting.recorder(side).track.bytes_between(part.start, part.end)
      bytes = found[Int(side)].count(file, from, to)
      samples = converter.samples_for(bytes, meeting.setup.format(side), rate)
      Line { part, samples, name: found[Int(side)].recording(file).name, from, to }
    }
  }
}

// Passes on the whole WAV, a little at a time.
pub fn Plan.write(self, add: fn([u8]) fails io.Error) {
  add(wav.header(@rate(), @samples()))
  var converters = Side.all.map(side => Converter.new(@setup.format(side), @rate()))
  silence = List.filled(2 * silence_step, u8(0))
  for number, line in @lines {
    match line.part.content {
      :omitted | :withheld | :stray => {}
      :gap(_, _) => for done in 0..line.samples by silence_step {
        stop_if_interrupted()
        add(silence.first_items(2 * (line.samples - done)))
      }
      :sound(side, file, _, _) => {
        var blend = Blend.new(line.samples, @lead_over(number, converters))
        @found[Int(side)].read(file, line.from, line.to, frames => {
          stop_if_interrupted()
          add(blend.pass(converters[Int(side)].add(frames)))
        })

        add(blend.pass(converters[Int(side)].finish()))
      }
    }
  }
}

// Returns the incoming samples of the fade at the end of this line, if it has one.
fn Plan.lead_over(self, number: Size, converters: [Converter]) -> List<u8> {
  if @lines[number].samples == 0 { return [] }
  next = @lines[number + 1..].first_where(line => line.samples > 0) else return []
  fade = next.fade else return []
  :sound(side, file, _, _) = next.part.content else panic("only sound fades in")
  format = @setup.format(side)
  bytes = converter.lead_bytes(fade.samples, format, @rate())
  to = min(next.from + converters[Int(side)].overlap_bytes(), next.to)
  var values = List<F64>()
  @found[Int(side)].read(file, next.from - bytes, to, frames => {
    stop_if_interrupted()
    values.append(format.mix(frames))
  })

  converters[Int(side)].lead(values, bytes / format.frame_bytes(), fade.samples)
}

fn stop_if_interrupted() { error.check(tasks.yield_now(), "the join was interrupted") }
