// Writes out the index of the joined recording, which the minutes can point into.
import unicode
import ./final_list { length, time_of_day }
import ./notices { WallClock }
import ./parts { Part }
import ./pcm { Rate }
import ./wav

// A part, and how many samples it has in the recording. If it's sound, that's from these bytes of
// the file that now has this name.
pub data Line {
  part: Part,
  samples: Size,
  name: Text = "",
  from: Size = 0,
  to: Size = 0,
  fade: Fade? = none,
}

// A part fades in over this many of the samples before it. The sound for that comes just before the
// part in its file, and none of it was recorded before `since`.
pub data Fade { samples: Size, since: Duration }

// It `is_whole` if no line says NOT CAPTURED.
pub type Index { pub readonly text: Text, pub readonly is_whole: Bool }

pub fn make(lines: [Line], rate: Rate, end: Duration, clock: WallClock) -> Index {
  claim result.is_whole == every line in lines { line.part.content is not :gap(_, _) }

  var table: List<List<Text>> = [["Position", "From", "To", "Recorder", "File", "Remarks"]]
  var samples = 0, missing = 0s, omitted = 0s
  for line in lines {
    Part { start, end: until, content } = line.part
    times: List<Text> = [
      position(samples, rate),
      time_of_day(clock, start),
      time_of_day(clock, until),
    ]
    table.push(times + source_cells(line, rate))
    samples += line.samples
    match content {
      :sound(_, _, _, _) => {}
      :gap(_, _) => missing += until - start
      :omitted | :withheld | :stray => omitted += until - start
    }
  }

  totals = "The recording lasts {position(samples, rate)}. "
    + "Time not captured: {length(missing)}. Time omitted: {length(omitted)}."
  Index {
    text: "{final_list.title(end, clock)}\n\n{unicode.format_table(table, [])}\n{totals}\n",
    is_whole: not lines.any(line => line.part.content is :gap(_, _)),
  }
}

// It goes by the samples, since a recorder's clock may be fast or slow.
fn position(samples: Size, rate: Rate) -> Text { length(wav.format(rate).duration(2 * samples)) }

// No fade is so short that it looks like none.
fn seconds(samples: Size, rate: Rate) -> Text { max(F64(samples) / F64(rate), 0.01).to_fixed(2) }

fn source_cells(line: Line, rate: Rate) -> List<Text> {
  match line.part.content {
    :sound(side, _, quality, is_hushed) => {
      var remarks = final_list.remarks_on(quality, is_hushed)
      if line.fade is some(fade) {
        remarks.push("faded in over {seconds(fade.samples, rate)} s")
      }

      [side.name, line.name, remarks.join("; ")]
    }
    :gap(main, backup) => ["neither", "NOT CAPTURED", final_list.reasons(main, backup)]
    :omitted => ["neither", "OMITTED"]
    :stray => ["neither", "OMITTED", "a stray file, which may be from an omitted stretch"]
    :withheld => [
      "neither",
      "OMITTED",
      "written after lost time, and may be from an omitted stretch",
    ]
  }
}
