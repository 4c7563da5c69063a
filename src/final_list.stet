// Writes out the list that the clerk gets after the meeting.
import unicode
import ./coverage { Row }
import ./grading
import ./meeting { Meeting }
import ./notices { WallClock }
import ./spans { Side }

pub data FinalList { text: Text, has_gaps: Bool }

pub fn make(meeting: Meeting, end: Duration, clock: WallClock) -> FinalList {
  rows = coverage.cover(grading.grade(meeting, end))
  var table: List<List<Text>> = [
    ["From", "To", "Length", "Recorder", "File", "Starting at", "Bytes", "Remarks"],
  ]
  var gaps = 0, missing = 0s
  for row in rows {
    times: List<Text> = [
      time_of_day(clock, row.start),
      time_of_day(clock, row.end),
      length(row.end - row.start),
    ]
    table.push(times + source_cells(meeting, row))
    if row.pick is :neither(_, _) {
      gaps += 1
      missing += row.end - row.start
    }
  }

  title = "Meeting of {clock.date(0s)}, from {clock.time(0s)} to {clock.time(end)}"
  verdict = if gaps == 0 {
    "The whole meeting was captured."
  } else {
    "NOT CAPTURED: {length(missing)}, in {gaps.with_noun("stretch", "stretches")}."
  }

  FinalList {
    text: "{title}\n\n{unicode.format_table(table, [])}\n{verdict}\n",
    has_gaps: gaps > 0,
  }
}

fn source_cells(meeting: Meeting, row: Row) -> List<Text> {
  match row.pick {
    :neither(main, backup) => [
      "neither",
      "NOT CAPTURED",
      "",
      "",
      "main: {main.reason}; backup: {backup.reason}",
    ]
    :file(side, id, quality) => {
      file = meeting.recorder(side).catalog.file(id)
      (from, to) = bytes_of(meeting, side, row)
      var remarks = List<Text>()
      if not quality.remark.is_empty() { remarks.push(quality.remark) }
      if file.presence is :left { remarks.push("the file has left its folder") }
      offset = length(meeting.setup.format(side).duration(from))
      [side.name, file.name, offset, "{from}-{to}", remarks.join("; ")]
    }
  }
}

// Returns the row's first byte, and the one after its last.
fn bytes_of(meeting: Meeting, side: Side, row: Row) -> (Size, Size) {
  track = meeting.recorder(side).track
  first = track.piece_from(row.start) else panic("a row's file was recorded throughout the row")
  last = track.piece_from(row.end - 1us) else panic("a row's file was recorded throughout the row")
  format = meeting.setup.format(side)
  (first.byte_at(row.start, format), last.byte_at(row.end, format))
}

fn time_of_day(clock: WallClock, at: Duration) -> Text {
  "{clock.time(at)}.{((clock.began + at).ms().floor_mod(1000) / 10).zero_pad(2)}"
}

// It's rounded up, so that nothing that's missing looks like no time at all.
fn length(time: Duration) -> Text {
  rounded = time.round_up(10ms)
  seconds = rounded.seconds()
  hundredths = (rounded.ms() % 1000 / 10).zero_pad(2)
  "{seconds / 3600}:{(seconds / 60 % 60).zero_pad(2)}:{(seconds % 60).zero_pad(2)}.{hundredths}"
}
