// Writes out the list that the clerk gets after the meeting.
import unicode
import ./coverage { Failure, Quality, Row, Stretch }
import ./grading
import ./meeting { Meeting }
import ./notices { WallClock }
import ./pcm { Format }
import ./track { FileId, Track }

// It `is_whole` if it has no gap, and names no file that has left its folder.
pub type FinalList { pub readonly text: Text, pub readonly is_whole: Bool }
  // The last line says that all was captured just when that's so.
  claim @is_whole == @text.ends_with("The whole meeting was captured.\n")

// Whether this track has sound from this file for the row's first and last moments.
spec fn has_both_ends(recorded: Track, file: FileId, row: Row) -> Bool {
  (any piece in recorded.pieces { piece.file == file and piece.start <= row.start < piece.end })
    and any piece in recorded.pieces { piece.file == file and piece.start < row.end <= piece.end }
}

spec fn is_recorded(meeting: Meeting, row: Row) -> Bool {
  if row.pick is :file(side, file, _) {
    has_both_ends(meeting.recorder(side).track, file, row)
  } else {
    true
  }
}

spec fn names_absent_file(meeting: Meeting, row: Row) -> Bool {
  row.pick is :file(side, id, _) and meeting.recorder(side).catalog.files.get(id)?.presence == :left
}

pub fn make(meeting: Meeting, end: Duration, clock: WallClock) -> FinalList {
  spec stretches = grading.grade(meeting, end)
  claim result.is_whole
    == not ((any stretch in stretches {
      stretch.main is :failed(_) and stretch.backup is :failed(_)
    }) or any row in coverage.cover(stretches) { names_absent_file(meeting, row) })

  // It never says that all was captured while a row names a file that has left its folder.
  claim if result.text.ends_with("The whole meeting was captured.\n") {
    every row in coverage.cover(stretches) { not names_absent_file(meeting, row) }
  }

  // The rows that are laid out are the ones that `cover` makes of the whole meeting.
  claim result.text == lay_out(meeting, coverage.cover(stretches), end, clock)

  graded = grading.grade(meeting, end)
  rows = coverage.cover(graded)
  prove every row in rows { is_recorded(meeting, row) } by {
    row_is_recorded(meeting, graded, rows, row)
  }

  proof gaps_are_rows(graded, rows)
  is_whole = not rows.any(row => row.is_gap() or has_left(meeting, row))
  FinalList { text: lay_out(meeting, rows, end, clock), is_whole }
}

fn lay_out(meeting: Meeting, rows: [Row], end: Duration, clock: WallClock) -> Text {
  proved require every row in rows { is_recorded(meeting, row) }
  claim result.ends_with("\n{verdict(meeting, rows)}\n")
  claim result.ends_with("The whole meeting was captured.\n") == every row in rows {
    row.pick is :file(_, _, _) and not names_absent_file(meeting, row)
  }

  last_line = verdict(meeting, rows)
  table = unicode.format_table(table_of(meeting, rows, clock), [])
  text = "{title(end, clock)}\n\n{table}\n{last_line}\n"

  // The other verdicts differ from that one in their last letter.
  prove last_line.size >= 2 and text[text.size - 3] == last_line[last_line.size - 2]

  text
}

pub fn title(end: Duration, clock: WallClock) -> Text {
  "Meeting of {clock.date(0s)}, from {clock.time(0s)} to {clock.time(end)}"
}

fn has_left(meeting: Meeting, row: Row) -> Bool {
  row.pick is :file(side, id, _) and meeting.recorder(side).catalog.file(id).has_left()
}

fn verdict(meeting: Meeting, rows: [Row]) -> Text {
  spec gaps = rows.count(row => row.pick is :neither(_, _))
  spec absent = rows.count(row => names_absent_file(meeting, row))
  spec gap_micros = rows.sum(row => if row.pick is :neither(_, _) { micros_in(row) } else { 0 })
  spec absent_micros =
    rows.sum(row => if names_absent_file(meeting, row) { micros_in(row) } else { 0 })
  spec are_forward = every row in rows { 0s <= row.start < row.end }

  claim if gaps == 0 and absent == 0 {
    result == "The whole meeting was captured."
  } else {
    result.ends_with(" stretch.")
      or result.ends_with(" stretches.")
      or result.ends_with(" folders.")
  }

  claim if gaps > 0 { result.starts_with("NOT CAPTURED: ") }

  // Each kind of time is added up apart from the other.
  claim every total: Duration {
    spec words = "NOT CAPTURED: {length(total)}, in {gaps.with_noun("stretch", "stretches")}."
    if gaps > 0 and total.micros() == gap_micros and are_forward {
      if absent == 0 { result == words } else { result.starts_with(words) }
    }
  }

  claim every total: Duration {
    if absent > 0 and total.micros() == absent_micros and are_forward {
      result.ends_with("MOVED OR DELETED: {length(total)}, in files that have left their folders.")
    }
  }

  (gap_count, missing) = add_up(rows, row => row.is_gap())
  (left_count, doubtful) = add_up(rows, row => has_left(meeting, row))
  on_gaps = "NOT CAPTURED: {length(missing)}, in {gap_count.with_noun("stretch", "stretches")}."
  on_left = "MOVED OR DELETED: {length(doubtful)}, in files that have left their folders."
  match (gap_count > 0, left_count > 0) {
    (false, false) => "The whole meeting was captured."
    (true, false) => on_gaps
    (false, true) => on_left
    (true, true) => "{on_gaps} {on_left}"
  }
}

spec fn micros_in(row: Row) -> Int { row.end.micros() - row.start.micros() }

// Returns how many such rows there are, and their total time.
fn add_up(rows: [Row], is_counted: fn(Row) -> Bool) -> (Int, Duration) {
  claim result.0 == rows.count(is_counted)
  claim if every row in rows { 0s <= row.start < row.end } {
    result.1.micros()
      == min(rows.sum(row => if is_counted(row) { micros_in(row) } else { 0 }), 1 << 60)
  }

  var count = 0, total = 0s
  for done, row in rows {
    invariant count == rows[..done].count(is_counted)
    invariant if every each in rows { 0s <= each.start < each.end } {
      total >= 0s
        and total.micros() == min(
          rows[..done].sum(each => if is_counted(each) { micros_in(each) } else { 0 }),
          1 << 60,
        )
    }

    if is_counted(row) {
      count += 1
      total += row.end - row.start
    }
  }

  (count, total)
}

spec fn are_bytes_of(
  from: Int,
  to: Int,
  row: Row,
  file: FileId,
  recorded: Track,
  format: Format,
) -> Bool {
  every piece in recorded.pieces {
    (if piece.start <= row.start < piece.end {
      piece.file == file and track.is_byte_at(from, row.start, piece, format)
    })
      and (if piece.start < row.end <= piece.end {
        piece.file == file and track.is_byte_at(to, row.end, piece, format)
      })
  }
}

// Whether these cells, under Recorder, File, Starting at and Bytes, say what the row does.
spec fn is_source_of(cells: [Text], meeting: Meeting, row: Row) -> Bool {
  if cells.size != 5 { return false }
  :file(side, id, _) = row.pick else return cells[0] == "neither" and cells[1] == "NOT CAPTURED"
  (recorder, format) = (meeting.recorder(side), meeting.setup.format(side))
  cells[0] == side.name and recorder.catalog.files.get(id)?.name == cells[1] and any from: Size {
    any to: Size {
      are_bytes_of(from, to, row, id, recorder.track, format) and cells[3] == "{from}-{to}"
    }
  }
}

fn table_of(meeting: Meeting, rows: [Row], clock: WallClock) -> List<List<Text>> {
  proved require every row in rows { is_recorded(meeting, row) }

  // Under the headings, each row has one line, in order.
  claim result.size == rows.size + 1 and every i, row in rows {
    result[i + 1].size == 8
      and result[i + 1][0] == time_of_day(clock, row.start)
      and result[i + 1][1] == time_of_day(clock, row.end)
      and is_source_of(result[i + 1][3..], meeting, row)
  }

  var table: List<List<Text>> = [
    ["From", "To", "Length", "Recorder", "File", "Starting at", "Bytes", "Remarks"],
  ]
  for row in rows {
    times: List<Text> = [
      time_of_day(clock, row.start),
      time_of_day(clock, row.end),
      length(row.end - row.start),
    ]
    table.push(times + source_cells(meeting, row))
  }

  table
}

fn source_cells(meeting: Meeting, row: Row) -> List<Text> {
  proved require is_recorded(meeting, row)
  claim is_source_of(result, meeting, row)

  match row.pick {
    :neither(main, backup) => ["neither", "NOT CAPTURED", "", "", reasons(main, backup)]
    :file(side, id, quality) => {
      file = meeting.recorder(side).catalog.file(id)
      (from, to) = bytes_of(meeting.recorder(side).track, row)
      var remarks = remarks_on(quality, row.is_hushed)
      if has_left(meeting, row) { remarks.push("the file has left its folder") }
      offset = length(meeting.setup.format(side).duration(from))
      [side.name, file.name, offset, "{from}-{to}", remarks.join("; ")]
    }
  }
}

pub fn reasons(main: Failure, backup: Failure) -> Text {
  "main: {main.reason}; backup: {backup.reason}"
}

pub fn remarks_on(quality: Quality, is_hushed: Bool) -> List<Text> {
  var remarks = List<Text>()
  if not quality.remark.is_empty() { remarks.push(quality.remark) }
  if is_hushed { remarks.push("no clear voices on either") }
  remarks
}

// Returns the row's first byte, and the one after its last.
fn bytes_of(recorded: Track, row: Row) -> (Size, Size) {
  proved require row.pick is :file(_, file, _) and has_both_ends(recorded, file, row)
  claim row.pick is :file(_, file, _)
    and are_bytes_of(result.0, result.1, row, file, recorded, recorded.format)

  recorded.bytes_between(row.start, row.end)
}

pub fn time_of_day(clock: WallClock, at: Duration) -> Text {
  "{clock.time(at)}.{((clock.began + at).ms().floor_mod(1000) / 10).zero_pad(2)}"
}

// It's rounded up, so that nothing that's missing looks like no time at all.
pub fn length(time: Duration) -> Text {
  rounded = time.round_up(10ms)
  seconds = rounded.seconds()
  hundredths = (rounded.ms() % 1000 / 10).zero_pad(2)
  "{seconds / 3600}:{(seconds / 60 % 60).zero_pad(2)}:{(seconds % 60).zero_pad(2)}.{hundredths}"
}

proof fn row_is_recorded(meeting: Meeting, stretches: [Stretch], rows: [Row], row: Row) {
  require coverage.is_cover_of(rows, stretches) and rows.has(row)
  require every stretch in stretches { grading.are_honest(stretch, meeting) }

  claim is_recorded(meeting, row)

  coverage.rows_are_within(rows)
  coverage.each_moment_has_a_stretch(stretches, row.start)
  coverage.each_moment_has_a_stretch(stretches, row.end - 1us)
}

proof fn gaps_are_rows(stretches: [Stretch], rows: [Row]) {
  require coverage.is_cover_of(rows, stretches)

  claim (any row in rows { row.pick is :neither(_, _) })
    == any stretch in stretches { stretch.main is :failed(_) and stretch.backup is :failed(_) }

  prove every row in rows {
    any stretch in stretches { coverage.is_right(row.pick, stretch) }
  } by {
    coverage.rows_are_within(rows)
    coverage.each_moment_has_a_stretch(stretches, row.start)
  }

  prove every stretch in stretches {
    any row in rows { coverage.is_right(row.pick, stretch) }
  } by {
    coverage.stretches_are_within(stretches)
    coverage.each_moment_has_a_row(rows, stretch.start)
  }
}
