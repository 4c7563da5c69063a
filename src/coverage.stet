// Chooses the file that best covers each stretch of the meeting.
import ./spans { Side }
import ./track { FileId }

// Why a recorder didn't capture a stretch. Only `join` finds a file to be `gone` or a `stray`.
pub table Failure | reason: Str {
  nothing         | "nothing recorded"
  overwritten     | "file overwritten or cut short"
  gone            | "file missing, unreadable or changed"
  stray           | "a stray file"
  copied          | "only a copy of another file"
  stuck           | "input stuck"
  flat            | "input flat"
  silent          | "input silent"
  hum             | "only a hum or hiss"
}

// How good a recording of a stretch is. A higher rank is better.
pub table Quality | rank: Int | remark: Str {
  outheard        | 1         | "missed something that the other heard"
  dropout         | 2         | "the input may have dropped out"
  unconfirmed     | 2         | "silent, with nothing to compare it with"
  unsure          | 3         | "may be from before the lost time"
  moved           | 4         | ""
  good            | 5         | ""
}

pub type Offer = captured(FileId, Quality) | failed(Failure)

pub fn Offer.rank(self) -> Int {
  if self is :captured(_, quality) { quality.rank } else { 0 }
}

// What each recorder has for a short time. It `is_hushed` within a long time without voices.
pub data Stretch {
  start: Duration,
  end: Duration,
  main: Offer,
  backup: Offer,
  is_hushed: Bool = false,
}

pub fn Stretch.offer(self, side: Side) -> Offer {
  if side is :main { @main } else { @backup }
}

// Gives a recording this quality, unless it's already worse.
pub fn Stretch.mark(edit self, side: Side, quality: Quality) {
  edit offer = if side is :main { @main } else { @backup }
  if offer is :captured(file, before) and quality.rank <= before.rank {
    offer = :captured(file, quality)
  }
}

pub fn Stretch.rule_out(edit self, side: Side, failure: Failure) {
  edit offer = if side is :main { @main } else { @backup }
  if offer is :captured(_, _) { offer = :failed(failure) }
}

pub type Pick = file(Side, FileId, Quality) | neither(main: Failure, backup: Failure)

// One line of the final list.
pub data Row { start: Duration, end: Duration, pick: Pick, is_hushed: Bool = false }

pub fn Row.is_gap(self) -> Bool { @pick is :neither(_, _) }

// Whether the first stretch begins with the meeting, and each other where the one before it ends.
pub spec fn are_unbroken(stretches: [Stretch]) -> Bool {
  every i in 0..stretches.size {
    stretches[i].start == end_of(stretches[..i]) and stretches[i].start < stretches[i].end
  }
}

pub spec fn end_of(stretches: [Stretch]) -> Duration { stretches.last()?.end else 0s }

// Whether the rows run from the start of the meeting to `end`, with no hole and no overlap.
pub spec fn rows_cover(rows: [Row], end: Duration) -> Bool {
  (rows.last()?.end else 0s) == end and every i in 0..rows.size {
    rows[i].start == (if i == 0 { 0s } else { rows[i - 1].end }) and rows[i].start < rows[i].end
  }
}

// A file is named only where it captured the meeting and the other recorder did no better, and
// `neither` only where both failed.
pub spec fn is_right(pick: Pick, stretch: Stretch) -> Bool {
  match pick {
    :neither(main, backup) => stretch.main == :failed(main) and stretch.backup == :failed(backup)
    :file(:main, file, quality) =>
      stretch.main == :captured(file, quality) and is_no_better(stretch.backup, quality)
    :file(:backup, file, quality) =>
      stretch.backup == :captured(file, quality) and is_no_better(stretch.main, quality)
  }
}

spec fn is_no_better(offer: Offer, chosen: Quality) -> Bool {
  if offer is :captured(_, quality) { quality.rank <= chosen.rank } else { true }
}

pub spec fn is_cover_of(rows: [Row], stretches: [Stretch]) -> Bool {
  are_unbroken(stretches) and rows_cover(rows, end_of(stretches)) and every row in rows {
    every stretch in stretches {
      if row.start < stretch.end and stretch.start < row.end {
        is_right(row.pick, stretch) and row.is_hushed == stretch.is_hushed
      }
    }
  }
}

// It stays with one recorder until the other is better, so that there are few cuts to make.
pub fn cover(stretches: [Stretch]) -> List<Row> {
  proved require are_unbroken(stretches)
  claim is_cover_of(result, stretches)

  var rows = List<Row>()
  var side = stretches.filter_map(stretch => stretch.better_side()).first() else Side.main
  for done, stretch in stretches {
    invariant rows_cover(rows, end_of(stretches[..done]))
    invariant every row in rows { row.end <= end_of(stretches[..done]) }
    invariant every earlier in stretches[..done] { earlier.end <= end_of(stretches[..done]) }
    invariant every row in rows {
      every earlier in stretches[..done] {
        if row.start < earlier.end and earlier.start < row.end {
          is_right(row.pick, earlier) and row.is_hushed == earlier.is_hushed
        }
      }
    }

    side = stretch.better_side() else side
    pick = stretch.pick(side)
    if rows.last() is some(last) and last.pick == pick and last.is_hushed == stretch.is_hushed {
      rows[rows.size - 1].end = stretch.end
    } else {
      rows.push(Row { start: stretch.start, end: stretch.end, pick, is_hushed: stretch.is_hushed })
    }
  }

  rows
}

fn Stretch.better_side(self) -> Side? {
  if @main.rank() == @backup.rank() { return none }
  if @main.rank() > @backup.rank() { :main } else { :backup }
}

// Takes the preferred side's file if both have one.
fn Stretch.pick(self, preferred: Side) -> Pick {
  match (@main, @backup) {
    (:failed(main), :failed(backup)) => :neither(main, backup)
    (:failed(_), :captured(file, quality)) => :file(:backup, file, quality)
    (:captured(_, _), :captured(file, quality)) if preferred is :backup =>
      :file(:backup, file, quality)
    (:captured(file, quality), _) => :file(:main, file, quality)
  }
}

pub proof fn each_moment_has_a_stretch(stretches: [Stretch], moment: Duration) {
  require are_unbroken(stretches) and 0s <= moment < end_of(stretches)

  claim any stretch in stretches { stretch.start <= moment < stretch.end }

  if stretches.last() is some(last) and moment < last.start {
    each_moment_has_a_stretch(stretches[..stretches.size - 1], moment)
  }
}

pub proof fn each_moment_has_a_row(rows: [Row], moment: Duration) {
  spec end = rows.last()?.end else 0s

  require rows_cover(rows, end) and 0s <= moment < end

  claim any row in rows { row.start <= moment < row.end }

  if rows.last() is some(last) and moment < last.start {
    each_moment_has_a_row(rows[..rows.size - 1], moment)
  }
}

pub proof fn stretches_are_within(stretches: [Stretch]) {
  require are_unbroken(stretches)

  claim end_of(stretches) >= 0s
  claim every stretch in stretches { 0s <= stretch.start < stretch.end <= end_of(stretches) }

  if stretches.size > 0 { stretches_are_within(stretches[..stretches.size - 1]) }
}

pub proof fn rows_are_within(rows: [Row]) {
  spec end = rows.last()?.end else 0s

  require rows_cover(rows, end)

  claim end >= 0s and every row in rows { 0s <= row.start < row.end <= end }

  if rows.size > 0 { rows_are_within(rows[..rows.size - 1]) }
}
