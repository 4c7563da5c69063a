// Works out when in the meeting each part of a recorder's files was recorded. Every time here is
// counted from the start of the meeting.
//
// Raw samples carry no times, so all that's known is when they were written, and a sound can't be
// written before it's made. A write that comes late may only have been held up, and then the
// recorder soon catches up with the clock. If it stays behind, that much time was lost. So a late
// write waits here until later ones show which it was.
part track_rules

import json { Json }
import time
import ./drifts { Drift, Shortfall }
import ./limits { Limits }
import ./loops
import ./marks { Mark }
import ./pcm { Format }
import ./rhythm { Rhythm }
import ./sound { Sound }

// Counts a recorder's files in the order that they were found.
pub type FileId = Size

// The bytes that a file had gained at the time `at`. Each of `sounds` is for an equal part of them.
pub data Write {
  file: FileId,
  from: Size,
  to: Size,
  at: time.Milliseconds,
  sounds: List<Sound>,
  marks: List<Mark> = [],
  loop_starts: List<LoopStart> = [],
} where from < to and not sounds.is_empty()

// The sound at `index` was the first to show a loop, which had begun `lead` bytes before it.
pub data LoopStart { index: Size, lead: Size }

fn Write.loop_lead(self, index: Size) -> Size {
  @loop_starts.first_where(each => each.index == index)?.lead else 0
}

pub Write is Json

// Some bytes of a file, and when they were recorded. `is_unsure` marks the first write after lost
// time, since any part of it may be from before the loss.
pub data Piece {
  start: Duration,
  end: Duration,
  file: FileId,
  from: Size,
  to: Size,
  sound: Sound,
  is_unsure: Bool,
  written_at: Duration,
  loop_lead: Size,
}

pub fn Piece.is_squeezed(self, format: Format) -> Bool {
  drifts.is_squeezed(format.duration(@to - @from), @end - @start)
}

// Time in which nothing was recorded. Its place is a guess: all that the recorder was holding when
// it next wrote may be from before the loss, and that's placed from `end` to `doubtful_until`.
pub data LostTime { start: Duration, end: Duration, doubtful_until: Duration }

// `lost` has the amount that's missing, and when the recorder took up again. `surplus` means that
// the files hold more sound than there has been time for.
pub type Finding = lost(amount: Duration, until: Duration) | surplus

// How long a late write waits for the recorder to catch up.
const settling_time = 3s

// How long a new file waits for the end of the one before it, if that would be less than the slack.
// It's shorter, since every ordinary change of file may hold up the warnings for this long.
const tail_time = 1s

// `pause` is the time since the write before.
data Waiting { write: Write, length: Duration, pause: Duration }

pub type Track {
  pub readonly format: Format,
  pub readonly limits: Limits,
  pub readonly pieces: List<Piece> = [],
  pub readonly losses: List<LostTime> = [],
  pub readonly shortfalls: List<Shortfall> = [],
  // Everything before this time is decided.
  pub readonly settled: Duration = 0s,
  pub readonly last_write_at: Duration? = none,
  pub readonly rhythm: Rhythm = Rhythm.new(),
  // These are in the order that they were recorded.
  waiting: List<Waiting> = [],
  // The file of the latest write that's been placed.
  file: FileId? = none,
  // Small losses in that file, which are reported once they add up.
  unreported_loss: Duration = 0s,
  surplus: Duration = 0s,
  pub readonly arrivals: ProofOnly<List<Arrival>> = proof_only([]),
}
  // The pieces are in order, and don't overlap.
  claim every i in 0..@pieces.size {
    every j in 0..i { @pieces[j].end <= @pieces[i].start }
  }
  claim every piece in @pieces { piece.start < piece.end and piece.from <= piece.to }
  claim every piece in @pieces { piece.end <= @settled }
  claim if @file is none {
    @settled == 0s and @pieces.is_empty() and @surplus == 0s and @unreported_loss == 0s
  }
  claim @surplus >= 0s and @unreported_loss >= 0s
  // Ordinary writes are placed within the slack of when they were really recorded.
  claim every began: List<Duration> {
    if @is_ordinary(began) { @is_in_order() and @is_in_step(began) }
  }

// Whether all that was settled in an earlier track still stands in this one. Until the meeting's
// first moment is settled, sound from before it may still come.
pub spec fn Track.continues(self, earlier: Track) -> Bool {
  earlier.pieces.is_prefix_of(@pieces)
    and if earlier.settled > 0s {
      @settled >= earlier.settled
        and every i in earlier.pieces.size..@pieces.size { @pieces[i].start >= earlier.settled }
    }
}

pub fn Track.new(format: Format, limits: Limits) -> Track { Track { format, limits } }

pub fn Track.add(edit self, take write: Write) -> List<Finding> {
  claim @continues(old self)
  claim @arrivals
    == old @arrivals + [
      Arrival {
        file: (old write).file,
        at: (old write).at,
        length: @format.duration((old write).to - (old write).from),
      },
    ]

  // Ordinary changes of file are never taken for lost time or a surplus, however many there are.
  claim every began: List<Duration> {
    if @is_ordinary(began) { result.is_empty() }
  }

  previous = @last_write_at else write.at
  now = max(previous, write.at)
  length = @format.duration(write.to - write.from)
  position = @position_for(write.file)
  @last_write_at = now
  @arrivals = proof_only(@arrivals + [Arrival { file: write.file, at: write.at, length }])
  @waiting.insert(position, Waiting { write, length, pause: now - previous })
  prove every began: List<Duration> {
    if @is_ordinary(began) { (old self).is_ordinary(began) }
  }

  var findings = List<Finding>()
  while not @waiting.is_empty() and @can_place_next(now) { @place_next(edit findings) }
  findings
}

// Places the writes that are still waiting, since no more will come.
pub fn Track.finish(edit self) -> List<Finding> {
  claim @continues(old self) and @arrivals == old @arrivals
  claim every began: List<Duration> {
    if @is_ordinary(began) { result.is_empty() }
  }

  var findings = List<Finding>()
  while not @waiting.is_empty() { @place_next(edit findings) }
  findings
}

// A recorder may write the end of one file after it has begun the next.
fn Track.position_for(self, file: FileId) -> Size {
  if @waiting.find_last_where(each => each.write.file == file) is some(last) { return last + 1 }
  if @file == file { 0 } else { @waiting.size }
}

// The latest time at which the waiting sound can have begun, going by the writes up to `until`.
fn Track.latest_start(self, until: Duration) -> Duration {
  claim every began: List<Duration> {
    if @is_ordinary(began) and @last_write_at == until and @waiting.first() is some(next) {
      began[@placed()] <= result <= next.write.at - next.length
    }
  }

  var latest = until, total = 0s
  for done, each in @waiting {
    invariant if done == 0 { total == 0s and latest == until }
    invariant every began: List<Duration> {
      if @is_ordinary(began) and @last_write_at == until and done > 0 {
        began[@placed()] <= latest <= @waiting[0].write.at - @waiting[0].length
          and total >= 0s
          and began[@placed()].micros() + total.micros()
            <= made_micros(@arrivals, began, @placed() + done)
      }
    }

    total += each.length
    if each.write.at <= until { latest = min(latest, each.write.at - total) }
  }

  latest
}

fn Track.can_place_next(self, now: Duration) -> Bool {
  next = @waiting[0].write
  has_waited = now - next.at >= settling_time
  if @file is none { return has_waited }

  // At a change of file, even a small lag may be the end of the old file, which is still to come.
  latest = @latest_start(now)
  lag = latest - @settled
  if lag <= @limits.slack {
    return @file == next.file or lag <= @limits.slack / 10 or now - next.at >= tail_time
  }

  is_catching_up = @latest_start(now - settling_time) - latest > @limits.slack / 2
  has_waited and not is_catching_up
}

fn Track.place_next(edit self, edit findings: List<Finding>) {
  claim @continues(old self) and @arrivals == old @arrivals
  claim every began: List<Duration> {
    if @is_ordinary(began) { findings == old findings }
  }

  place = @place_for_next()
  Waiting { write, length, pause } = @waiting.remove(0)
  (is_first, is_same_file, slack) = (@file is none, @file == write.file, @limits.slack)

  if not is_first {
    if not place.has_gap and pause <= @limits.stall { @rhythm.learn(pause, write.at) }
    if count_loss(edit @unreported_loss, place.loss(), is_same_file, slack) is some(amount) {
      findings.push(:lost(amount, place.start))
    }
  }

  if count_surplus(edit @surplus, place.excess(), slack) { findings.push(:surplus) }
  if place.shortfall is some(shortfall) { @shortfalls.push(shortfall) }
  if place.has_gap { @losses.push(place.lost_time(write.at)) }

  is_unsure = place.has_gap and is_same_file and length > slack
  fresh = cut_up(write, @format, place.start, place.end, is_unsure)
  @file = write.file
  @settled = place.end
  @pieces.extend(fresh)
}

// The time that a write with this `length` of sound is given. The one before it ended at `after`.
data Place {
  after: Duration,
  start: Duration,
  end: Duration,
  length: Duration,
  has_gap: Bool,
  shortfall: Shortfall?,
}

// Decides where the first of the waiting writes goes.
fn Track.place_for_next(self) -> Place {
  Waiting { write, length, .. } = @waiting[0]
  latest = @latest_start(@last_write_at else panic("a write is waiting"))
  slack = @limits.slack

  // Files whose own times are no use all seem to have been written at once, and drift together.
  backlog = if write.at - latest - length > slack { write.at - latest } else { length }
  has_gap = latest - @settled - drifts.most_in(backlog) > slack

  // The first write may begin with sound from before the meeting.
  start = if has_gap or (@file is none and latest < 0s) { latest } else { @settled }

  drift = Drift { length, backlog, lag: latest - start }
  shortfall = drift.shortfall(start, slack)
  is_in_shortfall =
    (shortfall else @shortfalls.last()) is some(last) and start < last.start + last.length
  end = max(start, min(start + length + drift.correction(is_in_shortfall, slack), write.at))
  Place { after: @settled, start, end, length, has_gap, shortfall }
}

// How much of the write's sound there was no time for.
fn Place.squeeze(self) -> Duration { max(@length - (@end - @start), 0s) }

// The time that was lost before the write. A squeeze gives some back, so it may be negative.
fn Place.loss(self) -> Duration { @start - @after - @squeeze() }

// The squeeze that neither a fast clock explains, nor a gap that was taken to be too long.
fn Place.excess(self) -> Duration {
  @squeeze() - max(@start - @after, 0s) - drifts.most_in(@length)
}

fn Place.lost_time(self, written_at: Duration) -> LostTime {
  LostTime { start: @after, end: @start, doubtful_until: max(@end, written_at) }
}

// Returns the loss so far, if it's now enough to report. A change of file may lose the slack, and
// may bring to light as much again from before it, so the bar is twice the slack.
fn count_loss(
  edit unreported: Duration,
  loss: Duration,
  is_same_file: Bool,
  slack: Duration,
) -> Duration? {
  // Changes of file never add up to an alarm, and no large loss goes unreported.
  claim if not is_same_file and loss <= slack * 2 { result is none }
  claim if loss > slack * 2 and old unreported >= 0s { result is not none }

  total = if is_same_file { max(unreported + loss, 0s) } else { loss }
  is_reported = total > slack * 2
  unreported = if is_same_file and not is_reported { total } else { 0s }
  if is_reported { total } else { none }
}

// Returns true if the surplus so far is now enough to report.
fn count_surplus(edit surplus: Duration, excess: Duration, slack: Duration) -> Bool {
  surplus = max(surplus + excess, 0s)
  is_reported = surplus > slack * 2
  if is_reported { surplus = 0s }
  is_reported
}

// Makes a piece of each of a write's sounds, apart from those that there's no time for.
fn cut_up(
  write: Write,
  format: Format,
  start: Duration,
  end: Duration,
  is_unsure: Bool,
) -> List<Piece> {
  claim every piece in result { start <= piece.start < piece.end <= end }
  claim every piece in result {
    piece.file == write.file and write.from <= piece.from <= piece.to <= write.to
  }

  claim every i in 0..result.size {
    every j in 0..i { result[j].end <= result[i].start }
  }

  count = write.sounds.size
  var pieces = List<Piece>(), at = start
  for index, sound in write.sounds {
    invariant start <= at
      and every piece in pieces { start <= piece.start < piece.end <= end and piece.end <= at }

    until = end - (end - start) * (count - index - 1) / count
    if until <= at { continue }
    from = format.part_way(write.from, write.to, index, count)
    to = format.part_way(write.from, write.to, index + 1, count)
    pieces.push(Piece {
      start: at,
      end: until,
      file: write.file,
      from,
      to,
      sound,
      is_unsure,
      written_at: write.at,
      loop_lead: write.loop_lead(index),
    })

    at = until
  }

  pieces
}

// Returns the piece that was recorded at this time, or else the next one.
pub fn Track.piece_from(self, moment: Duration) -> Piece? {
  claim if result is some(found) { @pieces.has(found) and found.end > moment }
  claim every piece in @pieces {
    if piece.end > moment { result is some(found) and found.start <= piece.start }
  }

  @pieces.get(@pieces.partition_point(piece => piece.end <= moment))
}

// Whether the piece that was recorded at this time has the start of a loop that was found later.
pub fn Track.leads_into_loop(self, moment: Duration) -> Bool {
  claim result == has_start_of_loop(self, moment)

  next = @pieces.partition_point(piece => piece.start <= moment)
  reach = @format.bytes_in(loops.longest_loop)
  prove reach == 2 * @format.rate * @format.channels * @format.encoding.width
  var between = 0
  for index in next..@pieces.size {
    invariant between == bytes_after(@pieces[..index], moment) and between < reach
    invariant every i in next..index { @pieces[i].loop_lead <= bytes_after(@pieces[..i], moment) }

    later = @pieces[index]
    if later.loop_lead > between { return true }
    between += later.to - later.from
    if between >= reach { break }
  }

  false
}

// Returns the first byte that was recorded in this time, and the one after the last.
pub fn Track.bytes_between(self, start: Duration, end: Duration) -> (Size, Size) {
  first = @piece_from(start) else panic("one file was recorded throughout")
  last = @piece_from(end - 1us) else panic("one file was recorded throughout")
  (first.byte_at(start, @format), last.byte_at(end, @format))
}

// Whether this byte begins the frame that was recorded at this time, if a piece's frames are spread
// evenly over its time.
pub spec fn is_byte_at(byte: Int, moment: Duration, piece: Piece, format: Format) -> Bool {
  frame = format.encoding.width * format.channels
  (part, whole) =
    (moment.micros() - piece.start.micros(), piece.end.micros() - piece.start.micros())
  if whole > 1 << 60 { return true }  // No Duration is that long.
  whole > 0
    and piece.from <= byte <= piece.to
    and byte == piece.from + (piece.to - piece.from) * part / whole / frame * frame
}

// Returns the byte of the file that was recorded at this time, which has to be within the piece.
pub fn Piece.byte_at(self, moment: Duration, format: Format) -> Size {
  claim if @start <= moment <= @end { is_byte_at(result, moment, self, format) }

  format.part_way(@from, @to, (moment - @start).micros(), (@end - @start).micros())
}
