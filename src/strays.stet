// Finds files that hold far more sound than there was time for, such as one that was copied into a
// recorder's folder. Their sound may be from any time, so no cut can be sure to leave it out.
import ./coverage { Offer, Stretch }
import ./final_list
import ./recorder { Recorder }
import ./salvage { Choice }
import ./spans { Side }
import ./track { FileId, LostTime, Track }

// How long a file's sound is, and how much time the watcher could give it.
pub data Fit { length: Duration = 0s, time: Duration = 0s }

fn Fit.is_stray(self) -> Bool { @length > @time * 2 and @length > @time + 2s }

// What the clerk should be told about a stray, after its name.
pub fn Fit.news(self) -> Text {
  (length, time) = (final_list.length(@length), final_list.length(@time))
  "is a stray, with {length} of sound in {time}, so --omit leaves it out"
}

// A stray had the time from `start` to `end`, and the recorder's own writes had caught up with the
// clock again by `caught_up_at`.
pub data TakenTime { start: Duration, end: Duration, caught_up_at: Duration }

// `times` are in order.
pub data Strays { files: Map<FileId, Fit> = Map(), times: List<TakenTime> = [] }

// A stray takes time from the recorder's own writes, so those that follow it are placed late. A cut
// has to allow for that just as it does after lost time.
pub fn Strays.as_lost_time(self) -> List<LostTime> {
  @times.map(time => LostTime {
    start: time.start,
    end: time.end,
    doubtful_until: time.caught_up_at,
  })
}

pub fn find(recorder: Recorder) -> Strays {
  recorded = recorder.track
  var files = Map<FileId, Fit>()
  for extent in recorder.catalog.heard {
    files.get_or_insert(extent.file, Fit {}).length += recorded.format.duration(extent.size())
  }

  for piece in recorded.pieces {
    files.get_or_insert(piece.file, Fit {}).time += piece.end - piece.start
  }

  files.retain((_, fit) => fit.is_stray())
  var times = List<TakenTime>(), first: Size? = none
  for index in 0..=recorded.pieces.size {
    if recorded.pieces.get(index) is some(piece) and files.has(piece.file) {
      first = first else index
    } else if first.take() is some(start) {
      times.push(time_taken(recorded, start, index))
    }
  }

  Strays { files, times }
}

// Returns the time that was taken by the strays' pieces from `first` up to `end`.
fn time_taken(recorded: Track, first: Size, end: Size) -> TakenTime {
  pieces = recorded.pieces

  // Writes that were still waiting to be placed were moved earlier, to make room.
  var moved = first
  while moved > 0 and pieces[moved - 1].written_at > pieces[moved].start + recorded.limits.slack {
    moved -= 1
  }

  start = pieces[moved].start
  next = pieces.get(end)
    else return TakenTime { start, end: pieces[end - 1].end, caught_up_at: pieces[end - 1].end }

  // The recorder may take several writes to catch up.
  var last = end
  while pieces.get(last + 1) is some(piece) and piece.is_squeezed(recorded.format) { last += 1 }
  TakenTime { start, end: next.start, caught_up_at: pieces[last].written_at }
}

// Returns the last time that a stray took, of those that had begun by this moment.
fn Strays.latest(self, moment: Duration) -> TakenTime? {
  @times[..@times.partition_point(time => time.start <= moment)].last()
}

// Rules out the strays' sound, and the rest of the time that they took.
pub fn leave_out(choices: [Choice], strays: [Strays; 2]) -> List<Choice> {
  proved require salvage.are_unbroken(choices)
  claim salvage.are_unbroken(result) and salvage.end_of(result) == salvage.end_of(choices)
  claim result.size == choices.size
    and every i in 0..choices.size { is_cleared(choices[i].stretch, result[i].stretch, strays) }

  choices.map(choice => without_strays(choice, strays))
}

// Whether all that's still offered was offered before, and is no stray's.
pub spec fn is_cleared(before: Stretch, after: Stretch, strays: [Strays; 2]) -> Bool {
  before.start == after.start and before.end == after.end and every side: Side {
    if after.offer(side) is :captured(file, _) {
      after.offer(side) == before.offer(side) and not strays[Int(side)].files.has(file)
    }
  }
}

fn without_strays(choice: Choice, strays: [Strays; 2]) -> Choice {
  claim is_cleared(choice.stretch, result.stretch, strays)

  stretch = Stretch {
    ..choice.stretch,
    main: strays[0].offer_for(choice.stretch.main, choice.stretch.start),
    backup: strays[1].offer_for(choice.stretch.backup, choice.stretch.start),
  }

  // The writes that follow a stray would repeat what the other recorder has filled in.
  (own, other) = (choice.listed, choice.listed.other())
  is_late =
    strays[Int(own)].latest(stretch.start) is some(time) and stretch.start < time.caught_up_at
  is_replaced = is_late and stretch.offer(other).rank() >= stretch.offer(own).rank()
  Choice { stretch, listed: if is_replaced { other } else { own } }
}

// It makes no difference if the clerk has since deleted the stray.
fn Strays.offer_for(self, offer: Offer, moment: Duration) -> Offer {
  is_taken = @latest(moment) is some(time) and moment < time.end
  match offer {
    :captured(file, _) if is_taken or @files.has(file) => :failed(:stray)
    :failed(:gone) if is_taken => :failed(:stray)
    else => offer
  }
}
