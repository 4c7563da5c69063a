// Brings the list's judgment of each stretch up to date with the files as they are now.
import ./coverage { Offer, Stretch }
import ./grading
import ./meeting { Event, Meeting }
import ./recordings { Recordings }
import ./spans { Side }

// What each recorder still has for a stretch, and which of them the list names there.
pub data Choice { stretch: Stretch, listed: Side }

// Whether the first stretch begins with the meeting, and each other where the one before it ends.
pub spec fn are_unbroken(all: [Choice]) -> Bool {
  every i in 0..all.size {
    all[i].stretch.start == end_of(all[..i]) and all[i].stretch.start < all[i].stretch.end
  }
}

pub spec fn end_of(all: [Choice]) -> Duration { all.last()?.stretch.end else 0s }

pub proof fn are_in_order(all: [Choice]) {
  require are_unbroken(all)

  claim every i in 0..all.size {
    every j in 0..i { all[j].stretch.end <= all[i].stretch.start }
  }

  if all.size > 0 { are_in_order(all[..all.size - 1]) }
}

// Whether nothing is offered that the list ruled out, unless that was for the loss of its file.
spec fn revives_nothing(listed: Stretch, now: Stretch) -> Bool {
  listed.start == now.start and listed.end == now.end and every side: Side {
    if listed.offer(side) is :failed(reason) and reason is not :overwritten {
      now.offer(side) == listed.offer(side)
    }
  }
}

// The rows are settled before anything is found to be gone, so that only its own time changes.
pub fn choices(meeting: Meeting, end: Duration, found: [Recordings; 2]) -> List<Choice> {
  spec listed = grading.grade(meeting, end)
  claim are_unbroken(result) and end_of(result) == max(end, 0s)
  claim result.size == listed.size
    and every i in 0..listed.size { revives_nothing(listed[i], result[i].stretch) }

  stretches = grade_with_returned(meeting, end, found)
  rows = coverage.cover(stretches)
  stretches.map(stretch => {
    pick = rows[rows.partition_point(row => row.end <= stretch.start)].pick
    Choice {
      stretch: Stretch {
        ..stretch,
        main: if_still_there(stretch, :main, meeting, found[0]),
        backup: if_still_there(stretch, :backup, meeting, found[1]),
      },
      listed: if pick is :file(side, _, _) { side } else { :main },
    }
  })
}

fn if_still_there(stretch: Stretch, side: Side, meeting: Meeting, found: Recordings) -> Offer {
  :captured(file, _) = stretch.offer(side) else return stretch.offer(side)
  piece = meeting.recorder(side).track.piece_from(stretch.start) else panic("it was recorded")
  if found.has(file, piece.from, piece.to) { stretch.offer(side) } else { :failed(:gone) }
}

// A file that's back counts as before, but nothing that the list has as dead comes back to life.
fn grade_with_returned(meeting: Meeting, end: Duration, found: [Recordings; 2]) -> List<Stretch> {
  spec first = grading.grade(meeting, end)
  claim coverage.are_unbroken(result) and coverage.end_of(result) == max(end, 0s)
  claim result.size == first.size
    and every i in 0..first.size { revives_nothing(first[i], result[i]) }

  listed = grading.grade(meeting, end)
  returns = Side.all.flat_map(side => returns_of(meeting, side, found[Int(side)]))
  if returns.is_empty() { return listed }

  var amended = copy meeting
  for event in returns { _ = amended.apply(event) }
  again = grading.grade(amended, end)
  List.filled_by(listed.size, index => Stretch {
    ..listed[index],
    main: revised(listed[index].main, again[index].main),
    backup: revised(listed[index].backup, again[index].backup),
    is_hushed: again[index].is_hushed,
  })
}

fn revised(listed: Offer, again: Offer) -> Offer {
  if listed is :captured(_, _) | :failed(:overwritten) { again } else { listed }
}

// What a watcher would say of the files that are back, in whole or in part.
fn returns_of(meeting: Meeting, side: Side, found: Recordings) -> List<Event> {
  var events = List<Event>()
  for id, recording in found.found {
    file = meeting.recorder(side).catalog.file(id)
    remains = recording.remains
    end = if remains.is_whole { none } else { some(remains.marks.last()?.to else 0) }
    now = file.put_back(end, hole => remains.count(hole.from, hole.to) > 0)
    if now != file { events.push(:file(side, now)) }
  }

  events
}
