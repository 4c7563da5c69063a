// Works out what has to be left out, so that nothing from a closed session is in the recording. The
// clerk gives a Range in local time, which is placed in the meeting as a ClosedSession. That's then
// widened into an Omission, to take in wherever its sound may have been placed.
import error
import time { TimeOfDay }
import zone { LocalTime }
import ./drifts { Shortfall, share }
import ./notices { WallClock }
import ./spans { Side }
import ./track { LostTime }

// What the clerk asks to leave out, in local time.
pub data Range { from: TimeOfDay, to: TimeOfDay }

pub Range is Shown, FromText {
  misfit = "must be like 19:40:00-20:15:00"

  fn text(self) -> Text { "{@from}-{@to}" }

  fn read(text: Str) -> Range? {
    [from, to] = text.split('-').list() else return none
    Range { from: try read_time(from), to: try read_time(to) }
  }
}

// Without its seconds, 20:15 could be either end of that minute, or a position in the recording.
fn read_time(text: Str) -> TimeOfDay? {
  if text.count(":") == 2 { TimeOfDay.parse(text) } else { none }
}

// When a closed session was, counted from the start of the meeting.
pub data ClosedSession { from: Duration, to: Duration }

// Finds the range in a meeting of this length.
pub fn Range.place(self, clock: WallClock, length: Duration) -> ClosedSession {
  claim if succeeds {
    result.from < result.to and 0s < result.to and result.from < length
  }

  (from, to) = (occurrence(@from, clock, length / 2), occurrence(@to, clock, length / 2))
  if to <= from {
    fail error.other("--omit {self} doesn't end after it begins")
  }

  if to <= 0s or from >= length { fail error.other("--omit {self} is outside the meeting") }

  ClosedSession { from, to }
}

// Returns when the clocks show this time, nearest to `middle`. On the day that they change, they
// may show it twice or not at all.
fn occurrence(shown: TimeOfDay, clock: WallClock, middle: Duration) -> Duration {
  today = clock.zone.to_local(clock.began + middle).date
  var found = List<Moment>()
  for days in -1..=1 {
    match clock.zone.to_moment(LocalTime {
      date: today.plus_days(days) else continue,
      time: shown,
    }) {
      :unique(moment) => found.push(moment)
      :ambiguous(first, second) => found.extend([first, second])
      :skipped(_, _) => {}
    }
  }

  times = found.map(moment => moment - clock.began)
  times.min_by(at => (at - middle).abs()) else panic("clocks don't skip a time three days running")
}

// Returns a session that has all that was said in this one, even if each shortfall was a real loss.
// Sound is then placed early if it came after that, and late if it came before.
pub fn ClosedSession.allow_for(self, shortfalls: [Shortfall]) -> ClosedSession {
  claim result.from <= @from and @to <= result.to

  // Neither end moves by more than the sound fell short.
  claim result.from == @from or any each in shortfalls { @from - each.amount <= result.from }
  claim result.to == @to or any each in shortfalls { result.to <= @to + each.amount }

  ClosedSession { from, to } = self
  var earliest = from, latest = to
  for each in shortfalls {
    (start, end) = (each.start, each.start + each.length + each.amount)
    if start < from {
      earliest = min(earliest, max(from - share(each.amount, end - from, each.length), start))
    }

    if to < end {
      latest = max(latest, min(to + share(each.amount, to - start, each.length), end))
    }
  }

  ClosedSession { from: earliest, to: latest }
}

// Nothing is used from `start` to `end`, and nothing of each recorder's from then until its time in
// `withheld_until`.
pub data Omission { start: Duration, end: Duration, withheld_until: [Duration; 2] }

pub spec fn withholds_first_writes(omission: Omission, side: Side, losses: [LostTime]) -> Bool {
  every loss in losses {
    if loss.start <= omission.end and omission.start <= loss.end {
      loss.doubtful_until <= omission.withheld_until[Int(side)]
    }
  }
}

// The write after lost time may have anything that was said since that began, and it's placed late
// by up to the length of that time.
spec fn leaks_nothing(omission: Omission, side: Side, losses: [LostTime]) -> Bool {
  every loss in losses {
    every said: Duration {
      every placed: Duration {
        if omission.start <= said < omission.end
            and loss.start <= said <= placed <= said + (loss.end - loss.start)
            and placed < loss.doubtful_until {
          omission.start <= placed < omission.withheld_until[Int(side)]
        }
      }
    }
  }
}

spec fn is_no_wider(omission: Omission, side: Side, losses: [LostTime]) -> Bool {
  until = omission.withheld_until[Int(side)]
  until == omission.end
    or any loss in losses { loss.start <= omission.end < until <= loss.doubtful_until }
}

pub fn ClosedSession.widen(
  self,
  slack: Duration,
  on_main: [LostTime],
  on_backup: [LostTime],
) -> Omission {
  claim result.start == @from - slack and result.end == @to + slack
  claim withholds_first_writes(result, :main, on_main)
    and withholds_first_writes(result, :backup, on_backup)

  // Wherever the time was really lost, what was said in the range can't be placed where it's used.
  claim leaks_nothing(result, :main, on_main) and leaks_nothing(result, :backup, on_backup)

  // Nothing else is withheld.
  claim is_no_wider(result, :main, on_main) and is_no_wider(result, :backup, on_backup)

  (start, end) = (@from - slack, @to + slack)
  Omission {
    start,
    end,
    withheld_until: [safe_from(on_main, start, end), safe_from(on_backup, start, end)],
  }
}

// Returns when a recorder's sound can no longer be from the time between `start` and `end`. A write
// after lost time is never placed early, so there's no such doubt about what's before `start`.
fn safe_from(losses: [LostTime], start: Duration, end: Duration) -> Duration {
  var safe = end
  for loss in losses {
    if loss.start > end { continue }
    latest = if start <= loss.end { loss.doubtful_until } else { end + (loss.end - loss.start) }
    safe = max(safe, min(latest, loss.doubtful_until))
  }

  safe
}

pub fn Omission.covers(self, moment: Duration) -> Bool { @start <= moment < @end }

pub fn Omission.withholds(self, side: Side, moment: Duration) -> Bool {
  @end <= moment < @withheld_until[Int(side)]
}
