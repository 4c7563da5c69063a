// What the clerk is told during the meeting.
import printf
import zone { Zone }
import ./inputs { Fault }
import ./spans { Side }

// Something that stays wrong until it's mended.
pub type Trouble = stall | input(Fault)

pub type Notice =
  | trouble(Side, Trouble, since: Duration)
  | mended(Side, Trouble)
  | lost(Side, amount: Duration, until: Duration)
  | surplus(Side)
  | overwritten(Side, name: Text)
  | cut_short(Side, name: Text)
  | new_file(Side, name: Text)
  | left(Side, name: Text)
  | copied(Side, name: Text, original: Text)
  | unreadable(Side, reason: Text)
  | hush(since: Duration)
  | away(since: Duration)
  | unsaved(reason: Text)
  | watching
  | ending

pub fn Notice.is_alarm(self) -> Bool {
  claim if self is :trouble(_, _, _) { result }

  match self {
    :trouble(_, _, _) | :lost(_, _, _) | :surplus(_) => true
    :overwritten(_, _) | :cut_short(_, _) => true
    :mended(_, _) | :new_file(_, _) | :left(_, _) | :unreadable(_, _) | :hush(_) | :away(_) => false
    :copied(_, _, _) | :unsaved(_) | :watching | :ending => false
  }
}

// Whether the latest word on this recorder's input is an alarm, and not an "ok". `at_first` says
// whether it was before these notices.
pub spec fn shows_dead(told: [Notice], side: Side, at_first: Bool) -> Bool {
  last = told.last() else return at_first
  match last {
    :trouble(which, :input(_), _) if which == side => true
    :mended(which, :input(_)) if which == side => false
    else => shows_dead(told[..told.size - 1], side, at_first)
  }
}

// Whether notices have only been added, and none of them changes the latest word on an input. If
// `dead` is given, its alarm may be repeated.
pub spec fn adds_no_word(before: [Notice], after: [Notice], dead: Side?) -> Bool {
  before.is_prefix_of(after) and every i in before.size..after.size {
    after[i] is not :mended(_, :input(_))
      and if after[i] is :trouble(side, :input(_), _) { dead == side }
  }
}

pub spec fn adds_no_alarm(before: [Notice], after: [Notice]) -> Bool {
  every i in before.size..after.size { not after[i].is_alarm() }
}

pub proof fn latest_word_stands(before: [Notice], after: [Notice], dead: Side?) {
  require adds_no_word(before, after, dead)

  claim every side: Side {
    every at_first: Bool {
      if dead != side or shows_dead(before, side, at_first) {
        shows_dead(after, side, at_first) == shows_dead(before, side, at_first)
      }
    }
  }

  if after.size > before.size { latest_word_stands(before, after[..after.size - 1], dead) }
}

pub proof fn latest_word_of_both(earlier: [Notice], later: [Notice], side: Side) {
  claim shows_dead(earlier + later, side, false)
    == shows_dead(later, side, shows_dead(earlier, side, false))

  if later.size > 0 { latest_word_of_both(earlier, later[..later.size - 1], side) }
}

// Turns times in the meeting into times of day.
pub data WallClock { began: Moment, zone: Zone }

pub fn WallClock.time(self, at: Duration) -> Text { @zone.format("%H:%M:%S", @began + at) }

pub fn WallClock.date(self, at: Duration) -> Text { @zone.format("%Y-%m-%d", @began + at) }

// Returns one line, which is safe to print whatever a file is named.
pub fn Notice.line(self, clock: WallClock, now: Duration) -> Text {
  label = if @is_alarm() { "ALARM" } else if self is :mended(_, _) { "ok" } else { "note" }
  printf.replace_control_chars("{clock.time(now)}  {label.pad_end(5)}  {@message(clock)}")
}

fn Notice.message(self, clock: WallClock) -> Text {
  match self {
    :trouble(side, trouble, since) => trouble.warning(side, clock.time(since))
    :mended(side, trouble) => "{side.name} {trouble.relief()}."
    :lost(side, amount, until) =>
      "{side.name} lost {amount.float_seconds().to_fixed(1)} s of sound before {clock.time(until)}."
    :surplus(side) =>
      "{side.name} has written more sound than there was time for. Check its format and its folder."
    :overwritten(side, name) => "{side.name} has overwritten {name}, which had part of the meeting."
    :cut_short(side, name) =>
      "{side.name}'s {name} has been cut short, and has lost part of the meeting."
    :new_file(side, name) => "{side.name} is writing {name}."
    :left(side, name) => "{name}, which has part of the meeting, has left {side.name}'s folder."
    :copied(side, name, original) =>
      "{side.name}'s {name} is a copy of the earlier {original}, and isn't taken for new sound."
    :unreadable(side, reason) => "{side.name}'s files can't be read: {reason}."
    :hush(since) =>
      "No clear voices since {clock.time(since)}. If anyone is speaking, check both inputs."
    // The date gives away a folder that's been used for an earlier meeting.
    :away(since) =>
      "The watcher wasn't running from {clock.time(since)} on {clock.date(since)} until now."
    :unsaved(reason) => "The journal can't be saved: {reason}. Still watching."
    :watching => "Watching. Press Ctrl-C when the meeting ends, and then stop the recorders."
    :ending => "Waiting for the recorders' last writes. Press Ctrl-C to skip that."
  }
}

fn Trouble.warning(self, side: Side, since: Str) -> Text {
  other = side.other().name
  match self {
    :stall => "{side.name} has written nothing since {since}. Check the recorder and its disk."
    :input(:flatness) =>
      "{side.name} has been flat since {since}, with no signal at all. Check what feeds it."
    :input(:silence) =>
      "{side.name} has been silent since {since}, while {other} hears sound. Check its microphone."
    :input(:hum) =>
      "{side.name} has had only a hum since {since}, while {other} hears voices. Check its cable."
    :input(:repetition) =>
      "{side.name} has been repeating the same samples since {since}. Its input is stuck."
    :input(:deafness) =>
      "{side.name} hasn't picked up the room since {since}. Check its microphone and cable."
  }
}

fn Trouble.relief(self) -> Str {
  match self {
    :stall => "is writing again"
    :input(:flatness) => "is no longer flat"
    :input(:silence) => "is no longer silent"
    :input(:hum) => "no longer has only a hum"
    :input(:repetition) => "is no longer stuck"
    :input(:deafness) => "hears the room again"
  }
}
