import ./coverage
import ./grading
import ./meeting_helpers { Doing, Play, step }
import ./signals { Loop, Signal, speaker }
import ./sound { Sound }

const voice = Doing.hears(:voice)
const silent = Doing.hears(:silent)

// These count steps of 100 ms.
type Burst = Int where 1 <= it <= 80
type FileLength = Int where 1 <= it <= 300
type OrdinaryLoss = Int where 0 <= it <= 5

// A meeting that has been going well for 20 s.
fn under_way(main_burst: Burst = 5, backup_burst: Burst = 5) -> Play {
  var play = Play {}
  play.machines[0].burst = step * main_burst
  play.machines[1].burst = step * backup_burst
  play.run(20s, voice, voice)
  play.told.clear()
  play
}

test "an ordinary change of file never raises an alarm" (
  main_burst: Burst,
  backup_burst: Burst,
  files: List<(FileLength, OrdinaryLoss)>,
) {
  var play = under_way(main_burst, backup_burst), full_bursts_at = 0s
  for (length, loss) in files {
    // Short files cut the bursts short, and after five minutes of that a full one isn't usual.
    if play.now - full_bursts_at > 4m {
      full_bursts_at = play.now
      play.run(step * main_burst * 3, voice, voice)
    }

    play.change_file(:main)
    play.run(step * loss, :off, voice)
    play.run(step * length, voice, voice)
  }

  play.run(20s, voice, voice)
  play.finish()
  expect play.alarms() == []
}

test "a recorder that slows to a pace that's been forgotten stalls until that has come twice" {
  var play = under_way(56, 1)
  for _ in 0..220 {
    play.change_file(:main)
    play.run(1.4s, voice, voice)
  }

  expect play.alarms() == []
  play.run(1m, voice, voice)
  expect play.alarms()
    == [(332s, :trouble(:main, :stall, 326.6s)), (337.6s, :trouble(:main, :stall, 332.2s))]
}

test "a burst isn't forgotten because slightly longer pauses came before it" {
  var play = under_way(56, 1)
  play.run(1m, voice, voice)
  for _ in 0..20 {
    play.change_file(:main)
    play.run(100ms, :off, voice)
    play.run(5.6s, voice, voice)
  }

  play.run(3m, voice, voice)
  for _ in 0..90 {
    play.change_file(:main)
    play.run(1.4s, voice, voice)
  }

  play.run(1m, voice, voice)
  expect play.alarms() == []
}

// For a while, files of one length follow each other, with one loss between them.
data Spell { file: FileLength, loss: OrdinaryLoss, seconds: SpellLength }
type SpellLength = Int where 1 <= it <= 330

// This draws any run of short files. The one alarm that they can lead to is the one that NOTES.md
// gives, for a burst that hasn't come twice in five minutes.
test "whatever the files' lengths, a burst that's still usual raises no alarm" (
  burst: Burst,
  spells: [Spell; 4],
) {
  var play = under_way(burst, 10), full_bursts = List<Duration>()
  for n in 2..=200 / burst { full_bursts.push(step * burst * n) }
  for spell in spells {
    end = play.now + 1s * spell.seconds
    while play.now < end {
      play.change_file(:main)
      play.run(step * spell.loss, :off, voice)
      for n in 2..=spell.file / burst { full_bursts.push(play.now + step * burst * n) }
      play.run(step * spell.file, voice, voice)
    }
  }

  play.run(20s, voice, voice)
  play.finish()
  for (_, alarm) in play.alarms() {
    expect alarm is :trouble(:main, :stall, since)
      and full_bursts.count(at => since - 5m < at <= since) < 2
  }
}

test "silence against sound is reported within two bursts of the limit, in whatever files" (
  bursts: (Burst, Burst),
  side: Side,
  changes_file_after: FileLength,
) {
  var play = under_way(bursts.0, bursts.1)
  deadline = 10s + step * max(bursts.0, bursts.1) * 2
  for count in 1..=deadline / step {
    sound = if count <= 101 { silent } else { voice }
    if side is :main { play.run(step, sound, voice) } else { play.run(step, voice, sound) }
    if count == changes_file_after { play.change_file(side) }
  }

  expect play.alarms().map(((_, notice)) => notice) == [:trouble(side, :input(:silence), 20s)]
}

type Level = Int where -80 <= it <= -20
type DeadInput = zeros | stuck_value | hum | white(Level) | wandering(Level)

table signal_of(input: DeadInput) -> Signal {
  :zeros            => :zeros
  :stuck_value      => :stuck_value
  :hum              => :hum
  :white(level)     => :white(level)
  :wandering(level) => :wandering(level)
}

fn Play.record_on(edit self, side: Side, length: Duration, own: Signal?, other: Signal?) {
  if side is :main { @record(length, own, other) } else { @record(length, other, own) }
}

// After the alarm, the input may go on to other ways of being dead, and the room may fall quiet.
test "whatever a dead input sounds like, it gets one alarm, which stands until it hears the room" (
  bursts: (Burst, Burst),
  side: Side,
  first: DeadInput,
  later: [(DeadInput, Bool); 2],
) {
  var play = under_way(bursts.0, bursts.1)
  play.record_on(side, 12s + step * max(bursts.0, bursts.1), signal_of(first), speaker)
  expect play.told is [(told_at, :trouble(blamed, :input(_), _))]
    and blamed == side
    and told_at > 30s

  for (input, is_quiet) in later {
    play.record_on(side, 12s, signal_of(input), if is_quiet { Signal.room } else { speaker })
  }

  expect play.told.size == 1
  mended_at = play.now
  play.record(3s, speaker, speaker)
  play.finish()
  expect play.told is [_, (_, :mended(mended, :input(_)))] and mended == side
  for stretch in grading.grade(play.meeting, play.now) {
    if 20.5s < stretch.end <= mended_at { expect stretch.offer(side) is :failed(_) }
  }
}

type Feed = off | speaker | faintest | hum | constant(i16)

table signal_in(feed: Feed) -> Signal? {
  :off             => none
  :speaker         => speaker
  :faintest        => some(:faintest)
  :hum             => some(:hum)
  :constant(value) => some(:constant(value))
}

fn Play.has_input_alarm(self, side: Side) -> Bool {
  latest = @told.last_where(((_, notice)) => {
    notice is :trouble(which, :input(_), _) | :mended(which, :input(_)) and which == side
  })

  latest?.1 is some(:trouble(_, _, _))
}

// The other recorder does one thing after another, and may hold one value too.
test "a flat input is reported and never listed, whatever came before and whatever the other does" (
  side: Side,
  before: (Feed, Feed),
  value: i16,
  meanwhile: [Feed; 3],
  after: (Feed, Feed),
) {
  var play = Play {}
  play.record_on(side, 12s, signal_in(before.0), signal_in(before.1))
  for feed in meanwhile {
    play.change_file(side)
    play.record_on(side, 3.5s, :constant(value), signal_in(feed))
  }

  expect play.has_input_alarm(side)
  play.record_on(side, 5s, signal_in(after.0), signal_in(after.1))
  play.finish()
  for row in coverage.cover(grading.grade(play.meeting, play.now)) {
    if row.pick is :file(named, _, _) and named == side {
      expect row.end <= 12s or row.start >= 22.5s
    }
  }
}

type LoopFrames = Int where 50 <= it <= 4000
type Tenths = Int where 0 <= it <= 10
type RoomLevel = Int where -85 <= it <= -50

// It takes one turn of the loop to repeat, and perhaps one more to get to its sound.
test "any loop of up to 2 s is reported and never listed, whatever the other recorder does" (
  side: Side,
  frames: LoopFrames,
  loud_share: Tenths,
  room_level: RoomLevel?,
  other: Feed,
) {
  loud = frames * loud_share / 10
  if loud < 50 and room_level is none { return }  // That's a click, or just flat.
  var play = under_way()
  play.record_on(side, 15s, :repeat(Loop { frames, loud, room_level }), signal_in(other))
  expect play.has_input_alarm(side)
  play.finish()
  for stretch in grading.grade(play.meeting, play.now) {
    if stretch.end > 24.5s { expect stretch.offer(side) is :failed(_) }
  }
}

test "silence that's partly a loop is reported by the limit" {
  var play = under_way()
  play.record(6s, :room, speaker)
  play.record(2s, :repeat(Loop { frames: 500, loud: 0, room_level: -66 }), speaker)
  play.record(4s, :room, speaker)
  expect play.told is [(_, :trouble(:main, :input(:silence), _))]
}

type QuietLevel = Int where -90 <= it <= -48

test "a quiet room on working inputs raises no alarm and is captured, however faint it is" (
  levels: (QuietLevel?, QuietLevel?),
  is_backup_off: Bool,
) {
  var play = under_way()
  main = levels.0.map(level => Signal.white(level)) else Signal.faintest
  backup = levels.1.map(level => Signal.pink(level)) else Signal.faintest
  play.record(15s, main, if is_backup_off { none } else { backup })
  play.finish()
  expect not play.told.any(((_, notice)) => notice is :trouble(_, :input(_), _))
  expect coverage.cover(grading.grade(play.meeting, play.now))
    .all(row => row.pick is :file(_, _, _))
}

test "a reminder stays true when a silent input begins to hiss, and a pop is no repair" {
  var play = under_way()
  play.run(12s, silent, voice)
  play.run(300ms, voice, voice)
  play.run(60.7s, :hears(:rustle), voice)
  play.run(1s, :hears(:murmur), voice)
  expect play.told == [
    (30.5s, :trouble(:main, :input(:silence), 20s)),
    (90.5s, :trouble(:main, :input(:deafness), 20s)),
    (93.5s, :mended(:main, :input(:silence))),
  ]
}

test "a working input in a quiet room isn't blamed when a dead one steps up to a hum" {
  var play = under_way()
  play.record(13s, speaker, :zeros)
  play.record(20s, :room, :hum)
  expect play.told is [(_, :trouble(:backup, _, _))]
}

test "silence against a steady sound is mended by that sound, and not by hiss" {
  var play = under_way()
  play.run(12s, silent, :hears(:drone))
  play.run(12s, :hears(:hiss), :hears(:drone))
  play.run(1s, :hears(:drone), :hears(:drone))
  expect play.told.map(((at, _)) => at) == [30.5s, 44.5s]
}

test "in a quiet room, a flat input is mended once its samples move" {
  var play = under_way()
  play.run(12s, :hears(:flat), each(silent, Doing.off))
  play.run(5s, silent, silent)
  expect play.told.filter(((_, notice)) => notice is :trouble(:main, _, _) | :mended(:main, _)) == [
    (30.5s, :trouble(:main, :input(:flatness), 20s)),
    (32.5s, :mended(:main, :input(:flatness))),
  ]
}

test "a flat input that has missed some voices isn't mended by hiss" {
  var play = under_way()
  play.run(8s, :hears(:flat), silent)
  play.run(4s, :hears(:flat), voice)
  play.run(20s, :hears(:rustle), voice)
  play.run(1s, voice, voice)
  expect play.told.map(((at, _)) => at) == [30.5s, 52.5s]
}

test "a flat input isn't reported again when the other's sound comes in late" {
  var play = under_way()
  play.run(12s, :hears(:flat), :held(:voice))
  play.run(each(0s, 5s), voice, :held(:voice))
  play.run(1s, voice, voice)
  expect play.told.count(((_, notice)) => notice is :trouble(:main, _, _)) == 1
  expect play.told.count(((_, notice)) => notice is :mended(:main, _)) == 1
}

test "each outage in one backlog gets its own alarm" {
  var play = under_way()
  for sound in [Sound.silent, Sound.rustle] {
    play.run(12s, :hears(sound), :held(:voice))
    play.run(1s, voice, :held(:voice))
  }

  play.told.clear()
  play.run(step, voice, voice)
  expect play.told.map(((_, notice)) => notice) == [
    :mended(:backup, :stall),
    :trouble(:main, :input(:silence), 20s),
    :mended(:main, :input(:silence)),
    :trouble(:main, :input(:deafness), 33s),
    :mended(:main, :input(:deafness)),
  ]
}

test "a silence that comes to light during a later alarm is told, and doesn't call that off" {
  var play = under_way()
  play.run(12s, silent, :held(:voice))
  play.run(1s, voice, :held(:voice))
  play.run(12s, :hears(:looping), :held(:voice))
  play.told.clear()
  play.run(1s, :hears(:looping), voice)
  expect play.told.map(((_, notice)) => notice)
    == [:mended(:backup, :stall), :trouble(:main, :input(:silence), 20s)]
}

test "a quiet room raises no alarm, and a long hush gets one mention" (bursts: (Burst, Burst)) {
  var play = under_way(bursts.0, bursts.1)
  play.run(3m, silent, silent)
  play.run(10s, voice, voice)
  expect play.told is [(_, :hush(_))]
}

test "each hush gets its own note, but not from voices that are only written late" {
  hum = Doing.hears(:drone)
  var play = under_way()
  play.run(1s, hum, :held(:voice))
  play.run(70s, hum, :held(:drone))
  play.run(9s, hum, hum)
  play.run(500ms, voice, hum)
  play.run(61s, hum, hum)
  expect play.told.filter(((_, notice)) => notice is :hush(_))
    == [(80.5s, :hush(20s)), (160.6s, :hush(100.5s))]
}

test "a stall is reported by the recorder's own habits, and again each minute" {
  var play = under_way(5, 50)
  play.run(70s, :off, :off)
  expect play.alarms() == [
    (23.6s, :trouble(:main, :stall, 20s)),
    (32.6s, :trouble(:backup, :stall, 20s)),
    (83.6s, :trouble(:main, :stall, 20s)),
  ]
}

test "a recorder that never starts is reported" {
  var play = Play {}
  play.run(30s, voice, :off)
  expect play.alarms() == [(20.1s, :trouble(:backup, :stall, 0s))]
}

test "after a stall, the clerk hears whether any sound was lost" {
  is_lost = each(true, false)
  var play = under_way()
  play.run(10s, if is_lost { :off } else { :held(:voice) }, voice)
  play.run(10s, voice, voice)
  var expected: List<Notice> = [:trouble(:main, :stall, 20s), :mended(:main, :stall)]
  if is_lost { expected.push(:lost(:main, 10s, 30s)) }
  expect play.told.map(((_, notice)) => notice) == expected
}

test "silence is still reported if the other recorder's sound is held up" {
  var play = under_way()
  play.run(12s, silent, :held(:voice))
  play.run(12s, voice, :held(:voice))
  play.run(1s, voice, voice)
  expect play.alarms().has((44.1s, :trouble(:main, :input(:silence), 20s)))
}

test "while the other recorder is down, a repair is confirmed and a loop is found" {
  var play = under_way()
  play.run(12s, silent, voice)
  play.run(5s, silent, :off)
  play.run(1s, voice, :off)
  expect play.told.last() == (37.5s, :mended(:main, :input(:silence)))
  play.run(11s, :hears(:looping), :off)
  expect play.told.last() == (48.5s, :trouble(:main, :input(:repetition), 38s))
}

test "an overwritten file is an alarm, and one that's moved away is only noted" {
  var play = under_way()
  play.lose_file(:main, 0, :left)
  play.lose_file(:backup, 0, :overwritten)
  expect play.told == [(20s, :left(:main, "m0.raw")), (20s, :overwritten(:backup, "b0.raw"))]
  expect play.alarms().size == 1
}

test "the watcher's own absence isn't taken for a stall" {
  var play = under_way()
  expect play.meeting.tick(10m) == [:away(20s)]
}

test "the time that it takes to read a backlog isn't taken for a stall" {
  var play = under_way()
  for _ in 0..30 {
    play.meeting.restart_stall_timer(:main)
    play.run(1s, :off, voice)
  }

  expect play.told == []
}

test "sound that has no place in the meeting doesn't call off an alarm" {
  var play = under_way()
  play.run(12s, silent, voice)
  play.machines[0].buffer.push(:voice)
  play.flush(:main)
  play.run(5s, silent, voice)
  expect play.told == [(30.5s, :trouble(:main, :input(:silence), 20s))]
}
