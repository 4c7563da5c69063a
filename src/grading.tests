import ./coverage { Pick }
import ./meeting_helpers { Doing, Play, step }
import ./signals { Signal, mono, samples }
import ./sound { Sound }

const voice = Doing.hears(:voice)
const silent = Doing.hears(:silent)
const from_main = Pick.file(:main, 0, :good)
const from_backup = Pick.file(:backup, 0, :good)

// Returns when each row ends, and what it picks.
fn Play.picks(edit self) -> List<(Duration, Pick)> {
  @finish()
  coverage.cover(grade(@meeting, @now)).map(row => (row.end, row.pick))
}

fn Play.hushes(self) -> List<(Duration, Duration)> {
  rows = coverage.cover(grade(@meeting, @now))
  rows.filter(row => row.is_hushed).map(row => (row.start, row.end))
}

// The recorders write at every step, so that the times come out round.
fn play_of(scenes: [(Duration, Doing, Doing)]) -> Play {
  var play = Play {}
  for edit machine in play.machines { machine.burst = step }
  for (length, main, backup) in scenes { play.run(length, main, backup) }
  play
}

test "a dead input is passed over from the moment that it died" {
  bad = each(Doing.hears(:silent), Doing.hears(:drone), Doing.hears(:looping))
  var play = play_of([(5s, voice, :off), (5s, voice, voice), (each(2s, 30s), bad, voice)])
  expect play.picks() == [(10s, from_main), (play.now, from_backup)]
}

test "a dead input captures nothing, even while it's the only recorder" {
  var play = play_of([(20s, silent, voice), (5s, silent, :off), (5s, silent, voice)])
  expect play.picks()
    == [(20s, from_backup), (25s, :neither(:silent, :nothing)), (30s, from_backup)]
}

test "noise that wanders in and out of silence is one dead stretch" {
  wander = [(3s, silent, voice), (3s, Doing.hears(:rustle), voice), (6s, silent, voice)]
  var play = play_of(wander + [(2s, Doing.hears(:noise), Doing.off), (2s, silent, Doing.off)])
  expect play.picks() == [(12s, from_backup), (16s, :neither(:hum, :nothing))]
}

test "a deaf input stays dead through a pop, and counts again from the first that it hears" {
  hum = Doing.hears(:drone)
  var play = play_of([(12s, silent, voice), (200ms, voice, silent), (20s, hum, silent)])
  play.run(2.8s, hum, :off)
  for doing in [voice, hum, voice] { play.run(300ms, doing, :off) }
  expect play.picks() == [
    (12s, from_backup),
    (32.2s, :file(:backup, 0, :unconfirmed)),
    (35s, :neither(:hum, :nothing)),
    (35.9s, from_main),
  ]
}

test "a recorder that swings less than the other for a while is as good" {
  var play = play_of([(5s, voice, voice), (5s, :hears(:noise), voice), (5s, voice, voice)])
  expect play.picks() == [(15s, from_main)]
}

test "a moment's silence before a flat input isn't pointed out as a long one" {
  var play = play_of([(5s, voice, :off), (300ms, silent, :off), (20s, :hears(:flat), :off)])
  expect play.picks() == [(5.3s, from_main), (25.3s, :neither(:flat, :nothing))]
}

test "a step from one held value to another isn't listed as a moment of sound" {
  var play = Play {}
  for value in [1, 0] { play.record(12s, :constant(i16(value)), none) }
  expect play.picks() == [(24s, :neither(:flat, :nothing))]
}

test "beside a flat input, a long hush is captured and pointed out" {
  var play = play_of([(2m, :hears(:flat), :hears(:hiss))])
  expect play.picks() == [(2m, from_backup)] and play.hushes() == [(0s, 2m)]
}

test "a gap doesn't end a hush, and a breath beside a long gap isn't one" {
  hum = (40s, Doing.hears(:drone), Doing.off)
  breath = (500ms, silent, silent)
  var long = play_of([hum, (5s, :off, :off), hum])
  expect long.picks().size == 3 and long.hushes() == [(0s, 40s), (45s, 85s)]
  var short = play_of([(5s, voice, voice), breath, (70s, :off, :off), breath, (5s, voice, voice)])
  expect short.picks().size == 3 and short.hushes() == []
}

test "soft sound only decides a silence that's over the limit, even if time is lost in it" {
  soft = Doing.hears(:murmur)
  var short = play_of([(5s, voice, :off), (10s, silent, soft), (5s, voice, voice)])
  expect short.picks() == [(20s, from_main)]
  var long = play_of([(5s, voice, :off), (6s, silent, soft), (1s, :off, soft), (6s, silent, soft)])
  expect long.picks() == [(5s, from_main), (18s, from_backup)]
}

test "recorders that fall quiet a moment apart are as good as each other" {
  apart = (300ms, silent, voice)
  var play = play_of([(5s, voice, voice), apart, (30s, silent, silent), (5s, voice, voice)])
  expect play.picks() == [(40.3s, from_main)]
}

test "a quiet room is captured, and a long hush is pointed out" {
  var play = play_of([(30s, silent, silent), (5s, voice, voice), (2m, silent, silent)])
  expect play.picks() == [(35s, from_main), (155s, from_main)]
  expect play.hushes() == [(35s, 155s)]
}

test "silence with nothing to compare it with is pointed out" {
  other = each(Doing.off, Doing.hears(:drone))
  var play = play_of([(15s, silent, other), (15s, voice, other)])
  expect play.picks() == [(15s, :file(:main, 0, :unconfirmed)), (30s, from_main)]
}

test "a file that's overwritten is no use, and one that has been moved is a last resort" {
  var play = play_of([(5s, voice, :off), (5s, voice, voice)])
  play.lose_file(:main, 0, :left)
  expect play.picks() == [(5s, :file(:main, 0, :moved)), (10s, from_backup)]
  play.lose_file(:main, 0, :overwritten)
  expect play.picks() == [(5s, :neither(:overwritten, :nothing)), (10s, from_backup)]
}

test "a long write after lost time isn't trusted if the other recorder was working" {
  var play = play_of([(10s, voice, voice), (5s, :held(:voice), voice), (10s, :off, voice)])
  play.run(5s, voice, voice)
  play.run(5s, voice, :off)
  stretches = grade(play.meeting, play.now)
  expect stretches.first_where(stretch => stretch.start == 22s)?.main == :captured(0, :unsure)
  expect play.picks() == [(30s, from_backup), (35s, from_main)]
}

// Each scene lasts a multiple of 5 s, which is long enough for a loss to be placed.
test "just the times when both recorders were off are named" (scenes: List<(Bool, Bool)>) {
  var play = play_of(scenes.map(((is_main_on, is_backup_on)) => {
    (5s, if is_main_on { voice } else { Doing.off }, if is_backup_on { voice } else { Doing.off })
  }))

  picks = play.picks()
  for index, (is_main_on, is_backup_on) in scenes {
    for moment in [5s * index, 5s * index + 4.999s] {
      match picks.first_where(((end, _)) => end > moment)?.1 else panic("the list has a hole") {
        :neither(_, _) => { expect not is_main_on and not is_backup_on }
        :file(side, _, _) => {
          expect if side is :main { is_main_on } else { is_backup_on }
        }
      }
    }
  }
}

// The other recorder has each of its sounds for a second, which is too short for it to fail. Its
// file may have been moved, which usually makes it the last resort.
test "through a long silence, all that the other heard is listed from it, with no hop back" (
  side: Side,
  others: [Sound; 10],
  is_moved: Bool,
) {
  var scenes: List<(Duration, Doing, Doing)> = [(5s, voice, voice), (1s, silent, silent)]
  for sound in others { scenes.push((1s, silent, :hears(sound))) }
  scenes.extend([(1s, silent, silent), (5s, voice, voice)])
  var play = play_of(scenes.map(((length, own, other)) => {
    if side is :main { (length, own, other) } else { (length, other, own) }
  }))

  if is_moved { play.lose_file(side.other(), 0, :left) }
  picks = play.picks()
  first =
    others.find_where(sound => sound is not :flat | :silent | :looping | :silent_loop) else return
  last = others.find_last_where(sound => sound is not :flat | :silent | :looping | :silent_loop)
    else return
  for index in first..=last {
    if others[index] is :looping | :silent_loop { continue }
    pick = picks.first_where(((end, _)) => end > 6.5s + 1s * index)?.1
    expect pick is some(:file(named, _, _)) and named == side.other()
  }
}

// A recorder writes twice a second, and `lag` milliseconds after the half second. If it `is_late`
// it began that long after the meeting, and its sound is placed early by as much.
data Timing { lag: Lag, is_late: Bool }
type Lag = Int where 0 <= it < 500

// Both recorders hear a minute of the same talk, except that main has `dead` from `start` to `end`.
fn picks_of_talk(
  script: u8,
  timings: [Timing; 2],
  dead: Signal = :zeros,
  start: Duration = 0s,
  end: Duration = 0s,
) -> List<(Duration, Pick)> {
  talk = Signal.phrases(-26, script)
  var play = Play {}
  for number in 0..=122 {
    for index, timing in timings {
      to = 500ms * number + 1ms * timing.lag
      if to == 0s or (number == 0 and timing.is_late) { continue }
      (from, cut, mended) = (max(to - 500ms, 0s), min(start, to), min(end, to))
      frames = samples(talk, from, cut, seed: index)
        + samples(if index == 0 { dead } else { talk }, max(from, cut), mended, seed: index)
        + samples(talk, max(from, mended), to, seed: index)
      play.write(Side.all[index], frames, to)
    }
  }

  play.now = 1m
  play.picks()
}

test "two recorders that hear the same talk make one row, however their writes fall" (
  script: u8,
  timings: [Timing; 2],
) {
  expect picks_of_talk(script, timings) == [(1m, from_main)]
}

type Start = Int where 2000 <= it <= 50_000
type Missed = Int where 1000 <= it <= 3000

test "a dropout that misses a second of speech is passed over, wherever it falls" (
  script: u8,
  timings: [Timing; 2],
  start: Start,
  missed: Missed,
  is_flat: Bool,
) {
  var end = 1ms * start, spoken = 0
  while spoken < missed {
    if signals.frames_from_pause(script, end * mono.rate / 1s) > 0 { spoken += 1 }
    end += 1ms
  }

  dead = if is_flat { Signal.zeros } else { Signal.white(-72) }
  expect picks_of_talk(script, timings, dead, 1ms * start, end) == [(1m, from_backup)]
}

test "a pause is no dropout beside a recorder that has a hum under all it hears" {
  floor = Doing.hears(each(Sound.drone, Sound.noise))
  var play = play_of([(5s, voice, voice), (2s, silent, floor), (5s, voice, voice)])
  expect play.picks() == [(12s, from_main)]
}

test "a held note counts as speech that a dropout missed" {
  held = Doing.hears(each(Sound.drone, Sound.noise))
  talk = [(2s, voice, voice), (500ms, silent, silent), (2s, voice, voice)]
  var play = play_of(talk + [(1s, silent, held)] + talk)
  expect play.picks() == [(10s, from_backup)]
}

type Dull = Sound where it is :silent | :hiss | :rustle | :drone | :noise
type Pause = Int where 1 <= it <= 150

// The other recorder has a soft phrase after each of its pauses, in which it may hear anything dull
// or be off. Only its being found dead may take the list away from it.
test "beside an input whose level doesn't move, all soft speech is listed, with no hop back" (
  side: Side,
  phrases: [(Dull, Dull?, Pause); 4],
) {
  var scenes: List<(Duration, Doing, Doing)> = [(5s, voice, voice)]
  for (own, other, pause) in phrases {
    scenes.push(
      (
        step * pause + if other is none { 1s } else { 0s },
        :hears(own),
        other.map(sound => Doing.hears(sound)) else :off,
      )
    )
    scenes.push((3s, :hears(own), :hears(:murmur)))
  }

  var play = play_of(scenes.map(((length, own, other)) => {
    if side is :main { (length, own, other) } else { (length, other, own) }
  }))

  picks = play.picks()
  for stretch in grade(play.meeting, play.now).filter(stretch => stretch.start >= 5s) {
    pick = picks.first_where(((end, _)) => end > stretch.start)?.1
    if stretch.offer(side.other()) is :captured(_, _) {
      expect pick == :file(side.other(), 0, :good)
    } else {
      expect pick is some(:file(_, _, _)) or stretch.offer(side) == :failed(:silent)
    }
  }
}
