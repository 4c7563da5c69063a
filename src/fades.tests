import ./meeting_helpers { Doing, Play }
import ./signals { mono }

const voice = Doing.hears(:voice)

// Returns when each part that fades in begins, and how long its fade is.
fn Play.fades(
  edit self,
  length: Duration,
  closed: [(Duration, Duration)] = [],
  changed: Duration? = none,
) -> List<(Duration, Duration)> {
  @finish()
  plan = @plan(closed, length, changed)
  plan.lines.filter_map(line => (line.part.start, mono.duration(2 * (try line.fade).samples)))
}

// Main is the better at first, and records up to 30 s. Backup does this from 10 s to 28 s.
fn handover(backup: Doing) -> Play {
  var play = Play {}
  play.run(5s, voice, :off)
  play.run(5s, voice, voice)
  play.run(18s, voice, backup)
  play.run(2s, voice, voice)
  play.run(10s, :off, voice)
  play
}

test "a change of recorder has the whole fade, and none by default" {
  var play = handover(voice)
  length = each(500us, 250ms, 1s, 5s)
  expect play.fades(length) == [(30s, length)]
  expect play.fades(each(0s, 499us)) == []
}

test "a fade stops at lost time, and at an input that was dead" {
  var play = handover(each(Doing.off, :hears(:flat), :hears(:silent), :hears(:looping)))
  expect play.fades(5s) == [(30s, 2s)]
  expect play.fades(1s) == [(30s, 1s)]
}

test "a fade goes on through sound that's only the worse" {
  var play = Play {}
  play.run(5s, voice, :off)
  play.run(21s, voice, voice)
  play.run(2s, voice, :hears(:silent))
  play.run(2s, voice, voice)
  play.run(10s, :off, voice)
  expect play.fades(5s) == [(30s, 5s)]
}

test "a fade stops at sound that has changed since the watch" {
  var play = handover(voice)
  expect play.fades(5s, changed: 22s) == [(30s, 2.9s)]
  expect play.fades(5s, changed: 24.9s) == []
}

test "a fade stops at an omitted stretch, and a change at a cut has none" {
  var play = handover(voice)
  expect play.fades(5s, [(20s, 27s)]) == [(30s, 2.5s)]
  expect play.fades(5s, [(20s, each(29.5s, 32s))]) == []
  expect play.fades(5s, [(10s, 20s), (30.6s, 35s)]) == [(30s, 5s)]
}

// Backup loses 22 s to 28 s.
test "a fade has nothing of a write that's left out with an omitted stretch" {
  var play = Play {}
  play.run(5s, voice, :off)
  play.run(17s, voice, voice)
  play.run(6s, voice, :off)
  play.run(2s, voice, voice)
  play.run(10s, :off, voice)
  expect play.fades(5s, [(10s, 15s)]) == [(30s, 2s)]
  expect play.fades(5s, [(20s, 23s)]) == [(30s, 1.5s)]
}

// Backup's write at 42 s has 20 s to 22 s, and 40 s to 42 s.
test "a fade has only the slack of a write that may be from before lost time" {
  var play = Play {}
  play.machines[1].burst = 4s
  play.run(4s, voice, :off)
  play.run(18s, voice, voice)
  play.run(18s, voice, :off)
  play.run(3s, voice, voice)
  play.run(11s, :off, voice)
  expect play.fades(5s) == [(43s, 1.5s)]
  expect play.fades(5s, [(18s, 30s)]) == [(43s, 1s)]
}

test "a part may fade in, and then out again" {
  var play = Play {}
  play.run(5s, voice, :off)
  play.run(5s, voice, voice)
  play.run(1s, :off, voice)
  play.change_file(:main)
  play.run(2s, voice, voice)
  play.run(10s, voice, :off)
  expect play.fades(5s) == [(10s, 5s), (13s, 2s)]
}
