fn Rhythm.after(edit self, edit now: Duration, pauses: [Duration], times: Int = 1) {
  for _ in 0..times {
    for pause in pauses {
      now += pause
      @learn(pause, now)
    }
  }
}

test "until it knows better, it waits for the whole limit" {
  expect Rhythm {}.patience(Limits {}) == 20s
}

test "it learns the long pause between bursts, and not the short ones within them" {
  var rhythm = Rhythm {}, now = 0s
  rhythm.after(edit now, [200ms, 200ms, 6s])
  for _ in 0..300 {
    expect rhythm.patience(Limits {}) == 14.5s
    rhythm.after(edit now, [200ms, 200ms, 6s])
  }
}

test "one hiccup isn't learned, two are, and they're forgotten later" {
  var rhythm = Rhythm {}, now = 0s
  rhythm.after(edit now, [250ms], times: 400)
  rhythm.after(edit now, [5s])
  expect rhythm.patience(Limits {}) == 3s
  rhythm.after(edit now, [250ms, 5s])
  expect rhythm.patience(Limits {}) == 12.5s
  rhythm.after(edit now, [250ms], times: 1300)
  expect rhythm.patience(Limits {}) == 3s
}

test "slow habits don't lift the limit" {
  var rhythm = Rhythm {}, now = 0s
  rhythm.after(edit now, [15s], times: 5)
  expect rhythm.patience(Limits {}) == 20s
}

// A run of pauses of one length, which counts steps of 100 ms.
data Habit { length: u8, times: u8 }

test "the usual pause is the longest that has come twice in five minutes" (habits: List<Habit>) {
  var rhythm = Rhythm {}, now = 0s, all = List<(Duration, Duration)>()
  for habit in habits {
    for _ in 0..Int(habit.times) % 64 {
      pause = 100ms * Int(habit.length)
      rhythm.after(edit now, [pause])
      all.push((pause, now))
      if now - all[0].1 < 1m { all.push((pause, now)) }
      recent = all.filter(((_, ended)) => now - ended < 5m).map(((length, _)) => length)
      expect rhythm.usual_pause() == recent.sorted().reversed().get(1)
    }
  }
}
