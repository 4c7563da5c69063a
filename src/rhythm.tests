fn Rhythm.after(edit self, edit now: Duration, pauses: [Duration], times: Int = 1) {
  for _ in 0..times {
    for pause in pauses {
      now += pause
      @learn(pause, now)
    }
  }
}

test "until it knows better, it waits for the whole limit" {
  expect Rhythm {}.patience(Limits {}) == 20s
}

test "it learns the long pause between bursts, and not the short ones within them" {
  var rhythm = Rhythm {}, now = 0s
  rhythm.after(edit now, [200ms, 200ms, 6s])
  for _ in 0..300 {
    expect rhythm.patience(Limits {}) == 14.5s
    rhythm.after(edit now, [200ms, 200ms, 6s])
  }
}

test "one hiccup isn't learned, two are, and they're forgotten later" {
  var rhythm = Rhythm {}, now = 0s
  rhythm.after(edit now, [250ms], times: 400)
  rhythm.after(edit now, [5s])
  expect rhythm.patience(Limits {}) == 3s
  rhythm.after(edit now, [250ms, 5s])
  expect rhythm.patience(Limits {}) == 12.5s
  rhythm.after(edit now, [250ms], times: 1300)
  expect rhythm.patience(Limits {}) == 3s
}

test "slow habits don't lift the limit" {
  var rhythm = Rhythm {}, now = 0s
  rhythm.after(edit now, [15s], times: 5)
  expect rhythm.patience(Limits {}) == 20s
}
