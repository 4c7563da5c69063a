import ./spans { Heard }

// Each step is a length of time, what the main recorder heard, and what the backup heard.
fn changes(fault: Fault, steps: [(Duration, Sound?, Sound?)]) -> List<Change> {
  var check = Check.new(:main, fault, 10s), all = List<Change>(), start = 0s
  for (length, own, other) in steps {
    main = own.map(sound => Heard { file: 0, sound })
    backup = other.map(sound => Heard { file: 0, sound })
    all.append(check.follow([Span { start, end: start + length, main, backup }]))
    start += length
  }

  all
}

test "silence is reported once it passes the limit, and not at it" {
  loud = each(Sound.voice, Sound.noise, Sound.drone)
  expect changes(:silence, [(5s, :voice, loud), (10s, :silent, loud), (1s, :voice, loud)]) == []
  expect changes(:silence, [(5s, :voice, loud), (10.1s, :silent, loud), (1s, :murmur, loud)])
    == [:began(5s), :ended]
}

test "a quiet room is no fault, and nor is one cough in it" {
  quiet = each(Sound.silent, Sound.murmur, Sound.hiss)
  steps: List<(Duration, Sound?, Sound?)> = [
    (1h, quiet, :silent),
    (1s, quiet, :voice),
    (1h, quiet, each(:murmur, :looping, none)),
  ]
  expect changes(each(Fault.all), steps) == []
}

test "short pauses in speech count toward the limit, and long ones don't reset it" {
  talk: (Duration, Sound?, Sound?) = (4.5s, :silent, :voice)
  expect changes(:silence, [talk, (2s, :silent, :silent), talk]) == [:began(0s)]
  expect changes(:silence, [talk, (1h, :silent, :silent), talk]) == []
  expect changes(:silence, [talk, (1h, :silent, :silent), talk, (1m, none, :voice), talk])
    == [:began(0s)]
}

test "a steady hum is a fault only while the other recorder hears voices" {
  steady = each(Sound.drone, Sound.hiss)
  expect changes(:hum, [(1h, steady, :drone), (1h, steady, :noise)]) == []
  expect changes(:hum, [(11s, steady, :voice), (1s, :voice, :voice)]) == [:began(0s), :ended]
}

test "a loop is a fault whatever the other recorder hears" {
  other: Sound? = each(:voice, :silent, :looping, none)
  expect changes(:repetition, [(6s, :looping, other), (1s, :silent, other), (6s, :looping, other)])
    == [:began(0s)]
}

test "a hum that's been reported isn't held against the recorder that works" {
  expect changes(:silence, [(11s, :voice, :drone), (1h, :silent, :drone)]) == []
  expect changes(:silence, [(11s, :voice, :drone), (11s, :silent, :voice)]) == [:began(11s)]
}
