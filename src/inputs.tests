import ./spans { Heard }

type Change = began(since: Duration) | ended

// Each step is a length of time, what the main recorder heard, and what the backup heard.
fn changes(fault: Fault, steps: [(Duration, Sound?, Sound?)]) -> List<Change> {
  var check = Check.new(:main, fault, 10s), all = List<Change>(), start = 0s
  for (length, own, other) in steps {
    main = own.map(sound => Heard { file: 0, sound })
    backup = other.map(sound => Heard { file: 0, sound })
    was_over = check.evidence.amount > 10s
    found = check.follow([Span { start, end: start + length, main, backup }])
    for proven in found { all.push(:began(proven.since)) }
    if was_over and check.evidence.amount <= 10s { all.push(:ended) }
    start += length
  }

  all
}

test "silence is reported once it passes the limit, and not at it" {
  loud = each(Sound.voice, Sound.noise, Sound.drone)
  expect changes(:silence, [(5s, :voice, loud), (10s, :silent, loud), (1s, :voice, loud)]) == []
  expect changes(:silence, [(5s, :voice, loud), (10.1s, :silent, loud), (1s, :murmur, loud)])
    == [:began(5s), :ended]
}

test "a quiet room is no fault, and nor is one cough in it" {
  quiet = each(Sound.silent, Sound.murmur, Sound.hiss)
  steps: List<(Duration, Sound?, Sound?)> = [
    (1h, quiet, :silent),
    (1s, quiet, :voice),
    (1h, quiet, each(:murmur, :looping, none)),
  ]
  expect changes(each(Fault.all), steps) == []
}

test "short pauses in speech count toward the limit, and long ones don't reset it" {
  talk: (Duration, Sound?, Sound?) = (4.5s, :silent, :voice)
  expect changes(:silence, [talk, (2s, :silent, :silent), talk]) == [:began(0s)]
  expect changes(:silence, [talk, (1h, :silent, :silent), talk]) == []
  expect changes(:silence, [talk, (1h, :silent, :silent), talk, (1m, none, :voice), talk])
    == [:began(0s)]
}

test "a steady hum is a fault only while the other recorder hears voices" {
  steady = each(Sound.drone, Sound.hiss)
  expect changes(:hum, [(1h, steady, :drone), (1h, steady, :noise)]) == []
  expect changes(:hum, [(11s, steady, :voice), (1s, :voice, :voice)]) == [:began(0s), :ended]
}

test "any mixture of silence and steady noise is deafness, while the other hears voices" {
  dull = [Sound.silent, Sound.hiss, Sound.rustle, Sound.drone, Sound.noise]
  (first, second) = (each(dull), each(dull))
  expect changes(:deafness, [(6s, first, :voice), (5s, second, :voice), (1s, :murmur, :voice)])
    == [:began(0s), :ended]
  expect changes(:deafness, [(6s, first, :voice), (4s, second, :voice)]) == []
  expect changes(:deafness, [(1h, first, second), (1h, first, :murmur)]) == []
}

test "a loop is a fault whatever the other recorder hears" {
  other: Sound? = each(:voice, :silent, :looping, none)
  expect changes(:repetition, [(6s, :looping, other), (1s, :silent, other), (6s, :looping, other)])
    == [:began(0s)]
}

test "a hum that's been reported isn't held against the recorder that works" {
  hum = each(Sound.drone, Sound.noise)
  expect changes(:silence, [(11s, :voice, hum), (1h, :silent, hum)]) == []
  expect changes(:silence, [(11s, :voice, hum), (11s, :silent, :voice)]) == [:began(11s)]
}

test "the other's noise counts until it has been deaf past the limit, and again once it hears" {
  hum = each(Sound.drone, Sound.noise)
  expect changes(:silence, [(10s, :voice, hum), (11s, :silent, hum)]) == [:began(10s)]
  expect changes(:silence, [(11s, :voice, hum), (399ms, :voice, :murmur), (1h, :silent, hum)]) == []
  expect changes(:silence, [(11s, :voice, hum), (400ms, :voice, :murmur), (11s, :silent, hum)])
    == [:began(11.4s)]
}
