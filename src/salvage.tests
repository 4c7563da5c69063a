import ./fingerprint { Remains }
import ./marks { Mark }
import ./meeting_helpers { Doing, Play }
import ./parts
import ./recordings { Recording }
import ./signals { mono }
import ./track { FileId }

const voice = Doing.hears(:voice)

// Main has three files of 15 s, and backup has one. This is what backup does during main's second.
fn meeting_with(backup: Doing) -> Play {
  var play = Play {}
  for doing in [voice, backup, voice] {
    play.run(15s, voice, doing)
    play.change_file(:main)
  }

  play.finish()
  play
}

// Each of these files still has this much of its start.
fn having(files: [(FileId, Duration)], whole: Duration) -> Recordings {
  Recordings {
    folder: "a",
    found: Map.of(files, ((id, length)) => {
      marks: List<Mark> = [Mark { from: 0, to: mono.bytes_in(length), checksum: 0 }]
      (id, Recording { name: "x", remains: Remains { marks, is_whole: length == whole } })
    }),
  }
}

// Returns who is used until each time, in seconds, if main's second file has this much left.
fn Play.sources(self, second: Duration) -> List<(Text, Int)> {
  var on_main: List<(FileId, Duration)> = [(0, 15s), (2, 15s)], used = List<(Text, Int)>()
  if second > 0s { on_main.push((1, second)) }
  left = choices(@meeting, @now, [having(on_main, 15s), having([(0, 45s)], 45s)])
  for part in parts.divide(left, []) {
    name = if part.content is :sound(side, _, _, _) { side.name } else { "neither" }
    if used.last()?.0 == name { _ = used.pop() }
    used.push((name, part.end.seconds()))
  }

  used
}

test "the other recorder fills just the time that's gone" {
  play = meeting_with(voice)
  expect play.sources(15s) == [("main", 45)]
  expect play.sources(8s) == [("main", 23), ("backup", 30), ("main", 45)]
  expect play.sources(0s) == [("main", 15), ("backup", 30), ("main", 45)]
}

test "a dead input fills nothing" {
  play = meeting_with(:hears(each(:flat, :silent, :drone, :rustle, :looping)))
  expect play.sources(8s) == [("main", 23), ("neither", 30), ("main", 45)]
}

test "a file that's back counts as before" {
  var play = meeting_with(each(voice, :off))
  play.lose_file(:main, 1, each(:left, :overwritten))
  expect play.sources(15s) == [("main", 45)]
}

test "a file that's back in part is used for that part" {
  var play = meeting_with(:off)
  play.lose_file(:main, 1, each(:left, :overwritten))
  expect play.sources(8s) == [("main", 23), ("neither", 30), ("main", 45)]
}
