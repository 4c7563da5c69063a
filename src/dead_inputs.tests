// Tells dead inputs from quiet rooms and soft speakers, by running the real main.
import server/scenarios
import ./signals { Signal, speaker, talk }
import ./watch_helpers {
  Report, Room, expect_report, lines_with, report_of, rows_of, start_watch, with_folders,
}

test "each kind of dead input is reported once, even across a change of file" with scenarios {
  (signal, warning) = each(
    (Signal.zeros, "main has been flat since 09:00:05"),
    (Signal.stuck_value, "main has been flat since 09:00:05"),
    (Signal.room, "main has been silent since 09:00:05"),
    (Signal.hum, "main has had only a hum since 09:00:05"),
    (Signal.stuck_loop, "main has been repeating the same samples since 09:00:06"),
  )

  with_folders(() => {
    var room = Room.new()
    watcher = start_watch()
    room.record(5.5s, :speech, :speech)
    room.record(5s, signal, :speech)
    room.files[0] = "a/2.raw"
    room.record(6.5s, signal, :speech)
    expect lines_with("ALARM", watcher) is [alarm] and alarm.contains(warning)
    room.record(1s, :speech, :speech)
    expect lines_with("  ok  ", watcher).size == 1
    expect room.stop(watcher) == 0
    expect lines_with("  backup    1.raw", watcher).size == 1
  })
}

test "an input with only steady noise is reported once, at any level" with scenarios {
  pinks = [-61, -60, -58, -56, -52, -48, -40].map(level => Signal.pink(level))
  noise = each(pinks + [Signal.white(-60), Signal.white(-54)])
  expect_report([(10s, speaker, speaker), (55s, noise, speaker), (5s, speaker, speaker)], Report {
    alarms: [("main", 20)],
    oks: [("main", 65)],
    rows: [("backup", 70)],
  })
}

test "a recorder that's far from the speakers raises no alarm" with scenarios {
  expect_report([(60s, :talk(-46, -60), speaker)], Report { rows: [("main", 60)] })
}

test "two inputs that only write zeros are both reported, and capture nothing" with scenarios {
  with_folders(() => {
    var room = Room.new()
    watcher = start_watch("--for 40s")
    room.record(41s, :zeros, :zeros)
    expect room.report(watcher)
      == Report { alarms: [("backup", 10), ("main", 10)], rows: [("neither", 40)], exit_code: 1 }
  })
}

test "a stuck input is reported while the other has stalled, across changes of file"
    with scenarios {
  with_folders(() => {
    var room = Room.new()
    watcher = start_watch()
    room.record(10s, speaker, speaker)
    for second in 0..35 {
      room.files[0] = "a/stuck{second / 4}.raw"
      room.record(1s, :constant(13_107), none)
    }

    room.record(15s, speaker, speaker)
    expect room.report(watcher) == Report {
      alarms: [("backup", 13), ("backup", 48), ("main", 20)],
      oks: [("backup", 45), ("main", 45)],
      rows: [("backup", 10), ("neither", 45), ("main", 60)],
      exit_code: 1,
    }

    expect lines_with("main: input flat; backup: nothing recorded", watcher).size == 1
  })
}

test "a flat input is reported though the other is already known to be dead" with scenarios {
  expect_report(
    [
      (5s, speaker, speaker),
      (20s, :zeros, speaker),
      (25s, :zeros, :zeros),
      (10s, speaker, speaker),
    ],
    Report {
      alarms: [("backup", 35), ("main", 15)],
      oks: [("backup", 50), ("main", 50)],
      rows: [("backup", 25), ("neither", 50), ("main", 60)],
      exit_code: 1,
    },
  )
}

test "a quiet room whose samples hardly move is captured" with scenarios {
  expect_report(
    [(10s, speaker, speaker), (35s, :faintest, :white(-50)), (15s, speaker, speaker)],
    Report { rows: [("backup", 60)] },
  )
}

test "zeros on both within the limit are no fault" with scenarios {
  expect_report([(10s, speaker, speaker), (8s, :zeros, :zeros), (22s, speaker, speaker)], Report {
    rows: [("main", 40)],
  })
}

test "a soft speaker is taken from the recorder that heard them, with no alarm" with scenarios {
  soft = Signal.talk(-52, -66)
  expect_report([(10s, soft, soft), (35s, :white(-72), soft), (5s, soft, soft)], Report {
    rows: [("backup", 50)],
  })
}

// The backup may also have begun late, by less than the slack, which puts its sound that much
// early.
test "a pause for breath is no dropout, however the recorders' writes fall" with scenarios {
  (lag, first_sound) = each<(Duration, Signal?)>((130ms, talk), (370ms, talk), (450ms, none))
  with_folders(() => {
    var room = Room.new()
    watcher = start_watch("--for 3m")
    room.stagger(lag, first_sound)
    room.record(181s, talk, talk)
    expect report_of(watcher).alarms == [] and rows_of(watcher) == ["0-180 main 1.raw"]
  })
}

test "a dropout of three seconds is taken from the other recorder, with no alarm" with scenarios {
  expect_report([(20s, talk, talk), (3s, :white(-72), talk), (10s, talk, talk)], Report {
    rows: [("backup", 33)],
  })
}

const soft_talk = Signal.phrases(-52, 0)

test "soft speech is listed over an input that has only noise or a hum" with scenarios {
  dull = each(Signal.pink(-56), Signal.white(-56), Signal.wandering(-56), Signal.mains(-40))
  has_outage = each(false, true)
  with_folders(() => {
    var room = Room.new()
    watcher = start_watch("--for 50s")
    room.record(10s, soft_talk, soft_talk)
    room.record(10s, dull, soft_talk)
    room.record(10s, dull, if has_outage { none } else { soft_talk })
    room.record(15s, dull, soft_talk)
    room.record(6s, soft_talk, soft_talk)
    expect watcher.wait_for_exit(1s) == 0
    expect lines_with(if has_outage { "ALARM  main" } else { "ALARM" }, watcher) == []
    expect rows_of(watcher)
      == if has_outage {
        ["0-20 backup 1.raw", "20-30 main 1.raw", "30-50 backup 1.raw"]
      } else {
        ["0-50 backup 1.raw"]
      }
  })
}

test "a hum on both recorders gets one note and a remark, even if one has stalled" with scenarios {
  hum = Signal.mains(-30)
  backup: Signal? = each(hum, none)
  with_folders(() => {
    var room = Room.new()
    watcher = start_watch("--for 100s")
    room.record(10s, talk, talk)
    room.record(80s, hum, backup)
    room.record(11s, talk, talk)
    expect watcher.wait_for_exit(1s) == 0
    expect lines_with("No clear voices since 09:00:10", watcher) is [note]
      and note.starts_with("09:01:10  note")
    expect report_of(watcher).alarms
      == if backup is none { [("backup", 13), ("backup", 73), ("backup", 93)] } else { [] }
    expect rows_of(watcher)
      == ["0-10 main 1.raw", "10-90 main 1.raw: no clear voices on either", "90-100 main 1.raw"]
  })
}
