fn line(notice: Notice) -> Text {
  notice.line(WallClock { began: Moment.epoch() + 19h, zone: Zone.new_utc() }, 90s)
}

test "a line has the time, how much it matters, and what to do" {
  expect line(:trouble(:backup, :input(:silence), 1m))
    == "19:01:30  ALARM  backup has been silent since 19:01:00, while main hears sound. "
      + "Check its microphone."
  expect line(:mended(:main, :stall)) == "19:01:30  ok     main is writing again."
  expect line(:away(5s))
    == "19:01:30  note   The watcher wasn't running from 19:00:05 on 1970-01-01 until now."
  expect line(:lost(:main, 2.54s, 80s))
    == "19:01:30  ALARM  main lost 2.5 s of sound before 19:01:20."
}

test "a file's name can't forge a line" {
  expect line(:new_file(:main, "a\nb")) == "19:01:30  note   main is writing a\u{fffd}b."
}
