import zone { Zone }

test "the index gives each part's position by the samples before it" {
  lines = [
    Line {
      part: Part { start: 0s, end: 1h, content: :sound(:main, 0, :good, false) },
      samples: 3601 * 8000,
      name: "m0.raw",
    },
    Line { part: Part { start: 1h, end: 1h + 7s, content: :gap(:gone, :flat) }, samples: 56_000 },
    Line { part: Part { start: 1h + 7s, end: 1h + 9s, content: :omitted }, samples: 0 },
    Line { part: Part { start: 1h + 9s, end: 1h + 10s, content: :withheld }, samples: 0 },
    Line {
      part: Part { start: 1h + 10s, end: 2h, content: :sound(:backup, 3, :dropout, true) },
      samples: 3590 * 8000,
      name: "b3.raw",
    },
  ]

  index = make(lines, 8000, 2h, WallClock { began: Moment.epoch() + 19h, zone: Zone.new_utc() })
  expect not index.is_whole
  expect index.text == """
    Meeting of 1970-01-01, from 19:00:00 to 21:00:00

    Position    From         To           Recorder  File          Remarks
    0:00:00.00  19:00:00.00  20:00:00.00  main      m0.raw
    1:00:01.00  20:00:00.00  20:00:07.00  neither   NOT CAPTURED  main: file missing, unreadable or changed; backup: input flat
    1:00:08.00  20:00:07.00  20:00:09.00  neither   OMITTED
    1:00:08.00  20:00:09.00  20:00:10.00  neither   OMITTED       written after lost time, and may be from an omitted stretch
    1:00:08.00  20:00:10.00  21:00:00.00  backup    b3.raw        the input may have dropped out; no clear voices on either

    The recording lasts 1:59:58.00. Time not captured: 0:00:07.00. Time omitted: 0:00:03.00.

    """
}

test "a fade's remark comes last, and has its length" {
  (samples, seconds) = each((8000, "1.00"), (2000, "0.25"), (16_001, "2.00"), (1, "0.01"))
  line = Line {
    part: Part { start: 0s, end: 1h, content: :sound(:backup, 0, :good, true) },
    samples: 3600 * 8000,
    name: "b0.raw",
    fade: Fade { samples, since: 0s },
  }

  index = make([line], 8000, 1h, WallClock { began: Moment.epoch(), zone: Zone.new_utc() })
  expect index.text.contains("b0.raw  no clear voices on either; faded in over {seconds} s\n")
}
