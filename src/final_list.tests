import zone { Zone }
import ./plays { Doing, Play }

const voice = Doing.hears(:voice)

fn Play.final_list(edit self) -> FinalList {
  @finish()
  make(@meeting, @now, WallClock { began: Moment.epoch() + 19h, zone: Zone.new_utc() })
}

test "the list gives the place in each file, and the reason for each gap" {
  var play = Play {}
  play.run(10s, voice, :off)
  play.change_file(:main)
  play.run(10s, voice, voice)
  play.run(20s, :hears(:silent), voice)
  play.run(5s, :hears(:silent), :off)
  play.run(5s, voice, :off)
  play.lose_file(:backup, 0, :left)
  list = play.final_list()
  expect list.has_gaps
  expect list.text == """
    Meeting of 1970-01-01, from 19:00:00 to 19:00:50

    From         To           Length      Recorder  File          Starting at  Bytes          Remarks
    19:00:00.00  19:00:10.00  0:00:10.00  main      m0.raw        0:00:00.00   0-40000
    19:00:10.00  19:00:20.00  0:00:10.00  main      m1.raw        0:00:00.00   0-40000
    19:00:20.00  19:00:40.00  0:00:20.00  backup    b0.raw        0:00:10.00   40000-120000   the file has left its folder
    19:00:40.00  19:00:45.00  0:00:05.00  neither   NOT CAPTURED                              main: input silent; backup: nothing recorded
    19:00:45.00  19:00:50.00  0:00:05.00  main      m1.raw        0:00:35.00   140000-160000

    NOT CAPTURED: 0:00:05.00, in 1 stretch.

    """
}

test "one working recorder is enough" {
  var play = Play {}
  play.run(30s, :off, voice)
  list = play.final_list()
  expect not list.has_gaps and list.text.ends_with("\nThe whole meeting was captured.\n")
}

expect length(3h + 25m + 7.001s) == "3:25:07.01"
