import zone { Zone }
import ./meeting_helpers { Doing, Play, step }
import ./signals { mono }
import ./sound { Sound }
import ./spans { Side }

const voice = Doing.hears(:voice)

fn Play.final_list(edit self) -> FinalList {
  @finish()
  make(@meeting, @now, WallClock { began: Moment.epoch() + 19h, zone: Zone.new_utc() })
}

test "the list gives the place in each file, and the reason for each gap" {
  var play = Play {}
  play.run(10s, voice, :off)
  play.change_file(:main)
  play.run(10s, voice, voice)
  play.run(20s, :hears(:silent), voice)
  play.run(5s, :hears(:silent), :off)
  play.run(5s, voice, :off)
  play.lose_file(:backup, 0, :left)
  list = play.final_list()
  expect not list.is_whole
  expect list.text == """
    Meeting of 1970-01-01, from 19:00:00 to 19:00:50

    From         To           Length      Recorder  File          Starting at  Bytes          Remarks
    19:00:00.00  19:00:10.00  0:00:10.00  main      m0.raw        0:00:00.00   0-40000
    19:00:10.00  19:00:20.00  0:00:10.00  main      m1.raw        0:00:00.00   0-40000
    19:00:20.00  19:00:40.00  0:00:20.00  backup    b0.raw        0:00:10.00   40000-120000   the file has left its folder
    19:00:40.00  19:00:45.00  0:00:05.00  neither   NOT CAPTURED                              main: input silent; backup: nothing recorded
    19:00:45.00  19:00:50.00  0:00:05.00  main      m1.raw        0:00:35.00   140000-160000

    NOT CAPTURED: 0:00:05.00, in 1 stretch. MOVED OR DELETED: 0:00:20.00, in files that have left their folders.

    """
}

test "one working recorder is enough" {
  var play = Play {}
  play.run(30s, :off, voice)
  list = play.final_list()
  expect list.is_whole and list.text.ends_with("\nThe whole meeting was captured.\n")
}

type Turn = carries_on | changes_file | is_off
type Burst = Int where it == 1 or it == 5 or it == 25

// "19:00:05.20" is 5.2 s into the meeting.
fn time_in(cell: Str) -> Duration {
  [_, minutes, seconds] =
    cell.replace(".", "").split(':').filter_map(part => part.to_int()) else panic("{cell}")
  1m * minutes + 10ms * seconds
}

// In each scene of 5 s, each recorder takes a turn. The test notes when each step of each file was
// recorded, and cuts the files as the list's text says.
test "cutting out each row's bytes gives each moment that was recorded, once and in order" (
  bursts: [Burst; 2],
  scenes: List<[Turn; 2]>,
) {
  var play = Play {}, files = Map<Text, List<Duration>>(), recorded = List<Duration>()
  for index, burst in bursts { play.machines[index].burst = step * burst }
  for turns in scenes {
    moments = List.filled_by(5s / step, n => play.now + step * n)
    for index, side in Side.all {
      if turns[index] is :changes_file { play.change_file(side) }
      name = "{side.name[..1]}{play.machines[index].file}.raw"
      if turns[index] is not :is_off { files.get_or_insert(name, []).extend(moments) }
    }

    if turns != [:is_off, :is_off] { recorded.extend(moments) }
    doings = turns.map(turn => if turn is :is_off { Doing.off } else { voice })
    play.run(5s, doings[0], doings[1])
  }

  list = play.final_list()
  var cut = List<Duration>()
  for line in list.text.lines() {
    [start, end, _, "main" | "backup", name, _, bytes, ..] = line.words().list() else continue
    [from, to] = bytes.split('-').filter_map(number => number.to_int()) else panic("{line}")
    file = files.get(name) else panic("{line}")
    part = file[from / mono.bytes_in(step)..to / mono.bytes_in(step)]
    expect part.first() == time_in(start)
      and mono.duration(to - from) == time_in(end) - time_in(start)
    cut.extend(part)
  }

  missing = play.now - step * recorded.size
  expect cut == recorded and list.is_whole == (missing == 0s)
  expect list.text.contains("NOT CAPTURED: {length(missing)}, in ") == (missing > 0s)
}

expect length(3h + 25m + 7.001s) == "3:25:07.01"

type Voiceless = Sound where it is :silent | :hiss | :rustle | :murmur | :drone | :noise

// For 80 s neither hears voices. Backup may be off, and a change of sound may swing for a moment.
test "whatever the sound, a minute without voices gets one note, and a remark throughout" (
  bursts: [Burst; 2],
  parts: [(Voiceless, Voiceless?, Bool); 10],
  is_moved: Bool,
) {
  var play = Play {}
  for index, burst in bursts { play.machines[index].burst = step * burst }
  play.run(10s, voice, voice)
  for (main, backup, swings) in parts {
    (own, other) = (Doing.hears(main), backup.map(sound => Doing.hears(sound)) else Doing.off)
    play.run(4s, own, other)
    play.run(200ms, if swings { voice } else { own }, other)
    play.run(3.8s, own, other)
  }

  play.run(10s, voice, voice)
  if is_moved { play.lose_file(:main, 0, :left) }
  list = play.final_list()
  expect play.told.filter(((_, notice)) => notice is :hush(_)) is [(at, :hush(since))]
    and since == 10s
    and 70s < at <= 76s

  for line in list.text.lines() {
    [start, end, _, "main" | "backup", ..] = line.words().list() else continue
    if line.contains("no clear voices") {
      expect 10s <= time_in(start) and time_in(end) <= 90s
    } else {
      expect time_in(end) <= 10s or 90s <= time_in(start)
    }
  }
}
