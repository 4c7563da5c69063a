// Suspends the watcher, or kills it and runs it again, while the meeting goes on.
import server/scenarios { move_clock, power_loss, read_file, run_command, set_disk_fault, wait }
import ./disk_helpers { make_folder, rename, set_readable }
import ./watch_helpers { Report, Room, lines_with, report_of, start_watch, with_folders }

test "setting the date, or pausing the watcher, raises no alarm" with scenarios {
  with_folders(() => {
    var room = Room.new()
    watcher = start_watch()
    room.record(5s, :speech, :speech)
    move_clock(each(1h, -1h))
    room.record(5s, :speech, :speech)
    watcher.signal(:stop)
    room.record(30s, :speech, :speech)
    watcher.signal(:cont)
    room.record(5s, :speech, :speech)
    expect room.stop(watcher) == 0
    expect lines_with("ALARM", watcher) == [] and lines_with("wasn't running", watcher).size == 1
  })
}

test "a watcher that's cut off takes up the meeting where it left it" with scenarios {
  with_folders(() => {
    var room = Room.new()
    first = start_watch()
    room.record(8s, :speech, :speech)
    if each(true, false) { first.signal(:kill) } else { power_loss() }
    so_far = run_command("list m")
    expect so_far.exit_code == 0 and so_far.stderr.contains("the list may end early")

    room.record(10s, :speech, :speech)
    room.files = ["a/2.raw", "b/2.raw"]
    room.record(20s, :zeros, :speech)
    second = start_watch()
    room.record(5s, :speech, :speech)
    expect room.stop(second) == 0
    expect lines_with("ALARM", second) is [alarm]
      and alarm.contains("main has been flat since 09:00:18")
    expect lines_with("  backup    ", second).map(row => copy row.words().list()[4])
      == ["1.raw", "2.raw"]
    expect run_command("list m").stdout == read_file("m/list.txt")
  })
}

test "a watcher that sleeps through the end of the meeting still lists all of it" with scenarios {
  with_folders(() => {
    var room = Room.new()
    watcher = start_watch("--for 12s")
    room.record(5s, :speech, :speech)
    watcher.signal(:stop)
    room.record(30s, :speech, :speech)
    watcher.signal(:cont)
    expect watcher.wait_for_exit(30s) == 0
    expect report_of(watcher) == Report { rows: [("main", 12)] }
  })
}

// The folder is missing, or it's an empty place for a disk that hasn't been mounted yet.
test "a disk that comes back after the watcher does is listed when it was recorded" with scenarios {
  has_mount_point = each(false, true)
  with_folders(() => {
    var room = Room.new()
    first = start_watch()
    room.record(5s, :speech, none)
    first.signal(:kill)
    room.record(5s, :speech, none)
    rename("a", "away")
    if has_mount_point { make_folder("a") }
    room.record(5s, none, none)
    second = start_watch("--for 10s")
    room.record(5s, none, none)
    rename("away", "a")
    expect second.wait_for_exit(1m) == 1
    expect report_of(second).rows == [("main", 10), ("neither", 25)]
  })
}

test "a meeting is taken up again beside a disk that has hung" with scenarios {
  with_folders(() => {
    var room = Room.new()
    first = start_watch()
    room.record(5s, :speech, :speech)
    first.signal(:kill)
    set_disk_fault(:stalled("b"))
    second = start_watch()
    room.record(13s, :stuck_loop, none)
    expect lines_with("ALARM", second) is [stall, stuck]
      and stall.contains("backup has written nothing")
      and stuck.contains("main has been repeating")
    set_disk_fault(:ok)
  })
}

type Holdup = asleep | asleep_past_the_end | cut_off | slow_to_wake | locked_out
type Seconds = Int where 0 <= it <= 45

// Main records for a while that the watcher can't see, and is then switched off. The meeting ends
// as soon as the watcher is back.
test "however the watcher is held up, the list has all that was recorded, in its place" (
  holdup: Holdup,
  unseen: Seconds,
  off: Seconds,
) with scenarios {
  with_folders(() => {
    var room = Room.new()
    var watcher =
      start_watch(if holdup is :asleep_past_the_end { "--for {7 + unseen}s" } else { "" })
    room.record(5s, :speech, :speech)
    watcher.signal(if holdup is :cut_off { :kill } else { :stop })
    room.record(1s * unseen, :speech, none)
    if holdup is :locked_out {
      set_readable("a/1.raw", false)
      watcher.signal(:cont)
    }

    room.record(3s + 1s * off, none, none)
    set_readable("a/1.raw", true)
    if holdup is :slow_to_wake { set_disk_fault(:stalled("a")) }
    if holdup is :cut_off { watcher = start_watch() } else { watcher.signal(:cont) }
    wait(if holdup is :locked_out { 500ms } else { 50ms })
    if holdup is not :asleep_past_the_end { watcher.signal(:int) }
    wait(10s)
    set_disk_fault(:ok)
    expect watcher.wait_for_exit(1m) == 1
    expect report_of(watcher).rows is [.., (_, end), ("neither", _)] and end == 5 + unseen
    expect lines_with("neither", watcher).size == 1
  })
}
