// For tests of `watch`. Plays two recorders on the simulated machine that the real program runs on,
// and reads what it prints.
import server/scenarios { HostProcess, read_file_bytes, start_command, wait }
import ./disk_helpers { append }
import ./main
import ./signals { Signal, mono, samples }

pub const burst_time = 500ms
pub const burst_bytes = mono.bytes_in(burst_time)

// The files of an earlier meeting.
const earlier_files: [(Str, [u8])] = [("a/old.raw", "earlier".bytes), ("b/old.raw", "".bytes)]

// Runs a scene on a machine that has the program, main's folder a, and backup's folder b.
pub fn with_folders(scene: fn()) {
  scenarios.run(main.main, autostart: false, files: earlier_files, scene)
}

// `files` has the file that each recorder is writing. The backup's bursts are `lag` after main's.
pub data Room { files: [Text; 2] = ["a/1.raw", "b/1.raw"], now: Duration, lag: Duration = 0s }

// It begins a little after a whole second, so that the times that are printed aren't on an edge.
pub fn Room.new() -> Room {
  wait(100ms)
  Room { now: scene_time() }
}

fn scene_time() -> Duration { 1ms * scenarios.now() }

// A recorder whose signal is none writes nothing.
pub fn Room.record(edit self, length: Duration, main: Signal?, backup: Signal?) {
  for _ in 0..length / burst_time {
    for index, signal in [main, backup] {
      start = @now + @lag * index
      wait(max(start + burst_time - scene_time(), 0s))  // Writing takes time too.
      append(@files[index], samples(signal else continue, start, start + burst_time, seed: index))
    }

    @now += burst_time
  }
}

// Puts the backup's bursts this far behind main's. It records the time between, if it has a signal.
pub fn Room.stagger(edit self, lag: Duration, backup: Signal?) {
  @lag = lag
  signal = backup else return
  wait(max(@now + lag - scene_time(), 0s))
  append(@files[1], samples(signal, @now, @now + lag, seed: 1))
}

pub fn Room.record_whole_file(edit self, path: Str, length: Duration) {
  wait(max(@now + length - scene_time(), 0s))
  append(path, samples(:speech, @now, @now + length))
  @now += length
}

pub fn start_watch(options: Str = "") -> HostProcess {
  start_command("watch a b --meeting m --format s16le,2000,1 {options}")
}

pub fn restart(watcher: HostProcess) -> HostProcess {
  watcher.signal(:kill)
  start_watch()
}

// How the watcher fares while a file is copied or put back. If it's `away`, it's killed well before
// that begins.
pub type Watching = throughout | restarted_before | restarted_midway | away

// How such a file begins.
pub type Opening = speech | before_the_meeting | quiet_room | zeros | stuck

// `speech` is what the rest of the file has.
pub fn Opening.signal(self, speech: Signal) -> Signal {
  match self {
    :speech | :before_the_meeting => speech
    :quiet_room => :room
    :zeros => :zeros
    :stuck => :stuck_loop
  }
}

// Presses Ctrl-C while the recorders carry on, and returns the exit code.
pub fn Room.stop(edit self, watcher: HostProcess) -> Int? {
  watcher.signal(:int)
  @record(1s, :speech, :speech)
  watcher.wait_for_exit(30s)
}

pub fn lines_with(word: Str, watcher: HostProcess) -> List<Text> {
  watcher.stdout().lines().filter(line => line.contains(word)).map(line => copy line)
}

// What the clerk got. Each line has a recorder's name and a time, in seconds from the start of the
// meeting. A row's time is its end, to the nearest second.
pub data Report {
  alarms: List<(Text, Int)> = [],
  oks: List<(Text, Int)> = [],
  rows: List<(Text, Int)>,
  exit_code: Int? = 0,
}

// Ends the meeting, and reads what the watcher printed.
pub fn Room.report(edit self, watcher: HostProcess) -> Report {
  _ = @stop(watcher)
  report_of(watcher)
}

pub fn report_of(watcher: HostProcess) -> Report {
  var report = Report { rows: [], exit_code: watcher.exit_code() }
  for line in watcher.stdout().lines() {
    match line.words().list() {
      [time, "ALARM", side, ..] => report.alarms.push((side, second_of(time)))
      [time, "ok", side, ..] => report.oks.push((side, second_of(time)))
      [_, end, _, side, ..] if end.starts_with("09:") => report.rows.push((side, second_of(end)))
      else => {}
    }
  }

  report.alarms.sort()
  report.oks.sort()
  report
}

// Returns the list's rows, each like "10-45 backup 1.raw: its remarks", to the nearest second.
pub fn rows_of(watcher: HostProcess) -> List<Text> {
  remarks_at = lines_with("Remarks", watcher).first()?.find_bytes("Remarks") else return []
  watcher.stdout().lines().filter_map(line => {
    [start, end, _, side, name, ..] = line.words().list() else return none
    if not end.starts_with("09:") { return none }
    source: Text = if side == "neither" { side } else { "{side} {name}" }
    remarks = if line.size > remarks_at { ": {line[remarks_at..]}" } else { "" }
    "{second_of(start)}-{second_of(end)} {source}{remarks}"
  })
}

// Returns the times that the list has as NOT CAPTURED, each like "10-45".
pub fn gaps_of(watcher: HostProcess) -> List<Text> {
  rows_of(watcher).filter(row => row.contains(" neither")).map(row => copy row.cut(' ').0)
}

fn second_of(time: Str) -> Int { (time_of(time) + 500ms).seconds() }

fn time_of(time: Str) -> Duration {
  [_, minutes, seconds] = time.split(':').filter_map(part => part.to_float()) else panic("{time}")
  1ms * (((minutes * 60.0 + seconds) * 1000.0).round().to_int() else panic("{time}"))
}

// Returns a few of the bytes that the list gives for this time, if it names a file that's in main's
// folder.
pub fn listed_around(time: Duration, watcher: HostProcess) -> List<u8>? {
  for line in lines_with("  main      ", watcher) {
    [start, end, _, _, name, _, bytes, ..] = line.words().list() else panic("{line}")
    if line.contains("has left") or not time_of(start) <= time < time_of(end) { continue }
    from = bytes.cut('-').0.to_int() else panic("{line}")
    at = from + mono.bytes_in(time - time_of(start))
    file = read_file_bytes("a/{name}") else panic("{line}")
    return copy file[at..at + 32]
  }

  none
}

// Watches a meeting in which, for each length of time, main and backup record these signals.
pub fn expect_report(parts: [(Duration, Signal?, Signal?)], expected: Report) {
  with_folders(() => {
    var room = Room.new()
    watcher = start_watch()
    for (length, main, backup) in parts { room.record(length, main, backup) }
    expect room.report(watcher) == expected
  })
}
