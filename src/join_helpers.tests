// For tests of `join`. Plays a meeting of 50 s for them to begin with, runs the command, and traces
// the recording back to what was said.
import server/scenarios {
  CommandResult, main_host, read_file, read_file_bytes, run_command, start_command, wait,
}
import ./disk_helpers { Mishap, Second, append, befall }
import ./signals { Signal, mono, samples }
import ./watch_helpers { Room, burst_time, start_watch }

// What a recorder has from one second to another, in place of speech. None is nothing at all.
pub data Spell { from: Int, to: Int, signal: Signal? = none }

// `said` has what each recorder would have written if it had had speech throughout.
pub data Sitting { said: [List<u8>; 2] }

// The files that `sit` leaves.
pub const recorded_files = ["a/1.raw", "a/2.raw", "a/3.raw", "a/4.raw", "b/1.raw"]

// Main changes file at 14, 30 and 46. `at_second` is called as each second begins.
pub fn sit_with(main: [Spell], backup: [Spell], at_second: fn(Int)) -> Sitting {
  var room = Room.new()
  sitting = Sitting.from(room.now)
  watcher = start_watch("--for 50s")
  for second in 0..51 {
    at_second(second)
    room.files[0] = "a/{(second + 2) / 16 + 1}.raw"
    room.record(1s, signal_at(second, main), signal_at(second, backup))
  }

  expect watcher.wait_for_exit(30s) is some(0 | 1)
  sitting
}

pub fn sit(main: [Spell] = [], backup: [Spell] = []) -> Sitting {
  sit_with(main, backup, _ => {})
}

fn signal_at(second: Int, spells: [Spell]) -> Signal? {
  spell = spells.first_where(each => each.from <= second < each.to) else return :speech
  spell.signal
}

pub fn Sitting.from(began: Duration) -> Sitting {
  var said = [List<u8>(), List<u8>()]
  for seed in 0..2 {
    for n in 0..55s / burst_time {
      said[seed].append(
        samples(:speech, began + burst_time * n, began + burst_time * (n + 1), seed)
      )
    }
  }

  Sitting { said }
}

pub fn Sitting.main_at(self, second: Int) -> List<u8> {
  copy @said[0][mono.bytes_in(1s * second)..mono.bytes_in(1s * (second + 1))]
}

pub fn run_join(options: Str = "") -> CommandResult {
  run_command("join a b --meeting m {options}".trim())
}

fn clock_time(second: Int) -> Text { "09:0{second / 60}:{(second % 60).zero_pad(2)}.10" }

pub fn omitting(from: Int, to: Int) -> Text { "--omit {clock_time(from)}-{clock_time(to)}" }

pub fn index_text() -> Text {
  read_file("m/meeting.txt") else panic("the meeting has been joined")
}

pub fn joined() -> List<u8> {
  file = read_file_bytes("m/meeting.wav") else panic("the meeting has been joined")
  expect file.le32(40) == u32(file.size - 44)
  copy file[44..]
}

// The recording's length, to the nearest half second.
pub fn joined_seconds() -> F64 { seconds_in(joined().size) }

// Whether the recording has any four frames in a row of this speech.
pub fn has_any_of(speech: [u8]) -> Bool {
  var wanted = Set<u64>()
  for at in 0..speech.size by 2 { _ = wanted.add(speech.le64(at) else break) }
  recording = joined()
  for at in 0..recording.size by 2 {
    if wanted.has(recording.le64(at) else break) { return true }
  }

  false
}

// Whether the recording has anything that was said in this time, from either recorder.
pub fn Sitting.leaks(self, from: Duration, to: Duration) -> Bool {
  @said.any(said => has_any_of(said[mono.bytes_in(from)..mono.bytes_in(to)]))
}

// Some bytes of the recording, which are zeros or were said from this byte of the meeting on.
pub data Run { source: Text, from: Size, size: Size }

// Accounts for every sample of the recording, by finding it in what was said.
pub fn Sitting.runs(self) -> List<Run> {
  recording = joined()
  var runs = List<Run>(), at = 0
  while at < recording.size {
    run = @run_at(recording[at..])
    runs.push(run)
    at += run.size
  }

  runs
}

fn Sitting.run_at(self, rest: [u8]) -> Run {
  head = rest.first_items(8)
  if head.all(byte => byte == 0) {
    return Run {
      source: "zeros",
      from: 0,
      size: (rest.find_where(b => b != 0) else rest.size) / 2 * 2,
    }
  }

  for index, source in ["main", "backup"] {
    from = @said[index].find_bytes(head) else continue
    var size = 0
    while size < rest.size and @said[index].get(from + size) == rest[size] { size += 1 }
    return Run { source, from, size: size / 2 * 2 }
  }

  panic("the recording has sound that wasn't said")
}

// Returns something like "main 0-14, zeros 7, backup 21-50", to the nearest half second.
pub fn Sitting.contents(self) -> Text {
  @runs()
    .map(run => {
      if run.source == "zeros" { return "zeros {seconds_in(run.size)}" }
      "{run.source} {seconds_in(run.from)}-{seconds_in(run.from + run.size)}"
    })
    .join(", ")
}

fn seconds_in(bytes: Size) -> F64 { (mono.duration(bytes).float_seconds() * 2.0).round() / 2.0 }

// Returns the index's parts, each like "14 main 2.raw", with its position to the nearest half
// second.
pub fn index_parts() -> List<Text> {
  (read_file("m/meeting.txt") else "").lines().filter_map(line => {
    [position, _, _, side, name, ..] = line.words().list() else return none
    seconds = try position.strip_prefix("0:00:")
    "{((try seconds.to_float()) * 2.0).round() / 2.0} {side} {name}"
  })
}

// Watches a meeting of 50 s, with main at s24le,48000,2 and backup at f32le,16000,1. `main_at` and
// `backup_at` return the frames for each half second, or none if that recorder is off.
pub fn sit_in_other_formats(main_at: fn(Int) -> List<[Int; 2]>?, backup_at: fn(Int) -> List<F64>?) {
  var room = Room.new()
  watcher = start_command(
    "watch a b --meeting m --format s24le,48000,2 --backup-format f32le,16000,1 --for 50s"
  )

  for half in 0..102 {
    var on_main = List<u8>(), on_backup = List<u8>()
    for frame in main_at(half) else [] {
      for sample in frame { on_main.extend(u32.wrap(sample).le_bytes()[..3]) }
    }

    for value in backup_at(half) else [] { on_backup.put_le32(F32(value).bits()) }
    room.record(500ms, none, none)
    wait(max(room.now - 1ms * scenarios.now(), 0s))
    if not on_main.is_empty() { append("a/1.raw", on_main) }
    if not on_backup.is_empty() { append("b/1.raw", on_backup) }
  }

  expect watcher.wait_for_exit(30s) == 0
}

// Returns a frame with this value in both of its channels of 24 bits.
pub fn in_stereo(value: F64) -> [Int; 2] {
  [(value * 8_388_608.0).to_int_clamped(-8_388_608, 8_388_607); 2]
}

pub fn all_files() -> Map<Text, List<u8>> { main_host().edit_disk(disk => copy disk.files) }

pub fn expect_refusal(result: CommandResult, message: Str) {
  expect result.exit_code == 2 and result.stderr.contains(message)
}

pub const stuck_spell = Spell { from: 10, to: 35, signal: :constant(13_107) }

pub type Length = Int where 1 <= it <= 20
type Which = Int where 0 <= it < 5
type MishapAfterWatch = Mishap where it is :removed | :renamed | :cut(_) | :overwritten(_)

// What happens to one of `recorded_files` before the join.
pub data Loss { which: Which, mishap: MishapAfterWatch }

// Each recorder is off from a second for a length of time, and then the files have these losses.
pub fn sit_with_losses(off: [(Second, Length); 2], losses: [Loss?]) -> Sitting {
  spells = off.map(((from, length)) => Spell { from, to: from + length })
  sitting = sit([spells[0]], [spells[1]])
  for loss in losses.filter_map(each => each) { befall(recorded_files[loss.which], loss.mishap) }
  sitting
}

// Returns the bytes of each file in the recorders' folders.
pub fn files_left() -> List<List<u8>> {
  all_files().filter_map((path, bytes) => if path[..1] == "m" { none } else { bytes })
}
