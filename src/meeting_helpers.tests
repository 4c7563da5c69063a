// For tests of a Meeting, which need no files. Plays two imaginary recorders straight to it.
import ./file_record { File, Presence }
import ./fingerprint { Remains }
import ./join
import ./limits { Limits }
import ./marks { Mark }
import ./meeting { Event, Meeting, Setup }
import ./notices { Notice }
import ./omissions { ClosedSession }
import ./recordings { Recording, Recordings }
import ./signals { Signal, mono, samples }
import ./sound { Ear, Levels, Sound }
import ./spans { Side }
import ./strays
import ./track { FileId, Write }

pub const step = 100ms

// A recorder that's `off` records nothing. One that's `held` records, and can't write.
pub type Doing = hears(Sound) | held(Sound) | off

// It writes whenever it has `burst` of sound in its buffer.
pub data Machine {
  side: Side,
  burst: Duration = 500ms,
  buffer: List<Sound> = [],
  file: FileId = 0,
  size: Size = 0,
  ear: Ear = Ear.new(mono, Levels { silence: -60, sound: -45 }),
}

pub data Play {
  meeting: Meeting =
    Meeting.new(Setup { main_format: mono, backup_format: mono, limits: Limits {} }),
  machines: [Machine; 2] = [Machine { side: :main }, Machine { side: :backup }],
  now: Duration = 0s,
  told: List<(Duration, Notice)> = [],
}

pub fn Play.run(edit self, length: Duration, main: Doing, backup: Doing) {
  for _ in 0..length / step {
    @now += step
    for (side, doing) in [(Side.main, main), (Side.backup, backup)] {
      edit machine = @machines[Int(side)]
      if doing is :hears(sound) | :held(sound) { machine.buffer.push(sound) }
      if doing is :hears(_) and step * machine.buffer.size >= machine.burst { @flush(side) }
    }

    @note(@meeting.tick(@now))
  }
}

// Like `run`, but from samples. A recorder whose signal is none is off.
pub fn Play.record(edit self, length: Duration, main: Signal?, backup: Signal?) {
  for _ in 0..length / step {
    (on_main, on_backup) = (@listen(:main, main), @listen(:backup, backup))
    @run(step, on_main, on_backup)
  }
}

fn Play.listen(edit self, side: Side, signal: Signal?) -> Doing {
  frames = samples(signal else return :off, @now, @now + step, seed: Int(side))
  :hears(@machines[Int(side)].ear.hear(frames).sound)
}

// Writes this side's next frames at the time `at`, and hears them in windows as a follower does.
pub fn Play.write(edit self, side: Side, frames: [u8], at: Duration) {
  edit machine = @machines[Int(side)]
  sounds = frames.chunks(mono.bytes_in(sound.window)).map(part => machine.ear.hear(part).sound)
  @write_heard(side, frames.size, sounds, at)
}

pub fn Play.write_heard(edit self, side: Side, size: Size, sounds: [Sound], at: Duration) {
  edit machine = @machines[Int(side)]
  (file, from, to) = (machine.file, machine.size, machine.size + size)
  machine.size = to
  @now = max(@now, at)
  if from == 0 { @apply(:file(side, new_file(side, file))) }
  @apply(:wrote(side, Write { file, from, to, at, sounds }))
}

pub fn Play.flush(edit self, side: Side) {
  sounds = replace(edit @machines[Int(side)].buffer, [])
  if not sounds.is_empty() {
    @write_heard(side, mono.bytes_in(step * sounds.size), sounds, @now)
  }
}

pub fn Play.change_file(edit self, side: Side) {
  @flush(side)
  @machines[Int(side)].file += 1
  @machines[Int(side)].size = 0
}

// Says that one of a recorder's files has left its folder, or has been overwritten.
pub fn Play.lose_file(edit self, side: Side, id: FileId, presence: Presence) {
  @apply(:file(side, File { ..@meeting.recorder(side).catalog.file(id), presence }))
}

// Finds all of a recorder's files, apart from the tenth of a second at `changed` in each.
fn Play.files(self, side: Side, changed: Duration?) -> Recordings {
  var files = Recordings { folder: "a" }
  for piece in @meeting.recorder(side).track.pieces {
    edit recording =
      files.found.get_or_insert(piece.file, Recording { name: "x", remains: Remains {} })
    if changed == mono.duration(piece.from) { continue }
    recording.remains.marks.push(Mark { from: piece.from, to: piece.to, checksum: 0 })
  }

  files
}

// Plans a join with all of the files, of which backup's have changed at the time `changed`.
pub fn Play.plan(
  self,
  closed: [(Duration, Duration)],
  fade: Duration,
  changed: Duration? = none,
) -> join.Plan {
  found = [@files(:main, none), @files(:backup, changed)]
  all_strays = [strays.find(@meeting.recorder(:main)), strays.find(@meeting.recorder(:backup))]
  sessions = closed.map(((from, to)) => ClosedSession { from, to })
  join.plan(@meeting, @now, found, all_strays, sessions, fade) catch e { panic("{e}") }
}

pub fn Play.finish(edit self) {
  for side in Side.all { @flush(side) }
  @note(@meeting.finish())
}

pub fn Play.alarms(self) -> List<(Duration, Notice)> {
  @told.filter(((_, notice)) => notice.is_alarm())
}

fn new_file(side: Side, id: FileId) -> File {
  File { id, name: "{side.name[..1]}{id}.raw", inode: id, followed: 0 }
}

fn Play.apply(edit self, event: Event) { @note(@meeting.apply(event)) }

fn Play.note(edit self, notices: [Notice]) {
  for notice in notices { @told.push((@now, notice)) }
}
