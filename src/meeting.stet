// The state of a meeting. It takes what the recorders did and the time, and returns what the clerk
// should be told. It uses no ports, so a saved meeting can be played through it again.
import json { Json }
import ./catalog { File }
import ./inputs { Check, Fault, Proven }
import ./limits { Limits }
import ./notices { Notice }
import ./pcm { Format }
import ./recorder { Recorder }
import ./spans { Side }
import ./track { Write }

pub data Setup { main_format: Format, backup_format: Format, limits: Limits }
pub Setup is Json

pub fn Setup.format(self, side: Side) -> Format {
  if side is :main { @main_format } else { @backup_format }
}

// Something that was seen in a recorder's folder.
pub type Event = file(Side, File) | wrote(Side, Write)

// Comparing can't tell a quiet room from two dead inputs, so a hush this long gets a mention.
pub const long_hush = 1m

// If ticks are further apart than this, the watcher was stopped or the machine was asleep.
const longest_tick = 2s

// A check, and how far into the meeting it has got.
data Progress { check: Check, at: Duration = 0s }

pub type Meeting {
  pub readonly setup: Setup,
  recorders: [Recorder; 2],
  checks: List<Progress>,
  pub readonly now: Duration = 0s,
  last_tick: Duration = 0s,
  last_sound_at: Duration = 0s,
  is_hush_told: Bool = false,
}

pub fn Meeting.new(setup: Setup) -> Meeting {
  var checks = List<Progress>()
  for side in Side.all {
    for fault in Fault.all {
      checks.push(Progress { check: Check.new(side, fault, setup.limits.silence) })
    }
  }

  main = Recorder.new(:main, setup.main_format, setup.limits)
  backup = Recorder.new(:backup, setup.backup_format, setup.limits)
  Meeting { setup, recorders: [main, backup], checks }
}

pub fn Meeting.recorder(self, side: Side) -> read Recorder { @recorders[Int(side)] }

pub fn Meeting.apply(edit self, event: Event) -> List<Notice> {
  var told = List<Notice>()
  match event {
    :file(side, file) => @recorders[Int(side)].update_file(file, edit told)
    :wrote(side, write) => {
      @now = max(@now, write.at)
      if write.sounds.any(sound => sound.is_loud) {
        @last_sound_at = max(@last_sound_at, write.at)
        @is_hush_told = false
      }

      @recorders[Int(side)].add(write, @now, edit told)
      @check_inputs(edit told)
    }
  }

  told
}

// Lets time pass. Time when the watcher wasn't running doesn't count toward a stall, since the
// recorders' writes in that time haven't been looked at yet.
pub fn Meeting.tick(edit self, now: Duration) -> List<Notice> {
  var told = List<Notice>()
  passed = max(now - @last_tick, 0s)
  if passed > longest_tick { told.push(:away(@last_tick)) }
  @last_tick += passed
  @now = max(@now, now)
  for edit recorder in @recorders { recorder.tick(min(passed, longest_tick), @now, edit told) }

  if not @is_hush_told and @written_until() - @last_sound_at > long_hush {
    @is_hush_told = true
    told.push(:hush(@last_sound_at))
  }

  told
}

// The time that it takes to read a backlog is the watcher's delay, and not the recorder's.
pub fn Meeting.restart_stall_timer(edit self, side: Side) {
  @recorders[Int(side)].restart_stall_timer()
}

// Takes up a meeting that was last watched at this time. Alarms that still stand are told again.
pub fn Meeting.resume(edit self, last_watched: Duration) {
  @last_tick = last_watched
  @now = max(@now, last_watched)
  for edit recorder in @recorders { recorder.remind_at_next_tick() }
}

fn Meeting.written_until(self) -> Duration {
  max(@recorder(:main).track.settled, @recorder(:backup).track.settled)
}

// Whether each recorder has either written all of its sound up to this time, or stalled.
pub fn Meeting.is_complete_until(self, end: Duration) -> Bool {
  @recorders.all(recorder => recorder.track.settled >= end or recorder.is_stalled())
}

// Decides all that's still open, since no more writes will come.
pub fn Meeting.finish(edit self) -> List<Notice> {
  var told = List<Notice>()
  for edit recorder in @recorders { recorder.finish(@now, edit told) }
  @check_inputs(edit told)
  told
}

pub fn Meeting.spans(self, start: Duration, end: Duration) -> List<spans.Span> {
  spans.cut(@recorder(:main).track, @recorder(:backup).track, start, end)
}

// A check never skips a time that the other recorder may yet write, so a stall there only puts off
// the comparison.
fn Meeting.check_inputs(edit self, edit told: List<Notice>) {
  for side in Side.all {
    var found = List<Proven>(), has_missed_voices = false
    for index in 0..@checks.size {
      if @checks[index].check.side != side { continue }
      fault = @checks[index].check.fault
      var until = @recorder(side).track.settled
      if fault.needs_other { until = min(until, @recorder(side.other()).track.settled) }
      fresh = @spans(@checks[index].at, until)

      edit progress = @checks[index]
      progress.at = max(progress.at, until)
      found.append(progress.check.follow(fresh))
      if fault is :deafness {
        has_missed_voices = progress.check.evidence.amount > @setup.limits.slack
      }
    }

    @recorders[Int(side)].judge(found, has_missed_voices, @now, edit told)
  }
}
