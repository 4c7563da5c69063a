// The state of a meeting. It takes what the recorders did and the time, and returns what the clerk
// should be told. It uses no ports, so a saved meeting can be played through it again.
import json { Json }
import ./catalog { File }
import ./comparison { Comparison }
import ./limits { Limits }
import ./inputs { Proven }
import ./notices { Notice, shows_dead }
import ./outage
import ./pcm { Format }
import ./recorder { Recorder }
import ./spans { Side }
import ./track { Write }

pub data Setup { main_format: Format, backup_format: Format, limits: Limits }
pub Setup is Json

pub fn Setup.format(self, side: Side) -> Format {
  if side is :main { @main_format } else { @backup_format }
}

// Something that was seen in a recorder's folder.
pub type Event = file(Side, File) | wrote(Side, Write)

// Comparing can't tell a quiet room from two dead inputs, so a hush this long gets a mention.
pub const long_hush = 1m

// If ticks are further apart than this, the watcher was stopped or the machine was asleep.
const longest_tick = 2s

pub type Meeting {
  pub readonly setup: Setup,
  recorders: [Recorder; 2],
  comparisons: [Comparison; 2],
  pub readonly now: Duration = 0s,
  last_tick: Duration = 0s,
  last_sound_at: Duration = 0s,
  is_hush_told: Bool = false,
}
  claim are_for_each_side(@recorders, @comparisons, @setup.limits.silence)
  // Every check has been given all that the recorders have written and that's been placed.
  claim every each in @comparisons { each.is_up_to_date(@recorders[0].track, @recorders[1].track) }

spec fn are_for_each_side(
  recorders: [Recorder; 2],
  comparisons: [Comparison; 2],
  limit: Duration,
) -> Bool {
  every i in 0..2 {
    recorders[i].side == Side.all[i]
      and comparisons[i].side == Side.all[i]
      and comparisons[i].limit == limit
  }
}

pub fn Meeting.new(setup: Setup) -> Meeting {
  limit = setup.limits.silence
  comparisons = [Comparison.new(:main, limit), Comparison.new(:backup, limit)]
  main = Recorder.new(:main, setup.main_format, setup.limits)
  backup = Recorder.new(:backup, setup.backup_format, setup.limits)
  Meeting { setup, recorders: [main, backup], comparisons }
}

pub fn Meeting.recorder(self, side: Side) -> read Recorder { @recorders[Int(side)] }

pub fn Meeting.apply(edit self, event: Event) -> List<Notice> {
  var told = List<Notice>()
  match event {
    :file(side, file) => @recorders[Int(side)].update_file(file, edit told)
    :wrote(side, write) => {
      @now = max(@now, write.at)
      if write.sounds.any(sound => sound.is_loud) {
        @last_sound_at = max(@last_sound_at, write.at)
        @is_hush_told = false
      }

      @recorders[Int(side)].add(write, @now, edit told)
      proof all_stay_true(@comparisons, old @recorders, @recorders)
      check_inputs(edit @recorders, edit @comparisons, @setup.limits, @now, edit told)
    }
  }

  told
}

// Lets time pass. Time when the watcher wasn't running doesn't count toward a stall, since the
// recorders' writes in that time haven't been looked at yet.
pub fn Meeting.tick(edit self, now: Duration) -> List<Notice> {
  var told = List<Notice>()
  passed = max(now - @last_tick, 0s)
  if passed > longest_tick { told.push(:away(@last_tick)) }
  @last_tick += passed
  @now = max(@now, now)
  for edit recorder in @recorders { recorder.tick(min(passed, longest_tick), @now, edit told) }

  if not @is_hush_told and @written_until() - @last_sound_at > long_hush {
    @is_hush_told = true
    told.push(:hush(@last_sound_at))
  }

  told
}

// The time that it takes to read a backlog is the watcher's delay, and not the recorder's.
pub fn Meeting.restart_stall_timer(edit self, side: Side) {
  @recorders[Int(side)].restart_stall_timer()
}

// Takes up a meeting that was last watched at this time. Alarms that still stand are told again.
pub fn Meeting.resume(edit self, last_watched: Duration) {
  @last_tick = last_watched
  @now = max(@now, last_watched)
  for edit recorder in @recorders { recorder.remind_at_next_tick() }
}

fn Meeting.written_until(self) -> Duration {
  max(@recorder(:main).track.settled, @recorder(:backup).track.settled)
}

// Whether each recorder has either written all of its sound up to this time, or stalled.
pub fn Meeting.is_complete_until(self, end: Duration) -> Bool {
  @recorders.all(recorder => recorder.track.settled >= end or recorder.is_stalled())
}

// Decides all that's still open, since no more writes will come.
pub fn Meeting.finish(edit self) -> List<Notice> {
  var told = List<Notice>()
  for edit recorder in @recorders { recorder.finish(@now, edit told) }
  proof all_stay_true(@comparisons, old @recorders, @recorders)
  check_inputs(edit @recorders, edit @comparisons, @setup.limits, @now, edit told)
  told
}

pub fn Meeting.spans(self, start: Duration, end: Duration) -> List<spans.Span> {
  spans.cut(@recorder(:main).track, @recorder(:backup).track, start, end)
}

proof fn all_stay_true(comparisons: [Comparison; 2], before: [Recorder; 2], after: [Recorder; 2]) {
  require every each in comparisons { each.is_true_to(before[0].track, before[1].track) }
  require after[0].track.continues(before[0].track) and after[1].track.continues(before[1].track)

  claim every each in comparisons { each.is_true_to(after[0].track, after[1].track) }

  comparison.stays_true(
    comparisons[0],
    before[0].track,
    before[1].track,
    after[0].track,
    after[1].track,
  )
  comparison.stays_true(
    comparisons[1],
    before[0].track,
    before[1].track,
    after[0].track,
    after[1].track,
  )
}

fn check_inputs(
  edit recorders: [Recorder; 2],
  edit comparisons: [Comparison; 2],
  limits: Limits,
  now: Duration,
  edit told: List<Notice>,
) {
  proved require are_for_each_side(recorders, comparisons, limits.silence)
  proved require every each in comparisons {
    each.is_true_to(recorders[0].track, recorders[1].track)
  }

  claim are_for_each_side(recorders, comparisons, limits.silence)
  claim every each in comparisons { each.is_up_to_date(recorders[0].track, recorders[1].track) }

  for index in 0..2 {
    invariant are_for_each_side(recorders, comparisons, limits.silence)
    invariant every each in comparisons { each.is_true_to(recorders[0].track, recorders[1].track) }
    invariant every each in comparisons[..index] {
      each.is_up_to_date(recorders[0].track, recorders[1].track)
    }

    found = comparisons[index].catch_up(recorders[0].track, recorders[1].track)
    has_missed_voices = comparisons[index].missed_voices() > limits.slack
    recorders[index].judge(found, has_missed_voices, now, edit told)
  }
}
