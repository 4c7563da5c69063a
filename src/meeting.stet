// The state of a meeting. It takes what the recorders did and the time, and returns what the clerk
// should be told. It uses no ports, so a saved meeting can be played through it again.
import json { Json }
import ./comparison { Comparison }
import ./file_record { File }
import ./hush { Hush }
import ./inputs { Fault, Proven }
import ./limits { Limits }
import ./notices { Notice, shows_dead }
import ./outage
import ./pcm { Format }
import ./recorder { Recorder }
import ./rules
import ./spans { Side }
import ./track { Write }

pub data Setup { main_format: Format, backup_format: Format, limits: Limits }
pub Setup is Json

pub fn Setup.format(self, side: Side) -> Format {
  if side is :main { @main_format } else { @backup_format }
}

// Something that was seen in a recorder's folder.
pub type Event = file(Side, File) | wrote(Side, Write)

// If ticks are further apart than this, the watcher was stopped or the machine was asleep.
const longest_tick = 2s

pub type Meeting {
  pub readonly setup: Setup,
  recorders: [Recorder; 2],
  comparisons: [Comparison; 2],
  pub readonly now: Duration = 0s,
  last_tick: Duration = 0s,
  // When the watcher last came back from being away.
  woke_at: Duration? = none,
  hush: Hush = Hush.new(),
  // All the notices that it has returned.
  told: ProofOnly<List<Notice>> = proof_only([]),
}
  claim are_for_each_side(@recorders, @comparisons, @setup.limits.silence)
  claim every side: Side {
    @recorders[Int(side)].limits == @setup.limits
      and @recorders[Int(side)].track.format == @setup.format(side)
  }
  // Every check has been given all that the recorders have written and that's been placed.
  claim every each in @comparisons { each.is_up_to_date(@recorders[0].track, @recorders[1].track) }
  // Each recorder has been judged on all that its checks have found, and on nothing else.
  claim is_judged_on(@recorders[0], @comparisons[0])
    and is_judged_on(@recorders[1], @comparisons[1])
  // The latest word on each input is an alarm just while it has an outage.
  claim shows_dead(@told, :main, false) == @recorders[0].is_dead()
    and shows_dead(@told, :backup, false) == @recorders[1].is_dead()

spec fn is_judged_on(judged: Recorder, checks: Comparison) -> Bool {
  every proven: Proven { checks.has_signaled(proven) == judged.judged.has(proven) }
}

// Whether these notices take the clerk from one state of the inputs to the other.
spec fn tell_of(told: [Notice], before: [Recorder; 2], after: [Recorder; 2]) -> Bool {
  shows_dead(told, :main, before[0].is_dead()) == after[0].is_dead()
    and shows_dead(told, :backup, before[1].is_dead()) == after[1].is_dead()
}

// Whether each newly found fault has an alarm among these notices, unless the clerk has had one.
spec fn are_reported(before: Recorder, after: Recorder, told: [Notice]) -> Bool {
  every proven in after.judged {
    before.judged.has(proven)
      or after.has_raised([], told)
      or before.was_alarmed_at(proven.passed_at)
  }
}

// Whether each alarm for an input among these notices is for a fault that a check has found.
spec fn are_founded(told: [Notice], recorders: [Recorder; 2]) -> Bool {
  every notice in told {
    if notice is :trouble(side, :input(_), _) {
      recorder.is_word_on(notice, side, recorders[Int(side)].judged)
    }
  }
}

spec fn are_only_for_inputs(told: [Notice]) -> Bool {
  every notice in told {
    if notice.is_alarm() { notice is :trouble(_, :input(_), _) }
  }
}

// The checks have seen the meeting as it was placed. Wherever the rules say that a fault passed the
// limit in that, the latest word on the input is an alarm, unless it has been mended since.
pub proof fn dead_input_is_reported(meeting: Meeting, side: Side, fault: Fault) {
  spec seen = meeting.comparisons[Int(side)].seen(fault)
  spec own = meeting.recorder(side).track
  spec other = meeting.recorder(side.other()).track
  spec is_compared = fault is :silence | :hum | :deafness
  claim spans.run_to(
    seen,
    max(if is_compared { min(own.settled, other.settled) } else { own.settled }, 0s),
  )
  claim every span in seen {
    spans.is_true_of(span.heard(side), own, span.start, span.end)
      and if is_compared {
        spans.is_true_of(span.heard(side.other()), other, span.start, span.end)
      }
  }

  claim every proven in rules.signals_in(seen, side, fault, meeting.setup.limits.silence) {
    shows_dead(meeting.told, side, false) or outage.is_mended(own, proven)
  }
}

spec fn are_for_each_side(
  recorders: [Recorder; 2],
  comparisons: [Comparison; 2],
  limit: Duration,
) -> Bool {
  every i in 0..2 {
    recorders[i].side == Side.all[i]
      and comparisons[i].side == Side.all[i]
      and comparisons[i].limit == limit
  }
}

pub fn Meeting.new(setup: Setup) -> Meeting {
  limit = setup.limits.silence
  comparisons = [Comparison.new(:main, limit), Comparison.new(:backup, limit)]
  main = Recorder.new(:main, setup.main_format, setup.limits)
  backup = Recorder.new(:backup, setup.backup_format, setup.limits)
  Meeting { setup, recorders: [main, backup], comparisons }
}

pub fn Meeting.recorder(self, side: Side) -> read Recorder { @recorders[Int(side)] }

pub fn Meeting.apply(edit self, event: Event) -> List<Notice> {
  claim @told == old @told + result and are_founded(result, @recorders)
  claim every i in 0..2 { are_reported((old @recorders)[i], @recorders[i], result) }

  // A new file raises no alarm, and nor does an ordinary write, unless a check finds its input
  // dead.
  claim if event is :file(_, file)
      and file.presence is not :overwritten
      and file.cut_to is none
      and file.holes.is_empty() {
    notices.adds_no_alarm([], result)
  }

  claim if event is :wrote(side, _) {
    every began: List<Duration> {
      if @recorder(side).track.is_ordinary(began) { are_only_for_inputs(result) }
    }
  }

  var told = List<Notice>()
  match event {
    :file(side, file) => @recorders[Int(side)].update_file(file, edit told)
    :wrote(side, write) => {
      @now = max(@now, write.at)
      @hush.hear(side, write, @setup.format(side))
      @recorders[Int(side)].add(write, @now, edit told)
      proof all_stay_true(@comparisons, old @recorders, @recorders)
      check_inputs(edit @recorders, edit @comparisons, @setup.limits, @now, edit told)
    }
  }

  @told = proof_only(@told + told)
  proof clerk_is_up_to_date(old @told, told, old @recorders, @recorders)
  told
}

// Lets time pass. Time when the watcher wasn't running doesn't count toward a stall, since the
// recorders' writes in that time haven't been looked at yet.
pub fn Meeting.tick(edit self, now: Duration) -> List<Notice> {
  claim @told == old @told + result

  // It only repeats an input's alarm while that stands, and takes no change of file for a stall.
  claim every notice in result {
    match notice {
      :trouble(side, :input(_), _) => @recorder(side).is_dead()
      :trouble(side, :stall, _) => (old self).recorder(side).may_be_stalled(@now)
      else => not notice.is_alarm()
    }
  }

  // A recorder that has been watched for longer than the limit without writing is reported.
  claim @now == max(old @now, now) and every before in old @recorders {
    if before.is_overdue((now - old @last_tick).clamp(0s, 2s), @now) {
      before.has_stall_told(result)
    }
  }

  var told = List<Notice>()
  passed = max(now - @last_tick, 0s)
  if passed > longest_tick {
    told.push(:away(@last_tick))
    @woke_at = now
  }

  @last_tick += passed
  @now = max(@now, now)
  watched = min(passed, longest_tick)
  @recorders[0].tick(watched, @now, edit told)
  @recorders[1].tick(watched, @now, edit told)

  if @hush.check(@written_until()) is some(since) { told.push(:hush(since)) }

  @told = proof_only(@told + told)
  proof reminders_change_nothing(told, @recorders)
  proof clerk_is_up_to_date(old @told, told, old @recorders, @recorders)
  told
}

// The time that it takes to read a backlog is the watcher's delay, and not the recorder's.
pub fn Meeting.restart_stall_timer(edit self, side: Side) {
  @recorders[Int(side)].restart_stall_timer()
}

// Takes up a meeting that was last watched at this time. Alarms that still stand are told again.
pub fn Meeting.resume(edit self, last_watched: Duration) {
  @last_tick = last_watched
  @now = max(@now, last_watched)
  for edit recorder in @recorders { recorder.remind_at_next_tick() }
}

fn Meeting.written_until(self) -> Duration {
  max(@recorder(:main).track.settled, @recorder(:backup).track.settled)
}

// Whether each recorder has either written all of its sound up to this time, or stalled. A disk
// that has slept may be slow to answer, so it gets the longest wait before its backlog is given up.
pub fn Meeting.is_complete_until(self, end: Duration) -> Bool {
  is_waking = @woke_at is some(at) and @now - at <= @setup.limits.stall
  @recorders.all(
    recorder => recorder.track.settled >= end or (recorder.is_stalled() and not is_waking)
  )
}

// Decides all that's still open, since no more writes will come.
pub fn Meeting.finish(edit self) -> List<Notice> {
  claim @told == old @told + result and are_founded(result, @recorders)
  claim every i in 0..2 { are_reported((old @recorders)[i], @recorders[i], result) }

  claim every on_main: List<Duration> {
    every on_backup: List<Duration> {
      if @recorder(:main).track.is_ordinary(on_main)
          and @recorder(:backup).track.is_ordinary(on_backup) {
        are_only_for_inputs(result)
      }
    }
  }

  var told = List<Notice>()
  @recorders[0].finish(@now, edit told)
  @recorders[1].finish(@now, edit told)
  proof all_stay_true(@comparisons, old @recorders, @recorders)
  check_inputs(edit @recorders, edit @comparisons, @setup.limits, @now, edit told)
  @told = proof_only(@told + told)
  proof clerk_is_up_to_date(old @told, told, old @recorders, @recorders)
  told
}

pub fn Meeting.spans(self, start: Duration, end: Duration) -> List<spans.Span> {
  spans.cut(@recorder(:main).track, @recorder(:backup).track, start, end)
}

proof fn all_stay_true(comparisons: [Comparison; 2], before: [Recorder; 2], after: [Recorder; 2]) {
  require every each in comparisons { each.is_true_to(before[0].track, before[1].track) }
  require after[0].track.continues(before[0].track) and after[1].track.continues(before[1].track)

  claim every each in comparisons { each.is_true_to(after[0].track, after[1].track) }

  // A track only grows past what its checks have seen.
  prove every each in comparisons { each.is_true_to(after[0].track, after[1].track) } by {
    comparison.stays_true(each, before[0].track, before[1].track, after[0].track, after[1].track)
  }
}

proof fn reminders_change_nothing(told: [Notice], recorders: [Recorder; 2]) {
  require every notice in told {
    notice is not :mended(_, :input(_))
      and if notice is :trouble(side, :input(_), _) { recorders[Int(side)].is_dead() }
  }

  claim tell_of(told, recorders, recorders)

  if told.size > 0 { reminders_change_nothing(told[..told.size - 1], recorders) }
}

proof fn clerk_is_up_to_date(
  earlier: [Notice],
  told: [Notice],
  before: [Recorder; 2],
  after: [Recorder; 2],
) {
  require shows_dead(earlier, :main, false) == before[0].is_dead()
    and shows_dead(earlier, :backup, false) == before[1].is_dead()
  require tell_of(told, before, after)

  claim shows_dead(earlier + told, :main, false) == after[0].is_dead()
    and shows_dead(earlier + told, :backup, false) == after[1].is_dead()

  // For each side, the new notices take up from the old ones.
  notices.latest_word_of_both(earlier, told, :main)
  notices.latest_word_of_both(earlier, told, :backup)
}

// Passes on to each recorder what its checks find in the sound that's newly placed.
fn check_inputs(
  edit recorders: [Recorder; 2],
  edit comparisons: [Comparison; 2],
  limits: Limits,
  now: Duration,
  edit told: List<Notice>,
) {
  proved require are_for_each_side(recorders, comparisons, limits.silence)
    and notices.adds_no_word([], told, none)
  proved require every i in 0..2 {
    comparisons[i].is_true_to(recorders[0].track, recorders[1].track)
      and is_judged_on(recorders[i], comparisons[i])
  }

  claim are_for_each_side(recorders, comparisons, limits.silence)
  claim every i in 0..2 {
    comparisons[i].is_up_to_date(recorders[0].track, recorders[1].track)
      and is_judged_on(recorders[i], comparisons[i])
      and are_reported((old recorders)[i], recorders[i], told)
  }

  claim tell_of(told, old recorders, recorders) and are_founded(told, recorders)
  claim if are_only_for_inputs(old told) { are_only_for_inputs(told) }

  proof notices.latest_word_stands([], told, none)
  on_main = comparisons[0].catch_up(recorders[0].track, recorders[1].track)
  on_backup = comparisons[1].catch_up(recorders[0].track, recorders[1].track)
  recorders[0].judge(on_main, comparisons[0].missed_voices() > limits.slack, now, edit told)
  recorders[1].judge(on_backup, comparisons[1].missed_voices() > limits.slack, now, edit told)
}
