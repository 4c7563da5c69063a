// All that's known about one recorder, and the alarms that it has raised.
import ./alarms { Alarms, reminder_interval }
import ./catalog { Catalog }
import ./file_record { File }
import ./inputs { Fault, Proven }
import ./limits { Limits }
import ./notices { Notice, adds_no_alarm, adds_no_word, shows_dead }
import ./outage { Outage }
import ./pcm { Format }
import ./spans { Side }
import ./track { FileId, Finding, Track, Write }

pub type Recorder {
  pub readonly side: Side,
  pub readonly limits: Limits,
  pub readonly catalog: Catalog = Catalog.new(),
  pub readonly track: Track,
  // The files that have part of the meeting.
  used_files: Set<FileId> = Set(),
  // How long it has been watched since it last wrote.
  idle: Duration = 0s,
  alarms: Alarms,
  // The outage that an alarm stands for, and those that the clerk was told of before.
  outage: Outage? = none,
  past_outages: List<Outage> = [],
  surplus_told_at: Duration? = none,
  // Every fault that the checks have found.
  pub readonly judged: ProofOnly<List<Proven>> = proof_only([]),
}
  claim @track.limits == @limits
  // Only a write, or a backlog that's being read, starts the wait for a stall again.
  claim every method except [tick, add, restart_stall_timer] { @idle == old @idle }
  // An alarm stands for the input just while there's an outage.
  claim @alarms.side == @side and every fault: Fault {
    @alarms.has(:input(fault)) == (@outage?.first.fault == fault)
  }
  // Each fault that was found has been mended, or else there's an outage that lasts until it is.
  claim every proven in @judged { is_followed_up(proven, @track, @outage) }

spec fn is_followed_up(proven: Proven, recorded: Track, standing: Outage?) -> Bool {
  0s < proven.passed_at <= recorded.settled
    and (outage.is_mended(recorded, proven)
      or (standing is some(each) and each.waits_for(recorded, proven)))
}

pub spec fn Recorder.is_dead(self) -> Bool { @outage is not none }

// Whether the notices that were added to `before` leave the clerk knowing if this input is dead.
pub spec fn Recorder.has_kept_clerk_told(
  self,
  earlier: Recorder,
  before: [Notice],
  after: [Notice],
) -> Bool {
  @side == earlier.side and before.is_prefix_of(after) and every at_first: Bool {
    shows_dead(after, @side.other(), at_first) == shows_dead(before, @side.other(), at_first)
      and if shows_dead(before, @side, at_first) == earlier.is_dead() {
        shows_dead(after, @side, at_first) == @is_dead()
      }
  }
}

// Whether there's an alarm for this recorder's input among the notices that were added to `before`.
pub spec fn Recorder.has_raised(self, before: [Notice], after: [Notice]) -> Bool {
  any i in before.size..after.size { after[i] is :trouble(side, :input(_), _) and side == @side }
}

// Whether the clerk has had an alarm that still stands, or one for an outage that lasted until
// then.
pub spec fn Recorder.was_alarmed_at(self, time: Duration) -> Bool {
  @is_dead() or any past in @past_outages { time <= past.until }
}

pub fn Recorder.new(side: Side, format: Format, limits: Limits) -> Recorder {
  Recorder { side, limits, track: Track.new(format, limits), alarms: Alarms.new(side) }
}

pub fn Recorder.update_file(edit self, file: File, edit told: List<Notice>) {
  claim adds_no_word(old told, told, none)

  before = copy (@catalog.files.get(file.id) else file)
  @catalog.put(file)
  if file.copied is some(copied)
      and before.copied is none
      and @catalog.files.get(copied.of) is some(original) {
    told.push(:copied(@side, file.name, original.name))
  }

  if file.copied is not none or not @used_files.has(file.id) { return }
  if file.has_new_cut(before) { told.push(:cut_short(@side, file.name)) }
  if file.has_new_hole(before) { told.push(:overwritten(@side, file.name)) }
  if file.presence == before.presence { return }
  match file.presence {
    :present => {}
    :left => told.push(:left(@side, file.name))
    :overwritten => told.push(:overwritten(@side, file.name))
  }
}

pub fn Recorder.add(edit self, write: Write, now: Duration, edit told: List<Notice>) {
  claim @track.continues(old @track) and adds_no_word(old told, told, none)
  claim every began: List<Duration> {
    if @track.is_ordinary(began) { adds_no_alarm(old told, told) }
  }

  @catalog.add_write(write)
  @idle = 0s
  @alarms.clear(:stall, edit told)
  if @used_files.add(write.file) { told.push(:new_file(@side, @catalog.file(write.file).name)) }
  findings = @track.add(write)
  @report(findings, now, edit told)
}

pub fn Recorder.finish(edit self, now: Duration, edit told: List<Notice>) {
  claim @track.continues(old @track) and adds_no_word(old told, told, none)
  claim every began: List<Duration> {
    if @track.is_ordinary(began) { adds_no_alarm(old told, told) }
  }

  findings = @track.finish()
  @report(findings, now, edit told)
}

fn Recorder.report(edit self, findings: [Finding], now: Duration, edit told: List<Notice>) {
  claim adds_no_word(old told, told, none)
  claim if findings.is_empty() { told == old told }

  for finding in findings {
    match finding {
      :lost(amount, until) => told.push(:lost(@side, amount, until))
      :surplus => {
        // With the wrong format, this is found again every second or so.
        if @surplus_told_at is some(last) and now - last < reminder_interval { continue }
        @surplus_told_at = now
        told.push(:surplus(@side))
      }
    }
  }
}

// Passes on what the checks have found, with one alarm for each outage. An input that has missed
// some voices has to hear some before its alarm is called off, or it might soon get another.
pub fn Recorder.judge(
  edit self,
  found: [Proven],
  has_missed_voices: Bool,
  now: Duration,
  edit told: List<Notice>,
) {
  proved require every proven in found { 0s < proven.passed_at <= @track.settled }
  claim every proven: Proven {
    @judged.has(proven) == ((old @judged).has(proven) or found.has(proven))
  }

  claim @has_kept_clerk_told(old self, old told, told)

  // Each fault raises an alarm unless the clerk has had one for it, and nothing else raises any.
  claim every proven in found {
    @has_raised(old told, told) or (old self).was_alarmed_at(proven.passed_at)
  }

  claim every i in (old told).size..told.size { is_word_on(told[i], @side, found) }

  in_order = found.sorted_by(proven => proven.passed_at)
  for done, proven in in_order {
    invariant @judged == old @judged + in_order[..done]
    invariant @has_raised(old told, told)
      or (old self).is_dead()
      or (not @is_dead() and @past_outages == old @past_outages)
    invariant every earlier in in_order[..done] {
      @has_raised(old told, told) or (old self).was_alarmed_at(earlier.passed_at)
    }

    @follow_outage(proven.passed_at, edit told)
    @take_up(proven, now, edit told)
  }

  if has_missed_voices and edit @outage is some(standing) { standing.wait_for_voices() }
  @follow_outage(@track.settled, edit told)
}

// Whether this is an "ok" for this input, or an alarm that says just what a check found.
pub spec fn is_word_on(notice: Notice, side: Side, found: [Proven]) -> Bool {
  match notice {
    :mended(which, :input(_)) => which == side
    :trouble(which, :input(fault), since) => which == side
      and any proven in found { proven.fault == fault and proven.since == since }
    else => false
  }
}

// A comparison waits for the other recorder, so it may find a fault that's long over.
fn Recorder.take_up(edit self, proven: Proven, now: Duration, edit told: List<Notice>) {
  proved require 0s < proven.passed_at <= @track.settled
  proved require if @outage is some(standing) { standing.has_reached(@track, proven.passed_at) }
  claim @judged == old @judged + [proven] and @has_kept_clerk_told(old self, old told, told)

  // It gets its own alarm, unless one stands for it already, or it's over and one stood while it
  // lasted.
  claim told == old told + [:trouble(@side, :input(proven.fault), proven.since)]
    or (told == old told
      and @past_outages == old @past_outages
      and @is_dead() == (old self).is_dead()
      and (old self).was_alarmed_at(proven.passed_at))

  @judged = proof_only(@judged + [proven])
  var probe = Outage.new(proven)
  probe.follow(@track, @outage?.first.since else @track.settled)
  if probe.has_ended() and @past_outages.any(past => probe.overlaps(past)) { return }

  if @outage is none {
    @outage = Outage.new(proven)
    @alarms.raise(:input(proven.fault), proven.since, now, edit told)
  } else if edit @outage is some(standing) and not probe.has_ended() {
    standing.include(proven.fault)
  } else {
    // It ended before the standing one began, so an "ok" would mislead.
    @past_outages.push(probe)
    told.push(:trouble(@side, :input(proven.fault), proven.since))
  }
}

fn Recorder.follow_outage(edit self, end: Duration, edit told: List<Notice>) {
  claim if @outage is some(standing) { standing.has_reached(@track, end) }
  claim @judged == old @judged and @has_kept_clerk_told(old self, old told, told)
  claim if not (old self).is_dead() { not @is_dead() and @past_outages == old @past_outages }
  claim every i in (old told).size..told.size { is_word_on(told[i], @side, []) }

  edit standing = @outage else return
  standing.follow(@track, end)
  if not standing.has_ended() { return }

  fault = standing.first.fault
  @past_outages.push(standing)
  @outage = none
  @alarms.clear(:input(fault), edit told)
}

pub fn Recorder.restart_stall_timer(edit self) { @idle = 0s }

pub fn Recorder.is_stalled(self) -> Bool { @idle > @track.rhythm.patience(@limits) }

// Whether it will have been watched for longer than the limit, without writing.
pub spec fn Recorder.is_overdue(self, watched: Duration, now: Duration) -> Bool {
  min(@idle + watched, now - (@track.last_write_at else 0s)) > @limits.stall
}

pub spec fn Recorder.has_stall_told(self, told: [Notice]) -> Bool {
  @alarms.has(:stall)
    or any notice in told { notice is :trouble(side, :stall, _) and side == @side }
}

// Whether it's known to have stalled, or hasn't written for longer than a change of file may take.
// That's the last pause of one file, the slack, and the first pause of the next.
pub spec fn Recorder.may_be_stalled(self, now: Duration) -> Bool {
  wait = now - (@track.last_write_at else 0s)
  @alarms.has(:stall)
    or wait > @limits.stall
    or (@track.rhythm.usual_pause() is some(usual) and wait > usual * 2 + @limits.slack)
}

// Lets time pass. `watched` is how much of it the watcher was running for.
pub fn Recorder.tick(edit self, watched: Duration, now: Duration, edit told: List<Notice>) {
  // Past the limit, the clerk is told of a stall or already has been, whatever has been learned.
  claim if (old self).is_overdue(watched, now) { (old self).has_stall_told(told) }
  claim @idle == min(old @idle + watched, now - (@track.last_write_at else 0s))

  // Within the time that a change of file may take, no stall is raised.
  claim every i in (old told).size..told.size {
    told[i] is :trouble(side, trouble, _)
      and side == @side
      and if trouble is :stall { (old self).may_be_stalled(now) }
  }

  claim adds_no_word(old told, told, if @is_dead() { @side } else { none })

  since = @track.last_write_at else 0s
  @idle = min(@idle + watched, now - since)
  if @is_stalled() { @alarms.raise(:stall, since, now, edit told) }
  @alarms.remind(now, @outage?.has_changed == true, edit told)
}

pub fn Recorder.remind_at_next_tick(edit self) { @alarms.remind_at_next_tick() }
