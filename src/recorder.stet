// All that's known about one recorder, and the alarms that it has raised.
import ./catalog { Catalog, File }
import ./inputs { Proven }
import ./limits { Limits }
import ./notices { Notice, Trouble }
import ./outage { Outage }
import ./pcm { Format }
import ./spans { Side }
import ./track { FileId, Finding, Track, Write }

// An alarm is repeated this often until its cause is mended.
const reminder_interval = 1m

data Alarm { trouble: Trouble, since: Duration, told_at: Duration }

pub type Recorder {
  side: Side,
  limits: Limits,
  pub readonly catalog: Catalog = Catalog.new(),
  pub readonly track: Track,
  // The files that have part of the meeting.
  used_files: Set<FileId> = Set(),
  // How long it has been watched since it last wrote.
  idle: Duration = 0s,
  alarms: List<Alarm> = [],
  // The outage that an alarm stands for, and those that the clerk was told of before.
  outage: Outage? = none,
  past_outages: List<Outage> = [],
  surplus_told_at: Duration? = none,
}

pub fn Recorder.new(side: Side, format: Format, limits: Limits) -> Recorder {
  Recorder { side, limits, track: Track.new(format, limits) }
}

pub fn Recorder.update_file(edit self, file: File, edit told: List<Notice>) {
  presence_before = @catalog.files.get(file.id)?.presence
  @catalog.put(file)
  if not @used_files.has(file.id) or presence_before == file.presence { return }
  match file.presence {
    :present => {}
    :left => told.push(:left(@side, file.name))
    :overwritten => told.push(:overwritten(@side, file.name))
  }
}

pub fn Recorder.add(edit self, write: Write, now: Duration, edit told: List<Notice>) {
  claim @track.continues(old @track)

  @catalog.follow_to(write.file, write.to)
  @idle = 0s
  @clear(:stall, edit told)
  if @used_files.add(write.file) { told.push(:new_file(@side, @catalog.file(write.file).name)) }
  findings = @track.add(write)
  @report(findings, now, edit told)
}

pub fn Recorder.finish(edit self, now: Duration, edit told: List<Notice>) {
  claim @track.continues(old @track)

  findings = @track.finish()
  @report(findings, now, edit told)
}

fn Recorder.report(edit self, findings: [Finding], now: Duration, edit told: List<Notice>) {
  for finding in findings {
    match finding {
      :lost(amount, until) => told.push(:lost(@side, amount, until))
      :surplus => {
        // With the wrong format, this is found again every second or so.
        if @surplus_told_at is some(last) and now - last < reminder_interval { continue }
        @surplus_told_at = now
        told.push(:surplus(@side))
      }
    }
  }
}

// Passes on what the checks have found, with one alarm for each outage. An input that has missed
// some voices has to hear some before its alarm is called off, or it might soon get another.
pub fn Recorder.judge(
  edit self,
  found: [Proven],
  has_missed_voices: Bool,
  now: Duration,
  edit told: List<Notice>,
) {
  for proven in found.sorted_by(proven => proven.passed_at) {
    @follow_outage(proven.passed_at, edit told)
    @take_up(proven, now, edit told)
  }

  if has_missed_voices and edit @outage is some(standing) { standing.wait_for_voices() }
  @follow_outage(@track.settled, edit told)
}

// A comparison waits for the other recorder, so it may find a fault that's long over.
fn Recorder.take_up(edit self, proven: Proven, now: Duration, edit told: List<Notice>) {
  var probe = Outage.new(proven)
  probe.follow(@track, @outage?.first.since else @track.settled)
  if probe.has_ended() and @past_outages.any(past => probe.overlaps(past)) { return }

  if @outage is none {
    @outage = Outage.new(proven)
    @raise(:input(proven.fault), proven.since, now, edit told)
  } else if edit @outage is some(standing) and not probe.has_ended() {
    standing.include(proven.fault)
  } else {
    // It ended before the standing one began, so an "ok" would mislead.
    @past_outages.push(probe)
    told.push(:trouble(@side, :input(proven.fault), proven.since))
  }
}

fn Recorder.follow_outage(edit self, end: Duration, edit told: List<Notice>) {
  edit standing = @outage else return
  standing.follow(@track, end)
  if not standing.has_ended() { return }
  fault = standing.first.fault
  @past_outages.push(standing)
  @outage = none
  @clear(:input(fault), edit told)
}

pub fn Recorder.restart_stall_timer(edit self) { @idle = 0s }

pub fn Recorder.is_stalled(self) -> Bool { @idle > @track.rhythm.patience(@limits) }

// Lets time pass. `watched` is how much of it the watcher was running for.
pub fn Recorder.tick(edit self, watched: Duration, now: Duration, edit told: List<Notice>) {
  // Past the limit, the clerk is told of a stall or already has been, whatever has been learned.
  claim if min(old @idle + watched, now - (@track.last_write_at else 0s)) > @limits.stall {
    (any alarm in old @alarms { alarm.trouble is :stall })
      or any notice in told { notice is :trouble(_, :stall, _) }
  }

  since = @track.last_write_at else 0s
  @idle = min(@idle + watched, now - since)
  if @is_stalled() { @raise(:stall, since, now, edit told) }
  for edit alarm in @alarms {
    if now - alarm.told_at < reminder_interval { continue }
    alarm.told_at = now

    // The words for deafness are true of any dead input.
    has_changed = alarm.trouble is :input(_) and @outage?.has_changed == true
    trouble: Trouble = if has_changed { :input(:deafness) } else { alarm.trouble }
    told.push(:trouble(@side, trouble, alarm.since))
  }
}

pub fn Recorder.remind_at_next_tick(edit self) {
  for edit alarm in @alarms { alarm.told_at -= reminder_interval }
}

fn Recorder.raise(
  edit self,
  trouble: Trouble,
  since: Duration,
  now: Duration,
  edit told: List<Notice>,
) {
  if @alarms.any(alarm => alarm.trouble == trouble) { return }
  @alarms.push(Alarm { trouble, since, told_at: now })
  told.push(:trouble(@side, trouble, since))
}

fn Recorder.clear(edit self, trouble: Trouble, edit told: List<Notice>) {
  index = @alarms.find_where(alarm => alarm.trouble == trouble) else return
  _ = @alarms.remove(index)
  told.push(:mended(@side, trouble))
}
