// All that's known about one recorder, and the alarms that it has raised.
import ./catalog { Catalog, File }
import ./inputs { Change, Fault }
import ./limits { Limits }
import ./notices { Notice, Trouble }
import ./pcm { Format }
import ./spans { Side }
import ./track { FileId, Finding, Track, Write }

// An alarm is repeated this often until its cause is mended.
const reminder_interval = 1m

data Alarm { trouble: Trouble, since: Duration, told_at: Duration }

pub type Recorder {
  side: Side,
  limits: Limits,
  pub readonly catalog: Catalog = Catalog.new(),
  pub readonly track: Track,
  // The files that have part of the meeting.
  used_files: Set<FileId> = Set(),
  // How long it has been watched since it last wrote.
  idle: Duration = 0s,
  alarms: List<Alarm> = [],
  surplus_told_at: Duration? = none,
}

pub fn Recorder.new(side: Side, format: Format, limits: Limits) -> Recorder {
  Recorder { side, limits, track: Track.new(format, limits) }
}

pub fn Recorder.update_file(edit self, file: File, edit told: List<Notice>) {
  presence_before = @catalog.files.get(file.id)?.presence
  @catalog.put(file)
  if not @used_files.has(file.id) or presence_before == file.presence { return }
  match file.presence {
    :present => {}
    :left => told.push(:left(@side, file.name))
    :overwritten => told.push(:overwritten(@side, file.name))
  }
}

pub fn Recorder.add(edit self, write: Write, now: Duration, edit told: List<Notice>) {
  @catalog.follow_to(write.file, write.to)
  @idle = 0s
  @clear(:stall, edit told)
  if @used_files.add(write.file) { told.push(:new_file(@side, @catalog.file(write.file).name)) }
  findings = @track.add(write)
  @report(findings, now, edit told)
}

pub fn Recorder.finish(edit self, now: Duration, edit told: List<Notice>) {
  findings = @track.finish()
  @report(findings, now, edit told)
}

fn Recorder.report(edit self, findings: [Finding], now: Duration, edit told: List<Notice>) {
  for finding in findings {
    match finding {
      :lost(amount, until) => told.push(:lost(@side, amount, until))
      :surplus => {
        // With the wrong format, this is found again every second or so.
        if @surplus_told_at is some(last) and now - last < reminder_interval { continue }
        @surplus_told_at = now
        told.push(:surplus(@side))
      }
    }
  }
}

// Passes on what the check for one fault has found.
pub fn Recorder.judge(
  edit self,
  fault: Fault,
  changes: [Change],
  now: Duration,
  edit told: List<Notice>,
) {
  for change in changes {
    match change {
      :began(since) => @raise(:input(fault), since, now, edit told)
      :ended => @clear(:input(fault), edit told)
    }
  }

  // The check waits for both recorders, but the clerk should hear at once that a repair worked.
  if @track.pieces.last() is some(newest) and fault.is_ruled_out_by(newest.sound) {
    @clear(:input(fault), edit told)
  }
}

pub fn Recorder.restart_stall_timer(edit self) { @idle = 0s }

pub fn Recorder.is_stalled(self) -> Bool { @idle > @track.rhythm.patience(@limits) }

// Lets time pass. `watched` is how much of it the watcher was running for.
pub fn Recorder.tick(edit self, watched: Duration, now: Duration, edit told: List<Notice>) {
  // Past the limit, the clerk is told of a stall or already has been, whatever has been learned.
  claim if min(old @idle + watched, now - (@track.last_write_at else 0s)) > @limits.stall {
    (any alarm in old @alarms { alarm.trouble is :stall })
      or any notice in told { notice is :trouble(_, :stall, _) }
  }

  since = @track.last_write_at else 0s
  @idle = min(@idle + watched, now - since)
  if @is_stalled() { @raise(:stall, since, now, edit told) }
  for edit alarm in @alarms {
    if now - alarm.told_at < reminder_interval { continue }
    alarm.told_at = now
    told.push(:trouble(@side, alarm.trouble, alarm.since))
  }
}

pub fn Recorder.remind_at_next_tick(edit self) {
  for edit alarm in @alarms { alarm.told_at -= reminder_interval }
}

fn Recorder.raise(
  edit self,
  trouble: Trouble,
  since: Duration,
  now: Duration,
  edit told: List<Notice>,
) {
  if @alarms.any(alarm => alarm.trouble == trouble) { return }
  @alarms.push(Alarm { trouble, since, told_at: now })
  told.push(:trouble(@side, trouble, since))
}

fn Recorder.clear(edit self, trouble: Trouble, edit told: List<Notice>) {
  index = @alarms.find_where(alarm => alarm.trouble == trouble) else return
  _ = @alarms.remove(index)
  told.push(:mended(@side, trouble))
}
