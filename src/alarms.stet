// The alarms that stand for one recorder.
import ./notices { Notice, Trouble }
import ./spans { Side }

// An alarm is repeated this often until its cause is mended.
pub const reminder_interval = 1m

data Alarm { trouble: Trouble, since: Duration, told_at: Duration }

pub type Alarms { pub readonly side: Side, standing: List<Alarm> = [] }

pub fn Alarms.new(side: Side) -> Alarms { Alarms { side } }

pub spec fn Alarms.has(self, trouble: Trouble) -> Bool {
  any alarm in @standing { alarm.trouble == trouble }
}

pub fn Alarms.raise(
  edit self,
  trouble: Trouble,
  since: Duration,
  now: Duration,
  edit told: List<Notice>,
) {
  claim @side == old @side
    and every each: Trouble { @has(each) == (each == trouble or (old self).has(each)) }
  claim told
    == if (old self).has(trouble) { old told } else { old told + [:trouble(@side, trouble, since)] }

  if @standing.any(alarm => alarm.trouble == trouble) { return }
  @standing.push(Alarm { trouble, since, told_at: now })
  told.push(:trouble(@side, trouble, since))
}

pub fn Alarms.clear(edit self, trouble: Trouble, edit told: List<Notice>) {
  claim @side == old @side
    and every each: Trouble { @has(each) == (each != trouble and (old self).has(each)) }
  claim told
    == if (old self).has(trouble) { old told + [:mended(@side, trouble)] } else { old told }

  if not @standing.any(alarm => alarm.trouble == trouble) { return }
  @standing.retain(alarm => alarm.trouble != trouble)
  told.push(:mended(@side, trouble))
}

// Once a dead input `has_changed`, it gets the words for deafness, which are true of any.
pub fn Alarms.remind(edit self, now: Duration, has_changed: Bool, edit told: List<Notice>) {
  claim @side == old @side and every each: Trouble { @has(each) == (old self).has(each) }

  // It only repeats alarms that stand.
  claim (old told).is_prefix_of(told)
    and every i in (old told).size..told.size { @is_reminder(told[i]) }

  for index in 0..@standing.size {
    edit alarm = @standing[index]
    if now - alarm.told_at < reminder_interval { continue }
    alarm.told_at = now
    trouble: Trouble = if has_changed and alarm.trouble is :input(_) {
      :input(:deafness)
    } else {
      alarm.trouble
    }

    told.push(:trouble(@side, trouble, alarm.since))
  }
}

pub spec fn Alarms.is_reminder(self, notice: Notice) -> Bool {
  :trouble(side, trouble, _) = notice else return false
  side == @side and any alarm in @standing { (alarm.trouble is :stall) == (trouble is :stall) }
}

pub fn Alarms.remind_at_next_tick(edit self) {
  claim @side == old @side and every each: Trouble { @has(each) == (old self).has(each) }

  for edit alarm in @standing { alarm.told_at -= reminder_interval }
}
