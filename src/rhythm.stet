// Learns how long a recorder normally pauses between its bursts of writing.
import ./limits { Limits }

// A pause is forgotten after this long, so that the watcher keeps up with a change of habit.
const memory = 5m

// At first every pause counts as normal, since there has been no time for one to come twice.
const learning_time = 1m

// This allows for the time between two looks at a folder, and for a busy machine.
const margin = 2s

// `matched` counts the later pauses that were at least as long.
data Pause { length: Duration, ended: Duration, matched: Int = 0 }

// `pauses` has the longest first.
pub type Rhythm { pauses: List<Pause> = [], first_ended: Duration? = none }

pub fn Rhythm.new() -> Rhythm { Rhythm {} }

// Takes note of a pause in writing that lost no sound.
pub fn Rhythm.learn(edit self, length: Duration, ended: Duration) {
  first = @first_ended else ended
  @first_ended = first
  @remember(length, ended)
  if ended - first < learning_time { @remember(length, ended) }
}

// A pause that's been matched twice can't be needed again, so few are kept. A shorter one may be,
// once the longer ones before it are forgotten.
fn Rhythm.remember(edit self, length: Duration, ended: Duration) {
  for edit pause in @pauses {
    if pause.length <= length { pause.matched += 1 }
  }

  @pauses.retain(pause => pause.matched < 2 and ended - pause.ended < memory)
  @pauses.insert(@pauses.partition_point(pause => pause.length > length), Pause { length, ended })
}

// The longest pause that has come twice. One hiccup doesn't make a habit.
pub fn Rhythm.usual_pause(self) -> Duration? { @pauses.get(1)?.length }

// How long the recorder may go without writing before it counts as stalled.
pub fn Rhythm.patience(self, limits: Limits) -> Duration {
  // Nothing that's learned can put off the alarm past the limit.
  claim result <= limits.stall

  // A change of file has time for the last burst of one file and the first of the next.
  claim if @usual_pause() is some(usual) { result >= min(usual * 2 + limits.slack, limits.stall) }

  pause = @usual_pause() else return limits.stall
  min(pause * 2 + limits.slack + margin, limits.stall)
}
