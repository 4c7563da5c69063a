// The meeting's clock. It doesn't jump when the date is set, and it keeps counting while the
// machine is asleep, since the meeting goes on.
import unix

pub type Stopwatch { zero: Duration }

pub fn Stopwatch.start(reading: Duration) -> Stopwatch {
  Stopwatch { zero: since_boot() - reading }
}

// It reads whole milliseconds, which is what the journal keeps.
pub fn Stopwatch.now(self) -> Duration { (since_boot() - @zero).round_down(1ms) }

fn since_boot() -> Duration { 1us * (Process.read_clock(:since_boot) / 1000) }
