// Allows for a recorder's clock being a little fast or slow.

// A sound card's clock is taken to be right to one part in this many.
const drift_ratio = 2000

// A single piece needs a wider limit, in percent. Its ends are rounded to whole frames, and jitter
// may take a little of its time too.
const longest_piece_percent = 101

// The most that a clock may gain or lose in this much sound.
pub fn most_in(length: Duration) -> Duration { length / drift_ratio }

// Whether a piece of sound has been given less time than a fast clock would explain.
pub fn is_squeezed(length: Duration, time: Duration) -> Bool {
  length > time * longest_piece_percent / 100
}

// Sound of this `length` was `amount` short of its time, by more than the slack. That was put down
// to a slow clock and made up evenly, but it may really have been lost at any one moment.
pub data Shortfall { start: Duration, length: Duration, amount: Duration }

// Returns what goes with `part`, of an amount that's spread evenly over `whole`.
pub fn share(amount: Duration, part: Duration, whole: Duration) -> Duration {
  claim 0s <= result <= max(amount, 0s)

  if part >= whole { return max(amount, 0s) }
  if part <= 0s or amount <= 0s { return 0s }
  1us * (amount.micros().mul_div(part.micros(), whole.micros(), :floor) else never)
}

// How a write stands to the clock. It has `length` of sound, and drifts together with a `backlog`
// that's at least as long. That could begin `lag` later than it's to be placed, or has to begin
// earlier if `lag` is negative.
pub data Drift { length: Duration, backlog: Duration, lag: Duration }

// How much of the lag the clock can account for.
fn Drift.amount(self) -> Duration { min(@lag.abs(), most_in(@backlog)) }

// A lag of more than the slack is recorded, since it may have been a real loss.
pub fn Drift.shortfall(self, start: Duration, slack: Duration) -> Shortfall? {
  if @lag > slack { Shortfall { start, length: @backlog, amount: @amount() } } else { none }
}

// Returns the time that the write gets on top of its length, which is negative if it gets less.
pub fn Drift.correction(self, is_in_shortfall: Bool, slack: Duration) -> Duration {
  // A backlog that has drifted by more than the slack has that spread evenly over its writes.
  if @backlog > @length {
    is_slow = is_in_shortfall and @lag > 0s
    is_fast = -@lag - @amount() <= slack < -@lag
    if is_slow { return share(@amount(), @length, @backlog) }
    if is_fast { return -share(@amount(), @length, @backlog) }
  }

  // Otherwise a slow clock is made up for a little at a time. A fast one needs nothing here, since
  // no sound is placed later than its write.
  @lag.clamp(0s, most_in(@length))
}
