// Feeds one recorder's checks with all that's been placed in time.
import ./inputs { Check, Fault, Proven }
import ./rules
import ./spans { Side, Span, is_true_of }
import ./track { Track }

// A check, and how far into the meeting it has got.
pub type Progress { pub readonly check: Check, pub readonly at: Duration = 0s }
  // It has seen all of the time so far, once and in order.
  claim spans.run_to(@check.seen, @at)

// The times at which the rules say that this check's fault passed the limit.
pub spec fn Progress.signals(self) -> [Proven] {
  rules.signals_in(@check.seen, @check.side, @check.fault, @check.limit)
}

pub spec fn is_compared(fault: Fault) -> Bool { fault is :silence | :hum | :deafness }

// How far the tracks that this check needs are settled.
spec fn Progress.horizon(self, main: Track, backup: Track) -> Duration {
  own = if @check.side is :main { main.settled } else { backup.settled }
  max(if is_compared(@check.fault) { min(main.settled, backup.settled) } else { own }, 0s)
}

spec fn Progress.is_true_of(self, span: Span, main: Track, backup: Track) -> Bool {
  needs_both = is_compared(@check.fault)
  (if needs_both or @check.side is :main { is_true_of(span.main, main, span.start, span.end) })
    and (if needs_both or @check.side is :backup {
      is_true_of(span.backup, backup, span.start, span.end)
    })
}

// Whether all that the check has seen is what these tracks have, and can't change any more.
spec fn Progress.is_true_to(self, main: Track, backup: Track) -> Bool {
  @at <= @horizon(main, backup) and every span in @check.seen { @is_true_of(span, main, backup) }
}

// A check never skips a time that the other recorder may yet write, so a stall there only puts off
// the comparison.
fn Progress.catch_up(edit self, main: Track, backup: Track) -> List<Proven> {
  proved require @is_true_to(main, backup)
  claim @check.side == old @check.side
    and @check.fault == old @check.fault
    and @check.limit == old @check.limit
  claim @is_true_to(main, backup) and @at == @horizon(main, backup)
  claim @signals() == (old self).signals() + result
  claim every proven in result { old @at < proven.passed_at <= @at }

  own = if @check.side is :main { main.settled } else { backup.settled }
  until = if @check.fault.needs_other { min(main.settled, backup.settled) } else { own }
  fresh = spans.cut(main, backup, @at, until)
  @at = max(@at, until)
  @check.follow(fresh)
}

pub type Comparison {
  pub readonly side: Side,
  pub readonly limit: Duration,
  pub readonly checks: List<Progress>,
}
  // There's a check for each fault.
  claim @checks.size == Fault.all.size and every i in 0..@checks.size {
    @checks[i].check.fault == Fault.all[i]
      and @checks[i].check.side == @side
      and @checks[i].check.limit == @limit
  }

pub fn Comparison.new(side: Side, limit: Duration) -> Comparison {
  require limit > 0s
  claim result.side == side and result.limit == limit
  claim every progress in result.checks { progress.at == 0s and progress.check.seen.size == 0 }

  checks = Fault.all.map(fault => Progress { check: Check.new(side, fault, limit) })
  Comparison { side, limit, checks }
}

pub spec fn Comparison.is_true_to(self, main: Track, backup: Track) -> Bool {
  every progress in @checks { progress.is_true_to(main, backup) }
}

// Whether each check has seen just what these tracks have, as far as they're settled.
pub spec fn Comparison.is_up_to_date(self, main: Track, backup: Track) -> Bool {
  @is_true_to(main, backup)
    and every progress in @checks { progress.at == progress.horizon(main, backup) }
}

pub spec fn Comparison.has_signaled(self, proven: Proven) -> Bool {
  any progress in @checks { progress.signals().has(proven) }
}

// What the check for this fault has seen.
pub spec fn Comparison.seen(self, fault: Fault) -> [Span] { @checks[Int(fault)].check.seen }

// Returns the faults that have passed the limit since the last call.
pub fn Comparison.catch_up(edit self, main: Track, backup: Track) -> List<Proven> {
  proved require @is_true_to(main, backup)
  claim @side == old @side and @limit == old @limit and @is_up_to_date(main, backup)
  claim every proven: Proven {
    @has_signaled(proven) == ((old self).has_signaled(proven) or result.has(proven))
  }

  claim every proven in result {
    0s < proven.passed_at <= if @side is :main { main.settled } else { backup.settled }
  }

  var found = List<Proven>()
  for index in 0..@checks.size {
    invariant @checks.size == Fault.all.size and every i in 0..@checks.size {
      @checks[i].check.fault == Fault.all[i]
        and @checks[i].check.side == @side
        and @checks[i].check.limit == @limit
    }

    invariant every i in index..@checks.size { identical(@checks[i], (old @checks)[i]) }

    invariant every proven in found {
      0s < proven.passed_at <= if @side is :main { main.settled } else { backup.settled }
    }

    found.append(@checks[index].catch_up(main, backup))
  }

  found
}

// How much of the other's voices this recorder has missed since it last heard the room.
pub fn Comparison.missed_voices(self) -> Duration {
  @checks[Int(Fault.deafness)].check.evidence.amount
}

pub proof fn stays_true(
  comparison: Comparison,
  main: Track,
  backup: Track,
  later_main: Track,
  later_backup: Track,
) {
  require comparison.is_true_to(main, backup)
  require later_main.continues(main) and later_backup.continues(backup)

  claim comparison.is_true_to(later_main, later_backup)

  prove every progress in comparison.checks { progress.is_true_to(later_main, later_backup) } by {
    spans.are_within(progress.check.seen, progress.at)
  }
}
