// What the claims about a track mean: what an ordinary recorder does, whose changes of file raise
// no alarm, and what may go with a loop.
part of track

// A write, with the length of its sound.
pub data Arrival { file: FileId, at: Duration, length: Duration }

// This is 114 years, and keeps the sums within a Duration's range.
const far = 1_000_000h

// When the sound of the first `count` writes had all been recorded.
spec fn made_micros(arrivals: [Arrival], began: [Duration], count: Int) -> Int {
  if not 0 < count <= min(arrivals.size, began.size) { return began.first()?.micros() else 0 }
  began[count - 1].micros() + arrivals[count - 1].length.micros()
}

// Whether the writes so far could be an ordinary recorder's, if `began` has the time at which each
// one's sound really began. The watcher isn't told that, so the claims are for every such list.
pub spec fn Track.is_ordinary(self, began: [Duration]) -> Bool {
  @arrivals.size <= began.size and @limits.slack <= far and every i in 0..@arrivals.size {
    -far <= began[i]
      and @arrivals[i].at <= far
      and @arrivals[i].length >= 0s
      and is_on_time(@arrivals, began, i, @limits.slack)
      and every j in 0..i {
        @arrivals[j].at <= @arrivals[i].at
          and if @arrivals[j].file == @arrivals[i].file {
            @arrivals[i - 1].file == @arrivals[i].file
          }
      }
  }
}

// Sound is only lost at a change of file, and that loss and the write's delay are together no more
// than the slack.
spec fn is_on_time(arrivals: [Arrival], began: [Duration], index: Int, slack: Duration) -> Bool {
  if not 0 <= index < min(arrivals.size, began.size) { return false }
  loss = began[index].micros() - made_micros(arrivals, began, index)
  delay = arrivals[index].at.micros() - made_micros(arrivals, began, index + 1)
  is_same_file = index > 0 and arrivals[index - 1].file == arrivals[index].file
  (if is_same_file { loss == 0 } else { loss >= 0 })
    and delay >= 0
    and loss + delay <= slack.micros()
}

spec fn Track.placed(self) -> Int { @arrivals.size - @waiting.size }

// Whether the writes are being placed in the order that they came.
spec fn Track.is_in_order(self) -> Bool {
  placed = @placed()
  placed >= 0
    and @last_write_at == @arrivals.last()?.at
    and @file == @arrivals.get(placed - 1)?.file
    and every i, each in @waiting {
      @arrivals[placed + i]
        == Arrival { file: each.write.file, at: each.write.at, length: each.length }
    }
}

// A file has one gap at most, since that makes up all the lag, and a squeeze only gives back what a
// gap or a stretch took.
spec fn Track.is_in_step(self, began: [Duration]) -> Bool {
  latest = @arrivals.get(@placed() - 1) else return true
  slack = @limits.slack.micros()
  ahead = @settled.micros() - made_micros(@arrivals, began, @placed())
  @settled <= latest.at
    and ahead >= -slack
    and ahead + @surplus.micros() <= slack
    and (@unreported_loss == 0s or (ahead >= 0 and @unreported_loss.micros() <= 2 * slack))
}

// Whether the piece that was recorded at this time has the start of a loop. That's so only if a
// later piece says that its loop began that far back, and less than 2 s of sound lies between the
// two. This shares no test and no constant with the code.
pub spec fn has_start_of_loop(recorded: Track, moment: Duration) -> Bool {
  Format { encoding, rate, channels } = recorded.format
  any i, later in recorded.pieces {
    later.start > moment
      and bytes_after(recorded.pieces[..i], moment)
        < min(later.loop_lead, 2 * rate * channels * encoding.width)
  }
}

// How many bytes there are in those of these pieces that begin after this time.
spec fn bytes_after(pieces: [Piece], moment: Duration) -> Int {
  pieces.sum(piece => if piece.start > moment { piece.to - piece.from } else { 0 })
}
