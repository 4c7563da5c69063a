// Watches a meeting. A task follows each recorder, and one loop owns the Meeting and tells the
// clerk.
import io
import queue { Queue }
import sockets { SignalQueue }
import system
import tasks
import ./archive { Archive }
import ./journal { Entry, Run }
import ./follower { News, Source }
import ./meeting { Meeting }
import ./notices { Notice, WallClock }
import ./stopwatch { Stopwatch }

const tick_interval = 100ms

// Saving no more often than this keeps the syncs from disturbing a recorder on the same disk. What
// a power cut loses from the journal is read from the recordings again.
const save_interval = 1s

// How long the journal's disk gets at the end.
const last_save_limit = 10s

shared port Inbox = Queue<News> { handle }

fn inbox(take request: queue.Request<News>) -> queue.Response<News> { Inbox.handle(request) }

type Batch = List<Entry>

// Entries wait here for as long as the journal's disk is slow, so that it never delays a warning.
shared port Unsaved = Queue<Batch> { handle }

fn unsaved(take request: queue.Request<Batch>) -> queue.Response<Batch> { Unsaved.handle(request) }

pub data Watch {
  run: Run,
  meeting: Meeting,
  clock: WallClock,
  stopwatch: Stopwatch,
  batch: List<Entry> = [],
  is_output_lost: Bool = false,
}

fn Watch.save_batch(edit self, take last: Entry) {
  @batch.push(last)
  _ = queue.put(unsaved, replace(edit @batch, []))
}

// When the meeting ended, and whether all of it reached the journal.
pub data Outcome { end: Duration, is_saved: Bool }

// Watches until a signal comes or the stopwatch reaches `planned_end`.
pub fn Watch.keep(
  edit self,
  sources: [Source],
  kept: Archive,
  planned_end: Duration?,
  signals: SignalQueue,
) -> Outcome {
  with Inbox = Queue<News>.new(1024), Unsaved = Queue<Batch>.new(system.no_limit) {
    tasks.cancel_when(
      () => {
        @save_batch(:started(@run))
        end = @follow_recorders(sources, planned_end, signals)
        @save_batch(:stopped(end))
        queue.close(unsaved)

        // The other task cuts this short, by ending once it has saved everything.
        Outcome { end, is_saved: tasks.sleep(last_save_limit) is :canceled }
      },
      () => kept.keep_journal(
        () => queue.pop_many(unsaved, system.no_limit),
        reason => { _ = queue.put(inbox, :notice(:unsaved(reason))) },
      ),
    )
  }
}

// Returns when the meeting ended.
fn Watch.follow_recorders(
  edit self,
  sources: [Source],
  planned_end: Duration?,
  signals: SignalQueue,
) -> Duration {
  (stopwatch, known) = (@stopwatch, copy @meeting)
  tasks.cancel_when(
    () => @run_until_stopped(planned_end, signals),
    () => {
      _ = tasks.map(sources, source => {
        follower.follow(source, known.recorder(source.side), stopwatch, news => {
          _ = queue.put(inbox, news)
        })
      })
    },
  )
}

fn Watch.run_until_stopped(edit self, planned_end: Duration?, signals: SignalQueue) -> Duration {
  // What's found in the last writes is told too.
  claim after Meeting.apply(_, _) returned notices { Watch.tell(_, notices) called }
  claim any Meeting.finish(_) returned notices { Watch.tell(_, notices) called }

  var end = @meeting.now, saved_at = @stopwatch.now()
  @tell([:watching])
  while planned_end != end {
    is_stopped = signals.next(wait: tick_interval) is not none
    @take_news()
    now = @let_time_pass()
    end = min(now, planned_end else now)
    if is_stopped or @is_output_lost { break }
    if end - saved_at >= save_interval {
      @save_batch(:running(end))
      saved_at = end
    }
  }

  @wait_for_buffers(end, signals)
  @tell(@meeting.finish())
  end
}

// Returns the time.
fn Watch.let_time_pass(edit self) -> Duration {
  claim any Meeting.tick(_, _) returned notices { Watch.tell(_, notices) called }

  now = @stopwatch.now()
  @tell(@meeting.tick(now))
  now
}

// The end of the meeting is still in the recorders' buffers, or in a backlog that takes any time to
// read. They may be switched off at any moment now, so a stall is no longer news.
fn Watch.wait_for_buffers(edit self, end: Duration, signals: SignalQueue) {
  @tell([:ending])

  // Even a recorder that has stopped gets another look, in case a file has just left its folder.
  looked_by = @stopwatch.now() + follower.look_interval * 2
  while @stopwatch.now() < looked_by or not @meeting.is_complete_until(end) {
    if signals.next(wait: tick_interval) is not none { return }
    @take_news()
    _ = @meeting.tick(@stopwatch.now())
  }
}

fn Watch.take_news(edit self) {
  claim after Meeting.apply(_, _) returned notices { Watch.tell(_, notices) called }

  for news in queue.drain(inbox) {
    match news {
      :event(event) => {
        @batch.push(:saw(event))
        @tell(@meeting.apply(event))
      }
      :notice(notice) => @tell([notice])
      :reading(side) => @meeting.restart_stall_timer(side)
    }
  }
}

fn Watch.tell(edit self, notices: [Notice]) {
  claim every notice in notices { Watch.print(_, notice) called }

  for notice in notices { @print(notice) }
}

// A watcher that nobody can hear mustn't seem to be at work, so a failure here ends the watch.
fn Watch.print(edit self, notice: Notice) {
  claim @is_output_lost
    or any Notice.line(given, _, _) returned line {
      given == notice and any io.write_stdout(bytes) returned _ { bytes.ends_with("{line}\n") }
    }

  bell = if notice.is_alarm() and Terminal.is_terminal(:output) { "\u{7}" } else { "" }
  io.write_stdout("{bell}{notice.line(@clock, @stopwatch.now())}\n") catch _ {
    @is_output_lost = true
  }
}
