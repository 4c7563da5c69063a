// Watches a meeting. A task follows each recorder, and one loop owns the Meeting and tells the
// clerk.
import io
import queue { Queue }
import sockets { SignalQueue }
import tasks
import ./follower { News, Source }
import ./meeting { Meeting }
import ./notices { Notice, WallClock }
import ./stopwatch { Stopwatch }

const tick_interval = 100ms

shared port Inbox = Queue<News> { handle }

fn inbox(take request: queue.Request<News>) -> queue.Response<News> { Inbox.handle(request) }

pub data Watch { meeting: Meeting, clock: WallClock, stopwatch: Stopwatch }

// Watches until a signal comes or the stopwatch reaches `planned_end`, and returns when that was.
pub fn Watch.run(
  edit self,
  sources: [Source],
  planned_end: Duration,
  signals: SignalQueue,
) -> Duration {
  stopwatch = @stopwatch
  catalogs = sources.map(source => @meeting.recorder(source.side).catalog)
  with Inbox = Queue<News>.new(1024) {
    tasks.cancel_when(
      () => @keep_watch(planned_end, signals),
      () => {
        _ = tasks.map_index(sources.size, index => {
          follower.follow(sources[index], catalogs[index], stopwatch, news => {
            _ = queue.put(inbox, news)
          })
        })
      },
    )
  }
}

fn Watch.keep_watch(edit self, planned_end: Duration, signals: SignalQueue) -> Duration {
  @tell([:watching])
  while @meeting.now < planned_end and signals.next(wait: tick_interval) is none {
    @take_news()
    @tell(@meeting.tick(@stopwatch.now()))
  }

  end = min(@stopwatch.now(), planned_end)
  @wait_for_buffers(end, signals)
  @tell(@meeting.finish())
  end
}

// The end of the meeting is still in the recorders' buffers. They may be switched off at any moment
// now, so a stall is no longer news.
fn Watch.wait_for_buffers(edit self, end: Duration, signals: SignalQueue) {
  @tell([:ending])
  deadline = end + @meeting.setup.limits.stall
  while not @meeting.is_complete_until(end) and @meeting.now < deadline {
    if signals.next(wait: tick_interval) is not none { return }
    @take_news()
    _ = @meeting.tick(@stopwatch.now())
  }
}

fn Watch.take_news(edit self) {
  for news in queue.drain(inbox) {
    match news {
      :event(event) => @tell(@meeting.apply(event))
      :notice(notice) => @tell([notice])
    }
  }
}

fn Watch.tell(self, notices: [Notice]) {
  for notice in notices {
    bell = if notice.is_alarm() and Terminal.is_terminal(:output) { "\u{7}" } else { "" }
    io.write_stdout("{bell}{notice.line(@clock, @stopwatch.now())}\n")
  }
}
