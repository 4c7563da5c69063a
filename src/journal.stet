// The record of all that the watcher saw, with one entry of JSON on each line. Playing it back
// gives the same Meeting, so the list can be made again, and a watcher that was cut off can carry
// on.
import json { Json }
import time
import zone { Zone }
import ./file_record { File }
import ./meeting { Event, Meeting, Setup }
import ./notices { WallClock }
import ./spans { Side }

// One run of the watcher. `began` is when the meeting did, so it's the same in every run.
pub data Run { began: Moment, main_folder: Text, backup_folder: Text, setup: Setup }

// Whether a run is about the same recordings. Its limits may differ.
pub fn Run.continues(self, earlier: Run) -> Bool {
  @main_folder == earlier.main_folder
    and @backup_folder == earlier.backup_folder
    and Setup { ..@setup, limits: earlier.setup.limits } == earlier.setup
}

pub type Entry = started(Run) | saw(Event) | running(time.Milliseconds) | stopped(time.Milliseconds)

pub Entry is Json { is_saved = true }

pub fn lines(entries: [Entry]) -> Text { entries.map(entry => "{json.encode(entry)}\n").join("") }

// What a journal holds. `run` is the latest, and `end` is the last time that it was known to run.
pub data History {
  run: Run? = none,
  events: List<Event> = [],
  end: Duration = 0s,
  was_stopped: Bool = false,
  damaged_lines: Size = 0,
}

// A power cut can leave a torn line, and a later run writes on after it.
pub fn History.add_line(edit self, line: [u8]) {
  entry = json.decode<Entry>(line) catch _ {
    @damaged_lines += 1
    return
  }

  match take entry {
    :started(run) => { (@run, @was_stopped) = (run, false) }
    :saw(event) => @events.push(event)
    :running(at) => @end = at
    :stopped(at) => { (@end, @was_stopped) = (at, true) }
  }
}

// Where the list should end. If the watcher was cut off, the last of the sound was still in the
// buffers of the recorders that were working, and it's too soon to call that lost.
pub fn History.end_of_list(self, replayed: Meeting) -> Duration {
  // It can't hide a stall, or anything at all in a meeting that was stopped.
  claim result <= @end
    and @end - result <= if @was_stopped { 0s } else { replayed.setup.limits.stall }

  if @was_stopped { return @end }
  var end = @end
  for side in Side.all {
    recorded = replayed.recorder(side).track
    if recorded.pieces.is_empty() or @end - recorded.settled > replayed.setup.limits.stall {
      continue
    }

    end = min(end, recorded.settled)
  }

  end
}

// A save that failed may have been written and then tried again, so an event may come twice. And a
// write is no use if its file's line was damaged.
pub fn History.replay(self, setup: Setup) -> Meeting {
  var replayed = Meeting.new(setup)
  for event in @events {
    match event {
      :file(side, file) => {
        before = replayed.recorder(side).catalog.files.get(file.id)?.followed else 0
        _ = replayed.apply(:file(side, File { ..copy file, followed: max(file.followed, before) }))
      }
      :wrote(side, write) => {
        followed = replayed.recorder(side).catalog.files.get(write.file)?.followed else continue
        if write.from >= followed { _ = replayed.apply(event) }
      }
    }
  }

  replayed.resume(@end)
  replayed
}

// A meeting that's over, as its journal tells it.
pub data Replay { meeting: Meeting, end: Duration, clock: WallClock }

pub fn History.replay_to_end(self, run: Run, take local_zone: Zone) -> Replay {
  var replayed = @replay(run.setup)
  _ = replayed.finish()
  end = @end_of_list(replayed)
  Replay { meeting: replayed, end, clock: WallClock { began: run.began, zone: local_zone } }
}
