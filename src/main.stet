// still-recording watch MAIN BACKUP --meeting FOLDER [OPTIONS]
// still-recording list MEETING
// still-recording join MAIN BACKUP --meeting FOLDER [--omit FROM-TO]... [--fade TIME]
import cli
import error
import io
import sockets
import system
import zone
import ./archive { Archive }
import ./final_list { FinalList }
import ./follower { Source }
import ./index { Index }
import ./inventory
import ./join
import ./journal { Entry, History, Replay, Run }
import ./meeting { Event }
import ./messages { warn }
import ./notices { WallClock }
import ./options { JoinOptions, Options, WatchOptions }
import ./stopwatch { Stopwatch }
import ./watch { Watch }

// Only the meeting's folder, journal, list and joined recording are ever written.
claim never uses files except [
  files.read,
  Archive.lock,
  Archive.begin_journal,
  Archive.keep_journal,
  Archive.save_list,
  Archive.save_recording,
]

claim never uses programs

// How long a join that's interrupted has to clear up.
const cleanup_time = 10s

fn watch_meeting(main_folder: Path, backup_folder: Path, options: WatchOptions) -> FinalList {
  local_zone = zone.local(system.time_zone())
  kept = Archive { folder: options.meeting.path() }
  _lock = kept.lock()
  sources = [options.source(:main, main_folder), options.source(:backup, backup_folder)]

  // This comes before the clock starts, or what's recorded during a slow listing would be left out.
  // A meeting that's taken up again does without it, since a recorder's disk may have hung by then.
  earlier_files = if kept.has_journal() { none } else { some(survey_folders(kept, sources)) }
  var run = Run {
    began: Clock.now().round_down(1ms),
    main_folder: main_folder.display(),
    backup_folder: backup_folder.display(),
    setup: options.setup(),
  }

  // A new meeting is taken up from its journal just as an interrupted one is.
  if earlier_files is some(entries) { kept.begin_journal([Entry.started(run)] + entries) }
  (history, earlier) = read_history(kept)
  error.check(
    run.continues(earlier),
    "that meeting was watched with other folders or formats, so give --meeting a new folder",
  )

  replayed = history.replay(run.setup)
  started_at = max(run.began - earlier.began, replayed.now)
  planned_end = options.length.map(length => started_at + length)
  run.began = earlier.began
  stopwatch = Stopwatch.start(max(Clock.now() - run.began, replayed.now))
  clock = WallClock { began: run.began, zone: local_zone }
  var state = Watch { run, meeting: replayed, clock, stopwatch }

  outcome = sockets.receive_signals([:int, :term, :hup], signals => {
    state.keep(sources, kept, planned_end, signals)
  })

  list = final_list.make(state.meeting, outcome.end, state.clock)
  deliver(list, kept, outcome.is_saved)
  list
}

// The clerk gets the list even if the disk is full, or if the terminal has been closed.
fn deliver(list: FinalList, kept: Archive, is_journal_saved: Bool) {
  io.write_stdout("\n{list.text}") catch e {
    if is_journal_saved { kept.save_list(list.text) }
    fail e
  }

  error.check(is_journal_saved, "the journal couldn't be saved, so keep the list that's above")
  kept.save_list(list.text)
}

// Checks a new meeting's folders, and returns an entry for each file that's in them already.
fn survey_folders(kept: Archive, sources: [Source; 2]) -> List<Entry> {
  error.check(
    not io.is_same_file(sources[0].folder, sources[1].folder)
      and not io.is_same_file(kept.folder, sources[0].folder)
      and not io.is_same_file(kept.folder, sources[1].folder),
    "the two recorders and the meeting need three different folders",
  )

  var entries = List<Entry>()
  for source in sources {
    for file in source.earlier_files() { entries.push(:saw(:file(source.side, file))) }
  }

  entries
}

fn read_history(kept: Archive) -> (History, Run) {
  history = kept.history()
  run = copy (history.run else fail error.other("the meeting's journal has no readable first line"))
  if history.damaged_lines > 0 {
    warn("skipped damaged lines in the journal: {history.damaged_lines}")
  }

  (history, run)
}

// Gives this warning if the last watcher never got to the end of the meeting. The events are
// returned apart, since they take much memory and can soon be dropped.
fn replay_journal(kept: Archive, warning: LogLine) -> (Replay, List<Event>) {
  (history, run) = read_history(kept)
  if not history.was_stopped { warn(warning) }
  past = history.replay_to_end(run, zone.local(system.time_zone()))
  (past, take history.events)
}

fn list_meeting(kept: Archive) -> FinalList {
  (past, _) =
    replay_journal(kept, "the watcher is running or was cut off, so the list may end early")
  list = final_list.make(past.meeting, past.end, past.clock)
  io.write_stdout(list.text)
  list
}

fn join_meeting(main_folder: Path, backup_folder: Path, options: JoinOptions) -> Index {
  kept = Archive { folder: options.meeting.path() }
  if not kept.has_journal() {
    fail error.other("{kept.folder.display()} has no meeting's journal")
  }

  _lock = kept.lock("a watcher or another join")
  (past, events) = replay_journal(kept, "the watcher was cut off, so the recording may end early")
  closed = options.omit.map(range => range.place(past.clock, past.end))
  (on_main, main_strays) = inventory.make(main_folder, :main, past, events)
  (on_backup, backup_strays) = inventory.make(backup_folder, :backup, past, events)
  found = [on_main, on_backup]
  error.check(
    not found.any(each => each.found.any((_, file) => kept.would_replace(each.folder, file.name))),
    "one of the recorders' files has the name of a file that join writes, so rename it",
  )

  plan =
    join.plan(past.meeting, past.end, found, [main_strays, backup_strays], closed, options.fade)
  made = index.make(plan.lines, plan.rate(), past.end, past.clock)

  // A signal only cancels the work, so that what's half made is removed.
  _ = sockets.until_signal([:int, :term, :hup], cleanup_time, () => {
    kept.save_recording(made.text, add => plan.write(add), () => io.write_stdout(made.text))
  })

  made
}

// Returns whether the list or the index is whole.
fn carry_out(command: options.Command) -> Bool {
  // A command that succeeds has made one list or one index, and printed it.
  claim if succeeds and command is not :join(_, _, _) {
    final_list.make.calls.size == 1 and any final_list.make returned list {
      result == list.is_whole and any io.write_stdout(text) returned _ { text.ends_with(list.text) }
    }
  }

  claim if succeeds and command is :join(_, _, _) {
    index.make.calls.size == 1 and any index.make returned made {
      result == made.is_whole and any io.write_stdout(text) returned _ { text.ends_with(made.text) }
    }
  }

  match command {
    :watch(main, backup, chosen) => watch_meeting(main.path(), backup.path(), chosen).is_whole
    :list(meeting) => list_meeting(Archive { folder: meeting.path() }).is_whole
    :join(main, backup, chosen) => join_meeting(main.path(), backup.path(), chosen).is_whole
  }
}

pub fn main() -> u8 {
  // The code is 0 or 1 just as the list or the index says, and 2 if the command failed.
  claim every carry_out(_) returned is_whole {
    result == if is_whole { 0 } else { 1 }
  }

  claim if carry_out failed _ { result == 2 }

  Options { command } = cli.read<Options>(messages.program_name) catch e { return cli.report(e) }
  is_whole = carry_out(command) catch e {
    return io.report(2, messages.signed(system.unquoted_line("{e}")))
  }

  if is_whole { 0 } else { 1 }
}
