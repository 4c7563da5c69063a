// still-recording watch MAIN BACKUP [OPTIONS]
import cli
import error
import io
import sockets
import system
import zone
import ./final_list { FinalList }
import ./meeting { Meeting }
import ./notices { WallClock }
import ./options { Options, WatchOptions }
import ./stopwatch { Stopwatch }
import ./watch { Watch }

const program = "still-recording"

fn watch_meeting(main_folder: Path, backup_folder: Path, options: WatchOptions) -> FinalList {
  error.check(not io.is_same_file(main_folder, backup_folder), "each recorder needs its own folder")
  sources = [options.source(:main, main_folder), options.source(:backup, backup_folder)]
  clock = WallClock { began: Clock.now(), zone: zone.local(system.time_zone()) }
  var state = Watch { meeting: Meeting.new(options.setup()), clock, stopwatch: Stopwatch.start(0s) }
  for source in sources {
    for file in source.earlier_files() { _ = state.meeting.apply(:file(source.side, file)) }
  }

  end = sockets.receive_signals([:int, :term, :hup], signals => {
    state.run(sources, options.length else forever, signals)
  })

  list = final_list.make(state.meeting, end, clock)
  io.write_stdout("\n{list.text}")
  list
}

fn main() -> u8 {
  options = cli.read<Options>(program) catch e { return cli.report(e) }
  list = match options.command {
    :watch(main, backup, chosen) => watch_meeting(main.path(), backup.path(), chosen)
  } catch e {
    return io.report(2, "still-recording: {system.unquoted_line("{e}")}")
  }

  if list.has_gaps { 1 } else { 0 }
}
