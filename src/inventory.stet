// Takes stock of a recorder's files before a join, and tells the clerk what's wrong with them.
import io
import system
import ./fingerprint
import ./folder
import ./journal { Replay }
import ./meeting { Event }
import ./messages { warn }
import ./recordings { Recordings, Wanted }
import ./spans { Side }
import ./strays { Strays }

// Returns what's left in this folder of the files that had part of the meeting, and the strays.
pub fn make(place: Path, side: Side, past: Replay, events: [Event]) -> (Recordings, Strays) {
  claim if succeeds {
    identical(result.1, strays.find(past.meeting.recorder(side)))
  }

  wanted = wanted_files(side, past, events)
  listing = folder.list(place) catch io.Error(e) {
    warn("{whose(side)} folder counts as empty: {e}")
    []
  }

  found = recordings.find(place, listing, wanted)
  for each in wanted {
    if found.news_of(each.file.id) is some(news) { note(side, each.file.name, news) }
  }

  recorder = past.meeting.recorder(side)
  its_strays = strays.find(recorder)
  for id, fit in its_strays.files {
    note(side, found.found.get(id)?.name else recorder.catalog.file(id).name, fit.news())
  }

  (found, its_strays)
}

fn wanted_files(side: Side, past: Replay, events: [Event]) -> List<Wanted> {
  (recorder, setup) = (past.meeting.recorder(side), past.meeting.setup)
  used = Set.of(recorder.track.pieces.filter_map(piece => {
    if piece.end > 0s and piece.start < past.end { piece.file } else { none }
  }))

  var wanted = List<Wanted>()
  for id, print in fingerprint.of_files(events, side, setup.format(side)) {
    if not used.has(id) or recorder.catalog.file(id).copied is not none { continue }
    written_by = past.clock.began + print.last_write_at + setup.limits.slack
    wanted.push(Wanted { file: recorder.catalog.file(id), print, written_by })
  }

  wanted
}

fn note(side: Side, name: Str, news: Str) {
  warn("{whose(side)} {name} {system.unquoted_line(news)}")
}

// A log line would put quotes around the recorder's name, as its first word.
fn whose(side: Side) -> LogLine { system.unquoted_line("{side.name}'s") }
