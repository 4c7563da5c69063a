// The meeting's own folder, which has its journal, its final list and its joined recording. The
// program writes nowhere else.
import cores
import error
import io
import tasks
import ./journal { Entry, History }

const retry_interval = 1s

pub data Archive { folder: Path }

fn Archive.journal(self) -> Path { "{@folder}/journal.jsonl" }

// Makes the folder if it's missing. The system releases the lock however the program ends.
pub fn Archive.lock(self, rival: Literal = "another watcher") -> io.Lock {
  io.make_folders(@folder)
  io.lock("{@folder}/", 0s) catch io.Error { reason: :busy, .. } {
    fail error.other("{rival} is using {@folder.display()}")
  }
}

pub fn Archive.has_journal(self) -> Bool { io.exists(@journal()) }

pub fn Archive.begin_journal(self, entries: [Entry]) { io.save(@journal(), journal.lines(entries)) }

pub fn Archive.history(self) -> History {
  var history = History {}
  io.reader(@journal()).each_line(line => history.add_line(line))
  history
}

pub fn Archive.save_list(self, text: Str) { io.save("{@folder}/list.txt", text) }

// Saves the joined recording, which `fill` passes on, and its index.
pub fn Archive.save_recording<E>(
  self,
  index: Str,
  fill: fn(fn([u8]) fails io.Error) fails E | io.Error,
) {
  io.save_with("{@folder}/meeting.wav", fill)
  io.save("{@folder}/meeting.txt", index)
}

// Adds batches of entries to the journal until `next` is done and all are saved, or the task is
// canceled. A batch that fails is tried until it works, and `on_failure` hears of it once.
pub fn Archive.keep_journal(
  self,
  next: fn() -> tasks.Next<List<List<Entry>>>,
  on_failure: fn(Text),
) {
  while next() is :ok(batches) {
    text = batches.map(batch => journal.lines(batch)).join("")
    var has_failed = false
    while (append(@journal(), text) catch cores.Interrupted(_) { return }) is some(reason) {
      if not has_failed { on_failure(reason) }
      has_failed = true
      if tasks.sleep(retry_interval) is not :woke { return }
    }
  }
}

// Returns why it failed, if it did.
fn append(path: Path, text: Str) -> Text? {
  cores.without_blocking(() => io.append_lines(path, text)) catch io.Error(e) {
    return e.unquoted()
  }

  none
}
