// The meeting's own folder, which has its journal, its final list and its joined recording. The
// program writes nowhere else.
import cores
import error
import io
import tasks
import ./journal { Entry, History }
import ./messages { warn }

const retry_interval = 1s
const recording_name = "meeting.wav"
const index_name = "meeting.txt"

pub data Archive { folder: Path }

fn Archive.journal(self) -> Path { "{@folder}/journal.jsonl" }

// Makes the folder if it's missing. The system releases the lock however the program ends.
pub fn Archive.lock(self, rival: Literal = "another watcher") -> io.Lock {
  io.make_folders(@folder)
  io.lock("{@folder}/", 0s) catch io.Error { reason: :busy, .. } {
    fail error.other("{rival} is using {@folder.display()}")
  }
}

pub fn Archive.has_journal(self) -> Bool { io.exists(@journal()) }

pub fn Archive.begin_journal(self, entries: [Entry]) { io.save(@journal(), journal.lines(entries)) }

pub fn Archive.history(self) -> History {
  var history = History {}
  io.reader(@journal()).each_line(line => history.add_line(line))
  history
}

pub fn Archive.save_list(self, text: Str) { io.save("{@folder}/list.txt", text) }

// Whether a join would replace or remove the file with this name in this folder.
pub fn Archive.would_replace(self, place: Path, name: Str) -> Bool {
  [recording_name, index_name].any(own => name == own or name == draft_name(own))
    and io.is_same_file(place, @folder)
}

fn draft_name(name: Str) -> Text { ".{name}.draft" }

fn Archive.file(self, name: Str) -> Path { "{@folder}/{name}" }

fn Archive.draft(self, name: Str) -> Path { @file(draft_name(name)) }

// Saves the joined recording, which `fill` passes on, and its index. Nothing is replaced until both
// are safely on the disk and `when_ready` has succeeded. The folder has to be locked.
pub fn Archive.save_recording<E>(
  self,
  index: Str,
  fill: fn(fn([u8]) fails io.Error) fails E | io.Error,
  when_ready: fn() fails E | io.Error,
) {
  @remove_drafts()
  {
    io.stage_with(@file(recording_name), at: @draft(recording_name), fill)
    io.stage(@file(index_name), index, at: @draft(index_name))
    when_ready()
    as_cleanup(() => @replace_with_drafts())
  } catch e {
    @clear_up()
    fail e
  }

  @clear_up()
}

// There's no sync between the two files, so that a kill has next to no time in which to part them.
fn Archive.replace_with_drafts(self) {
  var done = List<(Text, Undo)>()
  {
    for name in [index_name, recording_name] { done.push((name, @put_in_place(name))) }
    io.sync(@folder)
  } catch e {
    for (name, undo) in reverse done {
      match undo {
        :remove => io.remove(@file(name), durable: false)
        :swap_back => _ = io.swap(@draft(name), @file(name), durable: false)
        :impossible => {}
      }
    }

    fail e
  }
}

// Undoing is `impossible` on a disk that can't swap two files, such as NFS.
type Undo = remove | swap_back | impossible

fn Archive.put_in_place(self, name: Str) -> Undo {
  is_new = not io.exists(@file(name))
  if not is_new and io.swap(@draft(name), @file(name), durable: false) { return :swap_back }
  io.rename(@draft(name), @file(name), durable: false)
  if is_new { :remove } else { :impossible }
}

// The drafts are half made, or by now are the earlier files. Either way the outcome is settled.
fn Archive.clear_up(self) {
  as_cleanup(() => @remove_drafts()) catch e {
    warn("a hidden draft may be left until the next join: {e}")
  }
}

fn Archive.remove_drafts(self) {
  for name in [recording_name, index_name] { io.remove(@draft(name)) }
}

// Adds batches of entries to the journal until `next` is done and all are saved, or the task is
// canceled. A batch that fails is tried until it works, and `on_failure` hears of it once.
pub fn Archive.keep_journal(
  self,
  next: fn() -> tasks.Next<List<List<Entry>>>,
  on_failure: fn(Text),
) {
  while next() is :ok(batches) {
    text = batches.map(batch => journal.lines(batch)).join("")
    var has_failed = false
    while (append(@journal(), text) catch cores.Interrupted(_) { return }) is some(reason) {
      if not has_failed { on_failure(reason) }
      has_failed = true
      if tasks.sleep(retry_interval) is not :woke { return }
    }
  }
}

// Returns why it failed, if it did.
fn append(path: Path, text: Str) -> Text? {
  cores.without_blocking(() => io.append_lines(path, text)) catch io.Error(e) {
    return e.unquoted()
  }

  none
}
