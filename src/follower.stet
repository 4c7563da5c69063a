// Keeps looking at one recorder's folder, and listens to whatever is added to its files.
import cores
import glob
import io
import tasks
import ./catalog { Catalog, Listed, Survey }
import ./copies { Copies }
import ./file_record { Copied, File }
import ./folder { Hints }
import ./loops
import ./marks { Mark }
import ./meeting { Event }
import ./notices { Notice }
import ./pcm { Format }
import ./reading { Changed }
import ./recorder { Recorder }
import ./rewrites
import ./sound { Ear, Hearing, Levels, Sound }
import ./spans { Side }
import ./stopwatch { Stopwatch }
import ./track { FileId, LoopStart, Write }

pub const look_interval = 200ms

// The whole folder is listed this often, even if it shows no sign of a change.
const listing_interval = 1s

// Failures that are no further apart than this are one piece of news.
const failure_spell = 10s

// How long a new file that may yet prove to be a copy is left unread.
const longest_hold = 3s

// `names` is a pattern for the names of recordings.
pub data Source { side: Side, folder: Path, names: Text, format: Format, levels: Levels }

fn Source.is_recording(self, name: Str) -> Bool {
  not name.starts_with(".") and glob.matches_wildcard(@names, name)
}

// A write may end in the middle of a frame, which is left until it's whole.
fn Source.in_whole_frames(self, listed: Listed) -> Listed {
  Listed { ..listed, size: @format.whole_frames(listed.size) }
}

fn Source.list(self) -> List<Listed> {
  folder.list(@folder).map(listed => @in_whole_frames(listed))
}

fn Source.holds(self, listed: Listed, mark: Mark) -> Bool? {
  reading.try_holds(@folder, listed, mark)
}

// Returns the files that are there already. What they hold so far is no part of the meeting.
pub fn Source.earlier_files(self) -> List<File> {
  var catalog = Catalog.new()
  survey =
    catalog.survey(@list(), name => @is_recording(name), (listed, mark) => @holds(listed, mark))
  for (id, listed) in survey.grown { catalog.follow_to(id, listed.size) }
  catalog.files.values()
}

// `reading` means that the follower is still working through a backlog.
pub type News = event(Event) | notice(Notice) | reading(Side)

type Follower {
  source: Source,
  stopwatch: Stopwatch,
  catalog: Catalog,
  ear: Ear,
  copies: Copies,
  hints: Hints = Hints.new(),
  // Whether an earlier run last heard a loop, and whether the ear has been reminded of that run.
  was_looping: Bool,
  has_recalled: Bool = false,
  // The file that grew last.
  current: FileId? = none,
  next_listing: Duration = 0s,
  // The folder's stamp at the latest listing.
  listed_stamp: io.Stat? = none,
  // When the latest look that worked began.
  looked_at: Duration,
  // The time of the latest write.
  wrote_at: Duration,
  // For each file that has more than could be read, when a look last found nothing unread in it.
  behind_since: Map<FileId, Duration> = Map(),
  // When each file that may yet prove to be a copy was first seen to grow.
  suspected_since: Map<FileId, Duration> = Map(),
}

// Runs until its task is canceled. A failure is passed on once, and doesn't stop it from trying.
pub fn follow(source: Source, known: Recorder, stopwatch: Stopwatch, send: fn(take News)) {
  ear = Ear.new(source.format, source.levels)
  looked_at = known.track.last_write_at else 0s
  copies = Copies.new(source.folder, source.format)
  var follower = Follower {
    source,
    stopwatch,
    catalog: known.catalog,
    ear,
    was_looping: known.track.pieces.last()?.sound.is_looping() == true,
    copies,
    looked_at,
    wrote_at: looked_at,
  }

  var failed_at: Duration? = none
  while not tasks.is_canceled() {
    problem = follower.look(send) catch cores.Interrupted(_) { return }
    if problem is some(reason) {
      now = stopwatch.now()
      is_news = failed_at.map(last => now - last > failure_spell) else true
      if is_news { send(:notice(:unreadable(source.side, reason))) }
      failed_at = now
    } else {
      follower.hints.open_once(source.folder)
    }

    follower.wait_for_next_look()
  }
}

fn Follower.wait_for_next_look(edit self) {
  name: Text = if @current is some(id) { @catalog.file(id).name } else { "" }
  if @hints.wait(look_interval, name) { @next_listing = 0s }
}

// Returns what went wrong, if anything. A file that can't be read doesn't hold up the others.
fn Follower.look(edit self, send: fn(take News)) -> Text? {
  began = @stopwatch.now()
  survey = @survey(began) catch io.Error(e) {
    if e.reason is :missing | :not_folder { @lose_folder(send) }
    return e.unquoted()
  }

  (now, date) = (@stopwatch.now(), Clock.now())
  for file in survey.changed { send(:event(:file(@source.side, file))) }

  if not @has_recalled and not survey.grown.is_empty() { @recall() }
  var problem: Text? = none
  for index, (id, listed) in survey.grown {
    since = @behind_since.swap_remove(id) else @looked_at
    at = time_written(date - listed.modified, since, now)
    @take_in(Growth { id, listed, at, all: survey.grown, index }, send) catch e {
      match e {
        Changed(_) => {}  // The next look finds out how.
        io.Error(reason) => problem = reason.unquoted()
        cores.Interrupted(interrupted) => fail interrupted
      }
    }

    if @catalog.file(id).followed < listed.size { @behind_since[id] = since }
  }

  // With all of its files gone, the folder may be waiting for a disk that has more sound on it.
  files = @catalog.files
  if files.is_empty() or files.any((_, file) => file.is_present()) { @looked_at = began }
  problem
}

// Listens again to the last that an earlier run heard, so that a restart doesn't hide a loop.
fn Follower.recall(edit self) {
  @has_recalled = true
  var earlier = List<List<u8>>(), wanted = @source.format.bytes_in(loops.loop_memory)
  for extent in reverse @catalog.heard {
    file = @catalog.file(extent.file)
    if wanted == 0 or not file.is_present() { break }
    to = min(extent.to, file.size_left())
    from = max(extent.from, to - wanted)
    if to <= from { continue }
    listed = folder.try_look_up(@source.folder, file.name) else break
    earlier.push(reading.try_read(@source.folder, listed, from, to) else break)
    wanted -= to - from
  }

  for bytes in reverse earlier {
    @ear.change_file()
    for frames in bytes.chunks(@source.format.bytes_in(sound.window)) { _ = @ear.hear(frames) }
  }

  if @was_looping { @ear.presume_loop() }
}

// A folder that has gone has taken its files with it.
fn Follower.lose_folder(edit self, send: fn(take News)) {
  survey = @catalog.survey([], _ => false, (_, _) => none)
  for file in survey.changed { send(:event(:file(@source.side, file))) }
}

// Most looks are only at the current file, since a folder may hold years of recordings.
fn Follower.survey(edit self, now: Duration) -> Survey {
  stamp = folder.stamp(@source.folder)
  if now < @next_listing and stamp == @listed_stamp {
    id = @current else return Survey { changed: [], grown: [] }
    found = folder.look_up(@source.folder, @catalog.file(id).name)
    if found.map(listed => @source.in_whole_frames(listed)) is some(listed)
        and @catalog.has_only_grown(id, listed, (file, mark) => @source.holds(file, mark)) {
      return Survey { changed: [], grown: [(id, listed)] }
    }
  }

  listing = @source.list()
  @next_listing = now + listing_interval
  @listed_stamp = stamp
  @catalog.survey(
    listing,
    name => @source.is_recording(name),
    (file, mark) => @source.holds(file, mark),
  )
}

// A file that was written to at the time `at`. It's at `index` in `all` that a survey found to have
// grown.
data Growth { id: FileId, listed: read Listed, at: Duration, all: [(FileId, Listed)], index: Size }

// Decides what a file has gained, and reads as much of that as is new sound.
fn Follower.take_in(edit self, growth: Growth, send: fn(take News)) {
  Growth { id, listed, .. } = growth
  file = copy @catalog.file(id)
  if listed.size <= file.followed { return }
  if file.copied is some(copied) { return @follow_copy(file, copied, listed, send) }

  @copies.remember(id, listed)
  if file.followed == 0 { _ = @suspected_since.get_or_insert(id, @stopwatch.now()) }

  // This comes before looking for a copy, since a file that's no copy may still have some of the
  // sound whose place it has taken.
  var progress = @begin_progress()
  idle = @stopwatch.now() - @wrote_at
  match rewrites.judge(@copies, @catalog, file, listed, idle, () => progress.tell(send)) {
    :unrelated => @take_in_unless_copy(file, growth, edit progress, send)
    :put_back(copied) => @set_aside(file, copied, send)
    :new_from(byte) => @take_as_recording(file, byte, growth, send)
    :too_short_to_tell => {}
  }
}

fn Follower.take_in_unless_copy(
  edit self,
  file: File,
  growth: Growth,
  edit progress: Progress,
  send: fn(take News),
) {
  since =
    @suspected_since.get(file.id) else return @take_as_recording(file, file.followed, growth, send)
  originals = @possible_originals(growth)
  match @copies.judge(
    @catalog,
    file.id,
    growth.listed,
    originals,
    @ear,
    () => progress.tell(send),
  ) {
    :copied(copied) => @set_aside(file, copied, send)
    :new_from(byte) => @take_as_recording(file, byte, growth, send)
    :may_be_copy if @can_wait(growth, since) => @put_off(send)
    :may_be_copy => @read_growth(growth, send)
  }
}

// A file that hasn't been read yet may be the original too, if it's the longer.
fn Follower.possible_originals(self, growth: Growth) -> List<FileId> {
  var originals = @catalog.with_sound()
  for (other, found) in growth.all {
    is_unheard = @catalog.marks_of(other).is_empty() and @catalog.file(other).copied is none
    if is_unheard and found.size > growth.listed.size { originals.push(other) }
  }

  originals
}

// Whether a file that may be a copy can be left unread for now. It can't if that would put the
// files out of order, or put off the alarm for an input that's stuck.
fn Follower.can_wait(self, growth: Growth, suspected_since: Duration) -> Bool {
  @catalog.file(growth.id).followed == 0
    and @stopwatch.now() - suspected_since < longest_hold
    and not @ear.is_stuck()
    and not growth.all[growth.index + 1..].any(((later, _)) => @catalog.file(later).followed == 0)
}

// Leaves a file for the next look. That's the watcher's delay, and no stall.
fn Follower.put_off(edit self, send: fn(take News)) {
  @next_listing = 0s
  send(:reading(@source.side))
}

// Passes over the bytes before `from`, and reads the rest.
fn Follower.take_as_recording(
  edit self,
  file: File,
  from: Size,
  growth: Growth,
  send: fn(take News),
) {
  @suspected_since.swap_remove(file.id)
  is_taken_up = from > 0 and file.head is none and @catalog.first_heard(file.id) is none
  head = if is_taken_up { @copies.head_of(file.id) } else { file.head }
  now = File { ..file, followed: max(from, file.followed), head }
  if now != file { @update(now, send) }
  @read_growth(growth, send)
}

// Records that a file is a copy. Anything after the mark is left for the next look, since it may be
// new.
fn Follower.set_aside(edit self, file: File, copied: Copied, send: fn(take News)) {
  @suspected_since.swap_remove(file.id)
  @update(File { ..file, followed: copied.mark.to, copied }, send)
}

fn Follower.follow_copy(
  edit self,
  file: File,
  copied: Copied,
  listed: Listed,
  send: fn(take News),
) {
  if @copies.still_repeats(@catalog, copied, listed) {
    @update(File { ..file, followed: listed.size }, send)
  } else {
    // It has turned into something else, which the next listing finds as a new file.
    @update(File { ..file, presence: :overwritten }, send)
  }
}

fn Follower.update(edit self, file: File, send: fn(take News)) {
  @catalog.put(file)
  @next_listing = 0s
  send(:event(:file(@source.side, file)))
}

// Says now and then that a long read is still going on, so that it isn't taken for a stall.
data Progress { side: Side, stopwatch: Stopwatch, told_at: Duration }

fn Follower.begin_progress(self) -> Progress {
  Progress { side: @source.side, stopwatch: @stopwatch, told_at: @stopwatch.now() }
}

fn Progress.tell(edit self, send: fn(take News)) {
  if @stopwatch.now() - @told_at < look_interval { return }
  send(:reading(@side))
  @told_at = @stopwatch.now()
}

// A file's own time says best when it grew, above all after the watcher has been away. But it comes
// from a clock that may be wrong, so it's only believed if it falls between the two looks.
fn time_written(age: Duration, looked_at: Duration, now: Duration) -> Duration {
  claim result <= now and (result == now or result >= looked_at)

  stamped = (now - age).round_up(1ms)
  if looked_at <= stamped <= now { stamped } else { now }
}

// Reads a window at a time, so that hours of sound take no more memory than a moment of it.
fn Follower.read_growth(edit self, growth: Growth, send: fn(take News)) {
  Growth { id, listed, at, .. } = growth
  format = @source.format
  (from, end) = (@catalog.file(id).followed, listed.size)
  count = (end - from).ceil_div(format.bytes_in(sound.window))
  var sounds = List<Sound>(), marks = List<Mark>(), to = from, failure: io.Error? = none
  var loop_starts = List<LoopStart>(), progress = @begin_progress()
  if @current != id { @ear.change_file() }
  for part in 1..=count {
    next = format.part_way(from, end, part, count)
    read = reading.read_if_unchanged(@source.folder, listed, to, next) catch io.Error(e) {
      failure = e
      break
    }

    frames = read else break
    Hearing { sound: heard, loop_lead } = @ear.hear(frames)
    if loop_lead > 0 {
      loop_starts.push(LoopStart { index: sounds.size, lead: loop_lead })
    }

    sounds.push(heard)

    // Any file may be flat, and some recorders go back to fill in a header.
    if heard is not :flat and to > 0 { marks.push(Mark.of(to, frames)) }
    to = next
    progress.tell(send)
  }

  // What has been heard is kept even after a failure, since hearing it again would be a loop.
  if to > from {
    write = Write { file: id, from, to, at, sounds, marks, loop_starts }
    @catalog.add_write(write)
    @current = id
    @wrote_at = at
    send(:event(:wrote(@source.side, write)))
  }

  if failure is some(e) { fail e }
}
