// Lists a recorder's folder. Other threads make the calls, so a disk or a share that has stopped
// answering holds up only its own follower, and the stall is still reported.
import cores
import file_watch { TreeWatch }
import io
import system
import tasks
import unix
import ./catalog { Listed }

const fresh_time = 3s

pub fn list(folder: Path) -> List<Listed> {
  cores.without_blocking(() => io.list(folder)).filter_map(entry => listed(entry.name, entry.stat))
}

// This changes when a file is added to the folder, renamed or removed.
pub fn stamp(folder: Path) -> io.Stat? { cores.without_blocking(() => io.stat(folder)) }

pub fn look_up(folder: Path, name: Str) -> Listed? {
  listed(name, try cores.without_blocking(() => io.stat_no_follow("{folder}/{name}")))
}

// Returns none if the file isn't there, or there's no telling.
pub fn try_look_up(folder: Path, name: Str) -> Listed? {
  look_up(folder, name) catch io.Error(_) { none }
}

fn listed(name: Str, stat: io.Stat) -> Listed? {
  if stat.kind is not :file { return none }
  modified = stat.modified.moment()
  is_fresh = (Clock.now() - modified).abs() < fresh_time
  Listed { name, inode: stat.inode, size: stat.size, modified, is_fresh }
}

// What the kernel says has changed in a folder. That's only a hint to list it sooner: it says
// nothing of what another machine writes to a share, and may have no watches left to give.
pub type Hints { watch: TreeWatch? = none, was_opened: Bool = false }

pub fn Hints.new() -> Hints { Hints {} }

// No other thread can add a watch, so this is only for a folder that has just answered.
pub fn Hints.open_once(edit self, folder: Path) {
  if @was_opened { return }
  @was_opened = true
  @watch = file_watch.watch_tree_filtered(folder, [], is_subfolder) catch _ { return }
}

fn is_subfolder(_name: [u8], is_folder: Bool) -> Bool { is_folder }

// Waits for this long, and returns whether anything happened apart from writes to the file `name`.
pub fn Hints.wait(edit self, time: Duration, name: Str) -> Bool {
  edit watch = @watch else {
    _ = tasks.sleep(time)
    return false
  }

  var has_news = false
  tasks.limit_waits(time, () => {
    while watch.next_skipping(is_subfolder) is some(changes) {
      if changes.any(change => not is_write_to(change, name)) { has_news = true }
    }
  }) catch _ {
    @watch = none
    return true
  }

  has_news
}

fn is_write_to(change: unix.Change, name: Str) -> Bool {
  change.kind is :written and system.decode_file_name(change.name) == name
}
