// Reads and changes files on the simulated machine, as a recorder or a clerk might.
import file_details
import io
import system
import server/scenarios { main_host, read_file_bytes, remove_file, write_file }
import ./signals { samples, second_bytes }
import ./watch_helpers { burst_bytes }

pub fn append(path: Str, bytes: [u8]) {
  main_host().run_function(() => {
    file = io.open_to_write(system.any_path(path)) catch e { panic("{e}") }
    file.add(bytes) catch e { panic("{e}") }
    file.sync() catch e { panic("{e}") }
  })
}

pub fn bytes_of(path: Str) -> List<u8> {
  read_file_bytes(path) else panic("{path} has been recorded")
}

// Makes every call on these paths fail, and no others.
pub fn deny(paths: [Text]) {
  main_host().edit_disk(disk => { disk.denied = paths })
}

// Whether the watcher may open this file. The recorder can write to it either way.
pub fn set_readable(path: Path, is_readable: Bool) {
  mode = if is_readable { 0o644 } else { 0o200 }
  main_host().run_function(() => file_details.chmod(path, mode) catch e { panic("{e}") })
}

pub fn write_at(path: Path, at: Size, bytes: [u8]) {
  main_host().run_function(() => {
    file = io.open_to_write(path) catch e { panic("{e}") }
    file.write_at(at, bytes) catch e { panic("{e}") }
  })
}

pub fn cut_to(path: Path, size: Size) {
  main_host().run_function(() => {
    file = io.open_to_write(path) catch e { panic("{e}") }
    file.resize(size) catch e { panic("{e}") }
  })
}

pub fn make_folder(path: Path) {
  main_host().run_function(() => io.make_folders(path) catch e { panic("{e}") })
}

pub fn rename(from: Path, to: Path) {
  main_host().run_function(() => io.rename(from, to) catch e { panic("{e}") })
}

pub type Bursts = Int where 1 <= it <= 24
pub type Second = Int where 0 <= it < 50

// What may happen to a recording. A second is counted from the start of the file.
pub type Mishap =
  | removed
  | renamed
  | trades_names  // with main's 1.raw
  // These change the file in place.
  | emptied
  | loses(Bursts)
  // These leave a new file with its name.
  | copied_over
  | cut(Second)
  | overwritten(Second)

// Nothing more can happen to a file that has gone.
pub fn befall(path: Str, mishap: Mishap) {
  var bytes = read_file_bytes(path) else return
  place = system.any_path(path)
  match mishap {
    :removed => remove_file(path)
    :renamed => write_anew(path, "{path}.new", bytes)
    :trades_names => {
      rename("a/1.raw", "a/.other")
      rename(place, "a/1.raw")
      rename("a/.other", place)
    }
    :emptied => cut_to(place, 0)
    :loses(count) => cut_to(place, max(bytes.size - count * burst_bytes, 0))
    :copied_over => {
      append("a/.copy", bytes)
      rename("a/.copy", place)
    }
    :cut(second) => write_anew(path, path, bytes.first_items(second * second_bytes))
    :overwritten(second) => {
      from = second * second_bytes
      for at, byte in samples(:speech, 100s, 101s) {
        if from + at < bytes.size { bytes[from + at] = byte }
      }

      write_anew(path, path, bytes)
    }
  }
}

fn write_anew(path: Str, new_path: Str, bytes: [u8]) {
  remove_file(path)
  write_file(new_path, bytes)
}
