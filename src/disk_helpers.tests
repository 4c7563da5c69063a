// Reads and changes files on the simulated machine, as a recorder or a clerk might.
import file_details
import io
import system
import server/scenarios { main_host, read_file_bytes }

pub fn append(path: Str, bytes: [u8]) {
  main_host().run_function(() => {
    file = io.open_to_write(system.any_path(path)) catch e { panic("{e}") }
    file.add(bytes) catch e { panic("{e}") }
    file.sync() catch e { panic("{e}") }
  })
}

pub fn bytes_of(path: Str) -> List<u8> {
  read_file_bytes(path) else panic("{path} has been recorded")
}

// Makes every call on these paths fail, and no others.
pub fn deny(paths: [Text]) {
  main_host().edit_disk(disk => { disk.denied = paths })
}

// Whether the watcher may open this file. The recorder can write to it either way.
pub fn set_readable(path: Path, is_readable: Bool) {
  mode = if is_readable { 0o644 } else { 0o200 }
  main_host().run_function(() => file_details.chmod(path, mode) catch e { panic("{e}") })
}

pub fn write_at(path: Path, at: Size, bytes: [u8]) {
  main_host().run_function(() => {
    file = io.open_to_write(path) catch e { panic("{e}") }
    file.write_at(at, bytes) catch e { panic("{e}") }
  })
}

pub fn cut_to(path: Path, size: Size) {
  main_host().run_function(() => {
    file = io.open_to_write(path) catch e { panic("{e}") }
    file.resize(size) catch e { panic("{e}") }
  })
}

pub fn make_folder(path: Path) {
  main_host().run_function(() => io.make_folders(path) catch e { panic("{e}") })
}

pub fn rename(from: Path, to: Path) {
  main_host().run_function(() => io.rename(from, to) catch e { panic("{e}") })
}
