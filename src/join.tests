// These tests watch a meeting and then join it, by running the real main on a simulated machine.
// The files whose names begin with join_ have its other subjects.
import math { tau }
import random
import server/scenarios {
  CommandResult, read_file, read_file_bytes, remove_file, run_command, write_file,
}
import ./disk_helpers { bytes_of }
import ./join_helpers {
  Sitting, Spell, all_files, expect_refusal, in_stereo, index_parts, joined, recorded_files,
  run_join, sit, sit_in_other_formats,
}
import ./signals { second_bytes }
import ./watch_helpers { Room, start_watch, with_folders }
import ./wav

// Cuts out the list's ranges of bytes by hand, as the clerk used to.
fn cut_by_list() -> List<u8> {
  var bytes = List<u8>()
  for line in (read_file("m/list.txt") else "").lines() {
    [_, _, _, "main", name, _, range, ..] = line.words().list() else continue
    [from, to] = range.split('-').filter_map(number => number.to_int()) else panic("{line}")
    bytes.extend(bytes_of("a/{name}")[from..to])
  }

  bytes
}

test "the recording is the list's ranges end to end, wherever the files are" with scenarios {
  with_folders(() => {
    sitting = sit()
    before = all_files()
    result = run_join()
    expect result == CommandResult { stdout: read_file("m/meeting.txt") else "" }
    expect joined() == cut_by_list() and sitting.contents() == "main 0-50"
    expect index_parts() == ["0 main 1.raw", "14 main 2.raw", "30 main 3.raw", "46 main 4.raw"]
    expect all_files().size == before.size + 2
    expect before.all((path, bytes) => read_file_bytes(path) == bytes)

    first = bytes_of("m/meeting.wav")
    expect first[..44] == wav.header(2000, 100_000)[..]
    for n, path in recorded_files { write_file("copy_{path[..1]}/{4 - n}.raw", bytes_of(path)) }
    expect run_command("join copy_a copy_b --meeting m")
      is CommandResult { exit_code: 0, stderr: "", .. }
    expect bytes_of("m/meeting.wav") == first and index_parts()[0] == "0 main 4.raw"
  })
}

test "time that neither recorder captured is silence, and is named" with scenarios {
  with_folders(() => {
    sitting = sit([Spell { from: 15, to: 27 }], [Spell { from: 20, to: 32 }])
    result = run_join()
    expect result.exit_code == 1 and result.stdout.contains("Time not captured: 0:00:07.00.")
    expect sitting.contents() == "backup 0-20, zeros 7, main 27-50"
    expect index_parts().has("20 neither NOT")

    omitted = run_join("--omit 09:00:18-09:00:29")
    expect omitted.exit_code == 0 and not omitted.stdout.contains("NOT CAPTURED")
    expect sitting.contents() == "backup 0-17.5, main 29.5-50"
  })
}

test "a meeting whose watcher was cut off is joined, with a warning" with scenarios {
  with_folders(() => {
    var room = Room.new()
    sitting = Sitting.from(room.now)
    watcher = start_watch()
    room.record(8.5s, :speech, :speech)
    watcher.signal(:kill)
    result = run_join()
    expect result.exit_code == 0 and result.stderr.contains("the watcher was cut off")
    expect sitting.runs() is [run] and run.source == "main" and run.size > 7 * second_bytes
  })
}

test "a journal from before there were checksums is joined, with a note" with scenarios {
  with_folders(() => {
    sitting = sit()
    var earlier = ""
    for line in (read_file("m/journal.jsonl") else "").lines() {
      (before, marks) = line.cut_text(`,"marks":`)
      earlier.add(if marks is none { "{line}\n" } else { before + "}]}}\n" })
    }

    write_file("m/journal.jsonl", earlier)
    result = run_join()
    expect result.exit_code == 0 and joined() == cut_by_list()
    expect_refusal(run_command("join b a --meeting m"), "no recorded sound is left")

    // Each recorder's last file has grown since the watch, and a copy has a new time.
    expect result.stderr.count("is known only by its name") == 2
    for path in recorded_files { write_file("copy_{path}", bytes_of(path)) }
    remove_file("copy_a/2.raw")
    copied = run_command("join copy_a copy_b --meeting m")
    expect copied.exit_code == 0 and copied.stderr.count("is known only by its name") == 4
    expect sitting.contents() == "main 0-14, backup 14-30, main 30-50"
  })
}

// Half a second of speech, or of a note of 440 Hz from 18 s to 22 s.
fn sung(half: Int, rate: Int) -> List<F64> {
  var rng = random.new(u64(half * rate + 1))
  List.filled_by(rate / 2, n => {
    noise = rng.float() - 0.5
    if 36 <= half < 44 {
      return 0.25 * (tau * 440.0 * F64(n) / F64(rate)).sin() + noise / 1000.0
    }

    if n * 10 / rate % 2 == 0 { noise / 2.0 } else { noise / 12.0 }
  })
}

test "other formats are converted, and a note keeps its time, pitch and level" with scenarios {
  set_time_limit(120s)
  with_folders(() => {
    sit_in_other_formats(
      half => {
        if 30 <= half < 54 { return none }
        var frames = sung(half, 48_000).map(in_stereo)
        frames[100] = [25_600, 76_800]
        frames[101] = [8_388_607; 2]
        frames
      },
      half => if 70 <= half < 90 { none } else { sung(half, 16_000) },
    )

    expect run_join().exit_code == 0
    recording = joined()
    expect bytes_of("m/meeting.wav").le32(24) == 48_000
    expect (recording.size - 50 * 96_000).abs() < 9600
    expect recording[40 * 96_000..41 * 96_000].contains([200, 0, 0xff, 0x7f])

    // It's the level of 440 Hz in each quarter of a second.
    for quarter in 68..92 {
      values = wav.format(48_000).mix(recording[quarter * 24_000..(quarter + 1) * 24_000])
      var along = 0.0, across = 0.0
      for n, value in values {
        along += value * (tau * 440.0 * F64(n) / 48_000.0).cos()
        across += value * (tau * 440.0 * F64(n) / 48_000.0).sin()
      }

      level = 2.0 * (along * along + across * across).sqrt() / F64(values.size)
      if 72 < quarter < 87 { expect (level - 0.25).abs() < 0.0025 }
      if not 71 <= quarter <= 88 { expect level < 0.05 }
    }
  })
}
