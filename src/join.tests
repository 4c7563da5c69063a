// These tests watch a meeting and then join it, by running the real main on a simulated machine.
import file_details
import math { tau }
import random
import unix
import server/scenarios {
  CommandResult, main_host, move_clock, read_file, read_file_bytes, remove_file, run_command,
  set_disk_fault, start_command, wait, write_file,
}
import ./disk_helpers {
  Mishap, Second, append, befall, bytes_of, cut_to, rename, set_readable, write_at,
}
import ./join_helpers {
  Run, Sitting, Spell, clock_time, in_stereo, index_parts, index_text, joined, run_join, sit,
  sit_in_other_formats, sit_with,
}
import ./pcm { Format }
import ./signals { Signal, mono, samples, second_bytes }
import ./spans { Side }
import ./watch_helpers { Room, start_watch, with_folders }
import ./wav

fn all_files() -> Map<Text, List<u8>> { main_host().edit_disk(disk => copy disk.files) }

const recorded = ["a/1.raw", "a/2.raw", "a/3.raw", "a/4.raw", "b/1.raw"]

// Cuts out the list's ranges of bytes by hand, as the clerk used to.
fn cut_by_list() -> List<u8> {
  var bytes = List<u8>()
  for line in (read_file("m/list.txt") else "").lines() {
    [_, _, _, "main", name, _, range, ..] = line.words().list() else continue
    [from, to] = range.split('-').filter_map(number => number.to_int()) else panic("{line}")
    bytes.extend(bytes_of("a/{name}")[from..to])
  }

  bytes
}

test "the recording is the list's ranges end to end, wherever the files are" with scenarios {
  with_folders(() => {
    sitting = sit()
    before = all_files()
    result = run_join()
    expect result == CommandResult { stdout: read_file("m/meeting.txt") else "" }
    expect joined() == cut_by_list() and sitting.contents() == "main 0-50"
    expect index_parts() == ["0 main 1.raw", "14 main 2.raw", "30 main 3.raw", "46 main 4.raw"]
    expect all_files().size == before.size + 2
    expect before.all((path, bytes) => read_file_bytes(path) == bytes)

    first = bytes_of("m/meeting.wav")
    expect first[..44] == wav.header(2000, 100_000)[..]
    for n, path in recorded { write_file("copy_{path[..1]}/{4 - n}.raw", bytes_of(path)) }
    expect run_command("join copy_a copy_b --meeting m")
      is CommandResult { exit_code: 0, stderr: "", .. }
    expect bytes_of("m/meeting.wav") == first and index_parts()[0] == "0 main 4.raw"
  })
}

test "time that neither recorder captured is silence, and is named" with scenarios {
  with_folders(() => {
    sitting = sit([Spell { from: 15, to: 27 }], [Spell { from: 20, to: 32 }])
    result = run_join()
    expect result.exit_code == 1 and result.stdout.contains("Time not captured: 0:00:07.00.")
    expect sitting.contents() == "backup 0-20, zeros 7, main 27-50"
    expect index_parts().has("20 neither NOT")

    omitted = run_join("--omit 09:00:18-09:00:29")
    expect omitted.exit_code == 0 and not omitted.stdout.contains("NOT CAPTURED")
    expect sitting.contents() == "backup 0-17.5, main 29.5-50"
  })
}

test "backup fills the time of a file that's deleted, replaced or unreadable" with scenarios {
  with_folders(() => {
    sitting = sit()
    listed = run_command("list m")
    match each(0..3) {
      0 => remove_file("a/2.raw")
      1 => write_file("a/2.raw", samples(:speech, 100s, 116s))
      else => set_readable("a/2.raw", false)
    }

    result = run_join()
    expect result.exit_code == 0
      and result.stderr
        == "still-recording: main's 2.raw is missing, unreadable or overwritten, and isn't used\n"
    expect sitting.contents() == "main 0-14, backup 14-30, main 30-50"
    expect run_command("list m") == listed
  })
}

test "sound that's overwritten in the middle of a file isn't used" with scenarios {
  with_folders(() => {
    sitting = sit()
    write_at("a/2.raw", 5 * second_bytes, samples(:speech, 100s, 102s))
    expect run_join().stderr.contains("main's 2.raw is partly cut off, overwritten")
    expect sitting.contents() == "main 0-19, backup 19-21, main 21-50"
  })
}

test "a folder that's gone counts as empty" with scenarios {
  with_folders(() => {
    sitting = sit()
    rename("a", "elsewhere")
    result = run_join()
    expect result.exit_code == 0 and result.stderr.contains("main's folder counts as empty")
    expect sitting.contents() == "backup 0-50"
  })
}

const stuck = Spell { from: 10, to: 35, signal: :constant(13_107) }

test "a stuck input doesn't fill the end of a file that's cut short" with scenarios {
  with_folders(() => {
    sitting = sit(backup: [stuck])
    cut_to("a/2.raw", 8 * second_bytes)
    expect run_join().exit_code == 1
    expect sitting.contents() == "main 0-22, zeros 8, main 30-50"
    expect index_parts().has("22 neither NOT")
  })
}

test "a file that had left and is back is used" with scenarios {
  with_folders(() => {
    sitting = sit_with([], [stuck], second => if second == 40 { rename("a/2.raw", "away") })
    expect run_command("list m").stdout.contains("MOVED OR DELETED")
    expect run_join().exit_code == 1
    rename("away", "a/2.raw")
    expect run_join() is CommandResult { exit_code: 0, stderr: "", .. }
    expect sitting.contents() == "main 0-50"
  })
}

test "a meeting whose watcher was cut off is joined, with a warning" with scenarios {
  with_folders(() => {
    var room = Room.new()
    sitting = Sitting.from(room.now)
    watcher = start_watch()
    room.record(8.5s, :speech, :speech)
    watcher.signal(:kill)
    result = run_join()
    expect result.exit_code == 0 and result.stderr.contains("the watcher was cut off")
    expect sitting.runs() is [run] and run.source == "main" and run.size > 7 * second_bytes
  })
}

test "a journal from before there were checksums is joined, with a note" with scenarios {
  with_folders(() => {
    sitting = sit()
    var earlier = ""
    for line in (read_file("m/journal.jsonl") else "").lines() {
      (before, marks) = line.cut_text(`,"marks":`)
      earlier.add(if marks is none { "{line}\n" } else { before + "}]}}\n" })
    }

    write_file("m/journal.jsonl", earlier)
    result = run_join()
    expect result.exit_code == 0 and joined() == cut_by_list()
    expect_refusal(run_command("join b a --meeting m"), "no recorded sound is left")

    // Each recorder's last file has grown since the watch, and a copy has a new time.
    expect result.stderr.count("is known only by its name") == 2
    for path in recorded { write_file("copy_{path}", bytes_of(path)) }
    remove_file("copy_a/2.raw")
    copied = run_command("join copy_a copy_b --meeting m")
    expect copied.exit_code == 0 and copied.stderr.count("is known only by its name") == 4
    expect sitting.contents() == "main 0-14, backup 14-30, main 30-50"
  })
}

// Half a second of speech, or of a note of 440 Hz from 18 s to 22 s.
fn sung(half: Int, rate: Int) -> List<F64> {
  var rng = random.new(u64(half * rate + 1))
  List.filled_by(rate / 2, n => {
    noise = rng.float() - 0.5
    if 36 <= half < 44 {
      return 0.25 * (tau * 440.0 * F64(n) / F64(rate)).sin() + noise / 1000.0
    }

    if n * 10 / rate % 2 == 0 { noise / 2.0 } else { noise / 12.0 }
  })
}

test "other formats are converted, and a note keeps its time, pitch and level" with scenarios {
  set_time_limit(120s)
  with_folders(() => {
    sit_in_other_formats(
      half => {
        if 30 <= half < 54 { return none }
        var frames = sung(half, 48_000).map(in_stereo)
        frames[100] = [25_600, 76_800]
        frames[101] = [8_388_607; 2]
        frames
      },
      half => if 70 <= half < 90 { none } else { sung(half, 16_000) },
    )

    expect run_join().exit_code == 0
    recording = joined()
    expect bytes_of("m/meeting.wav").le32(24) == 48_000
    expect (recording.size - 50 * 96_000).abs() < 9600
    expect recording[40 * 96_000..41 * 96_000].contains([200, 0, 0xff, 0x7f])

    // It's the level of 440 Hz in each quarter of a second.
    for quarter in 68..92 {
      values = wav.format(48_000).mix(recording[quarter * 24_000..(quarter + 1) * 24_000])
      var along = 0.0, across = 0.0
      for n, value in values {
        along += value * (tau * 440.0 * F64(n) / 48_000.0).cos()
        across += value * (tau * 440.0 * F64(n) / 48_000.0).sin()
      }

      level = 2.0 * (along * along + across * across).sqrt() / F64(values.size)
      if 72 < quarter < 87 { expect (level - 0.25).abs() < 0.0025 }
      if not 71 <= quarter <= 88 { expect level < 0.05 }
    }
  })
}

test "a range is left out with its slack, however it's given" with scenarios {
  with_folders(() => {
    sitting = sit()
    result = run_join("--omit 09:00:20.11-09:00:30.11")
    expect result.exit_code == 0 and result.stdout.ends_with("Time omitted: 0:00:11.00.\n")
    expect sitting.contents() == "main 0-19.5, main 30.5-50" and joined().size == 39 * second_bytes
    expect index_parts()[2..4] == ["19.5 neither OMITTED", "19.5 main 3.raw"]

    first = joined()
    expect run_join("--omit 09:00:24-09:00:30.11 --omit 09:00:20.11-09:00:26") == result
    expect joined() == first
    expect run_join("--omit 08:59:00-09:00:10").exit_code == 0
    expect sitting.contents() == "main 10.5-50"
  })
}

test "a range may run past midnight" with scenarios {
  with_folders(() => {
    move_clock(15h - 25s)
    sitting = sit()
    expect run_join("--omit 23:59:55-00:00:05").exit_code == 0
    expect sitting.contents() == "main 0-19.5, main 30.5-50"
  })
}

test "the slack that's left out is the watch's last" with scenarios {
  with_folders(() => {
    var room = Room.new()
    sitting = Sitting.from(room.now)
    first = start_watch()
    room.record(10s, :speech, :speech)
    expect room.stop(first) == 0
    second = start_watch("--slack 2s")
    room.record(9s, :speech, :speech)
    expect room.stop(second) == 0 and run_join("--omit 09:00:05-09:00:07").exit_code == 0
    expect sitting.contents() == "main 0-3, main 9-20"
  })
}

// Main writes every 4 s, and loses 22 to 40. So its write at 42 has 20 to 22 and 40 to 42.
test "the write after lost time isn't used if that time meets a range" with scenarios {
  with_folders(() => {
    var room = Room.new()
    sitting = Sitting.from(room.now)
    watcher = start_watch("--for 50s")
    backup = each<Signal?>(none, :speech)
    var buffer = List<u8>()
    for second in 0..54 {
      room.record(1s, none, backup)
      if not 22 <= second < 40 { buffer.append(sitting.main_at(second)) }
      if buffer.size == 4 * second_bytes { append("a/1.raw", replace(edit buffer, [])) }
    }

    expect watcher.wait_for_exit(30s) is some(0 | 1)
    code = run_join("--omit 09:00:18-09:00:30").exit_code
    expect (code, sitting.contents())
      == if backup is none {
        (1, "main 0-17.5, zeros 7.5, main 42-50")
      } else {
        (0, "backup 0-17.5, backup 30.5-50")
      }

    if backup is none {
      _ = run_join("--omit 09:00:05-09:00:10")
      expect sitting.contents() == "main 0-4.5, main 10.5-20, zeros 18, main 20-22, main 40-50"
    }
  })
}

// Joins a meeting, and then removes a file so that the next join would differ.
fn join_once() -> Map<Text, List<u8>> {
  _ = sit()
  expect run_join().exit_code == 0
  remove_file("a/2.raw")
  all_files()
}

fn expect_refusal(result: CommandResult, message: Str) {
  expect result.exit_code == 2 and result.stderr.contains(message)
}

test "a join that's refused changes nothing" with scenarios {
  with_folders(() => {
    before = join_once()
    expect_refusal(run_join("--omit 09:00:20"), "must be like 19:40:00-20:15:00")
    expect_refusal(run_join("--omit 09:00:30-09:00:20"), "doesn't end after it begins")
    expect_refusal(run_join("--omit 21:00:10-21:00:20"), "is outside the meeting")
    expect_refusal(run_join("--omit 08:59:00-09:01:50"), "no recorded sound is left")
    expect_refusal(run_command("join b a --meeting m"), "no recorded sound is left")
    expect_refusal(run_command("join a b --meeting n"), "has no meeting's journal")
    expect all_files() == before and not main_host().edit_disk(disk => disk.is_folder("n"))
  })
}

test "a meeting that's being watched again isn't joined" with scenarios {
  with_folders(() => {
    before = join_once()
    _ = start_watch()
    wait(1s)
    expect_refusal(run_join(), "a watcher or another join is using m")
    for path in ["m/meeting.wav", "m/meeting.txt"] {
      expect read_file_bytes(path) == before.get(path)
    }
  })
}

// The recording has 200,044 bytes, so with that many there's no room for the index.
test "a disk that fills leaves both files as they were" with scenarios {
  with_folders(() => {
    before = join_once()
    room = each(0, 100_000, 200_100)
    main_host().edit_disk(disk => { disk.free_bytes = room })
    expect run_join() is CommandResult { exit_code: 2, stdout: "", .. }
    expect all_files() == before
  })
}

test "a join whose index can't be printed replaces nothing" with scenarios {
  with_folders(() => {
    before = join_once()
    joiner = start_command("join a b --meeting m")
    joiner.close_output()
    expect joiner.wait_for_exit(10s) is some(code) and code > 1
    expect all_files() == before
  })
}

test "a join that's interrupted leaves nothing behind, or the next one clears up" with scenarios {
  with_folders(() => {
    before = join_once()
    set_disk_fault(:slow(100ms))
    joiner = start_command("join a b --meeting m")
    expect scenarios.becomes_true(1m, () => read_file_bytes("m/.meeting.wav.draft") is not none)
    signal = each<unix.SignalKind>(:int, :term, :hup, :kill)
    joiner.signal(signal)
    expect joiner.wait_for_exit(1m) is some(code) and code > 1
    expect before.all((path, bytes) => read_file_bytes(path) == bytes)
    set_disk_fault(:ok)
    if signal is :kill { expect run_join().exit_code == 0 }
    expect all_files().size == before.size
  })
}

test "whichever change to the disk fails, both files are replaced or neither is" with scenarios {
  with_folders(() => {
    before = join_once()
    var codes = Set<Int>()
    for passing in 0..25 {
      for path in ["m/meeting.wav", "m/meeting.txt"] {
        write_file(path, before.get(path) else panic("{path}"))
      }

      main_host().edit_disk(disk => { disk.failing_changes = [passing] })
      code = run_join().exit_code
      main_host().edit_disk(disk => disk.failing_changes.clear())
      _ = codes.add(code)
      for path in ["m/meeting.wav", "m/meeting.txt"] {
        expect (read_file_bytes(path) == before.get(path)) == (code == 2)
      }
    }

    expect codes == Set.of([0, 2])
  })
}

test "whatever fails, meeting.wav is the earlier recording or a whole new one" with scenarios {
  with_folders(() => {
    var room = Room.new()
    sitting = Sitting.from(room.now)
    watcher = start_watch("--for 2s")
    room.record(5s, :speech, :speech)
    expect watcher.wait_for_exit(10s) == 0 and run_join().exit_code == 0
    (earlier, new) = ("an earlier recording".bytes, bytes_of("m/meeting.wav"))
    write_file("m/meeting.wav", earlier)
    result = simulate(() => run_join())
    now = bytes_of("m/meeting.wav")
    if result.exit_code == 2 or now == earlier {
      expect result.exit_code >= 2 and now == earlier
    } else if result.stderr.contains("main's") {
      // What couldn't be read is taken from backup.
      expect now.size == new.size and sitting.runs().all(run => run.source != "zeros")
    } else {
      expect now == new
    }

    expect run_join().exit_code == 0 and bytes_of("m/meeting.wav") == new
  })
}

test "a disk that can't swap files has them replaced all the same" with scenarios {
  with_folders(() => {
    before = join_once()
    main_host().edit_disk(disk => { disk.supports_swaps = false })
    expect run_join().exit_code == 0 and all_files().size == before.size
    for path in ["m/meeting.wav", "m/meeting.txt"] {
      expect read_file_bytes(path) != before.get(path)
    }
  })
}

test "two joins at once make one whole recording" with scenarios {
  with_folders(() => {
    sitting = sit()
    set_disk_fault(:slow(10ms))
    joiners = [start_command("join a b --meeting m"), start_command("join a b --meeting m")]
    expect joiners.filter_map(joiner => joiner.wait_for_exit(1m)).sorted() == [0, 2]
    expect sitting.contents() == "main 0-50"
  })
}

test "a recorder's file isn't changed, even if meeting.wav is it or a link to it" with scenarios {
  with_folders(() => {
    _ = sit()
    own = bytes_of("a/2.raw")
    for n in 1..=4 { rename("a/{n}.raw", "m/{n}.raw") }
    main_host().run_function(() => {
      file_details.make_symlink("2.raw", "m/meeting.wav") catch e { panic("{e}") }
    })

    expect_refusal(run_command("join m b --meeting m"), "access is denied")
    rename("m/meeting.wav", "link")
    expect run_command("join m b --meeting m").exit_code == 0 and bytes_of("m/2.raw") == own
    rename("m/2.raw", "m/meeting.wav")
    expect_refusal(run_command("join m b --meeting m"), "so rename it")
    expect bytes_of("m/meeting.wav") == own
  })
}

// The meeting that the tests of fades begin with. Main records nothing from 30 to 40, and backup
// nothing from 5 to `backup_from`. `renewed` changes file at 28.
fn sit_for_fade(renewed: Side? = none, backup_from: Int = 15) -> Sitting {
  var room = Room.new()
  sitting = Sitting.from(room.now)
  watcher = start_watch("--for 50s")
  for second in 0..51 {
    if second == 28 and renewed is some(side) { room.files[Int(side)] += ".next" }
    room.record(
      1s,
      if 30 <= second < 40 { none } else { :speech },
      if 5 <= second < backup_from { none } else { :speech },
    )
  }

  expect watcher.wait_for_exit(30s) == 0
  sitting
}

fn values_of(samples: [u8]) -> List<F64> { mono.mix(samples).map(value => value * 32_768.0) }

// Joins a meeting that ends with backup's sound, with no fade and then with this one. Checks that
// they differ by just one fade into that sound and its remark, and returns its length.
fn fade_made(sitting: Sitting, fade: Str, options: Str = "") -> Duration {
  code = run_join(options).exit_code
  (plain, plain_index) = (joined(), index_text())
  last = sitting.runs().last() else panic("there's sound")
  expect run_join("--fade {fade} {options}").exit_code == code and last.source == "backup"
  (before, after) = index_text().cut_text("  faded in over ")
  (seconds, rest) = (after else panic("{before}")).cut_text(" s\n")
  expect "{before.trim_end()}\n{rest else ""}" == plain_index
    and before.lines().last()?.contains("backup") == true

  (faded, change) = (joined(), plain.size - last.size)
  expect faded[change..] == plain[change..]
  size = fade_size(faded[..change], plain[..change], sitting.said[1][..last.from], seconds)
  mono.duration(size)
}

// Checks that `faded` is `plain` with a fade into the end of `lead`, and returns the fade's size in
// bytes. `seconds` is from its remark, and so is only right to a hundredth.
fn fade_size(faded: [u8], plain: [u8], lead: [u8], seconds: Str) -> Size {
  about = mono.rate * (seconds.replace(".", "").to_int() else panic("{seconds}")) / 100
  for n in max(about - 20, 1)..=min(about + 10, min(plain.size, lead.size) / 2) {
    if not faded.starts_with(plain[..plain.size - 2 * n]) { continue }
    (outgoing, incoming) = (values_of(plain.last_items(2 * n)), values_of(lead.last_items(2 * n)))
    var worst = 0.0
    for k, value in values_of(faded.last_items(2 * n)) {
      worst = max(worst, (value - (outgoing[k] * F64(n - k) + incoming[k] * F64(k)) / F64(n)).abs())
    }

    if worst <= 1.0 { return 2 * n }
  }

  panic("the samples aren't a fade of {seconds} s")
}

test "a fade blends the last of one recorder with what the other had then" with scenarios {
  with_folders(() => {
    sitting = sit_for_fade()
    expect fade_made(sitting, "1s") == 1s and index_text().contains("faded in over 1.00 s")
    expect index_parts() == ["0 main 1.raw", "30 backup 1.raw"]
    expect fade_made(sitting, "250ms") == 250ms and fade_made(sitting, "5s") == 5s
  })
}

test "with no fade, the recording is each recorder's sound as it was" with scenarios {
  with_folders(() => {
    sitting = sit_for_fade()
    result = run_join()
    before = all_files()
    expect sitting.contents() == "main 0-30, backup 30-50" and not result.stdout.contains("faded")
    expect run_join("--fade 0s") == result and all_files() == before
  })
}

test "a fade reaches back only within the incoming file, and not across lost time" with scenarios {
  with_folders(() => {
    sitting = if each(true, false) { sit_for_fade(:backup) } else { sit_for_fade(backup_from: 28) }
    expect (fade_made(sitting, "5s") - 2s).abs() < 50ms
  })
}

test "a fade is no longer than the outgoing part, and a change of file has none" with scenarios {
  with_folders(() => {
    sitting = sit_for_fade(:main)
    expect fade_made(sitting, "5s") == 2s
    expect index_parts() == ["0 main 1.raw", "28 main 1.raw.next", "30 backup 1.raw"]
  })
}

test "neither end of a silence has a fade" with scenarios {
  with_folders(() => {
    _ = sit([Spell { from: 15, to: 27 }], [Spell { from: 20, to: 32 }])
    result = run_join()
    before = all_files()
    expect run_join("--fade 1s") == result and result.exit_code == 1 and all_files() == before
  })
}

// Both recorders hear the same speech, and backup alone has a note of 440 Hz from 28 s to 32 s.
test "a fade between other formats is converted, and a note runs on through it" with scenarios {
  set_time_limit(120s)
  with_folders(() => {
    sit_in_other_formats(
      half => {
        if 60 <= half < 80 { return none }
        List.filled_by(24_000, n => in_stereo(spoken(half, n, 48_000)))
      },
      half => {
        if 10 <= half < 30 { return none }
        level = if 56 <= half < 64 { 0.25 } else { 0.0 }
        List.filled_by(8000, n => {
          spoken(half, n, 16_000) + level * (tau * 440.0 * F64(n) / 16_000.0 + 1.0).sin()
        })
      },
    )

    expect run_join().exit_code == 0
    plain = joined()
    expect run_join("--fade 1s").exit_code == 0 and index_text().contains("faded in over 1.00 s")
    faded = joined()

    // The change is where main's own samples stop.
    main_sound =
      wav.encode(Format { encoding: :s24le, rate: 48_000, channels: 2 }.mix(bytes_of("a/1.raw")))
    from = main_sound.find_bytes(plain[..64]) else panic("it begins with main's sound")
    change = 30 * 96_000 - from
    expect plain[..change] == main_sound[from..30 * 96_000]
    expect faded[..change - 96_000] == plain[..change - 96_000]
      and faded[change..] == plain[change..]

    // The note keeps its phase from before the fade to after it.
    values = wav.format(48_000).mix(faded[change - 2 * 96_000..change + 96_000])
    angle = phase_of(values[96_000..], 440)
    for (middle, expected) in [
      (43_200, 0.0),
      (60_000, 0.0625),
      (72_000, 0.125),
      (93_600, 0.2375),
      (98_400, 0.25),
    ] {
      var level = 0.0
      for n in middle - 2400..middle + 2400 {
        level += values[n] * (tau * 440.0 * F64(n) / 48_000.0 + angle).sin() / 2400.0
      }

      expect (level - expected).abs() < 0.0025
    }

    // No step is much larger than the note's own.
    for n in 95_900..96_100 { expect (values[n] - values[n - 1]).abs() < 0.025 }
  })
}

// Syllables that are low and smooth enough not to hide a click.
fn spoken(half: Int, n: Int, rate: Int) -> F64 {
  seconds = F64(half) / 2.0 + F64(n) / F64(rate)
  loudness = 0.01 + 0.1 * (tau * 2.3 * seconds).sin().powi(2)
  loudness * (tau * (120.0 + seconds / 7.0) * seconds).sin()
}

// The phase of this pitch at the first of these samples, at 48 kHz.
fn phase_of(values: [F64], pitch: Int) -> F64 {
  var along = 0.0, across = 0.0
  for n, value in values {
    along += value * (tau * F64(pitch * n) / 48_000.0).sin()
    across += value * (tau * F64(pitch * n) / 48_000.0).cos()
  }

  across.atan2(along)
}

test "a fade has nothing that's omitted" with scenarios {
  with_folders(() => {
    sitting = sit_for_fade()
    expect (fade_made(sitting, "5s", "--omit 09:00:20-09:00:27.61") - 2s).abs() < 50ms
    at_cut = run_join("--omit 09:00:20-09:00:33")
    before = all_files()
    expect run_join("--omit 09:00:20-09:00:33 --fade 5s") == at_cut and all_files() == before
  })
}

test "a fade has nothing that has been overwritten" with scenarios {
  with_folders(() => {
    sitting = sit_for_fade()
    write_at("b/1.raw", 17 * second_bytes, samples(:speech, 100s, 101s))
    expect (fade_made(sitting, "5s") - 2s).abs() < 50ms
  })
}

test "a fade has nothing of a stuck input" with scenarios {
  with_folders(() => {
    sitting = sit([Spell { from: 29, to: 40 }], [Spell { ..stuck, to: 27 }])
    expect (fade_made(sitting, "5s") - 2s).abs() < 50ms
  })
}

test "a fade that isn't from 0s to 5s is refused" with scenarios {
  with_folders(() => {
    _ = sit_for_fade()
    expect run_join("--fade 1s").exit_code == 0
    before = all_files()
    for fade in ["6s", "5.001s", "-1s", "soon"] {
      expect_refusal(run_join("--fade {fade}"), "--fade")
    }

    expect all_files() == before
  })
}

type Length = Int where 1 <= it <= 20
type Which = Int where 0 <= it < 5
type MishapAfterWatch = Mishap where it is :removed | :renamed | :cut(_) | :overwritten(_)

// This goes by what's in the files in the end, and not by the journal or the list.
test "whatever befalls the files, the recording has all that's left and isn't omitted, in order" (
  off: [(Second, Length); 2],
  mishaps: [(Which, MishapAfterWatch)?; 3],
  closed: [(Second, Length)?; 2],
) with scenarios {
  with_folders(() => {
    spells = off.map(((from, length)) => Spell { from, to: from + length })
    sitting = sit([spells[0]], [spells[1]])
    for (which, mishap) in mishaps.filter_map(each => each) { befall(recorded[which], mishap) }
    ranges = closed.filter_map(range => range)
    options =
      ranges.map(((from, length)) => "--omit {clock_time(from)}-{clock_time(from + length)}")
    result = run_join(options.join(" "))
    files = all_files().filter_map((path, bytes) => if path[..1] == "m" { none } else { bytes })

    // Each run of sound comes after the one before, and has nothing that was said in a range.
    runs = if result.exit_code == 2 { [] } else { sitting.runs() }
    sounds = runs.filter(run => run.source != "zeros")
    for n, run in sounds {
      expect n == 0 or run.from >= sounds[n - 1].from + sounds[n - 1].size - mono.bytes_in(50ms)
      for (from, length) in ranges {
        expect run.from + run.size <= from * second_bytes
          or run.from >= (from + length) * second_bytes
      }
    }

    // Away from any edge, each second is there just if either recorder has it.
    var lacking = 0
    for second in 0..50 {
      if ranges.any(((from, length)) => from - 1 <= second <= from + length) { continue }
      if not ranges.is_empty() and spells.any(spell => spell.to == second) { continue }
      middle = mono.bytes_in(1s * second + 625ms)
      is_left =
        sitting.said.any(said => files.any(file => file.contains(said[middle..middle + 16])))
      expect sounds.any(run => run.from <= middle < run.from + run.size) == is_left
      if not is_left { lacking += 1 }
    }

    if sounds.is_empty() { return expect_refusal(result, "no recorded sound is left") }
    expect result.exit_code == if result.stdout.contains("NOT CAPTURED") { 1 } else { 0 }
    expect result.exit_code == 1 or runs == sounds
    expect runs.sum(run => if run.source == "zeros" { run.size } else { 0 })
      >= mono.bytes_in(750ms * lacking)
  })
}

type Tenths = Int where 1 <= it <= 50

// This too goes by what's in the files.
test "whatever befalls the files, each fade is of sound that may be used, and isn't cut far short" (
  off: [(Second, Length); 2],
  mishaps: [(Which, MishapAfterWatch)?; 2],
  closed: (Second, Length)?,
  tenths: Tenths,
) with scenarios {
  with_folders(() => {
    spells = off.map(((from, length)) => Spell { from, to: from + length })
    sitting = sit([spells[0]], [spells[1]])
    for (which, mishap) in mishaps.filter_map(each => each) { befall(recorded[which], mishap) }
    omit = closed.map(((from, length)) => "--omit {clock_time(from)}-{clock_time(from + length)}")
      else ""
    code = run_join(omit).exit_code
    if code == 2 {
      return expect_refusal(run_join("--fade 1s {omit}"), "no recorded sound is left")
    }

    (plain, plain_index, runs) = (joined(), index_text(), sitting.runs())
    expect run_join("--fade {100 * tenths}ms {omit}").exit_code == code
    faded = joined()
    files = all_files().filter_map((path, bytes) => if path[..1] == "m" { none } else { bytes })

    // By the position that each part has, to a hundredth of a second.
    var remarks = List<(Int, Text)>()
    for n, line in index_text().lines() {
      (before, after) = line.cut_text("  faded in over ")
      expect before.trim_end() == plain_index.lines()[n]
      seconds = (after else continue).trim_suffix(" s")
      remarks.push((line[5..10].replace(".", "").to_int() else panic("{line}"), seconds))
    }

    var at = 0
    for n, run in runs {
      (own, made) = (plain[at..at + run.size], faded[at..at + run.size])
      at += run.size
      next = runs.get(n + 1) else Run { ..run, source: "zeros" }
      if run.source == next.source or run.source == "zeros" or next.source == "zeros" {
        expect made == own
        continue
      }

      said = sitting.said[if next.source == "main" { 0 } else { 1 }]
      size = if remarks.first()?.0 == at.ceil_div(mono.bytes_in(10ms)) {
        fade_size(made, own, said[..next.from], remarks.remove(0).1)
      } else {
        expect made == own
        0
      }

      // With a second more, it would break a rule or come within the slack of a range.
      for more in [0, mono.bytes_in(1.1s)] {
        (longer, margin) = (size + more, if more == 0 { 0 } else { mono.bytes_in(500ms) })
        is_allowed = longer <= min(mono.bytes_in(100ms * tenths), min(run.size, next.from))
          and files.any(file => file.contains(own.last_items(longer)))
          and files.any(file => file.contains(said[next.from - longer..next.from + 8]))
          and not (closed is some((from, length))
            and next.from > from * second_bytes
            and next.from - longer < (from + length) * second_bytes + margin)
        expect is_allowed == (more == 0)
      }
    }

    expect remarks.is_empty() and faded.size == plain.size
  })
}
