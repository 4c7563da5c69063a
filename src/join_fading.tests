// Fades between the recorders with --fade, by running the real main.
import math { tau }
import server/scenarios
import ./disk_helpers { Second, bytes_of, write_at }
import ./join_helpers {
  Length, Loss, Run, Sitting, Spell, all_files, expect_refusal, files_left, in_stereo, index_parts,
  index_text, joined, omitting, run_join, sit, sit_in_other_formats, sit_with_losses, stuck_spell,
}
import ./pcm { Format }
import ./signals { mono, samples, second_bytes }
import ./spans { Side }
import ./watch_helpers { Room, start_watch, with_folders }
import ./wav

// The meeting that the tests of fades begin with. Main records nothing from 30 to 40, and backup
// nothing from 5 to `backup_from`. `renewed` changes file at 28.
fn sit_for_fade(renewed: Side? = none, backup_from: Int = 15) -> Sitting {
  var room = Room.new()
  sitting = Sitting.from(room.now)
  watcher = start_watch("--for 50s")
  for second in 0..51 {
    if second == 28 and renewed is some(side) { room.files[Int(side)] += ".next" }
    room.record(
      1s,
      if 30 <= second < 40 { none } else { :speech },
      if 5 <= second < backup_from { none } else { :speech },
    )
  }

  expect watcher.wait_for_exit(30s) == 0
  sitting
}

fn values_of(samples: [u8]) -> List<F64> { mono.mix(samples).map(value => value * 32_768.0) }

// Joins a meeting that ends with backup's sound, with no fade and then with this one. Checks that
// they differ by just one fade into that sound and its remark, and returns its length.
fn fade_made(sitting: Sitting, fade: Str, options: Str = "") -> Duration {
  code = run_join(options).exit_code
  (plain, plain_index) = (joined(), index_text())
  last = sitting.runs().last() else panic("there's sound")
  expect run_join("--fade {fade} {options}").exit_code == code and last.source == "backup"
  (before, after) = index_text().cut_text("  faded in over ")
  (seconds, rest) = (after else panic("{before}")).cut_text(" s\n")
  expect "{before.trim_end()}\n{rest else ""}" == plain_index
    and before.lines().last()?.contains("backup") == true

  (faded, change) = (joined(), plain.size - last.size)
  expect faded[change..] == plain[change..]
  size = fade_size(faded[..change], plain[..change], sitting.said[1][..last.from], seconds)
  mono.duration(size)
}

// Checks that `faded` is `plain` with a fade into the end of `lead`, and returns the fade's size in
// bytes. `seconds` is from its remark, and so is only right to a hundredth.
fn fade_size(faded: [u8], plain: [u8], lead: [u8], seconds: Str) -> Size {
  about = mono.rate * (seconds.replace(".", "").to_int() else panic("{seconds}")) / 100
  for n in max(about - 20, 1)..=min(about + 10, min(plain.size, lead.size) / 2) {
    if not faded.starts_with(plain[..plain.size - 2 * n]) { continue }
    (outgoing, incoming) = (values_of(plain.last_items(2 * n)), values_of(lead.last_items(2 * n)))
    var worst = 0.0
    for k, value in values_of(faded.last_items(2 * n)) {
      worst = max(worst, (value - (outgoing[k] * F64(n - k) + incoming[k] * F64(k)) / F64(n)).abs())
    }

    if worst <= 1.0 { return 2 * n }
  }

  panic("the samples aren't a fade of {seconds} s")
}

test "a fade blends the last of one recorder with what the other had then" with scenarios {
  with_folders(() => {
    sitting = sit_for_fade()
    expect fade_made(sitting, "1s") == 1s and index_text().contains("faded in over 1.00 s")
    expect index_parts() == ["0 main 1.raw", "30 backup 1.raw"]
    expect fade_made(sitting, "250ms") == 250ms and fade_made(sitting, "5s") == 5s
  })
}

test "with no fade, the recording is each recorder's sound as it was" with scenarios {
  with_folders(() => {
    sitting = sit_for_fade()
    result = run_join()
    before = all_files()
    expect sitting.contents() == "main 0-30, backup 30-50" and not result.stdout.contains("faded")
    expect run_join("--fade 0s") == result and all_files() == before
  })
}

test "a fade reaches back only within the incoming file, and not across lost time" with scenarios {
  with_folders(() => {
    sitting = if each(true, false) { sit_for_fade(:backup) } else { sit_for_fade(backup_from: 28) }
    expect (fade_made(sitting, "5s") - 2s).abs() < 50ms
  })
}

test "a fade is no longer than the outgoing part, and a change of file has none" with scenarios {
  with_folders(() => {
    sitting = sit_for_fade(:main)
    expect fade_made(sitting, "5s") == 2s
    expect index_parts() == ["0 main 1.raw", "28 main 1.raw.next", "30 backup 1.raw"]
  })
}

test "neither end of a silence has a fade" with scenarios {
  with_folders(() => {
    _ = sit([Spell { from: 15, to: 27 }], [Spell { from: 20, to: 32 }])
    result = run_join()
    before = all_files()
    expect run_join("--fade 1s") == result and result.exit_code == 1 and all_files() == before
  })
}

// Both recorders hear the same speech, and backup alone has a note of 440 Hz from 28 s to 32 s.
test "a fade between other formats is converted, and a note runs on through it" with scenarios {
  set_time_limit(120s)
  with_folders(() => {
    sit_in_other_formats(
      half => {
        if 60 <= half < 80 { return none }
        List.filled_by(24_000, n => in_stereo(spoken(half, n, 48_000)))
      },
      half => {
        if 10 <= half < 30 { return none }
        level = if 56 <= half < 64 { 0.25 } else { 0.0 }
        List.filled_by(8000, n => {
          spoken(half, n, 16_000) + level * (tau * 440.0 * F64(n) / 16_000.0 + 1.0).sin()
        })
      },
    )

    expect run_join().exit_code == 0
    plain = joined()
    expect run_join("--fade 1s").exit_code == 0 and index_text().contains("faded in over 1.00 s")
    faded = joined()

    // The change is where main's own samples stop.
    main_sound =
      wav.encode(Format { encoding: :s24le, rate: 48_000, channels: 2 }.mix(bytes_of("a/1.raw")))
    from = main_sound.find_bytes(plain[..64]) else panic("it begins with main's sound")
    change = 30 * 96_000 - from
    expect plain[..change] == main_sound[from..30 * 96_000]
    expect faded[..change - 96_000] == plain[..change - 96_000]
      and faded[change..] == plain[change..]

    // The note keeps its phase from before the fade to after it.
    values = wav.format(48_000).mix(faded[change - 2 * 96_000..change + 96_000])
    angle = phase_of(values[96_000..], 440)
    for (middle, expected) in [
      (43_200, 0.0),
      (60_000, 0.0625),
      (72_000, 0.125),
      (93_600, 0.2375),
      (98_400, 0.25),
    ] {
      var level = 0.0
      for n in middle - 2400..middle + 2400 {
        level += values[n] * (tau * 440.0 * F64(n) / 48_000.0 + angle).sin() / 2400.0
      }

      expect (level - expected).abs() < 0.0025
    }

    // No step is much larger than the note's own.
    for n in 95_900..96_100 { expect (values[n] - values[n - 1]).abs() < 0.025 }
  })
}

// Syllables that are low and smooth enough not to hide a click.
fn spoken(half: Int, n: Int, rate: Int) -> F64 {
  seconds = F64(half) / 2.0 + F64(n) / F64(rate)
  loudness = 0.01 + 0.1 * (tau * 2.3 * seconds).sin().powi(2)
  loudness * (tau * (120.0 + seconds / 7.0) * seconds).sin()
}

// The phase of this pitch at the first of these samples, at 48 kHz.
fn phase_of(values: [F64], pitch: Int) -> F64 {
  var along = 0.0, across = 0.0
  for n, value in values {
    along += value * (tau * F64(pitch * n) / 48_000.0).sin()
    across += value * (tau * F64(pitch * n) / 48_000.0).cos()
  }

  across.atan2(along)
}

test "a fade has nothing that's omitted" with scenarios {
  with_folders(() => {
    sitting = sit_for_fade()
    expect (fade_made(sitting, "5s", "--omit 09:00:20-09:00:27.61") - 2s).abs() < 50ms
    at_cut = run_join("--omit 09:00:20-09:00:33")
    before = all_files()
    expect run_join("--omit 09:00:20-09:00:33 --fade 5s") == at_cut and all_files() == before
  })
}

test "a fade has nothing that has been overwritten" with scenarios {
  with_folders(() => {
    sitting = sit_for_fade()
    write_at("b/1.raw", 17 * second_bytes, samples(:speech, 100s, 101s))
    expect (fade_made(sitting, "5s") - 2s).abs() < 50ms
  })
}

test "a fade has nothing of a stuck input" with scenarios {
  with_folders(() => {
    sitting = sit([Spell { from: 29, to: 40 }], [Spell { ..stuck_spell, to: 27 }])
    expect (fade_made(sitting, "5s") - 2s).abs() < 50ms
  })
}

test "a fade that isn't from 0s to 5s is refused" with scenarios {
  with_folders(() => {
    _ = sit_for_fade()
    expect run_join("--fade 1s").exit_code == 0
    before = all_files()
    for fade in ["6s", "5.001s", "-1s", "soon"] {
      expect_refusal(run_join("--fade {fade}"), "--fade")
    }

    expect all_files() == before
  })
}

type Tenths = Int where 1 <= it <= 50

// This too goes by what's in the files.
test "whatever befalls the files, each fade is of sound that may be used, and isn't cut far short" (
  off: [(Second, Length); 2],
  losses: [Loss?; 2],
  closed: (Second, Length)?,
  tenths: Tenths,
) with scenarios {
  with_folders(() => {
    sitting = sit_with_losses(off, losses)
    omit = closed.map(((from, length)) => omitting(from, from + length)) else ""
    code = run_join(omit).exit_code
    if code == 2 {
      return expect_refusal(run_join("--fade 1s {omit}"), "no recorded sound is left")
    }

    (plain, plain_index, runs) = (joined(), index_text(), sitting.runs())
    expect run_join("--fade {100 * tenths}ms {omit}").exit_code == code
    faded = joined()
    files = files_left()

    // By the position that each part has, to a hundredth of a second.
    var remarks = List<(Int, Text)>()
    for n, line in index_text().lines() {
      (before, after) = line.cut_text("  faded in over ")
      expect before.trim_end() == plain_index.lines()[n]
      seconds = (after else continue).trim_suffix(" s")
      remarks.push((line[5..10].replace(".", "").to_int() else panic("{line}"), seconds))
    }

    var at = 0
    for n, run in runs {
      (own, made) = (plain[at..at + run.size], faded[at..at + run.size])
      at += run.size
      next = runs.get(n + 1) else Run { ..run, source: "zeros" }
      if run.source == next.source or run.source == "zeros" or next.source == "zeros" {
        expect made == own
        continue
      }

      said = sitting.said[if next.source == "main" { 0 } else { 1 }]
      size = if remarks.first()?.0 == at.ceil_div(mono.bytes_in(10ms)) {
        fade_size(made, own, said[..next.from], remarks.remove(0).1)
      } else {
        expect made == own
        0
      }

      // With a second more, it would break a rule or come within the slack of a range.
      for more in [0, mono.bytes_in(1.1s)] {
        (longer, margin) = (size + more, if more == 0 { 0 } else { mono.bytes_in(500ms) })
        is_allowed = longer <= min(mono.bytes_in(100ms * tenths), min(run.size, next.from))
          and files.any(file => file.contains(own.last_items(longer)))
          and files.any(file => file.contains(said[next.from - longer..next.from + 8]))
          and not (closed is some((from, length))
            and next.from > from * second_bytes
            and next.from - longer < (from + length) * second_bytes + margin)
        expect is_allowed == (more == 0)
      }
    }

    expect remarks.is_empty() and faded.size == plain.size
  })
}
