// Removes or damages files after the watch, and joins the meeting with the real main.
import server/scenarios { CommandResult, remove_file, run_command, write_file }
import ./disk_helpers { Second, cut_to, rename, set_readable, write_at }
import ./join_helpers {
  Length, Loss, expect_refusal, files_left, index_parts, omitting, run_join, sit, sit_with,
  sit_with_losses, stuck_spell,
}
import ./signals { mono, samples, second_bytes }
import ./watch_helpers { with_folders }

test "backup fills the time of a file that's deleted, replaced or unreadable" with scenarios {
  with_folders(() => {
    sitting = sit()
    listed = run_command("list m")
    match each(0..3) {
      0 => remove_file("a/2.raw")
      1 => write_file("a/2.raw", samples(:speech, 100s, 116s))
      else => set_readable("a/2.raw", false)
    }

    result = run_join()
    expect result.exit_code == 0
      and result.stderr
        == "still-recording: main's 2.raw is missing, unreadable or overwritten, and isn't used\n"
    expect sitting.contents() == "main 0-14, backup 14-30, main 30-50"
    expect run_command("list m") == listed
  })
}

test "sound that's overwritten in the middle of a file isn't used" with scenarios {
  with_folders(() => {
    sitting = sit()
    write_at("a/2.raw", 5 * second_bytes, samples(:speech, 100s, 102s))
    expect run_join().stderr.contains("main's 2.raw is partly cut off, overwritten")
    expect sitting.contents() == "main 0-19, backup 19-21, main 21-50"
  })
}

test "a folder that's gone counts as empty" with scenarios {
  with_folders(() => {
    sitting = sit()
    rename("a", "elsewhere")
    result = run_join()
    expect result.exit_code == 0 and result.stderr.contains("main's folder counts as empty")
    expect sitting.contents() == "backup 0-50"
  })
}

test "a stuck input doesn't fill the end of a file that's cut short" with scenarios {
  with_folders(() => {
    sitting = sit(backup: [stuck_spell])
    cut_to("a/2.raw", 8 * second_bytes)
    expect run_join().exit_code == 1
    expect sitting.contents() == "main 0-22, zeros 8, main 30-50"
    expect index_parts().has("22 neither NOT")
  })
}

test "a file that had left and is back is used" with scenarios {
  with_folders(() => {
    sitting = sit_with([], [stuck_spell], second => if second == 40 { rename("a/2.raw", "away") })
    expect run_command("list m").stdout.contains("MOVED OR DELETED")
    expect run_join().exit_code == 1
    rename("away", "a/2.raw")
    expect run_join() is CommandResult { exit_code: 0, stderr: "", .. }
    expect sitting.contents() == "main 0-50"
  })
}

// This goes by what's in the files in the end, and not by the journal or the list.
test "whatever befalls the files, the recording has all that's left and isn't omitted, in order" (
  off: [(Second, Length); 2],
  losses: [Loss?; 3],
  closed: [(Second, Length)?; 2],
) with scenarios {
  with_folders(() => {
    sitting = sit_with_losses(off, losses)
    ranges = closed.filter_map(range => range)
    options = ranges.map(((from, length)) => omitting(from, from + length))
    result = run_join(options.join(" "))
    files = files_left()

    // Each run of sound comes after the one before, and has nothing that was said in a range.
    runs = if result.exit_code == 2 { [] } else { sitting.runs() }
    sounds = runs.filter(run => run.source != "zeros")
    for n, run in sounds {
      expect n == 0 or run.from >= sounds[n - 1].from + sounds[n - 1].size - mono.bytes_in(50ms)
      for (from, length) in ranges {
        expect run.from + run.size <= from * second_bytes
          or run.from >= (from + length) * second_bytes
      }
    }

    // Away from any edge, each second is there just if either recorder has it.
    var lacking = 0
    for second in 0..50 {
      if ranges.any(((from, length)) => from - 1 <= second <= from + length) { continue }
      if not ranges.is_empty() and off.any(((from, length)) => from + length == second) { continue }
      middle = mono.bytes_in(1s * second + 625ms)
      is_left =
        sitting.said.any(said => files.any(file => file.contains(said[middle..middle + 16])))
      expect sounds.any(run => run.from <= middle < run.from + run.size) == is_left
      if not is_left { lacking += 1 }
    }

    if sounds.is_empty() { return expect_refusal(result, "no recorded sound is left") }
    expect result.exit_code == if result.stdout.contains("NOT CAPTURED") { 1 } else { 0 }
    expect result.exit_code == 1 or runs == sounds
    expect runs.sum(run => if run.source == "zeros" { run.size } else { 0 })
      >= mono.bytes_in(750ms * lacking)
  })
}
