import ./fingerprint_helpers { file_of, window_bytes, write_of }
import ./signals { mono }

fn remains_in(file: [u8], writes: [Write]) -> Remains {
  prints = of_files(writes.map(write => Event.wrote(:main, write)), :main, mono)
  print = prints.get(0) else panic("there's a write")
  print.remains((from, to) => file.slice(from, to).map(frames => copy frames))
}

fn windows_left(heard: [u8], now: [u8]) -> List<Int> {
  remains_in(now, [write_of(heard)]).marks.map(mark => mark.from / window_bytes)
}

test "a file keeps just the windows that haven't changed" {
  heard = file_of([:speech, :speech, :zeros, :speech, :speech])
  other = file_of([:speech, :speech, :speech, :speech, :speech], seed: 1)
  expect windows_left(heard, heard + other) == [0, 1, 2, 3, 4]
  expect windows_left(heard, heard[..3999]) == [0, 1, 2]
  expect windows_left(heard, concat([
    heard[..2 * window_bytes],
    other[2 * window_bytes..4 * window_bytes],
    heard[4 * window_bytes..],
  ])) == [0, 1, 4]
  expect windows_left(heard, concat([other[..2 * window_bytes], heard[2 * window_bytes..]]))
    == [2, 3, 4]
}

test "flat sound alone doesn't identify a file that had other sound too" {
  heard = file_of([:speech, :speech, :zeros])
  expect windows_left(heard, file_of([:speech, :speech, :zeros], seed: 1)) == []
}

test "a first window doesn't count if the flat sound after it has been overwritten" {
  heard = file_of([:speech, :zeros, :speech])
  expect windows_left(heard, concat([
    file_of([:speech, :speech], seed: 1),
    heard[2 * window_bytes..],
  ])) == [2]
}

test "a file with no checksum remains whole or not at all" {
  heard = file_of([:speech, :zeros, :zeros])
  expect windows_left(heard, heard) == [0, 1, 2]
  expect windows_left(heard, heard[..2 * window_bytes]) == []
  expect windows_left(heard, file_of([:speech, :zeros, :speech])) == []
}

test "a write that's in the journal twice counts once" {
  heard = file_of([:speech, :speech])
  remains = remains_in(heard, [write_of(heard), write_of(heard)])
  expect remains.is_whole
    and remains.count(0, 5 * window_bytes) == 2 * window_bytes
    and remains.count(900, 1200) == 300
}

test "a write that wasn't read to its end keeps the edges of its marks" {
  heard = file_of([:speech, :zeros, :speech, :speech])
  write = write_of(heard)
  remains = remains_in(heard + heard, [Write { ..write, to: 4 * window_bytes + each(-2, 2) }])
  expect remains.marks_over(2 * window_bytes, 4 * window_bytes) == write.marks[..]
}
