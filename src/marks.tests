type Count = Int where 0 <= it <= 12

// The file had ten marks of ten bytes each. It now has some of those, and then other sound.
test "just the bytes that are still the same survive" (same: Count, other: Count) {
  all = List.filled_by(10, n => Mark { from: 10 * n, to: 10 * (n + 1), checksum: 0 })
  size = 10 * (same + other)
  expect surviving(all, 100, size, mark => mark.to <= 10 * same) == min(10 * same, 100)
}

test "with no marks, only a shorter file is another one" {
  expect [99, 100, 101].map(size => surviving([], 100, size, _ => false)) == [0, 100, 100]
}
