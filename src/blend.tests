fn bytes_of(samples: [i16]) -> List<u8> {
  samples.flat_map(sample => copy u16.wrap(sample).le_bytes()[..])
}

test "the outgoing sound falls in a straight line while the incoming rises" {
  var blend = Blend.new(9000, bytes_of(List.filled(8000, i16(3000))))
  made = blend.pass(bytes_of(List.filled(9000, i16(1000))))
  expect [0, 1000, 3000, 5000, 8999].map(n => sample_at(made, n)) == [1000, 1000, 1500, 2000, 3000]
}

test "a fade between the two ends of the scale doesn't wrap" {
  var blend = Blend.new(4, bytes_of([32_767, 32_767, 32_767, -32_768]))
  expect blend.pass(bytes_of([-32_768, -32_768, 32_767, -32_768]))
    == bytes_of([-32_768, -16_384, 32_767, -32_768])
}

test "just the part's last samples are blended, however it's split up" (
  pieces: List<List<i16>>,
  lead: List<i16>,
) {
  outgoing = pieces.flat_map(piece => copy piece)
  incoming = lead.first_items(outgoing.size)
  var blend = Blend.new(outgoing.size, bytes_of(incoming)), made = List<u8>()
  for piece in pieces { made.append(blend.pass(bytes_of(piece))) }

  (before, n) = (outgoing.size - incoming.size, incoming.size)
  expect made.size == 2 * outgoing.size and made.starts_with(bytes_of(outgoing[..before]))
  for k in 0..n {
    exact = (F64(outgoing[before + k]) * F64(n - k) + F64(incoming[k]) * F64(k)) / F64(n)
    expect (F64(sample_at(made, before + k)) - exact).abs() <= 0.5
  }
}
