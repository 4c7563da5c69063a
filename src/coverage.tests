const good = Offer.captured(0, :good)
const nothing = Offer.failed(:nothing)

// Each pair of offers lasts for a second.
fn rows_for(offers: [(Offer, Offer)]) -> List<Row> {
  cover(List.filled_by(offers.size, n => {
    Stretch { start: 1s * n, end: 1s * (n + 1), main: offers[n].0, backup: offers[n].1 }
  }))
}

test "the main recorder is used if there's nothing to choose between them" {
  expect rows_for([(good, good), (good, good)])
    == [Row { start: 0s, end: 2s, pick: :file(:main, 0, :good) }]
}

test "a recorder that's good throughout is used throughout" {
  expect rows_for([(good, good), (:captured(0, :dropout), good), (good, good)])
    == [Row { start: 0s, end: 3s, pick: :file(:backup, 0, :good) }]
}

test "each change of file and each stretch that neither captured has a row" {
  offers = [
    (good, nothing),
    (Offer.captured(1, :good), good),
    (Offer.failed(:hum), nothing),
    (nothing, good),
  ]
  expect rows_for(offers) == [
    Row { start: 0s, end: 1s, pick: :file(:main, 0, :good) },
    Row { start: 1s, end: 2s, pick: :file(:main, 1, :good) },
    Row { start: 2s, end: 3s, pick: :neither(:hum, :nothing) },
    Row { start: 3s, end: 4s, pick: :file(:backup, 0, :good) },
  ]
}
