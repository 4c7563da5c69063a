import ./coverage { Offer, Stretch }

const good = Offer.captured(0, :good)
const gone = Offer.failed(:gone)

// Each pair of offers lasts 10 s, and the list names main.
fn choices_of(offers: [(Offer, Offer)]) -> List<Choice> {
  List.filled_by(offers.size, n => Choice {
    stretch: Stretch { start: 10s * n, end: 10s * (n + 1), main: offers[n].0, backup: offers[n].1 },
    listed: :main,
  })
}

test "stretches that come from the same place are one part" {
  expect divide(choices_of([(good, good), (good, gone), (gone, good), (gone, gone)]), []) == [
    Part { start: 0s, end: 20s, content: :sound(:main, 0, :good, false) },
    Part { start: 20s, end: 30s, content: :sound(:backup, 0, :good, false) },
    Part { start: 30s, end: 40s, content: :gap(:gone, :gone) },
  ]
}

test "a write that's withheld is filled by the other recorder, or else left out too" {
  omission = Omission { start: 5s, end: 15s, withheld_until: [45s, 22s] }
  offers = [(good, good), (gone, gone), (good, good), (good, gone), (good, good)]
  expect divide(choices_of(offers), [omission]) == [
    Part { start: 0s, end: 5s, content: :sound(:main, 0, :good, false) },
    Part { start: 5s, end: 15s, content: :omitted },
    Part { start: 15s, end: 20s, content: :gap(:gone, :gone) },
    Part { start: 20s, end: 22s, content: :withheld },
    Part { start: 22s, end: 30s, content: :sound(:backup, 0, :good, false) },
    Part { start: 30s, end: 40s, content: :withheld },
    Part { start: 40s, end: 45s, content: :sound(:backup, 0, :good, false) },
    Part { start: 45s, end: 50s, content: :sound(:main, 0, :good, false) },
  ]
}
