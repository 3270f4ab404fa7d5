import ./logbook { Ticks }

fn score(radios: Size, seconds: Ticks) -> Score { Score { radios, ticks: seconds * 60 } }

test "more radios is better, and then less time" {
  var book = Scorebook()
  for (latest, best) in [
    (score(15, 50), score(15, 50)),
    (score(14, 30), score(15, 50)),
    (score(15, 48), score(15, 48)),
    (score(16, 70), score(16, 70)),
  ] {
    book.record(7, latest)
    expect book.entries == [Entry { number: 7, best }]
  }
}

test "a 31st number drops the one that was last recorded longest ago" {
  var book = Scorebook()
  for number in 1..=30 { book.record(number, score(number, 60)) }

  // Even a worse score makes show 1 recent again.
  book.record(1, score(0, 0))
  expect book.entries.size == 30
  book.record(31, score(4, 12))
  expect book.entries.map(entry => entry.number)
    == [31, 1] + List.filled_by(28, index => 30 - index)
  expect book.best_for(1) == score(1, 60) and book.best_for(2) is none
}
