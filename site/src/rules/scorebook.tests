import ./ticks { Ticks }

fn score(radios: Size, seconds: Ticks) -> Score { Score { radios, ticks: seconds * 60 } }

test "more radios is better, and then less time" {
  var book = Scorebook()
  for (latest, best) in [
    (score(15, 50), score(15, 50)),
    (score(14, 30), score(15, 50)),
    (score(15, 48), score(15, 48)),
    (score(16, 70), score(16, 70)),
  ] {
    book.record(7, latest)
    expect book.entries == [Entry { number: 7, best }]
  }
}

fn win(seconds: Ticks) -> Score { Score { radios: 30, ticks: seconds * 60, is_won: true } }

test "a win beats any show that wasn't won, and then only a quicker win replaces it" {
  var book = Scorebook()
  for (latest, best) in [
    (score(30, 85), score(30, 85)),
    (win(113), win(113)),
    (win(120), win(113)),
    (score(30, 85), win(113)),
    (score(4, 12), win(113)),
    (win(100), win(100)),
  ] {
    book.record(2, latest)
    expect book.entries == [Entry { number: 2, best }]
  }
}

test "a 31st number drops the one that was last recorded longest ago" {
  var book = Scorebook()
  for number in 1..=30 { book.record(number, score(number, 60)) }

  // Even a worse score makes show 1 recent again.
  book.record(1, score(0, 0))
  expect book.entries.size == 30
  book.record(31, score(4, 12))
  expect book.entries.map(entry => entry.number)
    == [31, 1] + List.filled_by(28, index => 30 - index)
  expect book.best_for(1) == score(1, 60) and book.best_for(2) is none
}

test "a score from before wins were saved is a win just when it has 30 radios" {
  radios = each(0..31)
  saved = json.fill(`{"entries":[{"number":2,"best":{"radios":?,"ticks":5736}}]}`, radios)
  expect json.try_decode<Scorebook>(saved)?.best_for(2)
    == Score { radios, ticks: 5736, is_won: radios == 30 }
}

test "such a win outlasts a quicker lost show, and such a loss is bettered as before" {
  saved = `{"entries":[{"number":2,"best":{"radios":30,"ticks":5736}},`
    + `{"number":9,"best":{"radios":5,"ticks":900}}]}`
  var book = json.decode<Scorebook>(saved)
  book.record(2, Score { radios: 30, ticks: 5568 })
  book.record(9, score(6, 26))
  expect book.entries.map(it => it.best.in_words())
    == ["6 radios in 26.0 s", "a win with 30 radios in 95.6 s"]
}

test "30 radios are read back as they were saved, won or lost" {
  var book = Scorebook()
  book.record(2, Score { radios: 30, ticks: 5130, is_won: each(true, false) })
  expect json.try_decode<Scorebook>(json.encode(book)) == book
}

// This is how the page read its scores before wins were saved.
data OlderScore { radios: Int, ticks: Int }
data OlderEntry { number: Int, best: OlderScore }
data OlderBook { entries: List<OlderEntry> }
OlderBook is Json

test "an older page that's still open can read the scores that this one saves" {
  var book = Scorebook()
  book.record(2, Score { radios: 30, ticks: 6822, is_won: true })
  expect json.try_decode<OlderBook>(json.encode(book))?.entries
    == [OlderEntry { number: 2, best: OlderScore { radios: 30, ticks: 6822 } }]
}
