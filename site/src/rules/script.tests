const script = Script { greeting: "Hi", ramble: ["Well", "Oh"], question: "Why?", answer: "No." }

fn words_at(tick: Int, ending: Ending? = none) -> Text? {
  speech = try script.speech_at(tick, ending)
  "{speech.sentence.speaker.name}: {speech.said_so_far()}"
}

test "the host says hello once, and she rambles for as long as it takes" {
  expect words_at(0) == "host: H" and words_at(31) == "host: Hi"
  expect words_at(32) == "caller: W" and words_at(76) == "caller: Oh"
  expect words_at(104) == "caller: W"
}

test "she asks her question only if she clears the line" {
  cleared = Ending { outcome: :cleared, tick: 500 }
  expect words_at(515, ending: cleared) == "caller: Why?"
  expect words_at(575, ending: cleared) == "host: No."
  expect words_at(576, ending: cleared) is none
  expect words_at(508, ending: Ending { outcome: :cut_off, tick: 500 }) == "host: Ow."
}
