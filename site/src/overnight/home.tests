test "at least one home in fifty passes, even with eight radios, so drawing one never takes long" {
  set_time_limit(120s)
  var rng = random.new(1), passed = 0
  for _ in 0..1000 {
    if propose(edit rng, 6, 8) is some(house) and passes(house) { passed += 1 }
  }

  expect passed >= 20
}
