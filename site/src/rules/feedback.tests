fn after(ticks: Int, gain: F64, take feedback: Feedback) -> Feedback {
  for _ in 0..ticks { feedback.go_round(gain) }
  feedback
}

test "an echo that comes back at half strength adds up to her own voice, and never howls" {
  settled = after(1200, 0.5, Feedback())
  expect settled.echo.is_near(1.0, 1e-6) and settled.howled_ticks == 0
}

test "an echo that comes back louder gives about two seconds' warning, and then howls" {
  expect 0.5 < after(120, 1.5, Feedback()).swell() < 1.0
  expect after(150, 1.5, Feedback()).is_howling()
}

test "shelter ends a howl at once, but the host doesn't forget it" {
  howling = after(180, 1.5, Feedback())
  sheltered = after(10, 0.3, howling)
  expect not sheltered.is_howling()
  expect after(600, 0.0, sheltered).howled_ticks == sheltered.howled_ticks > 0
}
