// The sound follows a replay that the arrows wind.
import clock { FakeClock }
import random
import test_tabs { wait }
import ../playing { last_tick, lose_call, on_air, open_replay, position, replay_of_a_howl }
import ../speaker { Cable }
import ./listening { ToTestDeck, expect_in_step, falls_silent, heard_so_far }

with test_tabs, Clock = FakeClock {}, Cable = ToTestDeck {}

test "a playing replay is wound back by the left arrow, and plays on from there" {
  set_time_limit(300s)
  tab = replay_of_a_howl()
  live_call = heard_so_far()
  tab.type("Position", "360")
  for _ in 0..3 { tab.press_in("Position", "left") }
  expect position(tab) == 180
  expect_in_step(tab, live_call)

  // A held key repeats about 30 times a second.
  tab.key_down("left")
  for _ in 0..60 {
    wait(33ms)
    tab.key_repeat("left")
  }

  tab.key_up("left")
  expect position(tab) == 0
  expect_in_step(tab, live_call)
}

// Opening a page is slow, so this draws one long run of moves.
test "whatever arrows are pressed, each winds by a second, and the sound follows the picture" {
  set_time_limit(400s)
  tab = on_air()
  lose_call(tab)
  wait(5s)
  open_replay(tab)
  live_call = heard_so_far()
  end = last_tick(tab)
  arrows = [("left", -60), ("down", -60), ("right", 60), ("up", 60)]
  var rng = random.new(1)
  for _ in 0..30 {
    if rng.below(3) == 0 { tab.press("p") }
    is_playing = tab.is_visible("Pause")
    tab.type("Position", "{rng.below(end)}")
    tab.focus("Position")
    (key, ticks) = arrows[rng.below(arrows.size)]
    is_shifted = rng.below(4) == 0
    if is_shifted { tab.key_down("shift") }
    var expected = position(tab)
    for press in 0..=rng.below(4) {
      if press == 0 { tab.key_down(key) } else { tab.key_repeat(key) }
      expected = (expected + ticks).clamp(0, end)
      expect position(tab) == expected
    }

    tab.key_up(key)
    if is_shifted { tab.key_up("shift") }
    if not is_playing {
      expect falls_silent() and position(tab) == expected and tab.is_visible("Play")
    } else if expected < end - 60 {
      expect_in_step(tab, live_call)
      expect position(tab) - expected is 38..=48
    } else {
      wait(1200ms)
      expect falls_silent() and position(tab) == end and tab.is_visible("Play")
    }
  }
}
