// A replay's sound keeps step with its picture, and stops when that does.
import clock { FakeClock }
import test_tabs
import ../playing { open_replay, replay_of_a_howl }
import ../speaker { Cable }
import ./listening { ToTestDeck, expect_in_step, falls_silent, heard_so_far, is_sounding }

with test_tabs, Clock = FakeClock {}, Cable = ToTestDeck {}

test "the replay sounds as the call did at the moment that's shown, after a jump or a pause too" {
  set_time_limit(120s)
  tab = replay_of_a_howl()
  live_call = heard_so_far()
  expect_in_step(tab, live_call)
  for tick in [300, 100] {
    tab.type("Position", "{tick}")
    expect_in_step(tab, live_call)
  }

  tab.click("Pause")
  expect falls_silent()
  tab.click("Play")
  expect_in_step(tab, live_call)

  tab.click("Pause")
  tab.type("Position", "250")
  expect falls_silent()
  tab.click("Play")
  expect_in_step(tab, live_call)

  tab.press_in("Position", "end")
  expect falls_silent()
  tab.click("Play")
  expect_in_step(tab, live_call)
}

test "P pauses the replay and resumes it, wherever the focus is" {
  set_time_limit(120s)
  tab = replay_of_a_howl()
  live_call = heard_so_far()
  for target in ["Pause", "Position", "Volume"] {
    tab.press_in(target, "p")
    paused_at = tab.value("Position")
    expect falls_silent() and tab.value("Position") == paused_at
    tab.press("p")
    expect_in_step(tab, live_call)
  }
}

test "the help pauses a replay, which can then go on from where it was" {
  set_time_limit(120s)
  tab = replay_of_a_howl()
  live_call = heard_so_far()
  tab.type("Position", "300")
  tab.click("How to play")
  expect falls_silent()
  tab.click("Got it")
  expect tab.value("Position") == "300"
  tab.click("Play")
  expect_in_step(tab, live_call)
}

test "the replay falls silent when it's closed, or when another line is chosen" {
  set_time_limit(120s)
  tab = replay_of_a_howl()
  expect is_sounding()
  tab.click("Done")
  expect falls_silent()
  open_replay(tab)
  expect is_sounding()
  tab.click("Marge Line 2")
  expect falls_silent()
}
