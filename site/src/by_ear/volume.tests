// What the volume slider does to the sound.
import clock { FakeClock }
import test_tabs { open_tab, wait }
import ../playing { on_air, start_howl }
import ../sound/ear { loudness }
import ../speaker { Cable }
import ./listening { ToTestDeck, is_sounding, listen }

with test_tabs, Clock = FakeClock {}, Cable = ToTestDeck {}

test "the slider turns a howl down by its square, to nothing, and back up" {
  set_time_limit(120s)
  tab = on_air()
  start_howl(tab)
  for (percent, share) in [(100, 1.0), (50, 0.25), (0, 0.0), (80, 0.64)] {
    tab.type("Volume", "{percent}")
    wait(300ms)

    // The synth holds a howl to 0.35, the headroom is 0.6, and the ceiling is 0.3.
    expected = 0.35 * 0.6 * 0.3 * share
    expect loudness(listen(400ms)).is_near(expected, 0.02 * expected + 1e-9)
  }
}

test "a page that was left at no volume makes no sound until it's turned up" {
  tab = open_tab("/")
  tab.type("Volume", "0")
  tab.reload()
  tab.set_frame_rate(12)
  tab.click("Take the call")
  expect loudness(listen(1s)) == 0.0
  tab.type("Volume", "80")
  expect is_sounding()
}
