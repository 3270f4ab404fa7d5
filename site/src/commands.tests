import test_tabs { css, wait }
import ./playing { her_position, on_air }
import ./rules/geometry { point }

with test_tabs

test "P holds the call and lets it go on, and R starts it over" {
  tab = on_air()
  tab.key_down("up")
  wait(500ms)
  tab.key_up("up")
  tab.key_down("p")
  tab.key_repeat("p")
  tab.key_up("p")
  expect tab.is_visible("Doris is on hold")
  tab.press("p")
  expect tab.texts(css(".lamp")) == ["On air"] and her_position(tab).y < 740.0
  tab.press("r")
  expect her_position(tab) == point(400.0, 740.0)
}

test "asking for help puts her on hold" {
  tab = on_air()
  tab.press("?")
  expect tab.is_visible("Start the call over")
  tab.click("Got it")
  expect tab.is_visible("Doris is on hold") and not tab.is_visible("Start the call over")
}

test "the arrow keys steer, and don't change lines, after a call is resumed from the switchboard" {
  tab = on_air()
  tab.press("p")
  tab.press_in("Doris Line 1", "p")
  tab.key_down("right")
  wait(300ms)
  expect tab.texts(css(".lamp")) == ["On air"] and her_position(tab).x > 400.0
}
