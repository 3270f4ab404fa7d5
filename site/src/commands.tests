import test_tabs { css, wait }
import ./playing { her_position, on_air, page_in }
import ./rules/geometry { point }

with test_tabs

test "P holds the call and lets it go on, and R starts it over" {
  tab = on_air()
  tab.key_down("up")
  wait(500ms)
  tab.key_up("up")
  tab.key_down("p")
  tab.key_repeat("p")
  tab.key_up("p")
  expect tab.is_visible("Doris is on hold")
  tab.press("p")
  expect tab.texts(css(".lamp")) == ["On air"] and her_position(tab).y < 740.0
  tab.press("r")
  expect her_position(tab) == point(400.0, 740.0)
}

test "asking for help puts her on hold" {
  tab = on_air()
  tab.press("?")
  expect tab.is_visible("Start the call over")
  tab.click("Got it")
  expect tab.is_visible("Doris is on hold") and not tab.is_visible("Start the call over")
}

test "the arrow keys steer, and don't change lines, after a call is resumed from the switchboard" {
  tab = on_air()
  tab.press("p")
  tab.press_in("Doris Line 1", "p")
  tab.key_down("right")
  wait(300ms)
  expect tab.texts(css(".lamp")) == ["On air"] and her_position(tab).x > 400.0
}

test "steering doesn't throw the call away after a click on her own line" {
  tab = on_air()
  tab.click("Doris Line 1")
  tab.press("right")
  expect tab.texts(css(".lamp")) == ["On air"]
}

test "an arrow key turns the volume down once the call is over" {
  set_time_limit(120s)
  tab = page_in(:ended)
  tab.press_in("Volume", "left")
  expect tab.value("Volume") == "75"
}
