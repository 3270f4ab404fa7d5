import test_tabs { css, role, wait }
import ./playing { doris_start, her_position, on_air, page_in }

with test_tabs

test "P holds the call and lets it go on, and R starts it over" {
  tab = on_air()
  tab.key_down("up")
  wait(500ms)
  tab.key_up("up")
  tab.key_down("p")
  tab.key_repeat("p")
  tab.key_up("p")
  expect tab.is_visible("Doris is on hold")
  tab.press("p")
  expect tab.texts(css(".lamp")) == ["On air"] and her_position(tab).y < 740.0
  tab.press("r")
  expect her_position(tab) == doris_start
}

test "on the first screen, R and P do nothing" {
  tab = page_in(:waiting)
  for key in ["r", "p"] {
    tab.press(key)
    expect tab.texts(css(".lamp")) == ["Stand by"]
    expect tab.is_visible("Doris is on the line, and so are her 3 radios.")
  }
}

test "asking for help puts her on hold" {
  tab = on_air()
  tab.press("?")
  expect tab.is_visible("Start the call over")
  tab.click("Got it")
  expect tab.is_visible("Doris is on hold") and not tab.is_visible("Start the call over")
}

test "the help mentions ringing her back" {
  tab = page_in(:waiting)
  tab.press("?")
  expect tab.has_text(role(:dialog), "you can ring her back")
}
