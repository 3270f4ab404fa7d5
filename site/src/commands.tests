import test_tabs { css, role, wait }
import ./game { Phase }
import ./playing { her_position, on_air, page_in }
import ./rules/geometry { point }

with test_tabs

test "P holds the call and lets it go on, and R starts it over" {
  tab = on_air()
  tab.key_down("up")
  wait(500ms)
  tab.key_up("up")
  tab.key_down("p")
  tab.key_repeat("p")
  tab.key_up("p")
  expect tab.is_visible("Doris is on hold")
  tab.press("p")
  expect tab.texts(css(".lamp")) == ["On air"] and her_position(tab).y < 740.0
  tab.press("r")
  expect her_position(tab) == point(400.0, 740.0)
}

test "asking for help puts her on hold" {
  tab = on_air()
  tab.press("?")
  expect tab.is_visible("Start the call over")
  tab.click("Got it")
  expect tab.is_visible("Doris is on hold") and not tab.is_visible("Start the call over")
}

test "the help mentions ringing her back" {
  tab = page_in(:waiting)
  tab.press("?")
  expect tab.has_text(role(:dialog), "you can ring her back")
}

test "the arrow keys steer, and don't change lines, after a call is resumed from the switchboard" {
  tab = on_air()
  tab.press("p")
  tab.press_in("Doris Line 1", "p")
  tab.key_down("right")
  wait(300ms)
  expect tab.texts(css(".lamp")) == ["On air"] and her_position(tab).x > 400.0
}

test "steering doesn't throw the call away after a click on her own line" {
  tab = on_air()
  tab.click("Doris Line 1")
  tab.press("right")
  expect tab.texts(css(".lamp")) == ["On air"]
}

test "an arrow key turns the volume down once the call is over" {
  set_time_limit(120s)
  tab = page_in(:ended)
  tab.press_in("Volume", "left")
  expect tab.value("Volume") == "75"
}

test "on the air, the arrows steer and do nothing else, whatever was clicked last" {
  set_time_limit(120s)
  tab = on_air()
  for target in ["Doris Line 1", "Volume", css("h1"), css(".lamp"), css(".plan"), css(".caption")] {
    for key in ["left", "right", "up", "down"] {
      tab.click(target)
      volume = tab.value("Volume")
      tab.press("r")
      tab.key_down(key)
      wait(300ms)
      tab.key_up(key)
      expect tab.texts(css(".lamp")) == ["On air"] and tab.value("Volume") == volume
      expect her_position(tab).distance_to(point(400.0, 740.0)) > 5.0
    }
  }
}

test "off the air, the arrows work the control that has the focus" {
  set_time_limit(180s)
  phases = Phase.all.filter(it => it != :on_air)
  tab = page_in(phases[each(0..phases.size)])
  for (key, volume) in [("left", "75"), ("down", "70"), ("right", "75"), ("up", "80")] {
    tab.press_in("Volume", key)
    expect tab.value("Volume") == volume
  }

  tab.press_in("Doris Line 1", "right")
  expect tab.is_visible("Marge is on the line, and so are her 4 radios.")
}

test "steering doesn't scroll the page, even if it goes on during a hold or past the ending" {
  set_time_limit(120s)
  tab = page_in(each(Phase.on_air, Phase.paused, Phase.ended))
  tab.resize(390, 600)
  scene = tab.bounding_box(css(".scene"))
  for _ in 0..5 { tab.press("down") }
  wait(500ms)
  expect tab.bounding_box(css(".scene")) == scene
}
