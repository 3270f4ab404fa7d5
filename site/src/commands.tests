import test_tabs { BrowserTab, css, role, wait }
import ./game { Phase }
import ./playing { Arrow, booked, doris_start, her_position, lose_call, on_air, page_in }

with test_tabs

test "P holds the call and lets it go on, and R starts it over" {
  tab = on_air()
  tab.key_down("up")
  wait(500ms)
  tab.key_up("up")
  tab.key_down("p")
  tab.key_repeat("p")
  tab.key_up("p")
  expect tab.is_visible("Doris is on hold")
  tab.press("p")
  expect tab.texts(css(".lamp")) == ["On air"] and her_position(tab).y < 740.0
  tab.press("r")
  expect her_position(tab) == doris_start
}

test "on the first screen, R and P do nothing" {
  tab = page_in(:waiting)
  for key in ["r", "p"] {
    tab.press(key)
    expect tab.texts(css(".lamp")) == ["Stand by"]
    expect tab.is_visible("Doris is on the line, and so are her 3 radios.")
  }
}

test "an arrow doesn't steer with Ctrl, Alt or Meta" {
  tab = on_air()
  for modifier in ["ctrl", "alt", "meta"] {
    tab.key_down(modifier)
    tab.key_down("right")
    wait(300ms)
    tab.key_up("right")
    tab.key_up(modifier)
    expect tab.texts(css(".lamp")) == ["On air"] and her_position(tab) == doris_start
  }
}

test "on the air, Page Down and End set the volume" {
  tab = on_air()
  for (key, volume) in [("pagedown", "70"), ("end", "100")] {
    tab.press_in("Volume", key)
    expect tab.value("Volume") == volume and tab.texts(css(".lamp")) == ["On air"]
  }
}

test "asking for help puts her on hold" {
  tab = on_air()
  tab.press("?")
  expect tab.is_visible("Start the call over")
  tab.click("Got it")
  expect tab.is_visible("Doris is on hold") and not tab.is_visible("Start the call over")
}

test "the help mentions ringing her back" {
  tab = page_in(:waiting)
  tab.press("?")
  expect tab.has_text(role(:dialog), "you can ring her back")
}

test "the arrow keys steer, and don't change lines, after a call is resumed from the switchboard" {
  tab = on_air()
  tab.press("p")
  tab.press_in("Doris Line 1", "p")
  tab.key_down("right")
  wait(300ms)
  expect tab.texts(css(".lamp")) == ["On air"] and her_position(tab).x > 400.0
}

test "steering doesn't throw the call away after a click on her own line" {
  tab = on_air()
  tab.click("Doris Line 1")
  tab.press("right")
  expect tab.texts(css(".lamp")) == ["On air"]
}

test "an arrow key turns the volume down once the call is over" {
  set_time_limit(120s)
  tab = page_in(:ended)
  tab.press_in("Volume", "left")
  expect tab.value("Volume") == "75"
}

test "on the air, the arrows steer and do nothing else, whatever was clicked last" {
  set_time_limit(120s)
  tab = on_air()
  for target in ["Doris Line 1", "Volume", css("h1"), css(".lamp"), css(".plan"), css(".caption")] {
    for key in ["left", "right", "up", "down"] {
      tab.click(target)
      volume = tab.value("Volume")
      tab.press("r")
      tab.key_down(key)
      wait(300ms)
      tab.key_up(key)
      expect tab.texts(css(".lamp")) == ["On air"] and tab.value("Volume") == volume
      expect her_position(tab).distance_to(doris_start) > 5.0
    }
  }
}

// Each thing that can have the focus during a call.
fn controls_on(tab: BrowserTab) -> List<Text> {
  expect tab.count(css("button, input, a, [tabindex='0']:not([role=tabpanel])")) == 9
  tab.texts(role(:tab)) + ["Volume", "How to play", "Hold", css(".scene")]
}

fn on_line_or_in_show() -> BrowserTab {
  tab = if each(true, false) { page_in(:waiting) } else { booked(7) }
  tab.click("Take the call")
  tab
}

test "on the air, no key changes the line, wherever the focus is" {
  set_time_limit(300s)
  tab = on_line_or_in_show()
  line = tab.texts(css("[aria-selected=true]"))
  for control in controls_on(tab) {
    for key in [
      "left", "right", "up", "down", "home", "end", "pageup", "pagedown", "enter", "space",
      "escape", "m", "shift+left", "ctrl+right", "ctrl+end", "ctrl+enter", "ctrl+space",
    ] {
      if control is "How to play" | "Hold" and (key.ends_with("enter") or key.ends_with("space")) {
        continue
      }

      tab.press_in(control, key)
      expect tab.texts(css("[aria-selected=true], .lamp")) == line + ["On air"]
    }
  }
}

test "on the air, each arrow steers her until it's let go, wherever the focus is" {
  set_time_limit(300s)
  tab = on_air()
  for control in controls_on(tab) {
    for arrow in Arrow.all {
      tab.press("r")
      tab.focus(control)
      tab.key_down(arrow.name)
      wait(300ms)
      tab.key_up(arrow.name)
      moved = her_position(tab) - doris_start
      expect moved.with_length(1.0).distance_to(arrow.way) < 1e-6
    }
  }
}

test "an arrow that's held on the switchboard doesn't change the line as the call stops" {
  set_time_limit(120s)
  tab = on_air()
  tab.focus("Doris Line 1")
  tab.key_down("right")
  if each(true, false) { tab.press("p") } else { lose_call(tab) }
  tab.key_repeat("right")
  expect tab.texts(css("[aria-selected=true]")) == ["Doris Line 1"]
}

test "off the air, the arrows work the control that has the focus" {
  set_time_limit(180s)
  phases = Phase.all.filter(it => it != :on_air)
  tab = page_in(phases[each(0..phases.size)])
  for (key, volume) in [("left", "75"), ("down", "70"), ("right", "75"), ("up", "80")] {
    tab.press_in("Volume", key)
    expect tab.value("Volume") == volume
  }

  tab.press_in("Doris Line 1", "right")
  expect tab.is_visible("Marge is on the line, and so are her 4 radios.")
}

test "steering doesn't scroll the page, even if it goes on during a hold or past the ending" {
  set_time_limit(120s)
  tab = page_in(each(Phase.on_air, Phase.paused, Phase.ended))
  tab.resize(390, 600)
  scene = tab.bounding_box(css(".scene"))
  for _ in 0..5 { tab.press("down") }
  wait(500ms)
  expect tab.bounding_box(css(".scene")) == scene
}
