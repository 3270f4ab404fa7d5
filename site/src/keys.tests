import test_tabs { BrowserTab, css, role, wait }
import ./game { Phase }
import ./playing {
  Arrow, booked, doris_start, her_position, lose_call, on_air, overnight_tab, page_in,
}

with test_tabs

// Each thing that can have the focus during a call.
fn controls_on(tab: BrowserTab) -> List<Text> {
  expect tab.count(css("button, input, a, [tabindex='0']:not([role=tabpanel])")) == 9
  tab.texts(role(:tab)) + ["Volume", "How to play", "Hold", css(".scene")]
}

// From where Doris starts, the arrow has to push her its own way, and do nothing else.
fn expect_only_to_steer(tab: BrowserTab, arrow: Arrow) {
  volume = tab.value("Volume")
  tab.key_down(arrow.name)
  wait(300ms)
  tab.key_up(arrow.name)
  moved = her_position(tab) - doris_start
  expect moved.length() > 5.0 and moved.with_length(1.0).distance_to(arrow.way) < 1e-6
  expect tab.texts(css(".lamp")) == ["On air"] and tab.value("Volume") == volume
}

// On the air, the arrows steer, however the focus came to be where it is.

test "each arrow steers her until it's let go, whatever has the focus" {
  set_time_limit(300s)
  tab = on_air()
  for control in controls_on(tab) {
    for arrow in Arrow.all {
      tab.press("r")
      tab.focus(control)
      expect_only_to_steer(tab, arrow)
    }
  }
}

test "each arrow steers her, whatever was clicked last" {
  set_time_limit(120s)
  tab = on_air()
  for target in ["Doris Line 1", "Volume", css("h1"), css(".lamp"), css(".plan"), css(".caption")] {
    for arrow in Arrow.all {
      tab.click(target)
      tab.press("r")
      expect_only_to_steer(tab, arrow)
    }
  }
}

test "an arrow steers her straight after her own line is clicked, or her call is resumed from it" {
  tab = on_air()
  if each(true, false) {
    tab.click("Doris Line 1")
  } else {
    tab.press("p")
    tab.press_in("Doris Line 1", "p")
  }

  expect_only_to_steer(tab, :right)
}

test "an arrow doesn't steer with Ctrl, Alt or Meta" {
  tab = on_air()
  for modifier in ["ctrl", "alt", "meta"] {
    tab.key_down(modifier)
    tab.key_down("right")
    wait(300ms)
    tab.key_up("right")
    tab.key_up(modifier)
    expect tab.texts(css(".lamp")) == ["On air"] and her_position(tab) == doris_start
  }
}

test "on the air, Page Down and End set the volume" {
  tab = on_air()
  for (key, volume) in [("pagedown", "70"), ("end", "100")] {
    tab.press_in("Volume", key)
    expect tab.value("Volume") == volume and tab.texts(css(".lamp")) == ["On air"]
  }
}

// Only a click changes the line while she's on the air.

fn on_line_or_in_show() -> BrowserTab {
  tab = if each(true, false) { page_in(:waiting) } else { booked(7) }
  tab.click("Take the call")
  tab
}

test "on the air, no key changes the line, wherever the focus is" {
  set_time_limit(300s)
  tab = on_line_or_in_show()
  line = tab.texts(css("[aria-selected=true]"))
  for control in controls_on(tab) {
    for key in [
      "left", "right", "up", "down", "home", "end", "pageup", "pagedown", "enter", "space",
      "escape", "m", "shift+left", "ctrl+right", "ctrl+end", "ctrl+enter", "ctrl+space",
    ] {
      if control is "How to play" | "Hold" and (key.ends_with("enter") or key.ends_with("space")) {
        continue
      }

      tab.press_in(control, key)
      expect tab.texts(css("[aria-selected=true], .lamp")) == line + ["On air"]
    }
  }
}

fn tab_back_to_switchboard(tab: BrowserTab) {
  for _ in 0..8 {
    if not tab.is_focused(overnight_tab) { tab.press("shift+tab") }
  }

  expect tab.is_focused(overnight_tab)
}

test "with the focus on the switchboard, the arrows steer on the air, and change lines on hold" {
  set_time_limit(120s)
  tab = booked(7)
  tab.click("Take the call")
  start = her_position(tab)
  tab_back_to_switchboard(tab)
  tab.key_down("left")
  wait(400ms)
  tab.key_repeat("left")
  tab.key_up("left")
  expect tab.texts(css(".lamp, .call-number dd")) == ["On air", "1 of 5"]
  expect her_position(tab).x < start.x - 5.0
  for key in ["right", "home", "end"] {
    tab.press(key)
    expect tab.texts(css(".lamp, .call-number dd")) == ["On air", "1 of 5"]
  }

  tab.press("p")
  tab_back_to_switchboard(tab)
  tab.press("left")
  expect tab.is_visible("Winnie is on the line, and so are her 8 radios.")
}

test "an arrow that's held on the switchboard doesn't change the line as the call stops" {
  set_time_limit(120s)
  tab = on_air()
  tab.focus("Doris Line 1")
  tab.key_down("right")
  if each(true, false) { tab.press("p") } else { lose_call(tab) }
  tab.key_repeat("right")
  expect tab.texts(css("[aria-selected=true]")) == ["Doris Line 1"]
}

// Off the air, the arrows go back to their usual jobs, but for scrolling from a card.

test "off the air, the arrows work the control that has the focus" {
  set_time_limit(180s)
  phases = Phase.all.filter(it => it != :on_air)
  tab = page_in(phases[each(0..phases.size)])
  for (key, volume) in [("left", "75"), ("down", "70"), ("right", "75"), ("up", "80")] {
    tab.press_in("Volume", key)
    expect tab.value("Volume") == volume
  }

  tab.press_in("Doris Line 1", "right")
  expect tab.is_visible("Marge is on the line, and so are her 4 radios.")
}

test "steering doesn't scroll the page, even if it goes on during a hold or past the ending" {
  set_time_limit(120s)
  tab = page_in(each(Phase.on_air, Phase.paused, Phase.ended))
  tab.resize(390, 600)
  scene = tab.bounding_box(css(".scene"))
  for _ in 0..5 { tab.press("down") }
  wait(500ms)
  expect tab.bounding_box(css(".scene")) == scene
}
