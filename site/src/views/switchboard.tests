import test_tabs { BrowserTab, css, open_blank_tab, open_tab, role, wait }
import ../playing { booked, her_position, lead_through, on_air, overnight_tab, winning_route }

with test_tabs

test "changing lines in the middle of a call brings on the other caller, and stops the clock" {
  tab = on_air()
  wait(1s)
  tab.click("Winnie Line 5")
  wait(1s)
  expect tab.count(css(".radio.playing")) == 8 and tab.texts(css(".time dd")) == ["0.0 s"]
  tab.click("Doris Line 1")
  expect tab.count(css(".radio.playing")) == 3 and tab.is_visible("Take the call")
}

fn tab_back_to_switchboard(tab: BrowserTab) {
  for _ in 0..8 {
    if not tab.is_focused(overnight_tab) { tab.press("shift+tab") }
  }

  expect tab.is_focused(overnight_tab)
}

test "with the focus on the switchboard, the arrows steer on the air, and change lines on hold" {
  set_time_limit(120s)
  tab = booked(7)
  tab.click("Take the call")
  start = her_position(tab)
  tab_back_to_switchboard(tab)
  tab.key_down("left")
  wait(400ms)
  tab.key_repeat("left")
  tab.key_up("left")
  expect tab.texts(css(".lamp, .call-number dd")) == ["On air", "1 of 5"]
  expect her_position(tab).x < start.x - 5.0
  for key in ["right", "home", "end"] {
    tab.press(key)
    expect tab.texts(css(".lamp, .call-number dd")) == ["On air", "1 of 5"]
  }

  tab.press("p")
  tab_back_to_switchboard(tab)
  tab.press("left")
  expect tab.is_visible("Winnie is on the line, and so are her 8 radios.")
}

test "a win leads on to the next caller, and is still there after a reload" {
  set_time_limit(120s)
  tab = on_air()
  lead_through(tab, winning_route)
  time = tab.texts(css(".time dd"))[0]
  wait(1s)
  expect tab.is_visible("3 of 3 radios off in {time}")
  tab.click("Next caller")
  expect tab.is_visible("Marge is on the line, and so are her 4 radios.")
  tab.reload()
  expect tab.texts(role(:tab))[..2] == ["Doris ★★★ {time}", "Marge Line 2"]
}

test "a logbook that has been tampered with is ignored" {
  tab = open_blank_tab()
  tab.store(:local, "logbook", `{"by_caller":{"Doris":{"stars":-4,"ticks":60}}}`)
  tab.visit("/")
  expect tab.texts(role(:tab))[0] == "Doris Line 1"
}
