import test_tabs { css, open_blank_tab, role, wait }
import ../playing { lead_through, on_air, winning_route }

with test_tabs

test "changing lines in the middle of a call brings on the other caller, and stops the clock" {
  tab = on_air()
  wait(1s)
  tab.click("Winnie Line 5")
  wait(1s)
  expect tab.count(css(".radio.playing")) == 8 and tab.texts(css(".time dd")) == ["0.0 s"]
  tab.click("Doris Line 1")
  expect tab.count(css(".radio.playing")) == 3 and tab.is_visible("Take the call")
}

test "a win leads on to the next caller, and is still there after a reload" {
  set_time_limit(120s)
  tab = on_air()
  lead_through(tab, winning_route)
  time = tab.texts(css(".time dd"))[0]
  wait(1s)
  expect tab.is_visible("3 of 3 radios off in {time}")
  tab.click("Next caller")
  expect tab.is_visible("Marge is on the line, and so are her 4 radios.")
  tab.reload()
  expect tab.texts(role(:tab))[..2] == ["Doris ★★★ {time}", "Marge Line 2"]
}

test "a logbook that has been tampered with is ignored" {
  tab = open_blank_tab()
  tab.store(:local, "logbook", `{"by_caller":{"Doris":{"stars":-4,"ticks":60}}}`)
  tab.visit("/")
  expect tab.texts(role(:tab))[0] == "Doris Line 1"
}
