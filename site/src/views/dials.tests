import test_tabs { BrowserTab, becomes_true, css, open_tab, wait }
import ../playing { lead_through, loiter_by_radio, numbers_in, on_air, winning_route }

with test_tabs

fn percent(tab: BrowserTab, label: Str) -> Int? {
  (try tab.attribute(css("[aria-label=\"{label}\"]"), "aria-valuenow")).to_int()
}

fn needle(tab: BrowserTab) -> F64 {
  numbers_in(tab.attribute(css(".needle"), "transform") else "")[0]
}

test "a radio's bar shows how much of her voice it sends back" {
  tab = open_tab("/")

  // The set adds 3 dB. Then 6.52 m lose 7.83, the arch loses 1.5 and a bend of 14° loses 0.78.
  expect percent(tab, "Echo from Kitchen") == 44

  // The set adds 4.5 dB. Then 9.94 m lose 11.93, the door loses 4.17 and a bend of 5° loses 0.27.
  expect percent(tab, "Echo from Living room") == 25
}

test "the clocks, the lamp and the needle start with the call" {
  tab = open_tab("/")
  tab.set_frame_rate(10)
  wait(1s)
  expect tab.texts(css(".lamp, .verdict, .time dd, .news dd"))
    == ["Stand by", "Clear", "0.0 s", "90 s"]
  expect needle(tab) == -50.0
  tab.click("Take the call")
  expect becomes_true(6s, () => tab.texts(css(".time dd")) == ["5.0 s"])
  expect tab.texts(css(".lamp, .verdict, .news dd")) == ["On air", "Echoing", "85 s"]

  // A gain of 0.54 settles at an echo of about 1.15, which is 22% of the way round the dial.
  expect needle(tab).is_near(-28.0, 1.0)
}

test "going back over a switch doesn't count it again, or change its time" {
  tab = on_air()
  lead_through(tab, winning_route[..2])
  listed = tab.texts(css("li.off"))
  expect listed.size == 1 and listed[0].starts_with("Kitchen off at ")
  lead_through(tab, [(330.0, 400.0), (330.0, 220.0)])
  expect tab.texts(css("aside h2")) == ["1 of 3 radios off"] and tab.texts(css("li.off")) == listed
}

test "a howl pins the needle, and uses up the host's patience in four seconds" {
  set_time_limit(120s)
  tab = on_air()
  loiter_by_radio(tab)
  expect percent(tab, "Host's patience") == 100
  expect becomes_true(10s, () => tab.texts(css(".verdict")) == ["Howling!"])
  wait(2s)
  expect needle(tab) == 50.0 and percent(tab, "Host's patience") is some(47..=51)
}
