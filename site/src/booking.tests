import clock { FakeClock }
import test_tabs { BrowserTab, css, open_blank_tab, role, wait }
import ./night { Night }
import ./overnight/bill { callers_for }
import ./playing { booked, her_position, open_replay, overnight_tab, saved_file }

// It's two in the morning on 8 January 2027, in UTC.
with test_tabs, Clock = FakeClock { ms: 1_799_373_600_000 }

test "the page offers the date where the player is, and the next one tomorrow" {
  (zone, today, tomorrow) =
    each(("Europe/London", "20270108", "20270109"), ("America/New_York", "20270107", "20270108"))
  tab = open_blank_tab()
  tab.set_time_zone(zone)
  tab.visit("/")
  tab.click(overnight_tab)
  expect tab.value("Show number") == today
  tab.click("Doris Line 1")
  tab.hide()
  wait(24h)
  tab.show()
  tab.click(overnight_tab)
  expect tab.value("Show number") == tomorrow
}

test "the first and the last number start their own shows" {
  number = each(1, 99_999_999)
  tab = booked(number)
  tab.press_in("Show number", "enter")
  expect tab.texts(css(".lamp, .call-number dd, .score dd")) == ["On air", "1 of 5", "0 of 30"]
  expect her_position(tab) == callers_for(number)[0].house.start
}

test "anything else is refused with a sentence, and no call starts" {
  tab = booked(7)
  for text in ["0", "100000000", "-3", "1.5", "radio", ""] {
    tab.type("Show number", text)
    expect tab.count(role(:alert)) == 0
    tab.click("Take the call")
    expect tab.texts(role(:alert)) == ["A show's number is a whole number from 1 to 99999999."]
    expect tab.texts(css(".lamp")) == ["Stand by"]
  }
}

test "typing in the box sets off no shortcut" {
  tab = booked(7)
  tab.type("Show number", "")
  for key in ["r", "a", "d", "p", "?"] { tab.press_in("Show number", key) }
  expect tab.value("Show number") == "radp?"
  expect tab.texts(css(".lamp")) == ["Stand by"] and tab.count(role(:dialog)) == 0
}

fn walls_on(tab: BrowserTab) -> List<Text?> {
  List.filled_by(
    tab.count(css(".wall")),
    index => tab.attribute(css(":nth-child({index + 1} of .wall)"), "x"),
  )
}

test "show 7 has the same house after a reload, and show 8 has another" {
  tab = booked(7)
  walls = walls_on(tab)
  expect walls == callers_for(7)[0].house.walls().map(wall => some("{wall.left}"))
  tab.reload()
  tab.click(overnight_tab)
  tab.type("Show number", "8")
  expect walls_on(tab) != walls
  tab.type("Show number", "7")
  expect walls_on(tab) == walls
}

test "a number that's spoiled keeps its house, and spaces and zeros round one are ignored" {
  set_time_limit(240s)
  tab = booked(7)
  walls = walls_on(tab)
  tab.type("Show number", "7x")
  expect walls_on(tab) == walls
  tab.click("Take the call")
  expect tab.texts(role(:alert)) == ["A show's number is a whole number from 1 to 99999999."]
  expect tab.texts(css(".lamp")) == ["Stand by"]
  tab.type("Show number", " 007 ")
  expect tab.count(role(:alert)) == 0 and walls_on(tab) == walls
  var night = Night.on(tab, callers_for(7).map(caller => caller.house))
  night.lose_call()
  open_replay(tab)
  expect saved_file(tab).name == "Overnight show 7.wav"
}
