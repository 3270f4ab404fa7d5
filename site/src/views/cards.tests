import clock { FakeClock }
import test_tabs { css, role }
import ../callers/winnie { winnie }
import ../night { Night }
import ../playing { choices, dials, page_in, past_shows }

// It's two in the morning on 8 January 2027, in UTC.
with test_tabs, Clock = FakeClock { ms: 1_799_373_600_000 }

test "a win on the last line leads on to nothing" {
  set_time_limit(240s)
  tab = page_in(:waiting)
  tab.click("Winnie Line 5")
  var night = Night.on(tab, [winnie.house])
  night.clear_house()
  expect tab.is_visible("Peace at last") and tab.has_text(css(".notice p"), "8 of 8 radios off")
  expect choices(tab) == ["Hear the broadcast", "Try again"]
  expect tab.is_focused("Try again") and tab.texts(css(".notice .primary")) == ["Try again"]
}

test "between a show's calls, and on hold in one, the whole show can be started over" {
  set_time_limit(240s)
  var night = Night(9)
  tab = night.tab
  night.clear_house()
  expect choices(tab) == ["Next caller", "Start the show over"]
  expect tab.is_focused("Next caller") and tab.texts(css(".notice .primary")) == ["Next caller"]
  night.take_next_call()
  tab.press("p")
  expect tab.is_visible("Odile is on hold")
  expect choices(tab) == ["Back on the air", "Start the show over"]
  tab.press("?")
  expect tab.texts(css("dialog dl > :nth-child(2)")) == ["Start the whole show over R"]
  tab.click("Got it")
  tab.click("Start the show over")
  expect dials(tab) == ["On air", "0.0 s", "1 of 5", "0 of 30"]
    and tab.is_visible(role(:img, "Marge's house"))
}

test "a lost show leads on to today's, and is listed though it scored nothing" {
  set_time_limit(240s)
  var night = Night(9)
  tab = night.tab
  night.lose_call()
  tab.click("Another show")
  expect tab.value("Show number") == "20270108" and tab.count(css(".lights-out")) == 1
  expect dials(tab) == ["Stand by", "0.0 s", "1 of 5", "0 of 30"]
  expect past_shows(tab) == ["9", "0", "0.0 s"]
}
