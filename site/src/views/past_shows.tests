import test_tabs { BrowserTab, css, open_blank_tab, open_tab, role }
import ../night { Night }
import ../overnight/bill { callers_for }
import ../playing { her_position, past_shows, save_best }
import ../rules/score { Score }

with test_tabs

// Show 101 has 1 radio in 10 seconds, show 102 has 2 in 20, and so on.
fn page_with_scores(numbers: [Int]) -> BrowserTab {
  entries = numbers.map(
    it => `{"number":`
      + "{it}"
      + `,"best":{"radios":`
      + "{it - 100}"
      + `,"ticks":`
      + "{(it - 100) * 600}"
      + `}}`
  )
  tab = open_blank_tab()
  tab.store(:local, "scorebook", `{"entries":[` + entries.join(",") + `]}`)
  tab.visit("/")
  tab
}

test "a past show is listed with its best, and can be played again" {
  tab = page_with_scores([115, 102])
  expect past_shows(tab) == ["115", "15", "150.0 s", "102", "2", "20.0 s"]
  tab.click("Play show 102")
  expect tab.value("Show number") == "102"
  tab.click("Take the call")
  expect her_position(tab) == callers_for(102)[0].house.start
}

test "of the scores from before wins were saved, those with 30 radios are listed as wins" {
  tab = page_with_scores([130, 129, 105])
  expect past_shows(tab)
    == ["130", "Win 30", "300.0 s", "129", "29", "290.0 s", "105", "5", "50.0 s"]
}

test "nothing calls a lost show a win, though it scored 30 radios" {
  set_time_limit(240s)
  var night = Night(9)
  tab = night.tab
  save_best(tab, 9, Score { radios: 30, ticks: 5130, is_won: false })
  night.lose_call()
  expect tab.is_visible("Your best in show 9 is 30 radios in 85.5 s.")
  tab.reload()
  expect past_shows(tab) == ["9", "30", "85.5 s"]
}

test "every column of the list is in view, on a phone too" {
  tab = open_blank_tab()
  tab.store(
    :local,
    "scorebook",
    `{"entries":[{"number":99999999,"best":{"radios":30,"ticks":26000}}]}`,
  )
  tab.resize(each(360, 1200), 700)
  tab.visit("/")
  _ = past_shows(tab)
  frame = tab.bounding_box(role(:dialog))
  for cell in tab.bounding_boxes(css("td")) { expect cell.x + cell.width <= frame.x + frame.width }
  expect not tab.overflows_horizontally(css("td"))
}

test "the list is empty at first, and if it has been tampered with" {
  tab = if each(true, false) { open_tab("/") } else { page_with_scores([101, 101]) }
  _ = past_shows(tab)
  expect tab.is_visible("Finish a call, and its show will be listed here.")
}

test "a 31st show drops the oldest, in every tab, and Doris keeps her stars from before" {
  set_time_limit(240s)
  tab = page_with_scores(List.filled_by(30, index => 130 - index))
  logbook = `{"by_caller":{"Doris":{"stars":2,"ticks":738}}}`
  tab.store(:local, "logbook", logbook)
  var night = Night(9)
  night.lose_call()
  cells = past_shows(tab)
  expect cells[..3] == ["9", "0", "0.0 s"] and cells.size == 30 * 3
  expect cells[29 * 3..] == ["102", "2", "20.0 s"]
  tab.reload()
  expect tab.texts(role(:tab))[0] == "Doris ★★ 12.3 s" and tab.stored(:local, "logbook") == logbook
}
