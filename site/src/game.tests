import test_tabs { BrowserTab, css, wait }
import ./night { Night }
import ./playing { booked, her_position, overnight_tab, past_shows }
import ./rules/ticks { clock }

with test_tabs

fn dials(tab: BrowserTab) -> List<Text> { tab.texts(css(".lamp, .time dd, .turn dd, .score dd")) }
fn patience(tab: BrowserTab) -> Text? { tab.attribute(css(".patience .bar"), "aria-valuenow") }

test "a show is five calls, to a host who remembers, and ends when the last is cleared" {
  set_time_limit(20m)
  var night = Night(9), ticks = 0, least_patience = 240
  tab = night.tab
  for turn, radios in [4, 9, 15, 22, 30] {
    left = night.show.call.patience
    least_patience = min(least_patience, left)
    if turn > 0 {
      expect tab.is_visible("The host has {clock(left)} of patience left.")
      expect not tab.is_visible("Hear the broadcast")
      night.take_next_call()
    }

    expect patience(tab) == "{(F64(left) / 2.4).round()}"
    night.clear_house()
    ticks += night.show.call.ticks_taken()
    expect tab.is_visible("{radios} of 30 radios off in {clock(ticks)}")
  }

  expect least_patience < 240
  expect tab.texts(css(".notice :is(h2, button)"))
    == ["Quiet till morning", "Hear the broadcast", "Try again", "Another show"]

  // The callers' own lines have earned nothing by it.
  expect tab.stored(:local, "logbook") is none
}

test "the next call waits until it's taken, and R starts over from there too" {
  set_time_limit(240s)
  var night = Night(9)
  tab = night.tab
  night.clear_house()
  tab.click("Next caller")
  wait(3s)
  expect dials(tab) == ["Stand by", "0.0 s", "2 of 5", "4 of 30"]
  expect tab.texts(css(".verdict, .news dd")) == ["Clear", "90 s"]
  expect tab.is_visible("This is call 2 of 5, and the engineer starts her 1 dB up.")
  tab.press("r")
  expect dials(tab) == ["On air", "0.0 s", "1 of 5", "0 of 30"]
}

test "R starts the whole show over, and the call that it cuts short isn't recorded" {
  set_time_limit(240s)
  var night = Night(9)
  tab = night.tab
  night.clear_house()
  first_call = clock(night.show.call.ticks_taken())
  night.take_next_call()
  night.play_until(call => call.switches.off_count == 2)
  expect tab.texts(css(".score dd")) == ["6 of 30"]
  tab.press("r")
  expect dials(tab) == ["On air", "0.0 s", "1 of 5", "0 of 30"] and patience(tab) == "100"
  expect her_position(tab) == night.houses[0].start and tab.is_visible("0 of 4 radios off")
  expect tab.count(css(".lights-out")) == 1 and tab.count(css(".radio")) == 0
  tab.reload()
  expect past_shows(tab) == ["9", "4", first_call]
}

test "a lost call ends the show, and a change of line abandons it" {
  set_time_limit(240s)
  var night = Night(9)
  tab = night.tab
  night.clear_house()
  night.take_next_call()
  night.lose_call()
  expect tab.texts(css(".notice :is(h2, button)"))
    == ["The host hung up", "Hear the broadcast", "Try again", "Another show"]
  expect tab.is_visible("Your best in show 9 is {night.show.score().in_words()}.")
  tab.click("Try again")
  wait(1s)
  tab.click("Doris Line 1")
  expect dials(tab) == ["Stand by", "0.0 s"] and tab.count(css(".radio.playing")) == 3
  tab.click(overnight_tab)
  expect dials(tab) == ["Stand by", "0.0 s", "1 of 5", "0 of 30"]
}

test "starting over while the tape is still being rewound leaves the new show alone" {
  set_time_limit(240s)
  var night = Night(9)
  night.lose_call()
  night.tab.click("Hear the broadcast")
  expect night.tab.is_visible("Rewinding the tape…")
  night.tab.press("r")
  wait(1s)
  expect night.tab.texts(css(".lamp, .score dd")) == ["On air", "0 of 30"]
  expect her_position(night.tab) == night.houses[0].start and night.tab.count(css(".radio")) == 0
}

test "nothing that's clicked or typed at random breaks a show" {
  set_time_limit(240s)
  booked(9).run_random_steps(40)
}
