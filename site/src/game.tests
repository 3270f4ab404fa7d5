import test_tabs { BrowserTab, css, role, wait }
import ./night { Night }
import ./playing {
  booked, choices, dials, her_position, overnight_tab, page_in, past_shows, save_best,
}
import ./rules/score { Score }
import ./rules/ticks { clock }
import ./views/figure { outfit_on, outfits_of }

with test_tabs

fn patience(tab: BrowserTab) -> Text? { tab.attribute(css(".patience .bar"), "aria-valuenow") }

test "a show is five calls, to a host who remembers, and ends when the last is cleared" {
  set_time_limit(20m)
  names = ["Marge", "Odile", "Doris", "Hattie", "Winnie"]
  outfits = outfits_of(names)
  var night = Night(9), ticks = 0, least_patience = 240
  tab = night.tab

  // A lost show has scored every radio, and sooner than this one will.
  save_best(tab, 9, Score { radios: 30, ticks: 600, is_won: false })
  for call_index, radios in [4, 9, 15, 22, 30] {
    left = night.broadcast.call.patience
    least_patience = min(least_patience, left)
    if call_index > 0 {
      expect tab.is_visible("The host has {clock(left)} of patience left.")
      expect not tab.is_visible("Hear the broadcast")
      night.take_next_call()
    }

    expect tab.is_visible(role(:img, "{names[call_index]}'s house"))
      and outfit_on(tab) == outfits[call_index]
    expect patience(tab) == "{(F64(left) / 2.4).round()}"
    night.clear_house()
    ticks += night.broadcast.call.ticks_taken()
    expect tab.is_visible("{radios} of 30 radios off in {clock(ticks)}")
  }

  expect least_patience < 240
  expect tab.texts(css(".notice :is(h2, button)"))
    == ["Quiet till morning", "Hear the broadcast", "Try again", "Another show"]
  expect tab.is_visible("Your best in show 9 is a win with 30 radios in {clock(ticks)}.")

  // The callers' own lines have earned nothing by it.
  expect tab.stored(:local, "logbook") is none
  tab.reload()
  expect past_shows(tab) == ["9", "Win 30", clock(ticks)]
}

test "a show that scores all 30 radios and is then lost leaves a slower win as the best" {
  set_time_limit(20m)
  var night = Night(2)
  tab = night.tab
  save_best(tab, 2, Score { radios: 30, ticks: 6822, is_won: true })
  for _ in 0..4 {
    night.clear_house()
    night.take_next_call()
  }

  night.play_until(call => call.switches.off_count == 7)
  night.lose_call()
  last = night.broadcast.call.switches.off_at.find(none) else panic("one radio is left")
  night.ring_back()
  tab.click("Take the call")
  night.play_until(call => not call.switches.is_on(last), first: last)
  night.lose_call()
  ticks = night.broadcast.score().ticks
  expect ticks < 6822
  expect tab.texts(css(".notice :is(h2, p)")) == [
    "The host hung up",
    "30 of 30 radios off in {clock(ticks)}",
    "Your best in show 2 is a win with 30 radios in 113.7 s.",
  ]
  tab.reload()
  expect past_shows(tab) == ["2", "Win 30", "113.7 s"]
}

test "the next call waits until it's taken, and R starts over from there too" {
  set_time_limit(240s)
  var night = Night(9)
  tab = night.tab
  night.clear_house()
  tab.click("Next caller")
  wait(3s)
  expect dials(tab) == ["Stand by", "0.0 s", "2 of 5", "4 of 30"]
  expect tab.texts(css(".verdict, .news dd")) == ["Clear", "90 s"]
  expect tab.is_visible("This is call 2 of 5, and the engineer starts her 1 dB up.")
  tab.press("r")
  expect dials(tab) == ["On air", "0.0 s", "1 of 5", "0 of 30"]
}

test "R starts the whole show over, and the call that it cuts short isn't recorded" {
  set_time_limit(240s)
  var night = Night(9)
  tab = night.tab
  night.clear_house()
  first_call = clock(night.broadcast.call.ticks_taken())
  night.take_next_call()
  night.play_until(call => call.switches.off_count == 2)
  expect tab.texts(css(".score dd")) == ["6 of 30"]
  tab.press("r")
  expect dials(tab) == ["On air", "0.0 s", "1 of 5", "0 of 30"] and patience(tab) == "100"
  expect her_position(tab) == night.houses[0].start and tab.is_visible("0 of 4 radios off")
  expect tab.count(css(".lights-out")) == 1 and tab.count(css(".radio")) == 0
  tab.reload()
  expect past_shows(tab) == ["9", "4", first_call]
}

test "a lost call ends the show unless she's rung back, and a change of line abandons it" {
  set_time_limit(240s)
  var night = Night(9)
  tab = night.tab
  night.clear_house()
  night.take_next_call()
  night.lose_call()
  expect tab.texts(css(".notice :is(h2, button)"))
    == ["The host hung up", "Ring her back", "Hear the broadcast", "Try again", "Another show"]
  expect tab.is_visible("Your best in show 9 is {night.broadcast.score().in_words()}.")
  tab.click("Try again")
  wait(1s)
  tab.click("Doris Line 1")
  expect dials(tab) == ["Stand by", "0.0 s"] and tab.count(css(".radio.playing")) == 3
  tab.click(overnight_tab)
  expect dials(tab) == ["Stand by", "0.0 s", "1 of 5", "0 of 30"]
}

// She clears the first call in 746 ticks. In the second, she switches off the Breakfast radio after
// 154, and he hangs up after 545.
fn lost_second_call() -> Night {
  var night = Night(9)
  night.clear_house()
  night.take_next_call()
  night.lose_call()
  expect night.tab.texts(css("li.off")) == ["Breakfast off at 2.6 s"]
  expect night.tab.texts(css(".notice p"))
    == ["5 of 30 radios off in 15.0 s", "Your best in show 9 is 5 radios in 15.0 s."]
  night
}

test "she's rung back to her house as it began, and the show goes on from there, with no more" {
  set_time_limit(10m)
  var night = lost_second_call()
  tab = night.tab
  expect tab.is_focused("Ring her back")
  night.ring_back()
  wait(3s)
  expect dials(tab) == ["Stand by", "0.0 s", "2 of 5", "5 of 30"] and patience(tab) == "50"
  expect tab.texts(css(".verdict, .news dd, aside h2")) == ["Clear", "90 s", "0 of 5 radios off"]
  expect tab.is_visible("This is call 2 of 5, and the engineer starts her 1 dB up.")
  expect tab.count(css(".lights-out")) == 1 and tab.count(css(".radio")) == 0
  expect her_position(tab) == night.houses[1].start

  // This try takes 492 ticks, of which 31 howl.
  tab.click("Take the call")
  night.clear_house()
  expect tab.texts(css(".notice p"))
    == ["9 of 30 radios off in {clock(746 + 545 + 492)}", "The host has 1.5 s of patience left."]
  night.take_next_call()
  night.lose_call()
  expect choices(tab) == ["Hear the broadcast", "Try again", "Another show"]
  expect tab.is_focused("Try again")
}

test "a second try scores only the radios that are new, and is recorded when it ends" {
  set_time_limit(10m)
  var night = lost_second_call()
  tab = night.tab
  night.ring_back()
  tab.click("Take the call")
  night.play_until(call => call.switches.off_count == 1)
  expect tab.texts(css("li.off")) == ["Breakfast off at 2.2 s"]
  expect tab.texts(css(".score dd")) == ["5 of 30"]
  night.play_until(call => call.switches.off_count == 2)
  expect tab.texts(css(".score dd")) == ["6 of 30"]

  // The Kitchen radio went off after 171 ticks.
  night.lose_call()
  time = clock(746 + 545 + 171)
  expect tab.is_visible("6 of 30 radios off in {time}") and not tab.is_visible("Ring her back")
  tab.reload()
  expect past_shows(tab) == ["9", "6", time]
}

test "nothing offers to ring her back after the news" {
  set_time_limit(10m)
  tab = Night(9).tab
  wait(91s)
  expect tab.is_visible("Bumped for the news")
  expect choices(tab) == ["Hear the broadcast", "Try again", "Another show"]
}

test "nothing offers to ring her back on her own line" {
  set_time_limit(120s)
  expect choices(page_in(:ended)) == ["Hear the broadcast", "Try again"]
}

test "a first call that's rung back can't change its number, and R gives a new chance" {
  set_time_limit(240s)
  var night = Night(9)
  tab = night.tab
  night.lose_call()
  night.ring_back()
  expect dials(tab) == ["Stand by", "0.0 s", "1 of 5", "0 of 30"] and patience(tab) == "50"
  expect not tab.is_visible("Show number") and not tab.is_visible("Past shows")
  night.start_over()
  expect dials(tab) == ["On air", "0.0 s", "1 of 5", "0 of 30"] and patience(tab) == "100"
  night.lose_call()
  expect choices(tab)[0] == "Ring her back"
}

test "starting over while the tape is still being rewound leaves the new show alone" {
  set_time_limit(240s)
  var night = Night(9)
  night.lose_call()
  night.tab.click("Hear the broadcast")
  expect night.tab.is_visible("Rewinding the tape…")
  night.tab.press("r")
  wait(1s)
  expect night.tab.texts(css(".lamp, .score dd")) == ["On air", "0 of 30"]
  expect her_position(night.tab) == night.houses[0].start and night.tab.count(css(".radio")) == 0
}

test "nothing that's clicked or typed at random breaks a show" {
  set_time_limit(240s)
  booked(9).run_random_steps(40)
}
