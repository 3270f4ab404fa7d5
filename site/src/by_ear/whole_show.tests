// A show's calls and tries are replayed as one broadcast.
import clock { FakeClock }
import test_tabs { css, wait }
import ../night { Night }
import ../playing { her_position, last_tick, open_replay, saved_file }
import ../speaker { Cable }
import ./listening { ToTestDeck, expect_in_step, falls_silent, heard_on_air, listen, tick_of }

with test_tabs, Clock = FakeClock {}, Cable = ToTestDeck {}

// How many ticks of the tape the try that has just ended takes up. Only Marge's is ever cleared
// here. Her question and the host's answer take 89 letters of four ticks, and his goodbye 56.
fn length_of_try(night: Night) -> Int {
  call = night.broadcast.call
  letters = if call.ending?.outcome == :cleared { 89 } else { 56 }
  call.ticks_taken() + letters * 4
}

test "a show is replayed and saved as one broadcast, without its hold or its wait" {
  set_time_limit(400s)
  var night = Night(9)
  tab = night.tab
  night.clear_house()
  second_call = length_of_try(night)
  wait(8s)
  night.take_next_call()
  night.play_until(call => call.switches.off_count == 1)
  (held_at, held_spot) = (second_call + night.broadcast.call.tick, her_position(tab))
  tab.press("p")
  wait(2s)
  tab.press("p")
  night.lose_call()
  open_replay(tab)
  live_show = heard_on_air()
  ticks = second_call + length_of_try(night)
  expect last_tick(tab) == ticks
  expect tab.count(css(".switched")) == night.broadcast.score().radios
  for (tick, radios) in [
    (second_call + 30, 5),
    (200, 4),
    (held_at + 30, 5),
    (second_call - 100, 4),
  ] {
    tab.type("Position", "{tick}")
    expect_in_step(tab, live_show)
    expect tab.count(css(".cabinet")) == radios and tab.count(css(".lights-out")) == 0
  }

  // It rolls on from one call into the next.
  wait(1s)
  expect tab.texts(css(".call-number dd")) == ["2 of 5"]
  tab.press("p")
  tab.type("Position", "{held_at}")
  expect her_position(tab) == held_spot
  file = saved_file(tab)
  expect file.name == "Overnight show 9.wav" and file.body.size == 44 + ticks * 400 * 2
}

test "both tries of a call are replayed as they sounded, though the broadcast was heard between" {
  set_time_limit(10m)
  var night = Night(9)
  tab = night.tab
  night.clear_house()
  first_try = length_of_try(night)
  wait(8s)
  night.take_next_call()
  night.lose_call()
  second_try = first_try + length_of_try(night)
  wait(5s)
  open_replay(tab)
  expect last_tick(tab) == second_try
  expect_in_step(tab, heard_on_air())
  tab.click("Done")

  // She sets off later this time, so that the two tries don't sound alike.
  night.ring_back()
  expect falls_silent()
  tab.click("Take the call")
  night.pass(2s)
  night.lose_call()
  ticks = second_try + length_of_try(night)
  wait(5s)
  open_replay(tab)
  expect last_tick(tab) == ticks
  live_show = heard_on_air()
  for (tick, call, radios_off) in [
    (second_try + 30, 2, "0 of 5"),
    (first_try + 300, 2, "1 of 5"),
    (30, 1, "0 of 4"),
    (second_try - 100, 2, "1 of 5"),
    (second_try + 1, 2, "0 of 5"),
  ] {
    tab.type("Position", "{tick}")
    expect_in_step(tab, live_show)
    expect tab.texts(css(".call-number dd, aside h2")) == ["{call} of 5", "{radios_off} radios off"]
  }

  tab.type("Position", "{ticks - 100}")
  expect_in_step(tab, live_show)
  expect saved_file(tab).body.size == 44 + ticks * 400 * 2
}

test "a first call that's rung back at once keeps its lost try on the tape, with its last words" {
  set_time_limit(400s)
  var night = Night(9)
  tab = night.tab
  night.lose_call()
  second_try = length_of_try(night)
  night.ring_back()
  expect falls_silent()
  start = heard_on_air().size
  tab.click("Take the call")
  night.pass(2s)
  night.lose_call()
  open_replay(tab)
  expect last_tick(tab) == second_try + length_of_try(night)
  tab.click("Pause")
  tab.type("Position", "{second_try - 1}")
  expect tab.texts(css(".caption p")) == ["Ow. We seem to have lost her. Next caller, please!"]
  tab.type("Position", "{second_try + 60}")
  expect her_position(tab) == night.houses[0].start
  tab.click("Play")
  wait(300ms)
  expect tick_of(listen(500ms), heard_on_air()[start..]) is some(72..=84)
}
