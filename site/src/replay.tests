import test_tabs { css, wait }
import ./playing {
  doris_start, her_position, last_tick, lead_through, numbers_in, on_air, open_replay,
  replay_of_a_howl, saved_file, winning_route,
}

with test_tabs

test "the replay shows the call from the start, and can be paused, wound on and left" {
  set_time_limit(120s)
  tab = on_air()
  lead_through(tab, winning_route)
  result = tab.texts(css(".notice p"))
  first_off = numbers_in(tab.texts(css(".when"))[0])[0]
  open_replay(tab)
  expect tab.count(css(".radio.playing")) == 3 and tab.count(css(".switched")) == 3

  // The strip is 150 wide, and the first line is where the kitchen radio's time falls along it.
  line_x = numbers_in(tab.attribute(css(":nth-child(1 of .switched)"), "d") else "")[0]
  seconds = F64(last_tick(tab)) / 60.0
  expect (line_x / 150.0 * seconds).is_near(first_off, 0.1)
  wait(2500ms)
  tab.click("Pause")
  paused_at = her_position(tab)
  wait(1s)
  expect her_position(tab) == paused_at and tab.count(css(".radio.playing")) == 2

  // The last words are on the tape, though the replay began before they'd been said.
  tab.press_in("Position", "end")
  expect tab.count(css(".radio.playing")) == 0
  tab.type("Position", "{last_tick(tab) - 1}")
  expect tab.texts(css(".caption p")) == ["I think they've heard you, Doris."]
  tab.type("Position", "0")
  expect her_position(tab) == doris_start
  tab.click("Done")
  expect tab.texts(css(".notice p")) == result and tab.count(css(".earned")) == 3
}

test "a lost call's waveform starts small and fills the strip with its howl" {
  set_time_limit(120s)
  tab = replay_of_a_howl()
  heights = numbers_in(tab.attribute(css(".waveform"), "d") else "")
  expect heights.size == 150 and tab.count(css(".switched")) == 0
  expect heights[..5].all(it => it < 0.6) and heights[70..100].all(it => 0.75 < it <= 1.0)
  expect (heights[70..100].sum() / 30.0).is_near(0.9, 0.01)
}

test "the tape stops at its end, and then plays again from the top" {
  set_time_limit(120s)
  tab = replay_of_a_howl()
  tab.press_in("Position", "end")
  wait(500ms)
  tab.click("Play")
  wait(1s)
  expect tab.value("Position").to_int() is some(50..=60)
}

test "the arrows wind a paused replay by a second, as far as its ends" {
  set_time_limit(120s)
  tab = replay_of_a_howl()
  tab.click("Pause")
  end = last_tick(tab)
  for (start, keys, expected) in [
    (300, "left left", 180),
    (180, "right", 240),
    (24, "left", 0),
    (end - 30, "right", end),
  ] {
    tab.type("Position", "{start}")
    for key in keys.words() { tab.press_in("Position", key) }
    wait(300ms)
    expect tab.value("Position") == "{expected}" and tab.is_visible("Play")
  }
}

test "changing lines during a replay leaves the new call alone" {
  set_time_limit(120s)
  tab = replay_of_a_howl()
  tab.click("Marge Line 2")
  wait(1s)
  expect tab.texts(css(".lamp, .time dd")) == ["Stand by", "0.0 s"]
  expect tab.count(css(".radio.playing")) == 4
}

test "the saved file has every tick of the call" {
  set_time_limit(120s)
  tab = replay_of_a_howl()
  file = saved_file(tab)
  expect file.name == "Doris on the air.wav" and file.body.size == 44 + last_tick(tab) * 400 * 2
}

test "the longest call ends at the news, and can be replayed" {
  set_time_limit(240s)
  tab = on_air()
  lead_through(tab, [(230.0, 820.0)])
  wait(90s)
  expect tab.is_visible("Bumped for the news") and tab.is_visible("0 of 3 radios off in 90.0 s")
  open_replay(tab)
  tab.type("Position", "2700")
  expect tab.texts(css(".news dd")) == ["45 s"]
}
