import clock { FakeClock }
import random
import test_tabs { BrowserTab, css, open_tab, wait }
import ./game { Phase }
import ./listening {
  ToTestDeck, falls_silent, first_half_second, heard_on_air, heard_so_far, is_sounding, listen,
  tick_of,
}
import ./night { Night }
import ./playing {
  her_position, last_tick, lose_call, on_air, open_replay, page_in, replay_of_a_howl, saved_file,
  start_howl,
}
import ./sound/ear { loudness }

with test_tabs, Clock = FakeClock {}, Cable = ToTestDeck {}

test "the slider turns a howl down by its square, to nothing, and back up" {
  set_time_limit(120s)
  tab = on_air()
  start_howl(tab)
  for (percent, share) in [(100, 1.0), (50, 0.25), (0, 0.0), (80, 0.64)] {
    tab.type("Volume", "{percent}")
    wait(300ms)

    // The synth holds a howl to 0.35, the headroom is 0.6, and the ceiling is 0.3.
    expected = 0.35 * 0.6 * 0.3 * share
    expect loudness(listen(400ms)).is_near(expected, 0.02 * expected + 1e-9)
  }
}

test "a page that was left at no volume makes no sound until it's turned up" {
  tab = open_tab("/")
  tab.type("Volume", "0")
  tab.reload()
  tab.set_frame_rate(12)
  tab.click("Take the call")
  expect loudness(listen(1s)) == 0.0
  tab.type("Volume", "80")
  expect is_sounding()
}

type Interruption = hold | help | other_tab

test "a howl stops whenever she's put on hold, and goes on when she's back" {
  set_time_limit(120s)
  tab = on_air()
  start_howl(tab)
  for interruption in Interruption.all {
    match interruption {
      :hold => tab.click("Hold")
      :help => {
        tab.click("How to play")
        tab.click("Got it")
      }
      :other_tab => {
        tab.hide()
        tab.show()
      }
    }

    expect falls_silent()
    tab.click("Back on the air")
    expect is_sounding()
  }
}

test "a howl doesn't follow her onto the next line" {
  set_time_limit(120s)
  tab = on_air()
  start_howl(tab)
  expect is_sounding()
  tab.click("Marge Line 2")
  expect falls_silent()
}

fn position(tab: BrowserTab) -> Int {
  tab.value("Position").to_int() else panic("a slider holds a number")
}

// Listens for half a second. That has to be a part of the live call, sample for sample, which ends
// within a frame of the tick that's shown.
fn expect_in_step(tab: BrowserTab, live_call: [F64]) {
  wait(300ms)
  heard = tick_of(listen(500ms), live_call)
  expect heard is some(start) and (start + 30 - position(tab)).abs() <= 5
}

test "the replay sounds as the call did at the moment that's shown, after a jump or a pause too" {
  set_time_limit(120s)
  tab = replay_of_a_howl()
  live_call = heard_so_far()
  expect_in_step(tab, live_call)
  for tick in [300, 100] {
    tab.type("Position", "{tick}")
    expect_in_step(tab, live_call)
  }

  tab.click("Pause")
  expect falls_silent()
  tab.click("Play")
  expect_in_step(tab, live_call)

  tab.click("Pause")
  tab.type("Position", "250")
  expect falls_silent()
  tab.click("Play")
  expect_in_step(tab, live_call)

  tab.press_in("Position", "end")
  expect falls_silent()
  tab.click("Play")
  expect_in_step(tab, live_call)
}

test "a playing replay is wound back by the left arrow, and plays on from there" {
  set_time_limit(300s)
  tab = replay_of_a_howl()
  live_call = heard_so_far()
  tab.type("Position", "360")
  for _ in 0..3 { tab.press_in("Position", "left") }
  expect position(tab) == 180
  expect_in_step(tab, live_call)

  // A held key repeats about 30 times a second.
  tab.key_down("left")
  for _ in 0..60 {
    wait(33ms)
    tab.key_repeat("left")
  }

  tab.key_up("left")
  expect position(tab) == 0
  expect_in_step(tab, live_call)
}

// Opening a page is slow, so this draws one long run of moves.
test "whatever arrows are pressed, each winds by a second, and the sound follows the picture" {
  set_time_limit(400s)
  tab = on_air()
  lose_call(tab)
  wait(5s)
  open_replay(tab)
  live_call = heard_so_far()
  end = last_tick(tab)
  arrows = [("left", -60), ("down", -60), ("right", 60), ("up", 60)]
  var rng = random.new(1)
  for _ in 0..30 {
    if rng.below(3) == 0 { tab.press("p") }
    is_playing = tab.is_visible("Pause")
    tab.type("Position", "{rng.below(end)}")
    tab.focus("Position")
    (key, ticks) = arrows[rng.below(arrows.size)]
    is_shifted = rng.below(4) == 0
    if is_shifted { tab.key_down("shift") }
    var expected = position(tab)
    for press in 0..=rng.below(4) {
      if press == 0 { tab.key_down(key) } else { tab.key_repeat(key) }
      expected = (expected + ticks).clamp(0, end)
      expect position(tab) == expected
    }

    tab.key_up(key)
    if is_shifted { tab.key_up("shift") }
    if not is_playing {
      expect falls_silent() and position(tab) == expected and tab.is_visible("Play")
    } else if expected < end - 60 {
      expect_in_step(tab, live_call)
      expect position(tab) - expected is 38..=48
    } else {
      wait(1200ms)
      expect falls_silent() and position(tab) == end and tab.is_visible("Play")
    }
  }
}

test "P pauses the replay and resumes it, wherever the focus is" {
  set_time_limit(120s)
  tab = replay_of_a_howl()
  live_call = heard_so_far()
  for target in ["Pause", "Position", "Volume"] {
    tab.press_in(target, "p")
    paused_at = tab.value("Position")
    expect falls_silent() and tab.value("Position") == paused_at
    tab.press("p")
    expect_in_step(tab, live_call)
  }
}

test "the replay falls silent when it's closed, or when another line is chosen" {
  set_time_limit(120s)
  tab = replay_of_a_howl()
  expect is_sounding()
  tab.click("Done")
  expect falls_silent()
  open_replay(tab)
  expect is_sounding()
  tab.click("Marge Line 2")
  expect falls_silent()
}

test "a new call has nothing of the last one in it, live or in its replay" {
  set_time_limit(120s)
  tab = on_air()
  first_call = listen(1s)
  start_howl(tab)

  tab.press("r")
  start = heard_so_far().size
  wait(1s)
  expect tick_of(first_half_second(heard_so_far()[start..]), first_call) == 0

  lose_call(tab)
  second_call = heard_so_far()[start..]
  open_replay(tab)
  expect_in_step(tab, second_call)
  tab.type("Position", "300")
  expect_in_step(tab, second_call)

  tab.press("r")
  expect tick_of(first_half_second(listen(1s)), first_call) == 0
}

test "the help pauses a replay, which can then go on from where it was" {
  set_time_limit(120s)
  tab = replay_of_a_howl()
  live_call = heard_so_far()
  tab.type("Position", "300")
  tab.click("How to play")
  expect falls_silent()
  tab.click("Got it")
  expect tab.value("Position") == "300"
  tab.click("Play")
  expect_in_step(tab, live_call)
}

test "nothing is heard while the help is open, whenever it's asked for and whatever is pressed" {
  set_time_limit(180s)
  tab = page_in(Phase.all[each(0..Phase.all.size)])
  tab.press("?")
  expect tab.is_visible("Got it") and falls_silent()
  tab.press("p")
  tab.press("r")
  expect falls_silent()
}

// How many ticks of the tape the try that has just ended takes up. Only Marge's is ever cleared
// here. Her question and the host's answer take 89 letters of four ticks, and his goodbye 56.
fn length_of_try(night: Night) -> Int {
  call = night.broadcast.call
  letters = if call.ending?.outcome == :cleared { 89 } else { 56 }
  call.ticks_taken() + letters * 4
}

test "a show is replayed and saved as one broadcast, without its hold or its wait" {
  set_time_limit(400s)
  var night = Night(9)
  tab = night.tab
  night.clear_house()
  second_call = length_of_try(night)
  wait(8s)
  night.take_next_call()
  night.play_until(call => call.switches.off_count == 1)
  (held_at, held_spot) = (second_call + night.broadcast.call.tick, her_position(tab))
  tab.press("p")
  wait(2s)
  tab.press("p")
  night.lose_call()
  open_replay(tab)
  live_show = heard_on_air()
  ticks = second_call + length_of_try(night)
  expect last_tick(tab) == ticks
  expect tab.count(css(".switched")) == night.broadcast.score().radios
  for (tick, radios) in [
    (second_call + 30, 5),
    (200, 4),
    (held_at + 30, 5),
    (second_call - 100, 4),
  ] {
    tab.type("Position", "{tick}")
    expect_in_step(tab, live_show)
    expect tab.count(css(".cabinet")) == radios and tab.count(css(".lights-out")) == 0
  }

  // It rolls on from one call into the next.
  wait(1s)
  expect tab.texts(css(".call-number dd")) == ["2 of 5"]
  tab.press("p")
  tab.type("Position", "{held_at}")
  expect her_position(tab) == held_spot
  file = saved_file(tab)
  expect file.name == "Overnight show 9.wav" and file.body.size == 44 + ticks * 400 * 2
}

test "both tries of a call are replayed as they sounded, though the broadcast was heard between" {
  set_time_limit(10m)
  var night = Night(9)
  tab = night.tab
  night.clear_house()
  first_try = length_of_try(night)
  wait(8s)
  night.take_next_call()
  night.lose_call()
  second_try = first_try + length_of_try(night)
  wait(5s)
  open_replay(tab)
  expect last_tick(tab) == second_try
  expect_in_step(tab, heard_on_air())
  tab.click("Done")

  // She sets off later this time, so that the two tries don't sound alike.
  night.ring_back()
  expect falls_silent()
  tab.click("Take the call")
  night.pass(2s)
  night.lose_call()
  ticks = second_try + length_of_try(night)
  wait(5s)
  open_replay(tab)
  expect last_tick(tab) == ticks
  live_show = heard_on_air()
  for (tick, call, radios_off) in [
    (second_try + 30, 2, "0 of 5"),
    (first_try + 300, 2, "1 of 5"),
    (30, 1, "0 of 4"),
    (second_try - 100, 2, "1 of 5"),
    (second_try + 1, 2, "0 of 5"),
  ] {
    tab.type("Position", "{tick}")
    expect_in_step(tab, live_show)
    expect tab.texts(css(".call-number dd, aside h2")) == ["{call} of 5", "{radios_off} radios off"]
  }

  tab.type("Position", "{ticks - 100}")
  expect_in_step(tab, live_show)
  expect saved_file(tab).body.size == 44 + ticks * 400 * 2
}

test "a first call that's rung back at once keeps its lost try on the tape, with its last words" {
  set_time_limit(400s)
  var night = Night(9)
  tab = night.tab
  night.lose_call()
  second_try = length_of_try(night)
  night.ring_back()
  expect falls_silent()
  start = heard_on_air().size
  tab.click("Take the call")
  night.pass(2s)
  night.lose_call()
  open_replay(tab)
  expect last_tick(tab) == second_try + length_of_try(night)
  tab.click("Pause")
  tab.type("Position", "{second_try - 1}")
  expect tab.texts(css(".caption p")) == ["Ow. We seem to have lost her. Next caller, please!"]
  tab.type("Position", "{second_try + 60}")
  expect her_position(tab) == night.houses[0].start
  tab.click("Play")
  wait(300ms)
  expect tick_of(listen(500ms), heard_on_air()[start..]) is some(72..=84)
}
