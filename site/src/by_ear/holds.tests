// The sound stops for a hold, the help, a change of line and a fresh start.
import clock { FakeClock }
import test_tabs { wait }
import ../game { Phase }
import ../playing { lose_call, on_air, open_replay, page_in, start_howl }
import ../speaker { Cable }
import ./listening {
  ToTestDeck, expect_in_step, falls_silent, first_half_second, heard_so_far, is_sounding, listen,
  tick_of,
}

with test_tabs, Clock = FakeClock {}, Cable = ToTestDeck {}

type Interruption = hold | help | other_tab

test "a howl stops whenever she's put on hold, and goes on when she's back" {
  set_time_limit(120s)
  tab = on_air()
  start_howl(tab)
  for interruption in Interruption.all {
    match interruption {
      :hold => tab.click("Hold")
      :help => {
        tab.click("How to play")
        tab.click("Got it")
      }
      :other_tab => {
        tab.hide()
        tab.show()
      }
    }

    expect falls_silent()
    tab.click("Back on the air")
    expect is_sounding()
  }
}

test "nothing is heard while the help is open, whenever it's asked for and whatever is pressed" {
  set_time_limit(180s)
  tab = page_in(Phase.all[each(0..Phase.all.size)])
  tab.press("?")
  expect tab.is_visible("Got it") and falls_silent()
  tab.press("p")
  tab.press("r")
  expect falls_silent()
}

test "a howl doesn't follow her onto the next line" {
  set_time_limit(120s)
  tab = on_air()
  start_howl(tab)
  expect is_sounding()
  tab.click("Marge Line 2")
  expect falls_silent()
}

test "a new call has nothing of the last one in it, live or in its replay" {
  set_time_limit(120s)
  tab = on_air()
  first_call = listen(1s)
  start_howl(tab)

  tab.press("r")
  start = heard_so_far().size
  wait(1s)
  expect tick_of(first_half_second(heard_so_far()[start..]), first_call) == 0

  lose_call(tab)
  second_call = heard_so_far()[start..]
  open_replay(tab)
  expect_in_step(tab, second_call)
  tab.type("Position", "300")
  expect_in_step(tab, second_call)

  tab.press("r")
  expect tick_of(first_half_second(listen(1s)), first_call) == 0
}
