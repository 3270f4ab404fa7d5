import test_tabs { BoundingBox, BrowserTab, becomes_true, css, open_tab, wait }
import ./night { Night }
import ./playing {
  her_position, lead_through, loiter_by_radio, on_air, page_in, save_best, winning_route,
}
import ./rules/score { Score }

with test_tabs

test "the first screen shows Doris at home, with every radio playing" {
  tab = open_tab("/")
  expect tab.count(css(".radio.playing")) == 3 and tab.count(css(".door")) == 3
  expect tab.is_visible("Doris is on the line, and so are her 3 radios.")
}

test "the captions give the host's greeting, and then her reply" {
  tab = on_air()
  wait(2100ms)
  expect tab.texts(css(".caption p")) == ["Doris, turn your radio down!"]
  wait(2400ms)
  expect tab.texts(css(".caption p")) == ["Hello? Am I on? Oh, is that me?"]
}

test "nothing moves while she's on hold" {
  tab = on_air()
  tab.key_down("up")
  wait(500ms)
  tab.click("Hold")
  held_at = her_position(tab)
  wait(2s)
  expect her_position(tab) == held_at
  tab.click("Back on the air")
  wait(500ms)
  expect her_position(tab).y < held_at.y
}

test "a quick tour of the switches earns three stars, and trying again turns the radios back on" {
  set_time_limit(120s)
  tab = on_air()
  lead_through(tab, winning_route)
  expect tab.is_visible("Peace at last") and tab.count(css(".radio.playing")) == 0
  expect tab.count(css(".earned")) == 3
  tab.click("Try again")
  expect tab.count(css(".radio.playing")) == 3 and not tab.is_visible("Peace at last")
}

test "loitering by a radio makes the host hang up" {
  set_time_limit(120s)
  tab = on_air()
  loiter_by_radio(tab)
  expect becomes_true(30s, () => tab.is_visible("The host hung up"))
  expect tab.has_text(css(".notice p"), "0 of 3 radios off") and tab.count(css(".earned")) == 0
}

// README.md gives this as its example.
test "holding the up arrow loses the first call" {
  set_time_limit(120s)
  tab = on_air()
  tab.key_down("up")
  wait(10s)
  expect tab.texts(css(".notice :is(h2, p)")) == ["The host hung up", "0 of 3 radios off in 8.6 s"]
}

test "the volume is remembered" {
  tab = open_tab("/")
  tab.type("Volume", "35")
  tab.reload()
  expect tab.value("Volume") == "35"
}

test "on a phone nothing spills sideways, and the view follows her" {
  set_time_limit(120s)
  tab = open_tab("/")
  tab.resize(360, 740)
  tab.set_frame_rate(12)
  tab.click("Take the call")
  tab.key_down("right")
  wait(3s)
  her = tab.bounding_box(css(".figure .hair"))
  expect her_position(tab).x > 1100.0 and 0.0 < her.x and her.x + her.width < 360.0
  expect not tab.overflows_horizontally(css("html"))
}

test "nothing that's clicked or pressed at random breaks the page" {
  set_time_limit(240s)
  on_air().run_random_steps(60)
}

test "a slow win misses only the star for time" {
  set_time_limit(120s)
  tab = on_air()
  wait(9s)
  lead_through(tab, winning_route)
  expect tab.texts(css(".earned")) == ["Every radio off", "Without a howl"]
}

test "on a small laptop or a tablet, the masthead keeps to one row and the desk is in view" {
  (width, height) = each((1200, 620), (1366, 690), (800, 1100))
  tab = open_tab("/")
  tab.resize(width, height)
  desk = tab.bounding_box(css(".desk"))
  expect tab.bounding_box(css(".masthead")).height < 60.0 and desk.y + desk.height <= F64(height)
}

test "on a phone that's held sideways, the switches at the top of the house are in view" {
  tab = page_in(:waiting)
  tab.resize(740, 360)
  tab.click("Take the call")
  expect tab.bounding_boxes(css(".switch")).all(box => box.y >= 0.0)
}

// These are on both sides of each width at which the layout changes.
const window_widths = [320, 480, 560, 561, 667, 760, 761, 980, 981, 1400]
const window_heights = [320, 360, 480, 570, 900]

fn is_between(box: BoundingBox, top: F64, bottom: F64) -> Bool {
  top - 1.0 <= box.y and box.y + box.height <= bottom + 1.0
}

test "at 740 by 360, the echo and the host's patience stay in view, beside the house" {
  tab = page_in(:waiting)
  tab.resize(740, 360)
  tab.click("Winnie Line 5")
  for button in ["Take the call", "Hold", "Back on the air"] {
    tab.click(button)
    for dial in [css(".echo-meter"), css(".patience")] {
      box = tab.bounding_box(dial)
      expect is_between(box, 0.0, 360.0) and box.x + box.width <= 740.0
      expect not box.overlaps(tab.bounding_box(css(".scene")))
    }
  }

  expect is_between(tab.bounding_box(css(".scene")), 0.0, 360.0)
}

test "in a window of any shape, a call begins with the house in view from top to bottom" {
  set_time_limit(240s)
  tab = page_in(:waiting)
  for width in window_widths {
    for height in window_heights {
      tab.resize(width, height)
      tab.click("Marge Line 2")
      tab.click("Doris Line 1")
      tab.click("Take the call")
      expect is_between(tab.bounding_box(css(".scene")), 0.0, F64(height))
      expect not tab.overflows_horizontally(css("html"))
    }
  }
}

fn expect_result_in_view(tab: BrowserTab) {
  for width in window_widths {
    for height in window_heights {
      tab.resize(width, height)
      scene = tab.bounding_box(css(".scene"))
      parts = tab.bounding_boxes(css(".notice :is(h2, button)"))
      if width > 760 and height > 480 {
        expect is_between(tab.bounding_box(css(".notice")), scene.y + scene.height, F64(height))
      } else {
        expect parts.all(box => is_between(box, scene.y, scene.y + scene.height))
      }
    }
  }
}

test "the result is in view under the house on a desktop, and fits over it on a phone" {
  set_time_limit(240s)
  tab = on_air()
  lead_through(tab, winning_route)
  expect_result_in_view(tab)
}

test "the offer to ring her back fits too, and leaves the captions beside it on a laptop" {
  set_time_limit(240s)
  var night = Night(9)
  tab = night.tab
  night.lose_call()
  expect_result_in_view(tab)

  // A win makes the line about her best longer.
  save_best(tab, 9, Score { radios: 30, ticks: 26000, is_won: true })
  expect_result_in_view(tab)
  for (width, height) in [(1200, 620), (1366, 690)] {
    tab.resize(width, height)
    caption = tab.bounding_box(css(".caption"))
    expect caption.x + caption.width <= tab.bounding_box(css(".notice")).x
  }
}
