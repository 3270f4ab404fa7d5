import test_tabs { BrowserTab, css, wait }
import ../night { Night }
import ../playing { booked, numbers_in, on_air }
import ../rules/field { Field }
import ../rules/geometry { degrees_between, point }
import ../rules/house { plot_width }

with test_tabs

fn shown(tab: BrowserTab) -> List<Int> {
  [".cabinet", ".switch", ".cord", ".ray", ".bearing"].map(part => tab.count(css(part)))
}

test "a show stands by in the dark, and a hold doesn't turn the lights on" {
  tab = booked(9)
  for button in ["Take the call", "Hold", "How to play"] {
    expect shown(tab) == [0, 0, 0, 0, 4] and tab.count(css(".lights-out")) == 1
    expect [".wall", ".door", ".rug", ".piece"].all(part => tab.count(css(part)) > 0)
    tab.click(button)
  }
}

test "a line has its lights on, and no marks" {
  tab = on_air()
  expect shown(tab) == [3, 3, 3, 3, 0] and tab.count(css(".lights-out")) == 0
}

test "a radio shows from when the torch finds it, and the lights come on when the call ends" {
  set_time_limit(240s)
  var night = Night(9)
  tab = night.tab
  for found in 1..=4 {
    night.play_until(call => call.found.count(it => it) >= found)
    call = night.broadcast.call
    (seen, off) = (call.found.count(it => it), call.switches.off_count)
    expect shown(tab) == [seen, seen, seen, seen - off, 4 - off]
  }

  night.clear_house()
  night.take_next_call()
  expect shown(tab) == [0, 0, 0, 0, 5]
  night.lose_call()
  expect night.broadcast.call.found.has(false)
  expect tab.count(css(".cabinet")) == 5 and tab.count(css(".lights-out, .bearing")) == 0
}

// The way that each mark points and its size, from the largest down.
fn marks_on(tab: BrowserTab) -> List<(Vector, F64)> {
  List.filled_by(tab.count(css(".bearing")), index => {
    numbers =
      numbers_in(tab.attribute(css(":nth-child({index + 1} of .bearing)"), "transform") else "")
    (point(1.0, 0.0).turned(numbers[0].to_radians()), numbers[3])
  })
}

test "a mark points at the doorway or the radio that its echo comes from, and grows with it" {
  set_time_limit(120s)
  var night = Night(9)
  house = copy night.house()

  // She starts in a kitchen that has one door.
  [door] = house.doorways.filter(way => way.door == 0.0) else panic("only her own door is shut")
  faint = marks_on(night.tab)
  expect faint.size == 4 and faint[0].1 > faint[3].1
  expect faint.all(((way, _)) => degrees_between(way, door.middle() - house.start) < 0.1)

  // This leaves her in the bedroom, with the bedside radio still playing.
  night.play_until(call => call.switches.off_count == 1 and call.loop_gain() > 1.2)
  bedside = house.radios.first_where(set => set.name == "Bedside") else panic("it's in show 9")
  (way, size) = marks_on(night.tab)[0]
  expect degrees_between(way, bedside.position - night.broadcast.call.body.position) < 0.1
  expect size > 1.5 * faint[0].1
}

test "the dots show only within 250 cm of her, in her own room" {
  set_time_limit(240s)
  var night = Night(9)
  night.play_until(call => call.switches.off_count == 1 and call.loop_gain() > 1.2)
  (tab, house, her) = (night.tab, night.house(), night.broadcast.call.body.position)
  tab.press("p")
  wait(2s)
  scale = tab.bounding_box(css("canvas")).width / plot_width
  var kinds = Set<(Bool, Bool)>()
  for reading in Field(house).readings {
    spot = reading.spot
    if not (225.0 < spot.distance_to(her) < 275.0) { continue }
    (is_near, is_in_room) =
      (spot.distance_to(her) <= 250.0, house.room_at(spot) == house.room_at(her))
    is_painted = tab.color_at(css("canvas"), spot.x * scale, spot.y * scale).a > 0
    expect is_painted == (is_near and is_in_room)
    kinds.add((is_near, is_in_room))
  }

  expect kinds.size == 4
}
