import random
import ../rules/call { Call }
import ../rules/geometry { Vector, point }
import ../rules/house { House, radio }
import ../rules/socks { body_radius }
import ../rules/soundscape { Soundscape }
import ./robot

test "every house can be cleared for three stars" {
  set_time_limit(120s)
  caller = callers[each(0..callers.size)]
  last = robot.play(caller.house).last() else panic("a call has a first tick")
  expect caller.stars_for(last) == [:all_off, :no_howl, :in_time]
}

test "every call starts with every radio in earshot, and ten safe seconds" {
  set_time_limit(120s)
  house = callers[each(0..callers.size)].house
  var call = Call(house)
  expect call.echoes.all(echo => echo is not none) and call.loop_gain() > 0.3
  for _ in 0..600 { call.step(house, Vector {}) }
  expect call.feedback.howled_ticks == 0 and call.body.position == house.start
}

test "no door swings through the furniture" {
  expect_doors_to_swing_free(callers[each(0..callers.size)].house)
}

pub fn expect_doors_to_swing_free(house: House) {
  for way in house.doorways.filter(it => it.door is not none) {
    for degrees in -105..=105 by 5 {
      tip = way.hinge + (way.latch - way.hinge).turned(F64(degrees).to_radians())
      expect house.furniture.all(item => item.area.length_crossed(way.hinge, tip) == 0.0)
    }
  }
}

test "however she's steered, she stays indoors and out of the furniture" (
  line: u8,
  shoves: [(i8, i8); 8],
) {
  set_time_limit(120s)
  house = house_without_sound(Int(line) % callers.size)
  obstacles = house.obstacles()
  var call = Call(house)
  for (x, y) in shoves {
    for _ in 0..60 {
      call.step(house, point(F64(x), F64(y)))
      expect house.room_at(call.body.position) is not none
      expect obstacles.all(it => it.distance_to(call.body.position) > body_radius / 2.0)
    }
  }
}

test "however she charges at a door, she never goes through its leaf" {
  set_time_limit(120s)
  house = house_without_sound(each(0..callers.size))
  var rng = random.new(1)
  for index, way in house.doorways {
    degrees = way.door else continue
    across = (way.latch - way.hinge).sideways().with_length(60.0)
    start = if degrees > 0.0 { way.middle() - across } else { way.middle() + across }
    var call = Call(House { ..house, start })
    for _ in 0..80 {
      aim = way.hinge + point(rng.float() - 0.5, rng.float() - 0.5) * 400.0
      for _ in 0..60 {
        call.step(house, aim - call.body.position)
        door = call.doors[index] else panic("this doorway has a door")
        leaf = (way.latch - way.hinge).turned(door.angle)

        // She moves under 9 cm in a tick, so she can't cross it without coming this close.
        for tenths in 0..=10 {
          spot = way.hinge + leaf * (F64(tenths) / 10.0)
          expect spot.distance_to(call.body.position) > body_radius / 2.0
        }
      }
    }
  }
}

// Its only radio is in the garden, so the call neither howls nor is won.
fn house_without_sound(line: Int) -> House {
  House { ..callers[line].house, radios: [radio("Garden", :transistor, Vector {}, Vector {})] }
}

test "every script is ASCII" {
  script = callers[each(0..callers.size)].script
  sentences = script.ramble + [script.greeting, script.question, script.answer]
  expect sentences.all(text => text.size == text.char_count())
}

test "every switch is in its radio's room, and can't be reached through a wall" {
  expect_switches_at_home(callers[each(0..callers.size)].house)
}

pub fn expect_switches_at_home(house: House) {
  for set in house.radios {
    home = house.room_at(set.position)
    expect home is not none and house.room_at(set.switch) == home
    for index, room in house.rooms {
      expect home == index or room.area.grown(-body_radius).distance_to(set.switch) > 60.0
    }
  }
}

test "no rooms overlap, and every doorway joins two, as the sound's routes take for granted" {
  expect_rooms_to_join(callers[each(0..callers.size)].house)
}

pub fn expect_rooms_to_join(house: House) {
  for index, room in house.rooms {
    for other in house.rooms[..index] {
      (a, b) = (room.area, other.area)
      expect a.right <= b.left or b.right <= a.left or a.bottom <= b.top or b.bottom <= a.top
    }
  }

  for stop in Soundscape(house, Call(house).doors, house.start).stops[1..] {
    expect stop.from is not none and stop.into is not none and stop.from != stop.into
  }
}
