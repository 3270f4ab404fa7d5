import ../callers/lineup {
  expect_doors_to_swing_free, expect_rooms_to_join, expect_switches_at_home,
}
import ../rules/call { Call }
import ../rules/geometry { Vector }
import ../rules/house { House }

fn expect_sound_houses(number: ShowNumber) {
  houses = callers_for(number).map(caller => caller.house)
  expect houses.map(house => house.radios.size) == [4, 5, 6, 7, 8]
  for call_index, house in houses {
    expect 3 <= house.rooms.size <= 6 and not house.rugs.is_empty()
    expect house.doorways.any(way => way.door is not none)
    expect house.rooms.all(room => house.furniture.any(item => room.area.has(item.area.center())))
    expect Set.of(house.radios.map(set => set.name)).size == house.radios.size
    expect_doors_to_swing_free(house)
    expect_rooms_to_join(house)
    expect_switches_at_home(house)

    // She starts at rest, in the quiet, with every radio heard and none seen.
    var call = Call(house, lift: call_index)
    call.step(house, Vector {})
    expect call.body.position == house.start and call.loop_gain() < 1.0
    expect call.echoes.all(echo => echo is not none) and not call.found.has(true)
  }
}

test "any number has five sound houses" (number: ShowNumber) {
  set_time_limit(120s)
  expect_sound_houses(number)
}

test "so have the first and the last number, and a date" {
  expect_sound_houses(each(1, 99_999_999, 20_270_108))
}

test "floor plans vary from show to show, and have from three to six rooms" {
  plans = List
    .filled_by(20, index => callers_for(index + 1))
    .flat_map(callers => callers.map(it => (it.house.rooms, it.house.doorways)))
  for index, plan in plans { expect not plans[..index].has(plan) }
  for rooms in 3..=6 { expect plans.count(plan => plan.0.size == rooms) >= 5 }
}

test "in shows 1 to 200, the late houses are large, and she starts shut in with no radio" {
  set_time_limit(240s)
  houses = callers_for(each(1..201)).map(caller => caller.house)
  expect houses[3].rooms.size >= 5 and houses[4].rooms.size == 6
  for house in houses {
    her_room = house.rooms[house.room_at(house.start) else panic("she starts indoors")].area
    expect not house.radios.any(set => her_room.has(set.position))
    ways_out = house.doorways.filter(way => her_room.has(way.middle()))
    expect not ways_out.is_empty() and ways_out.all(way => way.door == 0.0)
  }
}

// A number that depends on where everything in the house is.
fn fingerprint(house: House) -> F64 {
  spots = (house.obstacles() + house.rugs).map(area => area.center())
    + house.radios.map(set => set.switch)
    + [house.start]
  spots.map(spot => spot.x + 3.0 * spot.y).sum() + house.doorways.filter_map(way => way.door).sum()
}

// People's best scores are for these houses, so a change to how they're drawn mustn't go unnoticed.
test "show 7 always has the same houses, and show 8 has others" {
  prints = callers_for(7).map(caller => fingerprint(caller.house))
  expect prints == [122_692.0, 116_087.0, 141_090.0, 155_333.0, 141_773.0]
  expect callers_for(8).all(caller => not prints.has(fingerprint(caller.house)))
}
