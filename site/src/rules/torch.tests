import ./call { Call }
import ./geometry { point }
import ./house { radio }
import ./samples

// She's half a meter east of the wall, and two meters south of its doorway's middle.
const her_spot = point(650.0, 500.0)

fn house_with(position: Vector, switch: Vector) -> House {
  set = radio("Set", :transistor, her_spot + position, her_spot + switch)
  House { ..samples.two_rooms(), start: her_spot, radios: [set] }
}

fn first_tick(house: House) -> Call {
  var call = Call(house)
  expect call.found == [false]
  call.step(house, Vector {})
  call
}

test "a radio is found once it or its switch is within 250 cm" {
  (to_radio, to_switch, is_found) =
    each((251.0, 300.0, false), (250.0, 300.0, true), (300.0, 251.0, false), (300.0, 250.0, true))
  expect first_tick(house_with(point(to_radio, 0.0), point(0.0, -to_switch))).found == [is_found]
}

test "it stays found when she leaves the room" {
  house = house_with(point(250.0, 0.0), point(300.0, 0.0))
  var call = first_tick(house)
  while call.body.position.y > 360.0 { call.step(house, point(0.0, -0.2)) }
  for _ in 0..120 { call.step(house, point(-1.0, 0.0)) }
  expect house.room_at(call.body.position) == 0 and call.found == [true]
}

test "a radio that's a meter away behind a wall isn't found, and its echo comes from the doorway" {
  call = first_tick(house_with(point(-100.0, 0.0), point(-80.0, 60.0)))
  expect call.found == [false]
  expect call.echoes[0]?.bearing() == point(-50.0, -200.0).with_length(1.0)
}
