import math { pi }
import ./geometry { point, rect }
import ./house { piece }
import ./samples

const at_radio = Leg { start: 0, end: 0 }

// In `two_rooms`, stop 2 is the doorway from west to east.
const through_doorway = Leg { start: 0, end: 2 }

fn with_door(house: House, door: Door?) -> Soundscape {
  Soundscape(house, [door], point(100.0, 300.0))
}

test "sound loses 1.2 dB a meter, and can't go through a wall" {
  house = samples.two_rooms()
  scape = with_door(house, none)
  expect scape.step_loss(at_radio, phone_at(house, point(400.0, 300.0))) == 360
  expect scape.step_loss(at_radio, phone_at(house, point(700.0, 100.0))) is none
}

test "a doorway costs 1.5 dB, and its door up to 12 more" {
  (door, loss): (Door?, Int) = each(
    (none, 750),
    (some(Door { angle: pi / 2.0 }), 750),
    (some(Door { angle: -pi / 4.0 }), 1350),
    (some(Door { angle: 0.0 }), 1950),
  )
  scape = with_door(samples.two_rooms(), door)
  expect scape.step_loss(at_radio, scape.stops[2]) == loss
}

test "a corner costs 5 dB for each right angle" {
  house = samples.two_rooms()
  scape = with_door(house, none)
  expect scape.step_loss(through_doorway, phone_at(house, point(800.0, 300.0))) == 240
  expect scape.step_loss(through_doorway, phone_at(house, point(800.0, 100.0))) == 339 + 250
  expect scape.step_loss(through_doorway, phone_at(house, point(600.01, 500.0))) == 240 + 500
}

test "a sofa shelters her only when it's in the way" {
  house = House {
    ..samples.two_rooms(),
    furniture: [piece(:sofa, rect(250.0, 250.0, 330.0, 450.0))],
  }

  scape = with_door(house, none)
  expect scape.step_loss(at_radio, phone_at(house, point(400.0, 300.0))) == 360 + 1000
  expect scape.step_loss(at_radio, phone_at(house, point(200.0, 300.0))) == 120
  expect scape.step_loss(at_radio, phone_at(house, point(340.0, 120.0))) == 360
}

test "sound can't turn round in a doorway to dodge a corner" {
  scape = with_door(samples.two_rooms(), none)
  expect scape.step_loss(through_doorway, scape.stops[1]) is none
}

test "a corner that she's only just round costs less" {
  house = samples.two_rooms()

  // She's 75 cm past a right angle, which is half as far as it takes to lose the whole 5 dB.
  phone = phone_at(house, point(600.01, 375.0))
  expect with_door(house, none).step_loss(through_doorway, phone) == 90 + 250
}

test "each piece in the way adds its shelter, and a thin one adds less" {
  house = House {
    ..samples.two_rooms(),
    furniture: [
      piece(:sofa, rect(150.0, 250.0, 230.0, 450.0)),
      piece(:bookcase, rect(300.0, 250.0, 325.0, 450.0)),
    ],
  }

  // The bookcase is half as deep as it takes to lose the whole 12 dB.
  phone = phone_at(house, point(400.0, 300.0))
  expect with_door(house, none).step_loss(at_radio, phone) == 360 + 1000 + 600
}
