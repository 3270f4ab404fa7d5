import ./geometry { point, rect }
import ./samples

const west = point(-1.0, 0.0)

fn steer(edit call: Call, house: House, steering: Vector, ticks: Int) {
  for _ in 0..ticks { call.step(house, steering) }
}

test "bumping the door open lets the echo through, and the switch ends it" {
  house = samples.two_rooms()
  var call = Call(house)
  expect call.echoes[0]?.path.loss == 960 + 150 + 1200
  while call.door_bump == 0.0 { call.step(house, west) }
  muffled = call.loop_gain()
  steer(edit call, house, west, 3)
  expect call.body.position.x > 600.0 and call.loop_gain() > muffled * 1.15
  steer(edit call, house, west, 120)
  expect call.ending?.outcome == :cleared and call.loop_gain() == 0.0
}

test "sliding to and fro over a switch counts it once" {
  house = House { ..samples.ring(), start: point(1100.0, 320.0) }
  var call = Call(house)
  for _ in 0..3 {
    steer(edit call, house, point(0.0, -1.0), 50)
    steer(edit call, house, point(0.0, 1.0), 20)
  }

  expect call.switches.off_count == 1 and call.switches.is_on(0) and call.ending is none
}

test "standing by a radio gets her cut off after four seconds of howl, and then she can't play on" {
  house = House { ..samples.ring(), start: point(380.0, 300.0) }
  var call = Call(house)
  while call.ending is none { call.step(house, Vector {}) }
  expect call.ending?.outcome == :cut_off and call.feedback.howled_ticks == 240
  steer(edit call, house, point(-1.0, -1.0), 120)
  expect call.body.position == house.start and not call.feedback.is_howling()
}

test "hiding behind a shut door lasts until the news, while the echo creeps up" {
  house = samples.two_rooms()
  var call = Call(house)
  at_first = call.loop_gain()
  steer(edit call, house, Vector {}, 75 * 60)
  expect (call.loop_gain() / at_first).is_near(2.0, 0.01)
  steer(edit call, house, Vector {}, 16 * 60)
  expect call.ending == Ending { outcome: :out_of_time, tick: 5400 } and call.ticks_taken() == 5400
}

test "a rug holds her back" {
  house = House { ..samples.two_rooms(), rugs: [rect(620.0, 200.0, 1000.0, 400.0)] }
  var call = Call(house)
  steer(edit call, house, west, 50)
  expect call.body.velocity.length().is_near(250.0, 5.0)
}

test "two radios that are as loud as each other come back 3 dB louder than one" {
  house = samples.two_rooms()
  doubled = House { ..house, radios: house.radios + house.radios }
  expect (Call(doubled).loop_gain() / Call(house).loop_gain()).is_near(1.4142, 1e-4)
}

test "she reaches a switch from 60 cm in any direction, and no further" {
  offset = each(point(60.0, 0.0), point(0.0, -60.0), point(36.0, 48.0))
  (stretch, off_count) = each((1.0, 1), (1.001, 0))
  house = House { ..samples.two_rooms(), start: point(200.0, 300.0) + offset * stretch }
  var call = Call(house)
  call.step(house, Vector {})
  expect call.switches.off_count == off_count
}

test "a host with no patience hangs up at the first tick of howl, and not before" {
  house = House { ..samples.ring(), start: point(380.0, 300.0) }
  var call = Call(house, patience: 0)
  while call.ending is none { call.step(house, Vector {}) }
  expect call.ending?.outcome == :cut_off and call.feedback.howled_ticks == 1
}

test "a win without a howl gives the host a second back, up to four" {
  (before, after) = each((0, 60), (150, 210), (181, 240), (240, 240))
  house = samples.two_rooms()
  var call = Call(house, patience: before)
  steer(edit call, house, west, 300)
  expect call.ending?.outcome == :cleared and call.patience == after
}

test "starting her 6 dB up doubles the echo" {
  house = samples.two_rooms()
  expect (Call(house, lift: 6).loop_gain() / Call(house).loop_gain()).is_near(2.0, 0.01)
}
