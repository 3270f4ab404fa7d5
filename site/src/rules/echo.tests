import ./geometry { point }
import ./samples

test "an echo comes through the doorway, and loses what's on the way" {
  house = samples.two_rooms()
  echo = listen(house, [none], Switches(1), house.start)[0] else panic("the radio is on")
  expect echo.corners == [point(100.0, 300.0), point(600.0, 300.0), point(900.0, 300.0)]
  expect echo.distance() == 800.0

  // Eight meters lose 9.6 dB, the arch loses 1.5, and a transistor set adds 3.
  expect echo.gain.is_near(0.3936, 1e-4)
}

test "a bigger radio comes back louder, and one that's off doesn't come back" {
  house = samples.ring()
  var switches = Switches(2)
  switches.turn_off(1, 0)
  echoes = listen(house, [none, none, none, none], switches, point(400.0, 300.0))

  // A cathedral set adds 4.5 dB, and a meter loses 1.2.
  expect echoes[0] is some(echo) and echo.gain.is_near(1.4622, 1e-4)
  expect echoes[1] is none
}
