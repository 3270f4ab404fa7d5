import ./geometry { point }
import ./house { doorway }

const way = doorway(0.0, 0.0, :south, door: 0.0)

fn coast(edit door: Door, edit body: Body) {
  for _ in 0..240 {
    body.slide(Vector {}, :polish)
    door.swing()
    _ = door.meet(way, edit body)
  }
}

test "a bump from either side swings the door away from her, and she goes through" {
  direction = each(1.0, -1.0)
  var door = Door { angle: 0.0 }
  var body = Body {
    position: point(-80.0 * direction, 70.0),
    velocity: point(300.0 * direction, 0.0),
  }

  coast(edit door, edit body)
  expect door.angle * direction < -0.5
  expect body.position.x * direction > 100.0
}

test "a door that nobody touches stays as it is" {
  var door = Door { angle: 0.4 }
  var body = Body { position: point(200.0, -200.0), velocity: point(0.0, 300.0) }
  coast(edit door, edit body)
  expect door == Door { angle: 0.4 }
}

test "a nudge from behind swings an open door toward shut" {
  var door = Door { angle: -1.57 }
  var body = Body { position: point(125.0, -35.0), velocity: point(0.0, 150.0) }
  coast(edit door, edit body)
  expect door.openness() < 0.6
}

test "a door against its stop holds her up" {
  var door = Door { angle: -widest_angle }
  var body = Body { position: point(80.0, 5.0), velocity: point(0.0, -200.0) }
  expect door.meet(way, edit body) > 150.0
  expect door.angle == -widest_angle and body.velocity.y > -30.0
}

test "a door never swings past its stop" (spin: i8) {
  var door = Door { angle: 0.0, spin: F64(spin) }
  for _ in 0..120 {
    door.swing()
    expect door.angle.abs() <= widest_angle
  }
}
