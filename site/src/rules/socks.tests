import ./geometry { point, rect }

fn stopping_distance(footing: Footing) -> F64 {
  var body = Body { position: Vector {}, velocity: point(280.0, 0.0) }
  for _ in 0..1200 { body.slide(Vector {}, footing) }
  body.position.x
}

test "she coasts for four meters on polish, and a rug stops her in half a meter" {
  expect stopping_distance(:polish).is_near(400.0, 10.0)
  expect stopping_distance(:rug).is_near(45.0, 5.0)
}

test "a diagonal is no quicker than a straight line" {
  var straight = Body { position: Vector {} }, diagonal = Body { position: Vector {} }
  straight.slide(point(1.0, 0.0), :polish)
  diagonal.slide(point(1.0, 1.0), :polish)
  expect diagonal.velocity.length().is_near(straight.velocity.length(), 1e-9)
}

test "she bounces off a wall, and keeps her speed along it" {
  var body = Body { position: point(75.0, 0.0), velocity: point(200.0, 50.0) }
  expect body.bounce_off([rect(100.0, -500.0, 116.0, 500.0)]) == 200.0
  expect body == Body { position: point(70.0, 0.0), velocity: point(-80.0, 50.0) }
}
