const box = rect(10.0, 10.0, 40.0, 50.0)

test "a line is measured only where it's inside the box" {
  expect box.length_crossed(point(0.0, 20.0), point(100.0, 20.0)).is_near(30.0, 1e-9)
  expect box.length_crossed(point(20.0, 100.0), point(20.0, 30.0)).is_near(20.0, 1e-9)
  expect box.length_crossed(point(-20.0, -30.0), point(70.0, 90.0)).is_near(50.0, 1e-9)
  expect box.length_crossed(point(0.0, 15.0), point(15.0, 0.0)) == 0.0
  expect box.length_crossed(point(0.0, 60.0), point(100.0, 60.0)) == 0.0
  expect box.length_crossed(point(20.0, 20.0), point(20.0, 20.0)) == 0.0
}

test "a turn is the same to either side, and standing still isn't one" {
  east = point(3.0, 0.0)
  expect degrees_between(east, east) == 0.0
  expect degrees_between(east, point(0.0, each(2.0, -2.0))).is_near(90.0, 1e-9)
  expect degrees_between(east, point(-1.0, 0.0)).is_near(180.0, 1e-9)
  expect degrees_between(Vector {}, point(-1.0, -1.0)) == 0.0
}

expect box.distance_to(point(43.0, 54.0)) == 5.0
expect box.distance_to(point(20.0, 20.0)) == 0.0
