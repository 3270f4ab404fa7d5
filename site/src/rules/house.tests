import ./samples

test "a doorway leaves a gap in the walls of both its rooms" {
  walls = samples.two_rooms().walls()
  expect not walls.any(wall => wall.has(point(600.0, 300.0)))
  expect walls.any(wall => wall.has(point(600.0, 225.0)))
  expect walls.any(wall => wall.has(point(600.0, 375.0)))
  expect walls.any(wall => wall.has(point(0.0, 300.0)))
}

test "a spot is in the room around it, and the garden is in none" {
  house = samples.two_rooms()
  expect house.room_at(point(599.0, 10.0)) == 0
  expect house.room_at(point(601.0, 10.0)) == 1
  expect house.room_at(point(601.0, -10.0)) is none
}
