import ./door { Door }
import ./geometry { point, rect }
import ./house { House, piece }
import ./samples
import ./soundscape { Place, phone_at }

const source = point(300.0, 300.0)

fn doors_at(degrees: [F64]) -> List<Door?> {
  degrees.map(it => some(Door { angle: it.to_radians() }))
}

fn way_to_far_room(degrees: [F64]) -> List<Place> {
  house = samples.ring()
  spread = Spread(Soundscape(house, doors_at(degrees), source))
  path = spread.path_to(phone_at(house, point(900.0, 900.0))) else panic("the rooms are joined")
  path.route.map(stop => spread.scape.stops[stop].place)
}

test "shutting a door sends the sound the other way round" {
  expect way_to_far_room([0.0, 90.0, 90.0, 90.0]) == [:doorway(3), :doorway(2)]
  expect way_to_far_room([90.0, 90.0, 0.0, 90.0]) == [:doorway(0), :doorway(1)]
}

test "a room with no doorway hears nothing" {
  house = House { ..samples.two_rooms(), doorways: [] }
  expect Spread(Soundscape(house, [], source)).path_to(phone_at(house, house.start)) is none
}

// The slow way: try every route of up to `depth` more doorways.
fn least_by_trying_all(scape: Soundscape, leg: Leg, phone: Stop, depth: Int) -> Int? {
  var losses = List<Int>()
  if scape.step_loss(leg, phone) is some(step) { losses.push(step) }
  if depth == 0 { return losses.min() }
  for next, stop in scape.stops {
    step = scape.step_loss(leg, stop) else continue
    rest =
      least_by_trying_all(scape, Leg { start: leg.end, end: next }, phone, depth - 1) else continue
    losses.push(step + rest)
  }

  losses.min()
}

test "the search agrees with trying every route" (a: i8, b: i8, c: i8, d: i8, x: u8, y: u8) {
  house = House {
    ..samples.ring(),
    furniture: [piece(:bookcase, rect(400.0, 250.0, 450.0, 500.0))],
  }

  scape = Soundscape(house, doors_at([F64(a), F64(b), F64(c), F64(d)]), source)
  phone = phone_at(house, point(F64(x), F64(y)) * 4.7)
  expect Spread(scape).path_to(phone)?.loss == least_by_trying_all(scape, at_radio, phone, 9)
}
