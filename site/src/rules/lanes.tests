import random
import ../callers/lineup { callers }
import ../overnight/bill { callers_for }
import ./call { Call }
import ./geometry { rect }
import ./house { piece, radio }
import ./samples
import ./show_number { ShowNumber }

fn with_bookcase(area: Rect) -> House {
  House { ..samples.two_rooms(), furniture: [piece(:bookcase, area)] }
}

// It errs on the safe side. A door swings right up to Odile's bathroom switch, and another narrows
// Hattie's corridor to 87 cm.
test "it finds lanes through the three roomier houses of the five lines" {
  passed = callers.filter(caller => can_reach_switches(caller.house))
  expect passed.map(caller => caller.name) == ["Doris", "Marge", "Winnie"]
}

test "a shut door is no barrier, but a wall is" {
  expect can_reach_switches(samples.two_rooms())
  expect not can_reach_switches(House { ..samples.two_rooms(), doorways: [] })
}

test "she can go round a bookcase only if the gap is wider than she is" {
  expect can_reach_switches(with_bookcase(rect(280.0, 8.0, 320.0, 480.0)))
  expect not can_reach_switches(with_bookcase(rect(280.0, 8.0, 320.0, 533.0)))
}

test "there's no lane if the switch or her start is under the furniture" {
  x = each(200.0, 900.0)
  expect not can_reach_switches(with_bookcase(rect(x - 20.0, 280.0, x + 20.0, 320.0)))
}

test "a gap doesn't count if a door could close it by swinging wide open" {
  // From the doorway, the only way is north, past the hinge.
  furniture = [
    piece(:bookcase, rect(400.0, 150.0, 440.0, 420.0)),
    piece(:bookcase, rect(400.0, 380.0, 592.0, 420.0)),
  ]
  var house = House { ..samples.two_rooms(), furniture }
  expect not can_reach_switches(house)
  house.doorways[0].door = none
  expect can_reach_switches(house)
}

// Whether she gets there, by the real rules of sliding. The radio is out in the garden, so the call
// can't howl.
fn slides_to(switch: Vector, house: House) -> Bool {
  lane = cells_to(cell_at(switch), explore(cell_at(house.start), barriers_in(house)))
  quiet = House {
    ..house,
    furniture: house.obstacles().map(area => piece(:plant, area)),
    radios: [radio("Garden", :transistor, Vector {}, switch)],
  }

  var call = Call(quiet), next = 0
  while call.ending is none {
    (position, velocity) = (call.body.position, call.body.velocity)
    while next < lane.size - 1 and lane[next].distance_to(position) < 30.0 { next += 1 }
    call.step(quiet, (lane[next] - position).with_length(150.0) - velocity)
  }

  call.ending?.outcome == :cleared
}

test "she can really slide along the lanes of a show, however the doors have been left" (
  number: ShowNumber,
  call_index: u8,
) {
  set_time_limit(120s)
  var house = copy callers_for(number)[Int(call_index) % 5].house, rng = random.new(number)
  expect house.radios.all(set => slides_to(set.switch, house))
  for edit way in house.doorways {
    if way.door is not none { way.door = F64(rng.below(7) * 35 - 105) }
  }

  expect house.radios.all(set => slides_to(set.switch, house))
}
