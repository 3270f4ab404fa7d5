// What one radio's sound loses on each step of its way through the house. It goes in straight lines
// from the radio, through the middles of doorways, to the phone.
import ./door { Door }
import ./geometry { Vector, degrees_between }
import ./house { Doorway, Furniture, House }

// In hundredths of a decibel. Whole numbers add up exactly, in any order.
pub type Loss = Int where 0 <= it <= 100_000

// These are in decibels.
const loss_per_meter = 1.2
const doorway_loss = 1.5
const shut_door_loss = 12.0
const right_angle_loss = 5.0

// Furniture that's only grazed muffles less, and so does a corner that she's only just round.
const full_shelter_depth = 50.0
const full_corner_distance = 150.0

pub type Place = radio | doorway(Int) | phone

// Sound comes to a stop from one room, and leaves it into another. So a doorway is two stops.
pub data Stop { place: Place, position: Vector, from: Int?, into: Int?, loss: F64 = 0.0 }

// The first stop is the radio.
pub data Soundscape { stops: List<Stop>, furniture: List<Furniture> }

// `doors` has an item for each of the house's doorways.
pub fn Soundscape.new(house: House, doors: [Door?], source: Vector) -> Soundscape {
  claim result.stops.size == 1 + 2 * house.doorways.size
  claim identical(result.stops[0], Stop {
    place: :radio,
    position: source,
    from: none,
    into: house.room_at(source),
  })

  claim every index in 0..house.doorways.size {
    doors.get(index) is some(door)
      and are_doorway(result.stops[2 * index + 1], result.stops[2 * index + 2], house, index, door)
  }

  claim identical(result.furniture, house.furniture)

  var stops: List<Stop> = [
    Stop { place: :radio, position: source, from: none, into: house.room_at(source) },
  ]
  for index, way in house.doorways {
    (near, far) = rooms_beside(way, house)
    stop = Stop {
      place: :doorway(index),
      position: way.middle(),
      from: near,
      into: far,
      loss: loss_through(doors[index]),
    }

    stops.push(stop)
    stops.push(Stop { ..stop, from: far, into: near })
  }

  Soundscape { stops, furniture: house.furniture }
}

// The two stops lead opposite ways through the middle of this doorway, and each loses what this
// door makes it lose.
spec fn are_doorway(there: Stop, back: Stop, house: House, index: Int, door: Door?) -> Bool {
  way = house.doorways.get(index) else return false
  there.place == :doorway(index)
    and identical(there.position, way.middle())
    and (there.from, there.into) == rooms_beside(way, house)
    and identical(there.loss, loss_through(door))
    and identical(back, Stop { ..there, from: there.into, into: there.from })
}

fn rooms_beside(way: Doorway, house: House) -> (Int?, Int?) {
  across = (way.latch - way.hinge).sideways().with_length(1.0)
  (house.room_at(way.middle() - across), house.room_at(way.middle() + across))
}

fn loss_through(door: Door?) -> F64 {
  doorway_loss + shut_door_loss * (1.0 - (door?.openness() else 1.0))
}

claim loss_through(none) == 1.5 and loss_through(Door { angle: 0.0 }) == 13.5

pub fn phone_at(house: House, position: Vector) -> Stop {
  Stop { place: :phone, position, from: house.room_at(position), into: none }
}

// The last straight line of a route, between two stops. At the radio, both are 0.
pub data Leg { start: Int, end: Int }

// What sound that has come along `leg` loses by going on to `next`, or none if it can't get there
// in one step.
pub fn Soundscape.step_loss(self, leg: Leg, next: Stop) -> Loss? {
  // It can get to any other place in the room that it's in, and never through a wall.
  claim if 0 <= leg.start < @stops.size and @stops.get(leg.end) is some(last) {
    (result is not none)
      == (last.into is some(room) and next.from == room and next.place != last.place)
  }

  here = try @stops.get(leg.end)
  if next.from is none or here.into != next.from or here.place == next.place { return none }
  before = try @stops.get(leg.start)
  step = next.position - here.position
  decibels = step.length() / 100.0 * loss_per_meter
    + corner_loss(here.position - before.position, step)
    + shelter(@furniture, here.position, next.position)
    + next.loss
  (decibels * 100.0).round().to_int_clamped(0, 100_000)
}

fn corner_loss(heading: Vector, step: Vector) -> F64 {
  depth = min(step.length() / full_corner_distance, 1.0)
  right_angle_loss * degrees_between(heading, step) / 90.0 * depth
}

fn shelter(furniture: [Furniture], from: Vector, to: Vector) -> F64 {
  var decibels = 0.0
  for item in furniture {
    decibels += item.kind.muffling
      * min(item.area.length_crossed(from, to) / full_shelter_depth, 1.0)
  }

  decibels
}
