// What one radio's sound loses on each step of its way through the house. It goes in straight lines
// from the radio, through the middles of doorways, to the phone.
import ./door { Door, are_as_open, is_as_open }
import ./geometry { Vector, degrees_between }
import ./house { Doorway, Furniture, House }

// In hundredths of a decibel. Whole numbers add up exactly, in any order.
pub type Loss = Int where 0 <= it <= 100_000

// These are in decibels.
const loss_per_meter = 1.2
const doorway_loss = 1.5
const shut_door_loss = 12.0
const right_angle_loss = 5.0

// Furniture that's only grazed muffles less, and so does a corner that she's only just round.
const full_shelter_depth = 50.0
const full_corner_distance = 150.0

pub type Place = radio | doorway(Int) | phone

// Sound comes to a stop from one room, and leaves it into another. So a doorway is two stops.
pub data Stop { place: Place, position: Vector, from: Int?, into: Int?, loss: F64 = 0.0 }

// The first stop is the radio.
pub data Soundscape { stops: List<Stop>, furniture: List<Furniture> }

pub fn Soundscape.new(house: House, doors: [Door?], source: Vector) -> Soundscape {
  require doors.size == house.doorways.size
  claim never panics
  claim result.stops.size == 1 + 2 * house.doorways.size
  claim identical(result.stops[0], Stop {
    place: :radio,
    position: source,
    from: none,
    into: house.room_at(source),
  })

  claim every index in 0..house.doorways.size {
    doors.get(index) is some(door)
      and are_doorway(result.stops[2 * index + 1], result.stops[2 * index + 2], house, index, door)
  }

  claim identical(result.furniture, house.furniture)

  var stops: List<Stop> = [
    Stop { place: :radio, position: source, from: none, into: house.room_at(source) },
  ]
  for index, way in house.doorways {
    (near, far) = rooms_beside(way, house)
    stop = Stop {
      place: :doorway(index),
      position: way.middle(),
      from: near,
      into: far,
      loss: loss_through(doors[index]),
    }

    stops.push(stop)
    stops.push(Stop { ..stop, from: far, into: near })
  }

  Soundscape { stops, furniture: house.furniture }
}

// The two stops lead opposite ways through the middle of this doorway, and each loses what this
// door makes it lose.
spec fn are_doorway(there: Stop, back: Stop, house: House, index: Int, door: Door?) -> Bool {
  way = house.doorways.get(index) else return false
  there.place == :doorway(index)
    and identical(there.position, way.middle())
    and (there.from, there.into) == rooms_beside(way, house)
    and identical(there.loss, loss_through(door))
    and identical(back, Stop { ..there, from: there.into, into: there.from })
}

fn rooms_beside(way: Doorway, house: House) -> (Int?, Int?) {
  across = (way.latch - way.hinge).sideways().with_length(1.0)
  (house.room_at(way.middle() - across), house.room_at(way.middle() + across))
}

fn loss_through(door: Door?) -> F64 {
  doorway_loss + shut_door_loss * (1.0 - (door?.openness() else 1.0))
}

// A shut door costs 13.5 dB, and one that has swung past a right angle costs no more than an arch.
claim loss_through(Door { angle: 0.0 }) == 13.5
claim loss_through(Door { angle: 1.58 }) == 1.5 and loss_through(none) == 1.5

pub fn phone_at(house: House, position: Vector) -> Stop {
  Stop { place: :phone, position, from: house.room_at(position), into: none }
}

// The last straight line of a route, between two stops. At the radio, both are 0.
pub data Leg { start: Int, end: Int }

// What sound that has come along `leg` loses by going on to `next`, or none if it can't get there
// in one step.
pub fn Soundscape.step_loss(self, leg: Leg, next: Stop) -> Loss? {
  // It can get to any other place in the room that it's in, and never through a wall.
  claim if 0 <= leg.start < @stops.size and @stops.get(leg.end) is some(last) {
    (result is not none)
      == (last.into is some(room) and next.from == room and next.place != last.place)
  }

  here = try @stops.get(leg.end)
  if next.from is none or here.into != next.from or here.place == next.place { return none }
  before = try @stops.get(leg.start)
  rounded(loss_across(@furniture, before.position, here.position, next.position) + next.loss)
}

fn rounded(decibels: F64) -> Loss { (decibels * 100.0).round().to_int_clamped(0, 100_000) }

// The decibels that sound loses in crossing a room, from `here` to `next`.
fn loss_across(furniture: [Furniture], before: Vector, here: Vector, next: Vector) -> F64 {
  step = next - here
  step.length() / 100.0 * loss_per_meter
    + corner_loss(here - before, step)
    + shelter(furniture, here, next)
}

fn corner_loss(heading: Vector, step: Vector) -> F64 {
  depth = min(step.length() / full_corner_distance, 1.0)
  right_angle_loss * degrees_between(heading, step) / 90.0 * depth
}

fn shelter(furniture: [Furniture], from: Vector, to: Vector) -> F64 {
  var decibels = 0.0
  for item in furniture {
    decibels += item.kind.muffling
      * min(item.area.length_crossed(from, to) / full_shelter_depth, 1.0)
  }

  decibels
}

// They're the same stop, except that the first may lose less.
pub spec fn is_as_clear(stop: Stop, other: Stop) -> Bool {
  identical(stop, Stop { ..other, loss: stop.loss }) and 0.0 <= stop.loss <= other.loss <= 13.5
}

pub spec fn carries_as_well(scape: Soundscape, other: Soundscape) -> Bool {
  identical(scape.furniture, other.furniture)
    and scape.stops.size == other.stops.size
    and every index in 0..scape.stops.size { is_as_clear(scape.stops[index], other.stops[index]) }
}

proof fn wider_door_loses_no_more(wider: Door?, narrower: Door?) {
  require is_as_open(wider, narrower)
  claim 1.5 <= loss_through(wider) <= loss_through(narrower) <= 13.5
}

pub proof fn wider_doors_carry_as_well(
  house: House,
  wider: [Door?],
  narrower: [Door?],
  source: Vector,
) {
  require are_as_open(wider, narrower), wider.size == house.doorways.size
  claim carries_as_well(Soundscape(house, wider, source), Soundscape(house, narrower, source))

  (scape, other) = (Soundscape(house, wider, source), Soundscape(house, narrower, source))
  prove every stop in 1..scape.stops.size { is_as_clear(scape.stops[stop], other.stops[stop]) } by {
    wider_door_loses_no_more(wider[(stop - 1) / 2], narrower[(stop - 1) / 2])
  }
}

pub proof fn step_loses_no_more(
  scape: Soundscape,
  other: Soundscape,
  leg: Leg,
  next: Stop,
  other_next: Stop,
) {
  require carries_as_well(scape, other), is_as_clear(next, other_next)
  claim if other.step_loss(leg, other_next) is some(more) {
    scape.step_loss(leg, next) is some(less) and less <= more
  }

  if scape.stops.get(leg.start) is some(before) and scape.stops.get(leg.end) is some(here) {
    across = loss_across(scape.furniture, before.position, here.position, next.position)
    rounding_keeps_order(across, next.loss, other_next.loss)
  }
}

proof fn rounding_keeps_order(decibels: F64, less: F64, more: F64) {
  require 0.0 <= less <= more <= 13.5
  claim rounded(decibels + less) <= rounded(decibels + more)

  if not decibels.is_nan() {
    nearest_keeps_order((decibels + less) * 100.0, (decibels + more) * 100.0)
  }
}

proof fn nearest_keeps_order(low: F64, high: F64) {
  require low <= high
  claim low.round().to_int_clamped(0, 100_000) <= high.round().to_int_clamped(0, 100_000)

  prove if low <= 0.0 { low.round() <= 0.0 }
  prove if 0.0 < low < high < 100_000.0 { low.round() <= high.round() }
}
