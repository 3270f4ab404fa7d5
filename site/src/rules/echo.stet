// What reaches the phone from each radio.
import ./door { Door, are_as_open }
import ./geometry { Vector }
import ./house { House, Radio }
import ./paths { Path, Spread, best_path_loses_no_more, loses_least }
import ./soundscape { Soundscape, phone_at, wider_doors_carry_as_well }
import ./switches { Switches }

// `corners` is the path on the floor plan, from the radio to the phone. `gain` is how loud her
// voice comes back along it, where 1 is as loud as it left.
pub data Echo { path: Path, corners: List<Vector>, gain: F64 }

// There's an item for each radio. One that's off has no echo, and one that's on is heard by the
// path that loses least, through these doors, to this spot.
pub spec fn are_heard(
  echoes: [Echo?],
  house: House,
  doors: [Door?],
  switches: Switches,
  spot: Vector,
) -> Bool {
  echoes.size == house.radios.size and every index in 0..echoes.size {
    is_heard(echoes[index], house, doors, switches, spot, index)
  }
}

spec fn is_heard(
  echo: Echo?,
  house: House,
  doors: [Door?],
  switches: Switches,
  spot: Vector,
  index: Int,
) -> Bool {
  radio = house.radios.get(index) else return false
  if doors.size != house.doorways.size { return false }
  if switches.off_at.get(index) is some(some(_)) { return echo is none }
  scape = Soundscape(house, doors, radio.position)
  loses_least(echo?.path, scape, phone_at(house, spot))
    and if echo is some(heard) { follows_path(heard, radio, scape, spot) }
}

// What the meter, the sound and the rays use is that same path: its corners are the radio, each
// stop in turn and the phone, and it's as loud as the radio less what the path loses.
spec fn follows_path(echo: Echo, radio: Radio, scape: Soundscape, spot: Vector) -> Bool {
  (route, corners) = (echo.path.route, echo.corners)
  decibels = radio.model.power - F64(echo.path.loss) / 100.0
  identical(echo.gain, (10.0).pow(decibels / 20.0))
    and corners.size == route.size + 2
    and identical(corners[0], radio.position)
    and identical(corners[route.size + 1], spot)
    and every turn in 0..route.size {
      scape.stops.get(route[turn]) is some(stop) and identical(corners[turn + 1], stop.position)
    }
}

pub fn listen(house: House, doors: [Door?], switches: Switches, spot: Vector) -> List<Echo?> {
  require doors.size == house.doorways.size
  claim are_heard(result, house, doors, switches, spot)

  var echoes = List<Echo?>()
  for index, radio in house.radios {
    invariant echoes.size == index

    if switches.is_on(index) {
      echoes.push(echo_at(house, radio, Spread(Soundscape(house, doors, radio.position)), spot))
    } else {
      echoes.push(none)
    }
  }

  echoes
}

// However many doors are opened further, each radio that was heard still is, and loses no more.
pub proof fn opening_doors_muffles_nothing(
  house: House,
  wider: [Door?],
  narrower: [Door?],
  switches: Switches,
  spot: Vector,
  radio: Int,
  before: Echo,
  after: Echo?,
) {
  require are_as_open(wider, narrower), wider.size == house.doorways.size
  require 0 <= radio < house.radios.size
  require Soundscape(house, wider, house.radios[radio].position) returns _
  require Soundscape(house, narrower, house.radios[radio].position) returns _
  require is_heard(before, house, narrower, switches, spot, radio)
  require is_heard(after, house, wider, switches, spot, radio)
  claim after is some(echo) and echo.path.loss <= before.path.loss

  source = house.radios[radio].position
  wider_doors_carry_as_well(house, wider, narrower, source)
  best_path_loses_no_more(
    Soundscape(house, wider, source),
    Soundscape(house, narrower, source),
    phone_at(house, spot),
    after?.path,
    before.path,
  )
}

// `spread` is the sound of `radio`.
pub fn echo_at(house: House, radio: Radio, spread: Spread, spot: Vector) -> Echo? {
  claim loses_least(result?.path, spread.scape, phone_at(house, spot))
  claim if result is some(echo) { follows_path(echo, radio, spread.scape, spot) }

  path = try spread.path_to(phone_at(house, spot))
  var corners: List<Vector> = [radio.position]
  for stop in path.route { corners.push(spread.scape.stops[stop].position) }
  corners.push(spot)
  gain = gain_of(radio.model.power - F64(path.loss) / 100.0)
  Echo { path, corners, gain }
}

pub fn gain_of(decibels: F64) -> F64 { (10.0).pow(decibels / 20.0) }

// Which way it arrives from, as seen from the phone. That's its last doorway, or else the radio.
pub fn Echo.bearing(self) -> Vector {
  (@corners[@corners.size - 2] - @corners[@corners.size - 1]).with_length(1.0)
}

// How far the sound has come, in centimeters.
pub fn Echo.distance(self) -> F64 {
  var total = 0.0
  for i in 1..@corners.size { total += @corners[i - 1].distance_to(@corners[i]) }
  total
}
