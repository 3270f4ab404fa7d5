// How both robots find their way: callers/robot.tests on the lines, and overnight/player.tests in a
// show. They're a check on rules/lanes.stet, so this shares nothing with the search there.
import ./rules/door { doorstops }
import ./rules/geometry { Vector, point }
import ./rules/house { House }

pub const cruising_speed = 300.0
const spacing = 20.0
const columns = 76
const cells = columns * 48
const out_of_reach = 1_000_000

// Each neighbor of a cell, and how many centimeters away it is.
const moves = [
  (1, 20),
  (-1, 20),
  (columns, 20),
  (-columns, 20),
  (columns + 1, 28),
  (columns - 1, 28),
  (1 - columns, 28),
  (-1 - columns, 28),
]

fn cell_at(spot: Vector) -> Int {
  ((spot.y / spacing).round() * F64(columns) + (spot.x / spacing).round()).to_int_clamped()
}

fn center_of(cell: Int) -> Vector { point(F64(cell % columns), F64(cell / columns)) * spacing }

// How much a robot minds crossing each cell, or none if she doesn't fit. It keeps off the
// doorstops.
fn tolls_in(house: House) -> List<Int?> {
  obstacles = house.obstacles().map(it => it.grown(38.0))
  stops = house.doorways.flat_map(doorstops)
  List.filled_by(cells, cell => {
    spot = center_of(cell)
    if obstacles.any(it => it.has(spot)) { return none }
    if stops.any(it => it.grown(15.0).has(spot)) { return some(100) }
    some(if stops.any(it => it.grown(45.0).has(spot)) { 5 } else { 1 })
  })
}

fn distances_to(goal: Vector, tolls: [Int?]) -> List<Int> {
  var distances = List.filled(cells, out_of_reach), queue = Deque<Int>()
  distances[cell_at(goal)] = 0
  queue.push_back(cell_at(goal))
  while queue.pop_front() is some(cell) {
    for (offset, length) in moves {
      distance = distances[cell] + length * (tolls[cell + offset] else continue)
      if distance >= distances[cell + offset] { continue }
      distances[cell + offset] = distance
      queue.push_back(cell + offset)
    }
  }

  distances
}

fn downhill(cell: Int, distances: [Int]) -> Int {
  var best = cell
  for (offset, _) in moves {
    if distances[cell + offset] < distances[best] { best = cell + offset }
  }

  best
}

// The way to one switch, from anywhere in the house.
pub type Way { distances: List<Int> }

// One for each radio, in order.
pub fn ways_in(house: House) -> List<Way> {
  tolls = tolls_in(house)
  house.radios.map(set => Way { distances: distances_to(set.switch, tolls) })
}

pub fn Way.length_from(self, spot: Vector) -> Int {
  @distances[downhill(cell_at(spot), @distances)]
}

// The velocity that heads for the cell which is this many steps further along.
pub fn Way.velocity_at(self, spot: Vector, steps_ahead: Int) -> Vector {
  var ahead = cell_at(spot)
  for _ in 0..steps_ahead { ahead = downhill(ahead, @distances) }
  (center_of(ahead) - spot).with_length(cruising_speed)
}
