// A player who heads for each switch in turn, by the shortest way round the furniture.
import ../rules/call { Call }
import ../rules/geometry { Vector, point }
import ../rules/house { House }
import ../rules/socks { body_radius }

const spacing = 20.0
const cruising_speed = 300.0

data Cell { column: Int, row: Int }

fn cell_at(spot: Vector) -> Cell {
  Cell {
    column: (spot.x / spacing).round().to_int_clamped(),
    row: (spot.y / spacing).round().to_int_clamped(),
  }
}

fn Cell.center(self) -> Vector { point(F64(@column), F64(@row)) * spacing }

fn Cell.around(self) -> List<Cell> {
  offsets = [(1, 0), (-1, 0), (0, 1), (0, -1), (1, 1), (1, -1), (-1, 1), (-1, -1)]
  offsets.map(((across, down)) => Cell { column: @column + across, row: @row + down })
}

// How many steps each cell that she fits in is from the goal.
fn steps_to(goal: Vector, house: House) -> Map<Cell, Int> {
  obstacles = house.obstacles()
  var steps = Map<Cell, Int>(), queue = Deque<(Cell, Int)>()
  queue.push_back((cell_at(goal), 0))
  while queue.pop_front() is some((cell, count)) {
    if steps.has(cell) { continue }
    if obstacles.any(it => it.distance_to(cell.center()) < body_radius + 10.0) { continue }
    steps[cell] = count
    for next in cell.around()[..4] { queue.push_back((next, count + 1)) }
  }

  steps
}

fn steering_for(call: Call, steps: Map<Cell, Int>) -> Vector {
  // It stops wherever there's shelter, until the echo has died down.
  if call.feedback.swell() > 0.55 and call.loop_gain() < 0.8 { return call.body.velocity * -1.0 }
  var ahead = cell_at(call.body.position)
  for _ in 0..5 {
    ahead = ahead.around().min_by(cell => steps.get(cell) else 9999) else ahead
  }

  (ahead.center() - call.body.position).with_length(cruising_speed) - call.body.velocity
}

// The call at every tick, up to its ending.
pub fn play(house: House) -> List<Call> {
  var call = Call(house)
  var moments: List<Call> = [call]
  for index, radio in house.radios {
    steps = steps_to(radio.switch, house)
    while call.ending is none and call.switches.is_on(index) {
      call.step(house, steering_for(call, steps))
      moments.push(call)
    }
  }

  moments
}
