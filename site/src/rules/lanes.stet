// Whether she can get to every switch. A search on a grid proposes a lane to each, and a proved
// check decides.
import ./door { doorstops }
import ./geometry { Rect, Vector, point }
import ./house { House, plot_height, plot_width }
import ./socks { body_radius }

const spacing = 20.0
const columns = line_at(plot_width) + 1
const rows = line_at(plot_height) + 1

// The search leaves her this much room on each side, so that no lane is a tight squeeze.
const elbow_room = 10.0

pub spec fn are_switches_in_reach(house: House) -> Bool {
  every radio in house.radios {
    any lane: List<Vector> { is_lane(lane, house.start, radio.switch, barriers_in(house)) }
  }
}

// It goes straight from each corner to the next, and nowhere comes within 30 cm of a barrier.
// That's her radius, written again so that a change to it breaks the proof.
spec fn is_lane(corners: [Vector], from: Vector, to: Vector, barriers: [Rect]) -> Bool {
  corners.first() == from and corners.last() == to and every index in 1..corners.size {
    every barrier in barriers {
      every spot: Vector {
        not (Rect.spanning(corners[index - 1], corners[index]).has(spot)
          and barrier.grown(30.0).has(spot))
      }
    }
  }
}

// All that won't give way when she pushes it. A door does, except where it's against a stop.
fn barriers_in(house: House) -> List<Rect> {
  house.obstacles() + house.doorways.flat_map(doorstops)
}

pub fn can_reach_switches(house: House) -> Bool {
  claim if result { are_switches_in_reach(house) }

  barriers = barriers_in(house)
  ways_back = explore(cell_at(house.start), barriers)
  for radio in house.radios {
    lane = [house.start] + cells_to(cell_at(radio.switch), ways_back) + [radio.switch]
    if not is_open(lane, house.start, radio.switch, barriers) { return false }
  }

  true
}

fn is_open(corners: [Vector], from: Vector, to: Vector, barriers: [Rect]) -> Bool {
  claim if result { is_lane(corners, from, to, barriers) }

  for index in 1..corners.size {
    leg = Rect.spanning(corners[index - 1], corners[index])
    if not barriers.all(barrier => barrier.grown(body_radius).is_apart_from(leg)) { return false }
  }

  corners.first() == from and corners.last() == to
}

// For each cell that she can get to, the one that she comes to it from. The first has itself.
fn explore(first: Int, barriers: [Rect]) -> List<Int?> {
  is_blocked = blocked_cells(barriers)
  var ways_back: List<Int?> = List.filled(columns * rows, none), queue = Deque<Int>()
  ways_back[first] = first
  queue.push_back(first)
  while queue.pop_front() is some(cell) {
    for next in [cell - 1, cell + 1, cell - columns, cell + columns] {
      if is_blocked.get(next) == false and ways_back[next] is none {
        ways_back[next] = cell
        queue.push_back(next)
      }
    }
  }

  ways_back
}

fn blocked_cells(barriers: [Rect]) -> List<Bool> {
  var is_blocked = List.filled(columns * rows, false)
  for barrier in barriers {
    area = barrier.grown(body_radius + elbow_room)
    for row in max(line_at(area.top), 0)..min(line_at(area.bottom) + 1, rows) {
      for column in max(line_at(area.left), 0)..min(line_at(area.right) + 1, columns) {
        cell = row * columns + column
        if area.has(center_of(cell)) { is_blocked[cell] = true }
      }
    }
  }

  is_blocked
}

fn cells_to(last: Int, ways_back: [Int?]) -> List<Vector> {
  var centers: List<Vector> = [center_of(last)], cell = last
  while ways_back[cell] is some(before) and before != cell {
    centers.push(center_of(before))
    cell = before
  }

  centers.reversed()
}

fn line_at(length: F64) -> Int { (length / spacing).round().to_int_clamped() }
fn cell_at(spot: Vector) -> Int { line_at(spot.y) * columns + line_at(spot.x) }
fn center_of(cell: Int) -> Vector { point(F64(cell % columns), F64(cell / columns)) * spacing }
