// Divides the plot into rooms, and joins them by doorways.
import random { Rng }
import ../rules/geometry { Rect, Vector, point, rect }
import ../rules/house { Doorway, Side, doorway, doorway_width }
import ./dice { length_between, one_in, pick }

const outline = rect(60.0, 60.0, 1440.0, 900.0)
const narrowest_room = 360.0

// From a doorway's middle to the end of its wall, which leaves a door room to swing.
const doorway_margin = 140.0

// Doors stand ajar, so a player who rushes is never out of earshot for long.
const door_angles = [-50.0, 50.0, -70.0, 70.0]

// The largest room comes first. This is none if the cuts left no room large enough to cut again.
pub fn draw_rooms(edit rng: Rng, count: Int) -> List<Rect>? {
  // The plot has space for six rooms at most. With fewer, one corner may be left as a yard.
  has_yard = count < 6 and one_in(edit rng, 3)
  var areas: List<Rect> = [outline]
  for _ in 1..(if has_yard { count + 1 } else { count }) {
    (one, other) = try cut(edit rng, areas.remove(0))
    areas += [one, other]
    areas.sort_by(area => -(area.width() * area.height()).to_int_clamped())
  }

  if has_yard { areas.remove(try areas.find_last_where(is_in_corner)) }
  areas
}

fn cut(edit rng: Rng, area: Rect) -> (Rect, Rect)? {
  if area.width() > area.height() * pick(edit rng, [0.8, 1.2, 1.7]) {
    x = try length_between(edit rng, area.left + narrowest_room, area.right - narrowest_room)
    (Rect { ..area, right: x }, Rect { ..area, left: x })
  } else {
    y = try length_between(edit rng, area.top + narrowest_room, area.bottom - narrowest_room)
    (Rect { ..area, bottom: y }, Rect { ..area, top: y })
  }
}

fn is_in_corner(area: Rect) -> Bool {
  (area.left == outline.left or area.right == outline.right)
    and (area.top == outline.top or area.bottom == outline.bottom)
}

// Two rooms get a doorway if there's no other way between them yet, and sometimes even if there is.
pub fn draw_doorways(edit rng: Rng, areas: [Rect]) -> List<Doorway> {
  var pairs = List<(Int, Int)>()
  for one in 0..areas.size {
    for other in 0..one { pairs.push((one, other)) }
  }

  rng.shuffle(edit pairs)

  // Rooms that are joined so far have the same group.
  var groups = List.filled_by(areas.size, room => room), doorways = List<Doorway>()
  for (one, other) in pairs {
    (kept, merged) = (groups[one], groups[other])
    if kept == merged and not one_in(edit rng, 3) { continue }
    (middle, toward) = gap_between(edit rng, areas[one], areas[other]) else continue
    hinge = middle - point(toward.x, toward.y) * (doorway_width / 2.0)
    is_arch = not doorways.is_empty() and one_in(edit rng, 5)
    door = if is_arch { none } else { some(pick(edit rng, door_angles)) }
    doorways.push(doorway(hinge.x, hinge.y, toward, door: door))
    groups = groups.map(group => if group == merged { kept } else { group })
  }

  doorways
}

// A doorway's middle and the way that it runs, or none if the rooms share too little wall.
fn gap_between(edit rng: Rng, a: Rect, b: Rect) -> (Vector, Side)? {
  wall =
    rect(max(a.left, b.left), max(a.top, b.top), min(a.right, b.right), min(a.bottom, b.bottom))
  if wall.width() == 0.0 {
    y = try length_between(edit rng, wall.top + doorway_margin, wall.bottom - doorway_margin)
    return (point(wall.left, y), pick(edit rng, [Side.north, Side.south]))
  }

  if wall.height() != 0.0 { return none }
  x = try length_between(edit rng, wall.left + doorway_margin, wall.right - doorway_margin)
  (point(x, wall.top), pick(edit rng, [Side.east, Side.west]))
}
