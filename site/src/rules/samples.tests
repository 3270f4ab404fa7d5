// Small houses whose answers can be worked out by hand.
import ./geometry { point, rect }
import ./house { House, Room, doorway, radio }

fn room(left: F64, top: F64) -> Room {
  Room { area: rect(left, top, left + 600.0, top + 600.0), flooring: :oak }
}

// Two rooms side by side, with a shut door whose middle is at (600, 300).
pub fn two_rooms() -> House {
  House {
    start: point(900.0, 300.0),
    rooms: [room(0.0, 0.0), room(600.0, 0.0)],
    doorways: [doorway(600.0, 230.0, :south, door: 0.0)],
    radios: [radio("West", :transistor, point(100.0, 300.0), point(200.0, 300.0))],
  }
}

// Four rooms in a square, so there are two ways round. The doors are north, east, south and west of
// its center, in that order.
pub fn ring() -> House {
  House {
    start: point(900.0, 900.0),
    rooms: [room(0.0, 0.0), room(600.0, 0.0), room(600.0, 600.0), room(0.0, 600.0)],
    doorways: [
      doorway(600.0, 230.0, :south, door: 90.0),
      doorway(830.0, 600.0, :east, door: 90.0),
      doorway(600.0, 830.0, :south, door: 90.0),
      doorway(230.0, 600.0, :east, door: 90.0),
    ],
    radios: [
      radio("Northwest", :cathedral, point(300.0, 300.0), point(300.0, 200.0)),
      radio("Northeast", :transistor, point(1100.0, 100.0), point(1100.0, 200.0)),
    ],
  }
}
