// The parts of a house that never move. Every room is a rectangle, so no wall comes between two
// points of the same room.
import ./geometry { Rect, Vector, point, rect }

// Every house is drawn on a plot of this size.
pub const plot_width = 1500.0
pub const plot_height = 950.0

const wall_thickness = 16.0
pub const doorway_width = 140.0

pub type Flooring = oak | parquet | checks | tiles

pub data Room { area: Rect, flooring: Flooring }

// A doorway runs from its hinge to its latch. `door` is how many degrees open its door begins, or
// none for an arch.
pub data Doorway { hinge: Vector, latch: Vector, door: F64? }

pub table Side | x: F64 | y: F64 {
  north        | 0.0    | -1.0
  east         | 1.0    | 0.0
  south        | 0.0    | 1.0
  west         | -1.0   | 0.0
}

pub fn doorway(x: F64, y: F64, toward: Side, door: F64? = none) -> Doorway {
  hinge = point(x, y)
  Doorway { hinge, latch: hinge + point(toward.x, toward.y) * doorway_width, door }
}

pub fn Doorway.middle(self) -> Vector { (@hinge + @latch) / 2.0 }

// `muffling` is how many decibels a sound loses by going through the piece.
pub table Furnishing | muffling: F64 {
  sofa               | 10.0
  armchair           | 8.0
  bed                | 8.0
  bookcase           | 12.0
  piano              | 10.0
  counter            | 7.0
  bath               | 6.0
  dining_table       | 4.0
  plant              | 4.0
}

pub data Furniture { kind: Furnishing, area: Rect, facing: Side }

pub fn piece(kind: Furnishing, area: Rect, facing: Side = :south) -> Furniture {
  Furniture { kind, area, facing }
}

// `power` is how many decibels louder her voice comes back if the phone is right at the speaker.
pub table Model | power: F64 | half_width: F64 {
  transistor    | 3.0        | 30.0
  cathedral     | 4.5        | 34.0
  radiogram     | 6.0        | 50.0
}

// A radio is turned off by a foot switch on its cord.
pub data Radio { name: Text, model: Model, position: Vector, switch: Vector }

pub fn radio(name: Str, model: Model, position: Vector, switch: Vector) -> Radio {
  Radio { name, model, position, switch }
}

fn Radio.footprint(self) -> Rect {
  corner = point(@model.half_width, 26.0)
  Rect.spanning(@position - corner, @position + corner)
}

pub data House {
  start: Vector,
  rooms: List<Room>,
  doorways: List<Doorway> = [],
  furniture: List<Furniture> = [],
  rugs: List<Rect> = [],
  radios: List<Radio> = [],
}

pub fn House.room_at(self, spot: Vector) -> Int? { @rooms.find_where(room => room.area.has(spot)) }

// The sides of every room, less the doorways.
pub fn House.walls(self) -> List<Rect> {
  var lines = @rooms.flat_map(room => sides_of(room.area))
  for way in @doorways {
    lines = lines.flat_map(line => without_gap(line, Rect.spanning(way.hinge, way.latch)))
  }

  lines.map(line => line.grown(wall_thickness / 2.0))
}

// Everything that she can bump into, apart from the doors.
pub fn House.obstacles(self) -> List<Rect> {
  @walls() + @furniture.map(item => item.area) + @radios.map(set => set.footprint())
}

fn sides_of(area: Rect) -> List<Rect> {
  [
    Rect { ..area, bottom: area.top },
    Rect { ..area, top: area.bottom },
    Rect { ..area, right: area.left },
    Rect { ..area, left: area.right },
  ]
}

fn without_gap(line: Rect, gap: Rect) -> List<Rect> {
  if not line.has(gap.center()) { return [line] }
  [
    rect(line.left, line.top, gap.left, gap.top),
    rect(gap.right, gap.bottom, line.right, line.bottom),
  ]
}
