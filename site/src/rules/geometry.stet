// Points and boxes on a floor plan. Lengths are in centimeters, and y points down.

pub data Vector { x: F64 = 0.0, y: F64 = 0.0 }
pub Vector is vector

pub fn point(x: F64, y: F64) -> Vector { Vector { x, y } }

pub fn Vector.length(self) -> F64 { (@x * @x + @y * @y).sqrt() }
pub fn Vector.distance_to(self, other: Vector) -> F64 { (other - self).length() }
pub fn Vector.dot(self, other: Vector) -> F64 { @x * other.x + @y * other.y }
pub fn Vector.cross(self, other: Vector) -> F64 { @x * other.y - @y * other.x }

// A quarter turn clockwise.
pub fn Vector.sideways(self) -> Vector { point(-@y, @x) }

pub fn Vector.turned(self, radians: F64) -> Vector {
  self * radians.cos() + @sideways() * radians.sin()
}

// A vector of zero has no direction, and stays zero.
pub fn Vector.with_length(self, length: F64) -> Vector {
  if @length() == 0.0 { self } else { self * (length / @length()) }
}

pub fn Vector.at_most(self, length: F64) -> Vector {
  if @length() > length { @with_length(length) } else { self }
}

// The angle between two directions, from 0 to 180. It's 0 if either has no length.
pub fn degrees_between(a: Vector, b: Vector) -> F64 {
  (across, along) = (a.cross(b).abs(), a.dot(b))
  if across == 0.0 and along == 0.0 { 0.0 } else { across.atan2(along).to_degrees() }
}

pub data Rect { left: F64, top: F64, right: F64, bottom: F64 }

pub fn rect(left: F64, top: F64, right: F64, bottom: F64) -> Rect {
  Rect { left, top, right, bottom }
}

pub fn Rect.spanning(a: Vector, b: Vector) -> Rect {
  rect(min(a.x, b.x), min(a.y, b.y), max(a.x, b.x), max(a.y, b.y))
}

pub fn Rect.width(self) -> F64 { @right - @left }
pub fn Rect.height(self) -> F64 { @bottom - @top }
pub fn Rect.center(self) -> Vector { point((@left + @right) / 2.0, (@top + @bottom) / 2.0) }

pub fn Rect.grown(self, margin: F64) -> Rect {
  rect(@left - margin, @top - margin, @right + margin, @bottom + margin)
}

pub fn Rect.has(self, spot: Vector) -> Bool {
  @left <= spot.x <= @right and @top <= spot.y <= @bottom
}

pub fn Rect.is_apart_from(self, other: Rect) -> Bool {
  @right < other.left or other.right < @left or @bottom < other.top or other.bottom < @top
}

pub fn Rect.nearest_to(self, spot: Vector) -> Vector {
  point(min(max(spot.x, @left), @right), min(max(spot.y, @top), @bottom))
}

pub fn Rect.distance_to(self, spot: Vector) -> F64 { @nearest_to(spot).distance_to(spot) }

// How much of the straight line between two points lies inside the box.
pub fn Rect.length_crossed(self, from: Vector, to: Vector) -> F64 {
  if max(from.x, to.x) < @left or min(from.x, to.x) > @right { return 0.0 }
  if max(from.y, to.y) < @top or min(from.y, to.y) > @bottom { return 0.0 }
  (enter_x, leave_x) = part_between(@left, @right, from.x, to.x)
  (enter_y, leave_y) = part_between(@top, @bottom, from.y, to.y)
  max(min(leave_x, leave_y) - max(enter_x, enter_y), 0.0) * from.distance_to(to)
}

// When a move along one axis enters and leaves a range that it touches, as fractions of the move.
fn part_between(low: F64, high: F64, from: F64, to: F64) -> (F64, F64) {
  if from == to { return (0.0, 1.0) }
  (a, b) = ((low - from) / (to - from), (high - from) / (to - from))
  (max(min(a, b), 0.0), min(max(a, b), 1.0))
}
