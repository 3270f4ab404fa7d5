// A door swings either way when it's bumped, and stays wherever it comes to rest.
import ./geometry { Rect, Vector }
import ./house { Doorway }
import ./socks { Body, body_radius }
import ./ticks { tick_seconds }

const widest_angle = 1.85
const hinge_drag = 1.6
const doorstop_bounce = 0.45

// The door's moment of inertia, divided by the caller's mass.
const inertia = 1100.0

// `angle` is in radians clockwise from shut, and `spin` is how fast that's changing.
pub data Door { angle: F64, spin: F64 = 0.0 }

// A doorway's door as the call begins, or none for an arch.
pub fn Door.hung_in(way: Doorway) -> Door? { Door { angle: (try way.door).to_radians() } }

// A box round the leaf at each end of its swing. An arch has none.
pub fn doorstops(way: Doorway) -> List<Rect> {
  if way.door is none { return [] }
  leaf = way.latch - way.hinge
  [-widest_angle, widest_angle].map(
    angle => Rect.spanning(way.hinge, way.hinge + leaf.turned(angle))
  )
}

// This goes from 0 when it's shut to 1 when it's square to the wall or beyond.
pub fn Door.openness(self) -> F64 { min(@angle.abs().to_degrees() / 90.0, 1.0) }

pub fn Door.swing(edit self) {
  @spin -= @spin * hinge_drag * tick_seconds
  @angle += @spin * tick_seconds
  if @angle.abs() > widest_angle {
    @angle = widest_angle.copysign(@angle)
    @spin *= -doorstop_bounce
  }
}

// Lets her and the door push each other. Returns the speed at which they met, or 0.
pub fn Door.meet(edit self, way: Doorway, edit body: Body) -> F64 {
  arm = @nearest_arm(way, body.position)
  overlap = body_radius - body.position.distance_to(way.hinge + arm)
  if overlap <= 0.0 { return 0.0 }
  away = (body.position - way.hinge - arm).with_length(1.0)
  leverage = @leverage(arm, away)

  // They share the overlap and the blow by how easily each of them moves.
  her_share = 1.0 / (1.0 + leverage * leverage / inertia)
  door_share = her_share * leverage / inertia
  speed = max(-body.velocity.dot(away) - @spin * leverage, 0.0)
  body.position += away * (overlap * her_share)
  body.velocity += away * (speed * her_share)
  @angle = (@angle + overlap * door_share).clamp(-widest_angle, widest_angle)
  @spin += speed * door_share
  speed
}

// From the hinge to the point of the door that's nearest to a spot.
fn Door.nearest_arm(self, way: Doorway, spot: Vector) -> Vector {
  leaf = (way.latch - way.hinge).turned(@angle)
  leaf * ((spot - way.hinge).dot(leaf) / leaf.dot(leaf)).clamp(0.0, 1.0)
}

// How strongly her push turns the door clockwise. A door that's against its stop is like a wall.
fn Door.leverage(self, arm: Vector, away: Vector) -> F64 {
  leverage = away.cross(arm)
  if @angle.abs() >= widest_angle and leverage * @angle > 0.0 { 0.0 } else { leverage }
}

// It stands at least as far from shut as the other, to either side, or else both are arches.
pub spec fn is_as_open(door: Door?, other: Door?) -> Bool {
  wider = door else return other is none
  other is some(narrower) and narrower.angle.abs() <= wider.angle.abs()
}

pub spec fn are_as_open(doors: [Door?], others: [Door?]) -> Bool {
  doors.size == others.size
    and every index in 0..doors.size { is_as_open(doors[index], others[index]) }
}
