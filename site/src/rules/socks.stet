// How someone in socks gets about: slow to start, slower to stop, and bouncing off the furniture.
import ./geometry { Rect, Vector }
import ./ticks { tick_seconds }

pub const body_radius = 30.0

// In a tick she covers far less than her own radius, so she can't skip through a wall.
const top_speed = 520.0
const bounciness = 0.4

// `push` is how hard she can speed up, and `drag` is the rate at which the floor slows her.
pub table Footing | push: F64 | drag: F64 {
  polish          | 640.0     | 0.7
  rug             | 1500.0    | 6.0
}

pub data Body { position: Vector, velocity: Vector = Vector {} }

// Moves her on by a tick. A `steering` of length 1 is as hard as she can push.
pub fn Body.slide(edit self, steering: Vector, footing: Footing) {
  force = steering.at_most(1.0) * footing.push - @velocity * footing.drag
  @velocity = (@velocity + force * tick_seconds).at_most(top_speed)
  @position += @velocity * tick_seconds
}

// Returns the speed at which she hit something, or 0.
pub fn Body.bounce_off(edit self, obstacles: [Rect]) -> F64 {
  var hardest = 0.0
  for obstacle in obstacles {
    away = @step_clear_of(obstacle.nearest_to(@position)) else continue
    speed = max(-@velocity.dot(away), 0.0)
    @velocity += away * (speed * (1.0 + bounciness))
    hardest = max(hardest, speed)
  }

  hardest
}

// If she overlaps the spot, this moves her off it, and returns the direction that she went in.
fn Body.step_clear_of(edit self, spot: Vector) -> Vector? {
  if spot.distance_to(@position) >= body_radius { return none }
  away = (@position - spot).with_length(1.0)
  @position = spot + away * body_radius
  away
}
