// Turns the keys, the mouse and a finger into one direction to push in.
import ./rules/geometry { Vector, point }
import ./rules/house { Side, plot_width }
import ./rules/socks { Body }

// A finger pushes as hard as it can once it has moved this many pixels.
const full_drag = 30.0

// She aims at the mouse from where she's about to be, and so leans back before she reaches it.
const foresight_seconds = 0.3
const easing_distance = 40.0

// A mouse points at where to go. A finger would hide that, so it drags like a joystick.
type Aim = toward(Vector) | drag(from: Vector, to: Vector)
data Press { pointer: Int, aim: Aim }

// The way that each key which is down pushes, by its code.
var held_keys = Map<Text, Side>()
var press: Press? = none

pub fn steering_for(body: Body) -> Vector {
  match @press?.aim {
    some(:toward(spot)) =>
      (spot - body.position - body.velocity * foresight_seconds) / easing_distance
    some(:drag(from, to)) => (to - from) / full_drag
    none => along_keys()
  }
}

fn along_keys() -> Vector {
  var total = Vector {}
  for side in Side.all {
    if @held_keys.any((_, way) => way == side) { total += point(side.x, side.y) }
  }

  total
}

pub fn hold_key(code: Str, side: Side) { @held_keys[code] = side }
pub fn release_key(code: Str) { _ = @held_keys.swap_remove(code) }

pub fn press_pointer(event: PointerEvent) {
  if event.button != 0 or @press is not none { return }
  at = point(event.client_x, event.client_y)
  @press = Press {
    pointer: event.id,
    aim: if event.touch { :drag(at, at) } else { :toward(on_plan(event)) },
  }
}

pub fn move_pointer(event: PointerEvent) {
  if edit @press is some(held) and held.pointer == event.id {
    held.aim = match held.aim {
      :toward(_) => :toward(on_plan(event))
      :drag(from, _) => :drag(from, point(event.client_x, event.client_y))
    }
  }
}

pub fn release_pointer(event: PointerEvent) {
  if @press?.pointer == event.id { @press = none }
}

pub fn release_all() {
  @held_keys = Map<Text, Side>()
  @press = none
}

fn on_plan(event: PointerEvent) -> Vector { point(event.x, event.y) * (plot_width / event.width) }
