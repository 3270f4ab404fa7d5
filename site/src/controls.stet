// Turns the keys, the mouse and a finger into one direction to push in.
import ./rules/geometry { Vector, point }
import ./rules/house { Side, plot_width }
import ./rules/socks { Body }

// A finger pushes as hard as it can once it has moved this many pixels.
const full_drag = 30.0

// She aims at the mouse from where she's about to be, and so leans back before she reaches it.
const foresight_seconds = 0.3
const easing_distance = 40.0

// A mouse points at where to go. A finger would hide that, so it drags like a joystick.
type Aim = toward(Vector) | drag(from: Vector, to: Vector)
data Press { pointer: Int, aim: Aim }

var held_keys = Set<Text>()
var press: Press? = none

// These are physical keys, so they're in the same places on any keyboard, with or without Shift.
table side_for(code: Str) -> Side? {
  "ArrowUp" or "KeyW"    => :north
  "ArrowRight" or "KeyD" => :east
  "ArrowDown" or "KeyS"  => :south
  "ArrowLeft" or "KeyA"  => :west
  else                   => none
}

pub fn steering_for(body: Body) -> Vector {
  match @press?.aim {
    some(:toward(spot)) =>
      (spot - body.position - body.velocity * foresight_seconds) / easing_distance
    some(:drag(from, to)) => (to - from) / full_drag
    none => along_keys()
  }
}

fn along_keys() -> Vector {
  var total = Vector {}
  for side in Side.all {
    if @held_keys.any(code => side_for(code) == side) { total += point(side.x, side.y) }
  }

  total
}

pub fn is_for_steering(event: KeyEvent) -> Bool {
  side_for(event.code) is not none and not (event.ctrl or event.alt or event.meta)
}

// A player may still be steering while a card has the focus, and that mustn't scroll the page.
pub fn keep_from_scrolling(event: KeyEvent) {
  if is_for_steering(event) { event.prevent_default() }
}

pub fn hold_key(code: Str) { @held_keys.add(code) }
pub fn release_key(code: Str) { @held_keys.swap_remove(code) }

pub fn press_pointer(event: PointerEvent) {
  if event.button != 0 or @press is not none { return }
  at = point(event.client_x, event.client_y)
  @press = Press {
    pointer: event.id,
    aim: if event.touch { :drag(at, at) } else { :toward(on_plan(event)) },
  }
}

pub fn move_pointer(event: PointerEvent) {
  if edit @press is some(held) and held.pointer == event.id {
    held.aim = match held.aim {
      :toward(_) => :toward(on_plan(event))
      :drag(from, _) => :drag(from, point(event.client_x, event.client_y))
    }
  }
}

pub fn release_pointer(event: PointerEvent) {
  if @press?.pointer == event.id { @press = none }
}

pub fn release_all() {
  @held_keys = Set<Text>()
  @press = none
}

fn on_plan(event: PointerEvent) -> Vector { point(event.x, event.y) * (plot_width / event.width) }
