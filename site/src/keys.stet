// Who gets each key. No other file looks at the keyboard.
import browser
import widgets/list_keys
import widgets/shortcuts
import ./commands { Command }
import ./controls
import ./game
import ./replay
import ./rules/house { Side }
import ./rules/ticks { ticks_a_second }

// These are physical keys, so they're in the same places on any keyboard, with or without Shift.
table side_for(code: Str) -> Side? {
  "ArrowUp" or "KeyW"    => :north
  "ArrowRight" or "KeyD" => :east
  "ArrowDown" or "KeyS"  => :south
  "ArrowLeft" or "KeyA"  => :west
  else                   => none
}

// The position slider's own step is one tick, which suits dragging but not the arrows.
table seconds_for(key: Str) -> Int? {
  "ArrowLeft" or "ArrowDown" => -1
  "ArrowRight" or "ArrowUp"  => 1
  else                       => none
}

// These go by what a key types. The help lists them.
pub live all_shortcuts: List<shortcuts.Command<Command>> = [
  shortcuts.Command { id: Command.hold, label: "Pause or resume a call or a replay", keys: "p" },
  shortcuts.Command {
    id: Command.start_over,
    label: if game.is_overnight { "Start the whole show over" } else { "Start the call over" },
    keys: "r",
  },
  shortcuts.Command { id: Command.help, label: "Show this help", keys: "?" },
]

var listener = shortcuts.Listener()

// The parts of the page in which some key is treated differently.
table Place     | selector: Str {
  switchboard   | "#lines"
  house_or_card | "#scene, #result"
  position      | "#position"
}

// The page hears a key after whatever has the focus, but before the browser acts on it. It hears
// none while a dialog is open.
pub fn press(event: KeyEvent) {
  if take_key(event, place_of(event)) { event.prevent_default() }
}

pub fn release(event: KeyEvent) { controls.release_key(event.code) }

// The switchboard's tabs answer their keys before the page hears them, and keep them. On the air,
// no key changes the line, so those are caught on their way in, and go by the same rule as the
// rest.
pub fn press_on_switchboard(event: KeyboardEvent) {
  if game.phase != :on_air or not moves_along_tabs(event.key) { return }
  event.stop_propagation()
  (ctrl, alt, meta) = (event.ctrl_key, event.alt_key, event.meta_key)
  key = KeyEvent { key: event.key, code: event.code, ctrl, alt, meta }
  if take_key(key, :switchboard) { event.prevent_default() }
}

// Does what the key is for, and returns true if the browser mustn't act on it too.
fn take_key(event: KeyEvent, place: Place?) -> Bool {
  is_on_air = game.phase == :on_air
  is_on_locked_tab = is_on_air and place == :switchboard
  if is_on_locked_tab and event.key is "Enter" | " " { return true }
  if event.ctrl or event.alt or event.meta { return run_shortcut(event) }

  // A key that steers is held in any phase, so that she's pushed as soon as she's on the air.
  side = side_for(event.code)
  if side is some(way) { controls.hold_key(event.code, way) }

  if place == :position and seconds_for(event.key) is some(seconds) {
    replay.jump_to(game.broadcast.tick + seconds * ticks_a_second)
    return true
  }

  // A key that steers is never a shortcut too, though on some keyboards the one in S's place types
  // R. A player may still be steering while a card has the focus, and that mustn't scroll the page.
  if side is not none { return is_on_air or place == :house_or_card }
  if is_on_locked_tab and moves_along_tabs(event.key) { return true }
  run_shortcut(event)
}

fn run_shortcut(event: KeyEvent) -> Bool {
  if event.repeat { return false }
  commands.run(@listener.press(event, @all_shortcuts) else return false)
  true
}

fn moves_along_tabs(key: Str) -> Bool { list_keys.move_for(key, :row) is not none }

fn place_of(event: KeyEvent) -> Place? {
  target = try browser.event_of(event.handle)?.target?.as<browser.Element>()
  Place.all.first_where(place => target.closest(place.selector) is not none)
}

// The house takes the focus as she goes on the air, so that Enter and Space press no button.
task take_focus {
  run while game.phase == :on_air

  Window.focus("scene")
}
