// A tab for each caller, with the best that she has done, and one for the overnight show.
import browser
import widgets/list_keys
import widgets/tabs
import ../booking
import ../callers/lineup { callers }
import ../controls
import ../game
import ../rules/ticks { clock }

const lines = List.filled_by(game.overnight_line + 1, line => line)

// During a call, a click leaves the focus where it is.
pub view Switchboard() {
  <tabs.Tabs
    id="lines"
    class="switchboard"
    aria-label="Callers"
    items={lines}
    selected={game.line}
    on.select={
      if value == game.overnight_line { booking.offer_today() } else { game.choose_line(value) }
    }
    on.mousedown={if game.phase == :on_air { event.prevent_default() }}
    on.mount={element.on_keydown(event => keep_line(event), capture: true)}
  >
    view label(line) {
      if line == game.overnight_line {
        <div class="name">"Overnight"</div>
        <div class="best">"Lights out"</div>
      } else {
        <LineLabel line={line}/>
      }
    }
  </tabs.Tabs>
}

// On the air, no key changes the line. The tabs answer a key before any handler of ours, so this
// catches it on its way to them, and then has to see to the steering itself.
fn keep_line(event: KeyboardEvent) {
  if game.phase != :on_air { return }
  if event.key is "Enter" | " " { event.prevent_default() }
  if list_keys.move_for(event.key, :row) is none { return }
  event.stop_propagation()
  if event.ctrl_key or event.alt_key or event.meta_key { return }
  event.prevent_default()
  controls.hold_key(event.code)
}

view LineLabel(line: Int) {
  name = callers[line].name

  <div class="name">{name}</div>
  <div class="best">
    if game.bests.get(name) is some(best) {
      <span role="img" aria-label={best.stars.with_noun("star", "stars")}>
        {"★".repeat(best.stars)}
      </span>
      " {clock(best.ticks)}"
    } else {
      "Line {line + 1}"
    }
  </div>
}
