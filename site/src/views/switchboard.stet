// A tab for each caller, with the best that she has done, and one for the overnight show.
import browser
import widgets/list_keys
import widgets/tabs
import ../booking
import ../callers/lineup { callers }
import ../controls
import ../game
import ../records
import ../rules/ticks { clock }

// All the overnight shows share one tab.
type Tab = line(Int) | overnight

const all_tabs = List.filled_by(callers.size, line => Tab.line(line)) + [Tab.overnight]

// During a call, a click leaves the focus where it is.
pub view Switchboard() {
  <tabs.Tabs
    id="lines"
    class="switchboard"
    aria-label="Callers"
    items={all_tabs}
    selected={if game.program is :line(line) { Tab.line(line) } else { Tab.overnight }}
    on.select={match value {
      :line(line) => game.choose(:line(line))
      :overnight => booking.offer_today()
    }}
    on.mousedown={if game.phase == :on_air { event.prevent_default() }}
    on.mount={element.on_keydown(event => keep_line(event), capture: true)}
  >
    view label(tab) {
      if tab is :line(line) {
        <LineLabel line={line}/>
      } else {
        <div class="name">"Overnight"</div>
        <div class="best">"Lights out"</div>
      }
    }
  </tabs.Tabs>
}

// On the air, no key changes the line. The tabs answer a key before any handler of ours, so this
// catches it on its way to them, and then has to see to the steering itself.
fn keep_line(event: KeyboardEvent) {
  if game.phase != :on_air { return }
  if event.key is "Enter" | " " { event.prevent_default() }
  if list_keys.move_for(event.key, :row) is none { return }
  event.stop_propagation()
  if event.ctrl_key or event.alt_key or event.meta_key { return }
  event.prevent_default()
  controls.hold_key(event.code)
}

view LineLabel(line: Int) {
  name = callers[line].name

  <div class="name">{name}</div>
  <div class="best">
    if records.bests.get(name) is some(best) {
      <span role="img" aria-label={best.stars.with_noun("star", "stars")}>
        {"★".repeat(best.stars)}
      </span>
      " {clock(best.ticks)}"
    } else {
      "Line {line + 1}"
    }
  </div>
}
