// A tab for each caller, with the best that she has done, and one for the overnight show.
import browser
import widgets/tabs
import ../booking
import ../callers/lineup { callers }
import ../game
import ../keys
import ../records
import ../rules/ticks { clock }

// All the overnight shows share one tab.
type Tab = line(Int) | overnight

const all_tabs = List.filled_by(callers.size, line => Tab.line(line)) + [Tab.overnight]

// During a call, a click leaves the focus where it is.
pub view Switchboard() {
  <tabs.Tabs
    id="lines"
    class="switchboard"
    aria-label="Callers"
    items={all_tabs}
    selected={if game.program is :line(line) { Tab.line(line) } else { Tab.overnight }}
    on.select={match value {
      :line(line) => game.choose(:line(line))
      :overnight => booking.offer_today()
    }}
    on.mousedown={if game.phase == :on_air { event.prevent_default() }}
    on.mount={element.on_keydown(event => keys.press_on_switchboard(event), capture: true)}
  >
    view label(tab) {
      if tab is :line(line) {
        <LineLabel line={line}/>
      } else {
        <div class="name">"Overnight"</div>
        <div class="best">"Lights out"</div>
      }
    }
  </tabs.Tabs>
}

view LineLabel(line: Int) {
  name = callers[line].name

  <div class="name">{name}</div>
  <div class="best">
    if records.bests.get(name) is some(best) {
      <span role="img" aria-label={best.stars.with_noun("star", "stars")}>
        {"★".repeat(best.stars)}
      </span>
      " {clock(best.ticks)}"
    } else {
      "Line {line + 1}"
    }
  </div>
}
