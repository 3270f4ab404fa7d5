// A tab for each caller, with the best that she has done.
import widgets/tabs
import ../callers/lineup { callers }
import ../game
import ../rules/ticks { clock }

const lines = List.filled_by(callers.size, line => line)

// During a call, a click doesn't give it the focus, since the next arrow key would change lines.
pub view Switchboard() {
  <tabs.Tabs
    id="lines"
    class="switchboard"
    aria-label="Callers"
    items={lines}
    selected={game.line}
    on.select={game.choose_line(value)}
    on.mousedown={if game.phase == :on_air { event.prevent_default() }}
  >
    view label(line) { <Line line={line}/> }
  </tabs.Tabs>
}

view Line(line: Int) {
  name = callers[line].name

  <div class="name">{name}</div>
  <div class="best">
    if game.bests.get(name) is some(best) {
      <span role="img" aria-label={best.stars.with_noun("star", "stars")}>
        {"★".repeat(best.stars)}
      </span>
      " {clock(best.ticks)}"
    } else {
      "Line {line + 1}"
    }
  </div>
}
