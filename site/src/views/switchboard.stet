// A tab for each caller, with the best that she has done, and one for the overnight show.
import widgets/tabs
import ../booking
import ../callers/lineup { callers }
import ../game
import ../rules/ticks { clock }

const lines = List.filled_by(game.overnight_line + 1, line => line)

// During a call, a click doesn't give it the focus, since the next arrow key would change lines.
pub view Switchboard() {
  <tabs.Tabs
    id="lines"
    class="switchboard"
    aria-label="Callers"
    items={lines}
    selected={game.line}
    on.select={
      if value == game.overnight_line { booking.offer_today() } else { game.choose_line(value) }
    }
    on.mousedown={if game.phase == :on_air { event.prevent_default() }}
  >
    view label(line) {
      if line == game.overnight_line {
        <div class="name">"Overnight"</div>
        <div class="best">"Lights out"</div>
      } else {
        <Line line={line}/>
      }
    }
  </tabs.Tabs>
}

view Line(line: Int) {
  name = callers[line].name

  <div class="name">{name}</div>
  <div class="best">
    if game.bests.get(name) is some(best) {
      <span role="img" aria-label={best.stars.with_noun("star", "stars")}>
        {"★".repeat(best.stars)}
      </span>
      " {clock(best.ticks)}"
    } else {
      "Line {line + 1}"
    }
  </div>
}
