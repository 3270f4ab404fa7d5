// The replay's controls, with a picture of the sound to scrub through.
import icons { Icon }
import ../game
import ../replay { bars }
import ../rules/ticks { clock }
import ../sound/synth { loudest }
import ../tape

pub view TapePlayer() {
  <section aria-label="Replay">
    <button
      class="primary icon"
      autofocus
      aria-label={if replay.is_rolling { "Pause" } else { "Play" }}
      on.click={replay.play_or_pause()}
    >
      <Icon name={if replay.is_rolling { icons.pause } else { icons.play }}/>
    </button>
    <div class="strip">
      if replay.recording is not none {
        <Waveform/>
      } else {
        <p>"Rewinding the tape…"</p>
      }
      <div
        class="to-come"
        style.left="{F64(game.broadcast.tick) * 100.0 / F64(tape.last_tick)}%"
      ></div>
      <input
        id="position"
        type="range"
        aria-label="Position"
        aria-valuetext={clock(game.broadcast.tick)}
        min="0"
        max={tape.last_tick}
        value={game.broadcast.tick}
        on.input={replay.jump_to(value)}
      />
    </div>
    <button
      disabled={replay.recording is none}
      aria-busy={replay.save.running}
      on.click={replay.save()}
    >
      <Icon name={icons.download}/>"Save"
    </button>
    <button on.click={game.end_replay()}>"Done"</button>
  </section>
}

// A green line marks where each radio went off.
view Waveform() {
  live outline = outline_of(replay.levels)
  live switched_at =
    tape.moments.filter(it => it.call.switches.off_at.has(it.call.tick)).map(it => it.tick)

  <svg viewBox="0 -1 {bars} 2" preserveAspectRatio="none" aria-hidden="true">
    <path class="waveform" d={@outline}/>
    for index, tick in @switched_at key index {
      <path class="switched" d="M {F64(tick * bars) / F64(tape.last_tick)} -1 v2"/>
    }
  </svg>
}

// Each bar is as tall as its part of the broadcast is loud.
fn outline_of(levels: [F64]) -> Text {
  var outline = ""
  for bar, level in levels {
    height = (0.9 * level / loudest).to_fixed(2)
    outline.add("M{bar}.5-{height}V {height} ")
  }

  outline
}
