// The replay's controls, with a picture of the sound to scrub through.
import icons { Icon }
import math
import ../game
import ../replay
import ../rules/ticks { clock }
import ../sound/synth { loudest }

const bars = 150

pub view TapePlayer() {
  <section aria-label="Replay">
    <button
      class="primary icon"
      autofocus
      aria-label={if replay.is_rolling { "Pause" } else { "Play" }}
      on.click={replay.play_or_pause()}
    >
      <Icon name={if replay.is_rolling { icons.pause } else { icons.play }}/>
    </button>
    <div class="strip">
      if replay.recording is some(samples) {
        <Waveform samples={samples}/>
      } else {
        <p>"Rewinding the tape…"</p>
      }
      <div
        class="to-come"
        style.left="{F64(game.show.tick) * 100.0 / F64(replay.last_tick)}%"
      ></div>
      <input
        type="range"
        aria-label="Position"
        aria-valuetext={clock(game.show.tick)}
        min="0"
        max={replay.last_tick}
        value={game.show.tick}
        on.input={replay.jump_to(value)}
      />
    </div>
    <button disabled={replay.recording is none} on.click={replay.save()}>
      <Icon name={icons.download}/>"Save"
    </button>
    <button on.click={game.end_replay()}>"Done"</button>
  </section>
}

// A green line marks where each radio went off.
view Waveform(samples: [F32]) {
  live outline = outline_of(samples)
  live switched_at =
    game.tape.filter(it => it.call.switches.off_at.has(it.call.tick)).map(it => it.tick)

  <svg viewBox="0 -1 {bars} 2" preserveAspectRatio="none" aria-hidden="true">
    <path class="waveform" d={@outline}/>
    for index, tick in @switched_at key index {
      <path class="switched" d="M {F64(tick * bars) / F64(replay.last_tick)} -1 v2"/>
    }
  </svg>
}

// Each bar is as tall as its part of the call is loud.
fn outline_of(samples: [F32]) -> Text {
  var outline = ""
  for bar in 0..bars {
    part = samples[samples.size * bar / bars..samples.size * (bar + 1) / bars]
    power = F64(math.dot(part, part)) / F64(part.size)
    height = (0.9 * power.sqrt() / loudest).to_fixed(2)
    outline.add("M{bar}.5-{height}V {height} ")
  }

  outline
}
