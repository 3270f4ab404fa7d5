// Shows the sound as dots on the floor. A dot is larger where the echo would be louder, and waves
// run through the dots along the way that the sound has come.
import browser
import math { tau }
import ../game
import ../rules/field { Field, Reading }
import ../rules/house { plot_height, plot_width }
import ../rules/torch { is_in_torchlight }

const readings_a_frame = 160
const wavelength = 170.0
const waves_a_second = 1.2

// The dots are painted a shade at a time. In the last two, an echo comes back louder than it left.
table Shade | least_gain: F64 | color: Str {
  faint     | 0.06            | "#c9a768"
  warm      | 0.5             | "#f2b441"
  hot       | 1.0             | "#ff5a3c"
  fierce    | 1.5             | "#ff2f55"
}

pub view Ripples() {
  <canvas
    key={(game.program, game.try_index)}
    width={plot_width}
    height={plot_height}
    aria-hidden="true"
    on.mount={await animate(element)}
  ></canvas>
}

fn animate(canvas: HTMLCanvasElement) {
  pen = canvas.get_context("2d") else return
  is_calm = Window.matches_media("(prefers-reduced-motion: reduce)")
  var field = Field(game.caller.house), seconds = 0.0
  measure(edit field, field.readings.size)
  loop {
    paint(pen, in_view(field.readings), game.call.boost(), if is_calm { 0.0 } else { seconds })
    seconds = (await Window.next_frame()) / 1000.0
    measure(edit field, readings_a_frame)
  }
}

fn measure(edit field: Field, count: Int) {
  field.measure(game.caller.house, game.call.doors, game.call.switches, count)
}

fn in_view(readings: [Reading]) -> List<Reading> {
  if not game.is_dark { return readings }
  (her, house) = (game.call.body.position, game.caller.house)
  readings.filter(reading => is_in_torchlight(reading.spot, her, house))
}

fn paint(pen: CanvasRenderingContext2D, readings: [Reading], boost: F64, seconds: F64) {
  pen.clear_rect(0, 0, plot_width, plot_height)
  shades = readings.map(it => Shade.all.last_where(shade => it.gain * boost >= shade.least_gain))
  for shade in Shade.all {
    pen.fill_style = shade.color
    for index, reading in readings {
      if shades[index] != shade { continue }
      pen.begin_path()
      pen.arc(reading.spot.x, reading.spot.y, dot_radius(reading, boost, seconds), 0, tau)
      pen.fill()
    }
  }
}

fn dot_radius(reading: Reading, boost: F64, seconds: F64) -> F64 {
  wave = ((reading.distance / wavelength - seconds * waves_a_second).floor_mod(1.0) * tau).sin()
  (0.2 + min(reading.gain * boost, 1.6)) * (3.6 + 1.7 * wave)
}
