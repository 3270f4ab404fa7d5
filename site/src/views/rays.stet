// The path that each echo takes to the phone. A louder one is drawn thicker.
import ../rules/call { Call }

pub view Rays(call: Call, is_dark: Bool) {
  for index, heard in call.echoes key index {
    echo = heard else continue
    if is_dark and not call.found[index] { continue }
    strength = min(call.gain_from(index), 1.5).sqrt()
    points = echo.corners.map(corner => "{corner.x.round()},{corner.y.round()}").join(" ")
    <g opacity={min(strength * 2.0, 1.0)}>
      <polyline class="glow" points={points} stroke-width={5.0 + strength * 12.0}/>
      <polyline
        class="ray"
        points={points}
        stroke-width={1.0 + strength * 8.0}
        stroke-dashoffset={-2 * call.tick}
      />
    </g>
  }
}
