// The doors and the radios.
import ../rules/door { Door }
import ../rules/house { Doorway, Model, Radio }

pub view SwingDoor(way: Doorway, door: Door) {
  (hinge, latch) = (way.hinge, way.latch)
  tip = hinge + (latch - hinge).turned(door.angle)

  <line class="sill" x1={hinge.x} y1={hinge.y} x2={latch.x} y2={latch.y}/>
  <line class="door-edge" x1={hinge.x} y1={hinge.y} x2={tip.x} y2={tip.y}/>
  <line class="door" x1={hinge.x} y1={hinge.y} x2={tip.x} y2={tip.y}/>
  <circle class="hinge" cx={hinge.x} cy={hinge.y} r="9"/>
}

pub view RadioSet(radio: Radio, is_on: Bool) {
  (at, switch) = (radio.position, radio.switch)
  slack = (at + switch) / 2.0 + (switch - at).sideways() * 0.3

  <g class="radio" class.playing={is_on}>
    <path class="cord" d="M{at.x} {at.y}Q{slack.x} {slack.y} {switch.x} {switch.y}"/>
    <g transform="translate({switch.x} {switch.y})">
      <circle class="halo" r="38"/>
      <circle class="switch" r="24"/>
      <path class="symbol" d="M0-13v12M-7-8a11 11 0 1 0 14 0"/>
    </g>
    <g transform="translate({at.x} {at.y})">
      <g class="cabinet"><Cabinet model={radio.model}/></g>
    </g>
  </g>
}

// Radios are drawn from the front, since from above they'd only be boxes.
view Cabinet(model: Model) {
  match model {
    :transistor => {
      <path class="aerial" d="M16-22l20-24"/>
      <rect class="case" x="-36" y="-23" width="72" height="48" rx="10"/>
      <rect class="cloth" x="-28" y="-14" width="30" height="30" rx="4"/>
      <path class="wire" d="M-28-4h30M-28 6h30"/>
      <circle class="dial" cx="18" cy="1" r="10"/>
    }
    :cathedral => {
      <path class="case" d="M-38 30v-36a38 42 0 0 1 76 0v36z"/>
      <path class="cloth" d="M-25 4v-10a25 29 0 0 1 50 0v10z"/>
      <path class="wire" d="M0-35V4M-13-30Q-8-12-11 4M13-30Q8-12 11 4"/>
      <rect class="dial" x="-20" y="11" width="40" height="11" rx="5"/>
    }
    :radiogram => {
      <path class="wire" d="M-40 26l-6 14M40 26l6 14"/>
      <rect class="case" x="-56" y="-38" width="112" height="66" rx="8"/>
      <rect class="dial" x="-44" y="-30" width="88" height="12" rx="4"/>
      for x in [-25, 25] {
        <circle class="cloth" cx={x} cy="5" r="17"/>
        <circle class="case" cx={x} cy="5" r="6"/>
      }
    }
  }
}
