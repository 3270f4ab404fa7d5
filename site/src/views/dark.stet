// What's drawn while the lights are out.
import ../rules/call { Call }
import ../rules/geometry { Vector }
import ../rules/house { House }
import ../rules/torch { torch_reach }
import ./shapes { Block }

// A shade over each room, with a hole in her own for the torch.
pub view Darkness(house: House, her: Vector) {
  <radialGradient id="torch" gradientUnits="userSpaceOnUse" cx={her.x} cy={her.y} r={torch_reach}>
    <stop class="beam" offset="0.3"/>
    <stop class="beam-edge" offset="1"/>
    <stop class="unlit" offset="1"/>
  </radialGradient>
  for index, room in house.rooms key index {
    <Block area={room.area} class={if house.room_at(her) == index { "torchlit" } else { "shade" }}/>
  }
}

// An arrowhead beside her for each echo. The loudest is drawn first, so that it doesn't hide
// another that comes by the same doorway.
pub view Marks(call: Call) {
  her = call.body.position
  radios = List.filled_by(call.echoes.size, radio => radio)

  <g transform="translate({her.x} {her.y})">
    for radio in radios.sorted_by(it => -(call.gain_from(it) * 1000.0).to_int_clamped()) {
      bearing = call.echoes[radio]?.bearing() else continue
      gain = call.gain_from(radio)
      degrees = bearing.y.atan2(bearing.x).to_degrees().round_to(1)
      size = (0.7 + 1.6 * (gain / (1.0 + gain)).sqrt()).round_to(2)
      <path
        class="bearing"
        d="M0-14L42 0L0 14L11 0z"
        transform="rotate({degrees}) translate(88 0) scale({size})"
      />
    }
  </g>
}
