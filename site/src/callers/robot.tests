// A robot for the five lines. Each of their houses lists its radios in a good order, so this takes
// them as they come, and needs none of the choices that overnight/player.tests makes.
import ../rules/call { Call }
import ../rules/geometry { Vector }
import ../rules/house { House }
import ../wayfinding { Way, ways_in }

fn steering_for(call: Call, way: Way) -> Vector {
  // It stops wherever there's shelter, until the echo has died down.
  if call.feedback.swell() > 0.55 and call.loop_gain() < 0.8 { return call.body.velocity * -1.0 }
  way.velocity_at(call.body.position, 5) - call.body.velocity
}

// The call at every tick, up to its ending.
pub fn play(house: House) -> List<Call> {
  var call = Call(house)
  var moments: List<Call> = [call]
  for radio, way in ways_in(house) {
    while call.ending is none and call.switches.is_on(radio) {
      call.step(house, steering_for(call, way))
      moments.push(call)
    }
  }

  moments
}
