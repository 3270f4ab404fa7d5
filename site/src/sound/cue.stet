// What one tick of a call should sound like.
import ../rules/call { Call }
import ../rules/caller { Caller }
import ../rules/echo { Echo }
import ../rules/feedback { highest_gain }
import ./airwaves { Pickup }
import ./effects { Effect }
import ./voice { Mouth, intonation, mouth_for }

const host_pitch = 105.0

// Leaning on something isn't a bump.
const softest_bump = 45.0

pub data Cue {
  mouth: Mouth = Mouth.resting,
  pitch: F64 = host_pitch,
  pickups: List<Pickup> = [],
  swell: F64 = 0.0,
  speed: F64 = 0.0,
  effects: List<Effect> = [],
}

pub fn cue_for(caller: Caller, call: Call) -> Cue {
  claim any scale: F64 { are_scaled_by(scale, result.pickups, call) }
  claim if call.ending?.outcome is some(:cut_off | :out_of_time) { is_house_unheard(result) }

  cue = Cue {
    pickups: pickups_in(call),
    swell: call.feedback.swell(),
    speed: if call.is_connected() { call.body.velocity.length() } else { 0.0 },
    effects: effects_in(call),
  }

  speech = caller.speech_in(call) else return cue
  pitch = if speech.sentence.speaker == :host { host_pitch } else { caller.pitch }
  Cue { ..cue, mouth: mouth_for(speech.letter() else ' '), pitch: pitch * intonation(speech) }
}

// No radio, sock, bump or switch comes down the line.
spec fn is_house_unheard(cue: Cue) -> Bool {
  cue.speed == 0.0
    and every pickup in cue.pickups { pickup.gain == 0.0 }
    and every effect in cue.effects { effect is :hang_up }
}

// Each radio sounds as loud as its own echo, times a number that's the same for them all.
spec fn are_scaled_by(scale: F64, pickups: [Pickup], call: Call) -> Bool {
  pickups.size == call.echoes.size and every radio in 0..pickups.size {
    identical(pickups[radio].gain, call.gain_from(radio) * scale)
  }
}

// The radios share the call's loop gain by how loud each is, so the sound swells when the meter
// does.
fn pickups_in(call: Call) -> List<Pickup> {
  claim any factor: F64 { are_scaled_by(factor, result, call) }

  gains = List.filled_by(call.echoes.size, radio => call.gain_from(radio))
  is_any_heard = gains.any(gain => gain > 0.0)
  scale = if is_any_heard { min(call.loop_gain(), highest_gain) / gains.sum() } else { 0.0 }
  List.filled_by(gains.size, radio => Pickup {
    gain: gains[radio] * scale,
    pan: pan_of(call.echoes[radio]),
  })
}

// An echo seems to come from its last doorway, so following it leads to the radio.
fn pan_of(heard: Echo?) -> F64 {
  echo = heard else return 0.0
  0.85 * echo.bearing().x
}

fn effects_in(call: Call) -> List<Effect> {
  has_just_ended = call.ending?.tick == call.tick
  if not call.is_connected() {
    return if has_just_ended { [:hang_up] } else { [] }
  }

  var effects = List<Effect>()
  if call.wall_bump > softest_bump { effects.push(:thump(call.wall_bump)) }
  if call.door_bump > softest_bump { effects.push(:knock(call.door_bump)) }
  if call.switches.off_at.has(call.tick) { effects.push(:switch(call.switches.off_count)) }
  if has_just_ended { effects.push(:fanfare) }
  effects
}
