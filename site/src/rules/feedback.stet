// Whatever reaches the phone goes out on the air and comes round again. If it comes back louder
// than it left, it swells into a howl.
import ./ticks { tick_seconds }

const round_trip_seconds = 0.5

// The phone overloads beyond this, so even the loudest room gives her some warning.
pub const highest_gain = 1.55

// An echo is measured in multiples of her own voice. The line can't carry more than the loudest.
const howling_echo = 30.0
const loudest_echo = 33.0

pub type Feedback { echo: F64, pub readonly howled_ticks: Int }
  claim @howled_ticks >= 0

pub fn Feedback.new() -> Feedback { Feedback { echo: 0.0, howled_ticks: 0 } }

// Moves on by a tick, in which `gain` of what goes out comes back.
pub fn Feedback.go_round(edit self, gain: F64) {
  // The host counts every tick of howl, and forgets none.
  claim @howled_ticks == old @howled_ticks + (if @is_howling() { 1 } else { 0 })

  returning = min(gain, highest_gain) * (1.0 + @echo)
  @echo = min(@echo + (returning - @echo) * tick_seconds / round_trip_seconds, loudest_echo)
  if @is_howling() { @howled_ticks += 1 }
}

pub spec fn Feedback.gone_round(self, gain: F64) -> Feedback {
  var feedback = self
  feedback.go_round(gain)
  feedback
}

pub fn Feedback.is_howling(self) -> Bool { @echo >= howling_echo }

// How loud the echo seems, from 0 for none to 1 for a howl.
pub fn Feedback.swell(self) -> F64 { min(@echo.log1p() / howling_echo.log1p(), 1.0) }
