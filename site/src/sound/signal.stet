// The small parts that every sound is built from.
import math { pi, tau }
import ../rules/ticks { ticks_a_second }

// All sound is made at this rate, whatever the device's is.
pub const sample_rate = 24_000
pub const sample_seconds = 1.0 / F64(sample_rate)
pub const samples_a_tick = sample_rate / ticks_a_second

// Takes a value one sample's way toward a target. A sudden change would click.
pub fn glide(edit value: F64, target: F64, seconds: F64) {
  value += (target - value) * sample_seconds / seconds
}

// `phase` goes from 0 to 1 in each cycle.
pub data Oscillator { phase: F64 = 0.0 }

pub fn Oscillator.next(edit self, hertz: F64) -> F64 {
  @phase += hertz * sample_seconds
  @phase -= @phase.floor()
  @phase
}

pub fn Oscillator.sine(edit self, hertz: F64) -> F64 { (@next(hertz) * tau).sin() }

// The same hiss every time, so that a call always replays the same way.
pub data Noise { state: u32 = 1 }

pub fn Noise.next(edit self) -> F64 {
  @state = @state *% 1_664_525 +% 1_013_904_223
  F64(@state) / 2_147_483_648.0 - 1.0
}

// A state-variable band-pass filter, which stays stable while its frequency moves.
pub data Resonator { band: F64 = 0.0, low: F64 = 0.0 }

// A tone at `hertz` passes unchanged. The higher the `sharpness`, the less else does.
pub fn Resonator.filter(edit self, input: F64, hertz: F64, sharpness: F64) -> F64 {
  slope = (pi * hertz * sample_seconds).tan()
  band = (@band + slope * (input - @low)) / (1.0 + slope * (slope + 1.0 / sharpness))
  @band = 2.0 * band - @band
  @low += 2.0 * slope * band
  band / sharpness
}
