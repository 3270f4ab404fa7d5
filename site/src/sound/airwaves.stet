// The feedback loop itself. Every radio plays what went out on the air a moment ago, and what
// reaches the phone goes out again.
import math
import ./signal { Oscillator, Resonator, glide, sample_rate }

// The radios' speakers favor this pitch, so it's the one that's left after many times round.
const howl_hertz = 800.0
const howl_period = sample_rate / 800

// The station turns down anything that's louder than this.
const overload = 0.9

// `gain` is how much of a radio reaches the phone, and `pan` goes from -1 on her left to 1 on her
// right.
pub data Pickup { gain: F64 = 0.0, pan: F64 = 0.0 }

// `on_air` is all that the listeners get. The player also hears `side`, which is added on the right
// and taken away on the left.
pub data Sample { on_air: F64 = 0.0, side: F64 = 0.0 }
pub Sample is vector

pub type Airwaves {
  // The last second that the radios played, in a ring.
  played: List<F64> = List.filled(sample_rate, 0.0),
  now: Int = 0,
  pickups: List<Pickup> = [],
  peak: F64 = 0.0,
  ringing: F64 = 0.0,
  whistle: Oscillator = Oscillator {},
  squeal: Oscillator = Oscillator {},
  waver: Oscillator = Oscillator {},
  cabinet: Resonator = Resonator {},
  cone: Resonator = Resonator {},
}
  claim @played.size == sample_rate and 0 <= @now < sample_rate

pub fn Airwaves.new() -> Airwaves { Airwaves {} }

// Each radio is late by its own amount, from 0.35 to 0.61 seconds. That's always a whole number of
// the howl's periods, so that two radios never cancel each other's howl.
fn delay_of(radio: Int) -> Int { howl_period * (280 + 30 * (radio * 3 % 8)) }

// `speech` is what's new at the phone, and `swell` is what the echo meter shows.
pub fn Airwaves.next(edit self, speech: F64, pickups: [Pickup], swell: F64) -> Sample {
  var heard = @echoes(pickups)
  heard.on_air += speech + @ring(swell * min(math.sum_of(pickups, it => it.gain), 1.0))
  sample = heard * @compression(heard.on_air)
  from_speaker = @through_speaker(sample.on_air)
  @played[@now] = from_speaker
  @now = (@now + 1) % sample_rate
  sample
}

fn Airwaves.echoes(edit self, pickups: [Pickup]) -> Sample {
  while @pickups.size < pickups.size { @pickups.push(Pickup {}) }
  var total = Sample {}
  for radio, target in pickups {
    edit pickup = @pickups[radio]
    glide(edit pickup.gain, target.gain, 0.03)
    glide(edit pickup.pan, target.pan, 0.05)
    echo = pickup.gain * @played[(@now + sample_rate - delay_of(radio)) % sample_rate]
    total.on_air += echo
    total.side += echo * pickup.pan
  }

  total
}

// A loop this slow would take many seconds to become a pure tone. So a little of the tone is fed in
// as the meter nears its top, and the ear and the meter agree about when it's a howl. A wavering
// squeal on top keeps it from sounding like a test tone.
fn Airwaves.ring(edit self, swell: F64) -> F64 {
  glide(edit @ringing, swell.powi(7), 0.05)
  squeal_hertz = howl_hertz * (1.52 + 0.02 * @waver.sine(5.0))
  (0.6 * @whistle.sine(howl_hertz) + 0.25 * @squeal.sine(squeal_hertz)) * @ringing
}

fn Airwaves.compression(edit self, level: F64) -> F64 {
  glide(edit @peak, 0.0, 0.15)
  @peak = max(@peak, level.abs())
  overload / max(@peak, overload)
}

fn Airwaves.through_speaker(edit self, level: F64) -> F64 {
  boxy = @cabinet.filter(level, howl_hertz, 0.35)
  0.8 * boxy + 0.2 * @cone.filter(boxy, howl_hertz, 5.0)
}
