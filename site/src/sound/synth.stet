// Turns cues into sound, for the live call and for its recording alike.
import ./airwaves { Airwaves, Sample }
import ./cue { Cue }
import ./effects { Note }
import ./signal { Noise, Resonator, glide, samples_a_tick }
import ./voice { Voice }

const voice_level = 1.6
const sock_level = 0.0002

// A steady tone seems far louder than speech with the same peaks. So the output's root mean square
// is held to this, and a volume that suits her voice suits the howl too.
pub const loudest = 0.35

pub type Synth {
  cue: Cue = Cue {},
  voice: Voice = Voice {},
  notes: List<Note> = [],
  wool: Noise = Noise {},
  floor: Resonator = Resonator {},
  airwaves: Airwaves = Airwaves(),
  power: F64 = 0.0,
}

pub fn Synth.new() -> Synth { Synth {} }

pub fn Synth.follow(edit self, take cue: Cue) {
  for effect in cue.effects { @notes.append(effect.notes()) }
  @cue = cue
}

pub fn Synth.next(edit self) -> Sample {
  speech = @voice.next(@cue.mouth, @cue.pitch) * voice_level
  swish = @floor.filter(@wool.next() * @cue.speed * sock_level, 900.0 + @cue.speed * 2.0, 1.5)
  sample = @airwaves.next(speech + swish + effects.play(edit @notes), @cue.pickups, @cue.swell)
  glide(edit @power, sample.on_air * sample.on_air, 0.05)
  sample * (loudest / max(@power.sqrt(), loudest))
}

// What the listeners heard, given a cue for each tick.
pub fn record(cues: [Cue]) -> List<F32> {
  var synth = Synth(), samples = List<F32>()
  for cue in cues {
    synth.follow(cue)
    for _ in 0..samples_a_tick { samples.push(F32(synth.next().on_air)) }
  }

  samples
}
