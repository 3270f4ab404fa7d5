// A babbling voice. It's a buzz and a hiss, shaped by a mouth that moves from letter to letter.
import ../rules/script { Speech }
import ./signal { Noise, Oscillator, Resonator, glide }

// A mouth has a `low` and a `high` resonance, in hertz. `buzz` and `hiss` are how much of each it
// lets out.
pub table Mouth | low: F64 | high: F64 | buzz: F64 | hiss: F64 {
  resting       | 500.0    | 1500.0    | 0.0       | 0.0
  ah            | 850.0    | 1400.0    | 1.0       | 0.0
  eh            | 580.0    | 2200.0    | 0.9       | 0.0
  ee            | 380.0    | 2600.0    | 0.8       | 0.0
  oh            | 560.0    | 950.0     | 0.9       | 0.0
  oo            | 390.0    | 900.0     | 0.7       | 0.0
  hum           | 280.0    | 1200.0    | 0.35      | 0.0
  purr          | 420.0    | 1350.0    | 0.55      | 0.0
  thud          | 260.0    | 1700.0    | 0.15      | 0.03
  tut           | 400.0    | 1900.0    | 0.0       | 0.07
  hush          | 400.0    | 2700.0    | 0.0       | 0.2
}

pub table mouth_for(letter: u8) -> Mouth {
  'a'                             => :ah
  'e'                             => :eh
  'i' or 'y'                      => :ee
  'o'                             => :oh
  'u' or 'w'                      => :oo
  'm' or 'n'                      => :hum
  'l' or 'r'                      => :purr
  'b' or 'd' or 'g' or 'j' or 'v' => :thud
  'c' or 'f' or 'h' or 'k' or 'p' or 'q' or 't' => :tut
  's' or 'x' or 'z'               => :hush
  else                            => :resting
}

// What to multiply her pitch by. A sentence lilts as it goes, and sinks toward its end unless it's
// a question.
pub fn intonation(speech: Speech) -> F64 {
  text = speech.sentence.text
  progress = min(F64(speech.letters) / F64(text.size), 1.0)
  lilt =
    0.11 * (F64(speech.letters) * 0.8).sin() + 0.06 * (F64(speech.letters + text.size) * 0.31).sin()
  rise = if text.ends_with("?") { 0.55 * progress.powi(8) } else { 0.0 }
  1.1 - 0.22 * progress + lilt + rise
}

pub data Voice {
  pitch: F64 = 150.0,
  low: F64 = 500.0,
  high: F64 = 1500.0,
  buzz: F64 = 0.0,
  hiss: F64 = 0.0,
  cords: Oscillator = Oscillator {},
  quaver: Oscillator = Oscillator {},
  breath: Noise = Noise {},
  throat: Resonator = Resonator {},
  tongue: Resonator = Resonator {},
  teeth: Resonator = Resonator {},
}

pub fn Voice.next(edit self, mouth: Mouth, pitch: F64) -> F64 {
  glide(edit @pitch, pitch, 0.04)
  glide(edit @low, mouth.low, 0.02)
  glide(edit @high, mouth.high, 0.02)
  glide(edit @buzz, mouth.buzz, 0.014)
  glide(edit @hiss, mouth.hiss, 0.008)
  wobble = 1.0 + 0.015 * @quaver.sine(6.0)
  buzz = pulse(@cords.next(@pitch * wobble)) * @buzz
  @throat.filter(buzz, @low, 4.0)
    + @tongue.filter(buzz, @high, 7.0) * 1.5
    + @teeth.filter(@breath.next() * @hiss, @high * 1.4, 3.0)
}

// Vocal cords open slowly and snap shut. The snap takes a moment, since a sheer drop sounds harsh.
fn pulse(phase: F64) -> F64 {
  snap = 0.04
  min(phase / (1.0 - snap), (1.0 - phase) / snap) * 2.0 - 1.0
}
