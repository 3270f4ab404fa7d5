// Ways for a test to measure a sound.
import math { tau }
import ./signal { sample_seconds }

// The root mean square.
pub fn loudness(samples: [F64]) -> F64 { (math.dot(samples, samples) / F64(samples.size)).sqrt() }

// The share of a sound's power that's in one steady tone.
pub fn purity(samples: [F64], hertz: F64) -> F64 {
  var sine = 0.0, cosine = 0.0
  for index, sample in samples {
    angle = (F64(index) * sample_seconds * hertz).floor_mod(1.0) * tau
    sine += sample * angle.sin()
    cosine += sample * angle.cos()
  }

  2.0 * (sine.hypot(cosine) / F64(samples.size) / loudness(samples)).powi(2)
}
