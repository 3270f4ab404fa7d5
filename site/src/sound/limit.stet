// The volume limit. Every sample that leaves the page goes through `limited` last.

// This is about 10 dB below the most that the device can play.
pub const ceiling: F32 = 0.3

// A `level` of 1 comes out at the ceiling. One that isn't a number comes out as silence.
pub fn limited(level: F64) -> F32 {
  claim is_comfortable(result)

  scaled = F32(level) * ceiling
  if scaled.is_nan() { 0.0 } else { scaled.clamp(-ceiling, ceiling) }
}

// The number is written again here, so that raising the ceiling by mistake breaks the proof.
pub spec fn is_comfortable(sample: F32) -> Bool { -0.3 <= sample <= 0.3 }

expect limited(0.5) == 0.15 and limited(-0.5) == -0.15
expect limited(1e300) == 0.3 and limited(-F64.infinity()) == -0.3 and limited(F64.nan()) == 0.0
