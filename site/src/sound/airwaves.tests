import ./ear { loudness, purity }
import ./signal { Noise }

// What goes out on the air after a beep that lasts a twentieth of a second.
fn after_beep(pickups: [Pickup], seconds: Int) -> List<Sample> {
  var airwaves = Airwaves(), tone = Oscillator {}
  List.filled_by(seconds * sample_rate, index => {
    beep = if index < 1200 { 0.1 * tone.sine(howl_hertz) } else { 0.0 }
    airwaves.next(beep, pickups, 0.0)
  })
}

// The loudness of a beep that starts at this sample, where the first one's is 1.
fn beep_at(samples: [Sample], start: Int) -> F64 {
  loudness(samples[start + 600..start + 1200].map(it => it.on_air)) / (0.005).sqrt()
}

test "an echo goes round again and again, by the same gain each time" {
  gain = each(0.0, 0.5, 1.3)
  samples = after_beep([Pickup { gain }], 2)
  for trips in 0..4 {
    expect beep_at(samples, trips * 8400).is_near(gain.powi(trips), 0.01)
    expect beep_at(samples, trips * 8400 + 4200) < 0.001
  }
}

test "each radio has its own delay, and repeats the other's echo too" {
  samples = after_beep([Pickup { gain: 0.5 }, Pickup { gain: 0.2 }], 1)
  expect beep_at(samples, 11_100).is_near(0.2, 0.01)
  expect beep_at(samples, 8400 + 11_100).is_near(2.0 * 0.5 * 0.2, 0.01)
}

test "a radio on her left is silent on the right" {
  samples = after_beep([Pickup { gain: 0.5, pan: -1.0 }], 1)
  expect loudness(samples[8400..9600].map(it => it.on_air + it.side)) < 0.001
}

test "when the meter says that it's a howl, it sounds like one" {
  var airwaves = Airwaves(), noise = Noise {}
  samples = List.filled_by(
    2 * sample_rate,
    _ => airwaves.next(noise.next() * 0.2, [Pickup { gain: 1.3 }], 1.0).on_air,
  )
  expect purity(samples[sample_rate..], howl_hertz) > 0.9
}

test "nothing whistles once no radio is heard, though the meter is still falling" {
  var airwaves = Airwaves()
  for _ in 0..sample_rate / 10 { expect airwaves.next(0.0, [Pickup {}], 1.0) == Sample {} }
}
