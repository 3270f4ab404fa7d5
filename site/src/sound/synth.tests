import ../callers/doris { doris }
import ../callers/lineup { callers }
import ../callers/robot
import ../rules/call { Call }
import ../rules/caller { Caller }
import ../rules/geometry { Vector, point }
import ../rules/house { House, Radio }
import ./cue { cue_for }
import ./ear { loudness, purity }
import ./effects { Effect }
import ./signal { sample_rate }

fn standing_at(caller: Caller, start: Vector, seconds: Int) -> List<Cue> {
  house = House { ..caller.house, start }
  var call = Call(house)
  List.filled_by(seconds * 60, _ => {
    call.step(house, Vector {})
    cue_for(caller, call)
  })
}

fn second(samples: [F32], index: Int) -> List<F64> {
  samples[index * sample_rate..(index + 1) * sample_rate].map(it => F64(it))
}

test "beside a radio, speech swells by under 9 dB into a howl, until she's cut off" {
  set_time_limit(120s)
  samples = record(standing_at(doris, point(370.0, 100.0), 10))
  expect purity(second(samples, 0), 800.0) < 0.1
  expect purity(second(samples, 5), 800.0) > 0.8
  expect loudness(second(samples, 5)) > 2.0 * loudness(second(samples, 0))
  for index in 1..10 {
    expect loudness(second(samples, index)) < 2.8 * loudness(second(samples, 0))
  }

  expect purity(second(samples, 9), 800.0) < 0.1
}

test "the pickups add up to the loop's gain, and come from where the sound does" {
  call = Call(doris.house)
  pickups = cue_for(doris, call).pickups
  expect pickups.map(it => it.gain).sum().is_near(call.loop_gain(), 1e-9)

  // The kitchen's arch is straight ahead, and the living room's door is on her right.
  expect pickups[0].pan == 0.0 and pickups[2].pan > 0.8
}

test "each switch chimes once, and a win has one fanfare" {
  heard = robot.play(doris.house).flat_map(call => cue_for(doris, call).effects)
  expect heard.filter(it => it is not :thump(_) | :knock(_))
    == [:switch(1), :switch(2), :switch(3), :fanfare]
}

// A second of sound, in which nobody speaks and no radio plays.
fn sound_of(effect: Effect) -> List<F64> {
  second(record([Cue { effects: [effect] }] + List.filled(59, Cue {})), 0)
}

test "each switch chimes a note higher than the last" {
  (count, hertz) = each((1, 523.25), (2, 587.33), (3, 659.26), (8, 1318.51))
  chime = sound_of(:switch(count))[1200..3600]
  expect loudness(chime) > 0.1 and purity(chime, hertz) > 0.9
}

test "a harder bump is louder, and soon dies away" {
  (soft, hard) = each((Effect.thump(100.0), Effect.thump(200.0)), (:knock(100.0), :knock(200.0)))
  expect (loudness(sound_of(hard)) / loudness(sound_of(soft))).is_near(2.0, 1e-3)
  expect loudness(sound_of(hard)[sample_rate / 2..]) == 0.0
}

fn swish_at(speed: F64) -> F64 { loudness(second(record(List.filled(60, Cue { speed })), 0)) }

test "her socks swish louder as she speeds up, and not at all when she's still" {
  expect swish_at(0.0) == 0.0 and 0.0 < 3.0 * swish_at(100.0) < swish_at(400.0) < 0.05
}

test "a howl is held to the same loudness in every house" {
  set_time_limit(120s)
  caller = callers[each(0..callers.size)]

  // She stands beside the strongest radio, and the switches have been moved out of her reach.
  set = caller.house.radios.max_by(it => it.model.power) else panic("every house has a radio")
  beside = set.position + (set.switch - set.position).with_length(60.0)
  radios = caller.house.radios.map(it => Radio { ..it, switch: Vector {} })
  helpless = Caller { ..caller, house: House { ..caller.house, radios } }
  samples = record(standing_at(helpless, beside, 6))
  expect purity(second(samples, 5), 800.0) > 0.8
  expect loudness(second(samples, 5)).is_near(0.35, 0.005)
  for index in 0..5 { expect loudness(second(samples, index)) < 0.365 }
}
