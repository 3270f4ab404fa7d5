import ../callers/doris { doris }
import ../callers/lineup { callers }
import ../callers/robot
import ../rules/geometry { Vector, point }
import ../rules/house { House, Model, radio }
import ../rules/samples

// One radio is eight meters to her left, behind a shut door. The other is a meter to her right.
fn far_and_near(near: Model = :transistor, switch: Vector = point(1100.0, 500.0)) -> House {
  house = samples.two_rooms()
  House { ..house, radios: house.radios + [radio("East", near, point(1000.0, 300.0), switch)] }
}

test "a radio behind a shut door sounds far quieter than the one beside her" {
  [far, near] = pickups_in(Call(far_and_near())) else panic("there are two radios")

  // They lose 23.1 dB and 1.2, so their gains are 0.099 and 1.230, and the loop's is 1.234.
  expect far.gain.is_near(0.0918, 1e-4) and near.gain.is_near(1.1424, 1e-4)
  expect far.pan == -0.85 and near.pan == 0.85
}

test "a radio that's off is silent, and the other doesn't take over its share" {
  house = far_and_near(switch: point(900.0, 300.0))
  var call = Call(house)
  call.step(house, Vector {})
  [far, near] = pickups_in(call) else panic("there are two radios")
  expect near.gain == 0.0 and far.gain.is_near(0.0989, 1e-4)
}

test "the sound's loop overloads where the meter's does" {
  call = Call(far_and_near(near: :radiogram))
  expect call.loop_gain() > 1.7
  expect pickups_in(call).map(it => it.gain).sum().is_near(1.55, 1e-9)
}

test "no radio is heard once the host has hung up, which is heard once" {
  house = far_and_near(near: :radiogram)
  var call = Call(house)
  while call.ending is none { call.step(house, Vector {}) }
  cue = cue_for(doris, call)
  expect cue.pickups.map(it => it.gain) == [0.0, 0.0] and cue.effects == [:hang_up]
  call.step(house, Vector {})
  expect cue_for(doris, call).effects == []
}

test "all through every house, the sound agrees with the dials, radio by radio" {
  set_time_limit(120s)
  caller = callers[each(0..callers.size)]
  for call in robot.play(caller.house) {
    cue = cue_for(caller, call)
    expect cue.swell == call.feedback.swell() and cue.speed == call.body.velocity.length()
    heard = cue.pickups.map(it => it.gain)
    expect heard.size == caller.house.radios.size
    expect heard.sum().is_near(min(call.loop_gain(), 1.55), 1e-9)
    for one, gain in heard {
      expect (gain > 0.0) == call.switches.is_on(one)
      for other in 0..one {
        expect (gain * call.gain_from(other)).is_near(heard[other] * call.gain_from(one), 1e-9)
      }
    }
  }
}

// The cues of a call in which she's steered one way throughout.
fn cues_of(house: House, steering: Vector, ticks: Int) -> List<Cue> {
  var call = Call(house)
  List.filled_by(ticks, _ => {
    call.step(house, steering)
    cue_for(doris, call)
  })
}

test "a door knocks and a wall thumps, but leaning on one makes no noise" {
  house = samples.two_rooms()
  at_door = cues_of(house, point(-1.0, 0.0), 70).flat_map(cue => cue.effects)
  expect at_door.first() is some(:knock(speed)) and speed > 300.0

  at_wall = cues_of(house, point(1.0, 0.0), 300)
  expect at_wall.flat_map(cue => cue.effects) is [:thump(first), :thump(second), ..]
    and first > 300.0 > second
  expect at_wall[240..].all(cue => cue.effects.is_empty())
}

test "the host speaks low and she speaks high, with a rest between" {
  cues = cues_of(doris.house, Vector {}, 150)

  // These are the "o" of his "Doris", the pause after his line, and the "e" of her "Hello".
  expect [cues[4].mouth, cues[120].mouth, cues[140].mouth] == [:oh, :resting, :eh]
  expect 105.0 < cues[4].pitch < 140.0 and 235.0 < cues[140].pitch < 300.0
}

test "her socks aren't heard once the news has begun, though she's still sliding" {
  house = samples.two_rooms()
  var call = Call(house)
  for _ in 0..5370 { call.step(house, Vector {}) }
  while call.ending is none { call.step(house, point(0.0, 1.0)) }
  expect call.ending?.outcome == :out_of_time and call.body.velocity.length() > 250.0
  expect cue_for(doris, call).speed == 0.0
}
