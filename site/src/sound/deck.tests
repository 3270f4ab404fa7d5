import ../callers/doris { doris }
import ../callers/robot
import ./airwaves { Pickup }
import ./cue { cue_for }
import ./ear { loudness, purity }
import ./synth { record }

const howl = Cue { mouth: :ah, pickups: [Pickup { gain: 1.5, pan: 0.8 }], swell: 1.0 }

// The left and the right channel.
fn output(edit deck: Deck, frames: Int) -> (List<F64>, List<F64>) {
  var block = List.filled(frames * 2, F32(0.0))
  deck.fill(edit block)
  (
    List.filled_by(frames, i => F64(block[2 * i])),
    List.filled_by(frames, i => F64(block[2 * i + 1])),
  )
}

// A deck that has been given the same cue for a second.
fn playing(cue: Cue, volume: F64 = 1.0, rate: Int = 48_000) -> Deck {
  var deck = Deck(F64(rate))
  deck.obey(:set_volume(volume))
  for _ in 0..10 {
    deck.obey(:follow(cue))
    _ = output(edit deck, rate / 10)
  }

  deck
}

test "a howl has the same pitch on any device, and is louder on the radio's side" {
  rate = each(16_000, 44_100, 96_000)
  var deck = playing(howl, rate: rate)
  (left, right) = output(edit deck, rate / 10)

  // `purity` takes the samples to be at our own rate.
  expect purity(right, 800.0 * 24_000.0 / F64(rate)) > 0.8
  expect loudness(right) > 1.5 * loudness(left)
}

test "a din far beyond any call's is held at the ceiling" {
  var deck = playing(Cue { ..howl, pickups: List.filled(8, Pickup { gain: 1e6 }) }, volume: 50.0)
  expect output(edit deck, 4800).0.map(it => F32(it.abs())).max() == 0.3
}

test "a real howl at full volume stays under the ceiling, so it isn't clipped" {
  var deck = playing(howl)
  expect output(edit deck, 4800).1.all(it => it.abs() < 0.28)
}

test "the volume scales the sound, down to nothing" {
  var full = playing(howl), half = playing(howl, volume: 0.5), off = playing(howl, volume: 0.0)
  expect (loudness(output(edit half, 480).0) / loudness(output(edit full, 480).0)).is_near(
    0.5,
    1e-3,
  )
  expect loudness(output(edit off, 480).0) == 0.0
}

test "it falls silent when it's told to stop, or soon after the cues do" {
  var stopped = playing(howl), starved = playing(howl)
  stopped.obey(:stop)
  expect loudness(output(edit stopped, 6000).0[4800..]) == 0.0
  expect loudness(output(edit starved, 24_000).0[14_400..]) == 0.0
}

test "the tape is the live call, sample for sample, but in mono" {
  set_time_limit(120s)
  cues = robot.play(doris.house)[..180].map(call => cue_for(doris, call))
  var live_deck = Deck(24_000.0), tape_deck = Deck(24_000.0)
  live_deck.obey(:set_volume(1.0))
  tape_deck.obey(:set_volume(1.0))
  tape_deck.obey(:load_tape(record(cues)))
  tape_deck.obey(:play_tape(0))
  for cue in cues {
    live_deck.obey(:follow(cue))
    (left, right) = output(edit live_deck, samples_a_tick)
    (taped_left, taped_right) = output(edit tape_deck, samples_a_tick)
    expect taped_left == taped_right
    for i, sample in taped_left { expect (sample - (left[i] + right[i]) / 2.0).abs() < 1e-6 }
  }
}

test "the tape plays from the tick that's asked for, and a new call takes over from it" {
  var deck = playing(Cue {}, rate: 24_000)
  deck.obey(:load_tape(List.filled_by(4000, i => F32(i / 400) / 10.0)))
  deck.obey(:play_tape(5))
  expect output(edit deck, 400).0[200].is_near(0.5 * headroom * 0.3, 1e-4)
  deck.obey(:follow(Cue {}))
  expect output(edit deck, 400).0[200] == 0.0
}

test "a new call is silent until its first cue, and then sounds as it would on a new deck" {
  var used = playing(howl), fresh = Deck(48_000.0)
  fresh.obey(:set_volume(1.0))
  is_replaying = each(false, true)
  if is_replaying {
    used.obey(:load_tape(List.filled(24_000, F32(0.5))))
    used.obey(:play_tape(0))
  }

  used.obey(:new_call)
  expect loudness(output(edit used, 1600).0) == 0.0
  used.obey(:follow(howl))
  fresh.obey(:follow(howl))
  expect output(edit used, 4800) == output(edit fresh, 4800)
}
