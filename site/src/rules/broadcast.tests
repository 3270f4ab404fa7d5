import ./call { Ending }
import ./echo { gain_of }
import ./geometry { point, rect }
import ./house { Room, radio }
import ./scorebook { Scorebook }

const her_spot = point(100.0, 100.0)
const far_off = point(9000.0, 100.0)

// She never moves in these tests. The house changes round her, so that each tick goes as it's told.
// The switches from `first` up to `pressed` are under her feet, and the last radio may be at her
// ear.
fn house_with(radios: Size, first: Int = 0, pressed: Int = 0, is_loud: Bool = false) -> House {
  House {
    start: her_spot,
    rooms: [Room { area: rect(0.0, 0.0, 9100.0, 200.0), flooring: :oak }],
    radios: List.filled_by(radios, index => {
      position = if is_loud and index == radios - 1 { point(185.0, 100.0) } else { far_off }
      radio("Set", :radiogram, position, if first <= index < pressed { her_spot } else { far_off })
    }),
  }
}

fn radios_in(broadcast: Broadcast) -> Size { 4 + broadcast.call_index() }
fn new_show() -> Broadcast { Broadcast(house_with(4)) }

fn take_next(edit broadcast: Broadcast) { broadcast.go_on_to(house_with(radios_in(broadcast) + 1)) }

fn ring_back(edit broadcast: Broadcast) { broadcast.ring_back(house_with(radios_in(broadcast))) }

fn run_tick(edit broadcast: Broadcast, pressed: Int = 0, is_loud: Bool = false) {
  broadcast.step(house_with(radios_in(broadcast), pressed: pressed, is_loud: is_loud), Vector {})
}

fn run_until(edit broadcast: Broadcast, tick: Int) {
  while broadcast.call.tick < tick { run_tick(edit broadcast) }
}

fn press_at(edit broadcast: Broadcast, radio: Int, seconds: Int) {
  run_until(edit broadcast, seconds * 60 - 1)
  broadcast.step(house_with(radios_in(broadcast), first: radio, pressed: radio + 1), Vector {})
}

// Her last tick of howl is the one at which she reaches the last switch.
fn clear(edit broadcast: Broadcast, howl_ticks: Int = 0) {
  while broadcast.call.feedback.howled_ticks < howl_ticks - 1 {
    run_tick(edit broadcast, is_loud: true)
  }

  run_tick(edit broadcast, pressed: 8)
  expect broadcast.call.ending?.outcome == :cleared
    and broadcast.call.feedback.howled_ticks == howl_ticks

  // A howl rings on into the last words.
  for _ in 0..100 { run_tick(edit broadcast) }
  expect howl_ticks == 0 or broadcast.call.feedback.howled_ticks > howl_ticks
}

fn howl_to_the_end(edit broadcast: Broadcast) {
  while broadcast.call.ending is none { run_tick(edit broadcast, is_loud: true) }
  expect broadcast.call.ending?.outcome == :cut_off
}

// This goes on into his last words.
fn hang_up_at(edit broadcast: Broadcast, seconds: Int) {
  var rehearsal = copy broadcast
  howl_to_the_end(edit rehearsal)
  run_until(edit broadcast, seconds * 60 - (rehearsal.call.tick - broadcast.call.tick))
  howl_to_the_end(edit broadcast)
  expect broadcast.call.tick == seconds * 60
  run_until(edit broadcast, seconds * 60 + 100)
}

fn clear_at(edit broadcast: Broadcast, seconds: Int) {
  run_until(edit broadcast, seconds * 60 - 1)
  clear(edit broadcast)
}

test "she's 5 dB up after 25 seconds of the fourth call, and the fifth starts 4 dB up" {
  var broadcast = new_show()
  for _ in 0..3 {
    clear(edit broadcast)
    take_next(edit broadcast)
  }

  run_until(edit broadcast, 25 * 60)
  expect broadcast.call.boost().is_near(gain_of(5.0), 1e-9)
  clear(edit broadcast)
  take_next(edit broadcast)
  expect broadcast.call.boost().is_near(gain_of(4.0), 1e-9)
}

test "the host's patience lasts the whole show, and howl after a last switch costs nothing" {
  var broadcast = new_show()
  for (howl_ticks, left) in [(0, 240), (90, 150), (0, 210), (120, 90)] {
    clear(edit broadcast, howl_ticks: howl_ticks)
    expect broadcast.call.patience == left
    take_next(edit broadcast)
    expect broadcast.call.patience == left and broadcast.call.feedback.swell() == 0.0
  }

  run_tick(edit broadcast, pressed: 3)
  howl_to_the_end(edit broadcast)
  expect broadcast.call.feedback.howled_ticks == 90 and broadcast.score().radios == 25
}

test "a win at the tick when his patience runs out leaves none for the next call" {
  var broadcast = new_show()
  clear(edit broadcast, howl_ticks: 240)
  take_next(edit broadcast)
  run_until(edit broadcast, 600)
  expect broadcast.call.patience == 0 and broadcast.call.ending is none
  if each(true, false) {
    howl_to_the_end(edit broadcast)
    expect broadcast.call.feedback.howled_ticks == 1
  } else {
    clear(edit broadcast)
    take_next(edit broadcast)
    expect broadcast.call.patience == 60
  }
}

test "the score's time runs to the last radio, and leaves out the last words" {
  var broadcast = new_show()
  run_until(edit broadcast, 12 * 60 - 1)
  expect broadcast.score() == Score { radios: 0, ticks: 0 }
  clear(edit broadcast)
  take_next(edit broadcast)
  run_until(edit broadcast, 5 * 60 - 1)
  expect broadcast.score() == Score { radios: 4, ticks: 12 * 60 }

  // She stays on the switch, and still has 90 seconds for this call.
  while broadcast.call.ending is none { run_tick(edit broadcast, pressed: 1) }
  expect broadcast.call.ending == Ending { outcome: :out_of_time, tick: 90 * 60 }
  expect broadcast.score() == Score { radios: 5, ticks: 17 * 60 }
}

type Radios = Int where 1 <= it <= 8
type Move = wait(ticks: u8) | press(Radios)

test "the score adds up each call's radios, and its time to its last switch" (moves: List<Move>) {
  var broadcast = new_show(), calls_won = Score { radios: 0, ticks: 0 }
  for move in moves {
    match move {
      :wait(ticks) => run_until(edit broadcast, broadcast.call.tick + ticks)
      :press(radios) => run_tick(edit broadcast, pressed: radios)
    }

    expected = Score {
      radios: calls_won.radios + broadcast.call.switches.off_count,
      ticks: calls_won.ticks + broadcast.call.switches.last_tick(),
      is_won: calls_won.radios + broadcast.call.switches.off_count == 30,
    }

    expect broadcast.score() == expected
    if broadcast.call.ending?.outcome == :cleared and broadcast.call_index() < 4 {
      calls_won = expected
      run_until(edit broadcast, broadcast.call.tick + 10)
      take_next(edit broadcast)
      expect broadcast.score() == expected
    }
  }
}

// She clears the first call in 12 seconds, and he hangs up 10 seconds into the second. Three
// seconds into that one, she may switch off its first radio.
fn lost_second_call(has_scored: Bool) -> Broadcast {
  var broadcast = new_show()
  clear_at(edit broadcast, 12)
  take_next(edit broadcast)
  if has_scored { press_at(edit broadcast, 0, 3) }
  hang_up_at(edit broadcast, 10)
  broadcast
}

test "she's rung back to the call as it began, with two seconds of patience, and only once" {
  var broadcast = lost_second_call(false)
  expect broadcast.score() == Score { radios: 4, ticks: 12 * 60 } and broadcast.can_ring_back()
  ring_back(edit broadcast)
  expect broadcast.call_index() == 1
    and broadcast.call == Call(house_with(5), patience: 120, lift: 1)
  expect broadcast.score() == Score { radios: 4, ticks: 12 * 60 }

  clear_at(edit broadcast, 15)
  expect broadcast.score() == Score { radios: 9, ticks: 37 * 60 } and broadcast.call.patience == 180
  take_next(edit broadcast)
  expect broadcast.call.lift == 2
  howl_to_the_end(edit broadcast)
  expect not broadcast.can_ring_back()
}

test "a radio from the lost try stays in the score, though it's playing again" {
  var broadcast = lost_second_call(true)
  expect broadcast.score() == Score { radios: 5, ticks: 15 * 60 }
  ring_back(edit broadcast)
  expect broadcast.call.switches.off_count == 0 and broadcast.score().radios == 5
  howl_to_the_end(edit broadcast)
  expect broadcast.call.feedback.howled_ticks == 120 and not broadcast.can_ring_back()
  expect broadcast.score() == Score { radios: 5, ticks: 15 * 60 }
}

test "all of the lost try is in the time of a radio that's scored later" {
  var broadcast = lost_second_call(true)
  ring_back(edit broadcast)
  press_at(edit broadcast, 1, 4)
  run_until(edit broadcast, 90 * 60)
  expect broadcast.call.ending == Ending { outcome: :out_of_time, tick: 90 * 60 }
  expect broadcast.score() == Score { radios: 6, ticks: 26 * 60 }
}

test "a radio that's switched off in both tries is scored once, at the first time" {
  var broadcast = lost_second_call(true)
  ring_back(edit broadcast)
  for radio in 1..5 { press_at(edit broadcast, radio, radio) }
  expect broadcast.score() == Score { radios: 9, ticks: 26 * 60 } and broadcast.call.ending is none

  // She still has to reach it, and the time that takes only counts toward later radios.
  press_at(edit broadcast, 0, 8)
  expect broadcast.call.ending?.outcome == :cleared
  take_next(edit broadcast)
  expect broadcast.score() == Score { radios: 9, ticks: 26 * 60 }
  press_at(edit broadcast, 0, 1)
  expect broadcast.score() == Score { radios: 10, ticks: 31 * 60 }
}

test "he comes back with two seconds however few he had, and a howl in this try earns none" {
  var broadcast = new_show()
  clear(edit broadcast, howl_ticks: 200)
  take_next(edit broadcast)
  howl_to_the_end(edit broadcast)
  ring_back(edit broadcast)
  clear(edit broadcast, howl_ticks: 30)
  expect broadcast.call.patience == 90
}

test "she can't be rung back during a call, after a win, or after the news" {
  var broadcast = new_show()
  expect not broadcast.can_ring_back()
  if each(true, false) { clear(edit broadcast) } else { run_until(edit broadcast, 90 * 60) }
  expect broadcast.call.ending is not none and not broadcast.can_ring_back()
}

// The first four calls take 15 seconds each.
fn at_fifth_call() -> Broadcast {
  var broadcast = new_show()
  for _ in 0..4 {
    clear_at(edit broadcast, 15)
    take_next(edit broadcast)
  }

  broadcast
}

fn won_in(ticks: Int) -> Broadcast {
  var broadcast = at_fifth_call()
  run_until(edit broadcast, ticks - 60 * 60 - 1)
  clear(edit broadcast)
  broadcast
}

// He hangs up 20 seconds into the fifth call, with one radio left. She's rung back, and switches
// off only that one, at this time on the air.
fn rung_back_for_last_radio(ticks: Int) -> Broadcast {
  var broadcast = at_fifth_call()
  run_tick(edit broadcast, pressed: 7)
  hang_up_at(edit broadcast, 20)
  ring_back(edit broadcast)
  run_until(edit broadcast, ticks - 80 * 60 - 1)
  broadcast.step(house_with(8, first: 7, pressed: 8), Vector {})
  broadcast
}

fn lost_with_all_scored_in(ticks: Int) -> Broadcast {
  var broadcast = rung_back_for_last_radio(ticks)
  run_until(edit broadcast, 90 * 60)
  expect broadcast.call.ending?.outcome == :out_of_time and broadcast.score().radios == 30
  broadcast
}

test "a show is won when its fifth house is cleared, and not when its last radio is scored" {
  expect not at_fifth_call().score().is_won
  var broadcast = rung_back_for_last_radio(6000)
  expect broadcast.score() == Score { radios: 30, ticks: 6000, is_won: false }
  clear_at(edit broadcast, 30)
  expect broadcast.score() == Score { radios: 30, ticks: 6000, is_won: true }
}

test "a lost show with 30 radios in 85.5 s doesn't replace a win in 113.7 s" {
  var book = Scorebook()
  book.record(2, won_in(6822).score())
  book.record(2, lost_with_all_scored_in(5130).score())
  expect book.best_for(2)?.ticks == 6822
}

type Play = dawdle(ticks: u8) | reach(radio: Radios) | reach_all | howl

test "the score is the different radios that went off, up to the last of them" (plays: List<Play>) {
  var broadcast = new_show(), seen = Set<(Int, Int)>(), expected = Score { radios: 0, ticks: 0 }
  var ticks_before = 0, hang_ups = 0
  for play in plays {
    radios = radios_in(broadcast)
    match play {
      :dawdle(ticks) => run_until(edit broadcast, broadcast.call.tick + ticks)
      :reach(radio) =>
        broadcast.step(house_with(radios, first: radio - 1, pressed: radio), Vector {})
      :reach_all => run_tick(edit broadcast, pressed: 8)
      :howl => if broadcast.call.switches.is_on(radios - 1) and broadcast.call.tick < 80 * 60 {
        howl_to_the_end(edit broadcast)
      }
    }

    for radio, off_at in broadcast.call.switches.off_at {
      if off_at is some(tick) and not seen.has((broadcast.call_index(), radio)) {
        seen.add((broadcast.call_index(), radio))
        expected = Score { radios: seen.size, ticks: ticks_before + tick }
      }
    }

    expected.is_won = radios == 8 and broadcast.call.switches.off_count == 8
    expect broadcast.score() == expected
    ending = broadcast.call.ending else continue
    ticks_before += ending.tick
    if ending.outcome == :cut_off { hang_ups += 1 }
    expect broadcast.can_ring_back() == (ending.outcome == :cut_off and hang_ups == 1)
    expect broadcast.has_next_call() == (ending.outcome == :cleared and radios < 8)
    if broadcast.can_ring_back() {
      ring_back(edit broadcast)
    } else if ending.outcome == :cleared and broadcast.call_index() < 4 {
      take_next(edit broadcast)
    } else {
      return
    }

    expect broadcast.score() == expected
  }
}
