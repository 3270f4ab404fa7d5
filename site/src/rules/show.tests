import ./call { Ending }
import ./echo { gain_of }
import ./geometry { point, rect }
import ./house { Room, radio }
import ./scorebook { Scorebook }

const her_spot = point(100.0, 100.0)
const far_off = point(9000.0, 100.0)

// She never moves in these tests. The house changes round her, so that each tick goes as it's told.
// The switches from `first` up to `pressed` are under her feet, and the last radio may be at her
// ear.
fn house_with(radios: Size, first: Int = 0, pressed: Int = 0, is_loud: Bool = false) -> House {
  House {
    start: her_spot,
    rooms: [Room { area: rect(0.0, 0.0, 9100.0, 200.0), flooring: :oak }],
    radios: List.filled_by(radios, index => {
      position = if is_loud and index == radios - 1 { point(185.0, 100.0) } else { far_off }
      radio("Set", :radiogram, position, if first <= index < pressed { her_spot } else { far_off })
    }),
  }
}

fn new_show() -> Show { Show(house_with(4)) }
fn take_next(edit show: Show) { show.go_on_to(house_with(5 + show.turn())) }
fn ring_back(edit show: Show) { show.ring_back(house_with(4 + show.turn())) }

fn run_tick(edit show: Show, pressed: Int = 0, is_loud: Bool = false) {
  show.step(house_with(4 + show.turn(), pressed: pressed, is_loud: is_loud), Vector {})
}

fn run_until(edit show: Show, tick: Int) {
  while show.call.tick < tick { run_tick(edit show) }
}

fn press_at(edit show: Show, radio: Int, seconds: Int) {
  run_until(edit show, seconds * 60 - 1)
  show.step(house_with(4 + show.turn(), first: radio, pressed: radio + 1), Vector {})
}

// Her last tick of howl is the one at which she reaches the last switch.
fn clear(edit show: Show, howl_ticks: Int = 0) {
  while show.call.feedback.howled_ticks < howl_ticks - 1 { run_tick(edit show, is_loud: true) }
  run_tick(edit show, pressed: 8)
  expect show.call.ending?.outcome == :cleared and show.call.feedback.howled_ticks == howl_ticks

  // A howl rings on into the last words.
  for _ in 0..100 { run_tick(edit show) }
  expect howl_ticks == 0 or show.call.feedback.howled_ticks > howl_ticks
}

fn howl_to_the_end(edit show: Show) {
  while show.call.ending is none { run_tick(edit show, is_loud: true) }
  expect show.call.ending?.outcome == :cut_off
}

// This goes on into his last words.
fn hang_up_at(edit show: Show, seconds: Int) {
  var rehearsal = copy show
  howl_to_the_end(edit rehearsal)
  run_until(edit show, seconds * 60 - (rehearsal.call.tick - show.call.tick))
  howl_to_the_end(edit show)
  expect show.call.tick == seconds * 60
  run_until(edit show, seconds * 60 + 100)
}

fn clear_at(edit show: Show, seconds: Int) {
  run_until(edit show, seconds * 60 - 1)
  clear(edit show)
}

test "she's 5 dB up after 25 seconds of the fourth call, and the fifth starts 4 dB up" {
  var show = new_show()
  for _ in 0..3 {
    clear(edit show)
    take_next(edit show)
  }

  run_until(edit show, 25 * 60)
  expect show.call.boost().is_near(gain_of(5.0), 1e-9)
  clear(edit show)
  take_next(edit show)
  expect show.call.boost().is_near(gain_of(4.0), 1e-9)
}

test "the host's patience lasts the whole show, and howl after a last switch costs nothing" {
  var show = new_show()
  for (howl_ticks, left) in [(0, 240), (90, 150), (0, 210), (120, 90)] {
    clear(edit show, howl_ticks: howl_ticks)
    expect show.call.patience == left
    take_next(edit show)
    expect show.call.patience == left and show.call.feedback.swell() == 0.0
  }

  run_tick(edit show, pressed: 3)
  howl_to_the_end(edit show)
  expect show.call.feedback.howled_ticks == 90 and show.score().radios == 25
}

test "a win at the tick when his patience runs out leaves none for the next call" {
  var show = new_show()
  clear(edit show, howl_ticks: 240)
  take_next(edit show)
  run_until(edit show, 600)
  expect show.call.patience == 0 and show.call.ending is none
  if each(true, false) {
    howl_to_the_end(edit show)
    expect show.call.feedback.howled_ticks == 1
  } else {
    clear(edit show)
    take_next(edit show)
    expect show.call.patience == 60
  }
}

test "the score's time runs to the last radio, and leaves out the last words" {
  var show = new_show()
  run_until(edit show, 12 * 60 - 1)
  expect show.score() == Score { radios: 0, ticks: 0 }
  clear(edit show)
  take_next(edit show)
  run_until(edit show, 5 * 60 - 1)
  expect show.score() == Score { radios: 4, ticks: 12 * 60 }

  // She stays on the switch, and still has 90 seconds for this call.
  while show.call.ending is none { run_tick(edit show, pressed: 1) }
  expect show.call.ending == Ending { outcome: :out_of_time, tick: 90 * 60 }
  expect show.score() == Score { radios: 5, ticks: 17 * 60 }
}

type Radios = Int where 1 <= it <= 8
type Move = wait(ticks: u8) | press(Radios)

test "the score adds up each call's radios, and its time to its last switch" (moves: List<Move>) {
  var show = new_show(), calls_won = Score { radios: 0, ticks: 0 }
  for move in moves {
    match move {
      :wait(ticks) => run_until(edit show, show.call.tick + ticks)
      :press(radios) => run_tick(edit show, pressed: radios)
    }

    expected = Score {
      radios: calls_won.radios + show.call.switches.off_count,
      ticks: calls_won.ticks + show.call.switches.last_tick(),
      is_won: calls_won.radios + show.call.switches.off_count == 30,
    }

    expect show.score() == expected
    if show.call.ending?.outcome == :cleared and show.turn() < 4 {
      calls_won = expected
      run_until(edit show, show.call.tick + 10)
      take_next(edit show)
      expect show.score() == expected
    }
  }
}

// She clears the first call in 12 seconds, and he hangs up 10 seconds into the second. Three
// seconds into that one, she may switch off its first radio.
fn lost_second_call(has_scored: Bool) -> Show {
  var show = new_show()
  clear_at(edit show, 12)
  take_next(edit show)
  if has_scored { press_at(edit show, 0, 3) }
  hang_up_at(edit show, 10)
  show
}

test "she's rung back to the call as it began, with two seconds of patience, and only once" {
  var show = lost_second_call(false)
  expect show.score() == Score { radios: 4, ticks: 12 * 60 } and show.can_ring_back()
  ring_back(edit show)
  expect show.turn() == 1 and show.call == Call(house_with(5), patience: 120, lift: 1)
  expect show.score() == Score { radios: 4, ticks: 12 * 60 }

  clear_at(edit show, 15)
  expect show.score() == Score { radios: 9, ticks: 37 * 60 } and show.call.patience == 180
  take_next(edit show)
  expect show.call.lift == 2
  howl_to_the_end(edit show)
  expect not show.can_ring_back()
}

test "a radio from the lost try stays in the score, though it's playing again" {
  var show = lost_second_call(true)
  expect show.score() == Score { radios: 5, ticks: 15 * 60 }
  ring_back(edit show)
  expect show.call.switches.off_count == 0 and show.score().radios == 5
  howl_to_the_end(edit show)
  expect show.call.feedback.howled_ticks == 120 and not show.can_ring_back()
  expect show.score() == Score { radios: 5, ticks: 15 * 60 }
}

test "all of the lost try is in the time of a radio that's scored later" {
  var show = lost_second_call(true)
  ring_back(edit show)
  press_at(edit show, 1, 4)
  run_until(edit show, 90 * 60)
  expect show.call.ending == Ending { outcome: :out_of_time, tick: 90 * 60 }
  expect show.score() == Score { radios: 6, ticks: 26 * 60 }
}

test "a radio that's switched off in both tries is scored once, at the first time" {
  var show = lost_second_call(true)
  ring_back(edit show)
  for radio in 1..5 { press_at(edit show, radio, radio) }
  expect show.score() == Score { radios: 9, ticks: 26 * 60 } and show.call.ending is none

  // She still has to reach it, and the time that takes only counts toward later radios.
  press_at(edit show, 0, 8)
  expect show.call.ending?.outcome == :cleared
  take_next(edit show)
  expect show.score() == Score { radios: 9, ticks: 26 * 60 }
  press_at(edit show, 0, 1)
  expect show.score() == Score { radios: 10, ticks: 31 * 60 }
}

test "he comes back with two seconds however few he had, and a howl in this try earns none" {
  var show = new_show()
  clear(edit show, howl_ticks: 200)
  take_next(edit show)
  howl_to_the_end(edit show)
  ring_back(edit show)
  clear(edit show, howl_ticks: 30)
  expect show.call.patience == 90
}

test "she can't be rung back during a call, after a win, or after the news" {
  var show = new_show()
  expect not show.can_ring_back()
  if each(true, false) { clear(edit show) } else { run_until(edit show, 90 * 60) }
  expect show.call.ending is not none and not show.can_ring_back()
}

// The first four calls take 15 seconds each.
fn at_fifth_call() -> Show {
  var show = new_show()
  for _ in 0..4 {
    clear_at(edit show, 15)
    take_next(edit show)
  }

  show
}

fn won_in(ticks: Int) -> Show {
  var show = at_fifth_call()
  run_until(edit show, ticks - 60 * 60 - 1)
  clear(edit show)
  show
}

// He hangs up 20 seconds into the fifth call, with one radio left. She's rung back, and switches
// off only that one, at this time on the air.
fn rung_back_for_last_radio(ticks: Int) -> Show {
  var show = at_fifth_call()
  run_tick(edit show, pressed: 7)
  hang_up_at(edit show, 20)
  ring_back(edit show)
  run_until(edit show, ticks - 80 * 60 - 1)
  show.step(house_with(8, first: 7, pressed: 8), Vector {})
  show
}

fn lost_with_all_scored_in(ticks: Int) -> Show {
  var show = rung_back_for_last_radio(ticks)
  run_until(edit show, 90 * 60)
  expect show.call.ending?.outcome == :out_of_time and show.score().radios == 30
  show
}

test "a show is won when its fifth house is cleared, and not when its last radio is scored" {
  expect not at_fifth_call().score().is_won
  var show = rung_back_for_last_radio(6000)
  expect show.score() == Score { radios: 30, ticks: 6000, is_won: false }
  clear_at(edit show, 30)
  expect show.score() == Score { radios: 30, ticks: 6000, is_won: true }
}

test "a lost show with 30 radios in 85.5 s doesn't replace a win in 113.7 s" {
  var book = Scorebook()
  book.record(2, won_in(6822).score())
  book.record(2, lost_with_all_scored_in(5130).score())
  expect book.best_for(2)?.ticks == 6822
}

type Play = dawdle(ticks: u8) | reach(radio: Radios) | reach_all | howl

test "the score is the different radios that went off, up to the last of them" (plays: List<Play>) {
  var show = new_show(), seen = Set<(Int, Int)>(), expected = Score { radios: 0, ticks: 0 }
  var ticks_before = 0, hang_ups = 0
  for play in plays {
    radios = 4 + show.turn()
    match play {
      :dawdle(ticks) => run_until(edit show, show.call.tick + ticks)
      :reach(radio) => show.step(house_with(radios, first: radio - 1, pressed: radio), Vector {})
      :reach_all => run_tick(edit show, pressed: 8)
      :howl => if show.call.switches.is_on(radios - 1) and show.call.tick < 80 * 60 {
        howl_to_the_end(edit show)
      }
    }

    for radio, off_at in show.call.switches.off_at {
      if off_at is some(tick) and not seen.has((show.turn(), radio)) {
        seen.add((show.turn(), radio))
        expected = Score { radios: seen.size, ticks: ticks_before + tick }
      }
    }

    expected.is_won = radios == 8 and show.call.switches.off_count == 8
    expect show.score() == expected
    ending = show.call.ending else continue
    ticks_before += ending.tick
    if ending.outcome == :cut_off { hang_ups += 1 }
    expect show.can_ring_back() == (ending.outcome == :cut_off and hang_ups == 1)
    if show.can_ring_back() {
      ring_back(edit show)
    } else if ending.outcome == :cleared and show.turn() < 4 {
      take_next(edit show)
    } else {
      return
    }

    expect show.score() == expected
  }
}
