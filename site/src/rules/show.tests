import ./call { Ending }
import ./echo { gain_of }
import ./geometry { point, rect }
import ./house { Room, radio }

const her_spot = point(100.0, 100.0)
const far_off = point(9000.0, 100.0)

// She never moves in these tests. The house changes round her, so that each tick goes as it's told.
// The first `pressed` switches are under her feet, and the last radio may be at her ear.
fn house_with(radios: Size, pressed: Int = 0, is_loud: Bool = false) -> House {
  House {
    start: her_spot,
    rooms: [Room { area: rect(0.0, 0.0, 9100.0, 200.0), flooring: :oak }],
    radios: List.filled_by(radios, index => {
      position = if is_loud and index == radios - 1 { point(185.0, 100.0) } else { far_off }
      radio("Set", :radiogram, position, if index < pressed { her_spot } else { far_off })
    }),
  }
}

fn new_show() -> Show { Show(house_with(4)) }
fn take_next(edit show: Show) { show.go_on_to(house_with(5 + show.turn())) }

fn run_tick(edit show: Show, pressed: Int = 0, is_loud: Bool = false) {
  show.step(house_with(4 + show.turn(), pressed: pressed, is_loud: is_loud), Vector {})
}

fn run_until(edit show: Show, tick: Int) {
  while show.call.tick < tick { run_tick(edit show) }
}

// Her last tick of howl is the one at which she reaches the last switch.
fn clear(edit show: Show, howl_ticks: Int = 0) {
  while show.call.feedback.howled_ticks < howl_ticks - 1 { run_tick(edit show, is_loud: true) }
  run_tick(edit show, pressed: 8)
  expect show.call.ending?.outcome == :cleared and show.call.feedback.howled_ticks == howl_ticks

  // A howl rings on into the last words.
  for _ in 0..100 { run_tick(edit show) }
  expect howl_ticks == 0 or show.call.feedback.howled_ticks > howl_ticks
}

fn howl_to_the_end(edit show: Show) {
  while show.call.ending is none { run_tick(edit show, is_loud: true) }
  expect show.call.ending?.outcome == :cut_off
}

test "she's 5 dB up after 25 seconds of the fourth call, and the fifth starts 4 dB up" {
  var show = new_show()
  for _ in 0..3 {
    clear(edit show)
    take_next(edit show)
  }

  run_until(edit show, 25 * 60)
  expect show.call.boost().is_near(gain_of(5.0), 1e-9)
  clear(edit show)
  take_next(edit show)
  expect show.call.boost().is_near(gain_of(4.0), 1e-9)
}

test "the host's patience lasts the whole show, and howl after a last switch costs nothing" {
  var show = new_show()
  for (howl_ticks, left) in [(0, 240), (90, 150), (0, 210), (120, 90)] {
    clear(edit show, howl_ticks: howl_ticks)
    expect show.call.patience == left
    take_next(edit show)
    expect show.call.patience == left and show.call.feedback.swell() == 0.0
  }

  run_tick(edit show, pressed: 3)
  howl_to_the_end(edit show)
  expect show.call.feedback.howled_ticks == 90 and show.score().radios == 25
}

test "a win at the tick when his patience runs out leaves none for the next call" {
  var show = new_show()
  clear(edit show, howl_ticks: 240)
  take_next(edit show)
  run_until(edit show, 600)
  expect show.call.patience == 0 and show.call.ending is none
  if each(true, false) {
    howl_to_the_end(edit show)
    expect show.call.feedback.howled_ticks == 1
  } else {
    clear(edit show)
    take_next(edit show)
    expect show.call.patience == 60
  }
}

test "the score's time runs to the last radio, and leaves out the last words" {
  var show = new_show()
  run_until(edit show, 12 * 60 - 1)
  expect show.score() == Score { radios: 0, ticks: 0 }
  clear(edit show)
  take_next(edit show)
  run_until(edit show, 5 * 60 - 1)
  expect show.score() == Score { radios: 4, ticks: 12 * 60 }

  // She stays on the switch, and still has 90 seconds for this call.
  while show.call.ending is none { run_tick(edit show, pressed: 1) }
  expect show.call.ending == Ending { outcome: :out_of_time, tick: 90 * 60 }
  expect show.score() == Score { radios: 5, ticks: 17 * 60 }
}

type Radios = Int where 1 <= it <= 8
type Move = wait(ticks: u8) | press(Radios)

test "the score adds up each call's radios, and its time to its last switch" (moves: List<Move>) {
  var show = new_show(), calls_won = Score { radios: 0, ticks: 0 }
  for move in moves {
    match move {
      :wait(ticks) => run_until(edit show, show.call.tick + ticks)
      :press(radios) => run_tick(edit show, pressed: radios)
    }

    expected = Score {
      radios: calls_won.radios + show.call.switches.off_count,
      ticks: calls_won.ticks + show.call.switches.last_tick(),
    }

    expect show.score() == expected
    if show.call.ending?.outcome == :cleared and show.turn() < 4 {
      calls_won = expected
      run_until(edit show, show.call.tick + 10)
      take_next(edit show)
      expect show.score() == expected
    }
  }
}
