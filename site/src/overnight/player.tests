// A robot for the overnight show. A drawn house has its radios in no useful order, so unlike
// callers/robot.tests, this heads for the nearest switch. Its two styles differ only in that one
// also shelters.
import ../rules/call { Call, Outcome }
import ../rules/echo { listen }
import ../rules/geometry { Vector, point }
import ../rules/house { House }
import ../rules/broadcast { Broadcast }
import ../rules/show_number { ShowNumber }
import ../rules/torch { is_in_torchlight }
import ../wayfinding { Way, cruising_speed, ways_in }
import ./bill { callers_for }

pub type Style = rushes | shelters

// It has a way to each switch. It chose its `goal` at the tick `chosen_at`, and may
// go by way of a `shelter`.
pub type Player {
  style: Style,
  house: House,
  ways: List<Way>,
  goal: Int? = none,
  chosen_at: Int = 0,
  shelter: Vector? = none,
}

pub fn Player.new(style: Style, house: House, goal: Int? = none) -> Player {
  Player { style, house, goal, ways: ways_in(house) }
}

pub fn Player.steering(edit self, call: Call) -> Vector {
  if not (@goal is some(radio) and call.switches.is_on(radio)) { @choose_goal(call) }
  @wanted_velocity(call) - call.body.velocity
}

// Before a long dash, it lets a loud echo die down.
fn Player.choose_goal(edit self, call: Call) {
  @goal = @nearest_switch(call)
  @chosen_at = call.tick
  is_far = @goal is some(next) and @distance_to(next, call) > 300
  needs_shelter = @style == :shelters and is_far and call.feedback.swell() > 0.4
  @shelter = if needs_shelter { @shelter_near(call) } else { none }
}

fn Player.wanted_velocity(self, call: Call) -> Vector {
  position = call.body.position
  if @shelter is some(spot) and call.tick < @chosen_at + 90 and call.loop_gain() > 0.7 {
    return ((spot - position) * 4.0).at_most(cruising_speed)
  }

  if @style == :shelters and is_dying_down(call) { return Vector {} }

  // It looks less far ahead when it's slow, or it would stay pressed against a corner.
  steps_ahead = if call.body.velocity.length() < 100.0 { 1 } else { 4 }
  @ways[@goal else return Vector {}].velocity_at(position, steps_ahead)
}

fn Player.nearest_switch(self, call: Call) -> Int? {
  playing = List.filled_by(@ways.size, radio => radio).filter(radio => call.switches.is_on(radio))
  playing.min_by(radio => @distance_to(radio, call))
}

fn Player.distance_to(self, radio: Int, call: Call) -> Int {
  @ways[radio].length_from(call.body.position)
}

// She's in the quiet, and the needle is well above where it would settle there.
fn is_dying_down(call: Call) -> Bool {
  gain = call.loop_gain()
  gain < 0.85 and call.feedback.swell() > max(0.25, 0.1 - (1.0 - gain).ln() / (31.0).ln())
}

// A quiet spot that her torch shows, and that she can slide straight to.
fn Player.shelter_near(self, call: Call) -> Vector? {
  obstacles = @house.obstacles().map(it => it.grown(25.0))
  for distance in [60.0, 120.0, 180.0, 240.0] {
    for hour in 0..12 {
      spot = call.body.position + point(distance, 0.0).turned(F64(hour * 30).to_radians())
      if not is_in_torchlight(spot, call.body.position, @house) { continue }
      if obstacles.any(it => it.length_crossed(call.body.position, spot) > 0.0) { continue }
      echoes = listen(@house, call.doors, call.switches, spot)
      if echoes.map(echo => (echo?.gain else 0.0).powi(2)).sum().sqrt() * call.boost() < 0.7 {
        return spot
      }
    }
  }

  none
}

// The show as it ends.
fn play_show(number: ShowNumber, style: Style) -> Broadcast {
  houses = callers_for(number).map(caller => caller.house)
  var broadcast = Broadcast(houses[0])
  for call_index, house in houses {
    if call_index > 0 { broadcast.go_on_to(house) }
    var player = Player(style, house)
    while broadcast.call.ending is none { broadcast.step(house, player.steering(broadcast.call)) }
    if broadcast.call.ending?.outcome != :cleared { break }
  }

  broadcast
}

fn expect_wins(style: Style, won: [Int]) {
  number = each(1..21)
  expected = if won.has(number) { Outcome.cleared } else { Outcome.cut_off }
  expect play_show(number, style).call.ending?.outcome == expected
}

// README.md gives these two counts.
test "rushing wins 6 of the first 20 shows" {
  set_time_limit(300s)
  expect_wins(:rushes, [2, 3, 6, 10, 17, 18])
}

test "sheltering too wins 16 of them" {
  set_time_limit(300s)
  expect_wins(:shelters, [1, 2, 3, 4, 5, 6, 7, 9, 10, 11, 13, 15, 16, 17, 18, 19])
}
