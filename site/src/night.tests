// Plays an overnight show on the page by the robot's keys, in step with a copy that runs here.
import test_tabs { BrowserTab, css, wait }
import ./overnight/bill { callers_for }
import ./overnight/player { Player }
import ./playing { Arrow, booked, her_position, numbers_in }
import ./rules/call { Call }
import ./rules/geometry { Vector, point }
import ./rules/house { House }
import ./rules/broadcast { Broadcast }
import ./rules/show_number { ShowNumber }

// `push` is the way that the keys which are down point.
pub data Night {
  tab: BrowserTab,
  houses: List<House>,
  broadcast: Broadcast,
  push: Vector = Vector {},
}

pub fn Night.new(number: ShowNumber) -> Night {
  Night.on(booked(number), callers_for(number).map(caller => caller.house))
}

// Takes the call that's standing by, which may be a line's.
pub fn Night.on(tab: BrowserTab, take houses: List<House>) -> Night {
  // A frame is then six ticks, which the clock on the dials shows exactly.
  tab.set_frame_rate(10)
  tab.click("Take the call")
  Night { tab, broadcast: Broadcast(houses[0]), houses }
}

pub fn Night.house(self) -> read House { @houses[@broadcast.call_index()] }

pub fn Night.take_next_call(edit self) {
  @tab.click("Next caller")
  @tab.click("Take the call")
  @broadcast.go_on_to(@houses[@broadcast.call_index() + 1])
}

// This leaves her waiting for her call to be taken.
pub fn Night.ring_back(edit self) {
  @tab.click("Ring her back")
  @broadcast.ring_back(@houses[@broadcast.call_index()])
}

pub fn Night.start_over(edit self) {
  @tab.press("r")
  @broadcast = Broadcast(@houses[0])
}

// This stops early if the call ends. She heads for the radio `first`, and then for the nearest.
pub fn Night.play_until(edit self, is_done: fn(Call) -> Bool, first: Int? = none) {
  var player = Player(:shelters, @house(), goal: first)
  while @broadcast.call.ending is none and not is_done(@broadcast.call) {
    @hold_keys(nearest_keys(player.steering(@broadcast.call)))
    @pass(100ms)
  }

  @hold_keys(Vector {})
}

pub fn Night.clear_house(edit self) {
  @play_until(_ => false)
  expect @broadcast.call.ending?.outcome == :cleared
}

// She stops beside the first radio that she finds, until he hangs up.
pub fn Night.lose_call(edit self) {
  @play_until(call => call.loop_gain() > 1.2)
  while @broadcast.call.ending is none {
    @hold_keys(nearest_keys(@broadcast.call.body.velocity * -1.0))
    @pass(100ms)
  }

  @hold_keys(Vector {})
  expect @broadcast.call.ending?.outcome == :cut_off
}

pub fn Night.pass(edit self, time: Duration) {
  wait(time)
  tick = (numbers_in(@tab.texts(css(".time dd"))[0])[0] * 60.0).round().to_int_clamped()
  house = @houses[@broadcast.call_index()]
  while @broadcast.call.tick < tick { @broadcast.step(house, @push) }
  expect her_position(@tab).distance_to(@broadcast.call.body.position) < 0.01
}

fn Night.hold_keys(edit self, push: Vector) {
  for arrow in Arrow.all {
    (was_down, is_down) = (@push.dot(arrow.way) > 0.0, push.dot(arrow.way) > 0.0)
    if is_down and not was_down { @tab.key_down(arrow.name) }
    if was_down and not is_down { @tab.key_up(arrow.name) }
  }

  @push = push
}

pub fn nearest_keys(steering: Vector) -> Vector {
  least = max(25.0, 0.4 * steering.length())
  point(sign_beyond(least, steering.x), sign_beyond(least, steering.y))
}

fn sign_beyond(least: F64, value: F64) -> F64 {
  if value.abs() < least { 0.0 } else { (1.0).copysign(value) }
}
