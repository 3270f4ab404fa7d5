// Makes the digits in test/support/long_show_keys.mjs, which says how to print them.
import ./night { nearest_keys }
import ./overnight/bill { callers_for }
import ./overnight/player { Player }
import ./rules/broadcast { Broadcast }
import ./rules/house { House }
import ./rules/show_number { ShowNumber }

const last_dash = 84 * 60

// One run of digits for each call.
pub fn keys_for(number: ShowNumber) -> List<Text> {
  houses = callers_for(number).map(caller => caller.house)
  var broadcast = Broadcast(houses[0]), calls = List<Text>()
  for call_index, house in houses {
    if call_index > 0 { broadcast.go_on_to(house) }
    calls.push(clear_slowly(edit broadcast, house))
  }

  calls
}

// With one radio left, the sheltering robot stands wherever the echo dies down, until its dash.
fn clear_slowly(edit broadcast: Broadcast, house: House) -> Text {
  var player = Player(:shelters, house), digits = ""
  while broadcast.call.ending is none {
    call = broadcast.call
    is_waiting = call.switches.off_count == house.radios.size - 1
      and call.tick < last_dash
      and call.loop_gain() < 1.0
    push = nearest_keys(if is_waiting { call.body.velocity * -1.0 } else { player.steering(call) })
    digits.add("{(4.0 + push.x + 3.0 * push.y).to_int_clamped()}")
    for _ in 0..6 { broadcast.step(house, push) }
  }

  expect broadcast.call.ending?.outcome == :cleared
  digits
}

// If these change, make the digits again.
test "the slow robot wins show 317, with under four seconds of each call to spare" {
  set_time_limit(120s)
  expect keys_for(317).map(digits => digits.size) == [883, 896, 864, 886, 889]
}
