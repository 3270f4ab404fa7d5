import ../callers/doris { doris }
import ./geometry { Vector, point }
import ./samples

// She waits at `x` for a while, and then heads west for the only switch, with 15 seconds to beat.
fn stars_after(seconds: Int, x: F64) -> List<Star> {
  house = House { ..samples.two_rooms(), start: point(x, 300.0) }
  var call = Call(house)
  for _ in 0..seconds * ticks_a_second { call.step(house, Vector {}) }
  while call.ending is none { call.step(house, point(-1.0, 0.0)) }
  Caller { ..doris, house, par_seconds: 15 }.stars_for(call)
}

test "a howl costs a star, dawdling costs another, and a lost call has none" {
  expect stars_after(0, 900.0) == [:all_off, :no_howl, :in_time]
  expect stars_after(6, 270.0) == [:all_off, :in_time]
  expect stars_after(15, 900.0) == [:all_off, :no_howl]
  expect stars_after(12, 270.0) == []
}
