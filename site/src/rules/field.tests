import ./call { Call }
import ./samples

test "each reading is what a call would pick up there, even if they're taken in turns" {
  house = samples.ring()
  call = Call(house)
  var field = Field(house)
  for _ in 0..3 {
    field.measure(house, call.doors, call.switches, field.readings.size.ceil_div(3))
  }

  expect field.readings.size > 1000
  for reading in field.readings {
    expect reading.gain.is_near(Call(House { ..house, start: reading.spot }).loop_gain(), 1e-9)
  }
}
