test "a second press neither counts nor turns the radio back on" {
  var switches = Switches(2)
  switches.turn_off(1, 10)
  switches.turn_off(1, 20)
  expect switches.off_count == 1 and switches.off_at == [none, some(10)]
  expect switches.is_on(0) and not switches.are_all_off()
  switches.turn_off(0, 20)
  expect switches.off_count == 2 and switches.are_all_off()
}
