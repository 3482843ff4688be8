test "each fault's word makes a node with that fault" {
  faults = ["dead", "crash", "stuck", "two-faced", "parrot", "babble"].map(
    word => parse_sensor("7:{word}").fault
  )
  expect faults == [:dead, :crash, :stuck, :two_faced, :parrot, :babble]
  expect parse_sensor("-7.000001") == Sensor { reading: -7.000001, fault: none }
}
