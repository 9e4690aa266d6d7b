fn cycle_of(period: F64) -> F64? { SwayGroup(period).cycle?.round() }

expect cycle_of(7.0) == 7.0 and cycle_of(6.2) == 31.0 and cycle_of(7.004) == 1751.0
expect cycle_of(each(7.001, 7.0000000001, 6.9999999999)) is none

test "a cycle is the first whole second that's a whole number of periods" (millis: u16) {
  thousandths = Int(millis) + 1
  periods = 1000 / thousandths.gcd(1000)
  seconds = F64(thousandths * periods / 1000)
  expect cycle_of(F64(thousandths) / 1000.0) == if periods <= 256 { seconds } else { none }
}
