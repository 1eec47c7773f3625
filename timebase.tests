test "each overflow adds a full turn of the clock" {
  var timebase = Timebase.new()
  expect not timebase.advance(16_383) and timebase.now() == 16_383
  timebase.overflow()
  timebase.overflow()
  expect not timebase.advance(5) and timebase.now() == 32_773
}

test "two records may share a tick" {
  var timebase = Timebase.new()
  expect not timebase.advance(9) and not timebase.advance(9) and timebase.now() == 9
}

test "a tick that goes back is reported, and makes up for one lost overflow" {
  var timebase = Timebase.new()
  _ = timebase.advance(9)
  expect timebase.advance(8) and timebase.now() == 16_392
}
