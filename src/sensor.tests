import ./samples { beaker, dye_bench, feed, gram, ml }

test "a balance climbs and settles" {
  var bench = dye_bench(), balance = Sensor(bench, :mass(beaker), 1000, 0, random.new(1))
  expect balance.is_stable(bench) and balance.read(bench) == 50 * gram
  balance.set_zero(bench)
  _ = bench.drive(feed, 10 * ml, false)

  var last = balance.read(bench)
  expect last == 0
  for _ in 0..1000 {
    expect not balance.is_stable(bench)
    balance.tick(bench)
    expect last < balance.read(bench) < 12 * gram
    last = balance.read(bench)
  }

  expect 12 * gram - last < 12 * gram / 1000
  for _ in 0..1000 { balance.tick(bench) }
  expect balance.is_stable(bench)
}

test "an offset misleads the sensor, and leaves the bench alone" {
  bench = dye_bench()
  var balance = Sensor(bench, :mass(beaker), 0, 0, random.new(1))
  balance.offset = -2 * gram
  balance.tick(bench)
  expect balance.read(bench) == 48 * gram
}

test "noise has the size that was asked for" {
  bench = dye_bench()
  var balance = Sensor(bench, :mass(beaker), 0, 1000, random.new(1))
  var sum = 0, squares = 0
  for _ in 0..10_000 {
    error = balance.read(bench) - 50 * gram
    sum += error
    squares += error * error
  }

  expect (sum / 10_000).abs() < 40
  expect 970 < (squares / 10_000).isqrt() < 1030
}
