import ./samples { beaker, dye, dye_bench, feed, ml, stock }

const ml_per_minute = 60 * ml

fn run_for(edit pump: Pump, edit bench: Bench, ms: Int) {
  for now in 0..ms { _ = pump.tick(edit bench, now) }
}

test "an awkward rate adds up exactly" {
  var bench = dye_bench(), pump = Pump(feed, 7 * ml_per_minute)
  pump.run()
  run_for(edit pump, edit bench, 60_000)
  expect bench.measure(:liquid(dye, beaker)) == 7 * ml
  expect pump.counted == 7 * ml
}

test "a dose stops by itself" {
  var bench = dye_bench(), pump = Pump(feed, 70 * ml_per_minute)
  expect pump.set_dose(1 * ml)
  pump.dispense()
  run_for(edit pump, edit bench, 600)
  expect pump.remaining() == 3 * ml / 10
  run_for(edit pump, edit bench, 600)
  expect not pump.is_running()
  expect bench.measure(:liquid(dye, beaker)) == 1 * ml
}

test "a worn or jammed pump moves less than it counts" {
  var bench = dye_bench(), pump = Pump(feed, 60 * ml_per_minute, units.whole_share / 10 * 9)
  pump.jammed_until = 1000
  pump.run()
  run_for(edit pump, edit bench, 2000)
  expect pump.counted == 2 * ml
  expect bench.measure(:liquid(dye, beaker)) == 9 * ml / 10
}

test "in reverse it empties the beaker, and then moves nothing" {
  var bench = dye_bench(), pump = Pump(feed, 600 * ml_per_minute)
  bench.spill(stock, 50 * ml)
  pump.is_reversed = true
  pump.run()
  expect pump.is_moving_liquid(bench)
  run_for(edit pump, edit bench, 3000)
  expect bench.measure(:volume(stock)) == 70 * ml
  expect pump.is_running() and not pump.is_moving_liquid(bench)
}

test "it refuses what it can't do" {
  var pump = Pump(feed, 100)
  expect not pump.set_rate(each(-1, 101))
  expect not pump.set_dose(-1)
  expect pump.rate == 100
}
