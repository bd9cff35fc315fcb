import ./samples { beaker, dye, dye_bench, feed, gram, ml, stock, water }

test "pumped dye shows in every measure" {
  var bench = dye_bench()
  expect bench.drive(feed, 5 * ml, false) == Flow {}
  expect bench.measure(:volume(stock)) == 95 * ml
  expect bench.measure(:liquid(dye, beaker)) == 5 * ml
  expect bench.measure(:mass(beaker)) == 56 * gram
  expect bench.measure(:share(dye, beaker)) == units.whole_share / 5
  expect bench.measure(:absorbance(beaker, 630_000)) == 2_000_000
  expect bench.measure(:absorbance(beaker, 670_000)) == 1_213_061
}

test "an empty place has no share of anything, and absorbs nothing" {
  expect dye_bench().measure(each(:share(dye, feed), :absorbance(feed, 630_000))) == 0
}

test "a full vessel overflows onto the floor" {
  var bench = dye_bench()
  expect not bench.drive(feed, 30 * ml, false).overflowed
  expect bench.drive(feed, 1 * ml, false).overflowed
  expect bench.measure(:volume(beaker)) == 50 * ml
  expect bench.measure(:volume(floor)) == 1 * ml
}

// How much water and how much dye a place holds.
fn mixture(bench: Bench, place: Int) -> (Int, Int) {
  (bench.measure(:liquid(water, place)), bench.measure(:liquid(dye, place)))
}

test "a pour takes a mixture in proportion, or all that there is, and passes by the tube" {
  var bench = dye_bench(2 * ml)
  expect not bench.pour(stock, beaker, 30 * ml)
  expect not bench.pour(beaker, stock, 10 * ml)
  expect mixture(bench, beaker) == (16 * ml, 24 * ml)
  expect not bench.pour(beaker, stock, 0)
  expect mixture(bench, stock) == (4 * ml, 76 * ml)
  bench.spill(stock, 40 * ml)
  expect not bench.pour(beaker, stock, 1000 * ml)
  expect mixture(bench, stock) == (18 * ml, 62 * ml)
  expect mixture(bench, each(beaker, feed)) == (0, 0)
}

test "a pour that doesn't fit mixes in, and then overflows" {
  var bench = dye_bench()
  expect bench.pour(stock, beaker, 80 * ml)
  expect mixture(bench, stock) == (0, 20 * ml)
  expect mixture(bench, each(beaker, floor)) == (10 * ml, 40 * ml)
}

type Step = drive(u16, Bool) | spill(u16) | fill(u16) | pour_back(u16)

test "liquid is conserved, and nothing holds more than fits" (tube: u8, steps: List<Step>) {
  microliter = ml / 1000
  var bench = dye_bench(Int(tube) * 10 * microliter), has_pumped = false
  for step in steps {
    if step is :drive(_, _) { has_pumped = true }
    match step {
      :drive(volume, is_reversed) => _ = bench.drive(feed, Int(volume) * microliter, is_reversed)
      :spill(volume) => bench.spill(beaker, Int(volume) * microliter)
      :fill(volume) => _ = bench.pour(stock, beaker, Int(volume) * microliter)
      :pour_back(volume) => _ = bench.pour(beaker, stock, Int(volume) * microliter)
    }

    everywhere = [floor, stock, beaker, feed]
    for (liquid, supplied) in [(dye, 100 * ml), (water, 20 * ml)] {
      expect bench.contents.liquids[liquid].grains.sum() == i128(supplied) * grains_per_picoliter

      // Only a pump leaves fractions of a picoliter, which a measure rounds.
      expect has_pumped
        or everywhere.sum(place => bench.measure(:liquid(liquid, place))) == supplied
    }

    for place in [stock, beaker, feed] {
      expect bench.measure(:volume(place)) <= bench.layout.places[place].capacity
    }
  }
}
