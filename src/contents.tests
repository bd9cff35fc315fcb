fn contents_of(places: Size, volumes: [List<Amount>]) -> Contents {
  Contents(volumes.map(row => Spread.of(row) else panic("the test's volumes are small")), places)
}

test "a mixture is poured in proportion" {
  var contents = contents_of(2, [[300, 0], [100, 50]])
  expect contents.pour(0, 1, 100, each(Rounding.all)) == 100
  expect contents.liquids == contents_of(2, [[225, 75], [75, 75]]).liquids
}

test "a trace moves with a slow flow" {
  rounding = each(Rounding.all)
  var contents = contents_of(2, [[1000, 0], [999_000, 0]])
  for _ in 0..50_000 { _ = contents.pour(0, 1, 10, rounding) }
  expect 495 <= contents.liquids[0].nearest_volume(1) <= 505
}

test "a pour takes whole picoliters, unless a pump has left fractions" {
  var contents = contents_of(3, List.filled(4, [10, 0, 0]))
  _ = contents.pour(0, 1, 1, :to_picoliters)
  expect contents.liquids.map(liquid => liquid.grains[1]).sorted()
    == [0, 0, 0, grains_per_picoliter]
  _ = contents.pour(1, 0, 1, :to_picoliters)
  _ = contents.pour(0, 1, 2, :to_grains)
  _ = contents.pour(1, 2, 1, :to_picoliters)
  expect contents.liquids.all(liquid => liquid.grains[2] == grains_per_picoliter / 4)
}

test "most of the largest mixture moves in proportion" {
  liter = 1_000_000_000_000
  var contents = contents_of(2, [[700 * liter, 0], [300 * liter, 0]])
  _ = contents.pour(0, 1, 990 * liter, each(Rounding.all))
  expect contents.liquids.map(liquid => liquid.nearest_volume(1)) == [693 * liter, 297 * liter]
}

type Place = Int where 0 <= it <= 2

test "a pour moves just what was asked for, or all that there is" (
  rows: List<(u32, u32, u32)>,
  pours: List<(Place, Place, u32, Rounding)>,
) {
  var contents = contents_of(3, rows.map(((a, b, c)) => [Int(a), Int(b), Int(c)]))
  for (from, to, wanted, rounding) in pours {
    if from == to { continue }
    (in_source, in_target) = (contents.volume(from), contents.volume(to))
    moved = contents.pour(from, to, wanted, rounding)
    expect moved == min(Int(wanted), in_source)
    expect contents.volume(from) == in_source - moved
    expect contents.volume(to) == in_target + moved
  }
}
