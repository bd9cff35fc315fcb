fn contents_of(places: Size, volumes: [List<Amount>]) -> Contents {
  Contents(volumes.map(row => Spread.of(row) else panic("the test's volumes are small")), places)
}

type Way = pump | tip

fn Contents.move(edit self, from: Int, to: Int, wanted: Int, way: Way) -> Int {
  match way {
    :pump => @pump(from, to, wanted)
    :tip => @tip(from, to, wanted)
  }
}

test "a mixture moves in proportion" {
  var contents = contents_of(2, [[300, 0], [100, 50]])
  expect contents.move(0, 1, 100, each(Way.all)) == 100
  expect contents.liquids == contents_of(2, [[225, 75], [75, 75]]).liquids
}

test "a trace moves with a slow flow" {
  way = each(Way.all)
  var contents = contents_of(2, [[1000, 0], [999_000, 0]])
  for _ in 0..50_000 { _ = contents.move(0, 1, 10, way) }
  expect 495 <= contents.liquids[0].nearest_volume(1) <= 505
}

test "a pour takes whole picoliters, unless a pump has left fractions" {
  var contents = contents_of(3, List.filled(4, [10, 0, 0]))
  _ = contents.tip(0, 1, 1)
  expect contents.liquids.map(liquid => liquid.grains[1]).sorted()
    == [0, 0, 0, grains_per_picoliter]
  _ = contents.tip(1, 0, 1)
  _ = contents.pump(0, 1, 2)
  _ = contents.tip(1, 2, 1)
  expect contents.liquids.all(liquid => liquid.grains[2] == grains_per_picoliter / 4)
}

test "most of the largest mixture moves in proportion" {
  liter = 1_000_000_000_000
  var contents = contents_of(2, [[700 * liter, 0], [300 * liter, 0]])
  _ = contents.move(0, 1, 990 * liter, each(Way.all))
  expect contents.liquids.map(liquid => liquid.nearest_volume(1)) == [693 * liter, 297 * liter]
}

type Place = Int where 0 <= it <= 2

test "pumping or tipping moves just what was asked for, or all that there is" (
  rows: List<(u32, u32, u32)>,
  moves: List<(Place, Place, u32, Way)>,
) {
  var contents = contents_of(3, rows.map(((a, b, c)) => [Int(a), Int(b), Int(c)]))
  for (from, to, wanted, way) in moves {
    if from == to { continue }
    (in_source, in_target) = (contents.volume(from), contents.volume(to))
    moved = contents.move(from, to, wanted, way)
    expect moved == min(Int(wanted), in_source)
    expect contents.volume(from) == in_source - moved
    expect contents.volume(to) == in_target + moved
  }
}
