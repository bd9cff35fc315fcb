fn contents_of(amounts: [List<Amount>]) -> Contents {
  Contents(amounts.map(row => Spread.of(row) else panic("the test's amounts are small")))
}

test "a mixture is poured in proportion" {
  var contents = contents_of([[300, 0], [100, 50]])
  expect contents.pour(0, 1, 100) == 100
  expect contents.liquids.map(liquid => liquid.amounts) == [[225, 75], [75, 75]]
}

test "a trace moves with a slow flow" {
  var contents = contents_of([[1000, 0], [999_000, 0]])
  for _ in 0..50_000 { _ = contents.pour(0, 1, 10) }
  expect 495 <= contents.liquids[0].amounts[1] <= 505
}

type Place = Int where 0 <= it <= 2

test "a pour moves just what was asked for, or all that there is" (
  rows: List<(u32, u32, u32)>,
  pours: List<(Place, Place, u32)>,
) {
  var contents = contents_of(rows.map(((a, b, c)) => [Int(a), Int(b), Int(c)]))
  for (from, to, wanted) in pours {
    if from == to { continue }
    (in_source, in_target) = (contents.volume(from), contents.volume(to))
    moved = contents.pour(from, to, wanted)
    expect moved == min(Int(wanted), in_source)
    expect contents.volume(from) == in_source - moved
    expect contents.volume(to) == in_target + moved
  }
}
