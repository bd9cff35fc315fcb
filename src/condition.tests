import ./samples { dye_bench, feed, ml }
import ./words { Mistake }

// The beaker holds 20 mL of water and 5 mL of dye.
fn holds(line: Str) -> Bool {
  var bench = dye_bench(), words = Words(line)
  _ = bench.drive(feed, 5 * ml, false)
  condition = read_condition(edit words, bench.layout)
  words.finish()
  condition.holds(bench)
}

expect holds(
  each(
    "dye in beaker = 5mL",
    "dye in beaker = 5.2mL +- 0.2mL",
    "dye in beaker = 4.8mL +- 200uL",
    "volume of beaker <= 25mL",
    "volume of beaker >= 25mL",
    "volume of stock < 95.001mL",
    "mass of beaker > 55.999g",
    "share of dye in beaker = 20%",
    "absorbance of beaker at 630nm = 2AU",
    "spilled = 0mL",
  )
)

expect not holds(
  each(
    "dye in beaker = 5.000000001mL",
    "dye in beaker = 5.2mL +- 0.199mL",
    "dye in beaker = 4.8mL +- 0.199mL",
    "volume of beaker < 25mL",
    "volume of beaker > 25mL",
    "water in stock > 0mL",
  )
)

expect holds(
  each("mass of beaker > 5mL", "oil in beaker > 1mL", "mass of cup > 1g", "spilled", "")
) fails Mistake { .. }
