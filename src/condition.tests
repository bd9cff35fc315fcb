import ./driving { dense_dye, lab_of, wait }
import ./samples { dye_bench, feed, ml }
import ./verdict
import ./words { Mistake }

// The beaker holds 20 mL of water and 5 mL of dye.
fn holds(line: Str) -> Bool {
  var bench = dye_bench(), words = Words(line)
  _ = bench.drive(feed, 5 * ml, false)
  condition = read_condition(edit words, bench.layout)
  words.finish()
  condition.holds(bench)
}

expect holds(
  each(
    "dye in beaker = 5mL",
    "dye in beaker = 5.2mL +- 0.2mL",
    "dye in beaker = 4.8mL +- 200uL",
    "volume of beaker <= 25mL",
    "volume of beaker >= 25mL",
    "volume of stock < 95.001mL",
    "mass of beaker > 55.999g",
    "share of dye in beaker = 20%",
    "absorbance of beaker at 630nm = 2AU",
    "spilled = 0mL",
  )
)

expect not holds(
  each(
    "dye in beaker = 5.000000001mL +- 0mL",
    "dye in beaker = 5.000001001mL",
    "dye in beaker = 5.2mL +- 0.199mL",
    "dye in beaker = 4.8mL +- 0.199mL",
    "volume of beaker < 25mL",
    "volume of beaker > 25mL",
    "water in stock > 0mL",
  )
)

expect holds(
  each("mass of beaker > 5mL", "oil in beaker > 1mL", "mass of cup > 1g", "spilled", "")
) fails Mistake { .. }

table Sample | words: Str                      | fine_unit: Str | allowance: Int {
  liquid     | "dye in beaker"                 | "e-6uL"        | 1000
  volume     | "spilled"                       | "e-6uL"        | 1000
  mass       | "mass of beaker"                | "e-6mg"        | 1000
  share      | "share of dye in beaker"        | "e-3ppm"       | 1000
  absorbance | "absorbance of beaker at 630nm" | "e-3mAU"       | 1
}

// Quantities are written in the smallest steps that the bench has.
test "each comparison accepts just the range that README.md gives" (quantity: u32, written: u16) {
  sample = each(Sample.all)
  (value, unit) = (Int(quantity), sample.fine_unit)
  allowed = if value == 0 { 0 } else { sample.allowance }
  for (comparison, tolerance, low, high) in [
    ("=", "", value - allowed, value + allowed),
    ("=", "+- 0{unit}", value, value),
    ("=", "+- {written}{unit}", value - written, value + written),
    ("<", "", Int.min_value(), value - 1),
    ("<=", "", Int.min_value(), value),
    (">=", "", value, Int.max_value()),
    (">", "", value + 1, Int.max_value()),
  ] {
    var words = Words("{sample.words} {comparison} {value}{unit} {tolerance}")
    condition = read_condition(edit words, dye_bench().layout)
    expect (condition.low, condition.high) == (low, high)
    expect condition.is_equality() == (comparison == "=")
  }
}

test "a bare `=` allows a nanoliter or a microgram either way" {
  text = """
    liquid dye
    vessel over 10mL holds 5.000001mL dye
    vessel under 10mL tare 20g holds 4.999999mL dye
    at 100ms finish
    goal dye in over = 5mL
    goal volume of under = 5mL
    goal mass of under = 25g
    """
  var lab = lab_of(text)
  wait(edit lab, 300)
  expect verdict.passes(lab, :finished)
}

test "a bare `=` allows no more than that, and nothing if its quantity is zero" {
  text = each(
    "liquid dye\nvessel over 10mL holds 5.000001001mL dye\ngoal dye in over = 5mL",
    dense_dye + "at 50ms spill stock 0.000001uL\ngoal spilled = 0mL",
  )
  var lab = lab_of("{text}\nat 100ms finish")
  wait(edit lab, 300)
  expect not verdict.passes(lab, :finished)
}
