// Statements about the true state of the bench, such as `dye in beaker = 10mL +- 0.2mL`.
import ./bench { Bench, Layout, Measure }
import ./layout { read_liquid, read_place, read_sampled_place, read_wavelength }
import ./units { Dimension }
import ./words { Words }

// Holds while the measure is from `low` to `high`, including both.
pub data Condition { measure: Measure, low: Int = Int.min_value(), high: Int = Int.max_value() }

pub fn Condition.holds(self, bench: Bench) -> Bool { @low <= bench.measure(@measure) <= @high }

// Whether it was written with `=`, which is the only comparison whose range has two ends.
pub fn Condition.is_equality(self) -> Bool { @low != Int.min_value() and @high != Int.max_value() }

// The true value, for a person to read.
pub fn show(measure: Measure, bench: Bench) -> Text {
  measure.dimension().show(bench.measure(measure))
}

pub fn read_measure(edit words: Words, layout: Layout) -> Measure {
  // A liquid's name comes first, since it could be any word.
  if words.peek(1) == "in" {
    liquid = read_liquid(edit words, layout)
    words.need("in")
    return :liquid(liquid, read_place(edit words, layout))
  }

  if words.accept("spilled") { return :volume(bench.floor) }
  wanted = "`LIQUID in`, `mass of`, `volume of`, `share of`, `absorbance of` or `spilled`"
  property = words.choose(wanted, word => Property.from_name(word))
  words.need("of")
  match property {
    :mass => :mass(read_place(edit words, layout))
    :volume => :volume(read_place(edit words, layout))
    :share => {
      liquid = read_liquid(edit words, layout)
      words.need("in")
      :share(liquid, read_sampled_place(edit words, layout))
    }
    :absorbance => {
      place = read_sampled_place(edit words, layout)
      words.need("at")
      :absorbance(place, read_wavelength(edit words))
    }
  }
}

type Property = mass | volume | share | absorbance

table Comparison | symbol: Str {
  below          | "<"
  at_most        | "<="
  equal          | "="
  at_least       | ">="
  above          | ">"
}

// How far off an `=` may be if it has no `+-`. A perfect dose can miss its number by a little,
// since strokes and pours move whole picoliters, and each measure is rounded to its base unit.
table allowance(dimension: Dimension, quantity: Int) -> Int {
  _           | 0 => 0
  :volume     | _ => 1000  // 0.001 uL
  :mass       | _ => 1000  // 0.001 mg
  :share      | _ => 1000  // 1 ppm
  :absorbance | _ => 1     // 0.001 mAU
  _           | _ => panic("no measure has this dimension")
}

pub fn read_condition(edit words: Words, layout: Layout) -> Condition {
  measure = read_measure(edit words, layout)
  comparison = words.choose(
    "<, <=, =, >= or >",
    word => Comparison.all.first_where(each => each.symbol == word),
  )
  dimension = measure.dimension()
  value = words.amount(dimension)
  match comparison {
    :below => Condition { measure, high: value - 1 }
    :at_most => Condition { measure, high: value }
    :at_least => Condition { measure, low: value }
    :above => Condition { measure, low: value + 1 }
    :equal => {
      tolerance = if words.accept("+-") {
        words.amount(dimension)
      } else {
        allowance(dimension, value)
      }

      Condition { measure, low: value - tolerance, high: value + tolerance }
    }
  }
}
