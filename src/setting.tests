fn declare(line: Str) -> Setting {
  var words = Words(line)
  setting = read_setting(edit words, [Setting { name: "taken", start: 0, range: zero }])
  words.finish()
  setting
}

const zero = Range { low: 0, high: 0 }

expect declare("diameter 14.43 from 0.1 to 50")
  == Setting { name: "diameter", start: 14.43, range: Range { low: 0.1, high: 50 } }

expect declare("n -1e6 from -1000000 to 1000000").start == -1_000_000
expect declare("n 0.0000004 from 0 to 0").range == zero
expect declare("n 0.1234565 from 0 to 1").start == 0.123457

expect declare(each("n 2 from 0 to 1", "n -1 from 0 to 1", "n 1 from 2 to 0")) fails Mistake {
  message: "`n` starts outside its range",
}

test "a setting can't take a name that means something else" {
  name = each("taken", "rate", "weight", "running", "stable")
  expect declare("{name} 0 from 0 to 1") fails Mistake {
    message: "the name `{name}` is already in use",
  }
}

expect declare(
  each(
    "n 1",
    "n 1 from 0",
    "n from 0 to 1",
    "n 1mL from 0 to 1",
    "n 1 from 0 to 1 mL",
    "n 1 from 0 to 1000000.000001",
    "n 1 from -1e999 to 1",
    "n nan from 0 to 1",
    "* 1 from 0 to 1",
    "a:b 1 from 0 to 1",
  )
) fails Mistake { .. }

test "a range includes its ends, to six places" {
  range = Range { low: 0.1, high: 50 }
  expect range.admit(each(0.1, 0.0999995)) == 0.1 and range.admit(each(50.0, 50.0000004)) == 50
  expect range.admit(each(0.099999, 50.000001, 1e30, F64.infinity())) is none
}

expect digits(1.005, 2) == "1.01"
expect digits(-2.5, 0) == "-3"
expect digits(-0.004, 2) == "0.00"
expect digits(999_999.999_999, 5) == "1000000.00000"
expect digits(14.43, 20) == "14.43000000000000000000"

test "any value reads back as it was written" (value: Value) {
  expect declare("n {digits(value, each(6, 7, 64))} from -1e6 to 1e6").start == value
}
