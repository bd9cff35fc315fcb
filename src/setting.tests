import ./driving { ask, connection, lab_with, wait }

fn declare(line: Str) -> Setting {
  var words = Words(line)
  setting = read_setting(edit words, [Setting { name: "taken", start: 0, range: zero }])
  words.finish()
  setting
}

const zero = Range { low: 0, high: 0 }

expect declare("diameter 14.43 from 0.1 to 50")
  == Setting { name: "diameter", start: 14.43, range: Range { low: 0.1, high: 50 } }

expect declare("n -1e6 from -1000000 to 1000000").start == -1_000_000
expect declare("n 0.0000004 from 0 to 0").range == zero
expect declare("n 0.1234565 from 0 to 1").start == 0.123457

expect declare(each("n 2 from 0 to 1", "n -1 from 0 to 1", "n 1 from 2 to 0")) fails Mistake {
  message: "`n` starts outside its range",
}

test "a setting can't take a name that means something else" {
  name = each("taken", "rate", "weight", "running", "stable")
  expect declare("{name} 0 from 0 to 1") fails Mistake {
    message: "the name `{name}` is already in use",
  }
}

expect declare(
  each(
    "n 1",
    "n 1 from 0",
    "n from 0 to 1",
    "n 1mL from 0 to 1",
    "n 1 from 0 to 1 mL",
    "n 1 from 0 to 1000000.000001",
    "n 1 from -1e999 to 1",
    "n nan from 0 to 1",
    "* 1 from 0 to 1",
    "a:b 1 from 0 to 1",
  )
) fails Mistake { .. }

test "a range includes its ends, to six places" {
  range = Range { low: 0.1, high: 50 }
  expect range.admit(each(0.1, 0.0999995)) == 0.1 and range.admit(each(50.0, 50.0000004)) == 50
  expect range.admit(each(0.099999, 50.000001, 1e30, F64.infinity())) is none
}

expect digits(1.005, 2) == "1.01"
expect digits(-2.5, 0) == "-3"
expect digits(-0.004, 2) == "0.00"
expect digits(999_999.999_999, 5) == "1000000.00000"
expect digits(14.43, 20) == "14.43000000000000000000"

test "any value reads back as it was written" (value: Value) {
  expect declare("n {digits(value, each(6, 7, 64))} from -1e6 to 1e6").start == value
}

const two_syringes = """
  protocol syringe for pump
    setting diameter 14.43 from 0.1 to 50
    setting trim 0 from -10 to 10
    on "DIA \{diameter}" reply "OK"
    on "DIA?" reply "\{diameter:2}"
    on "SET \{diameter} \{rate:mL/min} \{trim}" do run reply "OK"
    on "SET?" reply "\{diameter:2} \{rate:mL/min:0} \{trim:0} \{running:I:S}"
    on "TRIM \{trim}" reply "\{trim:2:07}|\{trim:2:+7}|\{trim:2:+07}|\{trim:2:2}"
    on "BUZ\{*}" reply "BEEP"
    unknown "?"
    refused "?OOR"
  end
  tube there from stock to beaker
  tube back from beaker to stock
  pump one on there speaks syringe
  pump two on back speaks syringe

  """

test "each instrument has its own settings, and a number that's out of range changes none" {
  var lab = lab_with(two_syringes)
  for (name, command, reply) in [
    ("one", "DIA?", "14.43"),
    ("one", "DIA 50", "OK"),
    ("one", "DIA 50.000001", "?OOR"),
    ("one", "DIA wide", "?"),
    ("one", "SET 51 30 1", "?OOR"),
    ("one", "SET 20 61 1", "?OOR"),
    ("one", "SET 20 30 11", "?OOR"),
    ("one", "SET?", "50.00 60 0 S"),
    ("one", "SET 20 30 1", "OK"),
    ("one", "SET?", "20.00 30 1 I"),
    ("two", "DIA?", "14.43"),
    ("one", "TRIM -1.5", "-001.50|  -1.50|-001.50|-1.50"),
    ("one", "TRIM 1.5", "0001.50|  +1.50|+001.50|1.50"),
    ("one", "TRIM -0.001", "0000.00|  +0.00|+000.00|0.00"),
    ("one", "BUZ", "BEEP"),
    ("one", "BUZ 1 x", "BEEP"),
    ("one", "BU", "?"),
    ("one", "BUZ" + "Z".repeat(254), "?"),
  ] {
    expect ask(edit lab, name, command) == reply
  }
}

test "a setting outlasts a hangup" {
  var lab = lab_with(two_syringes + "at 100ms hangup one for 100ms")
  expect ask(edit lab, "one", "DIA 20") == "OK"
  wait(edit lab, 300)
  expect connection(lab, "one") == 1 and ask(edit lab, "one", "DIA?") == "20.00"
}
