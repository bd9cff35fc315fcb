test "words, strings and comments" {
  var words = Words(`  on "A #1\r\x00\""reply  # the rest "is ignored`)
  expect words.rest() == `on "A #1\r\x00\"" reply`
  expect not words.accept("reply")
  words.need("on")
  expect words.quoted() == concat(["A #1\r", [0], "\""])
  expect words.finish() fails Mistake { message: "expected the end of the line, but found reply" }
  words.need("reply")
  expect words.is_done()
}

expect Words(`"open`) fails Mistake { message: "a string has no closing quote" }
expect Words(each(`"\q"`, `"\x1"`, `"\x`, `"\`)) fails Mistake { .. }

test "any bytes can be quoted and read back" (bytes: List<u8>) {
  var words = Words(quote(bytes))
  expect words.quoted() == bytes
}

fn volume(line: Str) -> Int {
  var words = Words(line)
  words.amount(:volume)
}

expect volume(each("1.5mL", "1.5 mL", "1500uL")) == 1_500_000_000
expect volume("5g") fails Mistake { message: "expected a volume, such as 10mL, but found 5g" }
expect volume("-1mL") fails Mistake { message: "-1mL is outside the range 0 mL to 1000000 mL" }
expect volume(each("", "5", "mL", "1e999L", "5 é")) fails Mistake { .. }

test "an option can't be repeated" {
  var words = Words("baud baud")
  expect words.option("baud")
  expect words.option("baud") fails Mistake { message: "`baud` is given twice" }
}

test "a measure is shown so exactly that it reads back the same" (amount: Amount) {
  dimension: Dimension = each(:volume, :mass, :share, :absorbance)
  var words = Words(dimension.show(amount))
  expect words.amount(dimension) == amount
}
