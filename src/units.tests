expect leading_number("10mL") == (10.0, 2)
expect leading_number("-.25") == (-0.25, 4)
expect leading_number("5.") == (5.0, 2)
expect leading_number("1e-05 ") == (0.00001, 5)
expect leading_number("3E") == (3.0, 1)
expect leading_number(each("", ".", "-", "e5", "nan", "inf")) is none

expect Unit.milliliter.amount(0.1) == 100_000_000
expect Unit.liter.amount(1000.0) == max_amount
expect Unit.liter.amount(each(1000.001, -1000.001, F64.infinity())) is none
expect Unit.milliliter_per_second.amount(1.0) == Unit.microliter_per_minute.amount(60_000.0)

expect Dimension.volume.unit("uL") == :microliter
expect Dimension.volume.unit("g") is none

expect Unit.gram.digits(-400_000, 3) == "0.000"
expect Unit.gram.digits(-1_400_000, 3) == "-0.001"
expect Dimension.volume.show(10_250_000_000) == "10.25 mL"
expect Dimension.mass.show(100_000_000_000) == "100 g"

test "a decimal number of milliliters is read exactly" (whole: u16, microliters: u16) {
  fraction = Int(microliters) % 1000
  (number, _) = leading_number("{whole}.{fraction.zero_pad(3)}") else panic("it's a number")
  expect Unit.milliliter.amount(number) == (Int(whole) * 1000 + fraction) * 1_000_000
}
