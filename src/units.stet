// Physical quantities. Each is a whole number of a very small base unit, so that sums and
// comparisons are exact.

// The largest quantity that can be written. It's 1,000 L, 1,000 kg or 1,000 L/h.
pub const max_amount = 1_000_000_000_000_000

pub type Amount = Int where 0 <= it <= max_amount

// One whole, as a share.
pub const whole_share = 1_000_000_000

// The comment on each row is its base unit.
pub table Dimension | example: Str                  | usual_unit: Unit {
  volume            | "a volume, such as 10mL"      | :milliliter             // picoliters
  mass              | "a mass, such as 50g"         | :gram                   // nanograms
  flow              | "a flow, such as 5mL/min"     | :milliliter_per_minute  // picoliters an hour
  time              | "a time, such as 2s"          | :second                 // milliseconds
  wavelength        | "a wavelength, such as 630nm" | :nanometer              // picometers
  absorbance        | "an absorbance, such as 1AU"  | :absorbance_unit        // millionths
  density           | "a density, such as 1g/mL"    | :gram_per_milliliter    // micrograms a mL
  share             | "a share, such as 5%"         | :percent                // billionths
}

// `scale` is the number of base units in one of these.
pub table Unit          | symbol: Str | dimension: Dimension | scale: Int {
  microliter            | "uL"        | :volume              | 1_000_000
  milliliter            | "mL"        | :volume              | 1_000_000_000
  liter                 | "L"         | :volume              | 1_000_000_000_000
  milligram             | "mg"        | :mass                | 1_000_000
  gram                  | "g"         | :mass                | 1_000_000_000
  kilogram              | "kg"        | :mass                | 1_000_000_000_000
  microliter_per_hour   | "uL/h"      | :flow                | 1_000_000
  microliter_per_minute | "uL/min"    | :flow                | 60_000_000
  microliter_per_second | "uL/s"      | :flow                | 3_600_000_000
  milliliter_per_hour   | "mL/h"      | :flow                | 1_000_000_000
  milliliter_per_minute | "mL/min"    | :flow                | 60_000_000_000
  milliliter_per_second | "mL/s"      | :flow                | 3_600_000_000_000
  millisecond           | "ms"        | :time                | 1
  second                | "s"         | :time                | 1000
  minute                | "min"       | :time                | 60_000
  hour                  | "h"         | :time                | 3_600_000
  nanometer             | "nm"        | :wavelength          | 1000
  milli_absorbance_unit | "mAU"       | :absorbance          | 1000
  absorbance_unit       | "AU"        | :absorbance          | 1_000_000
  gram_per_milliliter   | "g/mL"      | :density             | 1_000_000
  percent               | "%"         | :share               | 10_000_000
  parts_per_million     | "ppm"       | :share               | 1000
}

pub fn Dimension.unit(self, symbol: Str) -> Unit? {
  Unit.all.first_where(unit => unit.dimension == self and unit.symbol == symbol)
}

// Converts to base units. Returns none if the result would be beyond `max_amount` either way.
pub fn Unit.amount(self, number: F64) -> Int? {
  (number * F64(@scale)).round().to_int(-max_amount, max_amount)
}

// Writes an amount as a number of this unit. One that rounds to zero has no minus sign.
pub fn Unit.digits(self, amount: Int, places: Int) -> Text {
  text = (F64(amount) / F64(@scale)).to_fixed(places)
  if text.bytes.any(c => c is '1'..='9') { text } else { text.trim_prefix("-") }
}

// Writes an amount for a person, as in "10.25 mL". Nine places reach every measure's base unit.
pub fn Dimension.show(self, amount: Int) -> Text {
  unit = @usual_unit
  "{unit.digits(amount, 9).without_trailing_zeros()} {unit.symbol}"
}

fn count_digits(text: [u8], from: Int) -> Int {
  var at = from
  while text.get(at) is some(c) and c.is_digit() { at += 1 }
  at - from
}

fn count_signs(text: [u8], at: Int) -> Int {
  if text.get(at) is some('+' | '-') { 1 } else { 0 }
}

// Reads a number such as 5, -.25 or 1e-3 from the start of the text, and returns it with its size
// in bytes.
pub fn leading_number(text: [u8]) -> (F64, Int)? {
  var size = count_signs(text, 0)
  size += count_digits(text, size)
  if text.get(size) is some('.') { size += 1 + count_digits(text, size + 1) }
  if text.get(size) is some('e' | 'E') {
    exponent_at = size + 1 + count_signs(text, size + 1)
    digits = count_digits(text, exponent_at)
    if digits > 0 { size = exponent_at + digits }
  }

  (try text[..size].to_float(), size)
}
