// A plain number that a command set declares, such as a syringe's diameter. It can be set and
// reported, and means nothing to the physics.
import ./device { Flag, Number }
import ./layout { read_new_name }
import ./units
import ./words { Mistake, Words }

const kept_places = 6

type Millionths = Decimal(6)
pub type Value = Millionths where -1_000_000 <= it <= 1_000_000

pub data Range { low: Value, high: Value }
pub data Setting { name: Text, start: Value, range: Range }

// Returns none for a number that's beyond a million either way.
fn to_value(number: F64) -> Value? { Value.of(try Millionths.from_float(number, :half_up)) }

// The number as it would be kept, or none if that's out of range.
pub fn Range.admit(self, number: F64) -> Value? {
  claim if result is some(value) { @low <= value <= @high }

  value = try to_value(number)
  if @low <= value <= @high { value } else { none }
}

// Reads `NAME START from LOW to HIGH`.
pub fn read_setting(edit words: Words, earlier: [Setting]) -> Setting {
  name = read_new_name(edit words, word => {
    earlier.any(other => other.name == word)
      or Number.from_name(word) is not none
      or Flag.from_name(word) is not none
  })

  start = read_value(edit words)
  words.need("from")
  low = read_value(edit words)
  words.need("to")
  high = read_value(edit words)
  if not (low <= start <= high) {
    fail Mistake { message: "`{name}` starts outside its range" }
  }

  Setting { name, start, range: Range { low, high } }
}

fn read_value(edit words: Words) -> Value {
  words.choose("a plain number from -1000000 to 1000000", word => {
    (number, size) = try units.leading_number(word)
    if size == word.size { to_value(number) } else { none }
  })
}

// Writes a value exactly, to that many places. One that rounds to zero has no minus sign.
pub fn digits(value: Value, places: Size) -> Text {
  rounded = Millionths(value).round(places, :half_up) else panic("a value is far from the limit")
  text = rounded.text()
  if places >= kept_places { return text + "0".repeat(places - kept_places) }
  text[..text.size - (kept_places - places)].trim_suffix(".")
}
