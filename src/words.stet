// Reads one line of the scenario language a word at a time.
import ./units { Amount, Dimension, Unit }

// Something wrong with a line, in words for the person who wrote it.
pub data Mistake { message: Text }

type Token = word(Text) | quoted(List<u8>)

pub type Words { tokens: Deque<Token>, seen_options: Set<Text> = Set() }

const blank = ascii_set(" \t\r")
const word_end = ascii_set(" \t\r\"#")

// Splits a line into words and quoted strings. A # begins a comment.
pub fn Words.new(line: Str) -> Words {
  var tokens = Deque<Token>(), at = line.bytes.skip(0, blank)
  while line.get(at) is some(c) and c != '#' {
    if c == '"' {
      tokens.push_back(:quoted(read_quoted(line, edit at)))
    } else {
      size = line[at..].find_in(word_end) else line.size - at
      tokens.push_back(:word(line[at..at + size]))
      at += size
    }

    at = line.bytes.skip(at, blank)
  }

  Words { tokens }
}

// Reads the string whose opening quote is at `at`, and leaves `at` after its closing quote.
fn read_quoted(line: [u8], edit at: Int) -> List<u8> {
  var bytes = List<u8>()
  at += 1
  loop {
    c = line.get(at) else fail Mistake { message: "a string has no closing quote" }
    at += 1
    if c == '"' { return bytes }
    bytes.push(if c == '\\' { read_escape(line, edit at) } else { c })
  }
}

fn read_escape(line: [u8], edit at: Int) -> u8 {
  at += 1
  match line.get(at - 1) {
    some('r') => return '\r'
    some('n') => return '\n'
    some('t') => return '\t'
    some('"') => return '"'
    some('\\') => return '\\'
    some('x') => if line.slice(at, at + 2)?.parse_digits(16) is some(code) {
      at += 2
      return u8(code)
    }
    else => {}
  }

  fail Mistake { message: `the escapes in a string are \r, \n, \t, \", \\ and \xNN` }
}

// Writes any bytes as a string that `Words` would read back.
pub fn quote(bytes: [u8]) -> Text {
  var text = "\""
  for c in bytes {
    match c {
      '\r' => text.add(`\r`)
      '\n' => text.add(`\n`)
      '\t' => text.add(`\t`)
      '"' | '\\' => text.add("\\{Char(c)}")
      ' '..='~' => text.push(c)  // This mustn't allocate, since every reading is quoted.
      else => text.add("\\x{Int(c).hex(2)}")
    }
  }

  text + "\""
}

pub fn Words.is_done(self) -> Bool { @tokens.is_empty() }

// The words that are left, as they might have been written.
pub fn Words.rest(self) -> Text { @tokens.map(token => token.text()).join(" ") }

fn Token.text(self) -> Text {
  match self {
    :word(word) => word
    :quoted(bytes) => quote(bytes)
  }
}

// The mistake of finding the next word where `wanted` should be.
pub fn Words.unexpected(self, wanted: Str) -> Mistake {
  found = @tokens.first()?.text() else "the end of the line"
  Mistake { message: "expected {wanted}, but found {found}" }
}

// The next word, or the one that many after it.
pub fn Words.peek(self, ahead: Int = 0) -> Text? {
  if @tokens.get(ahead) is some(:word(word)) { word } else { none }
}

// Takes the next word if it's this one.
pub fn Words.accept(edit self, word: Str) -> Bool {
  if @peek() != word { return false }
  _ = @tokens.pop_front()
  true
}

pub fn Words.need(edit self, word: Str) {
  if not @accept(word) { fail @unexpected("`{word}`") }
}

pub fn Words.finish(self) {
  if not @is_done() { fail @unexpected("the end of the line") }
}

// Like `accept`, for a word that may come only once in a line.
pub fn Words.option(edit self, word: Str) -> Bool {
  if not @accept(word) { return false }
  if not @seen_options.add(word) { fail Mistake { message: "`{word}` is given twice" } }
  true
}

// Takes the next word, as whatever `find` makes of it.
pub fn Words.choose<T: Owned>(edit self, wanted: Str, find: fn(Str) -> T?) -> T {
  word = @peek() else fail @unexpected(wanted)
  found = find(word) else fail @unexpected(wanted)
  _ = @tokens.pop_front()
  found
}

pub fn Words.quoted(edit self) -> List<u8> {
  if @tokens.first() is not some(:quoted(_)) { fail @unexpected("a string in quotes") }
  some(:quoted(bytes)) = @tokens.pop_front() else panic("it was just seen")
  bytes
}

pub fn Words.whole(edit self, low: Int, high: Int) -> Int {
  @choose("a whole number from {low} to {high}", word => {
    number = try word.to_int()
    if low <= number <= high { number } else { none }
  })
}

data Quantity { number: F64, unit: Unit, text: Text }

// Takes a number and its unit, with or without a space between them.
fn Words.quantity(edit self, dimension: Dimension) -> Quantity {
  word = @peek() else fail @unexpected(dimension.example)
  (number, size) = units.leading_number(word) else fail @unexpected(dimension.example)
  if size == word.size { _ = @tokens.pop_front() }
  symbol_at = if size == word.size { 0 } else { size }
  unit = @choose(dimension.example, text => dimension.unit(text[symbol_at..]))
  Quantity { number, unit, text: "{word[..size]}{unit.symbol}" }
}

fn Quantity.between(self, low: Int, high: Int) -> Int {
  if @unit.amount(@number) is some(amount) and low <= amount <= high { return amount }

  range = "{@unit.dimension.show(low)} to {@unit.dimension.show(high)}"
  fail Mistake { message: "{@text} is outside the range {range}" }
}

// Takes a quantity, and returns it in base units.
pub fn Words.between(edit self, dimension: Dimension, low: Int, high: Int) -> Int {
  @quantity(dimension).between(low, high)
}

// Takes a time that's at least a millisecond even before it's rounded.
pub fn Words.period(edit self) -> Amount {
  time = @quantity(:time)
  if time.number * F64(time.unit.scale) >= 1.0 { return time.between(1, units.max_amount) }
  fail Mistake { message: "{time.text} is less than 1ms" }
}

pub fn Words.amount(edit self, dimension: Dimension) -> Amount {
  @between(dimension, 0, units.max_amount)
}
