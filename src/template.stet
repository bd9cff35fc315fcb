// The two kinds of string in a command set: a pattern that a command is matched against, such as
// "RATE {rate:mL/min}", and a template for a reply, such as "{stable:S:D} {weight:g:3} g".
import ./bench { Bench }
import ./device { Device, Flag, Kind, Number }
import ./setting { Range, Setting, Value }
import ./units { Unit }
import ./words { Mistake }

// The widest field, and the most decimal places, in a reply.
const max_field = 64

type Part = literal(List<u8>) | hole(fields: List<Text>)

// Splits a string at its holes. A doubled opening brace stands for a single one.
fn split(text: [u8]) -> List<Part> {
  var parts = List<Part>(), at = 0
  while text[at..].find('{') is some(size) {
    parts.push(:literal(text[at..at + size]))
    at += size + 1
    if text.get(at) == '{' {
      parts.push(:literal(['{']))
      at += 1
      continue
    }

    length = text[at..].find('}') else fail Mistake { message: "a `\{` has no `}`" }
    hole = text[at..at + length].utf8() else fail Mistake { message: "a hole has to be text" }
    parts.push(:hole(hole.split(':').map(field => copy field)))
    at += length + 1
  }

  parts.push(:literal(text[at..]))
  parts
}

fn find_number(kind: Kind, name: Str, symbol: Str) -> (Number, Unit) {
  number = Number.all.first_where(each => each.name == name and each.kind == kind)
    else fail Mistake { message: "a {kind.name} has no number called `{name}`" }
  unit = number.dimension.unit(symbol)
    else fail Mistake { message: "`{symbol}` isn't a unit of {number.dimension.name}" }
  (number, unit)
}

fn find_setting(settings: [Setting], name: Str) -> Int? {
  settings.find_where(each => each.name == name)
}

type PatternPiece = literal(List<u8>) | number(Number, Unit) | setting(at: Int, Range) | rest

pub type Pattern { pieces: List<PatternPiece> }

pub fn Pattern.new(text: [u8], kind: Kind, settings: [Setting] = []) -> Pattern {
  var pieces = List<PatternPiece>()
  for part in split(text) {
    if pieces.last() is some(:rest) and part != :literal([]) {
      fail Mistake { message: "`\{*}` can only come at the end of a command" }
    }

    match part {
      :literal([]) => {}
      :literal(bytes) => pieces.push(:literal(bytes))
      :hole(fields) => pieces.push(command_hole(fields, kind, settings))
    }
  }

  Pattern { pieces }
}

fn command_hole(fields: [Text], kind: Kind, settings: [Setting]) -> PatternPiece {
  if fields is ["*"] { return :rest }
  if fields is [name] and find_setting(settings, name) is some(at) {
    return :setting(at, settings[at].range)
  }

  [name, symbol] = fields else fail Mistake {
    message: `a command's hole is {NAME:UNIT}, as in {rate:mL/min}, an earlier {SETTING} or {*}`,
  }

  (number, unit) = find_number(kind, name, symbol)
  if not number.is_settable { fail Mistake { message: "a command can't set `{name}`" } }
  :number(number, unit)
}

// A number that a command gave. Its value is none if it's too large for any instrument, or is out
// of its setting's range.
pub type Given = number(Number, value: Int?) | setting(at: Int, value: Value?)

// Returns the numbers in a command, or none unless the whole command matches.
pub fn Pattern.numbers_in(self, command: [u8]) -> List<Given>? {
  var numbers = List<Given>(), at = 0
  for piece in @pieces {
    match piece {
      :literal(bytes) => {
        if not command[at..].starts_with(bytes) { return none }
        at += bytes.size
      }
      :number(number, unit) => {
        (value, size) = try units.leading_number(command[at..])
        numbers.push(:number(number, unit.amount(value)))
        at += size
      }
      :setting(which, range) => {
        (value, size) = try units.leading_number(command[at..])
        numbers.push(:setting(which, range.admit(value)))
        at += size
      }
      :rest => at = command.size
    }
  }

  if at == command.size { numbers } else { none }
}

// How a number fills its field in a reply.
type Width { size: Int = 0, shows_plus: Bool = false, has_zeros: Bool = false }

fn Width.new(text: Str) -> Width {
  Width {
    size: field_size(text),
    shows_plus: text.starts_with("+"),
    has_zeros: text.trim_prefix("+").starts_with("0"),
  }
}

fn Width.pad(self, number: Str) -> Text {
  sign = if number.starts_with("-") { "-" } else if @shows_plus { "+" } else { "" }
  digits = number.trim_prefix("-")
  if @has_zeros { return sign + digits.pad_start(@size - sign.size, '0') }
  (sign + digits).pad_start(@size)
}

type ReplyPiece =
  | literal(List<u8>)
  | number(Number, Unit, places: Int, Width)
  | setting(at: Int, places: Int, Width)
  | flag(Flag, if_set: Text, if_clear: Text)

pub type Template { pieces: List<ReplyPiece> }

pub fn Template.new(text: [u8], kind: Kind, settings: [Setting] = []) -> Template {
  var pieces = List<ReplyPiece>()
  for part in split(text) {
    pieces.push(match part {
      :literal(bytes) => :literal(bytes)
      :hole(fields) => reply_hole(fields, kind, settings)
    })
  }

  Template { pieces }
}

fn reply_hole(fields: [Text], kind: Kind, settings: [Setting]) -> ReplyPiece {
  if fields is [name, if_set, if_clear] and Flag.from_name(name) is some(flag) {
    if not device.has_flag(kind, flag) {
      fail Mistake { message: "a {kind.name} has no flag called `{name}`" }
    }

    return :flag(flag, if_set, if_clear)
  }

  if fields.size is 2 | 3 and find_setting(settings, fields[0]) is some(at) {
    width = if fields.size == 3 { Width(fields[2]) } else { Width {} }
    return :setting(at, field_size(fields[1]), width)
  }

  if fields.size is not 3 | 4 {
    forms = `{NAME:UNIT:PLACES[:WIDTH]}, {FLAG:YES:NO} or an earlier {SETTING:PLACES[:WIDTH]}`
    fail Mistake { message: "a reply's hole is {forms}" }
  }

  (number, unit) = find_number(kind, fields[0], fields[1])
  width = if fields.size == 4 { Width(fields[3]) } else { Width {} }
  :number(number, unit, field_size(fields[2]), width)
}

fn field_size(digits: Str) -> Int {
  if digits.to_int() is some(size) and 0 <= size <= max_field { return size }
  fail Mistake {
    message: "expected a number from 0 to {max_field} in a hole, but found `{digits}`",
  }
}

pub fn Template.fill(self, edit device: Device, settings: [Value], bench: Bench) -> List<u8> {
  claim old device is not :pump(_) or identical(device, old device)

  var reply = List<u8>()
  for piece in @pieces {
    match piece {
      :literal(bytes) => reply.extend(bytes)
      :number(number, unit, places, width) =>
        reply.extend(width.pad(unit.digits(device.read(number, bench), places)))
      :setting(at, places, width) => reply.extend(width.pad(setting.digits(settings[at], places)))
      :flag(flag, if_set, if_clear) =>
        reply.extend(if device.shows(flag, bench) { if_set } else { if_clear })
    }
  }

  reply
}
