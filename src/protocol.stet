// A command set: what an instrument does and says for each command.
import ./bench { Bench }
import ./device { Device, Kind, Verb }
import ./setting { Setting, Value, read_setting }
import ./template { Given, Pattern, Template }
import ./words { Mistake, Words, quote }

// An instrument has no room for a longer command.
pub const max_command_bytes = 256

type Rule { pattern: Pattern, verbs: List<Verb>, reply: Template? }

pub type Protocol {
  pub readonly name: Text,
  pub readonly kind: Kind,
  // Any one of these ends a command.
  pub readonly command_ends: List<List<u8>> = [['\r'], ['\n']],
  pub readonly reply_end: List<u8> = ['\r', '\n'],
  settings: List<Setting> = [],
  rules: List<Rule> = [],
  if_unknown: Template? = none,
  if_refused: Template? = none,
}

pub fn Protocol.new(name: Str, kind: Kind) -> Protocol { Protocol { name, kind } }

// Reads one of the lines between `protocol` and `end`.
pub fn Protocol.add_line(edit self, edit words: Words) {
  if words.accept("on") {
    @rules.push(@read_rule(edit words))
  } else if words.accept("setting") {
    @settings.push(read_setting(edit words, @settings))
  } else if words.accept("unknown") {
    @if_unknown = @read_template(edit words)
  } else if words.accept("refused") {
    @if_refused = @read_template(edit words)
  } else if words.accept("replies") {
    words.need("end")
    @reply_end = words.quoted()
  } else if words.accept("commands") {
    words.need("end")
    @command_ends = read_command_ends(edit words)
  } else {
    fail words.unexpected(
      "`on`, `setting`, `unknown`, `refused`, `commands end`, `replies end` or `end`"
    )
  }
}

// An ending in the middle of another would cut it in two, so that it could never be heard.
fn read_command_ends(edit words: Words) -> List<List<u8>> {
  var endings = List<List<u8>>()
  while endings.is_empty() or words.accept("or") { endings.push(read_command_end(edit words)) }
  for outer in endings {
    if outer.size < 3 { continue }
    inner = endings.first_where(each => outer[1..outer.size - 1].contains(each)) else continue
    fail Mistake { message: "the ending {quote(inner)} would cut {quote(outer)} short" }
  }

  endings
}

fn read_command_end(edit words: Words) -> List<u8> {
  ending = words.quoted()
  if 1 <= ending.size <= max_command_bytes { return ending }
  fail Mistake { message: "a command's ending has to be 1 to {max_command_bytes} bytes long" }
}

fn Protocol.read_template(self, edit words: Words) -> Template {
  Template(words.quoted(), @kind, @settings)
}

fn Protocol.read_rule(self, edit words: Words) -> Rule {
  pattern = Pattern(words.quoted(), @kind, @settings)
  var verbs = List<Verb>()
  if words.accept("do") {
    known = Verb.all.filter(verb => verb.kind == @kind)
    wanted = "something that a {@kind.name} does ({known.map(verb => verb.name).join(", ")})"
    while verbs.is_empty() or words.accept("and") {
      verbs.push(words.choose(wanted, word => known.first_where(verb => verb.name == word)))
    }
  }

  reply: Template? = if words.accept("reply") { @read_template(edit words) } else { none }
  Rule { pattern, verbs, reply }
}

pub type Outcome = obeyed | unknown | refused

// The reply doesn't have its ending yet.
pub data Response { outcome: Outcome, reply: List<u8>? }

// What one instrument keeps from command to command, besides its device.
pub type Memory {
  // These are in the order of the command set's.
  settings: List<Value>,
}

pub fn Memory.new(protocol: Protocol) -> Memory {
  Memory { settings: protocol.settings.map(each => each.start) }
}

// Carries out a command, by the first rule that matches it. The command is none if it was too long.
pub fn Protocol.respond(
  self,
  command: [u8]?,
  edit device: Device,
  edit memory: Memory,
  bench: Bench,
) -> Response {
  // Only a command that's obeyed can change a pump or a setting.
  claim result.outcome is :obeyed or old device is not :pump(_) or identical(device, old device)
  claim result.outcome is :obeyed or identical(memory, old memory)

  if command is some(bytes) {
    for rule in @rules {
      numbers = rule.pattern.numbers_in(bytes) else continue
      if not carry_out(edit device, edit memory.settings, numbers, rule.verbs) {
        return answer(:refused, @if_refused, edit device, memory, bench)
      }

      return answer(:obeyed, rule.reply, edit device, memory, bench)
    }
  }

  answer(:unknown, @if_unknown, edit device, memory, bench)
}

fn carry_out(
  edit device: Device,
  edit settings: List<Value>,
  numbers: [Given],
  verbs: [Verb],
) -> Bool {
  // A command that's refused changes nothing, even if only its last number was out of range.
  claim result or (identical(device, old device) and settings == old settings)

  var changed = copy device, values = copy settings
  for given in numbers {
    match given {
      :number(number, some(value)) => if not changed.set(number, value) { return false }
      :setting(at, some(value)) => values[at] = value
      :number(_, none) | :setting(_, none) => return false
    }
  }

  for verb in verbs { changed.obey(verb) }
  device = changed
  settings = values
  true
}

fn answer(
  outcome: Outcome,
  template: Template?,
  edit device: Device,
  memory: Memory,
  bench: Bench,
) -> Response {
  claim result.outcome == outcome and (old device is not :pump(_) or identical(device, old device))

  if template is some(reply) {
    Response { outcome, reply: reply.fill(edit device, memory.settings, bench) }
  } else {
    Response { outcome, reply: none }
  }
}
