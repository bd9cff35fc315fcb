// A command set, and how it's read from a scenario. interpreter.stet carries one out.
import ./device { Kind, Verb, awaited_state }
import ./setting { Setting, read_setting }
import ./stream { Stream }
import ./template { Given, Pattern, Template }
import ./units { Amount }
import ./words { Mistake, Words, quote }

// An instrument has no room for a longer command.
pub const max_command_bytes = 256

// What a rule's `do` asks for. `cancel` is the one verb that isn't for the device.
pub data Verbs { for_device: List<Verb> = [], has_cancel: Bool = false }

pub data Timeout { ms: Amount, reply: Template }

// A pump has no verbs to do after a wait, so nothing moves liquid unless a command has just come.
pub type Awaiting { pub readonly timeout: Timeout?, pub readonly verbs: Verbs }
  claim every verb in @verbs.for_device { verb.kind != :pump }

pub data Rule {
  pattern: Pattern,
  verbs: Verbs,
  awaiting: Awaiting?,
  reply: Template?,
  stream: Stream?,
}

pub type Protocol {
  pub readonly name: Text,
  pub readonly kind: Kind,
  // Any one of these ends a command.
  pub readonly command_ends: List<List<u8>> = [['\r'], ['\n']],
  pub readonly reply_end: List<u8> = ['\r', '\n'],
  pub readonly settings: List<Setting> = [],
  pub readonly rules: List<Rule> = [],
  pub readonly if_unknown: Template? = none,
  pub readonly if_refused: Template? = none,
  // This one runs from the start.
  pub readonly first_stream: Stream? = none,
}

pub fn Protocol.new(name: Str, kind: Kind) -> Protocol { Protocol { name, kind } }

// The position of the first rule that matches a whole command, and the numbers that it finds there.
pub fn Protocol.find_rule(self, command: [u8]) -> (Int, List<Given>)? {
  for at, rule in @rules {
    if rule.pattern.numbers_in(command) is some(numbers) { return (at, numbers) }
  }

  none
}

// Reads one of the lines between `protocol` and `end`.
pub fn Protocol.add_line(edit self, edit words: Words) {
  if words.accept("on") {
    @rules.push(@read_rule(edit words))
  } else if words.accept("setting") {
    @settings.push(read_setting(edit words, @settings))
  } else if words.accept("stream") {
    if @first_stream is not none { fail Mistake { message: "`stream` is given twice" } }
    @first_stream = @read_stream(edit words)
  } else if words.accept("unknown") {
    @if_unknown = @read_template(edit words)
  } else if words.accept("refused") {
    @if_refused = @read_template(edit words)
  } else if words.accept("replies") {
    words.need("end")
    @reply_end = words.quoted()
  } else if words.accept("commands") {
    words.need("end")
    @command_ends = read_command_ends(edit words)
  } else {
    fail words.unexpected(
      "`on`, `setting`, `stream`, `unknown`, `refused`, `commands end`, `replies end` or `end`"
    )
  }
}

// An ending in the middle of another would cut it in two, so that it could never be heard.
fn read_command_ends(edit words: Words) -> List<List<u8>> {
  var endings = List<List<u8>>()
  while endings.is_empty() or words.accept("or") { endings.push(read_command_end(edit words)) }
  for outer in endings {
    if outer.size < 3 { continue }
    inner = endings.first_where(each => outer[1..outer.size - 1].contains(each)) else continue
    fail Mistake { message: "the ending {quote(inner)} would cut {quote(outer)} short" }
  }

  endings
}

fn read_command_end(edit words: Words) -> List<u8> {
  ending = words.quoted()
  if 1 <= ending.size <= max_command_bytes { return ending }
  fail Mistake { message: "a command's ending has to be 1 to {max_command_bytes} bytes long" }
}

fn Protocol.read_template(self, edit words: Words) -> Template {
  Template(words.quoted(), @kind, @settings)
}

fn Protocol.read_rule(self, edit words: Words) -> Rule {
  pattern = Pattern(words.quoted(), @kind, @settings)
  verbs = @read_verbs(edit words)
  awaiting: Awaiting? = if words.accept("await") { @read_awaiting(edit words) } else { none }
  reply: Template? = if words.accept("reply") { @read_template(edit words) } else { none }
  stream: Stream? = if words.accept("stream") { @read_stream(edit words) } else { none }
  Rule { pattern, verbs, awaiting, reply, stream }
}

// Reads `"TEXT" every TIME`.
fn Protocol.read_stream(self, edit words: Words) -> Stream {
  reading = @read_template(edit words)
  words.need("every")
  Stream { reading, period_ms: words.period() }
}

// Reads `[do VERBS]`.
fn Protocol.read_verbs(self, edit words: Words) -> Verbs {
  var verbs = Verbs {}
  if not words.accept("do") { return verbs }
  known = Verb.all.filter(verb => verb.kind == @kind)
  wanted = "something that a {@kind.name} does ({known.map(verb => verb.name).join(", ")}, cancel)"
  loop {
    if words.accept("cancel") {
      verbs.has_cancel = true
    } else {
      verbs.for_device.push(
        words.choose(wanted, word => known.first_where(verb => verb.name == word))
      )
    }

    if not words.accept("and") { return verbs }
  }
}

// Reads `STATE [for TIME else "TEXT"] [do VERBS]`.
fn Protocol.read_awaiting(self, edit words: Words) -> Awaiting {
  words.need(awaited_state(@kind))
  var timeout: Timeout? = none
  if words.accept("for") {
    ms = words.amount(:time)
    words.need("else")
    timeout = Timeout { ms, reply: @read_template(edit words) }
  }

  if @kind is :pump and words.peek() == "do" {
    fail Mistake { message: "a pump has no verbs after `await`" }
  }

  Awaiting { timeout, verbs: @read_verbs(edit words) }
}
