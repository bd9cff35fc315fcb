// A command set: what an instrument does and says for each command.
import ./bench { Bench }
import ./device { Device, Kind, Verb, awaited_state }
import ./setting { Setting, Value, read_setting }
import ./stream { Stream, Streaming }
import ./template { Given, Pattern, Template }
import ./units { Amount }
import ./waits { EndedWait, Wait, Waits }
import ./words { Mistake, Words, quote }

// An instrument has no room for a longer command.
pub const max_command_bytes = 256

// What a rule's `do` asks for. `cancel` is the one verb that isn't for the device.
data Verbs { for_device: List<Verb> = [], has_cancel: Bool = false }

type Timeout { ms: Amount, reply: Template }

// A pump has no verbs to do after a wait, so nothing moves liquid unless a command has just come.
type Awaiting { timeout: Timeout?, verbs: Verbs }
  claim every verb in @verbs.for_device { verb.kind != :pump }

type Rule { pattern: Pattern, verbs: Verbs, awaiting: Awaiting?, reply: Template?, stream: Stream? }

pub type Protocol {
  pub readonly name: Text,
  pub readonly kind: Kind,
  // Any one of these ends a command.
  pub readonly command_ends: List<List<u8>> = [['\r'], ['\n']],
  pub readonly reply_end: List<u8> = ['\r', '\n'],
  settings: List<Setting> = [],
  rules: List<Rule> = [],
  if_unknown: Template? = none,
  if_refused: Template? = none,
  // This one runs from the start.
  first_stream: Stream? = none,
}

pub fn Protocol.new(name: Str, kind: Kind) -> Protocol { Protocol { name, kind } }

// Reads one of the lines between `protocol` and `end`.
pub fn Protocol.add_line(edit self, edit words: Words) {
  if words.accept("on") {
    @rules.push(@read_rule(edit words))
  } else if words.accept("setting") {
    @settings.push(read_setting(edit words, @settings))
  } else if words.accept("stream") {
    if @first_stream is not none { fail Mistake { message: "`stream` is given twice" } }
    @first_stream = @read_stream(edit words)
  } else if words.accept("unknown") {
    @if_unknown = @read_template(edit words)
  } else if words.accept("refused") {
    @if_refused = @read_template(edit words)
  } else if words.accept("replies") {
    words.need("end")
    @reply_end = words.quoted()
  } else if words.accept("commands") {
    words.need("end")
    @command_ends = read_command_ends(edit words)
  } else {
    fail words.unexpected(
      "`on`, `setting`, `stream`, `unknown`, `refused`, `commands end`, `replies end` or `end`"
    )
  }
}

// An ending in the middle of another would cut it in two, so that it could never be heard.
fn read_command_ends(edit words: Words) -> List<List<u8>> {
  var endings = List<List<u8>>()
  while endings.is_empty() or words.accept("or") { endings.push(read_command_end(edit words)) }
  for outer in endings {
    if outer.size < 3 { continue }
    inner = endings.first_where(each => outer[1..outer.size - 1].contains(each)) else continue
    fail Mistake { message: "the ending {quote(inner)} would cut {quote(outer)} short" }
  }

  endings
}

fn read_command_end(edit words: Words) -> List<u8> {
  ending = words.quoted()
  if 1 <= ending.size <= max_command_bytes { return ending }
  fail Mistake { message: "a command's ending has to be 1 to {max_command_bytes} bytes long" }
}

fn Protocol.read_template(self, edit words: Words) -> Template {
  Template(words.quoted(), @kind, @settings)
}

fn Protocol.read_rule(self, edit words: Words) -> Rule {
  pattern = Pattern(words.quoted(), @kind, @settings)
  verbs = @read_verbs(edit words)
  awaiting: Awaiting? = if words.accept("await") { @read_awaiting(edit words) } else { none }
  reply: Template? = if words.accept("reply") { @read_template(edit words) } else { none }
  stream: Stream? = if words.accept("stream") { @read_stream(edit words) } else { none }
  Rule { pattern, verbs, awaiting, reply, stream }
}

// Reads `"TEXT" every TIME`.
fn Protocol.read_stream(self, edit words: Words) -> Stream {
  reading = @read_template(edit words)
  words.need("every")
  Stream { reading, period_ms: words.period() }
}

// Reads `[do VERBS]`.
fn Protocol.read_verbs(self, edit words: Words) -> Verbs {
  var verbs = Verbs {}
  if not words.accept("do") { return verbs }
  known = Verb.all.filter(verb => verb.kind == @kind)
  wanted = "something that a {@kind.name} does ({known.map(verb => verb.name).join(", ")}, cancel)"
  loop {
    if words.accept("cancel") {
      verbs.has_cancel = true
    } else {
      verbs.for_device.push(
        words.choose(wanted, word => known.first_where(verb => verb.name == word))
      )
    }

    if not words.accept("and") { return verbs }
  }
}

// Reads `STATE [for TIME else "TEXT"] [do VERBS]`.
fn Protocol.read_awaiting(self, edit words: Words) -> Awaiting {
  words.need(awaited_state(@kind))
  var timeout: Timeout? = none
  if words.accept("for") {
    ms = words.amount(:time)
    words.need("else")
    timeout = Timeout { ms, reply: @read_template(edit words) }
  }

  if @kind is :pump and words.peek() == "do" {
    fail Mistake { message: "a pump has no verbs after `await`" }
  }

  Awaiting { timeout, verbs: @read_verbs(edit words) }
}

pub type Outcome = obeyed | waiting | unknown | refused

// The reply doesn't have its ending yet.
pub data Response { outcome: Outcome, reply: List<u8>? = none, ended: List<EndedWait> = [] }

// What one instrument keeps from command to command, besides its device.
pub type Memory {
  // These are in the order of the command set's.
  settings: List<Value>,
  pub readonly waits: Waits = Waits(),
  pub readonly streaming: Streaming?,
}

pub fn Memory.new(protocol: Protocol) -> Memory {
  Memory {
    settings: protocol.settings.map(each => each.start),
    streaming: protocol.first_stream.map(stream => Streaming(stream, 0)),
  }
}

// Ends the stream and the waits.
fn Memory.cancel(edit self) -> List<EndedWait> {
  @streaming = none
  @waits.cancel()
}

// Returns the stream's reading, if one is due. It doesn't have its ending yet.
pub fn Memory.take_reading(edit self, edit device: Device, bench: Bench, now: Int) -> List<u8>? {
  edit streaming = @streaming else return none
  if not streaming.take_due(now) { return none }
  streaming.stream.reading.fill(edit device, @settings, bench)
}

// Carries out a command, by the first rule that matches it. The command is none if it was too long.
pub fn Protocol.respond(
  self,
  command: [u8]?,
  edit device: Device,
  edit memory: Memory,
  bench: Bench,
  now: Int,
) -> Response {
  // A command that's refused or unknown changes no pump, setting or wait.
  claim if result.outcome is :refused | :unknown {
    identical(memory, old memory) and (old device is not :pump(_) or identical(device, old device))
  }

  // Nor does it change a sensor, unless its reply draws some noise.
  claim if result.outcome is :refused | :unknown and result.reply is none {
    identical(device, old device)
  }

  // One that waits has no reply yet, and hasn't started a stream.
  claim if result.outcome is :waiting {
    result.reply is none
      and not device.is_in_awaited_state(bench)
      and (memory.streaming is none or identical(memory.streaming, old memory.streaming))
  }

  // Each wait that it ends is gone, and only its own is new.
  claim result.ended.size + memory.waits.waiting.size
    == (old memory).waits.waiting.size + if result.outcome is :waiting { 1 } else { 0 }

  if command is some(bytes) {
    for at, rule in @rules {
      numbers = rule.pattern.numbers_in(bytes) else continue
      (changed, settings) = try_out(device, memory.settings, numbers, rule.verbs.for_device, bench)
        else return answer(:refused, @if_refused, edit device, memory, bench)

      has_to_wait = rule.awaiting is not none and not changed.is_in_awaited_state(bench)
      if has_to_wait and memory.waits.is_full() and not rule.verbs.has_cancel {
        return answer(:refused, @if_refused, edit device, memory, bench)
      }

      device = changed
      memory.settings = settings
      ended: List<EndedWait> = if rule.verbs.has_cancel { memory.cancel() } else { [] }
      if not has_to_wait {
        return rule.conclude(ended, edit device, edit memory, bench, now)
      }

      deadline = rule.awaiting?.timeout.map(timeout => now + timeout.ms)
      memory.waits.add(Wait { command: bytes, rule: at, deadline })
      return Response { outcome: :waiting, ended }
    }
  }

  answer(:unknown, @if_unknown, edit device, memory, bench)
}

// The device and the settings as a command's numbers and first verbs would leave them, or none if
// any number is out of range.
fn try_out(
  device: Device,
  settings: [Value],
  numbers: [Given],
  verbs: [Verb],
  bench: Bench,
) -> (Device, List<Value>)? {
  var changed = copy device, values = copy settings
  for given in numbers {
    match given {
      :number(number, value) => if not changed.set(number, try value) { return none }
      :setting(at, value) => values[at] = try value
    }
  }

  for verb in verbs { changed.obey(verb, bench) }
  (changed, values)
}

// Ends the first wait that's over, if any is. A wait's time is up if its deadline is `due_by` or
// earlier.
pub fn Protocol.end_wait(
  self,
  edit device: Device,
  edit memory: Memory,
  bench: Bench,
  due_by: Int,
  now: Int,
) -> Response? {
  claim old device is not :pump(_) or identical(device, old device)

  // Each wait that ends is gone, and none comes back.
  claim if result is some(response) {
    response.ended.size >= 1
      and response.ended.size + memory.waits.waiting.size == (old memory).waits.waiting.size
  }

  // A wait that times out starts no stream, and cancels nothing.
  claim if not (old device).is_in_awaited_state(bench) and result is some(response) {
    response.ended.size == 1 and identical(memory.streaming, old memory.streaming)
  }

  if memory.waits.waiting.is_empty() { return none }
  ended = try memory.waits.end_next(device.is_in_awaited_state(bench), due_by)
  rule = @rules[ended.wait.rule]
  if ended.cause is :state_holds {
    return rule.conclude([ended], edit device, edit memory, bench, now)
  }

  timeout = rule.awaiting?.timeout else panic("only a rule with a timeout gives a deadline")
  Response { ..answer(:obeyed, timeout.reply, edit device, memory, bench), ended: [ended] }
}

// Does all that comes after a rule's state. `ended` has the waits that have just ended.
fn Rule.conclude(
  self,
  take ended: List<EndedWait>,
  edit device: Device,
  edit memory: Memory,
  bench: Bench,
  now: Int,
) -> Response {
  proved require @awaiting is none or device.is_in_awaited_state(bench)

  if @awaiting is some(awaiting) {
    for verb in awaiting.verbs.for_device { device.obey(verb, bench) }
    if awaiting.verbs.has_cancel { ended.append(memory.cancel()) }
  }

  if @stream is some(stream) { memory.streaming = Streaming(stream, now) }
  Response { ..answer(:obeyed, @reply, edit device, memory, bench), ended }
}

fn answer(
  outcome: Outcome,
  template: Template?,
  edit device: Device,
  memory: Memory,
  bench: Bench,
) -> Response {
  claim result.outcome == outcome and (old device is not :pump(_) or identical(device, old device))
  claim result.reply is not none or identical(device, old device)

  if template is some(reply) {
    Response { outcome, reply: reply.fill(edit device, memory.settings, bench) }
  } else {
    Response { outcome }
  }
}
