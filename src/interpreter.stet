// Carries out a command set for one instrument. It decides what's done and said, and knows nothing
// about the line.
import ./bench { Bench }
import ./device { Device, Verb }
import ./protocol { Protocol }
import ./setting { Value }
import ./stream { Streaming }
import ./template { Given, Template }
import ./waits { EndedWait, Wait, Waits }

pub type Outcome = obeyed | waiting | unknown | refused

// The reply doesn't have its ending yet.
pub data Response { outcome: Outcome, reply: List<u8>? = none, ended: List<EndedWait> = [] }

pub type Interpreter {
  protocol: Protocol,
  // These are in the order of the command set's.
  settings: List<Value>,
  pub readonly waits: Waits = Waits(),
  pub readonly streaming: Streaming?,
}

pub fn Interpreter.new(protocol: Protocol) -> Interpreter {
  Interpreter {
    protocol,
    settings: protocol.settings.map(each => each.start),
    streaming: protocol.first_stream.map(stream => Streaming(stream, 0)),
  }
}

pub fn Interpreter.has_waits(self) -> Bool { not @waits.waiting.is_empty() }

// Whether it could have something to say by that time, without another command.
pub fn Interpreter.may_speak_by(self, time: Int) -> Bool {
  @has_waits() or (@streaming is some(streaming) and streaming.due_at <= time)
}

// Carries out a command, by the first rule that matches it. The command is none if it was too long.
pub fn Interpreter.respond(
  edit self,
  command: [u8]?,
  edit device: Device,
  bench: Bench,
  now: Int,
) -> Response {
  // A command that's refused or unknown changes no pump, setting or wait.
  claim if result.outcome is :refused | :unknown {
    identical(self, old self) and (old device is not :pump(_) or identical(device, old device))
  }

  // Nor does it change a sensor, unless its reply draws some noise.
  claim if result.outcome is :refused | :unknown and result.reply is none {
    identical(device, old device)
  }

  // One that waits has no reply yet, and hasn't started a stream.
  claim if result.outcome is :waiting {
    result.reply is none
      and not device.is_in_awaited_state(bench)
      and (@streaming is none or identical(@streaming, old @streaming))
  }

  // Each wait that it ends is gone, and only its own is new.
  claim result.ended.size + @waits.waiting.size
    == (old @waits).waiting.size + if result.outcome is :waiting { 1 } else { 0 }

  if command is some(bytes) and @protocol.find_rule(bytes) is some((at, numbers)) {
    rule = @protocol.rules[at]
    (changed, settings) = try_out(device, @settings, numbers, rule.verbs.for_device, bench)
      else return @answer(:refused, @protocol.if_refused, edit device, bench)

    has_to_wait = rule.awaiting is not none and not changed.is_in_awaited_state(bench)
    if has_to_wait and @waits.is_full() and not rule.verbs.has_cancel {
      return @answer(:refused, @protocol.if_refused, edit device, bench)
    }

    deadline = rule.awaiting?.timeout.map(timeout => now + timeout.ms)
    device = changed
    @settings = settings
    ended: List<EndedWait> = if rule.verbs.has_cancel { @cancel() } else { [] }
    if not has_to_wait { return @conclude(at, ended, edit device, bench, now) }
    @waits.add(Wait { command: bytes, rule: at, deadline })
    return Response { outcome: :waiting, ended }
  }

  @answer(:unknown, @protocol.if_unknown, edit device, bench)
}

// The device and the settings as a command's numbers and first verbs would leave them, or none if
// any number is out of range.
fn try_out(
  device: Device,
  settings: [Value],
  numbers: [Given],
  verbs: [Verb],
  bench: Bench,
) -> (Device, List<Value>)? {
  var changed = copy device, values = copy settings
  for given in numbers {
    match given {
      :number(number, value) => if not changed.set(number, try value) { return none }
      :setting(at, value) => values[at] = try value
    }
  }

  for verb in verbs { changed.obey(verb, bench) }
  (changed, values)
}

// If the state holds, ends the first wait, and does the rest of its rule.
pub fn Interpreter.release_wait(
  edit self,
  edit device: Device,
  bench: Bench,
  now: Int,
) -> Response? {
  claim old device is not :pump(_) or identical(device, old device)
  claim (result is not none) == ((old self).has_waits() and (old device).is_in_awaited_state(bench))

  // Each wait that ends is gone, and none comes back.
  claim if result is some(response) {
    response.ended.size >= 1
      and response.ended.size + @waits.waiting.size == (old @waits).waiting.size
  }

  if not @has_waits() or not device.is_in_awaited_state(bench) { return none }
  ended = @waits.release_first()
  @conclude(ended.wait.rule, [ended], edit device, bench, now)
}

// Ends the first wait whose time is up, if any is, with its rule's `else` reply.
pub fn Interpreter.time_out_wait(
  edit self,
  edit device: Device,
  bench: Bench,
  now: Int,
) -> Response? {
  claim old device is not :pump(_) or identical(device, old device)

  // The state wins a tie.
  claim if (old device).is_in_awaited_state(bench) { result is none }

  // A wait that times out is gone. It starts no stream, and cancels nothing.
  claim if result is some(response) {
    response.ended.size == 1
      and @waits.waiting.size == (old @waits).waiting.size - 1
      and identical(@streaming, old @streaming)
  }

  if device.is_in_awaited_state(bench) { return none }
  ended = try @waits.time_out_first(now)
  rule = @protocol.rules[ended.wait.rule]
  timeout = rule.awaiting?.timeout else panic("only a rule with a timeout gives a deadline")
  Response { ..@answer(:obeyed, timeout.reply, edit device, bench), ended: [ended] }
}

// Returns the stream's reading, if one is due. It doesn't have its ending yet.
pub fn Interpreter.take_reading(
  edit self,
  edit device: Device,
  bench: Bench,
  now: Int,
) -> List<u8>? {
  edit streaming = @streaming else return none
  if not streaming.take_due(now) { return none }
  streaming.stream.reading.fill(edit device, @settings, bench)
}

// Does all that comes after the state in the rule at this position. `ended` has the waits that have
// just ended.
fn Interpreter.conclude(
  edit self,
  at: Int,
  take ended: List<EndedWait>,
  edit device: Device,
  bench: Bench,
  now: Int,
) -> Response {
  proved require if @protocol.rules.get(at)?.awaiting is not none {
    device.is_in_awaited_state(bench)
  }

  if @protocol.rules[at].awaiting is some(awaiting) {
    for verb in awaiting.verbs.for_device { device.obey(verb, bench) }
    if awaiting.verbs.has_cancel { ended.append(@cancel()) }
  }

  rule = @protocol.rules[at]
  if rule.stream is some(stream) { @streaming = Streaming(stream, now) }
  Response { ..@answer(:obeyed, rule.reply, edit device, bench), ended }
}

// Ends the stream and the waits.
fn Interpreter.cancel(edit self) -> List<EndedWait> {
  @streaming = none
  @waits.cancel()
}

fn Interpreter.answer(
  self,
  outcome: Outcome,
  template: Template?,
  edit device: Device,
  bench: Bench,
) -> Response {
  claim result.outcome == outcome and (old device is not :pump(_) or identical(device, old device))
  claim result.reply is not none or identical(device, old device)

  Response { outcome, reply: template.map(reply => reply.fill(edit device, @settings, bench)) }
}
