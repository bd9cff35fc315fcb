// One instrument at work: its device, its command set and its serial line.
import random
import ./bench { Bench, Layout, Levels }
import ./cue { DeviceFault, LineFault }
import ./device { Device, awaited_state }
import ./mishaps { Mishaps }
import ./protocol { Memory, Protocol, Response, max_command_bytes }
import ./pump { Pump }
import ./scenario { Instrument }
import ./sensor { Sensor }
import ./transcript { Transcript, seconds }
import ./wire { Heard, Wire }
import ./words { quote }

// The end of a fault that lasts until it's undone.
const never_ends = Int.max_value()

fn end_of(ms: Int?, now: Int) -> Int {
  if ms is some(duration) { now + duration } else { never_ends }
}

// What's in store for an instrument's next replies.
data ReplyFaults { to_drop: Size = 0, to_garble: Size = 0, delay_ms: Int = 0 }

pub type Station {
  pub readonly name: Text,
  pub readonly device: Device,
  pub readonly wire: Wire,
  protocol: Protocol,
  memory: Memory,
  latency_ms: Int,
  // While the line is hung up, this is when it comes back.
  down_until: Int? = none,
  reconnections: Int = 0,
  reply_faults: ReplyFaults = ReplyFaults {},
  line_noise: random.Rng,
  // The bytes that have crossed the line, and are for the terminal.
  pub readonly arrived: List<u8> = [],
  mishaps: Mishaps = Mishaps(),
}
  // No command is on its way to an instrument that's hung up.
  claim @down_until is none or not @wire.has_input()
  // Nor does it say anything, even if a wait ends or a reading falls due.
  claim @down_until is none or (not @wire.has_output() and @arrived.is_empty())

// Whether a pump has gone on as it was set, in the `ms` milliseconds since it was `was`. This is
// only asked of one that had no command on its way.
pub spec fn Station.has_carried_on(self, was: Station, ms: Int) -> Bool {
  if was.wire.has_input() { return true }
  not @wire.has_input()
    and if was.device is :pump(before) { @device is :pump(pump) and pump.has_run(before, ms) }
}

// Whether the output that has crossed the line, in the `ms` milliseconds since the station was
// `was`, is no more than its baud rate pays for.
pub spec fn Station.has_kept_to_baud(self, was: Station, ms: Int) -> Bool {
  @wire.baud == was.wire.baud
    and (@arrived.size - was.arrived.size) * 10_000 + @wire.progress() - was.wire.progress()
      <= @wire.baud * ms
}

// The levels once each pump has made its next stroke, whatever its line is doing.
pub spec fn pumped(stations: [Station], layout: Layout, levels: Levels, now: Int) -> Levels {
  last = stations.last() else return levels
  before = pumped(stations[..stations.size - 1], layout, levels, now)
  if last.device is :pump(pump) { pump.pumped(layout, before, now) } else { before }
}

pub fn Station.new(instrument: Instrument, bench: Bench, seed: u64) -> Station {
  claim result.wire.baud == instrument.baud and result.arrived.is_empty()

  device: Device = match instrument.hardware {
    :pump(tube, max_rate, calibration) => :pump(Pump(tube, max_rate, calibration))
    :sensor(measure, settle_ms, noise) => {
      sensor = Sensor(bench, measure, settle_ms, noise, random.stream(seed, 0))
      if measure is :mass(_) { :balance(sensor) } else { :spectrometer(sensor) }
    }
  }

  Station {
    name: instrument.name,
    device,
    wire: Wire(instrument.baud),
    protocol: instrument.protocol,
    memory: Memory(instrument.protocol),
    latency_ms: instrument.latency_ms,
    line_noise: random.stream(seed, 1),
  }
}

// Which connection the line is on, or none while it's hung up. Each one needs a fresh terminal.
pub fn Station.connection(self) -> Int? {
  if @down_until is none { @reconnections } else { none }
}

pub fn Station.disturb_line(edit self, fault: LineFault, now: Int) {
  // The device doesn't notice, so a pump goes on as it was.
  claim identical(@device, old @device)
  claim @has_carried_on(old self, 0) and @has_kept_to_baud(old self, 0)
  claim if fault is :hangup(_) { @connection() is none }

  match fault {
    :garble(replies) => @reply_faults.to_garble = replies
    :drop(replies) => @reply_faults.to_drop = replies
    :delay(ms) => @reply_faults.delay_ms = ms
    :hangup(ms) => {
      @down_until = end_of(ms, now)
      @wire.clear()
      @arrived.clear()
    }
    :reconnect => if @down_until.take() is not none { @reconnections += 1 }
  }
}

pub fn Station.disturb_device(edit self, fault: DeviceFault, now: Int) {
  claim @has_carried_on(old self, 0) and @has_kept_to_baud(old self, 0)

  match edit @device {
    :pump(pump) if fault is :jam(ms) => pump.jammed_until = end_of(ms, now + 1)
    :pump(pump) if fault is :unjam => pump.jammed_until = 0
    :balance(sensor) | :spectrometer(sensor) if fault is :offset(amount) => sensor.offset = amount
    else => panic("a cue is checked against its kind of instrument as it's read")
  }
}

pub fn Station.receive(edit self, bytes: [u8], read_at: Int) {
  claim if (old self).connection() is none { identical(self, old self) }
  claim @has_kept_to_baud(old self, 0)

  if @down_until is none { @wire.receive(bytes, read_at + 1) }
}

pub fn Station.take_output(edit self) -> List<u8> {
  claim result == old @arrived and identical(self, Station { ..old self, arrived: [] })

  replace(edit @arrived, [])
}

// Whether bytes are on their way, or could be by that time without a command.
pub fn Station.is_busy(self, by_time: Int) -> Bool {
  if @down_until is not none { return false }
  @wire.has_input()
    or @wire.has_output()
    or @has_waits()
    or (@memory.streaming is some(streaming) and streaming.due_at <= by_time)
}

// The commands that are waiting, as the transcript shows them.
pub fn Station.waiting_commands(self) -> List<Text> {
  @memory.waits.waiting.map(wait => quote(wait.command))
}

pub fn Station.is_moving_liquid(self, bench: Bench) -> Bool {
  @device is :pump(pump) and pump.is_moving_liquid(bench)
}

// Whether this is a pump that has yet to hear all that was written to it.
pub fn Station.is_pump_with_input(self) -> Bool { @device is :pump(_) and @wire.has_input() }

// Runs a pump for a millisecond.
pub fn Station.work(edit self, edit bench: Bench, now: Int, edit transcript: Transcript) {
  claim bench.layout == (old bench).layout
  claim bench.levels()
    == if old @device is :pump(before) {
      before.pumped(bench.layout, (old bench).levels(), now)
    } else {
      (old bench).levels()
    }

  claim @has_carried_on(old self, 1) and @has_kept_to_baud(old self, 0)

  if edit @device is not :pump(pump) { return }
  was_running = pump.is_running()
  if not pump.is_driving(now) { @mishaps = Mishaps() }
  if pump.tick(edit bench, now) is some(flow) {
    for mishap in @mishaps.follow(flow, pump, bench) { transcript.add(now, @name, mishap) }
  }

  if was_running and not pump.is_running() { transcript.add(now, @name, "has finished its dose") }
}

// Watches the bench and serves the serial line for a millisecond.
pub fn Station.serve(edit self, bench: Bench, now: Int, edit transcript: Transcript) {
  claim @has_carried_on(old self, 0) and @has_kept_to_baud(old self, 1)

  if edit @device is :balance(sensor) | :spectrometer(sensor) { sensor.tick(bench) }
  if @down_until is some(until) and now >= until {
    @disturb_line(:reconnect, now)
    transcript.add(now, @name, "is reconnected")
  }

  @wire.speak(now, edit @arrived)

  // A wait's time isn't up until the commands of its last millisecond have had their chance to end
  // it. The tests before these calls keep a quiet instrument's millisecond cheap.
  if @has_waits() { @end_waits(bench, now - 1, now, edit transcript) }
  for heard in @wire.listen(now, @protocol.command_ends) {
    @answer(heard, bench, now, edit transcript)
    @end_waits(bench, now - 1, now, edit transcript)
  }

  if @has_waits() { @end_waits(bench, now, now, edit transcript) }
  if @memory.streaming is not none { @stream(bench, now, edit transcript) }
}

fn Station.has_waits(self) -> Bool { not @memory.waits.waiting.is_empty() }

fn Station.stream(edit self, bench: Bench, now: Int, edit transcript: Transcript) {
  claim @has_carried_on(old self, 0) and @has_kept_to_baud(old self, 0)
  claim @wire.has_input() == (old self).wire.has_input()

  // A reading never joins anything on the line, so a reply waits behind one at most.
  claim if (old self).wire.has_output() or (old self).connection() is none {
    identical(self, old self)
  }

  if @down_until is not none or @wire.has_output() { return }
  reading = @memory.take_reading(edit @device, bench, now) else return
  @send(:reading, reading, now, edit transcript)
}

fn Station.answer(edit self, heard: Heard, bench: Bench, now: Int, edit transcript: Transcript) {
  (command, shown): ([u8]?, Text) = match heard {
    :command(bytes) => (bytes[..], quote(bytes))
    :too_long => (none, "over {max_command_bytes} bytes")
  }

  response = @protocol.respond(command, edit @device, edit @memory, bench, now)
  remark = if response.outcome is :obeyed { "" } else { " ({response.outcome.name})" }
  transcript.add(now, @name, "<- {shown}{remark}")
  @deliver(response, now, edit transcript)
}

fn Station.end_waits(edit self, bench: Bench, due_by: Int, now: Int, edit transcript: Transcript) {
  claim @has_carried_on(old self, 0) and @has_kept_to_baud(old self, 0)
  claim @wire.has_input() == (old self).wire.has_input()

  while @protocol.end_wait(edit @device, edit @memory, bench, due_by, now) is some(response) {
    @deliver(response, now, edit transcript)
  }
}

fn Station.deliver(edit self, response: Response, now: Int, edit transcript: Transcript) {
  for ended in response.ended {
    cause = match ended.cause {
      :state_holds => awaited_state(@device.kind())
      :time_is_up => "timed out"
      :canceled => "canceled"
    }

    transcript.add(now, @name, "ends the wait for {quote(ended.wait.command)} ({cause})")
  }

  reply = response.reply else return
  if @down_until is none {
    @send(:reply, reply, now, edit transcript)
  } else {
    transcript.add(now, @name, "-> nothing (lost {quote(reply)} in the hangup)")
  }
}

type Output = reply | reading

// Sends a reply or a reading through whatever faults are in store for it.
fn Station.send(edit self, kind: Output, reply: [u8], now: Int, edit transcript: Transcript) {
  proved require @down_until is none

  (label, latency_ms) = if kind is :reading { (" (reading)", 0) } else { ("", @latency_ms) }
  if @reply_faults.to_drop > 0 {
    @reply_faults.to_drop -= 1
    transcript.add(now, @name, "-> nothing (dropped {quote(reply)}){label}")
    return
  }

  var sent = copy reply, remarks = ""
  if @reply_faults.to_garble > 0 {
    @reply_faults.to_garble -= 1
    garble(edit sent, edit @line_noise)
    remarks.add(" (garbled from {quote(reply)})")
  }

  delay_ms = replace(edit @reply_faults.delay_ms, 0)
  if delay_ms > 0 { remarks.add(" (delayed by {seconds(delay_ms)} s)") }
  transcript.add(
    now,
    @name,
    "-> {quote(sent)}{remarks}{label}",
    is_routine: kind is :reading and remarks.is_empty(),
  )
  @wire.send(concat([sent, @protocol.reply_end]), now + latency_ms + delay_ms + 1)
}

// Flips the top bit of about a third of the bytes, and of one at least, so that the reply is always
// wrong and never gains a line ending.
fn garble(edit bytes: List<u8>, edit rng: random.Rng) {
  if bytes.is_empty() { bytes.push(0x7f) }
  certain = rng.below(bytes.size)
  for at, edit byte in bytes {
    if at == certain or rng.below(3) == 0 { byte ^= 0x80 }
  }
}
