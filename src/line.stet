// An instrument's serial line: its wire, its hangups, and the faults that strike what it sends. It
// can't reach the device or the bench.
import random
import ./cue { LineFault, end_of }
import ./reply_faults { ReplyFaults }
import ./scenario { Instrument }
import ./transcript { Transcript }
import ./wire { Heard, Wire }
import ./words { quote }

pub type Line {
  // Its instrument's, for the transcript.
  pub readonly name: Text,
  pub readonly wire: Wire,
  command_ends: List<List<u8>>,
  reply_end: List<u8>,
  latency_ms: Int,
  // While the line is hung up, this is when it comes back.
  down_until: Int? = none,
  reconnections: Int = 0,
  faults: ReplyFaults,
  // The bytes that have crossed the line, and are for the terminal.
  pub readonly arrived: List<u8> = [],
}
  // No command is on its way to an instrument that's hung up.
  claim @down_until is none or not @wire.has_input()
  // Nor does it say anything, even if a wait ends or a reading falls due.
  claim @down_until is none or (not @wire.has_output() and @arrived.is_empty())

// Whether the output that has crossed the line, in the `ms` milliseconds since it was `was`, is no
// more than its baud rate pays for.
pub spec fn Line.has_kept_to_baud(self, was: Line, ms: Int) -> Bool {
  @wire.baud == was.wire.baud
    and (@arrived.size - was.arrived.size) * 10_000 + @wire.progress() - was.wire.progress()
      <= @wire.baud * ms
}

pub fn Line.new(instrument: Instrument, take noise: random.Rng) -> Line {
  Line {
    name: instrument.name,
    wire: Wire(instrument.baud),
    command_ends: instrument.protocol.command_ends,
    reply_end: instrument.protocol.reply_end,
    latency_ms: instrument.latency_ms,
    faults: ReplyFaults(noise),
  }
}

// Which connection it's on, or none while it's hung up. Each one needs a fresh terminal.
pub fn Line.connection(self) -> Int? {
  if @down_until is none { @reconnections } else { none }
}

// Whether it's connected, and has nothing to send.
pub fn Line.is_free(self) -> Bool { @down_until is none and not @wire.has_output() }

pub fn Line.disturb(edit self, fault: LineFault, now: Int) {
  claim (old @wire).has_input() or not @wire.has_input()
  claim @has_kept_to_baud(old self, 0)
  claim if fault is :hangup(_) { @connection() is none }

  match fault {
    :garble(replies) => @faults.to_garble = replies
    :drop(replies) => @faults.to_drop = replies
    :delay(ms) => @faults.delay_ms = ms
    :hangup(ms) => {
      @down_until = end_of(ms, now)
      @wire.clear()
      @arrived.clear()
    }
    :reconnect => if @down_until.take() is not none { @reconnections += 1 }
  }
}

pub fn Line.receive(edit self, bytes: [u8], read_at: Int) {
  claim if (old self).connection() is none { identical(self, old self) }
  claim @has_kept_to_baud(old self, 0)

  if @down_until is none { @wire.receive(bytes, read_at + 1) }
}

pub fn Line.take_output(edit self) -> List<u8> {
  claim result == old @arrived and identical(self, Line { ..old self, arrived: [] })

  replace(edit @arrived, [])
}

// Ends a hangup whose time is up, and lets a millisecond of output cross.
pub fn Line.tick(edit self, now: Int, edit transcript: Transcript) {
  if @down_until is some(until) and now >= until {
    @disturb(:reconnect, now)
    transcript.add(now, @name, "is reconnected")
  }

  @wire.speak(now, edit @arrived)
}

// Lets a millisecond of input cross, and returns the commands that it completes.
pub fn Line.listen(edit self, now: Int) -> List<Heard> { @wire.listen(now, @command_ends) }

// A reply that's lost in a hangup uses up no fault.
pub fn Line.send_reply(edit self, reply: [u8], now: Int, edit transcript: Transcript) {
  if @down_until is none {
    @send(:reply, reply, now, edit transcript)
  } else {
    transcript.add(now, @name, "-> nothing (lost {quote(reply)} in the hangup)")
  }
}

pub fn Line.send_reading(edit self, reading: [u8], now: Int, edit transcript: Transcript) {
  proved require @is_free()

  @send(:reading, reading, now, edit transcript)
}

type Output = reply | reading

fn Line.send(edit self, kind: Output, bytes: [u8], now: Int, edit transcript: Transcript) {
  proved require @down_until is none

  (label, latency_ms) = if kind is :reading { (" (reading)", 0) } else { ("", @latency_ms) }
  sent = @faults.apply(bytes) else {
    transcript.add(now, @name, "-> nothing (dropped {quote(bytes)}){label}")
    return
  }

  is_routine = kind is :reading and sent.remarks.is_empty()
  transcript.add(now, @name, "-> {quote(sent.bytes)}{sent.remarks}{label}", is_routine)
  @wire.send(concat([sent.bytes, @reply_end]), now + latency_ms + sent.delay_ms + 1)
}
