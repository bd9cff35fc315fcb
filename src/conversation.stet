// What an instrument hears and says in one millisecond, and in what order. Its interpreter decides
// each answer, and its line carries it.
import ./bench { Bench }
import ./device { Device, Kind, awaited_state }
import ./interpreter { Interpreter, Outcome, Response }
import ./line { Line }
import ./protocol { max_command_bytes }
import ./transcript { Transcript }
import ./words { quote }

pub fn converse(
  edit interpreter: Interpreter,
  edit device: Device,
  edit line: Line,
  bench: Bench,
  now: Int,
  edit transcript: Transcript,
) {
  claim line.has_kept_to_baud(old line, 0)

  // Only a command can change a pump.
  claim if not (old line).wire.has_input() {
    not line.wire.has_input() and (old device is not :pump(_) or identical(device, old device))
  }

  // The test before each step keeps a quiet instrument's millisecond cheap.
  if interpreter.has_waits() {
    release_waits(edit interpreter, edit device, edit line, bench, now, edit transcript)
  }

  if line.wire.has_input() {
    for heard in line.listen(now) {
      command: [u8]? = if heard is :command(bytes) { bytes[..] } else { none }
      response = interpreter.respond(command, edit device, bench, now)
      transcript.add(now, line.name, describe(command, response.outcome))
      deliver(response, device.kind(), edit line, now, edit transcript)
      release_waits(edit interpreter, edit device, edit line, bench, now, edit transcript)
    }
  }

  // This follows the commands, since one in a wait's last millisecond may still end it in time.
  while interpreter.has_waits()
      and interpreter.time_out_wait(edit device, bench, now) is some(response) {
    deliver(response, device.kind(), edit line, now, edit transcript)
  }

  if interpreter.streaming is not none {
    stream(edit interpreter, edit device, edit line, bench, now, edit transcript)
  }
}

// Ends all the waits, if the state that they're waiting for holds.
fn release_waits(
  edit interpreter: Interpreter,
  edit device: Device,
  edit line: Line,
  bench: Bench,
  now: Int,
  edit transcript: Transcript,
) {
  claim old device is not :pump(_) or identical(device, old device)
  claim line.has_kept_to_baud(old line, 0) and line.wire.has_input() == (old line).wire.has_input()

  while interpreter.release_wait(edit device, bench, now) is some(response) {
    deliver(response, device.kind(), edit line, now, edit transcript)
  }
}

fn stream(
  edit interpreter: Interpreter,
  edit device: Device,
  edit line: Line,
  bench: Bench,
  now: Int,
  edit transcript: Transcript,
) {
  claim old device is not :pump(_) or identical(device, old device)
  claim line.has_kept_to_baud(old line, 0) and line.wire.has_input() == (old line).wire.has_input()

  // A reading never joins anything on the line, so a reply waits behind one at most.
  claim if (old line).wire.has_output() or (old line).connection() is none {
    identical(interpreter, old interpreter)
      and identical(device, old device)
      and identical(line, old line)
  }

  if not line.is_free() { return }
  reading = interpreter.take_reading(edit device, bench, now) else return
  line.send_reading(reading, now, edit transcript)
}

// The transcript's words for a command, which is none if it was too long.
fn describe(command: [u8]?, outcome: Outcome) -> Text {
  shown = if command is some(bytes) { quote(bytes) } else { "over {max_command_bytes} bytes" }
  if outcome is :obeyed { "<- {shown}" } else { "<- {shown} ({outcome.name})" }
}

// Records the waits that have ended, and sends the reply if there is one.
fn deliver(response: Response, kind: Kind, edit line: Line, now: Int, edit transcript: Transcript) {
  for ended in response.ended {
    cause = match ended.cause {
      :state_holds => awaited_state(kind)
      :time_is_up => "timed out"
      :canceled => "canceled"
    }

    transcript.add(now, line.name, "ends the wait for {quote(ended.wait.command)} ({cause})")
  }

  if response.reply is some(reply) { line.send_reply(reply, now, edit transcript) }
}
