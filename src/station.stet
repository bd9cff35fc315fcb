// One instrument at work: its device, its command set and its serial line.
import random
import ./bench { Bench, Flow }
import ./device { Device }
import ./protocol { Protocol, max_command_bytes }
import ./pump { Pump }
import ./scenario { Instrument }
import ./sensor { Sensor }
import ./transcript { Transcript }
import ./wire { Heard, Wire }
import ./words { quote }

pub type Station {
  pub readonly name: Text,
  pub readonly device: Device,
  pub readonly wire: Wire,
  protocol: Protocol,
  latency_ms: Int,
  // The bytes that have crossed the line, and are for the terminal.
  arrived: List<u8> = [],
  // How a pump's latest stroke went, so that only changes are recorded.
  last_flow: Flow = Flow {},
}

pub fn Station.new(instrument: Instrument, bench: Bench, seed: u64) -> Station {
  device: Device = match instrument.hardware {
    :pump(tube, max_rate, calibration) => :pump(Pump(tube, max_rate, calibration))
    :sensor(measure, settle_ms, noise) => {
      sensor = Sensor(bench, measure, settle_ms, noise, random.stream(seed, 0))
      if measure is :mass(_) { :balance(sensor) } else { :spectrometer(sensor) }
    }
  }

  Station {
    name: instrument.name,
    device,
    wire: Wire(instrument.baud),
    protocol: instrument.protocol,
    latency_ms: instrument.latency_ms,
  }
}

pub fn Station.receive(edit self, bytes: [u8]) { @wire.receive(bytes) }

pub fn Station.take_output(edit self) -> List<u8> { replace(edit @arrived, []) }

pub fn Station.is_moving_liquid(self, bench: Bench) -> Bool {
  @device is :pump(pump) and pump.is_moving_liquid(bench)
}

// Runs a pump for a millisecond.
pub fn Station.work(edit self, edit bench: Bench, now: Int, edit transcript: Transcript) {
  claim bench.contents.supplied() == (old bench).contents.supplied()

  if edit @device is not :pump(pump) { return }
  was_running = pump.is_running()
  if pump.tick(edit bench, now) is some(flow) {
    (source, target) = bench.ends(pump.tube, pump.is_reversed)
    if flow.drew_air and not @last_flow.drew_air {
      transcript.add(now, @name, "draws air, since {bench.layout.places[source].name} is empty")
    }

    if flow.overflowed and not @last_flow.overflowed {
      transcript.add(now, @name, "makes {bench.layout.places[target].name} overflow")
    }

    @last_flow = flow
  }

  if was_running and not pump.is_running() { transcript.add(now, @name, "has finished its dose") }
}

// Watches the bench and serves the serial line for a millisecond.
pub fn Station.serve(edit self, bench: Bench, now: Int, edit transcript: Transcript) {
  if edit @device is :balance(sensor) | :spectrometer(sensor) { sensor.tick(bench) }
  @wire.speak(now, edit @arrived)
  for heard in @wire.listen(@protocol.command_ends) { @answer(heard, bench, now, edit transcript) }
}

fn Station.answer(edit self, heard: Heard, bench: Bench, now: Int, edit transcript: Transcript) {
  (response, shown) = match heard {
    :command(bytes) => (@protocol.respond(bytes[..], edit @device, bench), quote(bytes))
    :too_long => (@protocol.respond(none, edit @device, bench), "over {max_command_bytes} bytes")
  }

  remark = if response.outcome is :obeyed { "" } else { " ({response.outcome.name})" }
  transcript.add(now, @name, "<- {shown}{remark}")

  reply = response.reply else return
  transcript.add(now, @name, "-> {quote(reply)}")
  @wire.send(concat([reply, @protocol.reply_end]), now + @latency_ms + 1)
}
