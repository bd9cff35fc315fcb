// One instrument at work: its device, its command set and its serial line.
import random
import ./bench { Bench, Layout, Levels }
import ./conversation { converse }
import ./cue { DeviceFault, end_of }
import ./device { Device }
import ./interpreter { Interpreter }
import ./line { Line }
import ./mishaps { Mishaps }
import ./pump { Pump }
import ./scenario { Instrument }
import ./sensor { Sensor }
import ./transcript { Transcript }
import ./words { quote }

pub type Station {
  pub readonly name: Text,
  pub readonly device: Device,
  pub line: Line,
  interpreter: Interpreter,
  mishaps: Mishaps = Mishaps(),
}

// Whether a pump has gone on as it was set, in the `ms` milliseconds since it was `was`. This is
// only asked of one that had no command on its way.
pub spec fn Station.has_carried_on(self, was: Station, ms: Int) -> Bool {
  if was.line.wire.has_input() { return true }
  not @line.wire.has_input()
    and if was.device is :pump(before) { @device is :pump(pump) and pump.has_run(before, ms) }
}

// The levels once each pump has made its next stroke, whatever its line is doing.
pub spec fn pumped(stations: [Station], layout: Layout, levels: Levels, now: Int) -> Levels {
  last = stations.last() else return levels
  before = pumped(stations[..stations.size - 1], layout, levels, now)
  if last.device is :pump(pump) { pump.pumped(layout, before, now) } else { before }
}

pub fn Station.new(instrument: Instrument, bench: Bench, seed: u64) -> Station {
  claim result.line.wire.baud == instrument.baud and result.line.arrived.is_empty()

  device: Device = match instrument.hardware {
    :pump(tube, max_rate, calibration) => :pump(Pump(tube, max_rate, calibration))
    :sensor(measure, settle_ms, noise) => {
      sensor = Sensor(bench, measure, settle_ms, noise, random.stream(seed, 0))
      if measure is :mass(_) { :balance(sensor) } else { :spectrometer(sensor) }
    }
  }

  Station {
    name: instrument.name,
    device,
    line: Line(instrument, random.stream(seed, 1)),
    interpreter: Interpreter(instrument.protocol),
  }
}

pub fn Station.disturb_device(edit self, fault: DeviceFault, now: Int) {
  claim @has_carried_on(old self, 0) and @line.has_kept_to_baud(old @line, 0)

  match edit @device {
    :pump(pump) if fault is :jam(ms) => pump.jammed_until = end_of(ms, now + 1)
    :pump(pump) if fault is :unjam => pump.jammed_until = 0
    :balance(sensor) | :spectrometer(sensor) if fault is :offset(amount) => sensor.offset = amount
    else => panic("a cue is checked against its kind of instrument as it's read")
  }
}

// Whether bytes are on their way, or could be by that time without a command.
pub fn Station.is_busy(self, by_time: Int) -> Bool {
  if @line.connection() is none { return false }
  @line.wire.has_input() or @line.wire.has_output() or @interpreter.may_speak_by(by_time)
}

// The commands that are waiting, as the transcript shows them.
pub fn Station.waiting_commands(self) -> List<Text> {
  @interpreter.waits.waiting.map(wait => quote(wait.command))
}

pub fn Station.is_moving_liquid(self, bench: Bench) -> Bool {
  @device is :pump(pump) and pump.is_moving_liquid(bench)
}

// Whether this is a pump that has yet to hear all that was written to it.
pub fn Station.is_pump_with_input(self) -> Bool { @device is :pump(_) and @line.wire.has_input() }

// Runs a pump for a millisecond.
pub fn Station.work(edit self, edit bench: Bench, now: Int, edit transcript: Transcript) {
  claim bench.layout == (old bench).layout
  claim bench.levels()
    == if old @device is :pump(before) {
      before.pumped(bench.layout, (old bench).levels(), now)
    } else {
      (old bench).levels()
    }

  claim @has_carried_on(old self, 1) and @line.has_kept_to_baud(old @line, 0)

  if edit @device is not :pump(pump) { return }
  was_running = pump.is_running()
  if not pump.is_driving(now) { @mishaps = Mishaps() }
  if pump.tick(edit bench, now) is some(flow) {
    for mishap in @mishaps.follow(flow, pump, bench) { transcript.add(now, @name, mishap) }
  }

  if was_running and not pump.is_running() { transcript.add(now, @name, "has finished its dose") }
}

// Watches the bench and serves the serial line for a millisecond.
pub fn Station.serve(edit self, bench: Bench, now: Int, edit transcript: Transcript) {
  claim @has_carried_on(old self, 0) and @line.has_kept_to_baud(old @line, 1)

  if edit @device is :balance(sensor) | :spectrometer(sensor) { sensor.tick(bench) }
  @line.tick(now, edit transcript)
  converse(edit @interpreter, edit @device, edit @line, bench, now, edit transcript)
}
