// Plays the control software's part against a Lab.
import ./cue { Action, Cue }
import ./ending { Aftermath }
import ./lab { Lab }
import ./scenario

// The beaker starts at 50 g, and gains 1.2 g a second while the pump runs.
const quiet_bench = """
  liquid water
  liquid dye density 1.2g/mL absorbs 10AU at 630nm
  vessel stock 100mL holds 100mL dye
  vessel beaker 50mL tare 30g holds 20mL water
  tube feed from stock to beaker
  pump pump on feed max 60mL/min
  balance scale under beaker noise 0g
  spectrometer spec in beaker at 630nm noise 0AU

  """

// Its pump's strokes of 1.05 mg step over most round masses.
pub const dense_dye = """
  liquid dye density 1.05g/mL
  vessel stock 250mL holds 200mL dye
  vessel beaker 100mL tare 50g
  tube feed from stock to beaker
  pump pump on feed

  """

pub fn lab_of(text: Str) -> Lab { Lab(scenario.parse(text)) }

pub fn lab_with(lines: Str) -> Lab { lab_of(quiet_bench + lines) }

pub fn wait(edit lab: Lab, ms: Int) { lab.run_until(lab.now + ms) }

// Goes through the aftermath, as if the run had just ended.
pub fn come_to_rest(edit lab: Lab, aftermath_ms: Int = 600_000) {
  Aftermath(lab, aftermath_ms).run(edit lab)
}

// Carries out an action at once, as a request on the control socket does.
pub fn strike(edit lab: Lab, action: Action) {
  lab.add_cue(Cue { text: "", trigger: :at(0), actions: [action] })
}

// An instrument's position among the lab's stations.
pub fn position(lab: Lab, name: Str) -> Int {
  lab.stations.find_where(station => station.name == name) else panic("no such instrument")
}

// Which connection an instrument's line is on, or none while it's hung up.
pub fn connection(lab: Lab, name: Str) -> Int? {
  lab.stations[position(lab, name)].line.connection()
}

// Writes bytes to an instrument. They're read now, unless `read_at` says when.
pub fn write(edit lab: Lab, name: Str, bytes: [u8], read_at: Int? = none) {
  lab.receive(position(lab, name), bytes, read_at else lab.now)
}

// The bytes that have come from an instrument since the last call.
pub fn output(edit lab: Lab, name: Str) -> List<u8> { lab.take_output(position(lab, name)) }

// Writes commands, without waiting for their replies.
pub fn say(edit lab: Lab, name: Str, commands: [Str]) {
  for command in commands { write(edit lab, name, "{command}\r") }
}

// Lets time pass, and returns the whole replies that have come, without their endings.
pub fn replies(edit lab: Lab, name: Str, ms: Int) -> List<Text> {
  wait(edit lab, ms)
  output(edit lab, name).utf8_lossy().lines().map(line => copy line)
}

// Sends a command, and returns the reply without its ending, or none after half a second.
pub fn ask(edit lab: Lab, name: Str, command: Str) -> Text? {
  say(edit lab, name, [command])
  var reply = List<u8>()
  for _ in 0..500 {
    lab.tick()
    reply.append(output(edit lab, name))
    if reply.strip_suffix("\r\n") is some(text) { return text.utf8_lossy() }
  }

  none
}
