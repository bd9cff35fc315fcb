// Plays the control software's part against a Lab.
import ./cue { Action, Cue }
import ./lab { Lab }
import ./scenario

pub const pump = 0
pub const scale = 1
pub const spec = 2

// The beaker starts at 50 g, and gains 1.2 g a second while the pump runs.
const quiet_bench = """
  liquid water
  liquid dye density 1.2g/mL absorbs 10AU at 630nm
  vessel stock 100mL holds 100mL dye
  vessel beaker 50mL tare 30g holds 20mL water
  tube feed from stock to beaker
  pump pump on feed max 60mL/min
  balance scale under beaker noise 0g
  spectrometer spec in beaker at 630nm noise 0AU

  """

pub fn lab_of(text: Str) -> Lab { Lab(scenario.parse(text)) }

pub fn lab_with(lines: Str) -> Lab { lab_of(quiet_bench + lines) }

pub fn wait(edit lab: Lab, ms: Int) { lab.run_until(lab.now + ms) }

// Goes through the aftermath, as if the run had just ended.
pub fn come_to_rest(edit lab: Lab, aftermath_ms: Int = 600_000) {
  lab.run_on(max(lab.now, lab.last_read_at) + aftermath_ms)
}

// Carries out an action at once, as a request on the control socket does.
pub fn strike(edit lab: Lab, action: Action) {
  lab.add_cue(Cue { text: "", trigger: :at(0), actions: [action] })
}

// Lets time pass, and returns the whole replies that have come, without their endings.
pub fn replies(edit lab: Lab, station: Int, ms: Int) -> List<Text> {
  wait(edit lab, ms)
  lab.take_output(station).utf8_lossy().lines().map(line => copy line)
}

// Writes commands, without waiting for their replies.
pub fn say(edit lab: Lab, station: Int, commands: [Str]) {
  for command in commands { lab.receive(station, "{command}\r", lab.now) }
}

// Sends a command, and returns the reply without its ending, or none after half a second.
pub fn ask(edit lab: Lab, station: Int, command: Str) -> Text? {
  lab.receive(station, "{command}\r", lab.now)
  var reply = List<u8>()
  for _ in 0..500 {
    lab.tick()
    reply.append(lab.take_output(station))
    if reply.strip_suffix("\r\n") is some(text) { return text.utf8_lossy() }
  }

  none
}
