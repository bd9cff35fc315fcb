// The pseudo-terminals, and the links that lead to them. Nothing here ever waits for a client.
import exec
import file_details
import io
import net
import system
import ./lab { Lab }
import ./words { Mistake }

// More than a pseudo-terminal can hold.
const max_terminal_bytes = 1 << 17

// The link goes when this is dropped, however the run ends.
unique type Link { path: Path } cleanup remove_link(path)

fn remove_link(path: Path) {
  io.remove(path, durable: false) catch e { Log.line("labbench: couldn't remove a link: {e}") }
}

// Holding the client's side open keeps the terminal alive while clients come and go.
type Terminal { link: Link, own_side: net.Conn, client_side: net.Conn }

// Opens a raw terminal behind a link, and returns it with its device's name.
fn open_terminal(link: Path) -> (Terminal, Text) {
  (own_side, client_side) = match Exec.open_terminal(24, 80) {
    :ok(own, client) => (own, client)
    :failed(cause) => fail Mistake { message: "couldn't open a pseudo-terminal: {cause}" }
  }

  // With the usual modes, the terminal would echo each reply back as a command.
  var modes = exec.TerminalModes { input: 0, output: 0, local: 0 }
  modes.set([:clocal], true)
  if Exec.set_modes(client_side, modes) is :failed(cause) {
    fail Mistake { message: "couldn't make a pseudo-terminal raw: {cause}" }
  }

  :ok(device) = Exec.terminal_name(client_side)
    else fail Mistake { message: "couldn't learn a pseudo-terminal's name" }

  // A run that was killed leaves its links behind. Anything else with the name isn't ours.
  if file_details.metadata(link, false)?.kind == :link { io.remove(link, durable: false) }
  file_details.make_symlink(system.any_path(device), link)
  (Terminal { link: Link { path: link }, own_side, client_side }, device)
}

type Port { terminal: Terminal, is_overrun: Bool = false }

// These are in the order of the lab's stations.
pub type Ports { ports: List<Port> }

pub fn Ports.open(folder: Path, edit lab: Lab) -> Ports {
  var ports = List<Port>()
  for name in lab.stations.map(station => station.name) {
    (terminal, device) = open_terminal("{folder}/{name}")
    lab.record(name, "is on {device}")
    ports.push(Port { terminal })
  }

  Ports { ports }
}

// The terminals whose instruments have room for more input.
pub fn Ports.listening(self, lab: Lab) -> List<net.ConnId> {
  var listening = List<net.ConnId>()
  for at, port in @ports {
    if lab.stations[at].wire.room() > 0 { listening.push(port.terminal.own_side.id()) }
  }

  listening
}

// What each client has written, as far as its instrument has room.
pub fn Ports.read(self, lab: Lab) -> List<List<u8>> {
  List.filled_by(@ports.size, at => @ports[at].read(lab.stations[at].wire.room()))
}

// Takes in what the clients have already written, room or not, and closes the terminals. So a
// command that was written just before its sender exited still reaches its instrument.
pub fn Ports.close(take self, edit lab: Lab) {
  for at, port in @ports { lab.receive(at, port.read(max_terminal_bytes)) }
}

// Gives each client what has crossed its line.
pub fn Ports.write(edit self, edit lab: Lab) {
  for at, edit port in @ports { port.write(at, edit lab) }
}

fn Port.read(self, max_bytes: Int) -> List<u8> {
  var bytes = List<u8>()
  while Net.read_some(@terminal.own_side, edit bytes, max_bytes - bytes.size) is :ok(1..) {}
  bytes
}

// A serial line doesn't wait for its reader, so what doesn't fit in the terminal is lost.
fn Port.write(edit self, station: Int, edit lab: Lab) {
  output = lab.take_output(station)
  if output.is_empty() { return }
  is_overrun = Net.write_some(@terminal.own_side, output) != :sent(output.size)
  if is_overrun and not @is_overrun {
    lab.record(lab.stations[station].name, "loses output, since its client isn't reading")
  }

  @is_overrun = is_overrun
}
