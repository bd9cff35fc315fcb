// The pseudo-terminals, and the links that lead to them. Nothing here ever waits for a client.
import exec
import net
import ./lab { Lab }
import ./run_folder { RunFolder }
import ./stopwatch { Stopwatch }
import ./words { Mistake }

// More than a pseudo-terminal can hold.
const max_terminal_bytes = 1 << 17

// How long hangups and reconnections may keep the loop from the other ports.
const turn = 5ms

// How often every port is taken out of exclusive mode.
const unlock_period_ms = 10

// Where a link leads while its line is hung up. Nothing can be opened or created there. If the link
// were removed, a shell's `>` would put a plain file in its place.
const nowhere = "/dev/pts/hung/up"

// Holding the client's side open keeps the terminal alive while clients come and go.
type Terminal { own_side: net.Conn, client_side: net.Conn }

// Opens a raw terminal, and returns it with its device's name.
fn open_terminal() -> (Terminal, Text) {
  (own_side, client_side) = match Exec.open_terminal(24, 80) {
    :ok(own, client) => (own, client)
    :failed(cause) => fail Mistake { message: "couldn't open a pseudo-terminal: {cause}" }
  }

  // With the usual modes, the terminal would echo each reply back as a command.
  var modes = exec.TerminalModes { input: 0, output: 0, local: 0 }
  modes.set([:clocal], true)
  if Exec.set_modes(client_side, modes) is :failed(cause) {
    fail Mistake { message: "couldn't make a pseudo-terminal raw: {cause}" }
  }

  :ok(device) = Exec.terminal_name(client_side)
    else fail Mistake { message: "couldn't learn a pseudo-terminal's name" }

  (Terminal { own_side, client_side }, device)
}

type Port {
  // The name of the instrument's link, which it keeps for the whole run.
  link: Text,
  // The station's connection that `terminal` serves. Both are none while the line is hung up.
  connection: Int? = none,
  terminal: Terminal? = none,
  // The client's side of the last terminal. Holding it keeps the system from reusing its number, so
  // the next one is a different device, and a client that remembers the old name finds it dead.
  retired: net.Conn? = none,
  is_overrun: Bool = false,
}

// These are in the order of the lab's stations.
pub type Ports { ports: List<Port>, unlocked_at: Int = 0 }

pub fn Ports.new(lab: Lab) -> Ports {
  Ports { ports: lab.stations.map(station => Port { link: station.name }) }
}

pub fn Ports.open(edit self, edit folder: RunFolder, edit lab: Lab) {
  for port in @ports { folder.add_link(port.link, nowhere) }
  for at, edit port in @ports { port.follow_connection(at, folder, edit lab) }
}

// Whether a hangup or a reconnection is still waiting for its turn.
pub fn Ports.is_behind(self, lab: Lab) -> Bool {
  for at, port in @ports {
    if port.is_behind(at, lab) { return true }
  }

  false
}

// The terminals whose instruments have room for more input.
pub fn Ports.listening(self, lab: Lab) -> List<net.ConnId> {
  var listening = List<net.ConnId>()
  for at, port in @ports {
    if port.terminal is some(terminal) and lab.stations[at].line.wire.room() > 0 {
      listening.push(terminal.own_side.id())
    }
  }

  listening
}

// Takes in what each client has written, as far as its instrument has room.
pub fn Ports.read(self, edit lab: Lab, stopwatch: Stopwatch) {
  for at, port in @ports {
    port.read(at, lab.stations[at].line.wire.room(), edit lab, stopwatch)
  }
}

// Gives each client what has crossed its line, and hangs up and reconnects as the lab has, for one
// turn.
pub fn Ports.update(edit self, folder: RunFolder, edit lab: Lab) {
  for at, edit port in @ports { port.write(at, edit lab) }

  turn_ends = Clock.monotonic() + turn
  for at, edit port in @ports {
    if not port.is_behind(at, lab) { continue }
    port.follow_connection(at, folder, edit lab)
    port.write(at, edit lab)
    if Clock.monotonic() >= turn_ends { break }
  }

  if lab.now >= @unlocked_at + unlock_period_ms {
    for port in @ports { port.unlock() }
    @unlocked_at = lab.now
  }
}

// Takes in what the clients have already written, room or not, and closes the terminals. So a
// command that was written just before its sender exited still reaches its instrument.
pub fn Ports.close(take self, edit lab: Lab, stopwatch: Stopwatch) {
  for at, port in take @ports { port.read(at, max_terminal_bytes, edit lab, stopwatch) }
}

fn Port.is_behind(self, station: Int, lab: Lab) -> Bool {
  @connection != lab.stations[station].line.connection()
}

fn Port.follow_connection(edit self, station: Int, folder: RunFolder, edit lab: Lab) {
  connection = lab.stations[station].line.connection()
  @hang_up(folder)
  @connection = connection
  if connection is none { return }
  (terminal, device) = open_terminal()
  folder.point_link(@link, device)
  @terminal = terminal
  lab.record(lab.stations[station].name, "is on {device}")
}

// The link is turned away first, so that it never leads to a dead terminal.
fn Port.hang_up(edit self, folder: RunFolder) {
  terminal = @terminal.take() else return
  folder.point_link(@link, nowhere)
  Terminal { own_side, client_side } = take terminal
  _ = take own_side
  @retired = client_side
}

// Exclusive mode would outlast the client that set it, since the terminal stays open here.
fn Port.unlock(self) {
  terminal = @terminal else return

  // This fails only if root has hung the terminal up, which mustn't end the run for other ports.
  _ = Exec.control_line(terminal.client_side, :exclusive(false))
}

fn Port.read(self, station: Int, max_bytes: Int, edit lab: Lab, stopwatch: Stopwatch) {
  // What's written to a terminal that should have been hung up is lost with it.
  if @is_behind(station, lab) { return }
  terminal = @terminal else return
  var bytes = List<u8>()
  while Net.read_some(terminal.own_side, edit bytes, max_bytes - bytes.size) is :ok(1..) {}

  // The clock is read after the input, so that no command is dated before it was written.
  if not bytes.is_empty() { lab.receive(station, bytes, stopwatch.now()) }
}

// A serial line doesn't wait for its reader, so what doesn't fit in the terminal is lost.
fn Port.write(edit self, station: Int, edit lab: Lab) {
  // A line can speak as soon as it's back, and what it says is for its new terminal.
  if @is_behind(station, lab) { return }
  output = lab.take_output(station)
  if output.is_empty() { return }
  terminal = @terminal else panic("a line that's hung up has no output")

  // This comes first, so that a client that has had its reply leaves the port unlocked.
  @unlock()
  is_overrun = Net.write_some(terminal.own_side, output) != :sent(output.size)
  if is_overrun and not @is_overrun {
    lab.record(lab.stations[station].name, "loses output, since its client isn't reading")
  }

  @is_overrun = is_overrun
}
