// One run. A single loop owns the lab, keeps it in step with the clock, and connects it to the
// outside world.
import io
import net
import sockets { SignalQueue }
import tasks
import unix
import ./control { Control }
import ./controller { CommandLine, Controller }
import ./lab { Lab }
import ./ports { Ports }
import ./run_folder { RunFolder }
import ./scenario { Scenario }
import ./stopwatch { Stopwatch }
import ./verdict { Ending }
import ./words

// How long the loop sleeps while no line is busy.
const idle_pause_ms = 10

// After a stall, the lab catches up by this much in each round, so that the loop still responds.
const max_catch_up_ms = 250

// The aftermath is worked out, and its transcript saved, in pieces of this length.
const aftermath_piece_ms = 10_000

type Session {
  lab: Lab,
  ports: Ports,
  control: Control,
  controller: Controller?,
  stopwatch: Stopwatch,
  scenario: read Scenario,
}

// Runs a scenario, with the control software if there is any, and returns the lab as it ended up.
pub fn run(scenario: Scenario, path: Path, command: CommandLine?) -> (Lab, Ending) {
  claim if succeeds { result.0.is_of(scenario) }

  var folder = RunFolder.open(path)
  transcript = folder.open_transcript()
  var (lab, ending, closed_at) = sockets.receive_signals([:int, :term, :hup], signals => {
    run_live(scenario, edit folder, command, transcript, signals)
  })

  // If the lab is behind, it catches up here, where another signal can stop it.
  lab.note_lag(closed_at)
  catch_up(edit lab, closed_at, scenario, has_controller: command is not none)
  lab.record("run", ending.text())

  // The pumps don't know that the run is over. This part needn't wait for the clock. A hold-up can
  // date a command after the end, and that mustn't use up the time that it has to take effect.
  aftermath_ends = max(lab.now, lab.last_read_at) + scenario.aftermath_ms
  while lab.is_settling(aftermath_ends) {
    lab.run_on(aftermath_ends, pause_at: lab.now + aftermath_piece_ms)
    save(edit lab, transcript)
  }

  lab.note_unfinished_waits()
  save(edit lab, transcript)
  (lab, ending)
}

// Control software is served past a `finish` or the limit, until it has exited. With none, the run
// ends there, however late that's noticed.
fn catch_up(edit lab: Lab, until: Int, scenario: Scenario, has_controller: Bool) {
  if has_controller { lab.run_until(until) } else { lab.run_until_end(until, scenario.limit_ms) }
}

// Returns the lab, how the run ended, and when its ports had closed.
fn run_live(
  scenario: Scenario,
  edit folder: RunFolder,
  command: CommandLine?,
  transcript: io.File,
  signals: SignalQueue,
) -> (Lab, Ending, Int) {
  claim if succeeds { result.0.is_of(scenario) }

  // However the run ends, the links go before their terminals do.
  var lab = Lab(scenario), ports = Ports(lab)
  (control, controller, stopwatch) = start(edit folder, edit ports, edit lab, command) catch e {
    folder.clear()
    fail e
  }

  var session = Session { lab, ports, control, controller, stopwatch, scenario }
  ending = session.serve(folder, transcript, signals) catch e {
    folder.clear()
    fail e
  }

  folder.clear()
  lab = take session.lab
  (take session.ports).close(edit lab, stopwatch)
  (take session.control).close(scenario, edit lab)
  (lab, ending, stopwatch.now())
}

// Opens the terminals and the socket, and starts the clock and the control software.
fn start(
  edit folder: RunFolder,
  edit ports: Ports,
  edit lab: Lab,
  command: CommandLine?,
) -> (Control, Controller?, Stopwatch) {
  ports.open(edit folder, edit lab)
  control = Control(folder.listen())
  stopwatch = Stopwatch()
  var controller: Controller? = none
  if command is some(line) {
    controller = Controller.start(line, folder.path)
    lab.record("run", "started {words.quote(line.program)}")
  } else {
    io.print_error("labbench: the instruments are ready in {folder.path}")
  }

  (control, controller, stopwatch)
}

fn Session.serve(
  edit self,
  folder: RunFolder,
  transcript: io.File,
  signals: SignalQueue,
) -> Ending {
  var is_signaled = false, was_behind = false
  loop {
    @ports.read(edit @lab, @stopwatch)
    now = @stopwatch.now()
    @lab.note_lag(now)
    until = min(now, @lab.now + max_catch_up_ms)
    catch_up(edit @lab, until, @scenario, has_controller: @controller is not none)
    if not was_behind { @control.serve(@scenario, edit @lab, now) }
    @ports.update(folder, edit @lab)
    save(edit @lab, transcript)
    if @ending(is_signaled) is some(ending) { return ending }
    was_behind = @ports.is_behind(@lab)
    is_signaled = @wait(signals, was_behind) is not none
  }
}

// Returns none while the run should go on. Control software is served until it has exited.
fn Session.ending(edit self, is_signaled: Bool) -> Ending? {
  reason: Ending? = if is_signaled {
    :interrupted
  } else {
    verdict.reason_to_stop(@lab, @scenario.limit_ms)
  }

  if edit @controller is not some(controller) {
    return if reason is none { none } else { :finished }
  }

  if controller.ending() is some(ending) { return ending }
  if reason is some(why) and controller.stop(why) {
    @lab.record("run", "sent SIGTERM, since {why.text()}")
  }

  none
}

fn save(edit lab: Lab, transcript: io.File) {
  lines = lab.take_transcript()
  if not lines.is_empty() { transcript.add(lines) }
}

// Waits until there may be something to do, and returns the signal if that's what came.
fn Session.wait(edit self, signals: SignalQueue, is_behind: Bool) -> unix.SignalKind? {
  // The control socket waits for the ports, so that a fault has struck by the time it's answered.
  if is_behind { return signals.next(1ms) }

  is_busy = @lab.stations.any(station => station.is_busy(@lab.now + idle_pause_ms))
  wake_at = @lab.now + if is_busy { 1 } else { idle_pause_ms }

  // A wait of under a millisecond returns at once, which would make the loop spin.
  pause = @stopwatch.time_until(wake_at).round_up(1ms)
  terminals = @ports.listening(@lab)
  (_, signal, _) =
    tasks.race(() => @control.wait(), () => signals.next(pause), () => wait_for_input(terminals))
  signal
}

fn wait_for_input(terminals: [net.ConnId]) {
  if terminals.is_empty() { _ = tasks.sleep(forever) } else { _ = Net.wait_for_any(terminals, []) }
}
