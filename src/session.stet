// One run. A single loop owns the lab, keeps it in step with the clock, and connects it to the
// outside world.
import io
import net
import sockets { SignalQueue }
import tasks
import unix
import ./control { Control }
import ./controller { CommandLine, Controller }
import ./ending { EndRules, Ending }
import ./lab { Lab }
import ./ports { Ports }
import ./run_folder { RunFolder }
import ./scenario { Scenario }
import ./stopwatch { Stopwatch }
import ./words

// How long the loop sleeps while no line is busy.
const idle_pause_ms = 10

// After a stall, the lab catches up by this much in each round, so that the loop still responds.
const max_catch_up_ms = 250

type Session {
  lab: Lab,
  ports: Ports,
  control: Control,
  controller: Controller?,
  stopwatch: Stopwatch,
  end_rules: EndRules,
  scenario: read Scenario,
}

// Runs a scenario, with the control software if there is any, and returns the lab as it ended up.
pub fn run(scenario: Scenario, path: Path, command: CommandLine?) -> (Lab, Ending) {
  claim if succeeds { result.0.is_of(scenario) }

  var folder = RunFolder.open(path)
  transcript = folder.open_transcript()
  end_rules = EndRules(scenario, has_controller: command is not none)
  var (lab, ending, closed_at) = sockets.receive_signals([:int, :term, :hup], signals => {
    run_live(scenario, end_rules, edit folder, command, transcript, signals)
  })

  // This comes after the signals are let go, so that another one can stop it.
  end_rules.wind_down(edit lab, ending, closed_at, lines => save(lines, transcript))
  (lab, ending)
}

// Returns the lab, how the run ended, and when its ports had closed.
fn run_live(
  scenario: Scenario,
  end_rules: EndRules,
  edit folder: RunFolder,
  command: CommandLine?,
  transcript: io.File,
  signals: SignalQueue,
) -> (Lab, Ending, Int) {
  claim if succeeds { result.0.is_of(scenario) }

  // However the run ends, the links go before their terminals do.
  var lab = Lab(scenario), ports = Ports(lab)
  (control, controller, stopwatch) = start(edit folder, edit ports, edit lab, command) catch e {
    folder.clear()
    fail e
  }

  var session = Session { lab, ports, control, controller, stopwatch, end_rules, scenario }
  ending = session.serve(folder, transcript, signals) catch e {
    folder.clear()
    fail e
  }

  folder.clear()
  lab = take session.lab
  (take session.ports).close(edit lab, stopwatch)
  (take session.control).close(scenario, edit lab)
  (lab, ending, stopwatch.now())
}

// Opens the terminals and the socket, and starts the clock and the control software.
fn start(
  edit folder: RunFolder,
  edit ports: Ports,
  edit lab: Lab,
  command: CommandLine?,
) -> (Control, Controller?, Stopwatch) {
  ports.open(edit folder, edit lab)
  control = Control(folder.listen())
  stopwatch = Stopwatch()
  var controller: Controller? = none
  if command is some(line) {
    controller = Controller.start(line, folder.path)
    lab.record("run", "started {words.quote(line.program)}")
  } else {
    io.print_error("labbench: the instruments are ready in {folder.path}")
  }

  (control, controller, stopwatch)
}

fn Session.serve(
  edit self,
  folder: RunFolder,
  transcript: io.File,
  signals: SignalQueue,
) -> Ending {
  var is_signaled = false, was_behind = false
  loop {
    @ports.read(edit @lab, @stopwatch)
    now = @stopwatch.now()
    @lab.note_lag(now)
    @end_rules.catch_up(edit @lab, min(now, @lab.now + max_catch_up_ms))
    if not was_behind { @control.serve(@scenario, edit @lab, now) }
    @ports.update(folder, edit @lab)
    save(@lab.take_transcript(), transcript)
    if @end_rules.check(edit @lab, edit @controller, is_signaled) is some(ending) { return ending }
    was_behind = @ports.is_behind(@lab)
    is_signaled = @wait(signals, was_behind) is not none
  }
}

fn save(lines: Str, transcript: io.File) {
  if not lines.is_empty() { transcript.add(lines) }
}

// Waits until there may be something to do, and returns the signal if that's what came.
fn Session.wait(edit self, signals: SignalQueue, is_behind: Bool) -> unix.SignalKind? {
  // The control socket waits for the ports, so that a fault has struck by the time it's answered.
  if is_behind { return signals.next(1ms) }

  is_busy = @lab.stations.any(station => station.is_busy(@lab.now + idle_pause_ms))
  wake_at = @lab.now + if is_busy { 1 } else { idle_pause_ms }

  // A wait of under a millisecond returns at once, which would make the loop spin.
  pause = @stopwatch.time_until(wake_at).round_up(1ms)
  terminals = @ports.listening(@lab)
  (_, signal, _) =
    tasks.race(() => @control.wait(), () => signals.next(pause), () => wait_for_input(terminals))
  signal
}

fn wait_for_input(terminals: [net.ConnId]) {
  if terminals.is_empty() { _ = tasks.sleep(forever) } else { _ = Net.wait_for_any(terminals, []) }
}
