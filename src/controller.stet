// The control software, as a child process.
import exec
import system
import ./ending { Ending }
import ./words { Mistake }

// How long it has after SIGTERM. The instruments still answer, so it can stop its pumps.
const grace = 2s

pub data CommandLine { program: Setting, arguments: List<Text> }

data Stopping { reason: Ending, kill_at: MonotonicTime }

pub type Controller { child: exec.Child, stopping: Stopping? = none }

// It shares this program's output. As a tree, it leaves no process behind to use the ports.
pub fn Controller.start(command: CommandLine, folder: Path) -> Controller {
  :ok(absolute) = Disk.real_path(folder) else fail Mistake { message: "couldn't resolve {folder}" }
  options = exec.Start {
    output: :inherit,
    error: :inherit,
    group: :tree(0s),
    env: [exec.Variable { name: "LABBENCH_DIR", value: absolute }],
  }

  match exec.start(exec.any_program(command.program, command.arguments), options) {
    :started(child) => Controller { child }
    :not_runnable => fail Mistake {
      message: "couldn't start {command.program}: it isn't a program",
    }
    :failed(cause) => fail Mistake { message: "couldn't start {command.program}: {cause}" }
  }
}

// Asks it to exit. Returns false if it has been asked already.
pub fn Controller.stop(edit self, reason: Ending) -> Bool {
  if @stopping is not none { return false }
  @stopping = Stopping { reason, kill_at: Clock.monotonic() + grace }

  // This fails only if it has just ended, which `ending` will find.
  _ = Exec.signal(@child, :term, true)
  true
}

// Returns how it ended, or none while it's running. Kills it once its grace is over.
pub fn Controller.ending(self) -> Ending? {
  if @stopping is some(stopping) {
    if not Exec.has_ended(@child) and Clock.monotonic() < stopping.kill_at { return none }
    _ = exec.stop(@child, :kill, 0s)
    return stopping.reason
  }

  if not Exec.has_ended(@child) { return none }
  match exec.wait_for_end(@child) {
    :exited(code) => :exited(code)
    :killed(signal) => :killed(signal)
    :gone | :timed_out => panic("it has ended, and nothing else waits for it")
  }
}
