// The command line.
import cli
import io
import settings
import system
import ./control
import ./controller { CommandLine }
import ./run_folder
import ./scenario { BadLine, Scenario }
import ./session
import ./verdict
import ./words

// Imitates balances, pumps and spectrometers on pseudo-terminals.
type Command =
  // serve a scenario's instruments, and judge the run
  | run(scenario: cli.File, command: cli.Rest, RunOptions)
  | check(scenario: cli.File)  // read a scenario, and report its first mistake
  // send a fault or a question to a run that's under way
  | send(request: Request, SendOptions)

type Request = List<Text> where it.size > 0

data SendOptions {
  dir: cli.File?,  // the run's folder, $LABBENCH_DIR or ./bench by default
}

data RunOptions {
  dir: cli.File?,  // where the links and the transcript go, $LABBENCH_DIR or ./bench by default
  seed: Size?,     // the seed for noise, in place of the scenario's
}

Command is cli.Cli
SendOptions is cli.Cli { dir as "--dir DIR" }
RunOptions is cli.Cli { dir as "--dir DIR" }

// The run missed a goal.
const failed: u8 = 1

// The program couldn't do its job.
const trouble: u8 = 2

fn load(file: cli.File) -> Scenario {
  scenario.parse(io.read_text(file.path())) catch BadLine(bad) {
    fail words.Mistake { message: "{file.text()}:{bad.number}: {bad.message}" }
  }
}

fn check(file: cli.File) -> u8 {
  loaded = load(file)
  Console.print("{file.text()}: {loaded.instruments.size.with_noun("instrument", "instruments")}")
  0
}

fn command_line(rest: cli.Rest) -> CommandLine? {
  given = rest.texts()
  skipped = if given.first() == "--" { 1 } else { 0 }
  program = try rest.settings().get(skipped)
  if program.starts_with("-") {
    fail words.Mistake { message: "options such as {program} go before the scenario" }
  }

  CommandLine { program, arguments: given[skipped + 1..] }
}

fn run_folder(given: cli.File?) -> Path {
  given?.path() else settings.path("LABBENCH_DIR") else "bench"
}

fn run(file: cli.File, command: CommandLine?, options: RunOptions) -> u8 {
  // The exit code is 0 only if the run's vessels met every goal that was read from the file.
  claim if succeeds and result == 0 {
    any load(_) returned given {
      any session.run(_, _, _) returned outcome {
        outcome.0.bench.layout == given.layout
          and every goal in given.goals { verdict.has_met(outcome.0, goal) }
      }
    }
  }

  // It's 0 just when the run passes, so never while the vessels could still change.
  claim if succeeds {
    any session.run(_, _, _) returned outcome {
      (result == 0) == verdict.passes(outcome.0, outcome.1)
        and (result != 0 or outcome.0.is_still())
    }
  }

  var loaded = load(file)
  if options.seed is some(seed) { loaded.seed = seed }
  folder = run_folder(options.dir)
  (lab, ending) = session.run(loaded, folder, command)
  io.write_stdout(
    "The transcript is in {run_folder.transcript_in(folder)}.\n{verdict.report(lab, ending)}"
  )
  if verdict.passes(lab, ending) { 0 } else { failed }
}

fn send(request: Request, options: SendOptions) -> u8 {
  value = control.send(run_folder(options.dir), request.join(" "))
  if not value.is_empty() { Console.print(value) }
  0
}

fn main() -> u8 {
  command = cli.read<Command>("labbench") catch e { return cli.report(e) }
  match command {
    :run(file, rest, options) => run(file, command_line(rest), options)
    :send(request, options) => send(request, options)
    :check(file) => check(file)
  } catch e {
    message = match e {
      words.Mistake(mistake) => mistake.message
      settings.Invalid(cause) => "{cause}"
      io.Error(cause) => "{cause.unquoted()}"
    }

    io.report(trouble, "labbench: {system.unquoted_line(message)}")
  }
}
