// The command line.
import cli
import io
import system
import ./controller { CommandLine }
import ./scenario { BadLine, Scenario }
import ./session
import ./verdict
import ./words

// Imitates balances, pumps and spectrometers on pseudo-terminals.
type Command =
  // serve a scenario's instruments, and judge the run
  | run(scenario: cli.File, command: cli.Rest, RunOptions)
  | check(scenario: cli.File)  // read a scenario, and report its first mistake

data RunOptions {
  dir: cli.File?,  // the folder for the links and the transcript, ./bench by default
  seed: Size?,     // the seed for noise, in place of the scenario's
}

Command is cli.Cli
RunOptions is cli.Cli { dir as "--dir DIR" }

// The run missed a goal.
const failed: u8 = 1

// The program couldn't do its job.
const trouble: u8 = 2

fn load(file: cli.File) -> Scenario {
  scenario.parse(io.read_text(file.path())) catch BadLine(bad) {
    fail words.Mistake { message: "{file.text()}:{bad.number}: {bad.message}" }
  }
}

fn check(file: cli.File) -> u8 {
  loaded = load(file)
  Console.print("{file.text()}: {loaded.instruments.size.with_noun("instrument", "instruments")}")
  0
}

fn command_line(rest: cli.Rest) -> CommandLine? {
  given = rest.texts()
  skipped = if given.first() == "--" { 1 } else { 0 }
  program = try rest.settings().get(skipped)
  if program.starts_with("-") {
    fail words.Mistake { message: "options such as {program} go before the scenario" }
  }

  CommandLine { program, arguments: given[skipped + 1..] }
}

fn run(file: cli.File, command: CommandLine?, options: RunOptions) -> u8 {
  var loaded = load(file)
  if options.seed is some(seed) { loaded.seed = seed }
  (lab, ending) = session.run(loaded, options.dir?.path() else "bench", command)
  io.write_stdout(verdict.report(lab, ending))
  if verdict.passes(lab, ending) { 0 } else { failed }
}

fn main() -> u8 {
  command = cli.read<Command>("labbench") catch e { return cli.report(e) }
  match command {
    :run(file, rest, options) => run(file, command_line(rest), options)
    :check(file) => check(file)
  } catch e {
    message = match e {
      words.Mistake(mistake) => mistake.message
      io.Error(cause) => "{cause.unquoted()}"
    }

    io.report(trouble, "labbench: {system.unquoted_line(message)}")
  }
}
