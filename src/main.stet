// The command line.
import cli
import io
import system
import ./scenario { BadLine, Scenario }
import ./words

// Imitates balances, pumps and spectrometers on pseudo-terminals.
type Command =
  | check(scenario: cli.File)  // read a scenario, and report its first mistake

Command is cli.Cli

// The program couldn't do its job.
const trouble: u8 = 2

fn load(file: cli.File) -> Scenario {
  scenario.parse(io.read_text(file.path())) catch BadLine(bad) {
    fail words.Mistake { message: "{file.text()}:{bad.number}: {bad.message}" }
  }
}

fn check(file: cli.File) -> u8 {
  loaded = load(file)
  Console.print("{file.text()}: {loaded.instruments.size.with_noun("instrument", "instruments")}")
  0
}

fn main() -> u8 {
  command = cli.read<Command>("labbench") catch e { return cli.report(e) }
  match command {
    :check(file) => check(file)
  } catch e {
    message = match e {
      words.Mistake(mistake) => mistake.message
      io.Error(cause) => "{cause.unquoted()}"
    }

    io.report(trouble, "labbench: {system.unquoted_line(message)}")
  }
}
