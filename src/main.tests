// These run the real main on a simulated machine. The scripts in test/ use real terminals.
import server/scenarios { CommandResult, run_command }

const good = """
  liquid water
  vessel beaker 50mL holds 10mL water
  balance scale under beaker
  """

const three = good + """

  tube ring from beaker to beaker
  pump pump on ring
  spectrometer spec in beaker at 630nm
  """

fn with_tool(scene: fn()) {
  scenarios.run(
    main,
    autostart: false,
    files: [("good.lab", good), ("three.lab", three), ("bad.lab", "\nvessel a 5g")],
    scene,
  )
}

test "check accepts a good scenario, and points at the mistake in a bad one" with scenarios {
  with_tool(() => {
    expect run_command("check good.lab") == CommandResult { stdout: "good.lab: 1 instrument\n" }
    expect run_command("check three.lab") == CommandResult { stdout: "three.lab: 3 instruments\n" }
    expect run_command("check bad.lab") == CommandResult {
      exit_code: 2,
      stderr: "labbench: bad.lab:2: expected a volume, such as 10mL, but found 5g\n",
    }

    expect run_command("check gone.lab")
      == CommandResult { exit_code: 2, stderr: "labbench: gone.lab: no such file or folder\n" }
  })
}

test "send says when there's no run to answer it" with scenarios {
  with_tool(() => {
    outcome = run_command("send hangup pump")
    expect outcome.exit_code == 2 and outcome.stdout == ""
    expect outcome.stderr.starts_with("labbench: no answer from a run in bench: ")
  })
}

test "a run's report has its vessels, its cues, its goals and where one was lost" with scenarios {
  text = """
    liquid water
    liquid dye density 1.2g/mL
    vessel flask 50mL holds 30mL water and 10mL dye
    vessel cup 10mL tare 5g
    vessel spare 1mL
    at 10ms pour 12mL from flask into cup
    at 20ms finish
    at 21ms spill cup 1mL
    goal mass of cup = 15.5g
    goal always spilled = 0mL
    """
  scenarios.run(main, autostart: false, files: [("s.lab", text)], () => {
    outcome = run_command("run s.lab")
    expect outcome.exit_code == 1
    expect outcome.stdout.lines() == [
      "The transcript is in bench/transcript.txt.",
      "The bench at 0.020 s, after the run was finished:",
      "  floor      1.5 mL of water, 0.5 mL of dye",
      "  flask      21 mL of water, 7 mL of dye",
      "  cup        7.5 mL of water, 2.5 mL of dye",
      "  spare      empty",
      "",
      "fired   at 10ms pour 12mL from flask into cup (at 0.010 s)",
      "fired   at 20ms finish (at 0.020 s)",
      "unused  at 21ms spill cup 1mL",
      "met     mass of cup = 15.5g (ended at 15.5 g)",
      "MISSED  always spilled = 0mL (ended at 2 mL)",
      "        It was lost at 0.010 s:",
      "     1 |    0.010  cue        at 10ms pour 12mL from flask into cup",
      "     2 |    0.010  pour       makes cup overflow",
      "     3 |    0.010  goal       met at 15.5 g: mass of cup = 15.5g",
      "     4 |    0.010  goal       lost at 2 mL: always spilled = 0mL",
      "FAIL",
    ]
  })
}

// The report of a run with no control software, which has to pass.
pub fn report_of(lines: Str) -> Text {
  text = "liquid water\nvessel beaker 50mL holds 20mL water\nvessel waste 1L\n{lines}"
  var report = ""
  scenarios.run(main, autostart: false, files: [("s.lab", text)], () => {
    outcome = run_command("run s.lab")
    expect outcome.stdout.ends_with("PASS\n") and outcome.exit_code == 0
    report = outcome.stdout
  })

  report
}
