// These run the real main on a simulated machine. The scripts in test/ use real terminals.
import server/scenarios { CommandResult, run_command }

const good = """
  liquid water
  vessel beaker 50mL holds 10mL water
  balance scale under beaker
  """

fn with_tool(scene: fn()) {
  scenarios.run(
    main,
    autostart: false,
    files: [("good.lab", good), ("bad.lab", "\nvessel a 5g")],
    scene,
  )
}

test "check accepts a good scenario, and points at the mistake in a bad one" with scenarios {
  with_tool(() => {
    expect run_command("check good.lab") == CommandResult { stdout: "good.lab: 1 instrument\n" }
    expect run_command("check bad.lab") == CommandResult {
      exit_code: 2,
      stderr: "labbench: bad.lab:2: expected a volume, such as 10mL, but found 5g\n",
    }

    expect run_command("check gone.lab")
      == CommandResult { exit_code: 2, stderr: "labbench: gone.lab: no such file or folder\n" }
  })
}

// The report of a run with no control software, which has to pass.
fn report_of(lines: Str) -> Text {
  text = "liquid water\nvessel beaker 50mL holds 20mL water\nvessel waste 1L\n{lines}"
  var report = ""
  scenarios.run(main, autostart: false, files: [("s.lab", text)], () => {
    outcome = run_command("run s.lab")
    expect outcome.stdout.ends_with("PASS\n") and outcome.exit_code == 0
    report = outcome.stdout
  })

  report
}

test "a pour just after the end stays unused" with scenarios {
  report = report_of("""
    {each("at 1.003s finish", "limit 1.003s", "at 1s finish", "limit 1s")}
    at 1.004s pour all from beaker into waste
    goal volume of beaker = 20mL
    """)
  expect report.contains("unused  at 1.004s pour")
}

type Ms = Int where 0 <= it <= 40

test "a run ends in the millisecond of its finish or limit, and fires just the cues up to then" (
  limit: Ms,
  finishes: List<Ms>,
  spill: Ms?,
  pours: List<Ms>,
) with scenarios {
  var lines = "limit {limit}ms\nwhen spilled > 0mL then finish\n"
  if spill is some(ms) { lines.add("at {ms}ms spill beaker 1mL\n") }
  for ms in finishes { lines.add("at {ms}ms finish\n") }
  for ms in pours { lines.add("at {ms}ms pour 1uL from beaker into waste\n") }

  end = min(limit, min(finishes.min() else limit, spill else limit))
  report = report_of(lines)
  expect report.contains("The bench at 0.{end.zero_pad(3)} s,")
  for ms in pours {
    expect report.contains("{if ms <= end { "fired " } else { "unused" }}  at {ms}ms pour")
  }
}
