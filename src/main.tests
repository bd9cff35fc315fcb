// These run the real main on a simulated machine. The scripts in test/ use real terminals.
import server/scenarios { CommandResult, run_command }

const good = """
  liquid water
  vessel beaker 50mL holds 10mL water
  balance scale under beaker
  """

fn with_tool(scene: fn()) {
  scenarios.run(
    main,
    autostart: false,
    files: [("good.lab", good), ("bad.lab", "\nvessel a 5g")],
    scene,
  )
}

test "check accepts a good scenario, and points at the mistake in a bad one" with scenarios {
  with_tool(() => {
    expect run_command("check good.lab") == CommandResult { stdout: "good.lab: 1 instrument\n" }
    expect run_command("check bad.lab") == CommandResult {
      exit_code: 2,
      stderr: "labbench: bad.lab:2: expected a volume, such as 10mL, but found 5g\n",
    }

    expect run_command("check gone.lab")
      == CommandResult { exit_code: 2, stderr: "labbench: gone.lab: no such file or folder\n" }
  })
}
