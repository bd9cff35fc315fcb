import server/scenarios
import ./driving { ask, come_to_rest, lab_of, lab_with, write }
import ./main { report_of }
import ./samples { beaker, ml }
import ./verdict { passes, report }

test "a pour just after the end stays unused" with scenarios {
  shown = report_of("""
    {each("at 1.003s finish", "limit 1.003s", "at 1s finish", "limit 1s")}
    at 1.004s pour all from beaker into waste
    goal volume of beaker = 20mL
    """)
  expect shown.contains("unused  at 1.004s pour")
}

type Ms = Int where 0 <= it <= 40

test "a run ends in the millisecond of its finish or limit, and fires just the cues up to then" (
  limit: Ms,
  finishes: List<Ms>,
  spill: Ms?,
  pours: List<Ms>,
) with scenarios {
  var lines = "limit {limit}ms\nwhen spilled > 0mL then finish\n"
  if spill is some(ms) { lines.add("at {ms}ms spill beaker 1mL\n") }
  for ms in finishes { lines.add("at {ms}ms finish\n") }
  for ms in pours { lines.add("at {ms}ms pour 1uL from beaker into waste\n") }

  end = min(limit, min(finishes.min() else limit, spill else limit))
  shown = report_of(lines)
  expect shown.contains("The bench at 0.{end.zero_pad(3)} s,")
  for ms in pours {
    expect shown.contains("{if ms <= end { "fired " } else { "unused" }}  at {ms}ms pour")
  }
}

test "a run stops for whichever came first, however seldom the lab is looked at" (
  limit: u8?,
  finishes: List<u8>,
  stride: u8,
) {
  var lab = lab_with(finishes.map(ms => "at {ms}ms finish").join("\n"))
  limit_ms = limit.map(ms => Int(ms))
  var expected: Ending? = none
  for ms in 0..=255 {
    if expected is none and finishes.has(u8(ms)) { expected = :finished }
    if expected is none and limit_ms == ms { expected = :timed_out }
    if ms % (Int(stride) + 1) == 0 or ms == 255 {
      lab.run_until(ms)
      expect reason_to_stop(lab, limit_ms) == expected
    }
  }
}

test "a dose that outlives the control software is judged when it's done" {
  var lab = lab_with("goal dye in beaker = 5mL\ngoal always spilled = 0mL")
  write(edit lab, "pump", "DOSE 5\r")
  come_to_rest(edit lab, 60_000)
  expect report(lab, :exited(3)).lines() == [
    "The bench at 5.008 s, after the control software exited with 3:",
    "  stock      95 mL of dye",
    "  beaker     20 mL of water, 5 mL of dye",
    "",
    "met     dye in beaker = 5mL (ended at 5 mL)",
    "met     always spilled = 0mL (ended at 0 mL)",
    "PASS",
  ]
  expect not passes(lab, each(:timed_out, :interrupted))
}

test "a pump that's left running ruins a dose that was right" {
  var lab = lab_with("goal dye in beaker < 5mL")
  _ = ask(edit lab, "pump", "RUN")
  expect lab.meets_goals()
  come_to_rest(edit lab)
  expect lab.now == 100_005
  expect not passes(lab, :exited(0))
  expect report(lab, :exited(0)).contains("  floor ")
}

test "a slow pump that's left running fails the run, even if the goals still hold" {
  var lab = lab_with("goal dye in beaker < 5mL")
  write(edit lab, "pump", "RATE 0.01\rRUN\r")
  come_to_rest(edit lab, 10_000)
  expect lab.meets_goals()
  expect report(lab, :exited(0)).ends_with("MISSED  pump was left running\nFAIL\n")
}

test "a pump hears its last commands, however short the aftermath" {
  var lab = lab_with("")
  (commands, should_pass) = each(("RUN\r", false), ("RUN\rSTOP\r", true), ("STOP\r\n", true))
  write(edit lab, "pump", commands)
  come_to_rest(edit lab, each(0..12))
  expect not lab.has_pump_with_input() and passes(lab, :exited(0)) == should_pass
}

test "a pump that can't hear its last commands fails the run, and a balance doesn't" {
  name = each("pump", "scale")
  var lab = lab_with("at 0s delay {name} 1000h")
  write(edit lab, name, "ID?\r".repeat(300) + "RUN\r")
  come_to_rest(edit lab, 5000)
  if name == "pump" {
    expect lab.now == 605_000
    expect report(lab, :exited(0)).ends_with("MISSED  pump never heard its last commands\nFAIL\n")
  } else {
    expect lab.now == 5000 and passes(lab, :exited(0))
  }
}

// Each has a pump of its own, which hears it in the millisecond after it's read, and then takes
// `ms` to move it. A hold-up can make it be read long after the end.
data Dose { read_at: Ms, ms: Ms }

type Doses = List<Dose> where it.size <= 4

fn Dose.is_under_way(self, at: Int) -> Bool { @read_at < at <= @read_at + 1 + @ms }

test "after the end, a cue fires just if a command is on its way or liquid is moving" (
  end: Ms,
  doses: Doses,
) {
  var text = "liquid dye\nvessel stock 1L holds 1L dye\nvessel beaker 1L\nat {end}ms finish\n"
  for n in 0..doses.size {
    text.add("tube t{n} from stock to beaker\npump p{n} on t{n} max 60mL/min baud 4000000\n")
  }

  for at in 0..100 { text.add("at {at}ms spill stock 1uL\n") }

  var lab = lab_of(text)
  for n, dose in doses.sorted_by(dose => dose.read_at) {
    write(edit lab, "p{n}", "DOSE 0.{dose.ms.zero_pad(3)}\r", read_at: dose.read_at)
  }

  run_until_end(edit lab, 100, none)
  come_to_rest(edit lab)
  expect lab.bench.measure(:volume(beaker)) == doses.sum(dose => dose.ms) * ml / 1000

  shown = report(lab, :finished)
  for at in 0..100 {
    fires = at <= end or doses.any(dose => dose.is_under_way(at))
    expect shown.contains("{if fires { "fired " } else { "unused" }}  at {at}ms spill")
  }
}
