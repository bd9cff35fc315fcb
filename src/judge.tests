import ./driving { ask, come_to_rest, dense_dye, lab_of, lab_with, say, wait }
import ./samples { beaker, dye, ml }
import ./verdict

test "a goal is judged by where the bench ends up" {
  var lab = lab_with("goal dye in beaker = 2mL +- 0.5mL")
  expect not lab.meets_goals()
  expect lab.watches[0].report(lab.bench, ["last"]) == [
    "MISSED  dye in beaker = 2mL +- 0.5mL (ended at 0 mL)",
    "        It never held. The transcript ends:",
    "last",
  ]

  _ = ask(edit lab, "pump", "RUN")
  wait(edit lab, 2000)
  expect lab.meets_goals()

  wait(edit lab, 1000)
  expect not lab.meets_goals()
  expect lab.watches[0].report(lab.bench, []) == [
    "MISSED  dye in beaker = 2mL +- 0.5mL (ended at 3.005 mL)",
    "        It was lost at 2.506 s:",
    `     1 |    0.005  pump       <- "RUN"`,
    `     2 |    0.005  pump       -> "OK"`,
    "     3 |    1.505  goal       met at 1.5 mL: dye in beaker = 2mL +- 0.5mL",
    "     4 |    2.506  goal       lost at 2.501 mL: dye in beaker = 2mL +- 0.5mL",
  ]
}

test "an `always` goal can't be won back" {
  var lab = lab_with("goal volume of beaker <= 21mL\ngoal always volume of beaker <= 21mL")
  _ = ask(edit lab, "pump", "DOSE 1.001")
  wait(edit lab, 2000)
  _ = ask(edit lab, "pump", "DIR REV")
  _ = ask(edit lab, "pump", "DOSE 1")
  wait(edit lab, 2000)
  expect lab.watches.map(watch => watch.is_met(lab.bench)) == [true, false]
  expect not lab.meets_goals()
}

test "an `always` goal has to hold from the start" {
  var lab = lab_with("goal always dye in beaker > 0mL")
  _ = ask(edit lab, "pump", "DOSE 1")
  wait(edit lab, 2000)
  expect not lab.meets_goals()
}

test "an `always` goal sees a lapse that's undone within the millisecond" {
  level = "{20_000 + each(0..4)}uL"
  var lab = lab_with("""
    goal always volume of beaker <= {level}
    when volume of beaker > {level} then spill beaker 1mL
    """)
  _ = ask(edit lab, "pump", "DOSE 0.01")
  wait(edit lab, 100)
  expect lab.watches[0].goal.condition.holds(lab.bench) and not lab.meets_goals()
}

test "a goal that's missed by a picoliter says so" {
  var lab = lab_with("goal dye in beaker = 1uL +- 0uL")
  _ = ask(edit lab, "pump", "DOSE 0.000999999")
  expect lab.watches[0].report(lab.bench, [])[0]
    == "MISSED  dye in beaker = 1uL +- 0uL (ended at 0.000999999 mL)"
}

test "passing over a goal's range doesn't meet it" {
  var lab = lab_of(dense_dye + "goal mass of beaker = 50.2g")
  say(edit lab, "pump", ["DOSE 1"])
  come_to_rest(edit lab)
  expect not verdict.passes(lab, :exited(0)) and not lab.take_transcript().contains("met at")
}

test "instruments that lie don't fool the judge" {
  var lab = lab_with("at 1s jam pump for 1s and offset scale 1.2g\ngoal dye in beaker = 3mL")
  _ = ask(edit lab, "pump", "DOSE 3")
  wait(edit lab, 6000)
  expect ask(edit lab, "pump", "STATUS?") == "IDLE FWD 3.0000 0.0000"
  expect ask(edit lab, "scale", "READ?") == "ST 53.600 g"
  expect lab.bench.measure(:liquid(dye, beaker)) == 2 * ml
  expect not lab.meets_goals()
}
