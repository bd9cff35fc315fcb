// The `pour` action, from a scenario's line or a request to the verdict.
import ./driving { ask, come_to_rest, lab_of, lab_with, wait, write }
import ./lab { Lab }
import ./request
import ./scenario { BadLine }
import ./verdict

test "a mixture is poured in proportion, and its cue is shown like any other" {
  var lab = lab_of("""
    liquid water
    liquid dye
    vessel flask 100mL holds 30mL water and 10mL dye
    vessel beaker 100mL holds 5mL water
    at 50ms pour 8mL from flask into beaker
    at 100ms finish
    goal dye in beaker = 2mL
    goal water in beaker = 11mL
    goal dye in flask = 8mL
    goal volume of flask = 32mL +- 0mL
    goal always spilled = 0mL
    """)
  wait(edit lab, 100)
  report = verdict.report(lab, :finished)
  expect report.ends_with("PASS\n")
  expect report.contains("fired   at 50ms pour 8mL from flask into beaker (at 0.050 s)\n")
  expect lab.take_transcript().lines()[0]
    == "    0.050  cue        at 50ms pour 8mL from flask into beaker"
}

test "pours happen in order, and may be of all, of too much or of nothing" {
  actions = [
    "pour all from a into b",
    "pour 50mL from b into c",
    "pour 0mL from c into a",
    "pour all from a into b",
    "finish",
  ]
  var lab = lab_of("""
    liquid water
    liquid dye
    vessel a 100mL holds 10mL dye
    vessel b 100mL holds 20mL water
    vessel c 100mL
    at 20ms {actions.join(" and ")}
    goal volume of a = 0mL
    goal volume of b = 0mL
    goal dye in c = 10mL +- 0mL
    goal water in c = 20mL +- 0mL
    """)
  wait(edit lab, 100)
  expect lab.finished_at == 20 and verdict.passes(lab, :finished)
}

test "`all` empties the largest vessel, and a vessel can have any name" {
  var lab = lab_of("""
    liquid water
    vessel all 1000L holds 1000L water
    vessel into 1000L
    at 0s pour all from all into into
    goal water in into = 1000L +- 0L
    """)
  wait(edit lab, 100)
  expect lab.meets_goals()
}

test "a stock that runs dry is topped up, and the dose goes on" {
  var lab = lab_of("""
    liquid water
    liquid dye
    vessel carboy 1L holds 50mL water
    vessel stock 250mL holds 0.3mL dye
    vessel beaker 100mL
    tube feed from stock to beaker
    pump pump on feed
    when volume of stock = 0mL then pour 10mL from carboy into stock
    goal dye in beaker = 0.3mL
    goal water in beaker = 0.7mL
    goal volume of stock = 9.3mL
    goal volume of carboy = 40mL
    """)
  write(edit lab, "pump", "DOSE 1\n")
  come_to_rest(edit lab)
  expect verdict.passes(lab, :exited(0))
}

test "a poured trace of the wrong liquid fails the run" {
  var lab = lab_of("""
    liquid water
    liquid acid
    vessel bottle 100mL holds 50mL acid
    vessel beaker 100mL holds 20mL water
    at 20ms pour 1uL from bottle into beaker
    at 100ms finish
    goal acid in beaker = 0mL
    """)
  wait(edit lab, 100)
  expect not verdict.passes(lab, :finished)
}

test "a live pour keeps a balance's tare, and one that's refused moves nothing" {
  loaded = scenario.parse("""
    liquid dye density 1.05g/mL
    vessel beaker 100mL tare 50g holds 10mL dye
    vessel waste 1L
    vessel flask 10mL
    balance scale under beaker settle 100ms noise 0mg
    goal dye in flask = 1mL
    goal dye in waste = 9mL
    """)
  var lab = Lab(loaded)
  expect ask(edit lab, "scale", "TARE") == "OK"
  expect request.answer("pour all from beaker into waste", loaded, edit lab) == "ok"
  expect request.answer("read volume of beaker", loaded, edit lab) == "ok 0 mL"
  wait(edit lab, 600)
  expect ask(edit lab, "scale", "READ?") == "ST -10.500 g"

  refused = "pour 1mL from waste into flask and pour 1mL from waste into waste"
  expect request.answer(refused, loaded, edit lab) == "error waste can't be poured into itself"
  expect request.answer("pour 1mL from waste into flask", loaded, edit lab) == "ok"
  expect lab.meets_goals()
}

test "readings settle after a pour" {
  var lab = lab_with("at 10ms pour 5mL from stock into beaker")
  wait(edit lab, 20)
  expect ask(edit lab, "scale", "READ?") is some(weight) and weight.starts_with("US 50.")
  expect ask(edit lab, "spec", "READ?") is some(color) and color.starts_with("US 0.")
  wait(edit lab, 2000)
  expect ask(edit lab, "scale", "READ?") == "ST 56.000 g"
  expect ask(edit lab, "spec", "READ?") == "ST 2.0000 AU"
}

test "a pour that doesn't fit is a spill, which the transcript explains" {
  var lab = lab_with("""
    at 1ms pour 30mL from stock into beaker
    at 2ms pour 1uL from stock into beaker
    when spilled > 0mL then finish
    goal always volume of beaker <= 50mL
    goal always spilled = 0mL
    """)
  wait(edit lab, 2)
  expect lab.take_transcript().lines() == [
    "    0.001  cue        at 1ms pour 30mL from stock into beaker",
    "    0.002  cue        at 2ms pour 1uL from stock into beaker",
    "    0.002  pour       makes beaker overflow",
    "    0.002  goal       lost at 0.001 mL: always spilled = 0mL",
    "    0.002  cue        when spilled > 0mL then finish",
  ]
}

test "a pour that's undone in the same cue is still seen, at both its ends" {
  (crossed, kept) = each(
    ("volume of beaker = 25mL", "volume of beaker = 20mL"),
    ("volume of stock = 95mL", "volume of stock = 100mL"),
  )
  lab = lab_with("""
    at 0s pour 10mL from stock into beaker and pour 10mL from beaker into stock
    when {crossed} then finish
    goal always {kept}
    """)
  expect lab.finished_at == 0
  expect lab.watches[0].goal.condition.holds(lab.bench) and not lab.meets_goals()
}

test "a pour has to be between two different vessels" {
  (action, complaint) = each(
    ("all from beaker into beaker", "beaker can't be poured into itself"),
    ("0mL from beaker into beaker", "beaker can't be poured into itself"),
    ("1mL from stock into feed", "expected a vessel from an earlier line, but found feed"),
    ("1mL from feed into stock", "expected a vessel from an earlier line, but found feed"),
    ("1mL from stock into floor", "expected a vessel from an earlier line, but found floor"),
    ("1mL from stock to beaker", "expected `into`, but found to"),
    ("1g from stock into beaker", "expected a volume, such as 10mL, but found 1g"),
    ("-1mL from stock into beaker", "-1mL is outside the range 0 mL to 1000000 mL"),
  )
  _ = lab_with("at 1s pour 1mL from stock into beaker\nat 2s pour {action}") catch BadLine(bad) {
    expect (bad.number, bad.message) == (10, complaint)
    return
  }

  panic("it was accepted")
}
