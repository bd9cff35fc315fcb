import ./driving { connection }

test "requests are carried out whole, or not at all" {
  loaded = scenario.parse("liquid water\nvessel cup 9mL holds 5mL water\nbalance scale under cup")
  var lab = Lab(loaded)
  for (request, expected) in [
    ("spill cup 1mL and finish now", "error expected the end of the line, but found now"),
    ("read volume of cup", "ok 5 mL"),
    ("when spilled >= 2mL then hangup scale", "ok"),
    ("spill cup 2mL", "ok"),
    ("read mass of cup", "ok 3 g"),
    ("note step \"2", "ok"),
    ("hangup pump", "error expected an instrument's name, but found pump"),
  ] {
    expect answer(request, loaded, edit lab) == expected
  }

  expect answer([0xff], loaded, edit lab) == "error a request has to be UTF-8"
  expect connection(lab, "scale") is none and lab.finished_at is none
  expect lab.take_transcript().lines() == [
    "    0.000  cue        spill cup 2mL",
    "    0.000  cue        when spilled >= 2mL then hangup scale",
    "    0.000  note       step \"2",
  ]
}

test "only so many live conditions can wait, and a fault that's due still strikes" {
  waiting = "when spilled > 1mL then garble scale"
  loaded = scenario.parse(
    "liquid water\nvessel cup 9mL holds 5mL water\nbalance scale under cup\n{waiting}"
  )
  var lab = Lab(loaded)
  for _ in 0..256 { expect answer(waiting, loaded, edit lab) == "ok" }
  expect answer(waiting, loaded, edit lab) == "error at most 256 live `when` cues can wait at once"
  expect answer("at 1h finish", loaded, edit lab) == "ok"
  expect answer("when spilled = 0mL then spill cup 2mL", loaded, edit lab) == "ok"
  expect lab.fired_cues.size == 258
  expect answer("when spilled > 3mL then finish", loaded, edit lab) == "ok"
}

test "live cues wait until their kind is full, apart from the scenario's, and firing frees room" {
  (actions, weight) = each((1, 1), (3, 1), (4, 2), (300, 100), (769, 257), (3001, 1001))
  loaded = scenario.parse(
    "liquid water\nvessel cup 9mL holds 5mL water\nat 1h finish\nwhen spilled > 9mL then finish"
  )
  var lab = Lab(loaded)
  finishes = "finish" + " and finish".repeat(actions - 1)
  detail = if weight > 1 { ", and this one has the actions of {weight}" } else { "" }
  for round in 1..=2 {
    for (kind, limit, line) in [
      ("`at`", 1000, "at {round}ms {finishes}"),
      ("live `when`", 256, "when spilled = {round}mL then {finishes}"),
    ] {
      for _ in 0..limit / weight { expect answer(line, loaded, edit lab) == "ok" }
      expect answer(line, loaded, edit lab)
        == "error at most {limit} {kind} cues can wait at once{detail}"
    }

    expect answer("spill cup 1mL and {finishes}", loaded, edit lab) == "ok"
    lab.tick()
    expect lab.fired_cues.size == round * (1000 / weight + 256 / weight + 1)
  }
}

test "a very long number counts in full, and is shown without its middle" {
  loaded = scenario.parse("liquid water\nvessel cup 9mL holds 5mL water")
  var lab = Lab(loaded)
  zeros = "0".repeat(48)
  expect answer("spill cup 00{zeros}2.0{zeros}mL", loaded, edit lab) == "ok"
  expect answer("read spilled", loaded, edit lab) == "ok 2 mL"
  expect lab.fired_cues == [(0, "spill cup 00{zeros}...{zeros}mL")]
}
