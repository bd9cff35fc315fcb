test "requests are carried out whole, or not at all" {
  loaded = scenario.parse("liquid water\nvessel cup 9mL holds 5mL water\nbalance scale under cup")
  var lab = Lab(loaded)
  for (request, expected) in [
    ("spill cup 1mL and finish now", "error expected the end of the line, but found now"),
    ("read volume of cup", "ok 5 mL"),
    ("when spilled >= 2mL then hangup scale", "ok"),
    ("spill cup 2mL", "ok"),
    ("read mass of cup", "ok 3 g"),
    ("note step \"2", "ok"),
    ("hangup pump", "error expected an instrument's name, but found pump"),
  ] {
    expect answer(request, loaded, edit lab) == expected
  }

  expect answer([0xff], loaded, edit lab) == "error a request has to be UTF-8"
  expect lab.stations[0].connection() is none and not lab.is_finished
  expect lab.take_transcript().lines() == [
    "    0.000  cue        spill cup 2mL",
    "    0.000  cue        when spilled >= 2mL then hangup scale",
    "    0.000  note       step \"2",
  ]
}
