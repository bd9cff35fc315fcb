import ./driving { ask, lab_with, pump, scale, spec, wait }

test "dye is pumped, the balance climbs and settles, and the absorbance rises" {
  var lab = lab_with("")
  expect ask(edit lab, scale, "READ?") == "ST 50.000 g"
  expect ask(edit lab, scale, "TARE") == "OK"
  expect ask(edit lab, spec, "READ?") == "ST 0.0000 AU"
  expect ask(edit lab, pump, "DOSE 5") == "OK"
  wait(edit lab, 2000)
  expect ask(edit lab, scale, "READ?") is some(reading) and reading.starts_with("US 2.2")
  expect ask(edit lab, pump, "STATUS?") is some(status) and status.starts_with("RUN FWD 2.0")
  wait(edit lab, 5000)
  expect ask(edit lab, pump, "STATUS?") == "IDLE FWD 5.0000 0.0000"
  expect ask(edit lab, scale, "READ?") == "ST 6.000 g"
  expect ask(edit lab, spec, "READ?") == "ST 2.0000 AU"
}

test "the rest of the built-in commands" {
  var lab = lab_with("")
  for (station, command, reply) in [
    (pump, "ID?", "PRETEND PUMP 1"),
    (pump, "RATE 61", "ERR RANGE"),
    (pump, "RATE 30", "OK"),
    (pump, "RATE?", "30.000"),
    (pump, "DOSE 0.5", "OK"),
    (pump, "DIR REV", "OK"),
    (pump, "STOP", "OK"),
    (pump, "CLEAR", "OK"),
    (pump, "STATUS?", "IDLE REV 0.0000 0.0000"),
    (scale, "RUN", "ERR COMMAND"),
    (spec, "WAVE 100", "ERR RANGE"),
    (spec, "WAVE 670", "OK"),
    (spec, "WAVE?", "670.0"),
  ] {
    expect ask(edit lab, station, command) == reply
  }

  wait(edit lab, 2000)
  expect ask(edit lab, spec, "BLANK") == "OK"
  expect ask(edit lab, spec, "READ?") == "ST 0.0000 AU"
}

test "the transcript has the conversation and the accidents" {
  var lab = lab_with("")
  _ = ask(edit lab, pump, "GO\tON")
  _ = ask(edit lab, pump, "DOSE 101")
  wait(edit lab, 102_000)
  expect lab.take_transcript().lines() == [
    `    0.007  pump       <- "GO\tON" (unknown)`,
    `    0.007  pump       -> "ERR COMMAND"`,
    `    0.031  pump       <- "DOSE 101"`,
    `    0.031  pump       -> "OK"`,
    `   30.032  pump       makes beaker overflow`,
    `  100.032  pump       draws air, since stock is empty`,
    `  101.031  pump       has finished its dose`,
  ]
}

test "latency comes before the reply's first byte" {
  var lab = lab_with("balance slow under beaker latency 100ms baud 10000")
  expect ask(edit lab, 3, "TARE") == "OK"
  expect lab.now == "TARE\r".size + 100 + "OK\r\n".size
}

fn noisy_readings(seed: Int) -> List<Text?> {
  var lab = lab_with("balance noisy under beaker noise 50mg\nseed {seed}")
  List.filled_by(5, _ => ask(edit lab, 3, "READ?"))
}

expect noisy_readings(1) == noisy_readings(1)
expect noisy_readings(1) != noisy_readings(2)
