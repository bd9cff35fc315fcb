import ./driving { ask, lab_of, lab_with, wait }

test "dye is pumped, the balance climbs and settles, and the absorbance rises" {
  var lab = lab_with("")
  expect ask(edit lab, "scale", "READ?") == "ST 50.000 g"
  expect ask(edit lab, "scale", "TARE") == "OK"
  expect ask(edit lab, "spec", "READ?") == "ST 0.0000 AU"
  expect ask(edit lab, "pump", "DOSE 5") == "OK"
  wait(edit lab, 2000)
  expect ask(edit lab, "scale", "READ?") is some(reading) and reading.starts_with("US 2.2")
  expect ask(edit lab, "pump", "STATUS?") is some(status) and status.starts_with("RUN FWD 2.0")
  wait(edit lab, 5000)
  expect ask(edit lab, "pump", "STATUS?") == "IDLE FWD 5.0000 0.0000"
  expect ask(edit lab, "scale", "READ?") == "ST 6.000 g"
  expect ask(edit lab, "spec", "READ?") == "ST 2.0000 AU"
}

test "the rest of the built-in commands" {
  var lab = lab_with("")
  for (name, command, reply) in [
    ("pump", "ID?", "PRETEND PUMP 1"),
    ("pump", "RATE 61", "ERR RANGE"),
    ("pump", "RATE 30", "OK"),
    ("pump", "RATE?", "30.000"),
    ("pump", "DOSE 0.5", "OK"),
    ("pump", "DIR REV", "OK"),
    ("pump", "STOP", "OK"),
    ("pump", "CLEAR", "OK"),
    ("pump", "STATUS?", "IDLE REV 0.0000 0.0000"),
    ("scale", "RUN", "ERR COMMAND"),
    ("spec", "WAVE 100", "ERR RANGE"),
    ("spec", "WAVE?", "630.0"),
    ("spec", "WAVE 670", "OK"),
    ("spec", "WAVE?", "670.0"),
  ] {
    expect ask(edit lab, name, command) == reply
  }

  wait(edit lab, 2000)
  expect ask(edit lab, "spec", "BLANK") == "OK"
  expect ask(edit lab, "spec", "READ?") == "ST 0.0000 AU"
}

test "the transcript has the conversation and the accidents" {
  var lab = lab_with("")
  _ = ask(edit lab, "pump", "GO\tON")
  _ = ask(edit lab, "pump", "DOSE 101")
  wait(edit lab, 102_000)
  expect lab.take_transcript().lines() == [
    `    0.007  pump       <- "GO\tON" (unknown)`,
    `    0.007  pump       -> "ERR COMMAND"`,
    `    0.031  pump       <- "DOSE 101"`,
    `    0.031  pump       -> "OK"`,
    `   30.032  pump       makes beaker overflow`,
    `  100.032  pump       draws air, since stock is empty`,
    `  101.031  pump       has finished its dose`,
  ]
}

test "whatever looks at a mixture sees the dye that flows through, or else is refused" {
  (place, has_room) =
    each(("feed", false), ("drain", false), ("cell", true), ("beaker", true), ("floor", true))
  (line, seen) = each(
    ("spectrometer s in {place} at 630nm noise 0AU settle 0s", `s          -> "ST `),
    ("goal always share of dye in {place} = 0%", "goal       lost"),
    ("goal always absorbance of {place} at 630nm = 0AU", "goal       lost"),
    ("when share of dye in {place} > 0% then finish", "cue        when"),
  )

  plumbing = "vessel drain 0mL\ntube cell from stock to drain volume 1uL\npump p on cell"
  var lab = lab_with("{plumbing}\n{line}") catch scenario.BadLine(_) {
    expect not has_room
    return
  }

  for name in ["pump", "p"] { _ = ask(edit lab, name, "RUN") }
  if line.starts_with("spectrometer") { expect ask(edit lab, "s", "READ?") != "ST 0.0000 AU" }
  expect lab.take_transcript().contains(seen)
}

test "latency comes before the reply's first byte" {
  var lab = lab_with("balance slow under beaker latency 100ms baud 10000")
  expect ask(edit lab, "slow", "TARE") == "OK"
  expect lab.now == "TARE\r".size + 100 + "OK\r\n".size
}

fn noisy_readings(seed: Int) -> List<Text?> {
  var lab = lab_with("balance noisy under beaker noise 50mg\nseed {seed}")
  List.filled_by(5, _ => ask(edit lab, "noisy", "READ?"))
}

expect noisy_readings(1) == noisy_readings(1)
expect noisy_readings(1) != noisy_readings(2)

// Every kind of line, with numbers at the ends of their ranges.
const extreme_scenario = """
  liquid heavy density 25g/mL absorbs 1000000AU at 190nm width 0.001nm
  liquid light density 0.000001g/mL
  vessel vat 1000L tare 1000kg holds 999L heavy and 0.999L light
  vessel none 0L
  tube out from vat to none volume 1mL holds 1mL light
  tube round from vat to vat
  protocol wide for balance
    commands end "\\xff" or "\\r"
    replies end ""
    on "READ?" do tare reply "\{weight:mg:64:64}\{stable::}"
  end
  pump a on out max 1000000mL/h delivers 200% baud 4000000
  pump b on round max 0uL/h delivers 0% baud 50 latency 1000000000000s
  balance c under vat speaks wide settle 0s noise 1000kg baud 4000000
  spectrometer d in out at 190nm settle 1000000000000s noise 1000000000AU baud 4000000
  at 0s offset c -1000kg and offset d 1000000000AU and garble c 1000000000000000
  at 2ms jam a for 1ms and hangup b for 1000000000000s and delay d 1000000000000s and drop a
  when share of light in floor > 0ppm then spill vat 1000L and unjam a and reconnect b and finish
  goal always absorbance of vat at 190nm = 1000000000AU +- 1000000000AU
  goal mass of floor < 0g
  seed 9223372036854775807
  limit 0s
  aftermath 1000000000000s
  """

fn exercise(text: Str, input: [u8]) -> Lab {
  var lab = lab_of(text)
  for station in 0..lab.stations.size {
    lab.receive(station, concat(["RUN\rREAD?\rSTATUS?\r", input, "\rREAD?\r"]), lab.now)
  }

  wait(edit lab, 20)
  lab
}

test "the largest numbers that a scenario allows" {
  lab = exercise(extreme_scenario, "DOSE 1e6\rWAVE 1100\rRATE 1e400")
  expect lab.finished_at is not none
  expect lab.watches.map(watch => watch.is_met(lab.bench)) == [true, false]
}

test "a scenario with a word out of place is refused or runs" (from: u8, to: u8, input: List<u8>) {
  var parts = extreme_scenario.split(' ').list()
  parts[Int(to) % parts.size] = parts[Int(from) % parts.size]
  _ = exercise(parts.join(" "), input) catch scenario.BadLine(_) { return }
}
