import ./driving { ask, come_to_rest, lab_with, replies, say, wait, write }
import ./lab { Lab }
import ./verdict

const talkative = """
  protocol talkative for balance
    on "A" stream "a" every 100ms
    on "B" reply "OK" stream "b" every 30ms
    on "T" await stable do tare stream "\{weight:g:1}" every 1s
    on "TQ" await stable for 10ms else "LATE" stream "never" every 1ms
    on "ID" reply "FX-1"
    on "@" do cancel reply "@"
    on "@A" do cancel stream "again" every 1h
  end
  protocol chatty for balance
    stream "\{weight:g:3:+09}" every 10ms
    on "ID" reply "FX-1"
  end

  """

fn streaming_lab(options: Str, lines: Str = "") -> Lab {
  lab_with("{talkative}balance meter under beaker noise 0g {options}\n{lines}")
}

const fast = "speaks talkative baud 4000000"

// When each reply or reading has arrived in full, as in "2 a".
fn timeline(edit lab: Lab, until: Int) -> Text {
  var seen = List<Text>()
  while lab.now < until {
    for line in replies(edit lab, "meter", 1) { seen.push("{lab.now} {line}") }
  }

  seen.join(", ")
}

test "a reading is due at once and then on time, until the next stream or `cancel`" {
  var lab = streaming_lab(fast)
  for (command, at) in [("A", 0), ("B", 250), ("@", 320), ("A", 500), ("@A", 510)] {
    write(edit lab, "meter", "{command}\r", read_at: at)
  }

  expect timeline(edit lab, 1000)
    == "2 a, 102 a, 202 a, 252 OK, 253 b, 282 b, 312 b, 322 @, 502 a, 512 again"
}

test "readings ignore latency, and those that fall due behind a reply become one" {
  var lab = streaming_lab("{fast} latency 100ms")
  say(edit lab, "meter", ["B"])
  expect timeline(edit lab, 160) == "102 OK, 103 b, 122 b, 152 b"
}

test "a stream outlasts a hangup, and takes no reading and no fault during it" {
  var lab = streaming_lab(fast, "at 50ms hangup meter for 300ms and delay meter 5ms")
  say(edit lab, "meter", ["A"])
  expect timeline(edit lab, 450) == "2 a, 356 a, 402 a"
}

test "a stream that follows a wait starts when its state holds, even in a hangup" {
  var lab = streaming_lab(fast, "at 100ms hangup meter for 3s")
  _ = ask(edit lab, "pump", "DOSE 1")
  say(edit lab, "meter", ["TQ", "T"])
  expect timeline(edit lab, 3200) == "25 LATE, 3101 0.0"
}

test "a slow line sends the latest reading, and a reply waits behind just one" {
  var lab = streaming_lab("speaks chatty baud 300 settle 0ms", "at 1s spill beaker 10mL")
  wait(edit lab, 1200)
  say(edit lab, "meter", ["ID"])
  expect replies(edit lab, "meter", 836)
    == List<Text>.filled(3, "+0050.000") + ["+0040.000", "FX-1", "+0040.000"]
}

test "the transcript has every reading, and the report only those that a fault struck" {
  var lab = streaming_lab(fast, """
    at 150ms drop meter and garble meter
    at 350ms delay meter 1ms
    at 2s spill beaker 1mL
    goal always spilled = 0mL
    """)
  say(edit lab, "meter", ["A"])
  wait(edit lab, 2000)
  expect lab.take_transcript().count("(reading)") == 20
  expect verdict.report(lab, :finished).lines().filter(line => line.contains(" |")) == [
    `     1 |    0.001  meter      <- "A"`,
    `     4 |    0.150  cue        at 150ms drop meter and garble meter`,
    `     5 |    0.201  meter      -> nothing (dropped "a") (reading)`,
    `     6 |    0.301  meter      -> "\xe1" (garbled from "a") (reading)`,
    `     7 |    0.350  cue        at 350ms delay meter 1ms`,
    `     8 |    0.401  meter      -> "a" (delayed by 0.001 s) (reading)`,
    `    24 |    2.000  cue        at 2s spill beaker 1mL`,
    `    25 |    2.000  goal       lost at 1 mL: always spilled = 0mL`,
  ]
}

test "neither a stream nor a wait keeps the bench from coming to rest" {
  var lab = streaming_lab("speaks talkative settle 1h baud 300", "at 1ms spill beaker 1mL")
  say(edit lab, "meter", ["B", "T"])
  come_to_rest(edit lab)
  expect lab.now == 134 and verdict.passes(lab, :finished)
}
