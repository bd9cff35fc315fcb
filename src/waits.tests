import ./driving { ask, come_to_rest, lab_with, replies, say, wait, write }
import ./lab { Lab }

// Every line is so fast that a command or a reply takes one millisecond.
const instruments = """
  protocol syringe for pump
    setting n 0 from 0 to 99
    on "D \{dose:mL} \{n}" do dispense await idle reply "DONE \{pumped:mL:3}"
    on "Q \{dose:mL}" do dispense await idle for 100ms else "LATE \{pumped:mL:3}" reply "DONE"
    on "W\{*}" await idle reply "IDLE"
    on "NOW" await idle for 0s else "BUSY" reply "FREE"
    on "R" do run
    on "X" do stop reply "STOPPED"
    on "XW" do stop await idle reply "HALTED"
    on "?" reply "\{running:I:S} \{dose:mL:1} \{n:0}"
    on "@" do cancel reply "CANCELED"
    on "@X" do stop and cancel
    on "@W" do cancel await idle reply "ALONE"
    refused "FULL"
  end
  protocol sics for balance
    on "S" await stable for 5s else "S I" reply "S S \{weight:g:3}"
    on "SI" reply "S \{stable:S:D} \{weight:g:3}"
    on "T" await stable do tare reply "T S \{weight:g:3}"
    on "TQ" await stable for 300ms else "T I" do tare reply "T S"
    on "LAST" await stable do cancel reply "END"
  end
  protocol scanning for spectrometer
    on "A \{wavelength:nm}" await stable reply "\{absorbance:AU:2}"
  end
  tube side from stock to beaker
  pump syringe on side speaks syringe baud 4000000
  balance sics under beaker speaks sics noise 0g baud 4000000
  spectrometer photometer in stock at 630nm speaks scanning noise 0AU baud 4000000

  """

fn waiting_lab(lines: Str = "") -> Lab { lab_with(instruments + lines) }

test "a balance answers and tares once it's stable, which may be at once" {
  var lab = waiting_lab()
  expect ask(edit lab, "sics", "S") == "S S 50.000" and lab.now == 2
  _ = ask(edit lab, "pump", "DOSE 1")
  say(edit lab, "sics", ["S", "T", "S", "SI"])
  expect replies(edit lab, "sics", 1000) == ["S D 50.000"]
  expect replies(edit lab, "sics", 2000) == ["S S 51.200", "T S 0.000", "S S 0.000"]
  expect ask(edit lab, "sics", "SI") == "S S 0.000"
}

test "a wait that times out sends only its `else` reply" {
  var lab = waiting_lab()
  _ = ask(edit lab, "pump", "DOSE 1")
  began = lab.now
  expect ask(edit lab, "sics", "TQ") == "T I" and lab.now == began + 302
  expect replies(edit lab, "sics", 6000) == []
  expect ask(edit lab, "sics", "S") == "S S 51.200"
}

test "a spectrometer settles at the wavelength that the command has just set" {
  var lab = waiting_lab()
  say(edit lab, "photometer", ["A 1000"])
  expect replies(edit lab, "photometer", 500) == []
    and replies(edit lab, "photometer", 500) == ["0.00"]
}

test "the state wins a tie, whether a dose ends or a stop comes" {
  (dose, stop_at, expected): (Str, Int?, List<Text>) = each(
    ("0.1", none, ["DONE"]),
    ("0.101", none, ["LATE 0.100"]),
    ("1", 100, ["STOPPED", "DONE"]),
    ("1", 101, ["LATE 0.100", "STOPPED"]),
  )
  var lab = waiting_lab()
  say(edit lab, "syringe", ["Q {dose}"])
  if stop_at is some(ms) { write(edit lab, "syringe", "X\r", read_at: ms) }
  expect replies(edit lab, "syringe", 200) == expected
}

test "a wait of no time tells whether the state holds" {
  var lab = waiting_lab()
  say(edit lab, "syringe", ["NOW", "R", "NOW"])
  expect replies(edit lab, "syringe", 2) == ["FREE", "BUSY"]
}

test "a pump that's idle for less than a millisecond ends its waits" {
  var lab = waiting_lab()
  say(edit lab, "syringe", ["R", "W", "X", "R", "?", "D 0.01 1"])
  write(edit lab, "syringe", "R\r", read_at: 10)
  expect replies(edit lab, "syringe", 20) == ["STOPPED", "IDLE", "I 0.0 0", "DONE 0.010"]
}

test "the 17th command to wait is refused, but not one that needn't wait" {
  (stop, stopped) = each(("X", "STOPPED"), ("XW", "HALTED"))
  var lab = waiting_lab()
  say(edit lab, "syringe", ["D 50 1"])
  for _ in 0..15 { say(edit lab, "syringe", ["W"]) }
  say(edit lab, "syringe", ["D 0.1 2", "?"])
  expect replies(edit lab, "syringe", 1000) == ["FULL", "I 50.0 1"]
  say(edit lab, "syringe", [stop])
  expect replies(edit lab, "syringe", 10).join(" ") == "{stopped} DONE 1.000" + " IDLE".repeat(15)
}

test "a wait outlasts a hangup" {
  var lab = waiting_lab("at 10ms hangup syringe for 100ms")
  expect ask(edit lab, "syringe", "D 0.2 1") == "DONE 0.200"
}

test "a wait that ends in a hangup does its verbs, and its lost reply uses up no fault" {
  var lab =
    waiting_lab("at 100ms hangup sics for 4s and drop sics and garble sics and delay sics 1s")
  _ = ask(edit lab, "pump", "DOSE 1")
  say(edit lab, "sics", ["T", "TQ"])
  expect replies(edit lab, "sics", 5000) == []
  say(edit lab, "sics", ["SI", "SI", "SI"])
  expect replies(edit lab, "sics", 1000) == []
  expect replies(edit lab, "sics", 2) is [garbled, "S S 0.000"] and garbled != "S S 0.000"
}

test "the transcript shows how each wait ended" {
  var lab = waiting_lab("at 150ms hangup syringe")
  say(edit lab, "syringe", ["Q 0.2", "W"])
  wait(edit lab, 300)
  expect lab.take_transcript().lines() == [
    `    0.001  syringe    <- "Q 0.2" (waiting)`,
    `    0.001  syringe    <- "W" (waiting)`,
    `    0.101  syringe    ends the wait for "Q 0.2" (timed out)`,
    `    0.101  syringe    -> "LATE 0.100"`,
    `    0.150  cue        at 150ms hangup syringe`,
    `    0.201  syringe    has finished its dose`,
    `    0.201  syringe    ends the wait for "W" (idle)`,
    `    0.201  syringe    -> nothing (lost "IDLE" in the hangup)`,
  ]
}

test "`cancel` silently ends the waits, and doesn't stop a pump" {
  var lab = waiting_lab()
  say(edit lab, "syringe", ["D 0.5 1", "Q 0.5", "@", "?"])
  expect replies(edit lab, "syringe", 1000) == ["CANCELED", "I 0.5 1"]
  expect ask(edit lab, "syringe", "?") == "S 0.5 1"
  expect lab.take_transcript().contains(`ends the wait for "Q 0.5" (canceled)`)

  say(edit lab, "syringe", ["R", "W", "@X"])
  expect replies(edit lab, "syringe", 10) == []
}

test "a command that cancels makes room for its own wait" {
  var lab = waiting_lab()
  say(edit lab, "syringe", ["R"])
  for _ in 0..16 { say(edit lab, "syringe", ["W"]) }
  say(edit lab, "syringe", ["@W", "X"])
  expect replies(edit lab, "syringe", 10) == ["STOPPED", "ALONE"]
}

test "`cancel` after a wait ends the later waits, and not the earlier ones" {
  var lab = waiting_lab()
  _ = ask(edit lab, "pump", "DOSE 1")
  say(edit lab, "sics", ["S", "LAST", "T"])
  expect replies(edit lab, "sics", 3000) == ["S S 51.200", "END"]
  expect ask(edit lab, "sics", "SI") == "S S 51.200"
}

test "the transcript names the waits that are left when the run is judged" {
  var lab = waiting_lab()
  say(edit lab, "syringe", ["D 1 0"])
  write(edit lab, "sics", "S\rT\r", read_at: 500)
  come_to_rest(edit lab)
  lab.note_unfinished_waits()
  expect lab.take_transcript().lines().last_items(2) == [
    `    1.001  syringe    -> "DONE 1.000"`,
    `    1.001  sics       never ends the wait for "S", "T"`,
  ]
}
