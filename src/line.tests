import ./cue { Cue }
import ./driving { ask, come_to_rest, connection, lab_with, position, strike, wait, write }
import ./samples { beaker, dye, ml }

test "a pump that's hung up mid-dose keeps pumping, and comes back" {
  var lab = lab_with("when mass of beaker >= 51.2g then hangup pump for 2s")
  expect ask(edit lab, "pump", "DOSE 5") == "OK"
  wait(edit lab, 1000)
  expect connection(lab, "pump") is none
  expect ask(edit lab, "pump", "STOP") is none
  wait(edit lab, 1500)
  expect connection(lab, "pump") == 1
  expect ask(edit lab, "pump", "STATUS?") is some(status) and status.starts_with("RUN FWD 3.0")
  wait(edit lab, 3000)
  expect lab.bench.measure(:liquid(dye, beaker)) == 5 * ml
}

test "a hangup loses half a command, and a later one outlasts an earlier one" {
  var lab = lab_with("at 50ms hangup pump for 1s\nat 60ms hangup pump\nat 5s reconnect pump")
  write(edit lab, "pump", "RU")
  wait(edit lab, 4999)
  expect connection(lab, "pump") is none
  wait(edit lab, 1)
  expect ask(edit lab, "pump", "N") == "ERR COMMAND"
}

test "no faults on the line change what a pump delivers" (faults: List<(u8, LineFault)>) {
  var calm = lab_with("")
  _ = ask(edit calm, "pump", "DOSE 0.9")
  var troubled = copy calm
  for (pause, fault) in faults.first_items(10) {
    strike(edit troubled, :line(position(troubled, "pump"), fault))
    wait(edit calm, pause)
    wait(edit troubled, pause)
    expect troubled.bench.contents.volume(beaker) == calm.bench.contents.volume(beaker)
  }
}

test "a command waits until the lab has caught up with the time at which it was read" {
  var lab = lab_with("")
  write(edit lab, "pump", "RUN\r", read_at: 0)
  write(edit lab, "pump", "STOP\r", read_at: 3000)
  come_to_rest(edit lab)
  expect lab.now == 3006 and lab.bench.measure(:liquid(dye, beaker)) == 3001 * ml / 1000
}

test "a command is lost if its terminal turns out to have been hung up by then" {
  var lab = lab_with("at 1s hangup pump for 1s")
  write(edit lab, "pump", "RUN\r", read_at: 3000)
  wait(edit lab, 4000)
  expect ask(edit lab, "pump", "STATUS?") == "IDLE FWD 0.0000 0.0000"
}
