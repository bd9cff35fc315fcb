import ./protocol { pump_protocol }
import ./pump { Pump }
import ./samples { dye_bench, feed, ml }

fn ask(protocol: Protocol, edit pump: Device, command: Str) -> (Outcome, Text?) {
  var interpreter = Interpreter(protocol)
  response = interpreter.respond(command.bytes, edit pump, dye_bench(), 0)
  (response.outcome, response.reply.map(bytes => bytes.utf8_lossy()))
}

test "a described command set drives a pump" {
  protocol = pump_protocol([
    `on "GO {dose:uL} AT {rate:mL/h}" do reverse and dispense reply "{remaining:uL:0}"`,
    `on "?" reply "{running:BUSY:IDLE} {reversed:<:>} {rate:mL/h:1} {dose:uL:0}"`,
    `on "X" do stop`,
    `on "X" reply "never reached"`,
    `refused "RANGE"`,
  ])
  var pump = Device.pump(Pump(feed, 100 * ml))
  expect ask(protocol, edit pump, "GO 5 AT 101") == (:refused, "RANGE")
  expect ask(protocol, edit pump, "GO 1e99 AT 1") == (:refused, "RANGE")
  expect ask(protocol, edit pump, "?") == (:obeyed, "IDLE > 100.0 0")
  expect ask(protocol, edit pump, "GO 5 AT 2.5") == (:obeyed, "5")
  expect ask(protocol, edit pump, "?") == (:obeyed, "BUSY < 2.5 5")
  expect ask(protocol, edit pump, "X") == (:obeyed, none)
  expect ask(protocol, edit pump, "?") == (:obeyed, "IDLE < 2.5 5")
  expect ask(protocol, edit pump, "Y") == (:unknown, none)
}
