import ./pump { Pump }
import ./samples { dye_bench, feed, ml }

fn pump_protocol(lines: [Str]) -> Protocol {
  var protocol = Protocol("test", :pump)
  for line in lines {
    var words = Words(line)
    protocol.add_line(edit words)
    words.finish()
  }

  protocol
}

fn ask(protocol: Protocol, edit pump: Device, command: Str) -> (Outcome, Text?) {
  var memory = Memory(protocol)
  response = protocol.respond(command.bytes, edit pump, edit memory, dye_bench(), 0)
  (response.outcome, response.reply.map(bytes => bytes.utf8_lossy()))
}

test "a described command set drives a pump" {
  protocol = pump_protocol([
    `on "GO {dose:uL} AT {rate:mL/h}" do reverse and dispense reply "{remaining:uL:0}"`,
    `on "?" reply "{running:BUSY:IDLE} {reversed:<:>} {rate:mL/h:1} {dose:uL:0}"`,
    `on "X" do stop`,
    `on "X" reply "never reached"`,
    `refused "RANGE"`,
  ])
  var pump = Device.pump(Pump(feed, 100 * ml))
  expect ask(protocol, edit pump, "GO 5 AT 101") == (:refused, "RANGE")
  expect ask(protocol, edit pump, "GO 1e99 AT 1") == (:refused, "RANGE")
  expect ask(protocol, edit pump, "?") == (:obeyed, "IDLE > 100.0 0")
  expect ask(protocol, edit pump, "GO 5 AT 2.5") == (:obeyed, "5")
  expect ask(protocol, edit pump, "?") == (:obeyed, "BUSY < 2.5 5")
  expect ask(protocol, edit pump, "X") == (:obeyed, none)
  expect ask(protocol, edit pump, "?") == (:obeyed, "IDLE < 2.5 5")
  expect ask(protocol, edit pump, "Y") == (:unknown, none)
}

test "line endings can be chosen" {
  protocol = pump_protocol([`commands end ";" or "\r\n"`, `replies end "\x03"`])
  expect protocol.command_ends == [[';'], ['\r', '\n']]
  expect protocol.reply_end == [3]
}

expect pump_protocol([`commands end "\r\n>" or "\n"`]) fails Mistake {
  message: `the ending "\n" would cut "\r\n>" short`,
}

expect pump_protocol([`commands end "\r\n>" or "\r\n" or "\r" or ">"`]).command_ends.size == 4

expect pump_protocol([
  each(`on "T" do tare`, `on "T" do`, `commands end ""`, `on T`, `off`),
]) fails Mistake { .. }

expect pump_protocol([`on "T" do cancel and tare`]) fails Mistake {
  message: "expected something that a pump does (run, dispense, stop, forward, reverse, clear, cancel), but found tare",
}

test "a setting is declared before it's used, and its holes have no unit" {
  declared = "setting n 1 from 0 to 9"
  _ = pump_protocol([declared, `on "{n}" reply "{n:0}"`, `unknown "{n:1:+04}"`])
  expect pump_protocol([each(`on "{n}"`, `on "?" reply "{n:0}"`), declared]) fails Mistake { .. }
  expect pump_protocol([
    declared,
    each(
      declared,
      `on "{n:0}"`,
      `on "{n:mL}"`,
      `unknown "{n}"`,
      `unknown "{n:mL:1}"`,
      `unknown "{n:1:2:3}"`,
    ),
  ]) fails Mistake { .. }
}

expect pump_protocol([
  each(`on "B" do dispense await idle do reverse`, `on "B" await idle do cancel`),
]) fails Mistake { message: "a pump has no verbs after `await`" }

expect pump_protocol([
  each(
    `on "W" await`,
    `on "W" await stable`,
    `on "W" await idle for 1s`,
    `on "W" await idle else "LATE"`,
    `on "W" await idle for -1s else "LATE"`,
    `on "W" await idle for 1s else "{weight:g:1}"`,
    `on "W" await idle await idle`,
    `on "W" reply "OK" await idle`,
  ),
]) fails Mistake { .. }

expect pump_protocol([each(`stream "A" every 1ms`, `on "S" stream "A" every 0.001 s`)]).name
  == "test"

expect pump_protocol([`stream "A" every 1s`, `stream "B" every 1s`]) fails Mistake {
  message: "`stream` is given twice",
}

expect pump_protocol([
  each(
    `stream "A"`,
    `stream "A" every 0s`,
    `stream "A" every 0.9ms`,
    `stream "A" every 1e99h`,
    `stream "{*}" every 1s`,
    `on "S" stream "A" every -1s`,
    `on "S" stream "A" every 1s reply "OK"`,
  ),
]) fails Mistake { .. }
