pub fn pump_protocol(lines: [Str]) -> Protocol {
  var protocol = Protocol("test", :pump)
  for line in lines {
    var words = Words(line)
    protocol.add_line(edit words)
    words.finish()
  }

  protocol
}

test "line endings can be chosen" {
  protocol = pump_protocol([`commands end ";" or "\r\n"`, `replies end "\x03"`])
  expect protocol.command_ends == [[';'], ['\r', '\n']]
  expect protocol.reply_end == [3]
}

expect pump_protocol([`commands end "\r\n>" or "\n"`]) fails Mistake {
  message: `the ending "\n" would cut "\r\n>" short`,
}

expect pump_protocol([`commands end "\r\n>" or "\r\n" or "\r" or ">"`]).command_ends.size == 4

expect pump_protocol([
  each(`on "T" do tare`, `on "T" do`, `commands end ""`, `on T`, `off`),
]) fails Mistake { .. }

expect pump_protocol([`on "T" do cancel and tare`]) fails Mistake {
  message: "expected something that a pump does (run, dispense, stop, forward, reverse, clear, cancel), but found tare",
}

test "a setting is declared before it's used, and its holes have no unit" {
  declared = "setting n 1 from 0 to 9"
  _ = pump_protocol([declared, `on "{n}" reply "{n:0}"`, `unknown "{n:1:+04}"`])
  expect pump_protocol([each(`on "{n}"`, `on "?" reply "{n:0}"`), declared]) fails Mistake { .. }
  expect pump_protocol([
    declared,
    each(
      declared,
      `on "{n:0}"`,
      `on "{n:mL}"`,
      `unknown "{n}"`,
      `unknown "{n:mL:1}"`,
      `unknown "{n:1:2:3}"`,
    ),
  ]) fails Mistake { .. }
}

expect pump_protocol([
  each(`on "B" do dispense await idle do reverse`, `on "B" await idle do cancel`),
]) fails Mistake { message: "a pump has no verbs after `await`" }

expect pump_protocol([
  each(
    `on "W" await`,
    `on "W" await stable`,
    `on "W" await idle for 1s`,
    `on "W" await idle else "LATE"`,
    `on "W" await idle for -1s else "LATE"`,
    `on "W" await idle for 1s else "{weight:g:1}"`,
    `on "W" await idle await idle`,
    `on "W" reply "OK" await idle`,
  ),
]) fails Mistake { .. }

expect pump_protocol([each(`stream "A" every 1ms`, `on "S" stream "A" every 0.001 s`)]).name
  == "test"

expect pump_protocol([`stream "A" every 1s`, `stream "B" every 1s`]) fails Mistake {
  message: "`stream` is given twice",
}

expect pump_protocol([
  each(
    `stream "A"`,
    `stream "A" every 0s`,
    `stream "A" every 0.9ms`,
    `stream "A" every 1e99h`,
    `stream "{*}" every 1s`,
    `on "S" stream "A" every -1s`,
    `on "S" stream "A" every 1s reply "OK"`,
  ),
]) fails Mistake { .. }
