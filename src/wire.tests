import ./protocol { Protocol }
import ./words { Mistake, Words, quote }

fn hear(input: [u8], ends: [List<u8>]) -> List<Heard> {
  var wire = Wire(9600), heard = List<Heard>()
  wire.receive(input, 0)
  while wire.has_input() { heard.append(wire.listen(0, ends)) }
  heard
}

fn command(text: Str) -> Heard { :command(text.bytes) }

expect hear("A\r\nBC\n\nD", [['\r'], ['\n']]) == [command("A"), command("BC")]
expect hear("A\rB\r\nC\n", [['\n'], ['\r', '\n']]) == [command("A\rB"), command("C")]
expect hear("A\r\nB\rC\r\n", [['\r', '\n'], ['\r']]) == [command("A"), command("B"), command("C")]
expect hear("x".repeat(256) + "\r\n", [['\r', '\n']]) == [command("x".repeat(256))]

type Ending = List<Bool> where 1 <= it.size <= 4
type Endings = List<Ending> where 1 <= it.size <= 3

test "commands are heard as they were sent, with any of a command set's endings" (
  drawn: Endings,
  choices: List<u8>,
) {
  endings = drawn.map(ending => ending.map(is_cr => if is_cr { u8(13) } else { u8(10) }))
  var described = Protocol("test", :pump)
  var words = Words("commands end {endings.map(ending => quote(ending)).join(" or ")}")
  described.add_line(edit words) catch Mistake(_) {
    // Only an ending that has a middle can hide another there.
    expect endings.size > 1 and endings.any(ending => ending.size > 2)
    return
  }

  var input = List<u8>()
  for at, choice in choices {
    input.append(concat(["C{at}", endings[Int(choice) % endings.size]]))
  }

  expect hear(input, described.command_ends) == List.filled_by(choices.size, at => command("C{at}"))
}

test "a command that's too long doesn't spoil the next" {
  input = "x".repeat(each(257, 511, 512, 513, 5000)) + "\r\nOK\r\n"
  expect hear(input, [['\r', '\n']]) == [:too_long, command("OK")]
}

test "a reply takes ten bits a byte, however long the line was idle" (baud: Baud, size: u8) {
  var wire = Wire(baud), arrived = List<u8>()
  for now in 0..100 { wire.speak(now, edit arrived) }
  reply = List.filled_by(Int(size) * 4, at => u8.wrap(at))
  wire.send(reply, 0)
  var ms = 0
  while wire.has_output() {
    ms += 1
    wire.speak(100 + ms, edit arrived)
    expect arrived.size == min(ms * baud / 10_000, reply.size)
  }

  expect arrived == reply
}

test "a late reply holds up those behind it, but not those before it" {
  var wire = Wire(10_000), arrived = List<u8>()
  wire.send("ab", 0)
  wire.send("cd", 50)
  wire.send("ef", 0)
  for now in 0..50 { wire.speak(now, edit arrived) }
  expect arrived == "ab".bytes
  for now in 50..54 { wire.speak(now, edit arrived) }
  expect arrived == "abcdef".bytes
}

test "an instrument that's behind with its replies stops listening" {
  var wire = Wire(max_baud), arrived = List<u8>()
  wire.send("x".repeat(buffer_bytes), 0)
  wire.receive("A\n", 0)
  expect wire.listen(0, [['\n']]) == []
  wire.speak(0, edit arrived)
  expect wire.listen(0, [['\n']]) == [command("A")]
}
