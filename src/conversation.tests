// Compares all that a pump says, byte by byte, with a plain model of README.md's waits and streams.
import ./driving { output, write }
import ./lab { Lab }
import ./request
import ./scenario

// A byte takes a millisecond each way, and a dose takes 20.
const talking_pump = """
  liquid water
  vessel vat 1L holds 1L water
  tube ring from vat to vat
  protocol talk for pump
    replies end ";"
    stream "first" every 40ms
    on "R" do run
    on "X" do stop reply "x"
    on "D\{dose:uL}" do dispense await idle reply "done"
    on "W" await idle reply "w"
    on "T" await idle for 12ms else "late" reply "t" stream "slow\{running:1:0}" every 15ms
    on "F" stream "f\{running:1:0}" every 1ms
    on "C" do cancel
    on "A" do cancel await idle reply "a"
    refused "full"
  end
  pump p on ring max 6mL/min speaks talk baud 10000 latency 3ms
  """

data Waiter { command: Text, deadline: Int? }

data Model {
  now: Int = 0,
  // The pump runs until this time.
  idle_at: Int = 0,
  is_hung_up: Bool = false,
  will_drop: Bool = false,
  delay: Int = 0,
  input: List<u8> = [],
  heard: List<u8> = [],
  // Each byte has the time from which it can cross.
  output: List<(u8, Int)> = [],
  waiters: List<Waiter> = [],
  // The stream's name, start and period.
  stream: (Text, Int, Int)? = ("first", 0, 40),
  is_reading_due: Bool = true,
}

fn Model.is_idle(self) -> Bool { @now >= @idle_at }

fn Model.send(edit self, text: Str, latency: Int = 3) {
  if @is_hung_up or replace(edit @will_drop, false) { return }
  from = @now + 1 + latency + replace(edit @delay, 0)
  for byte in "{text};".bytes { @output.push((byte, from)) }
}

fn Model.start_stream(edit self, name: Str, period: Int) {
  @stream = (name, @now, period)
  @is_reading_due = true
}

fn Model.finish(edit self, command: Str) {
  @send(if command == "D2" { "done" } else { command.lower_ascii() })
  if command == "T" { @start_stream("slow", 15) }
}

fn Model.end_waits_if_idle(edit self) {
  if not @is_idle() { return }
  for waiter in replace(edit @waiters, []) { @finish(waiter.command) }
}

fn Model.obey(edit self, command: Str) {
  if command is "C" | "A" {
    @waiters = []
    @stream = none
  }

  match command {
    "R" => @idle_at = Int.max_value()
    "X" => {
      @idle_at = @now
      @send("x")
    }
    "F" => @start_stream("f", 1)
    "C" => {}
    else => if @waiters.size == 16 {
      @send("full")
    } else {
      if command == "D2" { @idle_at = @now + 20 }
      @waiters.push(Waiter { command, deadline: if command == "T" { @now + 12 } else { none } })
    }
  }

  @end_waits_if_idle()
}

// Returns the bytes that reach the client in the next millisecond.
fn Model.tick(edit self) -> List<u8> {
  @now += 1
  var arrived = List<u8>()
  if @output.first() is some((_, from)) and from <= @now { arrived.push(@output.remove(0).0) }
  if @stream is some((_, start, period)) and (@now - start) % period == 0 { @is_reading_due = true }

  @end_waits_if_idle()
  if not @input.is_empty() {
    byte = @input.remove(0)
    if byte == '\r' { @obey(replace(edit @heard, []).utf8_lossy()) } else { @heard.push(byte) }
  }

  now = @now
  for _ in 0..@waiters.count(waiter => waiter.deadline == now) { @send("late") }
  @waiters.retain(waiter => waiter.deadline != now)

  if @stream is some((name, _, _)) and @is_reading_due and not @is_hung_up and @output.is_empty() {
    @is_reading_due = false
    @send(if name == "first" { name } else { "{name}{if @is_idle() { 0 } else { 1 }}" }, latency: 0)
  }

  arrived
}

table Step  | commands: Str                 | fault: Str {
  run       | "R\r"                         | ""
  stop      | "X\r"                         | ""
  dose      | "D2\r"                        | ""
  wait      | "W\r"                         | ""
  crowd     | "R\rW\rW\rW\rW\rW\rW\rW\rW\r" | ""
  timed     | "T\r"                         | ""
  stream    | "F\r"                         | ""
  cancel    | "C\r"                         | ""
  alone     | "A\r"                         | ""
  hangup    | ""                            | "hangup p"
  reconnect | ""                            | "reconnect p"
  drop      | ""                            | "drop p"
  delay     | ""                            | "delay p 7ms"
}

fn Model.apply(edit self, step: Step) {
  if not @is_hung_up { @input.extend(step.commands) }
  match step {
    :hangup => self = Model { ..self, is_hung_up: true, input: [], heard: [], output: [] }
    :reconnect => @is_hung_up = false
    :drop => @will_drop = true
    :delay => @delay = 7
    else => {}
  }
}

type Pause = Int where 0 <= it <= 25
type Steps = List<(Step, Pause)> where it.size <= 40

fn compare(steps: [(Step, Pause)]) -> Text {
  loaded = scenario.parse(talking_pump)
  var lab = Lab(loaded), model = Model {}, said = List<u8>()
  for (step, pause) in steps + [(:reconnect, 25), (:stop, 25), (:cancel, 25)] {
    model.apply(step)
    write(edit lab, "p", step.commands)
    if not step.fault.is_empty() { expect request.answer(step.fault, loaded, edit lab) == "ok" }
    for _ in 0..pause {
      lab.tick()
      arrived = output(edit lab, "p")
      expect arrived == model.tick()
      said.extend(arrived)
    }
  }

  said.utf8_lossy()
}

test "a pump's waits and streams follow the model, through any faults" (steps: Steps) {
  _ = compare(steps)
}

test "so do any three steps, from a pump that's idle or has all the waits that it can" {
  start: List<(Step, Pause)> = each([], [(:crowd, 20), (:crowd, 20)])
  pause: Pause = each(0, 12)
  for first in Step.all {
    for second in Step.all {
      for third in Step.all {
        _ = compare(start + [(first, pause), (second, pause), (third, pause)])
      }
    }
  }
}

expect compare([(:crowd, 20), (:crowd, 20), (:dose, 20)]).contains("full;")
