// Compares a whole lab, seen through its instruments, with a plain model of README.md's physics.
import ./driving { output, wait, write }
import ./lab { Lab }
import ./request
import ./scenario

// Three vessels in a ring. Every line is so fast that a command or a reply takes one millisecond.
fn ring_scenario() -> Text {
  var text = """
    liquid water
    liquid dye density 1.5g/mL absorbs 2AU at 600nm
    vessel v0 10mL tare 5g holds 8mL dye
    vessel v1 10mL tare 5g holds 9mL water
    vessel v2 10mL tare 5g holds 1mL water and 1mL dye

    """
  for n in 0..3 {
    text.add("""
      tube t{n} from v{n} to v{(n + 1) % 3}
      pump p{n} on t{n} max {80 * (n + 1)}mL/s baud 4000000
      balance b{n} under v{n} noise 0g settle 0s baud 4000000
      spectrometer s{n} in v{n} at 600nm noise 0AU settle 0s baud 4000000

      """)
  }

  text
}

// These are in milliliters.
data Vessel { water: F64, dye: F64 }

data Motor {
  is_running: Bool = false,
  is_reversed: Bool = false,
  is_jammed: Bool = false,
  is_hung_up: Bool = false,
}

data Model { vessels: List<Vessel>, motors: List<Motor> }

fn Vessel.volume(self) -> F64 { @water + @dye }

fn Vessel.draw(edit self, wanted: F64) -> Vessel {
  part = if wanted >= @volume() { 1.0 } else { wanted / @volume() }
  drawn = Vessel { water: @water * part, dye: @dye * part }
  self = Vessel { water: @water - drawn.water, dye: @dye - drawn.dye }
  drawn
}

fn Model.transfer(edit self, from: Int, to: Int, wanted: F64) {
  drawn = @vessels[from].draw(wanted)
  edit target = @vessels[to]
  target = Vessel { water: target.water + drawn.water, dye: target.dye + drawn.dye }
  if target.volume() > 10.0 { _ = target.draw(target.volume() - 10.0) }
}

fn Model.tick(edit self) {
  for n, motor in copy @motors {
    if not motor.is_running or motor.is_jammed { continue }
    (from, to) = if motor.is_reversed { ((n + 1) % 3, n) } else { (n, (n + 1) % 3) }
    @transfer(from, to, 0.08 * F64(n + 1))
  }
}

type Which = Int where 0 <= it <= 2

type Event =
  | run
  | stop
  | forward
  | reverse
  | jam
  | unjam
  | hangup
  | reconnect
  | spill
  | pour
  | empty

type Pause = Int where 0 <= it <= 40
type Steps = List<(Event, Which, Pause)> where it.size <= 20

fn Model.apply(edit self, event: Event, n: Which) {
  edit motor = @motors[n]
  if motor.is_hung_up and event is :run | :stop | :forward | :reverse { return }
  match event {
    :run | :stop => motor.is_running = event is :run
    :forward | :reverse => motor.is_reversed = event is :reverse
    :jam | :unjam => motor.is_jammed = event is :jam
    :hangup | :reconnect => motor.is_hung_up = event is :hangup
    :spill => _ = @vessels[n].draw(1.0)
    :pour => @transfer(n, (n + 2) % 3, 3.0)
    :empty => @transfer(n, (n + 1) % 3, @vessels[n].volume())
  }
}

// What's sent to the control socket, unless the event is a command for the pump.
fn request_for(event: Event, n: Which) -> Text? {
  match event {
    :run | :stop | :forward | :reverse => none
    :jam | :unjam | :hangup | :reconnect => "{event.name} p{n}"
    :spill => "spill v{n} 1mL"
    :pour => "pour 3mL from v{n} into v{(n + 2) % 3}"
    :empty => "pour all from v{n} into v{(n + 1) % 3}"
  }
}

fn pass_time(edit lab: Lab, edit model: Model, ms: Int) {
  wait(edit lab, ms)
  for _ in 0..ms { model.tick() }
}

// The number in a reply such as "ST 17.000 g".
fn reading(edit lab: Lab, name: Str) -> F64? {
  reply = output(edit lab, name)
  (try reply.split(' ').get(1)).to_float()
}

test "balances and spectrometers show what the pumps did, through any faults and pours" (
  steps: Steps,
) {
  loaded = scenario.parse(ring_scenario())
  var lab = Lab(loaded)
  var model = Model {
    vessels: [
      Vessel { water: 0.0, dye: 8.0 },
      Vessel { water: 9.0, dye: 0.0 },
      Vessel { water: 1.0, dye: 1.0 },
    ],
    motors: List.filled(3, Motor {}),
  }

  for (event, n, pause) in steps {
    match event {
      :run => write(edit lab, "p{n}", "RUN\r")
      :stop => write(edit lab, "p{n}", "STOP\r")
      :forward => write(edit lab, "p{n}", "DIR FWD\r")
      :reverse => write(edit lab, "p{n}", "DIR REV\r")
      else => {}
    }

    pass_time(edit lab, edit model, 1)
    if request_for(event, n) is some(line) { expect request.answer(line, loaded, edit lab) == "ok" }

    model.apply(event, n)
    pass_time(edit lab, edit model, pause)

    for at in 0..3 {
      for sensor in ["b{at}", "s{at}"] { write(edit lab, sensor, "READ?\r") }
    }

    pass_time(edit lab, edit model, 1)
    seen = copy model.vessels
    pass_time(edit lab, edit model, 1)

    // A reading is rounded to its last digit.
    for at, vessel in seen {
      grams = 5.0 + vessel.water + 1.5 * vessel.dye
      expect reading(edit lab, "b{at}") is some(shown) and (shown - grams).abs() < 0.000_501

      // The model's rounding may leave a trace in a vessel that's really empty.
      absorbance = if vessel.volume() < 1e-9 { 0.0 } else { 2.0 * vessel.dye / vessel.volume() }
      expect reading(edit lab, "s{at}") is some(shown) and (shown - absorbance).abs() < 0.000_051
    }
  }
}
