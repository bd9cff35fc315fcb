// Compares the cues that a lab fires with a plain model of README.md's rules, which remembers every
// value that each cue's measure has had.
import ./bench { Bench }
import ./cue { Cue }
import ./driving { come_to_rest, dense_dye, lab_of, lab_with, say, wait, write }
import ./lab { Lab }
import ./request
import ./samples { ml }
import ./scenario
import ./verdict
import ./words { Words }

// A command takes one millisecond, and so does a dose of 0.2 mL.
const small_bench = """
  liquid water
  liquid dye absorbs 1AU at 600nm
  vessel stock 1mL holds 0.8mL dye
  vessel beaker 0.8mL holds 0.4mL water
  tube feed from stock to beaker
  pump pump on feed max 200mL/s baud 4000000

  """

const feed = 3

// Each of these measures is between 0 and about 1 of its unit. For a share, that's 1e2%.
table Watched   | words: Str                      | unit: Str {
  beaker_volume | "volume of beaker"              | "mL"
  beaker_mass   | "mass of beaker"                | "g"
  stock_dye     | "dye in stock"                  | "mL"
  spilled       | "spilled"                       | "mL"
  beaker_color  | "absorbance of beaker at 600nm" | "AU"
  floor_color   | "absorbance of floor at 610nm"  | "AU"
  floor_share   | "share of dye in floor"         | "e2%"
}

type Comparison = exactly | about | at_least | below
type Tenths = Int where 0 <= it <= 10
type Vessel = stock | beaker
type Move = spill(Vessel) | pour(from: Vessel)
type Moves = List<Move> where it.size <= 3
type Trigger = at(Tenths) | when(Watched, Comparison, Tenths)
type Step = give(Trigger, Moves) | stroke(is_reversed: Bool)

fn action_for(move: Move) -> Text {
  match move {
    :spill(vessel) => "spill {vessel.name} 0.15mL"
    :pour(:stock) => "pour 0.45mL from stock into beaker"
    :pour(:beaker) => "pour all from beaker into stock"
  }
}

fn line_for(trigger: Trigger, moves: Moves) -> Text {
  start = match trigger {
    :at(ms) => "at {ms}ms"
    :when(watched, comparison, tenths) => {
      level = "{F64(tenths) / 10.0}{watched.unit}"
      "when {watched.words} " + match comparison {
        :exactly => "= {level} then"
        :about => "= {level} +- 0.02{watched.unit} then"
        :at_least => ">= {level} then"
        :below => "< {level} then"
      }
    }
  }

  "{start} {moves.map(move => "{action_for(move)} and ").join("")}unjam pump"
}

data Waiting { cue: Cue, values: List<Int> = [] }

data Model {
  bench: Bench,
  now: Int = 0,
  waiting: List<Waiting> = [],
  fired: List<(Int, Text)> = [],
}

fn Waiting.is_due(self, now: Int) -> Bool {
  match @cue.trigger {
    :at(ms) => now >= ms
    :when(condition) => {
      (low, high) = (condition.low, condition.high)
      if not @cue.text.contains(" = ") { return low <= @values[@values.size - 1] <= high }
      @values.any(value => low <= value <= high)
        or (@values.any(value => value < low) and @values.any(value => value > high))
    }
  }
}

fn Model.remember(edit self) {
  for edit each in @waiting {
    if each.cue.trigger is :when(condition) { each.values.push(@bench.measure(condition.measure)) }
  }
}

fn Model.fire(edit self) {
  @remember()
  while @waiting.find_where(each => each.is_due(@now)) is some(at) {
    due = @waiting.remove(at).cue
    @fired.push((@now, due.text))
    for action in due.actions {
      if action is :spill(vessel, volume) { @bench.spill(vessel, volume) }
      if action is :pour(from, into, volume) { _ = @bench.pour(from, into, volume) }
      @remember()
    }
  }
}

test "each cue fires just when it should, whatever moves its measure" (
  given: List<(Trigger, Moves)>,
  steps: List<Step>,
) {
  lines = given.map(((trigger, moves)) => line_for(trigger, moves))
  loaded = scenario.parse(small_bench + lines.join("\n"))
  var lab = Lab(loaded)
  var model = Model {
    bench: Bench(loaded.layout),
    waiting: loaded.cues.map(cue => Waiting { cue }),
  }

  model.fire()

  for step in steps {
    match step {
      :give(trigger, moves) => {
        line = line_for(trigger, moves)
        expect request.answer(line, loaded, edit lab) == "ok"
        var words = Words(line)
        model.waiting.push(Waiting { cue: cue.read_cue(edit words, loaded) })
        model.fire()
      }
      :stroke(is_reversed) => {
        write(edit lab, "pump", "DIR {if is_reversed { "REV" } else { "FWD" }}\rDOSE 0.2\r")
        for volume in [0, ml / 5] {
          lab.tick()
          model.now += 1
          _ = model.bench.drive(feed, volume, is_reversed)
          model.fire()
        }
      }
    }
  }

  expect lab.fired_cues == model.fired
  expect lab.waiting_cues.texts() == model.waiting.map(each => each.cue.text)
}

test "a range that's crossed and crossed back within a millisecond still fires its cue" {
  cues = each(
    "when volume of beaker > 0.5mL then spill beaker 1mL\nwhen volume of beaker = 0.5mL",
    "at 0s spill stock 0.1mL and spill beaker 0.4mL\nwhen share of dye in floor = 50%",
  )
  var lab = lab_of("{small_bench}{cues} then finish")
  write(edit lab, "pump", "DOSE 0.2\r")
  wait(edit lab, 2)
  expect lab.finished_at is not none
}

test "a `when` strikes though a stroke steps over its range" {
  lines = """
    when mass of beaker = {each("50.2g", "50.2g +- 0.1mg")} then jam pump
    goal dye in beaker = 0.191mL +- 0mL
    """
  var lab = lab_of(dense_dye + lines)
  say(edit lab, "pump", ["DOSE 1"])
  come_to_rest(edit lab)
  expect verdict.passes(lab, :exited(0))
}

test "a `when` strikes if a spill steps over its range, but not for starting beyond it" {
  lines = """
    at 100ms spill stock 10mL
    when volume of stock = 195mL +- 1mL then spill stock 1mL
    when volume of stock = 205mL then spill stock 20mL
    when volume of stock = 100mL then spill stock 40mL
    at 300ms finish
    goal volume of stock = 189mL +- 0mL
    """
  var lab = lab_of(dense_dye + lines)
  wait(edit lab, 300)
  expect verdict.passes(lab, :finished)
}

test "a spill can set off another cue, and break a goal" {
  var lab =
    lab_with("when spilled > 0mL then finish\nat 0s spill beaker 1mL\ngoal always spilled = 0mL")
  expect lab.finished_at == 0 and not lab.meets_goals()
}
