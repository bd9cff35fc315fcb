// Faults, and the moments at which they strike.
import ./bench { Bench }
import ./condition { Condition }
import ./layout
import ./scenario { Scenario }
import ./units { Amount }
import ./words { Mistake, Words }

// A fault with no duration lasts until it's undone.
pub type LineFault =
  | garble(replies: Size)
  | drop(replies: Size)
  | delay(ms: Amount)
  | hangup(ms: Amount?)
  | reconnect

pub type DeviceFault = jam(ms: Amount?) | unjam | offset(amount: Int)

// When a fault that begins now will end by itself, which is never if it has no duration.
pub fn end_of(ms: Int?, now: Int) -> Int {
  if ms is some(duration) { now + duration } else { Int.max_value() }
}

pub type Action =
  | line(station: Int, fault: LineFault)
  | device(station: Int, fault: DeviceFault)
  | spill(vessel: Int, volume: Amount)
  | pour(from: Int, into: Int, volume: Amount)
  | finish

pub type Trigger = at(ms: Amount) | when(Condition)

// A cue fires once, as soon as it's due.
pub data Cue { text: Text, trigger: Trigger, actions: List<Action> }

pub const actions_per_weight = 3

// How many cues it counts as, against the limits on those that are waiting.
pub fn Cue.weight(self) -> Int { @actions.size.ceil_div(actions_per_weight) }

// Whether it would fire at once, if it were given now.
pub fn Cue.is_due(self, bench: Bench, now: Int) -> Bool {
  match @trigger {
    :at(ms) => now >= ms
    :when(condition) => condition.holds(bench)
  }
}

// Reads `at TIME ACTIONS` or `when CONDITION then ACTIONS`. Actions by themselves are due at once.
pub fn read_cue(edit words: Words, scenario: Scenario) -> Cue {
  text = words.rest()
  var trigger = Trigger.at(0)
  if words.accept("at") {
    trigger = :at(words.amount(:time))
  } else if words.accept("when") {
    trigger = :when(condition.read_condition(edit words, scenario.layout))
    words.need("then")
  }

  var actions = List<Action>()
  while actions.is_empty() or words.accept("and") {
    actions.push(read_action(edit words, scenario))
  }

  Cue { text, trigger, actions }
}

type Verb =
  | garble
  | drop
  | delay
  | hangup
  | reconnect
  | jam
  | unjam
  | offset
  | spill
  | pour
  | finish

fn read_action(edit words: Words, scenario: Scenario) -> Action {
  wanted = "one of {Verb.all.map(verb => verb.name).join(", ")}"
  match words.choose(wanted, word => Verb.from_name(word)) {
    :garble => :line(read_instrument(edit words, scenario), :garble(read_count(edit words)))
    :drop => :line(read_instrument(edit words, scenario), :drop(read_count(edit words)))
    :delay => :line(read_instrument(edit words, scenario), :delay(words.amount(:time)))
    :hangup => :line(read_instrument(edit words, scenario), :hangup(read_duration(edit words)))
    :reconnect => :line(read_instrument(edit words, scenario), :reconnect)
    :jam => :device(read_pump(edit words, scenario), :jam(read_duration(edit words)))
    :unjam => :device(read_pump(edit words, scenario), :unjam)
    :offset => read_offset(edit words, scenario)
    :spill => :spill(layout.read_vessel(edit words, scenario.layout), words.amount(:volume))
    :pour => read_pour(edit words, scenario)
    :finish => :finish
  }
}

fn find_instrument(scenario: Scenario, name: Str) -> Int? {
  scenario.instruments.find_where(instrument => instrument.name == name)
}

fn read_instrument(edit words: Words, scenario: Scenario) -> Int {
  words.choose("an instrument's name", word => find_instrument(scenario, word))
}

fn read_pump(edit words: Words, scenario: Scenario) -> Int {
  words.choose("a pump's name", word => {
    at = try find_instrument(scenario, word)
    if scenario.instruments[at].hardware is :pump(_, _, _) { at } else { none }
  })
}

fn read_offset(edit words: Words, scenario: Scenario) -> Action {
  (station, dimension) = words.choose("a balance's or a spectrometer's name", word => {
    at = try find_instrument(scenario, word)
    :sensor(measure, _, _) = scenario.instruments[at].hardware else return none
    (at, measure.dimension())
  })

  :device(station, :offset(words.between(dimension, -units.max_amount, units.max_amount)))
}

// pour VOLUME from VESSEL into VESSEL
fn read_pour(edit words: Words, scenario: Scenario) -> Action {
  // No bench holds more than the largest amount, so that empties any vessel.
  volume = if words.accept("all") { units.max_amount } else { words.amount(:volume) }
  words.need("from")
  from = layout.read_vessel(edit words, scenario.layout)
  words.need("into")
  into = layout.read_vessel(edit words, scenario.layout)
  if from == into {
    fail Mistake { message: "{scenario.layout.places[from].name} can't be poured into itself" }
  }

  :pour(from, into, volume)
}

fn read_count(edit words: Words) -> Size {
  if words.peek() is none or words.peek() == "and" { 1 } else { words.whole(0, units.max_amount) }
}

fn read_duration(edit words: Words) -> Amount? {
  if words.accept("for") { words.amount(:time) } else { none }
}
