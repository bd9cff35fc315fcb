// Decides whether a run passed, and writes its report.
import ./condition { Condition }
import ./ending { Ending }
import ./judge { Goal }
import ./lab { Lab }
import ./transcript { seconds }
import ./units

// Whether the vessels meet a goal now, and for an `always` goal, have in every millisecond.
pub spec fn has_met(lab: Lab, goal: Goal) -> Bool {
  Condition { measure, low, high } = goal.condition
  low <= lab.bench.measure(measure) <= high
    and if goal.is_always {
      every ms in 0..=lab.now { low <= lab.history[ms].measure(measure) <= high }
    }
}

pub fn passes(lab: Lab, ending: Ending) -> Bool {
  claim result
    == (ending is not :timed_out | :interrupted
      and lab.stations.all(station => not station.is_moving_liquid(lab.bench))
      and lab.stations.all(station => not station.is_pump_with_input())
      and lab.watches.all(watch => watch.is_met(lab.bench)))

  // Nothing that the instruments or the control software did can excuse a vessel that's wrong.
  claim if result {
    every goal in lab.goals() { has_met(lab, goal) }
  }

  // A run doesn't pass on vessels that are still filling or emptying.
  claim if result { lab.is_still() }

  // Nor does it pass while something that was written to a pump could still change them.
  claim if result {
    every station in lab.stations {
      station.device is not :pump(_) or not station.line.wire.has_input()
    }
  }

  ending is not :timed_out | :interrupted
    and not lab.is_moving_liquid()
    and not lab.has_pump_with_input()
    and lab.meets_goals()
}

pub fn report(lab: Lab, ending: Ending) -> Text {
  var lines: List<Text> = ["The bench at {seconds(lab.now)} s, after {ending.text()}:"]
  lines.append(inventory(lab))
  lines.push("")

  for (from, to) in lab.hold_ups {
    stretch = "from {seconds(from)} s to {seconds(to)} s"
    lines.push("late    the bench was held up {stretch}, so commands sent then may be dated late")
  }

  for (at, text) in lab.fired_cues { lines.push("fired   {text} (at {seconds(at)} s)") }
  for text in lab.waiting_cues.texts() { lines.push("unused  {text}") }

  last_lines = lab.transcript.excerpt()
  for watch in lab.watches { lines.append(watch.report(lab.bench, last_lines)) }
  for station in lab.stations {
    if station.is_moving_liquid(lab.bench) { lines.push("MISSED  {station.name} was left running") }
    if station.is_pump_with_input() {
      lines.push("MISSED  {station.name} never heard its last commands")
    }
  }

  if ending is :timed_out | :interrupted { lines.push("MISSED  {ending.text()}") }
  lines.push(if passes(lab, ending) { "PASS" } else { "FAIL" })
  lines.join("\n") + "\n"
}

// What's in each vessel, and in the tubes and on the floor unless they're dry.
fn inventory(lab: Lab) -> List<Text> {
  by_liquid = List.filled_by(lab.bench.layout.liquids.size, at => lab.bench.listed_volumes(at))
  var lines = List<Text>()
  for at, place in lab.bench.layout.places {
    var parts = List<Text>()
    for index, liquid in lab.bench.layout.liquids {
      volume = by_liquid[index][at]
      if volume > 0 {
        parts.push("{units.Dimension.volume.show(volume)} of {liquid.name}")
      }
    }

    if parts.is_empty() and place.kind is not :vessel { continue }
    lines.push(
      "  {place.name.pad_end(10)} {if parts.is_empty() { "empty" } else { parts.join(", ") }}"
    )
  }

  lines
}
