// Compares the bench with the scenario's goals. It never looks at an instrument, so a wrong reading
// can't change a verdict.
import ./bench { Bench }
import ./condition { Condition }
import ./transcript { Transcript, seconds }

// A goal has to hold at the end of the run, or with `always`, at every millisecond of it.
pub data Goal { text: Text, condition: Condition, is_always: Bool }

// When a goal stopped holding, and what led up to that.
data Loss { at: Int, excerpt: List<Text> }

pub type Watch {
  pub readonly goal: Goal,
  // Whether it held when it was last looked at.
  held: Bool,
  // For an `always` goal this is the first loss, and for any other it's the latest.
  loss: Loss? = none,
}
  claim if @goal.is_always { @held or @loss is not none }

// An `always` goal that's false from the start is lost at the first look.
pub fn Watch.new(goal: Goal, bench: Bench) -> Watch {
  claim result.goal == goal and not result.is_broken()

  Watch { goal, held: goal.is_always or goal.condition.holds(bench) }
}

pub fn Watch.is_broken(self) -> Bool { @goal.is_always and @loss is not none }

// An `always` goal that isn't broken has to hold of this bench.
pub spec fn Watch.has_seen(self, bench: Bench) -> Bool {
  not @goal.is_always or @is_broken() or @goal.condition.holds(bench)
}

pub fn Watch.look(edit self, bench: Bench, now: Int, edit transcript: Transcript) {
  // An `always` goal is broken by any look that finds it false, and then stays broken.
  claim @is_broken()
    == ((old self).is_broken() or (@goal.is_always and not @goal.condition.holds(bench)))
  claim identical(@goal, old @goal)

  if @is_broken() { return }
  holds = @goal.condition.holds(bench)
  if holds == @held { return }
  @held = holds
  value = condition.show(@goal.condition.measure, bench)
  transcript.add(now, "goal", "{if holds { "met" } else { "lost" }} at {value}: {@goal.text}")
  if not holds { @loss = Loss { at: now, excerpt: transcript.excerpt() } }
}

pub fn Watch.is_met(self, bench: Bench) -> Bool {
  @goal.condition.holds(bench) and not @is_broken()
}

// This goal's part of the report. `last_lines` are from the end of the transcript.
pub fn Watch.report(self, bench: Bench, last_lines: [Text]) -> List<Text> {
  outcome = "{@goal.text} (ended at {condition.show(@goal.condition.measure, bench)})"
  if @is_met(bench) { return ["met     {outcome}"] }

  var lines: List<Text> = ["MISSED  {outcome}"]
  if @loss is some(loss) {
    lines.push("        It was lost at {seconds(loss.at)} s:")
    lines.extend(loss.excerpt)
  } else {
    lines.push("        It never held. The transcript ends:")
    lines.extend(last_lines)
  }

  lines
}
