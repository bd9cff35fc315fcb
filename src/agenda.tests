import ./condition { Condition }
import ./samples { beaker, dye_bench, ml }

type Few = Int where 0 <= it <= 4
type Step = add_at(Few) | add_when(Few) | pass_time | spill

// Some cues spill a milliliter as they fire, which may set off others.
test "cues fire as they would from a plain list" (steps: List<(Step, Bool)>) {
  var bench = dye_bench(), agenda = Agenda([], bench), plain = List<Cue>(), now = 0
  for number, (step, spills) in steps {
    var cue = Cue { text: "{number}", trigger: :at(0), actions: [:finish] }
    if spills { cue.actions.push(:spill(beaker, ml)) }
    match step {
      :add_at(ms) => cue.trigger = :at(ms)
      :add_when(level) => cue.trigger = :when(Condition { measure: :volume(0), low: level * ml })
      :pass_time => now += 1
      :spill => bench.spill(beaker, ml)
    }

    if step is :add_at(_) | :add_when(_) {
      agenda.add(cue, bench)
      plain.push(cue)
    }

    agenda.look(bench)
    while plain.find_where(each => each.is_due(bench, now)) is some(at) {
      due = plain.remove(at)
      expect agenda.take_due(now) == due
      if due.actions.size > 1 { bench.spill(beaker, ml) }
      agenda.look(bench)
    }

    expect agenda.take_due(now) is none
    expect agenda.texts() == plain.map(each => each.text)
    expect agenda.live_timers == plain.count(each => each.trigger is :at(_))
    expect agenda.live_conditions == plain.count(each => each.trigger is :when(_))
  }
}
