import ./samples { gram, ml }
import ./words { Mistake }

// The positions that `cue` gives its instruments and its vessel.
const pump = 0
const scale = 1
const beaker = 1

fn cue(line: Str) -> Cue {
  loaded = scenario.parse("""
    vessel beaker 50mL
    tube loop from beaker to beaker
    pump pump on loop
    balance scale under beaker
    """)
  var words = Words(line)
  found = read_cue(edit words, loaded)
  words.finish()
  found
}

expect cue("when mass of beaker >= 5g then hangup pump for 2s and garble scale and drop scale 3")
  == Cue {
    text: "when mass of beaker >= 5g then hangup pump for 2s and garble scale and drop scale 3",
    trigger: :when(Condition { measure: :mass(beaker), low: 5 * gram }),
    actions: [:line(pump, :hangup(2000)), :line(scale, :garble(1)), :line(scale, :drop(3))],
  }

expect cue("at 1.5 s jam pump").trigger == :at(1500)

expect cue("offset scale -2g and spill beaker 1mL and finish").actions
  == [:device(scale, :offset(-2 * gram)), :spill(beaker, ml), :finish]

expect cue("jam scale") fails Mistake { message: "expected a pump's name, but found scale" }

expect cue(
  each(
    "offset pump 1g",
    "offset scale 1AU",
    "at 1s",
    "when spilled > 0mL finish",
    "garble scale -1",
    "delay pump",
  )
) fails Mistake { .. }
