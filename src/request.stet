// The requests that the control socket takes. Each is a line, and so is its answer.
import printf
import ./condition
import ./cue
import ./lab { Lab }
import ./scenario { Scenario }
import ./words { Mistake, Words }

// Carries out a request. The answer begins with `ok` or `error`.
pub fn answer(line: [u8], scenario: Scenario, edit lab: Lab) -> Text {
  carry_out(line, scenario, edit lab) catch Mistake(mistake) { "error {mistake.message}" }
}

fn carry_out(line: [u8], scenario: Scenario, edit lab: Lab) -> Text {
  text = line.utf8() else fail Mistake { message: "a request has to be UTF-8" }
  if text.strip_prefix("note ") is some(note) {
    lab.record("note", printf.replace_control_chars(note))
    return "ok"
  }

  var words = Words(text)
  if words.accept("read") {
    measure = condition.read_measure(edit words, scenario.layout)
    words.finish()
    return "ok {condition.show(measure, lab.bench)}"
  }

  live_cue = cue.read_cue(edit words, scenario)
  words.finish()
  lab.add_cue(live_cue)
  "ok"
}
