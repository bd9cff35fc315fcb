// The requests that the control socket takes. Each is a line, and so is its answer.
import printf
import ./condition
import ./cue { Cue }
import ./lab { Lab }
import ./scenario { Scenario }
import ./words { Mistake, Words }

// All the cues that are waiting may fall due in one millisecond, and the ports wait while they
// fire. These limits are on the sum of their weights.
const max_live_timers = 1000
const max_live_conditions = 256

// Only a number can be longer than this. Whole, those of a burst of cues could come to 80 MB of
// transcript in one millisecond.
const max_shown_word_bytes = 100

// Carries out a request. The answer begins with `ok` or `error`.
pub fn answer(line: [u8], scenario: Scenario, edit lab: Lab) -> Text {
  carry_out(line, scenario, edit lab) catch Mistake(mistake) { "error {mistake.message}" }
}

fn carry_out(line: [u8], scenario: Scenario, edit lab: Lab) -> Text {
  text = line.utf8() else fail Mistake { message: "a request has to be UTF-8" }
  if text.strip_prefix("note ") is some(note) {
    lab.record("note", printf.replace_control_chars(note))
    return "ok"
  }

  var words = Words(text)
  if words.accept("read") {
    measure = condition.read_measure(edit words, scenario.layout)
    words.finish()
    return "ok {measure.dimension().show(lab.bench.listed_measure(measure))}"
  }

  var live_cue = cue.read_cue(edit words, scenario)
  words.finish()
  check_room(live_cue, lab)
  live_cue.text = live_cue.text.split(' ').map(word => abridge(word)).join(" ")
  lab.add_cue(live_cue)
  "ok"
}

fn abridge(word: Str) -> Text {
  if word.size <= max_shown_word_bytes { return word }
  "{word.first_bytes(max_shown_word_bytes / 2)}...{word.last_bytes(max_shown_word_bytes / 2)}"
}

// A cue that's due at once needs no room.
fn check_room(live_cue: Cue, lab: Lab) {
  if live_cue.is_due(lab.bench, lab.now) { return }
  (kind, limit, waiting) = match live_cue.trigger {
    :at(_) => ("`at`", max_live_timers, lab.waiting_cues.live_timers)
    :when(_) => ("live `when`", max_live_conditions, lab.waiting_cues.live_conditions)
  }

  weight = live_cue.weight()
  if waiting + weight <= limit { return }

  // Answers that are much longer than their requests pile up, and get a fast client cut off.
  detail = if weight > 1 { ", and this one has the actions of {weight}" } else { "" }
  fail Mistake { message: "at most {limit} {kind} cues can wait at once{detail}" }
}
