// The requests that the control socket takes. Each is a line, and so is its answer.
import printf
import ./condition
import ./cue { Cue }
import ./lab { Lab }
import ./scenario { Scenario }
import ./words { Mistake, Words }

// A client could otherwise fill the memory with cues, or each millisecond with conditions to test.
const max_waiting_timers = 100_000
const max_live_conditions = 256

// Carries out a request. The answer begins with `ok` or `error`.
pub fn answer(line: [u8], scenario: Scenario, edit lab: Lab) -> Text {
  carry_out(line, scenario, edit lab) catch Mistake(mistake) { "error {mistake.message}" }
}

fn carry_out(line: [u8], scenario: Scenario, edit lab: Lab) -> Text {
  text = line.utf8() else fail Mistake { message: "a request has to be UTF-8" }
  if text.strip_prefix("note ") is some(note) {
    lab.record("note", printf.replace_control_chars(note))
    return "ok"
  }

  var words = Words(text)
  if words.accept("read") {
    measure = condition.read_measure(edit words, scenario.layout)
    words.finish()
    return "ok {condition.show(measure, lab.bench)}"
  }

  live_cue = cue.read_cue(edit words, scenario)
  words.finish()
  check_room(live_cue, scenario, lab)
  lab.add_cue(live_cue)
  "ok"
}

// A cue that's due at once needs no room.
fn check_room(live_cue: Cue, scenario: Scenario, lab: Lab) {
  if live_cue.is_due(lab.bench, lab.now) { return }
  match live_cue.trigger {
    :at(_) => if lab.waiting_cues.timer_count() >= max_waiting_timers {
      fail Mistake { message: "at most {max_waiting_timers} `at` cues can wait at once" }
    }
    :when(_) => if lab.waiting_cues.condition_count(scenario.cues.size) >= max_live_conditions {
      fail Mistake { message: "at most {max_live_conditions} live `when` cues can wait at once" }
    }
  }
}
