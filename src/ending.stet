// How a run ends. It's live until `EndRules.check` gives an Ending. Then its ports close, and
// `EndRules.wind_down` takes the lab through the aftermath, to the moment at which it's judged.
import ./controller { Controller }
import ./lab { Lab, have_carried_on, have_kept_to_baud }
import ./scenario { Scenario }

// How long after the aftermath a pump may take to hear its last commands. One whose replies are
// held back might never hear them.
const max_overtime_ms = 600_000

// The aftermath is worked out, and its transcript saved, in pieces of this length.
const aftermath_piece_ms = 10_000

// Why the live part of a run ended.
pub type Ending =
  // A `finish` came, and stopped any control software. With none, it may be the limit or a signal.
  | finished
  // The control software ended without being asked to.
  | exited(code: Int)
  | killed(signal: Int)
  // The control software had to be stopped, for the limit or for a signal.
  | timed_out
  | interrupted

pub fn Ending.text(self) -> Text {
  match self {
    :finished => "the run was finished"
    :exited(code) => "the control software exited with {code}"
    :killed(signal) => "the control software died of signal {signal}"
    :timed_out => "the control software ran past the time limit"
    :interrupted => "the control software was interrupted"
  }
}

pub type EndRules { limit_ms: Int?, aftermath_ms: Int, has_controller: Bool }

pub fn EndRules.new(scenario: Scenario, has_controller: Bool) -> EndRules {
  EndRules { limit_ms: scenario.limit_ms, aftermath_ms: scenario.aftermath_ms, has_controller }
}

// Control software is served past a `finish` or the limit, until it has exited. With none, the run
// ends there, however late that's noticed.
pub fn EndRules.catch_up(self, edit lab: Lab, until: Int) {
  if @has_controller { lab.run_until(until) } else { run_until_end(edit lab, until, @limit_ms) }
}

// Goes no further than the millisecond of a `finish` or of the limit.
fn run_until_end(edit lab: Lab, until: Int, limit_ms: Int?) {
  claim if limit_ms is some(limit) { lab.now <= max(old lab.now, limit) }
  claim if old lab.finished_at is not none { identical(lab, old lab) }
  claim if old lab.finished_at is none and lab.finished_at is some(at) { lab.now == at }

  while lab.finished_at is none and lab.now < min(until, limit_ms else until) { lab.tick() }
}

// Returns none while the run should go on. If there's a reason to stop, this asks the control
// software to exit, and the run goes on until it has.
pub fn EndRules.check(
  self,
  edit lab: Lab,
  edit controller: Controller?,
  is_signaled: Bool,
) -> Ending? {
  reason: Ending? = if is_signaled { :interrupted } else { reason_to_stop(lab, @limit_ms) }
  if edit controller is not some(software) {
    return if reason is none { none } else { :finished }
  }

  if software.ending() is some(ending) { return ending }
  if reason is some(why) and software.stop(why) {
    lab.record("run", "sent SIGTERM, since {why.text()}")
  }

  none
}

// Why the scenario ends the run, or none while it doesn't. The lab may have run past both reasons.
fn reason_to_stop(lab: Lab, limit_ms: Int?) -> Ending? {
  limit = limit_ms else Int.max_value()
  if lab.finished_at is some(at) and at <= limit { return :finished }
  if lab.now >= limit { :timed_out } else { none }
}

// Does all that's left once the ports have closed, without waiting for the clock. `save` gets the
// transcript a piece at a time.
pub fn EndRules.wind_down<E>(
  self,
  edit lab: Lab,
  ending: Ending,
  closed_at: Int,
  save: fn(Text) fails E,
) {
  lab.note_lag(closed_at)
  @catch_up(edit lab, closed_at)
  lab.record("run", ending.text())

  aftermath = Aftermath(lab, @aftermath_ms)
  while not aftermath.is_over(lab) {
    aftermath.run(edit lab, pause_at: lab.now + aftermath_piece_ms)
    save(lab.take_transcript())
  }

  lab.note_unfinished_waits()
  save(lab.take_transcript())
}

// The pumps don't know that the run has ended, so the bench gets until `deadline` to come to rest.
// A pump that has yet to hear its last commands then gets until `overtime_deadline`.
pub type Aftermath { deadline: Int, overtime_deadline: Int }

// A hold-up can date a command after the end, and that mustn't use up its time to take effect.
pub fn Aftermath.new(lab: Lab, length_ms: Int) -> Aftermath {
  deadline = max(lab.now, lab.last_read_at) + length_ms
  Aftermath { deadline, overtime_deadline: deadline + max_overtime_ms }
}

// Whether it's time to judge the run.
fn Aftermath.is_over(self, lab: Lab) -> Bool {
  if lab.now < @deadline { return is_at_rest(lab) }
  not lab.has_pump_with_input() or lab.now >= @overtime_deadline
}

// Runs the lab with nobody listening, until the aftermath is over or it's time to pause.
pub fn Aftermath.run(self, edit lab: Lab, pause_at: Int = Int.max_value()) {
  claim have_carried_on(lab.stations, old lab.stations, lab.now - old lab.now)
  claim have_kept_to_baud(lab.stations, old lab.stations, lab.now - old lab.now)

  while lab.now < pause_at and not @is_over(lab) {
    if is_only_waiting_for_late_command(lab) { lab.tick_without_cues() } else { lab.tick() }
  }

  lab.discard_output()
}

// Whether no pump is moving liquid, and no command is on its way.
fn is_at_rest(lab: Lab) -> Bool {
  not lab.is_moving_liquid() and not lab.stations.any(station => station.line.wire.has_input())
}

// Whether the bench would be at rest, but for a command that a hold-up has dated later than the
// next millisecond. With no hold-up the run would be over, so this time gives no cue its chance.
fn is_only_waiting_for_late_command(lab: Lab) -> Bool {
  lab.now < lab.last_read_at
    and not lab.is_moving_liquid()
    and not lab.stations.any(station => station.line.wire.has_input_by(lab.now + 1))
}
