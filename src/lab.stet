// The whole simulation, as one value that advances a millisecond at a time. It uses no ports, so
// the same input at the same times always gives the same run.
import random
import ./agenda { Agenda }
import ./bench { Bench }
import ./contents { grains_per_picoliter }
import ./cue { Action, Cue }
import ./judge { Goal, Watch }
import ./scenario { Scenario }
import ./station { Station, pumped }
import ./transcript { Transcript, seconds }

// The lab has been held up if it's further behind real time than this.
const max_usual_lag_ms = 250

pub type Lab {
  pub readonly bench: Bench,
  // These are in the order of the scenario's instruments.
  pub readonly stations: List<Station>,
  pub readonly watches: List<Watch>,
  pub readonly waiting_cues: Agenda,
  // The time and the text of each cue that has fired.
  pub readonly fired_cues: List<(Int, Text)> = [],
  // When each stretch began and ended in which the lab was well behind real time.
  pub readonly hold_ups: List<(Int, Int)> = [],
  // When a cue first asked for the run to end.
  pub readonly finished_at: Int? = none,
  // When the latest bytes for an instrument were read. After a hold-up, that's ahead of `now`.
  pub readonly last_read_at: Int = 0,
  pub readonly now: Int = 0,
  pub readonly transcript: Transcript,
  // For proofs: the bench in each millisecond so far, once its pumps had moved.
  pub readonly history: ProofOnly<List<Bench>>,
}
  claim @history.size == @now + 1
  // No moment has escaped an `always` goal.
  claim every watch in @watches {
    watch.has_seen(@bench) and every past in @history { watch.has_seen(past) }
  }
  claim every method {
    @goals() == (old self).goals() and @bench.layout == (old @bench).layout
  }

pub spec fn Lab.goals(self) -> [Goal] { @watches.map(watch => watch.goal) }

// Whether this lab has the scenario's vessels and liquids, and is judged by just its goals.
pub spec fn Lab.is_of(self, scenario: Scenario) -> Bool {
  @bench.layout == scenario.layout and @goals() == scenario.goals
}

pub fn Lab.new(scenario: Scenario) -> Lab {
  claim result.is_of(scenario) and result.history == [Bench(scenario.layout)]
  claim result.stations.size == scenario.instruments.size
  claim every at, instrument in scenario.instruments {
    result.stations[at].line.wire.baud == instrument.baud
  }

  bench = Bench(scenario.layout)
  var seeds = random.new(scenario.seed)
  stations = scenario.instruments.map(instrument => Station(instrument, bench, seeds.next()))

  var watches = scenario.goals.map(goal => Watch(goal, bench)), transcript = Transcript()
  watch_goals(edit watches, bench, 0, edit transcript)

  waiting_cues = Agenda(scenario.cues, bench)
  var lab = Lab { bench, stations, watches, waiting_cues, transcript, history: proof_only([bench]) }
  lab.fire_cues()
  lab
}

// Whether each pump has kept going, in the `ms` milliseconds since the stations were `were`.
pub spec fn have_carried_on(stations: [Station], were: [Station], ms: Int) -> Bool {
  stations.size == were.size
    and every at, station in stations { station.has_carried_on(were[at], ms) }
}

// Whether no line has delivered more than it could in that time.
pub spec fn have_kept_to_baud(stations: [Station], were: [Station], ms: Int) -> Bool {
  stations.size == were.size
    and every at, station in stations { station.line.has_kept_to_baud(were[at].line, ms) }
}

pub fn Lab.tick(edit self) {
  claim @now == old @now + 1 and have_carried_on(@stations, old @stations, 1)
  claim have_kept_to_baud(@stations, old @stations, 1)
  claim @finished_at == old @finished_at or @finished_at == @now

  // Every pump makes its stroke, connected or not, and only a cue can move any other liquid.
  claim @history[..@now] == old @history
  claim @history[@now].levels() == pumped(old @stations, @bench.layout, (old @bench).levels(), @now)
  claim @fired_cues.size > old @fired_cues.size or @bench == @history[@now]

  @now += 1

  // All the pumps move before any instrument looks, so that they all see the same bench.
  run_pumps(edit @stations, edit @bench, @now, edit @transcript)
  @history = proof_only(@history + [@bench])
  watch_goals(edit @watches, @bench, @now, edit @transcript)
  @waiting_cues.look(@bench)
  @fire_cues()
  serve_lines(edit @stations, @bench, @now, edit @transcript)
}

// Like `tick`, but first leaves the cues that are due by then unused for good.
pub fn Lab.tick_without_cues(edit self) {
  @waiting_cues.pass_over(@now + 1)
  @tick()
}

fn run_pumps(
  edit stations: List<Station>,
  edit bench: Bench,
  now: Int,
  edit transcript: Transcript,
) {
  claim bench.layout == (old bench).layout
  claim bench.levels() == pumped(old stations, bench.layout, (old bench).levels(), now)
  claim have_carried_on(stations, old stations, 1)
  claim have_kept_to_baud(stations, old stations, 0)

  for at, edit station in stations {
    invariant bench.levels()
      == pumped((old stations)[..at], bench.layout, (old bench).levels(), now)

    station.work(edit bench, now, edit transcript)
  }
}

fn serve_lines(edit stations: List<Station>, bench: Bench, now: Int, edit transcript: Transcript) {
  claim have_carried_on(stations, old stations, 0)
  claim have_kept_to_baud(stations, old stations, 1)

  for edit station in stations { station.serve(bench, now, edit transcript) }
}

// Adds a cue to a run that's under way, and fires it at once if it's due.
pub fn Lab.add_cue(edit self, take cue: Cue) {
  claim have_carried_on(@stations, old @stations, 0)
  claim have_kept_to_baud(@stations, old @stations, 0)

  @waiting_cues.add(cue, @bench)
  @fire_cues()
}

fn Lab.fire_cues(edit self) {
  claim have_carried_on(@stations, old @stations, 0)
  claim have_kept_to_baud(@stations, old @stations, 0)
  claim @fired_cues.size > old @fired_cues.size or identical(@bench, old @bench)
  claim @finished_at == old @finished_at or @finished_at == @now

  while @waiting_cues.take_due(@now) is some(cue) {
    invariant @finished_at == old @finished_at or @finished_at == @now

    @record("cue", cue.text)
    @fired_cues.push((@now, cue.text))
    for action in cue.actions {
      invariant @finished_at == old @finished_at or @finished_at == @now

      @apply(action)
    }
  }
}

fn Lab.apply(edit self, action: Action) {
  claim have_carried_on(@stations, old @stations, 0)
  claim have_kept_to_baud(@stations, old @stations, 0)
  claim action is :spill(_, _) | :pour(_, _, _) or identical(@bench, old @bench)

  // A fault on a line leaves the liquid and every device as they were.
  claim if action is :line(_, _) {
    identical(@bench, old @bench)
      and @stations.size == (old @stations).size
      and every at in 0..@stations.size {
        identical(@stations[at].device, (old @stations)[at].device)
      }
  }

  // A pour moves its volume between the vessels that it names, and does nothing to any instrument.
  claim if action is :pour(from, into, volume) {
    was = old @bench.contents
    identical(@stations, old @stations)
      and @bench.contents.is_drawn_evenly(was, from, grains_per_picoliter)
      and @bench.contents.volume_at(from) == max(was.volume_at(from) - volume, 0)
      and @bench.contents.volume_at(into) == min(
        was.volume_at(into) + min(volume, was.volume_at(from)),
        @bench.layout.places[into].capacity,
      )
  }

  match action {
    :line(station, fault) => @stations[station].line.disturb(fault, @now)
    :device(station, fault) => @stations[station].disturb_device(fault, @now)
    :spill(vessel, volume) => {
      @bench.spill(vessel, volume)
      watch_goals(edit @watches, @bench, @now, edit @transcript)
      for place in [vessel, bench.floor] { @waiting_cues.look_at(@bench, place) }
    }
    :pour(from, into, volume) => {
      if @bench.pour(from, into, volume) {
        @transcript.add(@now, "pour", "makes {@bench.layout.places[into].name} overflow")
      }

      watch_goals(edit @watches, @bench, @now, edit @transcript)
      for place in [from, into, bench.floor] { @waiting_cues.look_at(@bench, place) }
    }
    :finish => @finished_at = @finished_at else @now
  }
}

fn watch_goals(edit watches: List<Watch>, bench: Bench, now: Int, edit transcript: Transcript) {
  claim watches.size == old watches.size
  claim every at, was in old watches {
    watches[at].goal == was.goal
      and watches[at].is_broken() == (was.is_broken() or not was.has_seen(bench))
  }

  for edit watch in watches { watch.look(bench, now, edit transcript) }
}

pub fn Lab.meets_goals(self) -> Bool { @watches.all(watch => watch.is_met(@bench)) }

// Whether the pumps' next strokes would leave every volume and every slug as it is.
pub spec fn Lab.is_still(self) -> Bool {
  pumped(@stations, @bench.layout, @bench.levels(), @now + 1) == @bench.levels()
}

pub fn Lab.is_moving_liquid(self) -> Bool {
  claim result or @is_still()

  @stations.any(station => station.is_moving_liquid(@bench))
}

pub fn Lab.has_pump_with_input(self) -> Bool {
  @stations.any(station => station.is_pump_with_input())
}

// Records a hold-up. Nothing says when a command was written during one, so it may be dated late.
pub fn Lab.note_lag(edit self, real_time: Int) {
  if real_time - @now <= max_usual_lag_ms { return }
  if edit @hold_ups.last() is some(latest) and latest.1 >= @now {
    latest.1 = real_time
  } else {
    @hold_ups.push((@now, real_time))
    @record("run", "was held up, and is {seconds(real_time - @now)} s behind")
  }
}

// Records the waits that the end of the run has cut short.
pub fn Lab.note_unfinished_waits(edit self) {
  for station in @stations {
    commands = station.waiting_commands()
    if commands.is_empty() { continue }
    @transcript.add(@now, station.name, "never ends the wait for {commands.join(", ")}")
  }
}

pub fn Lab.run_until(edit self, until: Int) {
  claim @now == max(old @now, until)
  claim have_carried_on(@stations, old @stations, @now - old @now)
  claim have_kept_to_baud(@stations, old @stations, @now - old @now)

  // A disconnected pump keeps pumping, for however long, and whatever cues fire meanwhile.
  claim every at, was in old @stations {
    if was.line.connection() is none and was.device is :pump(before) {
      @stations[at].device is :pump(pump) and pump.has_run(before, @now - old @now)
    }
  }

  // A line delivers a byte for every ten bits that its baud rate allows in that time, at most. The
  // first of them may have been under way already.
  claim every at, was in old @stations {
    (@stations[at].line.arrived.size - was.line.arrived.size - 1) * 10_000
      < was.line.wire.baud * (@now - old @now)
  }

  while @now < until { @tick() }
}

// Takes bytes that a client has written to an instrument. If the lab is behind the time at which
// they were read, they wait on the line until it has caught up.
pub fn Lab.receive(edit self, station: Int, bytes: [u8], read_at: Int) {
  @stations[station].line.receive(bytes, read_at)
  @last_read_at = read_at
}

// The bytes that have reached the client's end of an instrument's line since the last call.
pub fn Lab.take_output(edit self, station: Int) -> List<u8> {
  claim result == (old @stations)[station].line.arrived
    and @stations[station].line.arrived.is_empty()
  claim have_carried_on(@stations, old @stations, 0)
  claim have_kept_to_baud(@stations, old @stations, 0)

  @stations[station].line.take_output()
}

pub fn Lab.discard_output(edit self) {
  for edit station in @stations { _ = station.line.take_output() }
}

pub fn Lab.record(edit self, source: Str, event: Str) { @transcript.add(@now, source, event) }

// The transcript's lines since the last call.
pub fn Lab.take_transcript(edit self) -> Text { @transcript.take_unsaved() }
