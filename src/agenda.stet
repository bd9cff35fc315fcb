// The cues that are waiting to fire. One that waits for a time costs nothing until then, but each
// condition has to be looked at whenever its place may have changed.
import ./bench { Bench }
import ./cue { Cue }
import ./gauge { Gauge, Sample }
import ./lookout { Lookout }

// `order` says which was added first.
type Entry { cue: Cue, order: Int }

type Timer { due_at: Int, entry: Entry }

type Waiter { gauge: Gauge, lookout: Lookout, entry: Entry }

fn is_sooner(a: Timer, b: Timer) -> Bool { (a.due_at, a.entry.order) < (b.due_at, b.entry.order) }

pub type Agenda {
  timers: Heap<Timer> = Heap(),
  // By the place that they measure. Each list is in the order that they were added, and not empty.
  conditions: Map<Int, List<Waiter>> = Map(),
  // These will never fire.
  passed_over: List<Entry> = [],
  added: Int = 0,
  // How many cues the scenario has. Those that are added after them are live.
  scripted: Int,
  // The weight of the live cues that are waiting, of each kind.
  pub readonly live_timers: Int = 0,
  pub readonly live_conditions: Int = 0,
}

pub fn Agenda.new(cues: [Cue], bench: Bench) -> Agenda {
  var agenda = Agenda { scripted: cues.size }
  for cue in cues { agenda.add(cue, bench) }
  agenda
}

pub fn Agenda.add(edit self, take cue: Cue, bench: Bench) {
  entry = Entry { cue, order: @added }
  @added += 1
  @tally(entry, 1)
  match entry.cue.trigger {
    :at(due_at) => @timers.push(Timer { due_at, entry }, is_sooner)
    :when(condition) => {
      lookout = Lookout(condition, bench.measure(condition.measure))
      gauge = Gauge(condition.measure, bench.layout)
      place = condition.measure.place()
      @conditions.get_or_insert(place, []).push(Waiter { gauge, lookout, entry })
    }
  }
}

// `sign` is 1 as a cue begins to wait, and -1 as it stops.
fn Agenda.tally(edit self, entry: Entry, sign: Int) {
  if entry.order < @scripted { return }
  match entry.cue.trigger {
    :at(_) => @live_timers += sign * entry.cue.weight()
    :when(_) => @live_conditions += sign * entry.cue.weight()
  }
}

// This or `look_at` has to follow each change to the bench, since the next change may undo it.
pub fn Agenda.look(edit self, bench: Bench) {
  for place, edit waiters in @conditions { show_place(edit waiters, bench, place) }
}

pub fn Agenda.look_at(edit self, bench: Bench, place: Int) {
  if edit @conditions.get(place) is some(waiters) { show_place(edit waiters, bench, place) }
}

fn show_place(edit waiters: List<Waiter>, bench: Bench, place: Int) {
  sample = Sample(bench, place)
  for edit waiter in waiters { waiter.lookout.see(waiter.gauge.read(bench, sample)) }
}

// Removes a cue that's due. Those that fall due together come in the order that they were added.
pub fn Agenda.take_due(edit self, now: Int) -> Cue? {
  entry = try @remove_due(now)
  @tally(entry, -1)
  entry.cue
}

fn Agenda.remove_due(edit self, now: Int) -> Entry? {
  var first_order: Int? = none, first_waiter: (Int, Int)? = none
  if @timers.peek() is some(timer) and timer.due_at <= now { first_order = timer.entry.order }
  for place, waiters in @conditions {
    at = waiters.find_where(waiter => waiter.lookout.is_due()) else continue
    if first_order is some(order) and order < waiters[at].entry.order { continue }
    first_order = waiters[at].entry.order
    first_waiter = (place, at)
  }

  if first_order is none { return none }
  (place, at) = first_waiter else return @timers.pop(is_sooner)?.entry
  edit waiters = @conditions.get(place) else panic("it was just seen")
  waiter = waiters.remove(at)
  if waiters.is_empty() { _ = @conditions.swap_remove(place) }
  waiter.entry
}

// Leaves the cues that are due by this time unused.
pub fn Agenda.pass_over(edit self, time: Int) {
  while @remove_due(time) is some(entry) {
    @tally(entry, -1)
    @passed_over.push(entry)
  }
}

// The texts of the cues that haven't fired, in the order that they were added.
pub fn Agenda.texts(self) -> List<Text> {
  var texts = @timers.unordered().map(timer => (timer.entry.order, timer.entry.cue.text))
  for entry in @passed_over { texts.push((entry.order, entry.cue.text)) }
  for _, waiters in @conditions {
    for waiter in waiters { texts.push((waiter.entry.order, waiter.entry.cue.text)) }
  }

  texts.sort()
  texts.map(((_, text)) => text)
}
