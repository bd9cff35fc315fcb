// The cues that are waiting to fire. One that waits for a time costs nothing until then, but each
// condition has to be looked at whenever the bench may have changed.
import ./bench { Bench }
import ./cue { Cue }
import ./lookout { Lookout }

// `order` says which was added first.
type Entry { cue: Cue, order: Int }

type Timer { due_at: Int, entry: Entry }

type Waiter { lookout: Lookout, entry: Entry }

fn is_sooner(a: Timer, b: Timer) -> Bool { (a.due_at, a.entry.order) < (b.due_at, b.entry.order) }

pub type Agenda {
  timers: Heap<Timer> = Heap(),
  conditions: List<Waiter> = [],
  added: Int = 0,
  // How many cues the scenario has. Those that are added after them are live.
  scripted: Int,
  // The weight of the live cues that are waiting, of each kind.
  pub readonly live_timers: Int = 0,
  pub readonly live_conditions: Int = 0,
}

pub fn Agenda.new(cues: [Cue], bench: Bench) -> Agenda {
  var agenda = Agenda { scripted: cues.size }
  for cue in cues { agenda.add(cue, bench) }
  agenda
}

pub fn Agenda.add(edit self, take cue: Cue, bench: Bench) {
  entry = Entry { cue, order: @added }
  @added += 1
  @tally(entry, 1)
  match entry.cue.trigger {
    :at(due_at) => @timers.push(Timer { due_at, entry }, is_sooner)
    :when(condition) => {
      lookout = Lookout(condition, bench.measure(condition.measure))
      @conditions.push(Waiter { lookout, entry })
    }
  }
}

// `sign` is 1 as a cue begins to wait, and -1 as it stops.
fn Agenda.tally(edit self, entry: Entry, sign: Int) {
  if entry.order < @scripted { return }
  match entry.cue.trigger {
    :at(_) => @live_timers += sign * entry.cue.weight()
    :when(_) => @live_conditions += sign * entry.cue.weight()
  }
}

// This has to follow each change to the bench, since the next change may undo it.
pub fn Agenda.look(edit self, bench: Bench) {
  for edit waiter in @conditions {
    waiter.lookout.see(bench.measure(waiter.lookout.condition.measure))
  }
}

// Removes a cue that's due. Those that fall due together come in the order that they were added.
pub fn Agenda.take_due(edit self, now: Int) -> Cue? {
  entry = try @remove_due(now)
  @tally(entry, -1)
  entry.cue
}

fn Agenda.remove_due(edit self, now: Int) -> Entry? {
  timer_order: Int? = if @timers.peek() is some(timer) and timer.due_at <= now {
    timer.entry.order
  } else {
    none
  }

  for at in 0..@conditions.size {
    if timer_order is some(order) and order < @conditions[at].entry.order { break }
    if @conditions[at].lookout.is_due() { return @conditions.remove(at).entry }
  }

  if timer_order is none { none } else { @timers.pop(is_sooner)?.entry }
}

// The waiting cues' texts, in the order that they were added.
pub fn Agenda.texts(self) -> List<Text> {
  var texts = @conditions.map(waiter => (waiter.entry.order, waiter.entry.cue.text))
  for timer in @timers.unordered() { texts.push((timer.entry.order, timer.entry.cue.text)) }
  texts.sort()
  texts.map(((_, text)) => text)
}
