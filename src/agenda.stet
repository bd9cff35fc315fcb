// The cues that are waiting to fire. One that waits for a time costs nothing until then, but each
// condition has to be looked at whenever the bench may have changed.
import ./bench { Bench }
import ./cue { Cue }
import ./lookout { Lookout }

// `order` says which was added first.
type Entry { cue: Cue, order: Int }

type Timer { due_at: Int, entry: Entry }

type Waiter { lookout: Lookout, entry: Entry }

fn is_sooner(a: Timer, b: Timer) -> Bool { (a.due_at, a.entry.order) < (b.due_at, b.entry.order) }

pub type Agenda { timers: Heap<Timer> = Heap(), conditions: List<Waiter> = [], added: Int = 0 }

pub fn Agenda.new(cues: [Cue], bench: Bench) -> Agenda {
  var agenda = Agenda {}
  for cue in cues { agenda.add(cue, bench) }
  agenda
}

pub fn Agenda.add(edit self, take cue: Cue, bench: Bench) {
  entry = Entry { cue, order: @added }
  @added += 1
  match entry.cue.trigger {
    :at(due_at) => @timers.push(Timer { due_at, entry }, is_sooner)
    :when(condition) => {
      lookout = Lookout(condition, bench.measure(condition.measure))
      @conditions.push(Waiter { lookout, entry })
    }
  }
}

// This has to follow each change to the bench, since the next change may undo it.
pub fn Agenda.look(edit self, bench: Bench) {
  for edit waiter in @conditions {
    waiter.lookout.see(bench.measure(waiter.lookout.condition.measure))
  }
}

// Removes a cue that's due. Those that fall due together come in the order that they were added.
pub fn Agenda.take_due(edit self, now: Int) -> Cue? {
  timer_order: Int? = if @timers.peek() is some(timer) and timer.due_at <= now {
    timer.entry.order
  } else {
    none
  }

  for at in 0..@conditions.size {
    if timer_order is some(order) and order < @conditions[at].entry.order { break }
    if @conditions[at].lookout.is_due() { return @conditions.remove(at).entry.cue }
  }

  if timer_order is none { none } else { @timers.pop(is_sooner)?.entry.cue }
}

// How many conditions are waiting, apart from those among the first `skipped` cues to be added.
pub fn Agenda.condition_count(self, skipped: Int) -> Int {
  @conditions.size - @conditions.partition_point(waiter => waiter.entry.order < skipped)
}

pub fn Agenda.timer_count(self) -> Int { @timers.size }

// The waiting cues' texts, in the order that they were added.
pub fn Agenda.texts(self) -> List<Text> {
  var texts = @conditions.map(waiter => (waiter.entry.order, waiter.entry.cue.text))
  for timer in @timers.unordered() { texts.push((timer.entry.order, timer.entry.cue.text)) }
  texts.sort()
  texts.map(((_, text)) => text)
}
