// The commands that are waiting for an instrument's state, in the order that they were given.

const max_waits = 16

// `rule` is a position in the command set. The wait's time is up at its deadline.
pub data Wait { command: List<u8>, rule: Int, deadline: Int? }

pub type Cause = state_holds | time_is_up | canceled
pub data EndedWait { wait: Wait, cause: Cause }

pub type Waits { pub readonly waiting: List<Wait> = [] }
  claim @waiting.size <= 16

pub fn Waits.new() -> Waits { Waits {} }

pub fn Waits.is_full(self) -> Bool { @waiting.size == max_waits }

pub fn Waits.add(edit self, take wait: Wait) {
  proved require not @is_full()
  claim @waiting == old @waiting + [wait]

  @waiting.push(wait)
}

// Ends the first wait that's over, if any is. Deadlines after `now` haven't come yet.
pub fn Waits.end_next(edit self, state_holds: Bool, now: Int) -> EndedWait? {
  // The state wins a tie, and ends the waits in the order that they were given.
  claim if state_holds and (old @waiting).first() is some(first) {
    result == EndedWait { wait: first, cause: :state_holds }
  }

  claim if not state_holds and result is some(ended) {
    ended.cause is :time_is_up and ended.wait.deadline is some(end) and end <= now
  }

  // No wait is left once it's over, and the one that's returned is gone.
  claim if result is none {
    @waiting == old @waiting and every wait in @waiting {
      not state_holds and if wait.deadline is some(end) { now < end }
    }
  }

  claim if result is some(ended) {
    any at, wait in old @waiting {
      wait == ended.wait and @waiting == (old @waiting)[..at] + (old @waiting)[at + 1..]
    }
  }

  at = try @waiting.find_where(wait => state_holds or (wait.deadline is some(end) and end <= now))
  EndedWait {
    wait: @waiting.remove(at),
    cause: if state_holds { :state_holds } else { :time_is_up },
  }
}

pub fn Waits.cancel(edit self) -> List<EndedWait> {
  claim @waiting.is_empty() and result.map(ended => ended.wait) == old @waiting

  replace(edit @waiting, []).map(wait => EndedWait { wait, cause: :canceled })
}
