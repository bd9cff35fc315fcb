// The commands that are waiting for an instrument's state, in the order that they were given.

const max_waits = 16

// `rule` is a position in the command set. The wait's time is up at its deadline.
pub data Wait { command: List<u8>, rule: Int, deadline: Int? }

pub type Cause = state_holds | time_is_up | canceled
pub data EndedWait { wait: Wait, cause: Cause }

pub type Waits { pub readonly waiting: List<Wait> = [] }
  claim @waiting.size <= 16

pub fn Waits.new() -> Waits { Waits {} }

pub fn Waits.is_full(self) -> Bool { @waiting.size == max_waits }

pub fn Waits.add(edit self, take wait: Wait) {
  proved require not @is_full()
  claim @waiting == old @waiting + [wait]

  @waiting.push(wait)
}

// Ends the wait that was given first, since the state holds.
pub fn Waits.release_first(edit self) -> EndedWait {
  proved require not @waiting.is_empty()
  claim result == EndedWait { wait: (old @waiting)[0], cause: :state_holds }
  claim @waiting == (old @waiting)[1..]

  EndedWait { wait: @waiting.remove(0), cause: :state_holds }
}

// Ends the first wait whose time is up, if any is.
pub fn Waits.time_out_first(edit self, now: Int) -> EndedWait? {
  claim if result is some(ended) {
    ended.cause is :time_is_up and ended.wait.deadline is some(end) and end <= now
  }

  // No wait is left once its time is up, and the one that's returned is gone.
  claim if result is none {
    @waiting == old @waiting and every wait in @waiting {
      if wait.deadline is some(end) { now < end }
    }
  }

  claim if result is some(ended) {
    any at, wait in old @waiting {
      wait == ended.wait and @waiting == (old @waiting)[..at] + (old @waiting)[at + 1..]
    }
  }

  at = try @waiting.find_where(wait => wait.deadline is some(end) and end <= now)
  EndedWait { wait: @waiting.remove(at), cause: :time_is_up }
}

pub fn Waits.cancel(edit self) -> List<EndedWait> {
  claim @waiting.is_empty() and result.map(ended => ended.wait) == old @waiting

  replace(edit @waiting, []).map(wait => EndedWait { wait, cause: :canceled })
}
