// The commands that are waiting for an instrument's state, in the order that they were given.

const max_waits = 16

// `rule` is a position in the command set. The wait's time is up at its deadline.
pub data Wait { command: List<u8>, rule: Int, deadline: Int? }

pub type Cause = state_holds | time_is_up | canceled
pub data EndedWait { wait: Wait, cause: Cause }

pub type Waits { pub readonly waiting: List<Wait> = [] }
  claim @waiting.size <= 16

pub fn Waits.new() -> Waits { Waits {} }

pub fn Waits.is_full(self) -> Bool { @waiting.size == max_waits }

pub fn Waits.add(edit self, take wait: Wait) {
  proved require not @is_full()

  @waiting.push(wait)
}

// Ends the first wait that's over, if any is. Deadlines after `now` haven't come yet.
pub fn Waits.end_next(edit self, state_holds: Bool, now: Int) -> EndedWait? {
  at = try @waiting.find_where(wait => state_holds or (wait.deadline is some(end) and end <= now))
  EndedWait {
    wait: @waiting.remove(at),
    cause: if state_holds { :state_holds } else { :time_is_up },
  }
}

pub fn Waits.cancel(edit self) -> List<EndedWait> {
  replace(edit @waiting, []).map(wait => EndedWait { wait, cause: :canceled })
}
