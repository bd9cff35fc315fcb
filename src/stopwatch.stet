// Real time, in milliseconds since the run began. The lab follows it, and is never ahead of it.
pub type Stopwatch { start: MonotonicTime }

pub fn Stopwatch.new() -> Stopwatch { Stopwatch { start: Clock.monotonic() } }

pub fn Stopwatch.now(self) -> Int { (Clock.monotonic() - @start).ms() }

pub fn Stopwatch.time_until(self, ms: Int) -> Duration {
  max(@start + Duration.from_ms(ms) - Clock.monotonic(), 0s)
}
