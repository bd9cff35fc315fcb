// Readings that an instrument sends unasked, and when they fall due.
import ./template { Template }
import ./units { Amount }

pub type Period = Amount where it >= 1

pub data Stream { reading: Template, period_ms: Period }

// A stream that has been started. It keeps no count of the readings that it has missed.
pub type Streaming { pub readonly stream: Stream, pub readonly due_at: Int }

pub fn Streaming.new(stream: Stream, now: Int) -> Streaming { Streaming { stream, due_at: now } }

// Returns whether a reading is due, and if so counts it as taken.
pub fn Streaming.take_due(edit self, now: Int) -> Bool {
  claim result == (now >= old @due_at) and (result or @due_at == old @due_at)

  // All the readings that were due have become this one, and the next keeps to the stream's times.
  claim if result {
    now < @due_at <= now + @stream.period_ms and (@due_at - old @due_at) % @stream.period_ms == 0
  }

  if now < @due_at { return false }
  @due_at = now + @stream.period_ms - (now - @due_at) % @stream.period_ms
  true
}
