// The instrument's end of a serial line. Bytes cross it at the baud rate in both directions.
import ./protocol { max_command_bytes }

pub const min_baud = 50
pub const max_baud = 4_000_000

pub type Baud = Int where min_baud <= it <= max_baud

// A byte takes ten bits, with its start and stop bits, and credit is in thousandths of a bit.
const byte_cost = 10_000

// The size of the instrument's buffer for replies.
pub const buffer_bytes = 4096

// This is enough to keep the fastest line busy between rounds of the loop. Any more would only add
// to the work that flooded ports can put ahead of another port's reply.
const read_ahead_bytes = 1024

// The progress of the byte that's crossing the line in one direction.
type Pace { credit: Size = 0 } where credit < byte_cost

// Returns how many of the waiting bytes arrive in this millisecond.
fn Pace.tick(edit self, baud: Baud, waiting: Size) -> Size {
  // No byte arrives before its time on the line is paid for, and an idle line saves nothing up.
  claim result * byte_cost + @credit <= old @credit + baud
  claim result <= waiting
  claim if result == waiting {
    @credit == 0
  } else {
    result * byte_cost + @credit == old @credit + baud
  }

  credit = @credit + baud
  count = min(credit / byte_cost, waiting)
  @credit = if count == waiting { 0 } else { credit % byte_cost }
  count
}

// One direction of the line. Each byte has the time before which it can't cross.
type Lane { waiting: Deque<(u8, Int)> = Deque(), pace: Pace = Pace {} }

fn Lane.add(edit self, bytes: [u8], not_before: Int) {
  claim @waiting.items() == (old @waiting).items() + bytes.map(byte => (byte, not_before))
  claim @pace == old @pace

  for byte in bytes { @waiting.push_back((byte, not_before)) }
}

// Lets a millisecond's worth of bytes cross.
fn Lane.tick(edit self, baud: Baud, now: Int, edit arrived: List<u8>) {
  spec queue = (old @waiting).items()

  // The bytes that arrive are the first that were waiting, in order, and none is lost.
  claim (old arrived).size <= arrived.size <= (old arrived).size + queue.size
  claim arrived == old arrived + queue[..arrived.size - (old arrived).size].map(entry => entry.0)
  claim @waiting.items() == queue[arrived.size - (old arrived).size..]

  // None arrives before its time, or before its ten bits are paid for.
  claim every entry in queue[..arrived.size - (old arrived).size] { entry.1 <= now }
  claim arrived.size * 10_000 + @pace.credit
    <= (old arrived).size * 10_000 + old @pace.credit + baud

  // A byte whose time has come only waits if the line is going at its full speed.
  claim if @waiting.items().first() is some(next) and next.1 <= now {
    arrived.size * 10_000 + @pace.credit == (old arrived).size * 10_000 + old @pace.credit + baud
  }

  // One more than a millisecond's worth is all that the pace needs to know about.
  enough = min(baud / byte_cost + 2, @waiting.size)
  var ready = 0
  while ready < enough and @waiting[ready].1 <= now { ready += 1 }
  for _ in 0..@pace.tick(baud, ready) {
    (byte, _) = @waiting.pop_front() else panic("no more arrive than were waiting")
    arrived.push(byte)
  }
}

// What an instrument heard. A command doesn't include its ending.
pub type Heard = command(List<u8>) | too_long

pub type Wire {
  pub readonly baud: Baud,
  inbound: Lane = Lane {},
  partial: List<u8> = [],
  is_too_long: Bool = false,
  // The ending that came before `partial`. It may yet turn out to be the start of a longer one.
  last_end: List<u8> = [],
  outbound: Lane = Lane {},
}

pub fn Wire.new(baud: Baud) -> Wire { Wire { baud } }

// How much of the next byte of output has crossed, in thousandths of a bit.
pub spec fn Wire.progress(self) -> Int {
  claim 0 <= result < 10_000

  @outbound.pace.credit
}

// Loses everything that was on its way, as pulling the cable does.
pub fn Wire.clear(edit self) { self = Wire(@baud) }

// How many more bytes should be taken from the client. The rest can wait in the terminal.
pub fn Wire.room(self) -> Int { max(read_ahead_bytes - @inbound.waiting.size, 0) }

pub fn Wire.has_input(self) -> Bool { not @inbound.waiting.is_empty() }

// Whether any of that input is dated early enough to be crossing the line at this time.
pub fn Wire.has_input_by(self, time: Int) -> Bool {
  @inbound.waiting.first() is some((_, not_before)) and not_before <= time
}

pub fn Wire.has_output(self) -> Bool { not @outbound.waiting.is_empty() }

pub fn Wire.receive(edit self, bytes: [u8], not_before: Int) { @inbound.add(bytes, not_before) }

pub fn Wire.send(edit self, bytes: [u8], not_before: Int) { @outbound.add(bytes, not_before) }

// Lets a millisecond of input arrive, and returns the commands that it completes. An instrument
// that's a whole buffer behind with its replies stops listening until it catches up.
pub fn Wire.listen(edit self, now: Int, command_ends: [List<u8>]) -> List<Heard> {
  claim if not (old self).has_input() { result.is_empty() and not @has_input() }

  var heard = List<Heard>()
  if @outbound.waiting.size >= buffer_bytes { return heard }
  var arrived = List<u8>()
  @inbound.tick(@baud, now, edit arrived)
  for byte in arrived {
    @partial.push(byte)
    if command_ends.first_where(end => @is_rest_of(end)) is some(longer) {
      @last_end = longer
      @partial.clear()
    } else if command_ends.filter(end => @partial.ends_with(end)).max_by(end => end.size)
        is some(end) {
      size = @partial.size - end.size
      if @is_too_long or size > max_command_bytes {
        heard.push(:too_long)
      } else if size > 0 {
        heard.push(:command(@partial[..size]))
      }

      @last_end = end
      @partial.clear()
      @is_too_long = false
    } else if @partial.size > 2 * max_command_bytes {
      // What's kept is enough to recognize any ending.
      @partial.remove_range(0, max_command_bytes)
      @is_too_long = true
    }
  }

  heard
}

// Whether what has come since the last ending makes it into this one, as an LF does after a CR.
fn Wire.is_rest_of(self, end: [u8]) -> Bool {
  not @last_end.is_empty() and end.strip_prefix(@last_end) == @partial[..]
}

// Lets a millisecond of output arrive at the client's end.
pub fn Wire.speak(edit self, now: Int, edit arrived: List<u8>) {
  claim arrived.size * 10_000 + @progress()
    <= (old arrived).size * 10_000 + (old self).progress() + @baud

  @outbound.tick(@baud, now, edit arrived)
}
