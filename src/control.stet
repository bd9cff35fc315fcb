// The Unix socket that takes live faults, and the client for it.
import conns { Conns }
import error
import net
import streams { LineReader }
import tasks
import ./lab { Lab }
import ./request
import ./run_folder { socket_in }
import ./scenario { Scenario }
import ./words { Mistake }

const max_line_bytes = 1 << 16

// A client that leaves this much of its answers unread is cut off.
const max_unread_bytes = 1 << 20

// How long requests may keep the loop from the instruments.
const turn = 1ms

const limits = conns.Limits {
  max_unsent_bytes: max_unread_bytes,
  max_connections: 256,
  idle_timeout: forever,
  write_timeout: forever,
}

// What one read from a client brought, and the answers to it so far.
type Batch { client: Int, unread: List<u8>, is_last: Bool, answers: Text = "" }

pub type Control {
  listener: net.Conn,
  clients: Conns<Int>,
  readers: Map<Int, LineReader> = Map(),
  next_client: Int = 0,
  batch: Batch? = none,
  // When the requests that are waiting were read. None is carried out at an earlier time.
  read_at: Int? = none,
  // A request can't be cut short, so a turn that runs over is followed by as long a rest.
  rests_until: MonotonicTime,
}

pub fn Control.new(take listener: net.Conn) -> Control {
  Control { listener, clients: Conns<Int>.new(limits), rests_until: Clock.monotonic() }
}

// Whether requests that have been read may still be waiting for their turn.
pub fn Control.is_busy(self) -> Bool { @read_at is not none }

// Sends answers, until a client has something to say or the wait is canceled. No more is read while
// requests are waiting, so a client that floods the socket has to wait.
pub fn Control.wait(edit self) {
  if not @is_busy() {
    @clients.wait_and_accept([@listener.id()])
  } else if Clock.monotonic() < @rests_until {
    _ = tasks.sleep(@rests_until - Clock.monotonic())
  }
}

// Handles whatever `wait` found, for one turn, once the lab has caught up with when it was read.
pub fn Control.serve(edit self, scenario: Scenario, edit lab: Lab, read_by: Int) {
  read_at = @read_at else read_by
  @read_at = read_at
  if lab.now < read_at or Clock.monotonic() < @rests_until { return }

  turn_ends = Clock.monotonic() + turn
  while Clock.monotonic() < turn_ends {
    if not @take_step(scenario, edit lab) {
      @read_at = none
      return
    }
  }

  ended_at = Clock.monotonic()
  @rests_until = ended_at + (ended_at - turn_ends)
}

// Answers one request, or handles one event. Returns false if there were none left.
fn Control.take_step(edit self, scenario: Scenario, edit lab: Lab) -> Bool {
  if edit @batch is some(batch) {
    edit reader = @readers.get(batch.client) else panic("a client has a reader until it's closed")
    if batch.answer_next(edit reader, scenario, edit lab) { return true }
    if @clients.send(batch.client, batch.answers) is :full { @clients.abort(batch.client) }
    if batch.is_last { @clients.close(batch.client) }
    @batch = none
    return true
  }

  event = @clients.next() else return false
  match take event {
    :accepted(connection, _) => {
      @next_client += 1
      if @clients.add(@next_client, connection) {
        @readers[@next_client] = LineReader.new(max_line_bytes)
      }
    }
    :data(client, bytes) => @batch = Batch { client, unread: bytes, is_last: false }
    :read_closed(client) => @batch = Batch { client, unread: [], is_last: true }
    :writable(_) => {}
    :closed(client, _) => _ = @readers.swap_remove(client)
  }

  true
}

// Returns false if the batch has no more whole lines.
fn Batch.answer_next(
  edit self,
  edit reader: LineReader,
  scenario: Scenario,
  edit lab: Lab,
) -> Bool {
  has_line = reader.next_from_buffer(edit @unread, @is_last) catch _ {
    @answers.add("error a request can be at most {max_line_bytes} bytes long\n")
    return true
  }

  if has_line {
    @answers.add("{request.answer(reader.line(), scenario, edit lab)}\n")
  }

  has_line
}

// Finishes the batch that it's on, and sends the last answers to those clients that can take them
// at once.
pub fn Control.close(take self, scenario: Scenario, edit lab: Lab) {
  while @batch is not none { _ = @take_step(scenario, edit lab) }
  while @clients.next() is not none {}
  tasks.limit_waits(0s, () => @clients.wait())
}

// Sends one request to the run in this folder, and returns what follows the `ok` in its answer.
pub fn send(folder: Path, line: Str) -> Text {
  if line.has('\n') { fail Mistake { message: "a request has to be one line" } }
  answer = tasks.limit_waits(10s, () => exchange(folder, line)) catch e {
    fail Mistake { message: "no answer from a run in {folder}: {e}" }
  }

  match answer.cut(' ') {
    ("ok", value) => value else ""
    (_, reason) => fail Mistake { message: reason else answer }
  }
}

fn exchange(folder: Path, line: Str) -> Text {
  connection = net.connect_at(socket_in(folder))
  connection.add("{line}\n")
  var reader = LineReader.new(max_unread_bytes)
  if not connection.next_line(edit reader) { fail error.other("it closed the connection") }
  reader.line().utf8_lossy()
}
