// The Unix socket that takes live faults, and the client for it.
import conns { Conns }
import error
import net
import streams { LineReader }
import tasks
import ./lab { Lab }
import ./leftover { Leftover }
import ./request
import ./scenario { Scenario }
import ./words { Mistake }

const max_line_bytes = 1 << 16

// A client that leaves this much of its answers unread is cut off.
const max_unread_bytes = 1 << 20

const limits = conns.Limits {
  max_unsent_bytes: max_unread_bytes,
  max_connections: 256,
  idle_timeout: forever,
  write_timeout: forever,
}

fn socket_in(folder: Path) -> Path { "{folder}/control.sock" }

pub type Control {
  file: Leftover,
  listener: net.Conn,
  clients: Conns<Int>,
  readers: Map<Int, LineReader> = Map(),
  next_client: Int = 0,
}

pub fn Control.open(folder: Path) -> Control {
  listener = net.listen_at(socket_in(folder)) catch e { fail Mistake { message: "{e}" } }
  Control { file: Leftover(socket_in(folder)), listener, clients: Conns<Int>.new(limits) }
}

// Sends answers, until a client has something to say or the wait is canceled.
pub fn Control.wait(edit self) { @clients.wait_and_accept([@listener.id()]) }

// Handles whatever `wait` found.
pub fn Control.serve(edit self, scenario: Scenario, edit lab: Lab) {
  while @clients.next() is some(event) {
    match take event {
      :accepted(connection, _) => {
        @next_client += 1
        if @clients.add(@next_client, connection) {
          @readers[@next_client] = LineReader.new(max_line_bytes)
        }
      }
      :data(client, bytes) => @answer_lines(client, bytes, false, scenario, edit lab)
      :read_closed(client) => {
        @answer_lines(client, [], true, scenario, edit lab)
        @clients.close(client)
      }
      :writable(_) => {}
      :closed(client, _) => _ = @readers.swap_remove(client)
    }
  }
}

fn Control.answer_lines(
  edit self,
  client: Int,
  take bytes: List<u8>,
  is_last: Bool,
  scenario: Scenario,
  edit lab: Lab,
) {
  edit reader = @readers.get(client) else panic("a client has a reader until it's closed")
  var unread = bytes, answers = ""
  loop {
    has_line = reader.next_from_buffer(edit unread, is_last) catch _ {
      answers.add("error a request can be at most {max_line_bytes} bytes long\n")
      continue
    }

    if not has_line { break }
    answers.add("{request.answer(reader.line(), scenario, edit lab)}\n")
  }

  if @clients.send(client, answers) is :full { @clients.abort(client) }
}

// Sends the last answers, to those clients that can take them at once.
pub fn Control.close(take self) {
  while @clients.next() is not none {}
  tasks.limit_waits(0s, () => @clients.wait())
}

// Sends one request to the run in this folder, and returns what follows the `ok` in its answer.
pub fn send(folder: Path, line: Str) -> Text {
  if line.has('\n') { fail Mistake { message: "a request has to be one line" } }
  answer = tasks.limit_waits(10s, () => exchange(folder, line)) catch e {
    fail Mistake { message: "no answer from a run in {folder}: {e}" }
  }

  match answer.cut(' ') {
    ("ok", value) => value else ""
    (_, reason) => fail Mistake { message: reason else answer }
  }
}

fn exchange(folder: Path, line: Str) -> Text {
  connection = net.connect_at(socket_in(folder))
  connection.add("{line}\n")
  var reader = LineReader.new(max_unread_bytes)
  if not connection.next_line(edit reader) { fail error.other("it closed the connection") }
  reader.line().utf8_lossy()
}
