import io

// A link or a socket that's removed when this is dropped, however the run ends.
pub unique type Leftover { pub readonly path: Path } cleanup remove(path)

pub fn Leftover.new(path: Path) -> Leftover { Leftover { path } }

fn remove(path: Path) {
  io.remove(path, durable: false) catch e { Log.line("labbench: couldn't clean up: {e}") }
}
