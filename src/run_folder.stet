// The folder with a run's links and socket. Its path may come to name another run's folder, so
// links are made and names are removed through the folder that was opened, and never by the path.
import file_details
import io
import net
import system
import unix { FileControl }
import ./words { Mistake }

pub type RunFolder {
  pub readonly path: Path,
  opened: io.Folder,
  _lock: io.Lock,
  // The names of the links and the socket that this run has made.
  made: List<Text> = [],
}

// Makes the folder if it's missing, and keeps other runs out of it.
pub fn RunFolder.open(path: Path) -> RunFolder {
  io.make_private_folders(path, durable: false)
  opened = io.Folder.open_to_edit(path)
  lock = opened.lock(0s) catch io.Error { reason: :busy, .. } {
    fail Mistake { message: "another run is using {path}" }
  }

  RunFolder { path, opened, _lock: lock }
}

// Fails if the path no longer leads to this folder.
fn RunFolder.check_in_place(self) {
  own = file_details.metadata_of(@opened)
  found = file_details.metadata(@path, true)
  if found?.device != own.device or found?.inode != own.inode { fail io.error(@path, :missing) }
}

pub fn transcript_in(folder: Path) -> Path { "{folder}/transcript.txt" }

pub fn socket_in(folder: Path) -> Path { "{folder}/control.sock" }

// It starts out empty. It's opened by its path, since it may be the user's link.
pub fn RunFolder.open_transcript(self) -> io.File {
  transcript = io.open_to_write(transcript_in(@path), durable: false)
  @check_in_place()
  transcript.resize(0)
  transcript
}

// A socket can only be made by its path. That never replaces one that's in use.
pub fn RunFolder.listen(edit self) -> net.Conn {
  @check_in_place()
  listener = net.listen_at(socket_in(@path)) catch e { fail Mistake { message: "{e}" } }
  @made.push("control.sock")
  listener
}

fn spare_for(link: Str) -> Text { ".{link}.link" }

pub fn RunFolder.add_link(edit self, name: Str, device: Str) {
  @remove_stale_link(name)
  @remove_stale_link(spare_for(name))
  @make_link(name, device)
  @made.push(name)
}

// A run that was killed leaves its links behind. Anything else with the name isn't ours.
fn RunFolder.remove_stale_link(self, name: Str) {
  if file_details.metadata_in(@opened, name)?.kind != :link { return }
  if file_details.link_target_in(@opened, name).starts_with("/dev/pts/") {
    @opened.remove(name, durable: false)
  }
}

// A rename leaves no moment at which the name is free.
pub fn RunFolder.point_link(self, name: Str, device: Str) {
  @check_in_place()
  @make_link(spare_for(name), device)
  @opened.rename(spare_for(name), name, durable: false)
}

fn RunFolder.make_link(self, name: Str, device: Str) {
  if FileControl.symlink_in(system.any_path(device), @opened.handle, name) is :failed(reason) {
    fail @opened.error(name, reason)
  }
}

// Removes the links and the socket.
pub fn RunFolder.clear(edit self) {
  while @made.pop() is some(name) {
    @opened.remove(name, durable: false) catch e { Log.line("labbench: couldn't clean up: {e}") }
  }
}
