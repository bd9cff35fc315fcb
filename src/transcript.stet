// The record of a run: a line for each thing that happens, stamped with the bench's time.

// How many lines an excerpt shows.
const excerpt_lines = 8

pub type Transcript { unsaved: Text = "", recent: Deque<Text> = Deque(), line_count: Int = 0 }

pub fn Transcript.new() -> Transcript { Transcript {} }

pub fn seconds(ms: Int) -> Text { "{ms / 1000}.{(ms % 1000).zero_pad(3)}" }

// A routine line is left out of excerpts, where many of them would crowd out all the rest.
pub fn Transcript.add(edit self, now: Int, source: Str, event: Str, is_routine: Bool = false) {
  line = "{seconds(now).pad_start(9)}  {source.pad_end(10)} {event}"
  @unsaved.add("{line}\n")
  @line_count += 1
  if is_routine { return }
  @recent.push_back("{"{@line_count}".pad_start(6)} |{line}")
  if @recent.size > excerpt_lines { _ = @recent.pop_front() }
}

// The lines that were added since the last call.
pub fn Transcript.take_unsaved(edit self) -> Text { replace(edit @unsaved, "") }

// The latest lines that aren't routine, each with its number.
pub fn Transcript.excerpt(self) -> List<Text> { @recent.map(line => line) }
