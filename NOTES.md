# Notes

## Rules that must always hold

1. Liquid is never made or lost. Each liquid is somewhere: in a vessel, in a tube or on the floor.
   No vessel or tube holds more than its capacity.
2. Every instrument describes the same bench. What a pump moves is what the balance weighs and the
   spectrometer sees.
3. A fault on a serial line never touches the bench. A disconnected pump keeps pumping.
4. A run passes only if the vessels really meet every goal, within the tolerance that README.md
   gives, whatever the instruments said.
5. A client that stops reading, even from a stream, or floods a port or the control socket, never
   stalls another port or the bench. On a bench of the size that README.md gives, and apart from its
   known limit, live cues that fall due together make no other port's reply more than 0.1 s late,
   however many cues and actions there are. On any bench, they fire in their own millisecond, in order.
6. Replies and readings never arrive faster than the line's baud rate allows, by the bench's clock.
7. During a run, an instrument's link leads to its own live terminal, or nowhere, and opening it never
   makes a file. A run never touches the links or socket of another that's under way.
8. No command or request is dated before it was written, even if the bench's process is held up.
9. A `when` with `=` never stays unused once its measure has reached or crossed its range.
10. Exclusive mode (TIOCEXCL) never keeps out a later client. If the last client got a reply after
    setting it, the port opens at once, and otherwise within 0.1 s of being closed.
11. Every wait ends at most once, and its reply, verbs and stream never come before its state holds.
12. A stream never builds a backlog on its line: a reply waits behind one reading at most, and never
    mixes with it.
13. A pour takes each liquid in the proportion that the first vessel holds it, in whole picoliters
    unless pumping has left fractions of one there. All that it takes goes into the second vessel, and
    nothing is spilled unless that one overflows. It does nothing to an instrument, so a running pump
    keeps running, and a tare stays.
14. No liquid leaves a tube until its slug has reached that end.
15. Pumping never separates a mixture. When one unchanging mixture is pumped, each liquid stays within
    0.001 uL of its true proportion wherever it goes, whatever other pumps do.
16. With no control software, no later cue fires once the run has ended and the bench is at rest.

## Other rules

SPEC.md and README.md don't give these.

### The end of a run

- **The ending.** Of the limit and a `finish`, the earlier one ends the run, and `finish` wins a tie.
  The control software's exit and the limit are each noticed within about 10 ms, and the exit wins if
  they're seen together. The report shows its exit code, or the signal that killed it, but neither
  counts toward the verdict. It also lists each cue that never fired as unused, and that doesn't count.
- **The aftermath.** Cues, waits and streams go on in it, but it doesn't wait for them, and the
  transcript names any waits that are left. Commands that were written before the end still reach
  their instruments, and it's extended by up to 10 min for a pump to hear its own. A running pump that
  has liquid to draw, or any in its tube, counts as moving it, even if it's jammed or `delivers 0%`.
- **Hold-ups.** A bench whose process is held up catches up afterward, even if the run has ended
  meanwhile. Cues fire at their own times, and replies and readings may come in a burst. The report
  and the transcript name each hold-up of over 250 ms. A command that's written during one is dated at
  its end, which can change a verdict either way. Software that overruns the limit and exits during
  one can pass.
- **A command that's dated after the end** of a run with no control software is still heard, and the
  `aftermath` time counts from its date. Cues that fall due while the bench is at rest before that
  date stay unused. From then on they fire again, until the command is heard and its pump has stopped.

### The bench and its cues

- A scenario's size isn't limited, and nor are its streams, but a bench that's too large to keep up
  with real time answers later and later. It holds at most 1,000 L, and a flow is at most 1,000 L/h.
- A pump starts at its `max` rate. A tube has at most one pump, and nothing flows without one.
- A tare or a blank takes effect at once, settled or not. A blank applies at every wavelength.
- Cues that fall due together fire in the order that they were given. A `when` with `=` stays due
  if an earlier cue's spill or pour takes its measure back. Any other `when` has to hold at its turn.
- A `when` or a goal looks at its measure once all the pumps have moved, and after each spill or pour,
  even between the actions of one cue. A pour and its overflow are one change. An empty place has a
  share and an absorbance of 0, so its first drop or its last can cross a range.
- A pour that overflows still gets `ok` on the socket. The floor isn't a vessel, so a pour can't name it.
- A new `garble`, `drop`, `delay`, `hangup`, `jam` or `offset` replaces the last of its kind on that
  instrument. Garbling flips the top bit of some bytes, and spares the line ending.
- A hangup loses what was on the line, and the instrument keeps its tare and its pending faults.
  `reconnect` does nothing to an instrument that isn't hung up. When hundreds of terminals are hung up
  or replaced at once, that takes turns with the other ports. What's written to an old one meanwhile
  is lost, and the control socket waits.

### Command sets

- Empty commands are ignored, case matters, and a command of over 256 bytes is unknown, even to `{*}`.
  Without `unknown` or `refused`, a command set says nothing to a command that it doesn't take.
- If one command ending begins another, as CR does CR LF, the command is obeyed at the first, and the
  rest is skipped if it follows. A command set with one ending in the middle of another is refused.
- In each millisecond, an instrument first ends the waits whose state holds, then takes its commands,
  each followed by the waits that it ends, then ends the waits whose time is up, and last takes a
  reading. So a stop that arrives just as a wait's time is up wins the tie.
- A wait's time counts from when its command was heard, and its reply has the usual `latency`. A
  command whose state holds once its numbers and first verbs have taken effect doesn't wait, so it's
  never the 17th. Nor is one whose first verbs have `cancel`. One with `for 0s` can be.
- `cancel` spares its own command's wait and stream, and a reading that's already on the line. After
  `await`, it cancels the later waits that would have ended along with it.
- Readings keep to the times that their stream began with, however late one is taken.
- A setting is rounded to six places before its range is checked, and halves round away from zero,
  there and in a reply. It can't have the name of a number or a flag even of another kind of instrument.

### Terminals, the socket and the folder

- The control software shares the bench's output, has no input, and leaves no process behind.
- Terminals start raw. The speed that a client sets is ignored, and a byte takes ten bits each way.
- Once a terminal is full of unread replies and readings, more are lost, even from the middle of one.
- A client that writes faster than the baud rate waits. An instrument with 4 KB of replies still to
  send takes no commands until it catches up.
- The socket serves 256 clients at once, and a request is at most 64 KB. A client that leaves a
  megabyte of answers unread is cut off. A request that's sent just as the run ends may be dropped,
  unanswered.
- Requests take turns with the instruments, so a client that floods the socket waits, and makes the
  socket's other clients wait. Behind a flood, `send` gives up after 10 s, and its request is still
  carried out later.
- The transcript and the report leave out the middle of a live cue's number if it's over 100 bytes.
- Only one run at a time can use a folder, and each overwrites the transcript.
- A run whose folder was moved takes its links and socket out of the moved one as it ends. Its control
  software only knows the path, so that software can still reach a new run there.
- A run that gets SIGKILL leaves its links. The next replaces a link into /dev/pts that has one of
  its instruments' names, but no other file or link. One that's left can lead to another instrument.
