# Notes

## Rules that must always hold

1. Liquid is never made or lost. Each liquid is somewhere: in a vessel, in a tube or on the floor.
   No vessel or tube holds more than its capacity.
2. Every instrument describes the same bench. What a pump moves is what the balance weighs and the
   spectrometer sees.
3. A fault on a serial line never touches the bench. A disconnected pump keeps pumping.
4. A run passes only if the vessels really meet every goal, within the tolerance that README.md
   gives, whatever the instruments said.
5. A client that stops reading, even from a stream, or floods a port or the control socket, never
   stalls another port or the bench. On a bench of the size that README.md gives, however many live
   cues fall due together, and however many actions each has, they make no other port's reply more
   than 0.1 s late. On any bench, they still fire in their own millisecond, in order. Streams have no
   limit, so a bench with too many to keep up may answer late. README.md has the numbers.
6. Replies and readings never arrive faster than the line's baud rate allows, by the bench's clock.
7. During a run, an instrument's link leads to its own live terminal, or nowhere. Opening it never
   makes a file.
8. No command or request is dated before it was written, even if the bench's process is held up.
9. A `when` with `=` never stays unused once its measure has reached or crossed its range.
10. Exclusive mode (TIOCEXCL) never keeps out a later client. If the last client got a reply after
    setting it, the port opens at once, and otherwise within 0.1 s of being closed.
11. Every wait ends at most once, and its reply, verbs and stream never come before its state holds.
12. A stream never builds a backlog: a reply waits behind one reading at most, and never mixes with it.
    This is about the line. A full terminal may cut output short, as a real port does when it overruns.
13. A pour takes each liquid in the proportion that the first vessel holds it, in whole picoliters
    unless pumping has left fractions of one there. All that it takes goes into the second vessel, and
    nothing is spilled unless that one overflows.
14. A pour does nothing to an instrument itself: a running pump keeps running, and a tare stays.
15. No liquid leaves a tube until its slug has reached that end.
16. Pumping never separates a mixture. When one unchanging mixture is pumped, each liquid stays within
    0.001 uL of its true proportion wherever it goes, whatever other pumps do.
17. With no control software, no later cue fires once the run has ended and the bench is at rest.
18. A run never touches the links or socket of another that's under way.

## Other rules

- No amount is shown more finely than a picoliter, though the bench keeps fractions of one. Both
  roundings stay, so the liquids that are listed in one place may not quite add up to its volume.
- The control software's exit code doesn't count, and neither does a crash or a kill by someone else.
  It's shown in the report.
- A run is judged once the bench is at rest. It fails if a pump is still moving liquid when the
  `aftermath` is over, or if the control software had to be stopped by the limit or a signal.
- A run that was held up is still judged by its vessels, and the report and the transcript name each
  hold-up of over 250 ms. A command that's written during one is dated at its end, which can change a
  verdict either way. Software that overruns the limit and exits during one can pass.
- A run can pass though a cue never fired. The report lists the cue as unused.
- A run with no goals passes, unless a pump is left moving liquid or the software is cut short.
- With no control software, the limit and a signal are ordinary ends, and don't fail the run.
- Of the limit and a `finish`, the earlier one ends the run, and `finish` wins a tie. With control
  software, its exit and the limit are each noticed within about 10 ms, and the exit wins if they're
  seen together.
- Cues that fall due together fire in the order that they were given. A `when` with `=` stays due
  if an earlier cue's spill or pour takes its measure back. Any other `when` has to hold at its turn.
- A `when` or a goal looks at its measure once all the pumps have moved, and after each spill or pour,
  even between the actions of one cue. A pour and its overflow are one change. An empty place has a
  share and an absorbance of 0, so its first drop or its last can cross a range.
- A pour that overflows still gets `ok` on the socket. The floor isn't a vessel, so a pour can't name it.
- The transcript and the report leave out the middle of a live cue's number if it's over 100 bytes.
- Cues still fire in the aftermath, but it ends when the bench is at rest, and doesn't wait for them.
- Commands that were written before the run ended reach their instruments in the aftermath. It's
  extended by up to 10 min for a pump's, and the run fails if the pump still hasn't heard them.
- A hold-up can date a command after the end of a run with no control software. It's still heard, and
  the `aftermath` time counts from its date. Cues that fall due while the bench is at rest before that
  date stay unused. From then on they fire again, until the command is heard and its pump has stopped.
- The control software shares the bench's output, has no input, and leaves no process behind.
- Terminals start raw. The speed that a client sets is ignored, and a byte takes ten bits each way.
- Unread replies and readings wait in the terminal, even for the next client. Once it's full, more
  are lost, even from the middle of one.
- A client that writes faster than the baud rate waits. An instrument with 4 KB of replies still to
  send takes no commands until it catches up.
- Empty commands are ignored, case matters, and a command of over 256 bytes is unknown, even to `{*}`.
- If one command ending begins another, as CR does CR LF, the command is obeyed at the first, and the
  rest is skipped if it follows. A command set with one ending in the middle of another is refused.
- Without `unknown` or `refused`, a command set says nothing to such a command.
- In each millisecond, an instrument first ends the waits whose state holds, then takes its commands,
  each followed by the waits that it ends, then ends the waits whose time is up, and last takes a
  reading. So a stop that arrives just as a wait's time is up wins the tie.
- A command whose state holds once its numbers and first verbs have taken effect doesn't wait, so it's
  never the 17th. Nor is one whose first verbs have `cancel`. One with `for 0s` can be.
- `cancel` spares its own command's wait and stream, and a reading that's already on the line. After
  `await`, it cancels the later waits that would have ended along with it.
- A wait's time counts from when its command was heard, and its reply has the usual `latency`.
- Readings keep to the times that their stream began with, however late one is taken. Streams and
  waits go on in the aftermath, and the transcript names any waits that are left at its end.
- A setting is rounded to six places before its range is checked, and halves round away from zero,
  there and in a reply. It can't have the name of a number or a flag of any kind of instrument.
- A hangup loses what was on the line. The instrument keeps its settings, tare and pending faults.
  `reconnect` does nothing to an instrument that isn't hung up.
- When hundreds of terminals are hung up or replaced at once, that takes turns with the other ports.
  What's written to an old one meanwhile is lost, and the control socket waits.
- A new `garble`, `drop`, `delay`, `hangup`, `jam` or `offset` replaces the last of its kind on that
  instrument. Garbling flips the top bit of some bytes, and spares the line ending.
- A running pump that has liquid to draw, or any in its tube, counts as moving it, even while it's
  jammed or if it `delivers 0%`, so leaving one that way fails the run.
- A pump starts at its `max` rate. A tube has at most one pump, and nothing flows without one.
- A tare or a blank takes effect at once, settled or not. A blank applies at every wavelength.
- A scenario's size isn't limited. A bench holds at most 1,000 L, and a flow is at most 1,000 L/h.
  A place's volume is exact to a picoliter.
- If the bench's process is held up, it catches up afterward, even if the run has ended meanwhile,
  but with no control software, only as far as a `finish` or the limit. Cues fire at their own times,
  and replies and readings may come in a burst. A bench that's too large to keep up with real time
  answers later and later.
- The transcript is overwritten by each run, and only one run at a time can use a folder.
- A run whose folder was moved takes its links and socket out of the moved one as it ends. Its control
  software only knows the path, so that software can still reach a new run there.
- A run that gets SIGKILL leaves its links. The next replaces a link into /dev/pts that has one of
  its instruments' names, but no other file or link. One that's left can lead to another instrument.
- A control client that leaves a megabyte of answers unread is cut off. 256 are served at once, and
  a request is at most 64 KB. Requests take turns with the instruments, so a client that floods the
  socket waits, and makes the socket's other clients wait. A request that's sent just as the run
  ends may be dropped, unanswered.
- The control socket needn't be fair to its own clients. Behind a flood, `send` gives up after 10 s,
  and its request is still carried out later.
