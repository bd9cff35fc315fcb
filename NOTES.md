# Notes

## Open questions

- **Does the control software's exit code count?** The spec says that pass or fail depends on what
  ended up in the vessels, so it doesn't. It's shown in the report.
- **When has the liquid "ended up" anywhere?** A pump may outlive the control software. So the bench
  runs on until it's at rest, and is judged then. A run fails if a pump is still moving liquid when
  the scenario's `aftermath` is over, or if the control software had to be stopped by the time limit
  or a signal.

## Rules that must always hold

1. Liquid is never made or lost. Each liquid is somewhere: in a vessel, in a tube or on the floor.
2. Every instrument describes the same bench. What a pump moves is what the balance weighs and the
   spectrometer sees.
3. A fault on a serial line never touches the bench. A disconnected pump keeps pumping.
4. A run passes only if the vessels really meet every goal, whatever the instruments said.
5. A client that stops reading, or floods a port, never stalls another port or the bench.
6. Replies never arrive faster than the line's baud rate allows.
7. An instrument's link leads to its own live terminal, or doesn't exist.
