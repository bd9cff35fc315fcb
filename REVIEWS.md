# Reviews

## 2027-01-06, of 4341be1

I read all the source, and tried the program that `stet build` makes. These went right:
- 4,000 random pours against a model in exact fractions, with empty, full and 0 mL vessels, up to
  100 L each, and names such as `all` and `into`. Refused pours, and pours beside a tare, a wait, a
  stream and a running pump.
- Up to 20,000 requests on one connection, 1,000 one-shot clients, and clients that leave unanswered.
- The control software's arguments, environment, signals and open files, and a hangup of a port that
  it opened without O_NOCTTY. 297 hangups at once beside 200 clients.
- Scenarios with a byte-order mark or CR LF, or from a pipe. A folder behind a link, a 17th wait,
  and a command that's too long.

I found no bug in `pour` itself.

### Bugs, worst first

**1. Cues fire after `finish` on a bench that's at rest, so a verdict is left to chance.** Run this
with no program:

    liquid water
    vessel beaker 50mL holds 20mL water
    vessel waste 1L
    at 1s finish
    at 1.005s pour all from beaker into waste
    goal volume of beaker = 20mL

It should pass, with the pour unused: `finish` ends the run, and NOTES.md says that the aftermath
ends when the bench is at rest, and doesn't wait for cues. Of 50 runs, 45 failed and 5 passed. With
the pour at 1.009s, 5 of 20 failed, and at 1.02s, none of 20. A hold-up widens the window: with the
pour at 2s, and SIGSTOP from 0.5 s to 2.5 s, it fired a second after the `finish`, and the run failed.

**2. An old run takes over a new run's links, if its folder was replaced.** Start a run whose
scenario has `at 1.5s hangup pump for 100ms` and `limit 4s`. At 0.3 s, do `rm -rf bench`, as a test's
setup might, and start a second run with the same instruments, no cues, and
`goal dye in beaker = 1mL`. Its software writes `DOSE 1` to bench/pump after 2 s.

The second run should pass, or be refused: a link leads to its own instrument or nowhere (rule 7),
and only one run at a time can use a folder. But bench/pump led to the *first* run's pump, whose
beaker got the 1 mL. The second run failed, with no sign of the command in its transcript. When the
first ended, the second's links and socket vanished too, and `echo STOP > bench/pump` made a file.

**3. The order of two `pump` lines decides whether liquid is spilled.**

    liquid water
    vessel a 50mL holds 50mL water
    vessel b 50mL holds 20mL water
    tube i from b to a
    tube o from a to b
    pump p on i
    pump q on o
    goal spilled = 0mL

Send `DOSE 1` to both pumps, so that the transcript has them in the same millisecond. The full vessel
gains just what it loses, as a flow cell does, so nothing should spill. The run failed with 0.001 mL
spilled, and passed with the two `pump` lines swapped. No page says that their order matters.

**4. A perfect dilution of a strong dye misses its absorbance goal.**

    liquid water
    liquid dye absorbs 6000AU at 630nm
    vessel stock 1mL holds 1mL dye
    vessel flask 100mL holds 59.99mL water
    at 0s pour 10uL from stock into flask and finish
    goal absorbance of flask at 630nm = 1AU

The flask ends with exactly 0.01 mL of dye in 60 mL, which is 1 AU by the Beer-Lambert law, so it
should pass. It failed, with "ended at 0.999996 AU". A very small share can also pass wrongly: with
`holds 1L water and 0.0009uL dye`, `goal share of dye in flask = 0%` was met, though the same report
lists the dye, and README.md says that an `=` with zero is exact.

**5. Live cues make a reply over 0.1 s late, on a bench of the promised size.** Take 20 dyes in each
of two vessels, 300 instruments and 3 goals, and give the scenario 2,000 cues of its own, such as
`when absorbance of a at 400nm > 100AU then garble scale`, which never fire. Send 1,000 live `at 1s`
cues, each with three 1 uL pours between the vessels.

Rule 5 allows 0.1 s, and README.md says that the scenario's own cues don't count. A balance under a
third vessel was 0.23 to 0.30 s late in 5 runs of 5, and 0.004 s late without the live cues. With
256 live `when` cues in place of the scenario's, it was at most 0.045 s late, or 0.083 s with a 64 KB
request of pours at the same moment.

**6. A pump that's left running keeps a large bench's report back for minutes.** Take 10 mL of each
of 20 dyes in a vessel with 299 spectrometers, and a pump of `max 1mL/min` that draws from it. The
software writes `RUN` and exits. Nobody can read a spectrometer after that, so the verdict should
take about as long as without them, which is 0.5 s. It took 151 s, and printed nothing meanwhile.
Ctrl-C in that time ends the program with no report.

### For the owner to decide

README.md or NOTES.md allows each of these, and some were chosen on purpose. I saw each one, and each
could hurt a user.
- **A pour that doesn't fit spills.** 100 mL into a beaker with room for 30 mL put 70 mL on the floor,
  with more than half of what the beaker had held, and `send` exited with 0. The ticket says that all
  of it ends up in the second vessel. This is the open question in NOTES.md.
- **A pump that's left running on an empty stock passes,** even with a top-up still to come. With
  `at 30s pour all from waste into stock` waiting, the run passed at 0.006 s. The report listed the
  cue as unused, and didn't mention the pump.
- **A hold-up can hide an overdose.** `RUN` and `STOP`, written 1 s apart during one, moved 0.005 mL
  and not 1 mL. `dye in beaker <= 0.5mL` passed, and only the report's `late` line warns of it.
- **Software that crashes at once passes,** if the goals are only about harm, as
  `always spilled = 0mL` is.
- **A killed run's link can dose from another pump.** After SIGKILL, and with `pump` renamed to `acid`
  in the scenario, `DOSE 1` to the old link was obeyed by `acid`.
- **A pour can happen after its `send` has failed.** With the bench stopped for 10 s, `send` exited
  with 2, and the 5 mL were poured afterward. A script that tries again would pour twice.
- **The transcript doesn't say what a hangup took off the line.** A `STOP` that was on its way has no
  line at all, and a delayed reply that never arrived is shown like one that did.

No page rules on these smaller things:
- A rate of 1.005 or 2.675 is reported to two places as 1.00 or 2.67, and a setting as 1.01 or 2.68.
- `V10E1` is unknown to the rule `on "V{dose:uL}E{k}"`, since a command's number may have an exponent.
