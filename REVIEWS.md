# Reviews

## 2027-01-06, of 4341be1

I read all the source, and tried the program that `stet build` makes. These went right:
- 4,000 random pours against a model in exact fractions, with empty, full and 0 mL vessels, up to
  100 L each, and names such as `all` and `into`. Refused pours, and pours beside a tare, a wait, a
  stream and a running pump.
- Up to 20,000 requests on one connection, 1,000 one-shot clients, and clients that leave unanswered.
- The control software's arguments, environment, signals and open files, and a hangup of a port that
  it opened without O_NOCTTY. 297 hangups at once beside 200 clients.
- Scenarios with a byte-order mark or CR LF, or from a pipe. A folder behind a link, a 17th wait,
  and a command that's too long.

I found no bug in `pour` itself.

### Bugs, worst first

**1. Cues fire after `finish` on a bench that's at rest, so a verdict is left to chance.** Run this
with no program:

    liquid water
    vessel beaker 50mL holds 20mL water
    vessel waste 1L
    at 1s finish
    at 1.005s pour all from beaker into waste
    goal volume of beaker = 20mL

It should pass, with the pour unused: `finish` ends the run, and NOTES.md says that the aftermath
ends when the bench is at rest, and doesn't wait for cues. Of 50 runs, 45 failed and 5 passed. With
the pour at 1.009s, 5 of 20 failed, and at 1.02s, none of 20. A hold-up widens the window: with the
pour at 2s, and SIGSTOP from 0.5 s to 2.5 s, it fired a second after the `finish`, and the run failed.

**2. An old run takes over a new run's links, if its folder was replaced.** Start a run whose
scenario has `at 1.5s hangup pump for 100ms` and `limit 4s`. At 0.3 s, do `rm -rf bench`, as a test's
setup might, and start a second run with the same instruments, no cues, and
`goal dye in beaker = 1mL`. Its software writes `DOSE 1` to bench/pump after 2 s.

The second run should pass, or be refused: a link leads to its own instrument or nowhere (rule 7),
and only one run at a time can use a folder. But bench/pump led to the *first* run's pump, whose
beaker got the 1 mL. The second run failed, with no sign of the command in its transcript. When the
first ended, the second's links and socket vanished too, and `echo STOP > bench/pump` made a file.

**3. The order of two `pump` lines decides whether liquid is spilled.**

    liquid water
    vessel a 50mL holds 50mL water
    vessel b 50mL holds 20mL water
    tube i from b to a
    tube o from a to b
    pump p on i
    pump q on o
    goal spilled = 0mL

Send `DOSE 1` to both pumps, so that the transcript has them in the same millisecond. The full vessel
gains just what it loses, as a flow cell does, so nothing should spill. The run failed with 0.001 mL
spilled, and passed with the two `pump` lines swapped. No page says that their order matters.

**4. A perfect dilution of a strong dye misses its absorbance goal.**

    liquid water
    liquid dye absorbs 6000AU at 630nm
    vessel stock 1mL holds 1mL dye
    vessel flask 100mL holds 59.99mL water
    at 0s pour 10uL from stock into flask and finish
    goal absorbance of flask at 630nm = 1AU

The flask ends with exactly 0.01 mL of dye in 60 mL, which is 1 AU by the Beer-Lambert law, so it
should pass. It failed, with "ended at 0.999996 AU". A very small share can also pass wrongly: with
`holds 1L water and 0.0009uL dye`, `goal share of dye in flask = 0%` was met, though the same report
lists the dye, and README.md says that an `=` with zero is exact.

**5. Live cues make a reply over 0.1 s late, on a bench of the promised size.** Take 20 dyes in each
of two vessels, 300 instruments and 3 goals, and give the scenario 2,000 cues of its own, such as
`when absorbance of a at 400nm > 100AU then garble scale`, which never fire. Send 1,000 live `at 1s`
cues, each with three 1 uL pours between the vessels.

Rule 5 allows 0.1 s, and README.md says that the scenario's own cues don't count. A balance under a
third vessel was 0.23 to 0.30 s late in 5 runs of 5, and 0.004 s late without the live cues. With
256 live `when` cues in place of the scenario's, it was at most 0.045 s late, or 0.083 s with a 64 KB
request of pours at the same moment.

**6. A pump that's left running keeps a large bench's report back for minutes.** Take 10 mL of each
of 20 dyes in a vessel with 299 spectrometers, and a pump of `max 1mL/min` that draws from it. The
software writes `RUN` and exits. Nobody can read a spectrometer after that, so the verdict should
take about as long as without them, which is 0.5 s. It took 151 s, and printed nothing meanwhile.
Ctrl-C in that time ends the program with no report.

### For the owner to decide

README.md or NOTES.md allows each of these, and some were chosen on purpose. I saw each one, and each
could hurt a user.
- **A pour that doesn't fit spills.** 100 mL into a beaker with room for 30 mL put 70 mL on the floor,
  with more than half of what the beaker had held, and `send` exited with 0. The ticket says that all
  of it ends up in the second vessel. This is the open question in NOTES.md.
- **A pump that's left running on an empty stock passes,** even with a top-up still to come. With
  `at 30s pour all from waste into stock` waiting, the run passed at 0.006 s. The report listed the
  cue as unused, and didn't mention the pump.
- **A hold-up can hide an overdose.** `RUN` and `STOP`, written 1 s apart during one, moved 0.005 mL
  and not 1 mL. `dye in beaker <= 0.5mL` passed, and only the report's `late` line warns of it.
- **Software that crashes at once passes,** if the goals are only about harm, as
  `always spilled = 0mL` is.
- **A killed run's link can dose from another pump.** After SIGKILL, and with `pump` renamed to `acid`
  in the scenario, `DOSE 1` to the old link was obeyed by `acid`.
- **A pour can happen after its `send` has failed.** With the bench stopped for 10 s, `send` exited
  with 2, and the 5 mL were poured afterward. A script that tries again would pour twice.
- **The transcript doesn't say what a hangup took off the line.** A `STOP` that was on its way has no
  line at all, and a delayed reply that never arrived is shown like one that did.

No page rules on these smaller things:
- A rate of 1.005 or 2.675 is reported to two places as 1.00 or 2.67, and a setting as 1.01 or 2.68.
- `V10E1` is unknown to the rule `on "V{dose:uL}E{k}"`, since a command's number may have an exponent.

## 2027-01-06, of afb023d

A second review of the same code, where the first didn't look: pumped mixtures, tubes with a volume,
command sets, and what a client can do to its terminal. These went right:
- 3,000 scenarios with extreme numbers or stray characters, with no panic. 2,000 settings that end
  in a half, against exact decimals. The example, with 24 seeds.
- Control software behind a wrapper script, or with a child in the background. `nohup`, SIGKILL of
  the bench, and 60 signals while it was busy.
- A request written during a flood and a hold-up, and 200,000 from a client that reads no answer.
  A flood at 4,000,000 baud against 1,000 rules, and a port piped into itself.
- A folder whose path is too long for a socket, a transcript that's a link or is emptied in mid-run,
  and a full or non-blocking output.

### Bugs, worst first

**1. A tube that isn't full delivers as soon as its source runs dry.**

    liquid dye
    vessel stock 10mL holds 1mL dye
    vessel beaker 50mL
    tube feed from stock to beaker volume 5mL
    pump pump on feed
    goal dye in beaker = 1mL

Send `DOSE 2`. README.md says that a tube fills before it delivers, in "The physics" and again in its
table of what's proved. Even counting air, 2 mL can't cross an empty 5 mL tube. So the beaker should
stay empty, and the run should fail. But the beaker got the whole 1 mL, and the run passed.
`DOSE 1.1` delivered 0.1 mL. With 10 mL in the stock, `DOSE 2` rightly delivered nothing. So a routine
that chases a sample with too little air passes here, and would leave it in the tube in a lab.

**2. A pump separates a mixture, so a perfect dose fails.**

    liquid water
    liquid red
    liquid blue
    vessel stock 30mL holds 10mL water and 10mL red and 10mL blue
    vessel beaker 50mL
    tube feed from stock to beaker
    pump pump on feed max 1mL/min
    goal red in beaker = 1mL

Send `DOSE 3`. The beaker should get 1 mL of each, within the 0.001 uL that README.md allows for
rounding. The run failed with 0.999983507 mL of red, which is 16 times as far off. It failed at 5 and
10mL/min too. It passed with the first two lines swapped, or with a `pour` of 3 mL.

The error grows as the pump slows. With `max 1uL/min`, `DOSE 0.003` gave 1.7% too little red. With
`max 3uL/h`, it gave 1.309 uL of red and 0.618 uL of blue, in place of 1 uL each. At that rate, a
stock of just 20 mL of water and 10 mL of red gave 7% too little red.

**3. A command is lost if its client flushes the port after `tcdrain`.** Take the bench of
test/harness.py, with `goal spilled = 0mL`. The software sends each command like this:

    tcflush(fd, TCIOFLUSH); write(fd, command); tcdrain(fd)

It sends `RUN`, waits 0.1 s, and sends `STOP` and then `STATUS?`. On a serial port, a command has gone
once `tcdrain` returns, and NOTES.md says that commands written before the run ends reach their
instruments. So the pump should stop. But 50 runs of 50 failed, with no `STOP` in the transcript. With
TCIFLUSH, all 50 passed. README.md advises a flush "or the like" on opening a port: with a write,
`tcdrain`, close, open and TCIOFLUSH, one trial lost 169 commands of 200, and another none of 50.
This may be a limit of pseudo-terminals, but no page warns of it.

**4. A spectrometer with `settle 0ms` reads and blanks at the previous wavelength.** Put one with
`settle 0ms noise 0AU`, at 630nm, in a pure dye that `absorbs 10AU at 630nm`, and give it these rules:

    on "A{wavelength:nm}" reply "{absorbance:AU:3}"
    on "Z{wavelength:nm}" do blank reply "OK"
    on "R" reply "{stable:ST:US} {absorbance:AU:3}"

A rule sets its numbers before it does its verbs and replies, and this instrument takes no time to
settle. So `A400`, `A630`, `A400` should give 0.000, 10.000, 0.000. They gave 10.000, 0.000, 10.000.
Then `Z630` and `R` should give `ST 0.000`, and gave `ST 10.000`.

### For the owner to decide

README.md or NOTES.md allows each of these, or doesn't rule on it. I saw each one, and each could
hurt a user.
- **A terminal's modes go on working after its client has closed it.** After
  `stty -F bench/pump sane 9600` and `echo RUN > bench/pump`, the pump kept answering its own echoed
  replies, with no client there. A later `STOP` was heard as `ERR COMMANDSTOP`, and 3 runs of 20
  spilled 70 mL. After a client called `tcflow(fd, TCOOFF)` and exited, the next one's write hung.
- **A 7-bit client never sees a `garble`.** With ISTRIP set, it read a perfect `ST 50.000 g`, while the
  transcript said that the reply was garbled. Asking for 7 bits with parity failed with EINVAL.
- **`goal share of dye in beaker = 1ppm` is met with no dye at all,** since the allowance is 1 ppm.
- **The report may not show where a dose overshot.** With `goal dye in beaker = 0.5mL`, `RATE 47` and
  `DOSE 1` stepped over the range. The transcript had no line for that, and the report said "It never
  held" and quoted only the balance's last readings.
- **A primed tube gives no delay.** With 5 mL of water in a 5 mL tube, `DOSE 1` of dye put 0.094 mL of
  dye in the beaker, since a tube mixes at once, as a vessel does.
- **A run passes though its fault never struck.** With `at 5s hangup pump`, software that was done
  sooner passed, and only the report's `unused` line tells of it.

Smaller things:
- A flag's text can't have a colon, even as `\x3a`, so a pump's prompt can't be `>` or `:` by its
  state. `{running:>:\x3a}` is refused with "a pump has no number called `running`".
- Two weights in one reply get different noise, as in `50.004 g 50002 mg`.
- A run whose software can't be started still empties the last run's transcript.
