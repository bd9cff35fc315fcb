# labbench

labbench is a pretend laboratory bench, for testing control software without a lab. You describe
vessels, tubes and instruments in a file, which is called a scenario. Each balance, pump and
spectrometer gets a pseudo-terminal, which your software opens as it would a serial port, and they
all share one simulated bench. Faults strike when the scenario says, and the run is judged by what
really ended up in the vessels. It runs on Linux.

## A first run

This scenario is [examples/first.lab](examples/first.lab). It asks for 2 mL of dye in a beaker, and
it disconnects the pump halfway through the dose.

    liquid water
    liquid dye
    vessel stock 100mL holds 50mL dye
    vessel beaker 50mL holds 20mL water
    tube feed from stock to beaker
    pump pump on feed

    when dye in beaker >= 1mL then hangup pump
    goal dye in beaker = 2mL
    goal always spilled = 0mL

Build the program, and run the scenario. All that follows the scenario's name is the control
software. Here that's a shell, which writes one command to the pump's port.

    stet build -o tmp/labbench
    tmp/labbench run examples/first.lab sh -c 'echo DOSE 2 > bench/pump'

The run prints this report, though your times may differ a little.

    The transcript is in bench/transcript.txt.
    The bench at 2.009 s, after the control software exited with 0:
      stock      48 mL of dye
      beaker     20 mL of water, 2 mL of dye

    fired   when dye in beaker >= 1mL then hangup pump (at 1.009 s)
    met     dye in beaker = 2mL (ended at 2 mL)
    met     always spilled = 0mL (ended at 0 mL)
    PASS

The run passes because a disconnected pump keeps pumping, and a dose ends by itself. Write `RUN` in
place of `DOSE 2`, and nothing stops the pump. The beaker overflows, and the report says `FAIL` and
quotes the transcript where each goal was lost.

[examples/dosing.lab](examples/dosing.lab) is a fuller scenario, with a balance, a spectrometer and
control software in Python. The first of these runs passes. In the second, the software overshoots
while its pump is disconnected.

    tmp/labbench run examples/dosing.lab examples/dose.py
    tmp/labbench run examples/dosing.lab examples/dose.py --careless

With no control software, the bench waits for you. Run the first line here, and then the others in
another shell.

    tmp/labbench run examples/dosing.lab
    echo 'DOSE 1' > bench/pump
    tmp/labbench send read dye in beaker
    tmp/labbench send hangup pump for 5s
    tmp/labbench send finish

The rest of this page covers [scenarios](#scenarios), [command sets](#command-sets),
[running the bench](#running-the-bench), [known limits](#known-limits) and
[what's proved and tested](#whats-proved-and-whats-only-tested).

## Scenarios

A scenario has one statement on each line, and `#` begins a comment. Declare a name before you use
it. Brackets below mark what's optional, with its default where it has one.

    liquid NAME [density 1g/mL] [absorbs PEAK at WAVELENGTH [width 40nm]]...
    vessel NAME CAPACITY [tare 0g] [holds VOLUME LIQUID [and VOLUME LIQUID]...]
    tube NAME from VESSEL to VESSEL [volume 0mL] [holds ...]

    pump NAME on TUBE [max 60mL/min] [delivers 100%] LINE
    balance NAME under VESSEL [settle 1s] [noise 1mg] LINE
    spectrometer NAME in VESSEL-OR-TUBE at WAVELENGTH [settle 500ms] [noise 1mAU] LINE
        where LINE is [baud 9600] [latency 0ms] [speaks PROTOCOL]

    at TIME ACTION [and ACTION]...
    when CONDITION then ACTION [and ACTION]...
    goal [always] CONDITION

    limit TIME       # how long the run may last, with no limit by default
    aftermath TIME   # how long the bench may then take to come to rest, 10min by default
    seed N           # for noise and garbling, 1 by default

The units are `uL mL L`, `mg g kg`, `uL` or `mL` with `/s /min /h`, `ms s min h`, `nm`, `mAU AU`,
`g/mL` and `% ppm`.

### Goals and conditions

A goal's condition has to hold at the end of the run, or with `always`, throughout it.

A condition is a measure, then `<`, `<=`, `>`, `>=` or `=`, and a quantity. After `=` you can add a
tolerance, as in `dye in beaker = 5mL +- 0.1mL`. The measures are `LIQUID in PLACE`,
`volume of PLACE`, `mass of PLACE` (with its tare), `share of LIQUID in PLACE`,
`absorbance of PLACE at WAVELENGTH` and `spilled`. They're true values, and not an instrument's. A
tube needs a `volume` before a share or an absorbance can be measured in it, even by a spectrometer.

Since measures are rounded, an `=` without `+-` allows **0.001 uL, 0.001 mg, 1 ppm or 0.001 mAU**
either way, ends included. If its quantity is zero, it's exact. A written tolerance counts as
written, so `+- 0mL` is exact, and so are the other comparisons.

### Cues and faults

An `at` or a `when` line is a cue, and it fires once. A `when` with `=` fires as soon as its measure
is within its range, or has passed from one side of it to the other since the cue was given. Passing
over a goal's range doesn't meet the goal.

| Action | What it does |
|-|-|
| `garble NAME [N]` | It corrupts the next reply, or the next N. |
| `drop NAME [N]` | It loses the next reply, or the next N. The commands are still obeyed. |
| `delay NAME TIME` | It holds the next reply back. |
| `hangup NAME [for TIME]` | It closes the terminal, and the link leads nowhere. A pump keeps pumping. |
| `reconnect NAME` | It ends a hangup, with a fresh terminal behind the same link. |
| `jam PUMP [for TIME]`, `unjam PUMP` | A jammed pump turns and counts, but moves nothing. |
| `offset SENSOR AMOUNT` | A balance or a spectrometer reads that much too high. |
| `spill VESSEL VOLUME` | It tips liquid onto the floor. |
| `pour VOLUME from VESSEL into VESSEL` | It moves that much of the mixture to another vessel, at once and with no tube. VOLUME may be zero or `all`, and a vessel with less gives all that it has. The liquid mixes in, and then what doesn't fit overflows. |
| `finish` | It ends the run. |

### The physics

The bench advances each millisecond. Liquids mix at once, and their volumes add. A full vessel
overflows onto the floor. Absorbance follows the Beer-Lambert law, where PEAK is that of the undiluted
liquid. Readings trail the truth, with Gaussian noise. An instrument with `settle 0ms` never trails it,
even within one command, and is always stable.

A tube's liquid is one mixed slug, with air on either side. So a 1 mL sample in an empty 5 mL tube
starts to arrive after 5 mL have been pumped, and has all arrived by 6 mL.
- The slug starts at the end where it entered the empty tube, or for `holds`, at the `from` end.
- Air that's drawn in moves it along by that volume, in either direction. Only what passes the far end
  is delivered.
- Liquid that's drawn in joins it, first replacing the air behind it, and then pushing it along.

Pumping never separates a mixture. Each liquid stays within 0.001 uL of its true proportion wherever
it goes, at any rate and for any length of time.

The bench keeps fractions of a picoliter, but shows no amount more finely than a whole one. A
condition takes a liquid to the nearest picoliter, so less than half of one counts as none. The
report's list of contents and `read` may round it the other way, so that each liquid's figures add up
exactly. The liquids that are listed in one place may therefore not quite add up to its volume.

## Command sets

[src/builtin.lab](src/builtin.lab) has the command sets that instruments speak by default, such as
`DOSE 2.5`, `STATUS?` and `READ?`. Describe your own in the same way, and name it after `speaks`.

    protocol syringe for pump
      commands end "\r"        # by default "\r" or "\n"
      replies end "\x03"       # by default "\r\n"
      on "VOL {dose:uL}" reply "OK"
      on "GO" do forward and dispense reply "OK"
      on "?" reply "{running:I:S} {pumped:uL:1}"
      unknown "?"              # when no rule matches
      refused "?OOR"           # when a number is out of range
    end

A rule has this form.

    on "COMMAND" [do VERBS] [await STATE [for TIME else "TEXT"] [do VERBS]] [reply "TEXT"] [stream "TEXT" every TIME]

The first rule that matches a whole command sets its numbers, does its verbs and replies. In a
command, `{NAME:UNIT}` takes a number, and `{*}`, only at the end, matches whatever is left, even
nothing. In a reply, write `{NAME:UNIT:PLACES}`, `{NAME:UNIT:PLACES:WIDTH}` or `{FLAG:YES:NO}`. `{{` is
a brace.

A WIDTH pads with spaces. It may begin with `+` to always show a sign, and then `0` to pad with zeros
after the sign, so `{weight:g:3:+09}` gives `+0012.500`. What rounds to zero is positive, and a number
is never cut short.

| Instrument | Verbs | Numbers to set or report | Numbers to report | Flags |
|-|-|-|-|-|
| pump | run, dispense, stop, forward, reverse, clear | rate, dose | pumped, remaining | running, reversed |
| balance | tare | | weight | stable |
| spectrometer | blank | wavelength | absorbance | stable |

Every instrument also has the verb `cancel`, which silently ends its stream and its waits. It doesn't
stop a pump.

### Waiting

STATE is `idle` (not running) for a pump, which has no verbs after `await`, and otherwise
`stable`. The numbers and first verbs take effect at once. The rest happens as soon as STATE holds,
perhaps at once, with that moment's values. If TIME passes first, only the `else` reply is sent. STATE
wins a tie.

    on "T" await stable for 5s else "T I" do tare reply "T S {weight:g:3:10} g"

- Other commands are obeyed and answered meanwhile. One that ends a wait, such as a stop, is answered
  first. Waits that end together end in the order given.
- A command that would be an instrument's 17th to wait is refused, and changes nothing.
- A wait outlasts a hangup. If it ends during one, only its reply is lost, which uses up no fault.

### Streams

A reading is due at once, and then every TIME, which is at least 1 ms.

    on "SIR" stream "S {stable:S:D} {weight:g:3:10} g" every 100ms

- It's only taken when the line is connected and has nothing else to send. Readings that fall due
  meanwhile become one.
- An instrument has one stream, which the next replaces. It outlasts a hangup.
- One `stream "TEXT" every TIME` line of its own in a command set streams from the start of the run.
- Readings have the reply ending, ignore `latency`, and count as replies for `garble`, `drop` and `delay`.

Neither a wait nor a stream keeps the bench from coming to rest. The transcript shows how each wait
ended, and every reading. The report's quotes leave out readings that no fault struck.

### Settings

In a command set, `setting diameter 14.43 from 0.1 to 50` declares a plain number, with
its starting value and its range, ends included. It's kept to six places, within a million either way,
and its name can't be another setting's, a number's or a flag's. On later lines, `{diameter}` in a
command sets it, and `{diameter:PLACES}` or `{diameter:PLACES:WIDTH}` reports it. Each instrument has
its own values, which outlast a hangup and never affect the physics. If any number in a command is out
of range, the whole command is refused, and changes nothing.

## Running the bench

| Command | What it does |
|-|-|
| `labbench run [--dir DIR] [--seed N] SCENARIO [PROGRAM ARG...]` | It serves the instruments, launches the control software, and prints a report. |
| `labbench send [--dir DIR] REQUEST...` | It sends a fault or a question to a run that's under way. |
| `labbench check SCENARIO` | It reports the first mistake in a scenario. |

The exit code is 0 for a pass, 1 for a fail, and 2 if the command couldn't do its job.

### Ports and the run's folder

DIR is `$LABBENCH_DIR` or `./bench` by default, and the control software finds it in `$LABBENCH_DIR`.
It has a link for each instrument, such as `bench/pump`, and `control.sock`. Afterward only
`transcript.txt` is left, with every command, reply, reading, fault, overflow and change in a goal.

**Discard waiting input when you open a port,** with `tcflush(fd, TCIFLUSH)`. Unlike a real port, it
keeps the replies and readings that no client has read.

The bench ignores exclusive mode (TIOCEXCL). It lifts it before each reply and about every 10 ms, so
a port never stays locked after its client has gone, but nothing stops two clients from sharing one.

If DIR is removed, moved or replaced, the run leaves any new one alone. It goes on until it has to
change a link, and then stops with exit code 2.

### How a run ends, and when it passes

A run ends when the control software exits, at `finish`, at the `limit`, or at Ctrl-C. Software that's
still running gets SIGTERM and two more seconds with the instruments. Then comes the aftermath, in
which the bench runs on, faster than real time, since a pump doesn't know that its software has gone.
The run is judged once the bench is at rest, or when the `aftermath` time is up.

**The run passes if every goal is met, no pump is still moving liquid or has a command on its way,
and the bench didn't have to stop the control software for the limit or a signal.** So a run with no
goals can pass, and so can one whose software crashes. For each goal that's missed, the report quotes
the transcript where it was lost. It also says if the bench's own process was held up, since commands
sent then may be dated late.

With no control software, the limit and a signal are ordinary ends, which don't fail the run. It ends
in the very millisecond of its `finish` or limit, even if it's held up. That millisecond's cues all
fire. Later ones fire only while the bench is still coming to rest.

### The control socket

The socket takes a request on each line, and answers `ok`, `ok VALUE` or `error WHY`. A request is an
action, an `at` or `when` line, `read MEASURE`, or `note TEXT` for the transcript.

A cue that's sent this way is a live one. Up to **1,000 live `at` cues and 256 live `when` cues** can
wait together, and more are refused. A cue counts once for every three actions, rounded up. The
scenario's own cues don't count, and a cue that's due at once is never refused. On a bench of up to
**20 liquids, 300 instruments and a few goals**, live cues that fall due together make no reply more
than 0.1 s late, apart from the known limit below. A larger bench is allowed, but may be later.

## Known limits

- Flushing a port with TCIOFLUSH can lose a command, even after `tcdrain`.
- A terminal's modes, such as echo or TCOOFF, outlast the client that set them.
- A client that strips the top bit of each byte never sees a `garble`.
- Pumps move in the order of their lines, so a full vessel that's filled and drained together can
  spill a stroke.
- Absorbance uses rounded shares, so a dye of 6000 AU that's diluted to 1 AU is 0.004 mAU low.
- Thousands of a scenario's own `when` cues can make a burst of live ones late.
- Hundreds of spectrometers can hold the report back for over a minute, if a pump is left running.

## What's proved, and what's only tested

A rule that's proved holds for every input, and one that's tested has held for the inputs that were
tried. `stet prove` checks the proofs, and `stet test --scripts` runs the tests.

In short, it's proved that the simulated bench never makes or loses liquid, that a disconnected pump
keeps pumping, and that a run only passes if its vessels meet its goals. The instruments' readings,
and all that touches the operating system, are only tested.

### Proved

The proofs are about the simulated bench, by its own clock, and none says that the program never
crashes. They all rely on jobs that are only tested. Those are reading the scenario and the socket's
requests, firing each cue at its time and carrying out each of its actions once, and working out an
absorbance and all that an instrument reads and replies.

| What is proved | Where the proof stops |
|-|-|
| The bench starts with each liquid where the scenario put it, and always has just that much of each. | That the figures in the report and from `read` add up to it is only tested. |
| No vessel or tube ever holds more than its capacity. | That it starts that way is checked at run time. |
| Each millisecond, a pump's stroke takes its volume from the source, or all that's there and then air. It moves the tube's slug by the rules above, and delivers just what passes the far end. Only a full target spills, and no other place changes. | |
| A stroke between two vessels takes each liquid from its source in proportion, to within a trillionth of a picoliter. | That a mixture stays in proportion over many strokes, and in every place, is only tested. |
| A pour takes its volume from the first vessel, or all that's there. The second overflows only by what it has no room for, and no other vessel, tube or instrument changes. Each liquid leaves in the proportion that the first vessel held it, to within a picoliter. | Which mixture overflows is only tested. |
| A pump counts at its rate, and never past its dose. A dose only ends by itself once all of it is counted. Unless the pump is jammed, its stroke is its `delivers` share of that count. | What each command does to a pump, and giving it the scenario's tube and numbers, are only tested. |
| In each millisecond every pump makes its stroke, connected or not, one pump after another. A disconnected pump keeps its pace and direction for as long as the bench runs. A fault on a line, as it strikes, changes no liquid, pump or sensor. | A jammed pump's stroke moves nothing. That only `jam` jams a pump is only tested. |
| Volumes, masses and shares all come from that one bench. A place's volume is exact, a liquid's is rounded to the nearest picoliter, a mass is rounded down to a nanogram, and a share is rounded down to 0.001 ppm. | So a smaller share counts as 0%, even in a goal. |
| Over any stretch of time, a line delivers no more bytes of replies and readings than its baud rate allows, apart from one that was already under way. Its queue passes bytes on in order, and none early. | Putting the right bytes in that queue, with their `latency` or `delay`, and taking them to the terminal, are only tested. |
| `run` exits with 0 only if every goal of the scenario holds at the end, and each `always` goal held in every millisecond, once the pumps had moved. No pump's next stroke would then change any volume or move any slug. | Goals are also looked at after every spill or pour, but that a loss within one millisecond fails the run is only tested. So are the moment at which the run ends, running on until the bench is at rest, and the report's text. |
| A run that's judged exits with 0 if it passes by the rule in bold under "How a run ends, and when it passes", and never otherwise. | Finding out how the control software ended is only tested. So is that a pump at rest isn't taken for a moving one. |
| A waiting `when` with `=` is due once the values that it has seen have reached or crossed its range, and not before. | That it sees its own measure, after every change to the bench, is only tested. |
| A command that's refused or unknown leaves a pump, and any instrument's settings, waits and stream, as they were. | Which commands those are is only tested. So is that one which gets a reply leaves a tare, a blank and a wavelength alone. |
| An instrument has at most 16 waits, and none ends twice. A rule only goes on past its `await` while the state holds. A wait never times out while its state holds, or changes a pump as it ends. | What `stable` means, ending a wait on time, what the rule then does, and the order of the replies are only tested. |
| A stream takes no reading while its line has anything to send, and those that fell due meanwhile become one. An instrument that's hung up sends nothing. | That readings do come, and that each is put on the line whole, are only tested. |

### Only tested

These are only tested too.
- The instruments' readings are compared with a plain model of three pumps in a ring, with faults and
  pours.
- When cues fire, and in what order, is compared with a plain list that remembers every value of their
  measures.
- All that a pump says is compared, byte by byte, with a plain model of waits, streams, `cancel` and
  faults. Settings, `{*}` and padding are tested by examples.
- A spectrometer with `settle 0ms` never trails, whichever way a rule reads or blanks it.
- The terminals, links, hangups, socket and control software are tested by the scripts in test/. They
  drive the built program through real terminals, with up to 300 instruments.
- A run leaves alone a folder that has replaced its own. test/folders.py removes and moves it.
- No client leaves a port locked. test/exclusive.py tries several ways to behave and to end.
- A run with no control software ends in the millisecond of its `finish` or limit. That's tried with
  random times on a simulated machine, and with hold-ups on a real one. Later cues fire only while
  liquid is moving or a command is on its way, which is tried with random doses that are read before
  and after the end.
- Nothing is dated before it was written. test/held_up.py stops the bench's process to see.
- No client stalls the others. test/floods.py floods 8 ports, or the socket from 150 clients, or
  leaves 8 full-speed streams unread. It expects 95% of another port's replies to be under 0.1 s
  late, and all of them under 1 s. Streams take processor time, whether or not they're read. An
  optimized build kept up with 300 that each sent a short reading every millisecond, and with 100 that
  each filled a 4,000,000 baud line, but not with 300 of those.
- Live cues that fall due together make no reply more than 0.1 s late. test/bursts.py tries each kind
  of burst on a bench of 5 dyes and 300 instruments, and needs one try in five to be on time, since
  the machine may be busy. A spill or a pour takes longer with more liquids and goals. An optimized
  build stayed within the 0.1 s with 20 dyes, and didn't with 100.
