#!/usr/bin/env python3
"""Live cues that fall due together don't make a port late."""
import concurrent.futures
import itertools
import os
import socket
import time

from harness import MAX_LATENESS, Late, Port, connect, lateness_of_a_reply, run_tests, serving


def try_a_burst(lines, cues, due):
    """Sends cues, and asks the scale all the while, until they're answered and `due` s have passed.
    Returns the worst lateness, the cues that were accepted, and the report."""
    requests = "".join(f"{cue}\n" for cue in cues).encode()
    with serving(lines) as bench, connect() as client, concurrent.futures.ThreadPoolExecutor() as pool:
        due_at, scale, lateness = time.monotonic() + due, Port("scale"), 0
        pool.submit(lambda: (client.sendall(requests), client.shutdown(socket.SHUT_WR)))
        reading = pool.submit(lambda: (client.makefile("rb").read(), time.monotonic()))
        while time.monotonic() < due_at + 0.1 or not reading.done():
            lateness = max(lateness, lateness_of_a_reply(scale))
        scale.close()
        answers, answered_at = reading.result()
        if lateness >= MAX_LATENESS:
            raise Late(f"a reply was {lateness:.3f} s late")
        if due > 0 and answered_at > due_at - 0.1:
            raise Late("the cues weren't all given before they fell due")
    answers = answers.decode().splitlines()
    assert len(answers) == len(cues)
    assert all(answer == "ok" or answer.startswith("error at most") for answer in set(answers)), set(answers)
    return lateness, [cue for cue, answer in zip(cues, answers) if answer == "ok"], bench.report


def assert_that_a_burst_stalls_nothing(name, lines, cues, due):
    # The machine may hold up any process now and then, but a stall that's the cues' comes each time.
    for _ in range(5):
        try:
            lateness, accepted, report = try_a_burst(lines, cues, due)
        except Late as late:
            print(f"  {name}: {late}", flush=True)
        else:
            print(f"  {name}: {len(accepted)} cues, and late by {lateness:.4f} s at worst", flush=True)
            return accepted, report
    raise AssertionError(f"{name}: every try was late")


def test_very_many_cues_that_fall_due_together():
    watchers = ["when absorbance of beaker at 600nm >= 50AU then finish"] * 256
    for due, action in [(6, "garble spec"), (2, "spill stock 0.1uL")]:
        cue = f"at {due}s {action}"
        accepted, report = assert_that_a_burst_stalls_nothing(action, "", watchers + [cue] * 100_000, due)
        assert report.count(f"fired   {cue} (at {due}.000 s)\n") == len(accepted) - 256 >= 1000


# Scripts get a development build, which takes twice as long. Try DYES=20 on one from `stet build`.
DYES = int(os.environ.get("DYES", 5))

# Two vessels with different mixtures of the dyes, so that each spill changes the floor's color.
CROWDED = "".join(f"liquid dye{n} absorbs 1AU at {400 + 10 * n}nm absorbs 2AU at {700 - 10 * n}nm\n" for n in range(DYES))
for vessel, first in [("left", 0), ("right", 1)]:
    mixture = " and ".join(f"{1 + n % 2 * first * 9}mL dye{n}" for n in range(DYES))
    CROWDED += f"vessel {vessel} 1L holds {mixture}\n"
CROWDED += "goal absorbance of floor at 500nm < 50AU\ngoal always mass of left > 1g\n"
CROWDED += "".join(f"balance spare{n} under beaker\n" for n in range(300))

# Each of these gives the nth of its kind. No condition is ever met, so all are watched throughout.
CONDITIONS = {
    "absorbance": lambda n: f"absorbance of floor at {400 + n}nm = 50AU",
    "share": lambda n: f"share of dye{n % DYES} in {['floor', 'left', 'right'][n % 3]} = 99%",
    "mass": lambda n: f"mass of {['floor', 'left', 'right'][n % 3]} = {n + 1}kg",
}
ACTIONS = {
    "spills": lambda n: f"spill {['left', 'right'][n % 2]} 0.1uL",
    "long numbers": lambda n: f"spill {['left', 'right'][n % 2]} 0.1{'0' * 21_000}uL",
    "pours": lambda n: ["pour 2uL from left into cup", "pour 2uL from right into cup", "pour all from cup into left"][n % 3],
    "hangups": lambda n: f"{['hangup', 'reconnect'][n % 2]} spare{n // 2 % 300}",
    "other faults": lambda n: ["garble spec", "drop spec 2", "delay pump 1s", "jam pump", "offset spec 1AU"][n % 5],
}


def cues_of(count, size, action, start):
    """That many cues, each with `size` actions of one kind. `start` gives the nth one's trigger."""
    return [start(n) + " and ".join(ACTIONS[action](n * size + k) for k in range(size)) for n in range(count)]


def watchers(condition, action="spills"):
    return cues_of(256, 3, action, lambda n: f"when {CONDITIONS[condition](n)} then ")


def fired(report):
    return [line.removeprefix("fired   ") for line in report.splitlines() if line.startswith("fired   ")]


def test_all_the_cues_that_must_be_able_to_wait_fire_promptly_and_in_order():
    for condition, action in [*((each, "spills") for each in CONDITIONS), ("mass", "hangups"), ("mass", "other faults")]:
        timers = cues_of(1000, 3, action, lambda _: "at 1s ")
        cues = watchers(condition, action) + timers
        accepted, report = assert_that_a_burst_stalls_nothing(f"{action} and {condition}", CROWDED, cues, 1)
        assert accepted == cues and fired(report) == [f"{cue} (at 1.000 s)" for cue in timers]


def test_cues_that_pour():
    # Most of the pours overflow the cup, and the goal is won and lost in each three.
    lines = CROWDED + "vessel cup 1uL\ngoal volume of cup = 0mL\n"
    for count, size, trigger, due in [(1000, 3, "at 1s ", 1), (8, 1800, "", 0)]:
        pours = cues_of(count, size, "pours", lambda _: trigger)
        cues = watchers("absorbance", "pours") + pours
        accepted, report = assert_that_a_burst_stalls_nothing(f"{trigger}{size} pours", lines, cues, due)
        assert accepted == cues and [line.rpartition(" (at ")[0] for line in fired(report)] == pours


def test_cues_with_very_long_numbers():
    cues = watchers("absorbance") + cues_of(1000, 3, "long numbers", lambda _: "at 8s ")
    accepted, report = assert_that_a_burst_stalls_nothing("long numbers", CROWDED, cues, 8)
    assert accepted == cues and report.count("(at 8.000 s)") == 1000


def test_waiting_cues_with_any_number_of_actions():
    for size, trigger in itertools.product([1, 100, 3000], ["at 1s ", "when spilled > 0mL then "]):
        many = cues_of(min(60_000 // size, 10_000), size, "spills", lambda _: trigger)
        cues = watchers("absorbance")[:128] + ["at 1s spill left 1uL"] + many + watchers("absorbance")[128:]
        accepted, report = assert_that_a_burst_stalls_nothing(f"{trigger}{size} spills", CROWDED, cues, 1)
        assert fired(report) == [f"{cue} (at 1.000 s)" for cue in accepted if "absorbance" not in cue]


def test_a_stream_of_the_longest_cues_that_are_due_at_once():
    for action in ["spills", "hangups"]:
        cues = watchers("absorbance") + cues_of(8, 3000, action, lambda _: "")
        accepted, report = assert_that_a_burst_stalls_nothing(action, CROWDED, cues, 0)
        assert accepted == cues and len(fired(report)) == 8


run_tests(globals())
