#!/usr/bin/env python3
"""Live cues that fall due together don't make a port late."""
import concurrent.futures
import socket
import time

from harness import MAX_LATENESS, Port, connect, lateness_of_a_reply, run_tests, serving


def time_a_burst(lines, cues, due):
    """Sends cues, and asks the scale all the while, until they're answered and `due` s have passed.
    Returns the worst lateness, the cues that were accepted, and the report."""
    requests = "".join(f"{cue}\n" for cue in cues).encode()
    with serving(lines) as bench, connect() as client, concurrent.futures.ThreadPoolExecutor() as pool:
        ends, scale, lateness = time.monotonic() + due + 0.1, Port("scale"), 0
        pool.submit(lambda: (client.sendall(requests), client.shutdown(socket.SHUT_WR)))
        reading = pool.submit(client.makefile("rb").read)
        while time.monotonic() < ends or not reading.done():
            lateness = max(lateness, lateness_of_a_reply(scale))
        scale.close()
    answers = reading.result().decode().splitlines()
    assert len(answers) == len(cues)
    assert all(answer == "ok" or answer.startswith("error at most") for answer in set(answers)), set(answers)
    return lateness, [cue for cue, answer in zip(cues, answers) if answer == "ok"], bench.report


def assert_that_a_burst_stalls_nothing(name, lines, cues, due):
    # The machine may hold up any process now and then, but a stall that's the cues' comes each time.
    for _ in range(3):
        lateness, accepted, report = time_a_burst(lines, cues, due)
        print(f"  {name}: {len(accepted)} cues, and late by {lateness:.4f} s at worst", flush=True)
        if lateness < MAX_LATENESS:
            return accepted, report
    raise AssertionError(f"{name} made a reply {lateness:.3f} s late")


def test_very_many_cues_that_fall_due_together():
    watchers = ["when absorbance of beaker at 600nm >= 50AU then finish"] * 256
    for due, action in [(6, "garble spec"), (2, "spill stock 0.1uL")]:
        cue = f"at {due}s {action}"
        accepted, report = assert_that_a_burst_stalls_nothing(action, "", watchers + [cue] * 100_000, due)
        assert report.count(f"fired   {cue} (at {due}.000 s)\n") == len(accepted) - 256 >= 1000


run_tests(globals())
