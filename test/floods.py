#!/usr/bin/env python3
"""A client that floods a port or the control socket doesn't make the other ports late."""
import contextlib
import multiprocessing
import os
import select
import threading
import time

from harness import (MAX_LATENESS, Control, Port, lateness_of_a_reply, leads_nowhere, run_tests, serving,
                     transcript, wait_until)


def assert_that_the_scale_is_prompt():
    scale = Port("scale")
    lateness = sorted(lateness_of_a_reply(scale) for _ in range(60))
    scale.close()
    print(f"  late by {lateness[30]:.4f} s as a rule, and {lateness[-1]:.4f} s at worst")

    # The machine may hold up any process now and then.
    assert lateness[-4] < MAX_LATENESS and lateness[-1] < 10 * MAX_LATENESS, lateness


@contextlib.contextmanager
def flooding(flood, arguments):
    """Runs a flood for each argument, each in a process of its own. They all begin together."""
    forking = multiprocessing.get_context("fork")
    ready = forking.Barrier(len(arguments) + 1, timeout=60)
    floods = [forking.Process(target=flood, args=(argument, ready)) for argument in arguments]
    try:
        for process in floods:
            process.start()
        ready.wait()
        yield floods
    finally:
        for process in floods:
            process.kill()
            process.join()


def flood_port(name, ready):
    port, deadline = Port(name), time.monotonic() + 60
    ready.wait()
    while time.monotonic() < deadline:
        select.select([], [port.fd], [], 1)
        with contextlib.suppress(BlockingIOError):
            os.write(port.fd, b"W\r" * 2000)


def flood_socket(request, ready):
    control, deadline = Control(), time.monotonic() + 60
    assert control.ask("read spilled") == "ok 0 mL"

    def read_answers():
        with contextlib.suppress(ConnectionError):
            while control.socket.recv(1 << 20):
                pass

    threading.Thread(target=read_answers, daemon=True).start()
    ready.wait()
    with contextlib.suppress(ConnectionError):
        while time.monotonic() < deadline:
            control.socket.sendall(f"{request}\n".encode() * 5000)


def test_clients_that_flood_ports_and_never_read():
    # At their full speed, these would take more than all of the bench's time.
    names = [f"fast{n}" for n in range(8)]
    lines = 'protocol terse for balance\non "W" reply "{weight:g:0}"\nreplies end ""\nend\n'
    lines += "".join(f"balance {name} under beaker speaks terse baud 4000000\n" for name in names)
    with serving(lines), flooding(flood_port, names):
        wait_until(lambda: transcript().count("isn't reading") >= len(names))
        assert_that_the_scale_is_prompt()


def test_streams_that_nobody_reads():
    names = [f"fast{n}" for n in range(8)]
    lines = f'protocol chatty for balance\nstream "{"{weight:g:3:64}" * 6}" every 1ms\nend\n'
    lines += "".join(f"balance {name} under beaker speaks chatty baud 4000000\n" for name in names)
    with serving(lines):
        wait_until(lambda: transcript().count("isn't reading") >= len(names))
        assert_that_the_scale_is_prompt()


def test_many_clients_that_flood_the_socket():
    with serving(), flooding(flood_socket, ["read spilled"] * 150) as floods:
        assert_that_the_scale_is_prompt()
        assert all(flood.is_alive() for flood in floods)
        with Control() as polite:
            assert polite.ask("read spilled") == "ok 0 mL"


def test_a_stream_of_cues_that_have_to_wait():
    cues = ["at 1h finish", "when absorbance of beaker at 630nm > 1AU then finish"]
    with serving() as bench, flooding(flood_socket, cues), Control() as polite:
        assert_that_the_scale_is_prompt()
        wait_until(lambda: polite.ask(cues[0]) == "error at most 1000 `at` cues can wait at once")
        assert_that_the_scale_is_prompt()
        polite.tell("hangup pump")
        assert leads_nowhere("pump")
    assert [bench.report.count(f"unused  {cue}\n") for cue in cues] == [1000, 256]


def test_a_signal_ends_a_run_whose_socket_is_flooded():
    with serving() as bench, flooding(flood_socket, ["read spilled"]):
        time.sleep(0.2)
        bench.terminate()
        assert bench.wait(20) == 0


run_tests(globals())
