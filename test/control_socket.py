#!/usr/bin/env python3
"""Live faults over the Unix socket."""
import concurrent.futures
import contextlib
import os
import socket
import subprocess

from harness import (PROGRAM, Port, connect, leads_nowhere, run_tests, serving, start, start_until_ready, tell,
                     transcript, wait_until)


def send(*words):
    done = subprocess.run([PROGRAM, "send", *words], capture_output=True, text=True)
    return done.returncode, done.stdout + done.stderr


def test_a_fault_has_struck_by_the_time_it_is_answered():
    with serving():
        pump, scale = Port("pump"), Port("scale")
        assert send("garble", "scale") == (0, "")
        assert not scale.ask("READ?").isascii()
        assert scale.ask("READ?") == "ST 50.000 g"

        assert pump.ask("DOSE 0.5") == "OK"
        assert send("hangup", "pump") == (0, "")
        assert leads_nowhere("pump") and pump.is_hung_up()
        wait_until(lambda: send("read dye in beaker") == (0, "0.5 mL\n"))
        assert send("reconnect", "pump") == (0, "")
        assert Port("pump").ask("STATUS?") == "IDLE FWD 0.5000 0.0000"

        assert send("offset", "scale", "-2g") == (0, "")
        wait_until(lambda: scale.ask("READ?") == "ST 48.500 g")
        assert send("jam", "scale") == (2, "labbench: expected a pump's name, but found scale\n")
    assert send("finish")[0] == 2


def test_finish_ends_the_run():
    bench = start_until_ready("goal spilled = 0mL")
    assert send("finish") == (0, "")
    assert bench.wait(20) == 0
    assert os.listdir("bench") == ["transcript.txt"]


def test_requests_behind_finish_are_still_answered():
    with serving() as bench, connect() as client:
        client.sendall(b"finish\n" + b"read spilled\n" * 2000)
        assert client.makefile().read() == "ok\n" + "ok 0 mL\n" * 2000
        assert bench.wait(20) == 0


def test_the_control_software_can_send_from_anywhere():
    bench = start("", "sh", "-c", 'cd / && "$PROGRAM" send note halfway')
    assert bench.wait(20) == 0 and "note       halfway" in transcript()


def test_a_line_that_is_too_long_or_unfinished():
    with serving(), connect() as client:
        client.sendall(b"x" * 200_000 + b"\nread spilled")
        client.shutdown(socket.SHUT_WR)
        assert client.makefile().read() == "error a request can be at most 65536 bytes long\nok 0 mL\n"


def test_many_clients_at_once_beside_one_that_never_reads():
    def flood():
        with connect() as deaf, contextlib.suppress(ConnectionError):
            deaf.sendall(b"nonsense\n" * 1_000_000)
            raise AssertionError("it should have been cut off")

    with serving(), connect() as _silent, concurrent.futures.ThreadPoolExecutor(9) as pool:
        flooding = pool.submit(flood)
        spilling = [pool.submit(tell, *["spill stock 10uL"] * 25) for _ in range(8)]
        assert Port("scale").ask("READ?") == "ST 50.000 g"
        for client in [*spilling, flooding]:
            client.result()
        assert send("read", "spilled") == (0, "2 mL\n")


def test_a_pour_leaves_a_tare_and_a_running_pump():
    with serving("vessel waste 1L"):
        pump, scale = Port("pump"), Port("scale")
        assert scale.ask("TARE") == "OK" and pump.ask("RATE 0.0001") == "OK" and pump.ask("RUN") == "OK"
        assert send("pour all from beaker into waste") == (0, "")
        assert send("read water in waste") == (0, "20 mL\n")
        wait_until(lambda: scale.ask("READ?") == "ST -20.000 g")
        assert pump.ask("STATUS?").startswith("RUN FWD") and pump.ask("STOP") == "OK"
        assert send("pour 1mL from waste into waste") == (2, "labbench: waste can't be poured into itself\n")


def test_many_clients_pour_at_once():
    pours = ["pour 30uL from stock into beaker", "pour 10uL from beaker into waste"]
    with serving("vessel waste 1L"), concurrent.futures.ThreadPoolExecutor(8) as pool:
        list(pool.map(lambda pour: tell(*[pour] * 25), pours * 4))
        for place, volume in [("stock", 97), ("beaker", 22), ("waste", 1), ("floor", 0)]:
            assert send("read volume of", place) == (0, f"{volume} mL\n")


run_tests(globals())
