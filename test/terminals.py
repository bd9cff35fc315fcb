#!/usr/bin/env python3
"""The instruments on real pseudo-terminals."""
import concurrent.futures
import contextlib
import decimal
import errno
import os
import re
import stat
import subprocess
import threading
import time

from harness import (IDENTITIES, PROGRAM, Control, Port, leads_nowhere, run_tests, serving, start,
                     start_until_ready, transcript, wait_until)


def test_instruments_share_one_bench():
    with serving() as bench:
        pump, scale, spec = Port("pump"), Port("scale"), Port("spec")
        assert os.isatty(pump.fd)
        assert scale.ask("READ?") == "ST 50.000 g"
        assert pump.ask("DOSE 0.5") == "OK"

        # A client may close a port and come back.
        pump.close()
        wait_until(lambda: scale.ask("READ?") == "ST 50.500 g")
        wait_until(lambda: spec.ask("READ?") == "ST 0.2439 AU")
        assert Port("pump").ask("STATUS?") == "IDLE FWD 0.5000 0.0000"
    assert bench.returncode == 0
    assert os.listdir("bench") == ["transcript.txt"]
    assert '<- "DOSE 0.5"' in transcript()


def test_three_hundred_instruments_conserve_twenty_liquids():
    lines = [f"liquid l{n} absorbs 3AU at {400 + 10 * n}nm" for n in range(20)]
    lines += [f"vessel v{n} 10mL holds 9mL l{n % 20}" for n in range(100)]
    for n in range(100):
        lines += [f"tube t{n} from v{n} to v{(n + 1) % 100} volume 0.1mL", f"pump p{n} on t{n}",
                  f"balance b{n} under v{n}", f"spectrometer s{n} in v{n} at 500nm"]
    with serving("\n".join(lines)) as bench:
        for n in range(100):
            pump = Port(f"p{n}")
            os.write(pump.fd, f"DOSE {1 + n % 7}\r".encode())
            pump.close()
        assert Port("s99").ask("READ?").endswith(" AU")
    assert bench.returncode == 0, bench.report

    amounts = re.findall(r"([0-9.]+) mL of (l\d+)", bench.report)
    for n in range(20):
        volumes = [decimal.Decimal(volume) for volume, liquid in amounts if liquid == f"l{n}"]
        assert sum(volumes) == 45, (n, volumes)


def test_replies_trickle_out():
    with serving("balance slow under beaker baud 300"):
        slow = Port("slow")
        began = time.monotonic()
        os.write(slow.fd, b"ID?\r")
        for count, expected in enumerate(b"PRETEND BALANCE 1\r\n", 1):
            assert slow.read_byte()[0] == expected
            # The command's four bytes take their time too. The bench's clock counts whole ms.
            assert time.monotonic() - began >= (4 + count) / 30 - 0.002


def test_a_client_that_never_reads_stalls_nobody():
    with serving("balance flooded under beaker baud 1000000"):
        flooded, pump, scale = Port("flooded"), Port("pump"), Port("scale")

        def flood():
            with contextlib.suppress(BlockingIOError):
                os.write(flooded.fd, b"ID?\r" * 1000)

        wait_until(lambda: flood() or "isn't reading" in transcript())
        assert pump.ask("DOSE 0.3") == "OK"
        wait_until(lambda: flood() or scale.ask("READ?") == "ST 50.300 g")


def test_a_pump_is_hung_up_mid_dose_and_comes_back_on_a_fresh_terminal():
    with serving("when mass of beaker >= 50.5g then hangup pump\n"
                 "when mass of beaker >= 52g then reconnect pump"):
        pump, scale = Port("pump"), Port("scale")
        first = os.readlink("bench/pump")
        assert pump.ask("DOSE 2.5") == "OK"
        assert pump.is_hung_up()
        assert leads_nowhere("pump")
        pump.close()

        wait_until(lambda: scale.ask("READ?") == "ST 52.500 g")
        assert os.readlink("bench/pump") != first
        assert Port("pump").ask("STATUS?") == "IDLE FWD 2.5000 0.0000"


def test_hundreds_of_hangups_have_all_struck_by_the_time_they_are_answered():
    names = [f"spare{n}" for n in range(300)]
    with serving("".join(f"balance {name} under beaker\n" for name in names)), Control() as control:
        def to_all(*verbs):
            return " and ".join(f"{verb} {name}" for name in names for verb in verbs)

        old, device = Port(names[-1]), os.readlink(f"bench/{names[-1]}")
        control.say(to_all("hangup", "reconnect"))

        # The last port's turn comes later than the first's. Its old terminal is dead meanwhile.
        wait_until(lambda: "reconnect" in transcript())
        with contextlib.suppress(OSError):
            os.write(old.fd, b"TARE\r")
        assert control.line() == "ok"
        assert os.readlink(f"bench/{names[-1]}") != device and old.is_hung_up()
        assert Port(names[-1]).ask("ID?") == "PRETEND BALANCE 1" and "TARE" not in transcript()

        control.tell(to_all("hangup"))
        assert all(leads_nowhere(name) for name in reversed(names))


def test_links_stay_true_while_several_instruments_come_and_go():
    def come_and_go(name, identity):
        with Control() as control:
            for turn in range(30):
                port, device = Port(name), os.readlink(f"bench/{name}")
                assert port.ask("ID?") == identity
                if turn % 2:
                    control.tell(f"hangup {name} and reconnect {name}")
                else:
                    control.tell(f"hangup {name}")
                    assert leads_nowhere(name)
                    control.tell(f"reconnect {name}")
                assert port.is_hung_up() and os.readlink(f"bench/{name}") != device
                port.close()

    with serving() as bench, concurrent.futures.ThreadPoolExecutor(3) as pool:
        def open_files():
            return len(os.listdir(f"/proc/{bench.pid}/fd"))

        # The runtime opens two descriptors of its own at its first wait, which a reply comes after.
        first = Port("pump")
        assert first.ask("STOP") == "OK"
        first.close()
        before = open_files()
        list(pool.map(come_and_go, IDENTITIES, IDENTITIES.values()))

        # Each instrument holds on to its last terminal, by two descriptors, and to no earlier one.
        wait_until(lambda: open_files() <= before + 2 * len(IDENTITIES))


def test_the_run_is_judged_once_the_bench_is_at_rest():
    with serving("goal dye in beaker = 25mL +- 0mL") as bench:
        os.write(Port("pump").fd, b"DOSE 25\r")
    assert bench.returncode == 0 and bench.report.endswith("PASS\n"), bench.report

    bench = start("goal dye in beaker = 25mL +- 0mL\nlimit 100ms")
    assert bench.communicate(timeout=20)[0].endswith("FAIL\n") and bench.returncode == 1


def test_waiting_for_a_slow_line_takes_little_processor_time():
    before = os.times()
    with serving("balance slow under beaker baud 150"):
        assert Port("slow").ask("ID?") == "PRETEND BALANCE 1"
    after = os.times()
    used = after.children_user + after.children_system - before.children_user - before.children_system
    assert used < (after.elapsed - before.elapsed) / 2, used


def test_two_runs_cannot_share_a_folder():
    with serving():
        second = subprocess.run([PROGRAM, "run", "test.lab"], capture_output=True, text=True)
        assert (second.returncode, second.stderr) == (2, "labbench: another run is using bench\n")
        assert Port("pump").ask("STOP") == "OK"


def test_the_links_of_a_killed_run_are_replaced():
    killed = start_until_ready()
    killed.kill()
    killed.wait()
    assert os.path.islink("bench/pump")
    with serving():
        assert Port("pump").ask("STOP") == "OK"


def test_a_file_is_never_replaced_by_a_link():
    with open("bench/spec", "w") as file:
        file.write("mine")
    bench = start("")
    assert bench.wait(20) == 2
    assert sorted(os.listdir("bench")) == ["spec", "transcript.txt"]
    assert open("bench/spec").read() == "mine"
    os.remove("bench/spec")


def test_a_link_to_something_else_is_never_replaced():
    os.symlink("elsewhere", "bench/spec")
    assert start("").wait(20) == 2
    assert os.readlink("bench/spec") == "elsewhere"
    os.remove("bench/spec")


def test_a_client_gets_a_terminal_or_nothing_however_and_whenever_it_opens_a_port():
    def keep_opening(flags):
        # A terminal that's closed while it's being opened gives EIO. If its name has gone by then,
        # O_CREAT gives EACCES, since nobody can create a file in /dev/pts.
        refusals = [errno.ENOENT, errno.EIO] + ([errno.EACCES] if flags & os.O_CREAT else [])
        opened = 0
        while not is_done.is_set():
            try:
                fd = os.open("bench/pump", flags | os.O_NOCTTY)
            except OSError as error:
                assert error.errno in refusals, error
                continue
            assert stat.S_ISCHR(os.fstat(fd).st_mode), f"flags {flags:o} opened a plain file"
            os.close(fd)
            opened += 1
        return opened

    ways = [os.O_RDWR, os.O_RDWR | os.O_CREAT,
            os.O_WRONLY | os.O_CREAT | os.O_TRUNC, os.O_WRONLY | os.O_CREAT | os.O_APPEND]
    requests = ["reconnect pump", "hangup pump and reconnect pump", "hangup pump for 2ms", "hangup pump"]
    is_done = threading.Event()
    with serving("at 0s hangup pump") as bench, concurrent.futures.ThreadPoolExecutor(len(ways)) as pool:
        clients = [pool.submit(keep_opening, flags) for flags in ways]
        try:
            with Control() as control:
                for request in requests * 40:
                    time.sleep(0.005)
                    control.tell(request)
        finally:
            is_done.set()
            opened = [client.result() for client in clients]
    assert all(opened) and bench.returncode == 0
    assert os.listdir("bench") == ["transcript.txt"]


run_tests(globals())
