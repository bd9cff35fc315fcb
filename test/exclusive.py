#!/usr/bin/env python3
"""Exclusive mode never keeps out a later client, and lifting it changes nothing else."""
import itertools
import multiprocessing
import os
import signal
import termios
import time

from harness import IDENTITIES, Control, Port, run_tests, serving


def say_nothing(port):
    port.lock()


def lock_after_the_reply(port):
    port.ask("ID?")
    port.lock()


def leave_half_a_command(port):
    port.lock()
    os.write(port.fd, b"ID")


def make_it_the_controlling_terminal(port):
    os.setsid()
    os.close(os.open(os.ttyname(port.fd), os.O_RDWR))
    port.lock()


def visit(name, behave, leave):
    port = Port(name)
    behave(port)
    leave(port)


def test_a_port_opens_within_a_tenth_of_a_second_however_its_client_ended():
    behaviors = [say_nothing, lock_after_the_reply, leave_half_a_command, make_it_the_controlling_terminal]
    endings = [Port.close, lambda _: os._exit(0), lambda _: os.kill(os.getpid(), signal.SIGKILL)]
    with serving():
        for (behave, leave), name in zip(itertools.product(behaviors, endings), itertools.cycle(IDENTITIES)):
            client = multiprocessing.get_context("fork").Process(target=visit, args=(name, behave, leave))
            client.start()
            client.join()
            assert client.exitcode in [0, -signal.SIGKILL]
            time.sleep(0.1)
            port = Port(name)
            assert not port.is_locked(), (name, behave.__name__)
            assert port.ask("?" if behave is leave_half_a_command else "ID?") == IDENTITIES[name]
            port.close()


def test_a_port_opens_at_once_after_a_client_that_locked_it_and_got_a_reply():
    with serving("goal dye in beaker = 1mL") as bench:
        first = Port("pump")
        first.lock()
        assert first.ask("ID?") == "PRETEND PUMP 1"
        first.close()
        second = Port("pump")
        assert not second.is_locked()
        os.write(second.fd, b"DOSE 1\r")
    assert bench.returncode == 0, bench.report


def test_a_port_opens_at_once_after_a_reply_and_keeps_its_terminal_and_settings():
    # At this speed, a whole reply goes out in the same round of the loop as its command came in.
    with serving("balance fast under beaker baud 4000000"), Control() as control:
        for name, is_fresh in itertools.product(["pump", "fast"], [False, True]):
            if is_fresh:
                control.tell(f"hangup {name} and reconnect {name}")
            port, device = Port(name), os.readlink(f"bench/{name}")
            settings = termios.tcgetattr(port.fd)
            settings[4:6] = [termios.B1200] * 2
            settings[6][termios.VTIME] = 7
            termios.tcsetattr(port.fd, termios.TCSANOW, settings)
            settings = termios.tcgetattr(port.fd)
            for _ in range(30):
                port.lock()
                assert port.ask("ID?").startswith("PRETEND")
                port.close()
                port = Port(name)
                assert not port.is_locked(), name
            assert os.ttyname(port.fd) == device and termios.tcgetattr(port.fd) == settings
            port.close()


run_tests(globals())
