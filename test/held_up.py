#!/usr/bin/env python3
"""A bench whose process is held up catches up, and dates nothing before it was written."""
import itertools
import os
import signal
import time

from harness import Control, Port, connect, held_up, run_tests, serving, start, time_of, transcript, wait_until

# The pump moves 1 mL a second, so two seconds are too many.
GOAL = "goal dye in beaker <= 1mL"


def assert_that_the_pump_ran_too_long(code, report):
    assert time_of('<- "STOP"') - time_of('<- "RUN"') >= 2, transcript()
    assert code == 1 and "MISSED  dye in beaker <= 1mL" in report, report
    assert "late    the bench was held up" in report, report


def test_a_late_stop_is_still_late():
    with serving(GOAL) as bench:
        pump = Port("pump")
        assert pump.ask("RUN") == "OK"
        with held_up(bench):
            time.sleep(2)
            os.write(pump.fd, b"STOP\r")
        assert pump.read_byte() == b"O"
    assert_that_the_pump_ran_too_long(bench.returncode, bench.report)


def test_a_late_stop_is_still_late_if_the_run_ends_at_once():
    with serving(GOAL) as bench:
        pump = Port("pump")
        assert pump.ask("RUN") == "OK"
        with held_up(bench):
            time.sleep(2)
            os.write(pump.fd, b"STOP\r")
            bench.send_signal(signal.SIGTERM)
        bench.wait(20)
    assert_that_the_pump_ran_too_long(bench.returncode, bench.report)


def test_a_live_fault_strikes_no_sooner_than_it_was_sent():
    with serving() as bench, Control() as control:
        control.tell("note before")
        with held_up(bench):
            time.sleep(2)
            control.say("jam pump")
        assert control.line() == "ok"
    assert time_of("jam pump") - time_of("before") >= 2, transcript()


def test_a_cue_fires_on_time_though_the_software_has_exited_meanwhile():
    script = "echo ready; until test -e leave; do sleep 0.05; done; touch left"
    bench = start("at 2s spill beaker 1mL\ngoal spilled = 0mL", "sh", "-c", script)
    assert bench.stdout.readline() == "ready\n"
    wait_until(lambda: "started" in transcript())
    with held_up(bench):
        time.sleep(2)
        open("leave", "w").close()
        wait_until(lambda: os.path.exists("left"))
        time.sleep(0.1)
    assert bench.wait(20) == 1
    assert time_of("spill beaker") == 2 <= time_of("exited with 0"), transcript()


POURS = "".join(f"at {when}s pour 1mL from stock into beaker\n" for when in ["1", "1.001", "1.4"])


def test_a_run_with_no_software_ends_on_time():
    for ending, is_signaled in itertools.product(["at 1s finish", "limit 1s"], [False, True]):
        with serving(POURS + ending) as bench:
            with held_up(bench):
                time.sleep(1.5)
                if is_signaled:
                    bench.send_signal(signal.SIGTERM)
            bench.wait(20)
        assert "The bench at 1.000 s" in bench.report and bench.report.count("unused") == 2, bench.report
        assert time_of("pour") == time_of("was finished") == 1, transcript()


def test_a_live_finish_ends_the_run_in_its_own_millisecond():
    with serving() as bench, connect() as client:
        client.sendall(b"finish\n" + b"read spilled\n" * 2000)
        bench.wait(20)
    assert time_of("cue ") == time_of("was finished"), transcript()


def test_a_command_that_is_dated_after_the_end_still_has_its_aftermath():
    with serving("at 2s finish\naftermath 200ms\ngoal dye in beaker = 0.1mL") as bench:
        with held_up(bench):
            Port("pump").say("DOSE 0.1")
            time.sleep(2.5)
        bench.wait(20)
    assert bench.returncode == 0, bench.report
    assert time_of("was finished") == 2 and time_of('<- "DOSE 0.1"') >= 2.4, transcript()


def test_cues_stay_unused_while_the_bench_waits_for_such_a_command():
    for action, name, command in [("pour all from beaker into stock", "scale", "READ?"), ("hangup pump", "pump", "STOP")]:
        with serving(f"at 1s finish\nat 1.2s {action}\ngoal volume of beaker = 20mL") as bench:
            with held_up(bench):
                Port(name).say(command)
                time.sleep(1.5)
            bench.wait(20)
        assert bench.returncode == 0 and f"unused  at 1.2s {action}" in bench.report, bench.report
        assert time_of(f'<- "{command}"') >= 1.4, transcript()


run_tests(globals())
