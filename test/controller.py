#!/usr/bin/env python3
"""Launching, stopping and judging the control software."""
import os
import signal
import subprocess
import sys

from harness import PROGRAM, run_tests, start, transcript, wait_until

PRELUDE = f"""
import os, signal, sys, time
sys.path.insert(0, {os.path.dirname(os.path.abspath(__file__))!r})
from harness import Port
"""


def launch(lines, code):
    return start(lines, "--", sys.executable, "-c", PRELUDE + code)


def outcome(bench):
    report, errors = bench.communicate(timeout=60)
    assert errors == "", errors
    assert os.listdir("bench") == ["transcript.txt"]
    return bench.returncode, report


def test_the_vessels_decide_and_not_the_exit_code():
    goal = "goal dye in beaker = 5mL +- 0mL"
    code, report = outcome(launch(goal, 'Port("pump").ask("DOSE 5"); sys.exit(3)'))
    assert code == 0 and "exited with 3" in report, report
    code, report = outcome(launch(goal, 'Port("pump").ask("DOSE 6")'))
    assert code == 1 and "(ended at 6 mL)" in report and '<- "DOSE 6"' in report, report


def test_a_shell_finds_the_ports_and_its_last_command_counts():
    script = 'cd / && echo "DOSE 2" > "$LABBENCH_DIR/pump"'
    assert outcome(start("goal dye in beaker = 2mL +- 0mL", "sh", "-c", script))[0] == 0


def test_the_folder_can_be_chosen():
    script = 'cd / && "$PROGRAM" send hangup pump && test ! -e "$LABBENCH_DIR/pump" -a -c "$LABBENCH_DIR/scale"'
    start("", "true").communicate(timeout=20)
    done = subprocess.run([PROGRAM, "run", "--dir", "a/b", "test.lab", "sh", "-c", script], capture_output=True, text=True)
    assert "exited with 0" in done.stdout and "a/b/transcript.txt" in done.stdout, done
    assert os.listdir("a/b") == ["transcript.txt"]


def test_a_crash_leaves_the_pump_running():
    code, report = outcome(launch("goal spilled = 0mL", 'Port("pump").ask("RUN"); os.kill(os.getpid(), 9)'))
    assert code == 1 and "died of signal 9" in report and "(ended at 70 mL)" in report, report


def test_software_that_is_interrupted_can_still_stop_its_pump():
    bench = launch("goal spilled = 0mL", """
pump = Port("pump")
signal.pthread_sigmask(signal.SIG_BLOCK, [signal.SIGTERM])
print(pump.ask("RUN"), flush=True)
signal.sigwait([signal.SIGTERM])
pump.ask("STOP")
""")
    assert bench.stdout.readline() == "OK\n"
    bench.send_signal(signal.SIGINT)
    code, report = outcome(bench)
    assert code == 1 and "met     spilled" in report and "was interrupted" in report, report


def test_software_that_hangs_is_killed_with_its_children():
    script = 'trap "" TERM; sleep 60 & echo $! > child; wait'
    code, report = outcome(start("limit 1s", "sh", "-c", script))
    assert code == 1 and "MISSED  the control software ran past the time limit" in report, report
    assert "sent SIGTERM" in transcript()
    wait_until(lambda: not os.path.exists(f"/proc/{open('child').read().strip()}"))


def test_a_cue_can_finish_a_run_whose_software_never_exits():
    lines = "when dye in beaker >= 0.2mL then finish\ngoal dye in beaker = 1mL +- 0mL"
    code, report = outcome(launch(lines, 'Port("pump").ask("DOSE 1"); time.sleep(60)'))
    assert code == 0 and "after the run was finished" in report, report


def test_software_that_cannot_start():
    bench = start("", "./absent")
    report, errors = bench.communicate(timeout=20)
    assert (bench.returncode, report) == (2, "") and "couldn't start ./absent" in errors, errors
    assert os.listdir("bench") == ["transcript.txt"]


def test_a_shell_that_writes_to_a_hung_up_port_is_told_so_and_can_try_again():
    script = """exec 2> /dev/null; "$PROGRAM" send hangup pump
        echo "DOSE 1" > bench/pump && exit 9
        "$PROGRAM" send reconnect pump; echo "DOSE 2" > bench/pump"""
    code, report = outcome(start("goal dye in beaker = 2mL +- 0mL", "sh", "-c", script))
    assert code == 0 and "exited with 0" in report, report


def test_a_last_command_counts_even_if_the_aftermath_is_short():
    lines = "tube spare from stock to beaker\npump slow on spare baud 50\naftermath 0s"
    code, report = outcome(start(lines, "sh", "-c", "echo RUN > bench/slow"))
    assert code == 1 and "slow was left running" in report, report
    code, report = outcome(launch(lines, 'slow = Port("slow"); slow.ask("RUN"); os.write(slow.fd, b"STOP\\r")'))
    assert code == 0, report


def test_cues_and_pumps_go_on_in_the_aftermath_until_its_time_is_up():
    for lines, command, expected in [
        ("pump last on spare delivers 90%\nwhen dye in beaker >= 0.5mL then hangup last\n"
         "goal dye in beaker = 1.8mL +- 0mL", "DOSE 2", 0),
        ("pump last on spare\nwhen dye in beaker >= 0.25mL then jam last for 500ms\nat 5min spill beaker 1mL\n"
         "goal dye in beaker = 0.5mL +- 0mL\ngoal always spilled = 0mL", "DOSE 1", 0),
        ("pump last on spare max 1mL/h\naftermath 10s\ngoal dye in beaker < 1mL", "RUN", 1),
    ]:
        script = f"echo '{command}' > bench/last; exit 3"
        code, report = outcome(start(f"tube spare from stock to beaker\n{lines}", "sh", "-c", script))
        assert code == expected and ("last was left running" in report) == (expected == 1), report


def test_a_finish_that_comes_after_the_limit_is_too_late():
    code, report = outcome(start("limit 305ms\nat 306ms finish", "sleep", "60"))
    assert code == 1 and "MISSED  the control software ran past the time limit" in report, report


run_tests(globals())
