#!/usr/bin/env python3
"""A run whose folder is taken away leaves whatever replaces it alone."""
import itertools
import os
import shutil
import signal
import tempfile

from harness import Control, Port, connect, run_tests, serving, start_until_ready


def start_old_run():
    """Returns a run, and a client that can reach it once its folder has gone."""
    return start_until_ready("at 0s hangup scale\nlimit 30s"), Control()


def test_a_new_run_works_as_if_alone():
    old, client = start_old_run()
    shutil.rmtree("bench")
    with client, serving("goal dye in beaker = 1mL") as new:
        device = os.readlink("bench/pump")
        client.say("hangup pump and reconnect pump and finish")
        assert old.wait(20) == 2
        assert os.readlink("bench/pump") == device and Port("pump").ask("DOSE 1") == "OK"
        connect().close()
    assert new.returncode == 0, new.report


def snapshot():
    """Differs if anything has been made, changed or removed in the folder."""
    if not os.path.lexists("bench"):
        return None
    states = {name: os.lstat(f"bench/{name}") for name in [".", *os.listdir("bench")]}
    return {name: (state.st_ino, state.st_ctime_ns, state.st_size) for name, state in states.items()}


def fill_new_folder():
    """Uses the same names as the old run."""
    os.mkdir("bench")
    for name in ["pump", "scale", "spec", ".spec.link"]:
        os.symlink("/dev/pts/other", f"bench/{name}")
    for name in ["control.sock", "transcript.txt"]:
        with open(f"bench/{name}", "w") as file:
            file.write("mine")


def test_a_run_that_has_lost_its_folder_touches_nothing_and_goes_on_until_a_link_must_change():
    losses = [lambda: shutil.rmtree("bench"), lambda: os.rename("bench", tempfile.mkdtemp(dir="."))]
    events = [("finish", 0), ("spill stock 1mL and finish", 0), ("hangup scale and finish", 0), (signal.SIGTERM, 0),
              ("hangup pump", 2), ("reconnect scale", 2), ("hangup spec and reconnect spec", 2)]
    for lose_folder, is_replaced, (event, code) in itertools.product(losses, [False, True], events):
        shutil.rmtree("bench", ignore_errors=True)
        old, client = start_old_run()
        lose_folder()
        if is_replaced:
            fill_new_folder()
        before = snapshot()
        with client:
            if event is signal.SIGTERM:
                old.send_signal(event)
            else:
                client.say(event)
            _, errors = old.communicate(timeout=60)
        assert snapshot() == before, f"{event} changed the new folder"
        assert old.returncode == code, (event, errors)
        assert errors.endswith("no such file or folder\n") if code == 2 else errors == "", errors


run_tests(globals())
