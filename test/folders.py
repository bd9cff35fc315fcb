#!/usr/bin/env python3
"""A run whose folder is taken away leaves whatever replaces it alone."""
import os
import shutil

from harness import Port, connect, run_tests, serving, start


def start_old_run():
    """Returns a run, and a client that can reach it once its folder has gone."""
    bench = start("at 0s hangup scale\nlimit 30s")
    assert "ready" in bench.stderr.readline()
    return bench, connect()


def test_a_new_run_works_as_if_alone():
    old, client = start_old_run()
    shutil.rmtree("bench")
    with client, serving("goal dye in beaker = 1mL") as new:
        device = os.readlink("bench/pump")
        client.sendall(b"hangup pump and reconnect pump and finish\n")
        assert old.wait(20) == 2
        assert os.readlink("bench/pump") == device and Port("pump").ask("DOSE 1") == "OK"
        connect().close()
    assert new.returncode == 0, new.report


run_tests(globals())
