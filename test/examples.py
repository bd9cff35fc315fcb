#!/usr/bin/env python3
"""The examples in examples/."""
import os
import subprocess
import sys

from harness import PROGRAM, run_tests

EXAMPLES = os.path.join(os.path.dirname(os.path.abspath(__file__)), "..", "examples")


def dose(*options):
    command = [PROGRAM, "run", f"{EXAMPLES}/dosing.lab", sys.executable, f"{EXAMPLES}/dose.py"]
    return subprocess.run(command + list(options), capture_output=True, text=True, timeout=90)


def test_careful_software_passes():
    done = dose()
    assert done.returncode == 0 and done.stdout.count("\nfired ") == 2, done


def test_careless_software_fails():
    done = dose("--careless")
    assert done.returncode == 1 and "MISSED  mass of beaker" in done.stdout, done


run_tests(globals())
