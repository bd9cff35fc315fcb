#!/usr/bin/env python3
"""The examples in examples/."""
import os
import re
import shlex
import subprocess
import sys
import textwrap

from harness import PROGRAM, run_tests

EXAMPLES = os.path.join(os.path.dirname(os.path.abspath(__file__)), "..", "examples")


def without_times(report):
    return re.sub(r"at [0-9.]+ s", "at some time", report)


def test_the_first_run_is_as_the_readme_shows_it():
    with open(f"{EXAMPLES}/../README.md") as readme, open(f"{EXAMPLES}/first.lab") as scenario:
        page = readme.read()
        assert textwrap.indent(scenario.read(), "    ") in page
    [software] = re.findall(r"tmp/labbench run examples/first.lab (.*)", page)

    def run(software):
        command = [PROGRAM, "run", f"{EXAMPLES}/first.lab", *shlex.split(software)]
        return subprocess.run(command, capture_output=True, text=True, timeout=90)

    done = run(software)
    assert done.returncode == 0 and without_times(textwrap.indent(done.stdout, "    ")) in without_times(page), done
    done = run(software.replace("DOSE 2", "RUN"))
    assert done.returncode == 1 and done.stdout.count("It was lost at") == 2, done


def dose(*options):
    command = [PROGRAM, "run", f"{EXAMPLES}/dosing.lab", sys.executable, f"{EXAMPLES}/dose.py"]
    return subprocess.run(command + list(options), capture_output=True, text=True, timeout=90)


def test_careful_software_passes():
    done = dose()
    assert done.returncode == 0 and done.stdout.count("\nfired ") == 2, done


def test_careless_software_fails():
    done = dose("--careless")
    assert done.returncode == 1 and "MISSED  mass of beaker" in done.stdout, done


run_tests(globals())
