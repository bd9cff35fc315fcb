#!/usr/bin/env python3
"""The example in examples/, and a bench far larger than a real one."""
import decimal
import os
import re
import subprocess
import sys

from harness import PROGRAM, Port, run_tests, serving

EXAMPLES = os.path.join(os.path.dirname(os.path.abspath(__file__)), "..", "examples")


def dose(*options):
    command = [PROGRAM, "run", f"{EXAMPLES}/dosing.lab", sys.executable, f"{EXAMPLES}/dose.py"]
    return subprocess.run(command + list(options), capture_output=True, text=True, timeout=90)


def test_careful_software_passes():
    done = dose()
    assert done.returncode == 0 and done.stdout.count("\nfired ") == 2, done


def test_careless_software_fails():
    done = dose("--careless")
    assert done.returncode == 1 and "MISSED  mass of beaker" in done.stdout, done


def test_three_hundred_instruments_conserve_twenty_liquids():
    lines = [f"liquid l{n} absorbs 3AU at {400 + 10 * n}nm" for n in range(20)]
    lines += [f"vessel v{n} 10mL holds 9mL l{n % 20}" for n in range(100)]
    for n in range(100):
        lines += [f"tube t{n} from v{n} to v{(n + 1) % 100} volume 0.1mL", f"pump p{n} on t{n}",
                  f"balance b{n} under v{n}", f"spectrometer s{n} in v{n} at 500nm"]
    with serving("\n".join(lines)) as bench:
        for n in range(100):
            pump = Port(f"p{n}")
            os.write(pump.fd, f"DOSE {1 + n % 7}\r".encode())
            pump.close()
        assert Port("s99").ask("READ?").endswith(" AU")
    assert bench.returncode == 0, bench.report

    amounts = re.findall(r"([0-9.]+) mL of (l\d+)", bench.report)
    for n in range(20):
        volumes = [decimal.Decimal(volume) for volume, liquid in amounts if liquid == f"l{n}"]
        assert sum(volumes) == 45, (n, volumes)


run_tests(globals())
