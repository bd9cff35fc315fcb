#!/usr/bin/env python3
"""Control software for dosing.lab. With --careless, it trusts the pump to stay reachable."""
import os
import re
import select
import sys
import time

TARGET_GRAMS = 5.0


class Instrument:
    def __init__(self, name):
        self.path = os.path.join(os.environ["LABBENCH_DIR"], name)
        self.fd = None

    def try_once(self, command):
        if self.fd is None:
            self.fd = os.open(self.path, os.O_RDWR | os.O_NOCTTY)
        os.write(self.fd, command.encode() + b"\r\n")
        reply = b""
        while not reply.endswith(b"\r\n"):
            if not select.select([self.fd], [], [], 3)[0] or not (more := os.read(self.fd, 100)):
                raise OSError("no reply")
            reply += more
        return reply.decode("latin-1").strip()

    def ask(self, command, pattern):
        """Repeats a command until its reply matches, and reopens the port if it has gone."""
        while True:
            try:
                if match := re.fullmatch(pattern, self.try_once(command)):
                    return match
            except OSError:
                if self.fd is not None:
                    os.close(self.fd)
                self.fd = None
            time.sleep(0.1)


pump, scale, spec = Instrument("pump"), Instrument("scale"), Instrument("spec")


def weigh(status):
    return float(scale.ask("SI", rf"S {status} +(-?[0-9.]+) g")[1])


scale.ask("Z", "Z A")
if "--careless" in sys.argv:
    pump.ask("RUN", "OK")
    while weigh("[SD]") < TARGET_GRAMS - 0.25:
        time.sleep(0.1)
    pump.ask("STOP", "OK")
else:
    # Each dose is a little short, and ends by itself whatever happens to the cable.
    while (missing := TARGET_GRAMS - weigh("S")) > 0.02:
        pump.ask(f"DOSE {missing * 0.9:.3f}", "OK")
        pump.ask("STATUS?", "IDLE .*")

grams, absorbance = weigh("S"), spec.ask("READ?", "ST (.*)")[1]
print(f"dosed {grams:.2f} g, absorbance {absorbance}")
