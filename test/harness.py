"""Helpers for the scripts that drive the built program through real terminals."""
import contextlib
import decimal
import errno
import fcntl
import os
import select
import signal
import socket
import subprocess
import termios
import time

PROGRAM = os.environ["PROGRAM"]

TIOCGEXCL = 0x80045440

# "READ?\r" and "ST 50.000 g\r\n" take this long at 9600 baud.
ON_THE_LINE = 19 / 960

# On an idle machine a reply is a few ms late. This leaves room for the scripts that run alongside.
MAX_LATENESS = 0.1

# The beaker starts at 50 g, and gains 1 g a second while the pump runs.
BENCH = """
liquid water
liquid dye absorbs 10AU at 630nm
vessel stock 100mL holds 100mL dye
vessel beaker 50mL tare 30g holds 20mL water
tube feed from stock to beaker
pump pump on feed max 60mL/min
balance scale under beaker noise 0g settle 100ms
spectrometer spec in beaker at 630nm noise 0AU settle 100ms
"""

IDENTITIES = {"pump": "PRETEND PUMP 1", "scale": "PRETEND BALANCE 1", "spec": "PRETEND SPECTROMETER 1"}


class Late(Exception):
    pass


def wait_until(condition, seconds=20):
    deadline = time.monotonic() + seconds
    while not condition():
        assert time.monotonic() < deadline, "waited too long"
        time.sleep(0.005)


class Port:
    def __init__(self, name):
        self.fd = os.open(f"bench/{name}", os.O_RDWR | os.O_NOCTTY | os.O_NONBLOCK)

    def read_byte(self):
        assert select.select([self.fd], [], [], 20)[0], "no reply"
        return os.read(self.fd, 1)

    def say(self, command):
        os.write(self.fd, command.encode() + b"\r")

    def ask(self, command):
        self.say(command)
        return self.line()

    def is_silent(self, seconds):
        return not select.select([self.fd], [], [], seconds)[0]

    def line(self):
        reply = b""
        while not reply.endswith(b"\r\n"):
            byte = self.read_byte()
            assert byte, "the port hung up"
            reply += byte
        return reply[:-2].decode("latin-1")

    def is_hung_up(self):
        try:
            return self.read_byte() == b""
        except OSError as error:
            return error.errno == errno.EIO

    def lock(self):
        fcntl.ioctl(self.fd, termios.TIOCEXCL)

    def is_locked(self):
        """Root can open a port that's in exclusive mode, so this looks at the flag itself."""
        return any(fcntl.ioctl(self.fd, TIOCGEXCL, bytes(4)))

    def close(self):
        os.close(self.fd)


def lateness_of_a_reply(scale):
    began = time.monotonic()
    assert scale.ask("READ?") == "ST 50.000 g"
    return time.monotonic() - began - ON_THE_LINE


def leads_nowhere(name):
    return os.path.islink(f"bench/{name}") and not os.path.exists(f"bench/{name}")


def connect():
    client = socket.socket(socket.AF_UNIX)
    client.settimeout(20)
    client.connect("bench/control.sock")
    return client


class Control:
    """A client of the control socket that takes its answers a line at a time."""

    def __init__(self):
        self.socket = connect()
        self.answers = self.socket.makefile()

    def __enter__(self):
        return self

    def __exit__(self, *_):
        self.answers.close()
        self.socket.close()

    def say(self, request):
        self.socket.sendall(f"{request}\n".encode())

    def line(self):
        answer = self.answers.readline()
        assert answer.endswith("\n"), "the socket was closed"
        return answer[:-1]

    def ask(self, request):
        self.say(request)
        return self.line()

    def tell(self, request):
        answer = self.ask(request)
        assert answer == "ok", (request, answer)


def tell(*requests):
    """Has each request carried out in turn, on a connection of their own."""
    with Control() as control:
        for request in requests:
            control.tell(request)


def start(lines, *arguments):
    with open("test.lab", "w") as file:
        file.write(BENCH + lines)
    return subprocess.Popen([PROGRAM, "run", "test.lab", *arguments], text=True,
                            stdout=subprocess.PIPE, stderr=subprocess.PIPE)


def start_until_ready(lines=""):
    """Starts the bench with no control software, and returns it once its ports are open."""
    bench = start(lines)
    try:
        greeting = bench.stderr.readline()
        assert "ready" in greeting, greeting
    except BaseException:
        bench.kill()
        raise
    return bench


@contextlib.contextmanager
def serving(lines=""):
    """Runs the bench with no control software, and ends it with SIGTERM."""
    bench = start_until_ready(lines)
    try:
        yield bench
        bench.send_signal(signal.SIGTERM)
        bench.report, errors = bench.communicate(timeout=60)
        if errors.startswith("A task has held its core"):  # A development build says so after 0.1 s.
            raise Late(errors)
        assert errors == "", errors
    finally:
        bench.kill()
        bench.wait()


@contextlib.contextmanager
def held_up(bench):
    """Stops the bench's process, as Ctrl-Z or a busy machine would."""
    bench.send_signal(signal.SIGSTOP)
    os.waitpid(bench.pid, os.WUNTRACED)
    try:
        yield
    finally:
        bench.send_signal(signal.SIGCONT)


def time_of(event):
    """The time of the transcript's one line that has this in it."""
    [line] = [line for line in transcript().splitlines() if event in line]
    return decimal.Decimal(line.split()[0])


def transcript():
    with open("bench/transcript.txt") as file:
        return file.read()


def run_tests(names):
    for name, test in list(names.items()):
        if name.startswith("test_"):
            print(name, flush=True)
            test()
