"""What the scripts in this folder share: parts of cameras, a way to watch one, and a list of cases.

usage: PROGRAM=tmp/unreleased slow/SCRIPT.py [-v] [--list] [CASE...]

With no case, a script runs them all. With -v, it prints the reports.
"""
import argparse
import collections
import contextlib
import functools
import os
import re
import signal
import socket
import subprocess
import sys
import time
import traceback

sys.path.insert(0, os.path.join(os.path.dirname(__file__), "..", "test"))
from camera import FRAME_BYTES, PR_SET_NAME, libc, map_frame, new_frame, received, start_stage

LARGE = 3 << 20

# A camera starts this long before the watch, which lasts for the default time.
LEAD_SECONDS, WATCH_SECONDS = 0.5, 10

LEAK, TURNOVER, POOL = "GROWING LEAK", "steady turnover", "fixed pool"


def name_process(name):
    libc.prctl(PR_SET_NAME, name)


def hang():
    time.sleep(60)


def ticks(count=450, rate=30, final_rate=None):
    """Yields each index when it's due. The rate changes evenly to the final one during the watch."""
    began, due = time.monotonic(), 0
    for index in range(count):
        time.sleep(max(0, began + due - time.monotonic()))
        yield index
        progress = min(max((due - LEAD_SECONDS) / WATCH_SECONDS, 0), 1)
        due += 1 / (rate + ((final_rate or rate) - rate) * progress)


def send(frame, link):
    socket.send_fds(link, [b"f"], [frame])


def hand_over(frame, link, hold=0):
    if hold:
        time.sleep(hold)
    send(frame, link)
    os.close(frame)


def film(link, hold=0, **timing):
    """Makes a frame on each tick, and hands it over."""
    for _ in ticks(**timing):
        hand_over(new_frame(size=LARGE), link, hold)


def leave_mapped(frame):
    map_frame(frame, os.fstat(frame).st_size)
    os.close(frame)


def keeps_open(source):
    list(received(source))


def keeps_mapped(source):
    for frame in received(source):
        leave_mapped(frame)


def releases(source):
    for frame in received(source):
        os.close(frame)


def ring(size, loses_every=None):
    """Returns a stage that keeps the latest frames."""
    def stage(source):
        frames = collections.deque()
        for index, frame in enumerate(received(source)):
            if not (loses_every and index % loses_every == 0):
                frames.append(frame)
            if len(frames) > size:
                os.close(frames.popleft())

    return stage


class Report:
    """What one run of the program gave. The lists leave out pids."""
    is_printed = False

    def __init__(self, code, text, errors=""):
        self.code, self.text, self.errors = code, text, errors
        self.verdicts = self.find(r'^".*": (.*)')
        self.overdue = self.find(r"^Overdue at (.*)")
        self.blamed = self.find(r"^Overdue at (\w+)")
        self.warnings = self.find(r"^Warning: (.*)")
        if self.is_printed:
            print(text, flush=True)

    def __str__(self):
        return f"exit code {self.code}\n{self.text}{self.errors}"

    def find(self, pattern):
        return re.findall(pattern, re.sub(r" \(pid \d+\)", "", self.text), re.MULTILINE)

    def expect(self, code=None, **lists):
        """Checks the exit code, and that each named list has just one line for each pattern."""
        assert code in (None, self.code), self
        for name, patterns in lists.items():
            lines = getattr(self, name)
            assert len(lines) == len(patterns), f"{name} should be {patterns}: {self}"
            assert all(map(re.fullmatch, patterns, lines)), f"{name} should be {patterns}: {self}"
        return self


def run(*arguments):
    done = subprocess.run([os.environ["PROGRAM"], *map(str, arguments)], capture_output=True, text=True)
    return Report(done.returncode, done.stdout, done.stderr)


@contextlib.contextmanager
def running(camera, *arguments):
    """Forks a camera as "capture", gives its pid once it's time to watch, and then kills its group."""
    pid = os.fork()
    if pid == 0:
        os.setpgid(0, 0)
        try:
            name_process(b"capture")
            camera(*arguments)
            hang()
        except Exception:
            traceback.print_exc()
        finally:
            os.killpg(0, signal.SIGKILL)
    try:
        time.sleep(LEAD_SECONDS)
        yield pid
    finally:
        os.killpg(pid, signal.SIGKILL)
        os.waitpid(pid, 0)


def watch(camera, *arguments, options=()):
    with running(camera, *arguments) as pid:
        return run(*options, pid)


CASES = {}


def case(function):
    CASES[function.__name__] = function


def cases(**variants):
    """Makes a case, named FUNCTION.VARIANT, for each variant's arguments."""
    def add(function):
        for name, arguments in variants.items():
            CASES[f"{function.__name__}.{name}"] = functools.partial(function, *arguments)

    return add


def run_cases():
    parser = argparse.ArgumentParser(description=sys.modules["__main__"].__doc__)
    parser.add_argument("-v", action="store_true", help="print the reports")
    parser.add_argument("--list", action="store_true", help="list the cases, and run none")
    parser.add_argument("names", nargs="*", metavar="CASE", help="run just this, or its variants")
    options = parser.parse_args()
    Report.is_printed = options.v

    chosen = []
    for wanted in options.names or CASES:
        matches = [name for name in CASES if wanted in (name, name.partition(".")[0])]
        chosen += matches or parser.error(f"there's no case {wanted}")
    if options.list:
        return print(*chosen, sep="\n")

    failed = []
    for name in chosen:
        print(name, flush=True)
        try:
            CASES[name]()
        except Exception:
            traceback.print_exc()
            failed.append(name)
    if failed:
        sys.exit("FAILED: " + " ".join(failed))
