#!/usr/bin/env python3
"""Watches real cameras whose leaks are easy to miss, and their healthy twins, with the built program,
$PROGRAM, for 10 s each. With -v, prints the reports."""
import os
import re
import resource
import signal
import socket
import subprocess
import sys
import time

sys.dont_write_bytecode = True
sys.path.insert(0, os.path.join(os.path.dirname(__file__), "..", "test"))
from camera import PR_SET_NAME, libc, map_frame, received, start_stage


def new_frame():
    frame = os.memfd_create("frame")
    os.ftruncate(frame, 3 << 20)
    return frame


def hand_over(frame, link):
    socket.send_fds(link, [b"f"], [frame])
    os.close(frame)


def hang():
    time.sleep(15)


def ticks(count, per_second):
    began = time.monotonic()
    for tick in range(count):
        time.sleep(max(0, began + tick / per_second - time.monotonic()))
        yield tick


def film(link, count=450):
    for _ in ticks(count, 30):
        hand_over(new_frame(), link)


def watch(capture, *arguments, codes, warnings=(), options=()):
    """Starts half a second after `capture`, and checks the exit code and the warnings."""
    pid = os.fork()
    if pid == 0:
        os.setpgid(0, 0)
        try:
            libc.prctl(PR_SET_NAME, b"capture")
            capture(*arguments)
            hang()
        finally:
            os.killpg(os.getpid(), signal.SIGKILL)
    time.sleep(0.5)
    done = subprocess.run([os.environ["PROGRAM"], *options, str(pid)], capture_output=True, text=True)
    os.killpg(pid, signal.SIGKILL)
    os.waitpid(pid, 0)
    if "-v" in sys.argv:
        print(done.stdout, flush=True)

    given = re.findall(r"(?m)^Warning: (.*)", re.sub(r" \(pid \d+\)", "", done.stdout))
    assert len(given) == len(warnings) and all(map(re.match, warnings, given)), done
    assert done.returncode in codes, done
    return done.stdout


def outline(report):
    return re.findall(r'(?m)^".*": (.*)', report), re.findall(r"Overdue at (\w+) \(", report)


def exiting_encoder(leaks):
    def encoder(source):
        for _ in range(0 if leaks else 8):
            new_frame()
        for count, frame in enumerate(received(source), 1):
            if leaks or count == 180:
                map_frame(frame)
            os.close(frame)
            if count == 180:
                return

    film(start_stage(b"encoder", encoder), 180)


report = watch(exiting_encoder, True, codes=[3],
               warnings=["encoder exited holding (180 buffers, 540|179 buffers, 537).0 MiB"])
assert "end: 0 buffers" in report, report
watch(exiting_encoder, False, codes=[0])


def stalled_writer(seconds):
    def writer(source):
        time.sleep(seconds)
        for frame in received(source):
            os.close(frame)
        hang()

    link = start_stage(b"writer", writer)
    for _ in range(40):
        hand_over(new_frame(), link)


report = watch(stalled_writer, 15, codes=[3], warnings=["writer has 40 descriptors unread"])
assert "end: 0 buffers" in report, report
watch(stalled_writer, 5.5, codes=[0])


def exhausted_encoder():
    def encoder(source):
        resource.setrlimit(resource.RLIMIT_NOFILE, (12, 64))
        while socket.recv_fds(source, 1, 1)[0]:
            pass

    film(start_stage(b"encoder", encoder))


watch(exhausted_encoder, codes=[3], warnings=[r"encoder has run out of descriptors \(limit 12\)"])


def flushing_writer(period, phase, leaker):
    def writer(source):
        batch, due = [], time.monotonic() + phase
        for count, frame in enumerate(received(source)):
            if leaker != "writer" or count % 15:
                batch.append(frame)
            if time.monotonic() >= due:
                due += period
                while batch:
                    os.close(batch.pop())

    def encoder(source):
        for count, frame in enumerate(received(source)):
            if leaker == "encoder" and count % 15 == 0:
                map_frame(frame)
            time.sleep(0.025)
            hand_over(frame, to_writer)

    to_writer = start_stage(b"writer", writer)
    film(start_stage(b"encoder", encoder))


for flush in [(2, 0.55), (3, 1), (4, 2)]:
    report = watch(flushing_writer, *flush, "encoder", codes=[1])
    assert outline(report) == (["GROWING LEAK"], ["encoder"]), report
    report = watch(flushing_writer, *flush, None, codes=[0])
    assert outline(report) == (["steady turnover"], []), report
    report = watch(flushing_writer, *flush, "writer", codes=[1, 3])
    assert outline(report)[1] == ["writer"] and "steady turnover" not in report, report


def hung_snapshots():
    def snapshot(count):
        for _ in range(count):
            new_frame()
        hang()

    start_stage(b"snapshot", lambda _: snapshot(8))
    time.sleep(0.75)
    for _ in ticks(24, 2):
        start_stage(b"snapshot", lambda _: snapshot(1))


report = watch(hung_snapshots, codes=[1], options=["--all"])
assert "Overdue at snapshot, in 18 processes: 18 buffers, 54.0 MiB" in report, report
assert report.count("Kept alive: 1 by a descriptor\n") == 18, report


def hung_thumbnailers():
    time.sleep(1.5)
    for _ in ticks(7, 3.5):
        link = start_stage(b"thumbnailer", lambda source: (next(received(source)), hang()))
        frame = new_frame()
        time.sleep(0.1)
        hand_over(frame, link)


report = watch(hung_thumbnailers, codes=[3])
assert "Overdue at thumbnailer, in 7 processes: 7 buffers, 21.0 MiB" in report, report
assert outline(report)[1] == ["thumbnailer"] * 5, report
assert report.endswith("  ... and 2 more (--all lists them)\n"), report
