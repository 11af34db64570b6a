#!/usr/bin/env python3
"""Watches real backlogs, rings and pools with the built program, $PROGRAM, for 10 s each, and runs one
as a command of 60 s. With -v, prints the reports. As `verdicts.py camera`, it's that command."""
import collections
import os
import queue
import random
import re
import signal
import socket
import string
import subprocess
import sys
import threading
import time

sys.dont_write_bytecode = True
sys.path.insert(0, os.path.join(os.path.dirname(__file__), "..", "test"))
from camera import FRAME_BYTES, PR_SET_NAME, libc, map_frame, received, start_stage


def new_buffer(name="frame", size=3 << 20):
    buffer = os.memfd_create(name)
    os.ftruncate(buffer, size)
    return buffer


def send(buffer, link):
    socket.send_fds(link, [b"f"], [buffer])


def ticks(rates=(30, 30), lead=0.5, seconds=11):
    """Yields the time into the watch. The rate changes evenly over its 10 s."""
    began, due = time.monotonic() + lead, -lead
    while due < seconds:
        time.sleep(max(0, began + due - time.monotonic()))
        yield due
        due += 1 / (rates[0] + (rates[1] - rates[0]) * min(max(due / 10, 0), 1))


def film(stage, work, hold=0.025, filled=0, **timing):
    """Sends the stage `filled` frames at once, and then one on each tick."""
    link = start_stage(stage, work)
    libc.prctl(PR_SET_NAME, b"capture")
    for _ in ticks(**timing):
        for _ in range(filled + 1):
            frame = new_buffer()
            if hold and not filled:
                time.sleep(hold)
            send(frame, link)
            os.close(frame)
        filled = 0


def queued(seconds_for):
    def writer(source):
        frames = queue.Queue()

        def work():
            for index, frame in enumerate(iter(frames.get, None)):
                time.sleep(seconds_for(index))
                os.close(frame)

        threading.Thread(target=work, daemon=True).start()
        for frame in received(source):
            frames.put(frame)

    return writer


if sys.argv[1:2] == ["camera"]:
    sys.exit(film(b"writer", queued(lambda _: 0.036), seconds=60))


def check(done, code, verdicts, overdue):
    if "-v" in sys.argv:
        print(done.stdout, flush=True)
    assert done.returncode == code, done
    assert re.findall(r'(?m)^".*": (.*)', done.stdout) == verdicts, done
    lines = re.findall(r"(?m)^Overdue at (.*)", re.sub(r" \(pid \d+\)", "", done.stdout))
    assert len(lines) == len(overdue) and all(map(re.fullmatch, overdue, lines)), done
    return done.stdout


def watch(camera, code, verdicts, overdue=()):
    """Starts half a second after the camera, and checks the exit code, the verdicts and the blame."""
    pid = os.fork()
    if pid == 0:
        os.setpgid(0, 0)
        try:
            camera()
        finally:
            os.killpg(os.getpid(), signal.SIGKILL)
    time.sleep(0.5)
    done = subprocess.run([os.environ["PROGRAM"], str(pid)], capture_output=True, text=True)
    os.killpg(pid, signal.SIGKILL)
    os.waitpid(pid, 0)
    return check(done, code, verdicts, overdue)


LEAK, STEADY = ["GROWING LEAK"], ["steady turnover"]


def unmapping(released, out_of):
    def writer(source):
        mapped = collections.deque()
        for index, frame in enumerate(received(source)):
            mapped.append(map_frame(frame))
            os.close(frame)
            if index % out_of >= out_of - released:
                libc.munmap(mapped.popleft(), FRAME_BYTES)

    return writer


for writer in [queued(lambda _: 0.036), unmapping(9, 10), unmapping(2, 3)]:
    watch(lambda: film(b"writer", writer), 1, LEAK)

command = [os.environ["PROGRAM"], "--", sys.executable, os.path.abspath(__file__), "camera"]
check(subprocess.run(command, capture_output=True, text=True), 1, LEAK, [])

for seconds_for in [
    lambda index: 1.5 if index == 75 else 0.015,
    lambda index: 0.8 if index % 60 == 59 else 0.01,
    lambda _: random.uniform(0.005, 0.05),
]:
    watch(lambda: film(b"writer", queued(seconds_for)), 0, STEADY)


def ring(size, loses=False):
    def writer(source):
        frames = collections.deque()
        for index, frame in enumerate(received(source)):
            if not (loses and index % 30 == 0):
                frames.append(frame)
            if len(frames) > size:
                os.close(frames.popleft())

    return writer


for rates in [(30, 15), (30, 24), (15, 30)]:
    watch(lambda: film(b"writer", ring(300), filled=300, rates=rates), 0, STEADY)
for rates in [(15, 30), (30, 15), (15, 15)]:
    watch(lambda: film(b"writer", ring(90, loses=True), filled=100, rates=rates), 1, LEAK)


def encoder(lost, spares=0):
    def work(source):
        for _ in range(spares):
            new_buffer()
        for index, frame in enumerate(received(source)):
            address = map_frame(frame)
            os.close(frame)
            time.sleep(0.025)
            if index not in lost:
                libc.munmap(address, FRAME_BYTES)

    return work


report = watch(lambda: film(b"encoder", encoder(range(75, 135)), hold=0), 3,
               ["turnover, but some buffers are left behind"], [r"encoder: 60 buffers, 180\.0 MiB"])
assert "Kept alive: 60 by a mapping\n" in report, report
watch(lambda: film(b"encoder", encoder([], spares=8), hold=0), 0, STEADY)


def namesakes(loses_a_spare):
    def third(source):
        seen = []
        for buffer in received(source):
            inode = os.fstat(buffer).st_ino
            time.sleep(0.025)
            if inode not in seen[3:8]:
                os.close(buffer)
            seen.append(inode)

    def second(source):
        mapped = set()
        for buffer in received(source):
            if os.fstat(buffer).st_ino not in mapped:
                mapped.add(os.fstat(buffer).st_ino)
                map_frame(buffer)
            send(buffer, to_third)
            os.close(buffer)

    to_third = start_stage(b"camera", third)
    link = start_stage(b"camera", second)
    libc.prctl(PR_SET_NAME, b"camera")
    pool = [new_buffer("pool") for _ in range(8)]
    for buffer in pool:
        send(buffer, link)
    for index, _ in enumerate(ticks()):
        send(pool[7 if loses_a_spare and index == 75 else index % 3], link)


watch(lambda: namesakes(False), 0, ["fixed pool"])
watch(lambda: namesakes(True), 3, ["not growing"], [r"camera: 1 buffer, 3\.0 MiB"])


def random_names():
    def ending():
        return "".join(random.choices(string.ascii_lowercase + string.digits + "_", k=8))

    def keep_mapped(buffer):
        map_frame(buffer, os.fstat(buffer).st_size)
        os.close(buffer)

    def work(source):
        for _ in range(8):
            keep_mapped(new_buffer("refpool" + ending()))
        for buffer in received(source):
            keep_mapped(buffer)

    link = start_stage(b"encoder", work)
    libc.prctl(PR_SET_NAME, b"capture")
    for _ in ticks((2, 2)):
        snapshot = new_buffer("snapshot" + ending(), 256 << 10)
        time.sleep(0.025)
        send(snapshot, link)
        os.close(snapshot)


report = watch(random_names, 1, LEAK + ["fixed pool"], [r"encoder: (18|19|20) buffers, .*"])
assert "fixed pool\n  alive    8 buffers, 24.0 MiB" in report, report
