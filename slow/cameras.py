#!/usr/bin/env python3
"""Watches real cameras with the built program, $PROGRAM, for 10 s each. With -v, prints the reports."""
import os
import random
import re
import signal
import socket
import string
import subprocess
import sys
import threading
import time

sys.dont_write_bytecode = True
sys.path.insert(0, os.path.join(os.path.dirname(__file__), "..", "test"))
from camera import PR_SET_NAME, libc, map_frame

NOTE = "  note     too quick to follow; order and times are guesses (try a shorter --every)\n"
QUICK = [("capture", 0.003), ("encoder", 0.012), ("writer", 0.004)]
POOLED_BYTES, LOST_BYTES = 3 << 20, 256 << 10


def new_buffer(name, size):
    buffer = os.memfd_create(name)
    os.ftruncate(buffer, size)
    return buffer


def camera(legs, lost_name, frames_per_loss, pooled_name):
    """Sends 30 frames a second along the legs. The encoder unmaps only the pool's buffers."""
    links = {stage: socket.socketpair() for stage, _ in legs}

    def handle(leg, buffer):
        stage, seconds = legs[leg]
        if stage == "encoder" and os.fstat(buffer).st_size == LOST_BYTES:
            map_frame(buffer, LOST_BYTES)
        time.sleep(seconds)
        if leg + 1 < len(legs):
            socket.send_fds(links[legs[leg + 1][0]][0], [bytes([leg + 1])], [buffer])
        os.close(buffer)

    def start(leg, buffer):
        threading.Thread(target=handle, args=(leg, buffer)).start()

    def serve(stage):
        while True:
            leg, buffers, _, _ = socket.recv_fds(links[stage][1], 1, 1)
            start(leg[0], buffers[0])

    first, *others = links
    for stage in others:
        if os.fork() == 0:
            libc.prctl(PR_SET_NAME, stage.encode())
            serve(stage)

    libc.prctl(PR_SET_NAME, first.encode())
    threading.Thread(target=serve, args=[first]).start()
    pool = [new_buffer(pooled_name(n), POOLED_BYTES) for n in range(8)] if pooled_name else []
    began = time.monotonic()
    for frame in range(30 * 30):
        time.sleep(max(0, began + frame / 30 - time.monotonic()))
        if pool:
            start(0, os.dup(pool[frame % 8]))
        if frame % frames_per_loss == 0:
            start(0, new_buffer(lost_name(frame), LOST_BYTES))


def watch(legs, lost_name="frame".format, frames_per_loss=1, pooled_name=None, options=()):
    pid = os.fork()
    if pid == 0:
        os.setpgid(0, 0)
        try:
            camera(legs, lost_name, frames_per_loss, pooled_name)
        finally:
            os.killpg(os.getpid(), signal.SIGKILL)
    time.sleep(0.5)
    done = subprocess.run([os.environ["PROGRAM"], *options, str(pid)], capture_output=True, text=True)
    os.killpg(pid, signal.SIGKILL)
    os.waitpid(pid, 0)
    if "-v" in sys.argv:
        print(done.stdout, flush=True)

    verdicts = ["GROWING LEAK"] + ["fixed pool"] * bool(pooled_name)
    assert done.returncode == 1 and re.findall(r'(?m)^".*": (.*)', done.stdout) == verdicts, done
    assert re.findall(r"Overdue at (\w+)", done.stdout) == ["encoder"], done
    return done.stdout


for legs, pooled, lost in [
    ([("encoder", 0)], "h264-refpool", "h264-snapshot"),
    (QUICK, "nv12-pool-{}", "nv12-snapshot-{}"),
    (QUICK, "frame", "frame"),
    (QUICK, "cam0", "cam1"),
]:
    report = watch(legs, lost.format, 15, pooled.format)
    assert "fixed pool\n  alive    8 buffers, 24.0 MiB" in report, report

for alphabet, size in [(string.ascii_lowercase + string.digits, 6), ("0123456789abcdef", 8)]:
    report = watch(QUICK, lambda _: "shm-" + "".join(random.choices(alphabet, k=size)))
    assert NOTE in report, report

watch([(stage, 0.1) for stage in ["capture", "filter", "capture", "encoder"]])

report = watch(QUICK[:2] + [("prerecord", 2)], options=["--all"])
assert "encoder (keeps) -> prerecord" in report and "prerecord -> encoder" not in report, report

IN_ORDER = r"route +capture \(\d+ ms\) -> encoder \(keeps\) -> writer \(\d+ ms\),"
report = watch(QUICK, options=["--every", "1ms"])
assert re.search(IN_ORDER, report), report

report = watch([(stage, 0.1) for stage, _ in QUICK])
assert re.search(IN_ORDER, report) and NOTE not in report, report
