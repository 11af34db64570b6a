#!/usr/bin/env python3
"""Checks what the built program, $PROGRAM, says that stopping real processes would free. It then
stops each blamed process, to see that it does. Each camera is watched for 10 s."""
import os
import re
import signal
import socket
import subprocess
import sys
import time

sys.dont_write_bytecode = True
sys.path.insert(0, os.path.join(os.path.dirname(__file__), "..", "test"))
from camera import PR_SET_NAME, libc, map_frame, new_frame, received, start_stage


def hang():
    time.sleep(60)


def send(link, count):
    for _ in range(count):
        frame = new_frame()
        os.ftruncate(frame, 3 << 20)
        time.sleep(0.1)
        socket.send_fds(link, [b"f"], [frame])
        os.close(frame)


def leave_mapped(frame):
    map_frame(frame, os.fstat(frame).st_size)
    os.close(frame)


def keeps_open(source):
    list(received(source))


def keeps_mapped(source):
    for frame in received(source):
        leave_mapped(frame)


def has_a_pool(source):
    for frame in [new_frame("out") for _ in range(8)][:4]:
        leave_mapped(frame)
    keeps_mapped(source)


def has_scratch(source):
    new_frame("scratch")
    keeps_open(source)


def forks_after_two(source):
    frames = received(source)
    next(frames), next(frames)
    time.sleep(0.5)
    if os.fork() == 0:
        hang()
    keeps_open(source)


def releases(source):
    for frame in received(source):
        os.close(frame)


def camera(stages):
    """Each stage is a name, what it does, and how many frames it's sent."""
    links = [(start_stage(name, work), count) for name, work, count in stages]
    libc.prctl(PR_SET_NAME, b"capture")
    print("ready", flush=True)
    time.sleep(1.5)
    for link, count in links:
        send(link, count)
    hang()


THUMBNAILERS = [(b"thumbnailer", has_scratch, count) for count in [1] * 7 + [0]]
THEM = ["thumbnailer, in 7 processes: 7 buffers, 21.0 MiB", "them would free 14 buffers, 28.0 MiB"]
EACH = ["thumbnailer: 1 buffer, 3.0 MiB", "it would free 2 buffers, 4.0 MiB"]

# The stages, the options, and the lines that begin with "Overdue at" or "Stopping".
CASES = [
    ([(b"writer", keeps_open, 1)], [],
     ["writer: 1 buffer, 3.0 MiB", "it would free 1 buffer, 3.0 MiB"]),
    ([(b"encoder", has_a_pool, 5)], [],
     ["encoder: 5 buffers, 15.0 MiB", "it would free 13 buffers, 23.0 MiB"]),
    ([(b"encoder", keeps_mapped, 4), (b"writer", keeps_open, 2)], [],
     ["encoder: 4 buffers, 12.0 MiB", "it would free 4 buffers, 12.0 MiB",
      "writer: 2 buffers, 6.0 MiB", "it would free 2 buffers, 6.0 MiB"]),
    (THUMBNAILERS, [], THEM + EACH * 5),
    (THUMBNAILERS, ["--all"], THEM + EACH * 7),
    ([(b"writer", forks_after_two, 3)], [],
     ["writer: 3 buffers, 9.0 MiB", "it would free 1 buffer, 3.0 MiB"]),
    ([(b"encoder", releases, 5)], [], []),
]


def watch(*arguments):
    return subprocess.run([os.environ["PROGRAM"], *arguments], capture_output=True, text=True)


def alive_in(group):
    """Names every process, since a stopped one's child is no longer capture's descendant."""
    pids = subprocess.check_output(["pgrep", "-g", str(group)], text=True).split()
    return int(re.search(r"Alive at the end: (\d+) ", watch("--for", "1ms", *pids).stdout)[1])


def stop(pid):
    os.kill(pid, signal.SIGKILL)
    while ") Z " not in open(f"/proc/{pid}/stat").read():
        time.sleep(0.01)


def check(capture, options, expected):
    done = watch(*options, str(capture))
    report = done.stdout
    lines = re.findall(r"(?m)^(?:Overdue at|  Stopping) (.*)", re.sub(r" \(pid \d+\)", "", report))
    assert lines == expected and done.returncode == (3 if expected else 0), done
    assert ("No buffer is overdue." in report) == (not expected), report

    promised = re.findall(r"\(pid (\d+)\).*\n  Kept alive.*\n  Stopping it would free (\d+) ", report)
    assert len(promised) == report.count("Stopping it"), report
    for pid, count in promised:
        before = alive_in(capture)
        stop(int(pid))
        assert before - alive_in(capture) == int(count), report


if len(sys.argv) > 1:
    sys.exit(camera(CASES[int(sys.argv[1])][0]))

for index, (_, options, expected) in enumerate(CASES):
    command = [sys.executable, __file__, str(index)]
    with subprocess.Popen(command, stdout=subprocess.PIPE, process_group=0) as capture:
        try:
            capture.stdout.readline()
            time.sleep(0.5)
            check(capture.pid, options, expected)
        finally:
            os.killpg(capture.pid, signal.SIGKILL)
