#!/usr/bin/env python3
"""Runs real camera tests under the built program, $PROGRAM, for about 10 s each. With -v, prints the
reports. As `judged_runs.py camera WORD...`, it's the camera itself."""
import collections
import os
import re
import shlex
import signal
import socket
import subprocess
import sys
import tempfile
import time

sys.dont_write_bytecode = True
sys.path.insert(0, os.path.join(os.path.dirname(__file__), "..", "test"))
from camera import FRAME_BYTES, PR_SET_NAME, libc, map_frame, received, start_stage

CAMERA = shlex.join([sys.executable, os.path.abspath(__file__), "camera"])


def new_frame(name="frame"):
    frame = os.memfd_create(name)
    os.ftruncate(frame, 3 << 20)
    return frame


def hold_and_pass(frame, link):
    time.sleep(0.025)
    if link:
        socket.send_fds(link, [b"f"], [frame])
    os.close(frame)


def ring(source):
    frames = collections.deque()
    for frame in received(source):
        frames.append(frame)
        if len(frames) > 45:
            os.close(frames.popleft())


def writer(source):
    for _ in range(8):
        new_frame("spare")
    for frame in received(source):
        hold_and_pass(frame, None)
    time.sleep(3)


def encoder(source, output, words):
    kept = []
    for frame in received(source):
        if "leaks" in words:
            kept.append(map_frame(frame))
        hold_and_pass(frame, output)
    for address in kept * ("tidies" in words):
        libc.munmap(address, FRAME_BYTES)
        time.sleep(0.4 / len(kept))


def camera(seconds, *words):
    output = None
    if "ring" in words:
        output = start_stage(b"prerecord", ring)
    if "writer" in words:
        output = start_stage(b"writer", writer)
    link = start_stage(b"encoder", lambda source: encoder(source, output, words))
    if output:
        output.close()

    libc.prctl(PR_SET_NAME, b"capture")
    began = time.monotonic()
    for tick in range(int(30 * float(seconds))):
        time.sleep(max(0, began + tick / 30 - time.monotonic()))
        hold_and_pass(new_frame(), link)
    link.close()
    for _ in range(2 if output else 1):
        os.wait()


if sys.argv[1:2] == ["camera"]:
    sys.exit(camera(*sys.argv[2:]))


def is_near(found, expected, margin):
    return all(abs(float(a) - b) <= margin for a, b in zip(found, expected, strict=True))


def judge(script, code, times, verdicts, warnings=(), options=(), at_8_s=None, afterwards=None):
    """Checks the exit code, the first line's times, the verdicts, the blame and the warnings."""
    with tempfile.TemporaryFile("w+") as output:
        command = [os.environ["PROGRAM"], *options, "--", "sh", "-c", script]
        tool = subprocess.Popen(command, stdout=output, process_group=0,
                                preexec_fn=lambda: signal.signal(signal.SIGINT, signal.SIG_DFL))
        if at_8_s:
            time.sleep(8)
            at_8_s(tool.pid)
        tool.wait(30)
        if afterwards:
            afterwards(tool.pid)
        output.seek(0)
        report = output.read()
    if "-v" in sys.argv:
        print(report, flush=True)

    given = re.findall(r"(?m)^Warning: (.*)", re.sub(r" \(pid \d+\)", "", report))
    assert tool.returncode == code, (tool.returncode, report)
    assert is_near(re.findall(r"\d+\.\d", report.partition("\n")[0]), times, 0.6), report
    assert re.findall(r'(?m)^".*": (.*)', report) == verdicts, report
    assert re.findall(r"Overdue at (\w+)", report) == ["encoder"] * (code == 1), report
    assert len(given) == len(warnings) and all(map(re.match, warnings, given)), report
    return report


def padded(middle):
    return f"sleep 2; {middle}; sleep 2"


LEAK, USUAL = ["GROWING LEAK"], [10, 3, 7]

report = judge(padded(f"{CAMERA} 6 leaks"), 1, USUAL, LEAK)
counts = re.search(r"(?s)alive +(\d+) .*?\((\d+) at first.*Kept alive: (\d+) by a mapping\n", report)
assert is_near(counts.groups(), [150, 30, 120], 5) and "mapping at 0x" in report, report
freed = re.search(r"by a mapping\n  Stopping it would free (\d+) buffers, (\d+)\.0 MiB\n", report)
assert is_near([freed[1]], [150], 5) and int(freed[2]) == 3 * int(freed[1]), report
judge(padded(f"{CAMERA} 6 leaks tidies"), 1, [10.5, 3, 7.5], LEAK)
judge(padded(f"setsid {CAMERA} 60 leaks & sleep 6; kill -9 -$!"), 1, USUAL, LEAK)
judge(padded(f"pid=$(setsid {CAMERA} 6 leaks > /dev/null & echo $!); "
             "while [ -e /proc/$pid ]; do sleep 0.05; done"), 1, USUAL, LEAK)

for words in ["", "ring"]:
    judge(padded(f"{CAMERA} 6 {words}"), 0, USUAL, ["steady turnover"])
FAILED = ["the command exited with 7"]
judge(padded(f"{CAMERA} 6") + "; exit 7", 3, USUAL, ["steady turnover"], FAILED)
judge(padded(f"{CAMERA} 6 leaks") + "; exit 7", 1, USUAL, LEAK, FAILED)

FILLING = "exec " + shlex.join([sys.executable, "-c", """if True:
    import os, time
    for _ in range(14):
        os.memfd_create("frame")
        time.sleep(0.5)
    time.sleep(4)
"""])
judge(FILLING, 3, [11, 1, 10], ["new buffers, but no steady growth (watch for longer)"])
report = judge(FILLING, 0, [11, 7, 10], ["fixed pool"], options=["--warm-up", "7s"])
assert "(14 at first, 0 new," in report, report

judge(f"{CAMERA} 6 leaks writer", 3, [9, 1, 8], ["fixed pool", "all released"],
      ["encoder exited holding (179|180) buffers"])
judge(f"{CAMERA} 6 leaks writer", 1, [9, 1, 5], LEAK + ["fixed pool"], options=["--wind-down", "4s"])


def stop_both_stages(group):
    stages = subprocess.run(["pgrep", "-lg", str(group)], capture_output=True, text=True).stdout
    os.killpg(group, signal.SIGKILL)
    assert stages.split()[1::2] == ["capture", "encoder"], stages


judge(f"sleep 2; {CAMERA} 60 leaks & wait", 1, [8, 3, 7], LEAK, ["the command was killed by signal 15"],
      at_8_s=lambda tool: os.kill(tool, signal.SIGTERM), afterwards=stop_both_stages)
judge(f"trap 'kill $!; exit 0' INT; sleep 2; {CAMERA} 60 leaks & wait", 1, [8, 3, 7], LEAK,
      at_8_s=lambda tool: os.killpg(tool, signal.SIGINT))

SHORT = padded(f"{CAMERA} 3.5 leaks")
done = subprocess.run([os.environ["PROGRAM"], "--", "sh", "-c", SHORT], capture_output=True, text=True)
assert (done.returncode, done.stdout) == (2, "") and "too little of the run" in done.stderr, done
judge(SHORT, 1, [7.5, 2, 4.5], LEAK, options=["--warm-up", "0s"])
