#!/usr/bin/env python3
"""Runs real camera tests as commands, for about 10 s each. As `judged_runs.py camera SECONDS WORD...`,
it's the camera itself."""
import os
import re
import shlex
import signal
import subprocess
import sys
import tempfile
import time

sys.dont_write_bytecode = True
from rig import (FRAME_BYTES, LARGE, LEAK, POOL, TURNOVER, Report, case, cases, film, libc, map_frame,
                 name_process, new_frame, received, ring, run, run_cases, send, start_stage)

CAMERA = shlex.join([sys.executable, os.path.abspath(__file__), "camera"])
HOLD = 0.025

# How long a padded camera of 6 s runs, and when its span begins and ends.
USUAL = [10, 3, 7]


def writer(source):
    for _ in range(8):
        new_frame("spare", LARGE)
    for frame in received(source):
        time.sleep(HOLD)
        os.close(frame)
    time.sleep(3)


def encoder(source, output, words):
    kept = []
    for frame in received(source):
        if "leaks" in words:
            kept.append(map_frame(frame))
        time.sleep(HOLD)
        if output:
            send(frame, output)
        os.close(frame)
    for address in kept * ("tidies" in words):
        libc.munmap(address, FRAME_BYTES)
        time.sleep(0.4 / len(kept))


def camera(seconds, *words):
    output = None
    if "ring" in words:
        output = start_stage(b"prerecord", ring(45))
    if "writer" in words:
        output = start_stage(b"writer", writer)
    link = start_stage(b"encoder", lambda source: encoder(source, output, words))
    if output:
        output.close()

    name_process(b"capture")
    film(link, HOLD, count=int(30 * float(seconds)))
    link.close()
    for _ in range(2 if output else 1):
        os.wait()


def is_near(found, expected, margin):
    return all(abs(float(a) - b) <= margin for a, b in zip(found, expected, strict=True))


def judge(script, code, times, verdicts, warnings=(), options=(), at_8_s=None, afterwards=None):
    """Checks the exit code, the first line's times, the verdicts, the blame and the warnings."""
    with tempfile.TemporaryFile("w+") as output:
        command = [os.environ["PROGRAM"], *options, "--", "sh", "-c", script]
        tool = subprocess.Popen(command, stdout=output, process_group=0,
                                preexec_fn=lambda: signal.signal(signal.SIGINT, signal.SIG_DFL))
        if at_8_s:
            time.sleep(8)
            at_8_s(tool.pid)
        tool.wait(30)
        if afterwards:
            afterwards(tool.pid)
        output.seek(0)
        report = Report(tool.returncode, output.read())

    assert is_near(re.findall(r"\d+\.\d", report.text.partition("\n")[0]), times, 0.6), report
    blamed = ["encoder"] * (code == 1)
    return report.expect(code, verdicts=verdicts, blamed=blamed, warnings=warnings)


def padded(middle):
    return f"sleep 2; {middle}; sleep 2"


@case
def a_leak_is_reported_as_it_stood_at_the_spans_end():
    report = judge(padded(f"{CAMERA} 6 leaks"), 1, USUAL, [LEAK])
    text = report.text
    counts = re.search(r"(?s)alive +(\d+) .*?\((\d+) at first.*Kept alive: (\d+) by a mapping\n", text)
    assert is_near(counts.groups(), [150, 30, 120], 5) and "mapping at 0x" in text, report
    freed = re.search(r"by a mapping\n  Stopping it would free (\d+) buffers, (\d+)\.0 MiB\n", text)
    assert is_near([freed[1]], [150], 5) and int(freed[2]) == 3 * int(freed[1]), report


@case
def a_leak_that_is_tidied_up_at_shutdown_is_found():
    judge(padded(f"{CAMERA} 6 leaks tidies"), 1, [10.5, 3, 7.5], [LEAK])


@case
def a_leak_that_is_killed_is_found():
    judge(padded(f"setsid {CAMERA} 60 leaks & sleep 6; kill -9 -$!"), 1, USUAL, [LEAK])


@case
def a_daemons_leak_is_found():
    judge(padded(f"pid=$(setsid {CAMERA} 6 leaks > /dev/null & echo $!); "
                 "while [ -e /proc/$pid ]; do sleep 0.05; done"), 1, USUAL, [LEAK])


@cases(plain=[""], with_a_ring=["ring"])
def a_healthy_camera_is_clean(words):
    judge(padded(f"{CAMERA} 6 {words}"), 0, USUAL, [TURNOVER])


@cases(healthy=("", 3, TURNOVER), leaking=("leaks", 1, LEAK))
def a_failed_command_gets_a_warning(words, code, verdict):
    script = padded(f"{CAMERA} 6 {words}") + "; exit 7"
    judge(script, code, USUAL, [verdict], ["the command exited with 7"])


FILLING = "exec " + shlex.join([sys.executable, "-c", """if True:
    import os, time
    for _ in range(14):
        os.memfd_create("frame")
        time.sleep(0.5)
    time.sleep(4)
"""])


@case
def a_pool_that_is_still_filling_needs_a_look():
    judge(FILLING, 3, [11, 1, 10], [re.escape("new buffers, but no steady growth (watch for longer)")])


@case
def a_longer_warm_up_lets_a_pool_fill():
    report = judge(FILLING, 0, [11, 7, 10], [POOL], options=["--warm-up", "7s"])
    assert "(14 at first, 0 new," in report.text, report


@case
def a_leak_that_exits_within_the_span_gets_a_warning():
    judge(f"{CAMERA} 6 leaks writer", 3, [9, 1, 8], [POOL, "all released"],
          ["encoder exited holding (179|180) buffers.*"])


@case
def a_longer_wind_down_finds_a_leak_that_exits_early():
    judge(f"{CAMERA} 6 leaks writer", 1, [9, 1, 5], [LEAK, POOL], options=["--wind-down", "4s"])


def stop_both_stages(group):
    stages = subprocess.run(["pgrep", "-lg", str(group)], capture_output=True, text=True).stdout
    os.killpg(group, signal.SIGKILL)
    assert stages.split()[1::2] == ["capture", "encoder"], stages


@case
def sigterm_is_passed_on_and_the_stages_run_on():
    judge(f"sleep 2; {CAMERA} 60 leaks & wait", 1, [8, 3, 7], [LEAK],
          ["the command was killed by signal 15"],
          at_8_s=lambda tool: os.kill(tool, signal.SIGTERM), afterwards=stop_both_stages)


@case
def ctrl_c_is_left_to_the_command():
    judge(f"trap 'kill $!; exit 0' INT; sleep 2; {CAMERA} 60 leaks & wait", 1, [8, 3, 7], [LEAK],
          at_8_s=lambda tool: os.killpg(tool, signal.SIGINT))


SHORT = padded(f"{CAMERA} 3.5 leaks")


@case
def a_short_run_is_not_judged():
    report = run("--", "sh", "-c", SHORT).expect(2)
    assert report.text == "" and "too little of the run" in report.errors, report


@case
def a_short_run_is_judged_with_no_warm_up():
    judge(SHORT, 1, [7.5, 2, 4.5], [LEAK], options=["--warm-up", "0s"])


if sys.argv[1:2] == ["camera"]:
    camera(*sys.argv[2:])
else:
    run_cases()
