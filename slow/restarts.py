#!/usr/bin/env python3
"""Checks what the program says that stopping real processes would free. It then stops each blamed
process, to see that it does. Each camera is watched for 10 s."""
import os
import re
import signal
import subprocess
import sys
import time

sys.dont_write_bytecode = True
from rig import (LARGE, case, cases, hand_over, hang, keeps_mapped, keeps_open, leave_mapped, new_frame,
                 received, releases, run, run_cases, running, start_stage)


def has_a_pool(source):
    for frame in [new_frame("out") for _ in range(8)][:4]:
        leave_mapped(frame)
    keeps_mapped(source)


def has_scratch(source):
    new_frame("scratch")
    keeps_open(source)


def forks_after_two(source):
    frames = received(source)
    next(frames), next(frames)
    time.sleep(0.5)
    if os.fork() == 0:
        hang()
    keeps_open(source)


def camera(stages):
    """Each stage is a name, what it does, and how many frames it's sent."""
    links = [(start_stage(name, work), count) for name, work, count in stages]
    time.sleep(1.5)
    for link, count in links:
        for _ in range(count):
            hand_over(new_frame(size=LARGE), link, hold=0.1)
    hang()


def alive_in(group):
    """Names every process, since a stopped one's child is no longer capture's descendant."""
    pids = subprocess.check_output(["pgrep", "-g", str(group)], text=True).split()
    return int(re.search(r"Alive at the end: (\d+) ", run("--for", "1ms", *pids).text)[1])


def stop(pid):
    os.kill(pid, signal.SIGKILL)
    while ") Z " not in open(f"/proc/{pid}/stat").read():
        time.sleep(0.01)


def check(stages, expected, options=()):
    """`expected` has the rest of each line that begins with "Overdue at" or "Stopping"."""
    with running(camera, stages) as capture:
        report = run(*options, capture).expect(3 if expected else 0)
        text = report.text
        assert report.find(r"^(?:Overdue at|  Stopping) (.*)") == expected, report
        assert ("No buffer is overdue." in text) == (not expected), report

        promised = re.findall(r"\(pid (\d+)\).*\n  Kept alive.*\n  Stopping it would free (\d+) ", text)
        assert len(promised) == text.count("Stopping it"), report
        for pid, count in promised:
            before = alive_in(capture)
            stop(int(pid))
            assert before - alive_in(capture) == int(count), report


@case
def stopping_a_writer_frees_its_lost_frame():
    check([(b"writer", keeps_open, 1)], ["writer: 1 buffer, 3.0 MiB", "it would free 1 buffer, 3.0 MiB"])


@case
def stopping_an_encoder_frees_its_own_pool_too():
    check([(b"encoder", has_a_pool, 5)],
          ["encoder: 5 buffers, 15.0 MiB", "it would free 13 buffers, 23.0 MiB"])


@case
def each_blamed_stage_has_its_own_figure():
    check([(b"encoder", keeps_mapped, 4), (b"writer", keeps_open, 2)],
          ["encoder: 4 buffers, 12.0 MiB", "it would free 4 buffers, 12.0 MiB",
           "writer: 2 buffers, 6.0 MiB", "it would free 2 buffers, 6.0 MiB"])


@cases(brief=([], 5), all=(["--all"], 7))
def a_stages_figure_is_for_all_its_blamed_processes(options, shown):
    them = ["thumbnailer, in 7 processes: 7 buffers, 21.0 MiB", "them would free 14 buffers, 28.0 MiB"]
    each = ["thumbnailer: 1 buffer, 3.0 MiB", "it would free 2 buffers, 4.0 MiB"]
    check([(b"thumbnailer", has_scratch, count) for count in [1] * 7 + [0]], them + each * shown, options)


@case
def a_childs_copies_are_not_freed():
    check([(b"writer", forks_after_two, 3)],
          ["writer: 3 buffers, 9.0 MiB", "it would free 1 buffer, 3.0 MiB"])


@case
def a_healthy_stage_has_no_figure():
    check([(b"encoder", releases, 5)], [])


run_cases()
