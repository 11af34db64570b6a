#!/usr/bin/env python3
"""Watches real cameras whose encoder leaks, for 10 s each, and checks their populations and routes."""
import os
import random
import re
import socket
import string
import sys
import threading
import time

sys.dont_write_bytecode = True
from rig import LARGE, LEAK, POOL, case, cases, map_frame, name_process, new_frame, run_cases, ticks, watch

NOTE = "  note     too quick to follow; order and times are guesses (try a shorter --every)\n"
IN_ORDER = r"route +capture \(\d+ ms\) -> encoder \(keeps\) -> writer \(\d+ ms\),"
QUICK = [("capture", 0.003), ("encoder", 0.012), ("writer", 0.004)]
LOST_BYTES = 256 << 10


def camera(legs, lost_name, frames_per_loss, pooled_name):
    """Sends 30 frames a second along the legs. The encoder unmaps only the pool's buffers."""
    links = {stage: socket.socketpair() for stage, _ in legs}

    def handle(leg, buffer):
        stage, seconds = legs[leg]
        if stage == "encoder" and os.fstat(buffer).st_size == LOST_BYTES:
            map_frame(buffer, LOST_BYTES)
        time.sleep(seconds)
        if leg + 1 < len(legs):
            socket.send_fds(links[legs[leg + 1][0]][0], [bytes([leg + 1])], [buffer])
        os.close(buffer)

    def start(leg, buffer):
        threading.Thread(target=handle, args=(leg, buffer)).start()

    def serve(stage):
        while True:
            leg, buffers, _, _ = socket.recv_fds(links[stage][1], 1, 1)
            start(leg[0], buffers[0])

    first, *others = links
    for stage in others:
        if os.fork() == 0:
            name_process(stage.encode())
            serve(stage)

    name_process(first.encode())
    threading.Thread(target=serve, args=[first]).start()
    pool = [new_frame(pooled_name(n), LARGE) for n in range(8)] if pooled_name else []
    for frame in ticks():
        if pool:
            start(0, os.dup(pool[frame % 8]))
        if frame % frames_per_loss == 0:
            start(0, new_frame(lost_name(frame), LOST_BYTES))


def report_on_leak(legs, lost_name="frame".format, frames_per_loss=1, pooled_name=None, options=()):
    report = watch(camera, legs, lost_name, frames_per_loss, pooled_name, options=options)
    return report.expect(1, verdicts=[LEAK, POOL] if pooled_name else [LEAK], blamed=["encoder"])


@cases(
    idle=([("encoder", 0)], "h264-refpool", "h264-snapshot"),
    numbered=(QUICK, "nv12-pool-{}", "nv12-snapshot-{}"),
    same_name=(QUICK, "frame", "frame"),
    same_but_for_a_number=(QUICK, "cam0", "cam1"),
)
def a_pool_is_apart_from_a_leak(legs, pooled, lost):
    report = report_on_leak(legs, lost.format, 15, pooled.format)
    assert "fixed pool\n  alive    8 buffers, 24.0 MiB" in report.text, report


@cases(mixed=(string.ascii_lowercase + string.digits, 6), hexadecimal=("0123456789abcdef", 8))
def random_names_are_one_leak(alphabet, size):
    report = report_on_leak(QUICK, lambda _: "shm-" + "".join(random.choices(alphabet, k=size)))
    assert NOTE in report.text, report


@case
def frames_that_come_back_to_capture_are_one_leak():
    report_on_leak([(stage, 0.1) for stage in ["capture", "filter", "capture", "encoder"]])


@case
def a_stage_that_lets_go_late_is_after_the_one_that_never_does():
    report = report_on_leak(QUICK[:2] + [("prerecord", 2)], options=["--all"])
    assert "encoder (keeps) -> prerecord" in report.text, report
    assert "prerecord -> encoder" not in report.text, report


@case
def a_short_pause_finds_a_quick_route():
    report = report_on_leak(QUICK, options=["--every", "1ms"])
    assert re.search(IN_ORDER, report.text), report


@case
def a_slow_route_gets_no_note():
    report = report_on_leak([(stage, 0.1) for stage, _ in QUICK])
    assert re.search(IN_ORDER, report.text) and NOTE not in report.text, report


run_cases()
