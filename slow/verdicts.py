#!/usr/bin/env python3
"""Watches real backlogs, rings and pools for 10 s each, and runs one as a command of 60 s. As
`verdicts.py camera`, it's that command."""
import collections
import os
import queue
import random
import string
import sys
import threading
import time

sys.dont_write_bytecode = True
from rig import (FRAME_BYTES, LARGE, LEAK, POOL, TURNOVER, case, cases, film, hand_over, keeps_mapped,
                 leave_mapped, libc, map_frame, name_process, new_frame, received, ring, run, run_cases,
                 send, start_stage, ticks, watch)

# Capture has each frame for this long, unless a case says otherwise.
HOLD = 0.025


def writing(writer, filled=0, **timing):
    """Sends the writer `filled` frames at once, and then one on each tick."""
    link = start_stage(b"writer", writer)
    for _ in range(filled):
        hand_over(new_frame(size=LARGE), link)
    film(link, HOLD, **timing)


def queued(seconds_for):
    def writer(source):
        frames = queue.Queue()

        def work():
            for index, frame in enumerate(iter(frames.get, None)):
                time.sleep(seconds_for(index))
                os.close(frame)

        threading.Thread(target=work, daemon=True).start()
        for frame in received(source):
            frames.put(frame)

    return writer


def unmapping(released, out_of):
    def writer(source):
        mapped = collections.deque()
        for index, frame in enumerate(received(source)):
            mapped.append(map_frame(frame))
            os.close(frame)
            if index % out_of >= out_of - released:
                libc.munmap(mapped.popleft(), FRAME_BYTES)

    return writer


SLOW_WRITER = queued(lambda _: 0.036)


@cases(queued=[SLOW_WRITER], nine_in_ten=[unmapping(9, 10)], two_in_three=[unmapping(2, 3)])
def a_writer_that_falls_behind_is_a_leak(writer):
    watch(writing, writer).expect(1, verdicts=[LEAK], overdue=[])


def expect_about(report, pattern, counts):
    """A busy machine makes each frame's work a little longer, and so the backlog too."""
    found = [int(count) for count in report.find(pattern)]
    assert len(found) == len(counts) and all(abs(a - b) <= b / 4 for a, b in zip(found, counts)), report


@case
def three_writers_that_fall_behind_are_one_leak():
    def camera():
        links = [start_stage(b"writer", queued(lambda _: 0.12)) for _ in range(3)]
        for index in ticks():
            hand_over(new_frame(size=LARGE), links[index % 3], HOLD)

    report = watch(camera).expect(1, verdicts=[LEAK], overdue=[])
    expect_about(report, r"alive +(\d+) buffers", [57])
    expect_about(report, r"held by  writer: (\d+) ", [19] * 3)


@case
def a_backlog_comes_before_its_writers_pool():
    def writer(source):
        for _ in range(8):
            new_frame("refpool", LARGE)
        SLOW_WRITER(source)

    report = watch(writing, writer).expect(1, verdicts=[LEAK, POOL], overdue=[])
    expect_about(report, r'"frame".*\n  alive +(\d+) buffers', [28])
    assert '"refpool": fixed pool\n  alive    8 buffers, 24.0 MiB' in report.text, report


@case
def a_commands_backlog_is_a_leak():
    run("--", sys.executable, os.path.abspath(__file__), "camera").expect(1, verdicts=[LEAK], overdue=[])


@cases(
    one_stall=[lambda index: 1.5 if index == 75 else 0.015],
    regular_stalls=[lambda index: 0.8 if index % 60 == 59 else 0.01],
    wavering=[lambda _: random.uniform(0.005, 0.05)],
)
def a_queue_that_drains_is_a_turnover(seconds_for):
    watch(writing, queued(seconds_for)).expect(0, verdicts=[TURNOVER], overdue=[])


@cases(halving=(30, 15), slowing=(30, 24), doubling=(15, 30))
def a_full_ring_is_a_turnover(rate, final_rate):
    report = watch(lambda: writing(ring(300), filled=300, rate=rate, final_rate=final_rate))
    report.expect(0, verdicts=[TURNOVER], overdue=[])


@cases(doubling=(15, 30), halving=(30, 15), constant=(15, 15))
def losses_beside_a_ring_are_a_leak(rate, final_rate):
    writer = ring(90, loses_every=30)
    report = watch(lambda: writing(writer, filled=100, rate=rate, final_rate=final_rate))
    report.expect(1, verdicts=[LEAK], overdue=[])


def quick_capture(lost, spares):
    def encoder(source):
        for _ in range(spares):
            new_frame(size=LARGE)
        for index, frame in enumerate(received(source)):
            address = map_frame(frame)
            os.close(frame)
            time.sleep(0.025)
            if index not in lost:
                libc.munmap(address, FRAME_BYTES)

    film(start_stage(b"encoder", encoder))


@case
def lost_frames_are_overdue_though_capture_is_never_seen():
    report = watch(quick_capture, range(75, 135), 0)
    report.expect(3, verdicts=["turnover, but some buffers are left behind"],
                  overdue=[r"encoder: 60 buffers, 180\.0 MiB"])
    assert "Kept alive: 60 by a mapping\n" in report.text, report


@case
def an_encoders_own_spares_are_not_overdue():
    watch(quick_capture, [], 8).expect(0, verdicts=[TURNOVER], overdue=[])


def stages_with_one_name(loses_a_spare):
    def third(source):
        seen = []
        for buffer in received(source):
            inode = os.fstat(buffer).st_ino
            time.sleep(0.025)
            if inode not in seen[3:8]:
                os.close(buffer)
            seen.append(inode)

    def second(source):
        mapped = set()
        for buffer in received(source):
            if os.fstat(buffer).st_ino not in mapped:
                mapped.add(os.fstat(buffer).st_ino)
                map_frame(buffer)
            hand_over(buffer, to_third)

    to_third = start_stage(b"camera", third)
    link = start_stage(b"camera", second)
    name_process(b"camera")
    pool = [new_frame("pool", LARGE) for _ in range(8)]
    for buffer in pool:
        send(buffer, link)
    for index in ticks():
        send(pool[7 if loses_a_spare and index == 75 else index % 3], link)


@case
def a_healthy_pool_is_not_blamed_for_its_stages_name():
    watch(stages_with_one_name, False).expect(0, verdicts=[POOL], overdue=[])


@case
def a_loan_that_is_not_returned_is_overdue_though_the_stages_have_one_name():
    report = watch(stages_with_one_name, True)
    report.expect(3, verdicts=["not growing"], overdue=[r"camera: 1 buffer, 3\.0 MiB"])


def random_names():
    def ending():
        return "".join(random.choices(string.ascii_lowercase + string.digits + "_", k=8))

    def encoder(source):
        for _ in range(8):
            leave_mapped(new_frame("refpool" + ending(), LARGE))
        keeps_mapped(source)

    link = start_stage(b"encoder", encoder)
    for _ in ticks(24, rate=2):
        hand_over(new_frame("snapshot" + ending(), 256 << 10), link, HOLD)


@case
def random_names_are_told_apart_by_their_beginnings():
    report = watch(random_names)
    report.expect(1, verdicts=[LEAK, POOL], overdue=["encoder: (18|19|20) buffers, .*"])
    assert "fixed pool\n  alive    8 buffers, 24.0 MiB" in report.text, report


if sys.argv[1:] == ["camera"]:
    name_process(b"capture")
    writing(SLOW_WRITER, count=60 * 30)
else:
    run_cases()
