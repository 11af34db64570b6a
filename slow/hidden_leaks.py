#!/usr/bin/env python3
"""Watches real cameras whose leaks are easy to miss, and their healthy twins, for 10 s each."""
import os
import resource
import socket
import sys
import time

sys.dont_write_bytecode = True
from rig import (LARGE, LEAK, TURNOVER, case, cases, film, hand_over, hang, map_frame, new_frame,
                 received, releases, run_cases, start_stage, ticks, watch)


def exiting_encoder(leaks):
    def encoder(source):
        for _ in range(0 if leaks else 8):
            new_frame(size=LARGE)
        for count, frame in enumerate(received(source), 1):
            if leaks or count == 180:
                map_frame(frame)
            os.close(frame)
            if count == 180:
                return

    film(start_stage(b"encoder", encoder), count=180)


@case
def an_encoder_that_leaks_and_exits_gets_a_warning():
    warning = r"encoder exited holding (180 buffers, 540|179 buffers, 537)\.0 MiB.*"
    report = watch(exiting_encoder, True).expect(3, warnings=[warning])
    assert "end: 0 buffers" in report.text, report


@case
def an_encoder_that_exits_with_a_pool_gets_no_warning():
    watch(exiting_encoder, False).expect(0, warnings=[])


def stalled_writer(seconds):
    def writer(source):
        time.sleep(seconds)
        releases(source)
        hang()

    link = start_stage(b"writer", writer)
    for _ in range(40):
        hand_over(new_frame(size=LARGE), link)


@case
def a_stalled_writer_gets_a_warning():
    report = watch(stalled_writer, 15).expect(3, warnings=["writer has 40 descriptors unread.*"])
    assert "end: 0 buffers" in report.text, report


@case
def a_writer_that_catches_up_gets_no_warning():
    watch(stalled_writer, 5.5).expect(0, warnings=[])


@case
def an_encoder_that_is_out_of_descriptors_gets_a_warning():
    def encoder(source):
        resource.setrlimit(resource.RLIMIT_NOFILE, (12, 64))
        while socket.recv_fds(source, 1, 1)[0]:
            pass

    report = watch(lambda: film(start_stage(b"encoder", encoder)))
    report.expect(3, warnings=[r"encoder has run out of descriptors \(limit 12\)"])


def flushing_writer(period, phase, leaker):
    def writer(source):
        batch, due = [], time.monotonic() + phase
        for count, frame in enumerate(received(source)):
            if leaker != "writer" or count % 15:
                batch.append(frame)
            if time.monotonic() >= due:
                due += period
                while batch:
                    os.close(batch.pop())

    def encoder(source):
        for count, frame in enumerate(received(source)):
            if leaker == "encoder" and count % 15 == 0:
                map_frame(frame)
            hand_over(frame, to_writer, hold=0.025)

    to_writer = start_stage(b"writer", writer)
    film(start_stage(b"encoder", encoder))


FLUSHES = dict(every_2_s=(2, 0.55), every_3_s=(3, 1), every_4_s=(4, 2))


@cases(**FLUSHES)
def a_writers_batches_do_not_hide_the_encoders_leak(period, phase):
    report = watch(flushing_writer, period, phase, "encoder")
    report.expect(1, verdicts=[LEAK], blamed=["encoder"], warnings=[])


@cases(**FLUSHES)
def batches_alone_are_a_turnover(period, phase):
    watch(flushing_writer, period, phase, None).expect(0, verdicts=[TURNOVER], blamed=[], warnings=[])


@cases(**FLUSHES)
def a_writer_that_leaves_frames_out_of_its_batches_is_blamed(period, phase):
    report = watch(flushing_writer, period, phase, "writer").expect(blamed=["writer"], warnings=[])
    assert report.code in (1, 3) and TURNOVER not in report.text, report


def hung_snapshots():
    def snapshot(count):
        for _ in range(count):
            new_frame(size=LARGE)
        hang()

    start_stage(b"snapshot", lambda _: snapshot(8))
    time.sleep(0.75)
    for _ in ticks(24, rate=2):
        start_stage(b"snapshot", lambda _: snapshot(1))


@case
def a_leak_across_new_processes_is_found():
    report = watch(hung_snapshots, options=["--all"]).expect(1, warnings=[])
    assert "snapshot, in 18 processes: 18 buffers, 54.0 MiB" in report.overdue, report
    assert report.text.count("Kept alive: 1 by a descriptor\n") == 18, report


def hung_thumbnailers():
    time.sleep(1.5)
    for _ in ticks(7, rate=3.5):
        link = start_stage(b"thumbnailer", lambda source: (next(received(source)), hang()))
        hand_over(new_frame(size=LARGE), link, hold=0.1)


@case
def hung_workers_come_under_one_total():
    total = r"thumbnailer, in 7 processes: 7 buffers, 21\.0 MiB"
    report = watch(hung_thumbnailers).expect(3, overdue=[total] + ["thumbnailer: .*"] * 5, warnings=[])
    assert report.text.endswith("  ... and 2 more (--all lists them)\n"), report


run_cases()
