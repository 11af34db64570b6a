#!/usr/bin/env python3
"""Checks the report's lists of holders on real processes. Each camera is watched for 10 s."""
import re
import sys
import time

sys.dont_write_bytecode = True
from rig import (LARGE, LEAD_SECONDS, POOL, case, cases, hand_over, hang, keeps_open, new_frame, received,
                 run_cases, start_stage, watch)


def send_one_frame(link):
    time.sleep(LEAD_SECONDS + 1)
    hand_over(new_frame(size=LARGE), link, hold=0.2)
    hang()


@case
def the_history_tells_an_exit_from_letting_go():
    def encoder(source):
        next(received(source))
        time.sleep(1)

    report = watch(lambda: send_one_frame(start_stage(b"encoder", encoder)), options=["--history"])
    report.expect(0, verdicts=["all released"], warnings=[])
    endings = report.find(r"^  (\w+) from \d+ ms, (.*) \d+ ms$")
    assert endings == [("capture", "let go by"), ("encoder", "exited by")], report


def readers():
    def reader(count):
        for _ in range(count):
            new_frame("pool")
        hang()

    for count in [1] * 6 + [3]:
        start_stage(b"reader", lambda _: reader(count))


@cases(brief=([], 5), all=(["--all"], 7))
def holders_go_by_their_bytes_and_then_by_pid(options, shown):
    report = watch(readers, options=options).expect(0, verdicts=[POOL])
    assert "alive    9 buffers, 9.0 MiB" in report.text, report
    assert report.find(r"held by  reader: (\d) by a descriptor$") == ["3"] + ["1"] * (shown - 1), report
    pids = [int(pid) for pid in re.findall(r"\(pid (\d+)\): 1 by", report.text)]
    assert pids == sorted(pids), report
    assert ("  ... and 2 more (--all lists them)\n" in report.text) == (shown == 5), report


def seven_stages():
    def passing_to(link):
        return lambda source: [hand_over(frame, link, hold=0.2) for frame in received(source)]

    link = start_stage(b"g", keeps_open)
    for name in "fedcb":
        link = start_stage(name.encode(), passing_to(link))
    start_stage(b"a", lambda _: send_one_frame(link))
    hang()


@cases(brief=([], "... -> c -> d -> e -> f -> g"), all=(["--all"], "a -> b -> c -> d -> e -> f -> g"))
def a_long_succession_is_shortened(options, holders):
    report = watch(seven_stages, options=options)
    report.expect(3, verdicts=["not growing"], overdue=[r"g: 1 buffer, 3\.0 MiB"])
    assert report.text.endswith(f"  {holders}\n"), report


run_cases()
