#!/usr/bin/env python3
"""Sets up real buffers in awkward ways, and checks what the built program, $PROGRAM, sees."""
import os
import re
import resource
import signal
import socket
import subprocess
import sys
import threading
import time
import traceback

sys.dont_write_bytecode = True
from camera import FRAME_BYTES, libc, map_frame, new_frame

PROGRAM = os.environ["PROGRAM"]
PR_SET_DUMPABLE, PR_CAPBSET_DROP, CAP_SYS_PTRACE = 4, 24, 19


def watch(pid, *options):
    done = subprocess.run([PROGRAM, *options, str(pid)], capture_output=True, text=True)
    assert (done.returncode, done.stderr) == (0, ""), done
    return done.stdout


def expect(*parts, length="100ms"):
    report = watch(os.getpid(), "--for", length)
    for part in parts:
        assert part in report, f"expected {part!r} in:\n{report}"


def many_holders_count_once():
    frame = new_frame()
    os.dup(frame), map_frame(frame), map_frame(frame)
    with subprocess.Popen(["cat"], stdin=subprocess.PIPE, pass_fds=[frame]) as child:
        expect("end: 1 buffer, 1.0 MiB.", f"cat (pid {child.pid}): 1 by a descriptor\n",
               f"(pid {os.getpid()}): 1 by a descriptor and a mapping\n")


def a_process_that_is_named_twice_counts_once():
    frame = new_frame()
    own = new_frame()
    with subprocess.Popen(["cat"], stdin=subprocess.PIPE, pass_fds=[frame, own]) as child:
        os.close(own)
        report = watch(child.pid, "--for", "100ms", str(os.getpid()), str(os.getpid()))
    assert "end: 2 buffers, 2.0 MiB." in report, report
    assert re.findall(r"held by .*\(pid (\d+)\): (.*)", report) == [
        (str(child.pid), "2 by a descriptor"), (str(os.getpid()), "1 by a descriptor")], report


def namesakes_stay_distinct():
    for _ in range(3):
        new_frame("a b\n\x1b (deleted)")
    expect("end: 3 buffers, 3.0 MiB.", '"a b\ufffd\ufffd (deleted)": fixed pool')


def a_mapping_outlives_its_descriptor():
    frame = new_frame()
    address = map_frame(frame)
    os.close(frame)
    expect("end: 1 buffer,", "1 by a mapping\n")
    libc.munmap(address, FRAME_BYTES)
    expect("end: 0 buffers,")


def only_unnamed_shared_files_count():
    os.open("log", os.O_CREAT)
    os.unlink("log")
    os.ftruncate(os.open("/dev/shm", os.O_TMPFILE | os.O_RDWR), 4096)
    expect("end: 1 buffer, 4.0 KiB.")


def a_named_semaphore_is_no_buffer():
    # glibc maps it under a temporary name, which it then removes. Only root can see the other one.
    name = f"/unreleased-test-{os.getpid()}".encode()
    libc.sem_open(name, os.O_CREAT, 0o600, 1)
    try:
        if may_follow_mappings():
            expect("end: 0 buffers,")
    finally:
        libc.sem_unlink(name)
    expect("end: 1 buffer,")


def may_follow_mappings():
    return os.path.exists(f"/proc/self/map_files/{os.listdir('/proc/self/map_files')[0]}")


def sparse_files_overflow_nothing():
    for _ in range(5):
        os.ftruncate(new_frame(), 1 << 62)
    expect(f"end: 5 buffers, {5 << 62} B.")


def the_first_thread_may_exit():
    def check():
        try:
            while ") Z " not in open("/proc/self/stat").read():
                time.sleep(0.01)
            expect("end: 1 buffer, 1.0 MiB.")
        except Exception:
            traceback.print_exc()
            os._exit(1)
        os._exit(0)

    new_frame()
    threading.Thread(target=check).start()
    libc.pthread_exit(None)


def ctrl_c_still_gives_a_report():
    frame = new_frame()
    command = [PROGRAM, "--for", "60s", "--history", str(os.getpid())]
    watcher = subprocess.Popen(command, stdout=subprocess.PIPE, text=True)
    time.sleep(2)
    os.close(frame)
    time.sleep(2)
    watcher.send_signal(signal.SIGINT)
    report = watcher.communicate(timeout=20)[0]
    assert watcher.returncode == 0 and re.search(r"from 0 ms, let go by \d+ ms", report), report


def the_watcher_keeps_no_inherited_buffer():
    frame = new_frame()
    command = [PROGRAM, "--for", "3s", str(os.getpid())]
    watcher = subprocess.Popen(command, stdout=subprocess.PIPE, text=True, pass_fds=[frame])
    os.close(frame)
    report = watcher.communicate(timeout=20)[0]
    assert watcher.returncode == 0 and "end: 0 buffers," in report, report


def the_watcher_keeps_nothing_else_open():
    # A socket may have buffers queued in it, and a file may be unlinked later.
    ours, theirs = socket.socketpair()
    given = [theirs.detach(), os.open("named", os.O_CREAT), *os.pipe(), os.dup2(new_frame(), 900)]
    files = {os.readlink(f"/proc/self/fd/{number}") for number in given}
    command = [PROGRAM, "--for", "60s", str(os.getpid())]
    watcher = subprocess.Popen(command, stdout=subprocess.DEVNULL, pass_fds=given)
    try:
        os.close(given[0])
        ours.settimeout(10)
        assert ours.recv(1) == b""
        time.sleep(1)
        watcher.send_signal(signal.SIGSTOP)
        os.waitpid(watcher.pid, os.WUNTRACED)
        folder = f"/proc/{watcher.pid}/fd"
        assert not files & {os.readlink(f"{folder}/{number}") for number in os.listdir(folder)}
    finally:
        watcher.kill()
        watcher.wait()


def the_watcher_is_not_one_of_the_watched():
    # Its parent, which is all that it watches, exits during the watch.
    script = '"$0" --for 10s $$ & sleep 2'
    done = subprocess.run(["sh", "-c", script, PROGRAM], capture_output=True, text=True)
    assert "the processes exited first" in done.stderr, done


def expect_warning(pid, concern, length="1s"):
    command = [PROGRAM, "--for", length, "--patience", "300ms", str(os.getpid())]
    done = subprocess.run(command, capture_output=True, text=True)
    last_lines = rf"overdue\.\n\nWarning: \S+ \(pid {pid}\) {concern}\n\Z"
    assert done.returncode == 3 and re.search(last_lines, done.stdout), done


def a_killed_leaker_gets_a_warning():
    pid = os.fork()
    if pid == 0:
        for _ in range(100):
            new_frame()
            time.sleep(0.03)
        time.sleep(0.2)
        os.kill(os.getpid(), signal.SIGKILL)
    expect_warning(pid, "exited holding 100 buffers, 100.0 MiB, and was still gaining them", "6s")


def a_stalled_socket_gets_a_warning():
    ours, theirs = socket.socketpair()
    os.dup(theirs.fileno())
    for _ in range(40):
        frame = new_frame()
        socket.send_fds(ours, [b"f"], [frame])
        os.close(frame)
    expect_warning(os.getpid(), "has 40 descriptors unread in its sockets, which may be buffers")


def running_out_of_descriptors_gets_a_warning():
    with subprocess.Popen(["cat"], stdin=subprocess.PIPE, stdout=subprocess.PIPE, bufsize=0) as child:
        child.stdin.write(b"x")
        child.stdout.read(1)  # It has loaded its libraries, and has just the standard three open.
        resource.prlimit(child.pid, resource.RLIMIT_NOFILE, (4, 64))
        expect("end: 0 buffers,")
        resource.prlimit(child.pid, resource.RLIMIT_NOFILE, (3, 64))
        expect_warning(child.pid, r"has run out of descriptors \(limit 3\)")


def an_unreadable_process_gets_a_warning():
    # The watcher starts without this right, as an ordinary user's does.
    libc.prctl(PR_CAPBSET_DROP, CAP_SYS_PTRACE, 0, 0, 0)
    with subprocess.Popen(["cat"], stdin=subprocess.PIPE):
        libc.prctl(PR_SET_DUMPABLE, 0, 0, 0, 0)
        expect_warning(os.getpid(), "couldn't be read")


def as_many_buffers_as_a_process_can_map():
    for _ in range(60_000):
        frame = new_frame()
        map_frame(frame)
        os.close(frame)
    expect("end: 60,000 buffers,", "58.6 GiB", "60,000 by a mapping\n", length="2s")


CASES = [
    many_holders_count_once,
    a_process_that_is_named_twice_counts_once,
    namesakes_stay_distinct,
    a_mapping_outlives_its_descriptor,
    only_unnamed_shared_files_count,
    a_named_semaphore_is_no_buffer,
    sparse_files_overflow_nothing,
    the_first_thread_may_exit,
    ctrl_c_still_gives_a_report,
    the_watcher_keeps_no_inherited_buffer,
    the_watcher_keeps_nothing_else_open,
    the_watcher_is_not_one_of_the_watched,
    a_killed_leaker_gets_a_warning,
    a_stalled_socket_gets_a_warning,
    running_out_of_descriptors_gets_a_warning,
    an_unreadable_process_gets_a_warning,
    as_many_buffers_as_a_process_can_map,
]

# Each case has a process of its own, so that it starts with no buffers.
if len(sys.argv) > 1:
    globals()[sys.argv[1]]()
else:
    for case in CASES:
        subprocess.run([sys.executable, __file__, case.__name__], check=True, timeout=60)
