#!/usr/bin/env python3
"""Runs real commands under the built program, $PROGRAM. slow/judged_runs.py has longer ones."""
import os
import pty
import re
import resource
import shlex
import signal
import subprocess
import sys
import time

sys.dont_write_bytecode = True
from camera import new_frame

PROGRAM = os.environ["PROGRAM"]
CAMERA = shlex.join([sys.executable, os.path.join(os.path.dirname(__file__), "camera.py")])
NO_BUFFERS = "unreleased: the command had no buffers\n"


def run(*arguments, **setup):
    return subprocess.run([PROGRAM, *arguments], capture_output=True, text=True,
                          errors="surrogateescape", timeout=40, **setup)


def script(text, *options):
    return run(*options, "--", "sh", "-c", text)


def expect_no_buffers(done, stdout="", failure=None):
    stderr = NO_BUFFERS + (f"unreleased: the command {failure}\n" if failure else "")
    assert (done.returncode, done.stdout, done.stderr) == (2, stdout, stderr), done


def wait_until(condition):
    deadline = time.monotonic() + 20
    while not condition():
        assert time.monotonic() < deadline
        time.sleep(0.02)


def the_command_is_word_for_word():
    words = ["--all", "a b", "--", "", "$HOME", "*", "\udcff", "--help"]
    expect_no_buffers(run("--", "printf", r"%s\n", *words), "\n".join(words) + "\n")


def failures_are_named():
    expect_no_buffers(run("--", "false"), failure="exited with 1")
    expect_no_buffers(script("kill -9 $$"), failure="was killed by signal 9")
    for name in ["no-such-program", "/", ""]:
        done = run("--", name)
        assert done.returncode == 2 and done.stdout == "", done
        assert re.fullmatch(f"unreleased: couldn't run {name}: .+\n", done.stderr), done


def a_wrong_command_line_starts_nothing():
    for line in ["--", "123 -- touch x", "--for 5s -- touch x", "--warm-up 2s 123"]:
        assert run(*line.split()).returncode == 2 and not os.path.exists("x"), line


def the_command_gets_what_the_tool_got():
    probe = [sys.executable, "-c", """if True:
        import os, resource, signal
        print(os.getcwd(), os.getpgrp(), sorted(os.environb.items()), os.listdir("/proc/self/fd"))
        print(resource.getrlimit(resource.RLIMIT_NOFILE), signal.pthread_sigmask(signal.SIG_BLOCK, []))
        print(signal.getsignal(signal.SIGINT), signal.getsignal(signal.SIGTERM), input())
    """]
    setup = dict(
        cwd="/",
        env={**os.environ, "STET_CAMERA": "a b\udcff", "odd.name": ""},
        input="a line\n",
        pass_fds=[os.dup2(os.open("/dev/null", os.O_RDONLY), 90)],
        preexec_fn=lambda: resource.setrlimit(resource.RLIMIT_NOFILE, (100, 200)),
    )
    expect_no_buffers(run("--", *probe, **setup), subprocess.check_output(probe, text=True, **setup))


def the_tool_keeps_no_inherited_buffer():
    frame = os.dup2(new_frame("handed-down"), 5)
    os.pwrite(frame, b"a frame\n", 0)
    text = "head -n 1 <&5; head -n 1; exec 5<&-; sleep 1; ls -l /proc/$$/fd /proc/$PPID/fd"
    done = run("--", "sh", "-c", text, input="a line\n", pass_fds=[frame])
    assert done.stdout.startswith("a frame\na line\n") and "handed-down" not in done.stdout, done


def the_tool_keeps_no_buffer_that_is_its_input():
    frame = new_frame("handed-down")
    os.pwrite(frame, b"a frame\n", 0)
    done = run("--", "sh", "-c", "head -n 1; exec <&-; sleep 1; ls -l /proc/$PPID/fd", stdin=frame)
    assert done.stdout.startswith("a frame\n") and "handed-down" not in done.stdout, done


def an_exit_ends_a_long_pause():
    expect_no_buffers(script("sleep 0.2", "--every", "1h"))


def a_stopped_command_is_waited_for():
    expect_no_buffers(script("(sleep 1; kill -CONT $$) & kill -STOP $$; echo on"), "on\n")


def orphans_are_reaped_at_once():
    text = """for _ in $(seq 300); do (sleep 0.2 & echo $!); done > pids
              for pid in $(cat pids); do while [ -e /proc/$pid ]; do sleep 0.05; done; done"""
    expect_no_buffers(script(text, "--every", "1h"))


def the_tools_older_children_are_not_watched():
    text = f'{CAMERA} pool 3 > /dev/null 2>&1 & exec "$0" -- sleep 4'
    expect_no_buffers(subprocess.run(["sh", "-c", text, PROGRAM], capture_output=True, text=True))


def a_daemons_leak_is_judged_before_it_exits():
    done = script(f"""({CAMERA} mapping 6 & echo $! > pid)
                      while [ -e /proc/$(cat pid) ]; do sleep 0.1; done; exit 7""")
    assert (done.returncode, done.stderr) == (1, ""), done
    assert re.match(r"The command ran for .* s, and is judged from .* s to .* s\.\nWatched", done.stdout), done
    assert re.findall(r"Overdue at (\w+)", done.stdout) == ["encoder"], done
    assert done.stdout.endswith("\n\nWarning: the command exited with 7\n"), done


def a_healthy_camera_is_clean():
    done = script(f"{CAMERA} pool 5")
    assert (done.returncode, done.stderr) == (0, "") and "4 at first, 0 new" in done.stdout, done


def a_long_wind_down_takes_little_memory():
    holder = """if True:
        import os, time
        from camera import map_frame, new_frame
        for _ in range(10_000):
            frame = new_frame()
            map_frame(frame)
            os.close(frame)
        time.sleep(12)
    """
    done = run("--every", "1ms", "--wind-down", "8s", "--", sys.executable, "-Bc", holder,
               cwd=os.path.dirname(__file__))
    assert "Alive at the end: 10,000 buffers" in done.stdout, done

    # Keeping whole samples took over 300 MB.
    peak_kib = resource.getrusage(resource.RUSAGE_CHILDREN).ru_maxrss
    assert peak_kib < 100_000, peak_kib


def sigterm_is_passed_on_and_descendants_run_on():
    tool = subprocess.Popen([PROGRAM, "--", "sh", "-c", "sleep 30 2>&- & echo $!; wait"],
                            stdout=subprocess.PIPE, stderr=subprocess.PIPE, text=True)
    sleeper = int(tool.stdout.readline())
    try:
        tool.terminate()
        assert tool.wait(10) == 2
        assert tool.stderr.read() == NO_BUFFERS + "unreleased: the command was killed by signal 15\n"
        time.sleep(0.2)
        assert ") S " in open(f"/proc/{sleeper}/stat").read()
    finally:
        os.kill(sleeper, signal.SIGKILL)


def ctrl_c_is_left_to_the_command():
    text = """trap 'echo >> interrupts' INT; read line < /dev/tty; echo "$line" > typed
              until [ -e finish ]; do sleep 0.05; done; exit 7"""
    pid, terminal = pty.fork()
    if pid == 0:
        signal.signal(signal.SIGINT, signal.SIG_DFL)
        os.execv(PROGRAM, [PROGRAM, "--", "sh", "-c", text])
    os.write(terminal, b"hello\n")
    wait_until(lambda: os.path.exists("typed") and open("typed").read() == "hello\n")
    for count in [1, 2]:
        os.write(terminal, b"\x03")
        wait_until(lambda: os.path.exists("interrupts") and os.path.getsize("interrupts") == count)
        time.sleep(0.5)
    open("finish", "w").close()
    assert os.waitstatus_to_exitcode(os.waitpid(pid, 0)[1]) == 2
    assert os.path.getsize("interrupts") == 2
    shown = b""
    while b"the command exited with 7" not in shown:
        shown += os.read(terminal, 1000)


CASES = [
    the_command_is_word_for_word,
    failures_are_named,
    a_wrong_command_line_starts_nothing,
    the_command_gets_what_the_tool_got,
    the_tool_keeps_no_inherited_buffer,
    the_tool_keeps_no_buffer_that_is_its_input,
    an_exit_ends_a_long_pause,
    a_stopped_command_is_waited_for,
    orphans_are_reaped_at_once,
    the_tools_older_children_are_not_watched,
    a_daemons_leak_is_judged_before_it_exits,
    a_healthy_camera_is_clean,
    a_long_wind_down_takes_little_memory,
    sigterm_is_passed_on_and_descendants_run_on,
    ctrl_c_is_left_to_the_command,
]

# Each case has a process of its own, so that it starts with no buffers.
if len(sys.argv) > 1:
    globals()[sys.argv[1]]()
else:
    for case in CASES:
        subprocess.run([sys.executable, __file__, case.__name__], check=True, timeout=60)
