"""A pretend dashboard camera, which passes real memfds from capture to encoder to writer.

usage: python3 camera.py MODE [SECONDS]

  healthy     a new buffer for each frame, which every stage releases
  pool        capture lends out four buffers in turn
  mapping     the encoder closes each descriptor, but never unmaps
  descriptor  the writer never closes a descriptor
"""
import ctypes
import itertools
import mmap
import os
import socket
import sys
import time

FRAME_BYTES = 1 << 20
PR_SET_NAME = 15

# Python's own mmap keeps a copy of the descriptor, so it can't leave just a mapping behind.
libc = ctypes.CDLL(None)
libc.mmap.restype = ctypes.c_void_p
libc.mmap.argtypes = [ctypes.c_void_p, ctypes.c_size_t] + [ctypes.c_int] * 3 + [ctypes.c_long]
libc.munmap.argtypes = [ctypes.c_void_p, ctypes.c_size_t]


def new_frame(name="frame", size=FRAME_BYTES):
    frame = os.memfd_create(name)
    os.ftruncate(frame, size)
    return frame


def map_frame(frame, size=FRAME_BYTES):
    return libc.mmap(None, size, mmap.PROT_READ, mmap.MAP_SHARED, frame, 0)


def received(link):
    while frames := socket.recv_fds(link, 1, 1)[1]:
        yield frames[0]


def capture(mode, seconds, output):
    pool = itertools.cycle([new_frame() for _ in range(4)]) if mode == "pool" else None
    deadline = time.monotonic() + seconds
    while time.monotonic() < deadline:
        frame = os.dup(next(pool)) if pool else new_frame()
        time.sleep(0.03)
        socket.send_fds(output, [b"f"], [frame])
        os.close(frame)
        time.sleep(0.03)


def encoder(mode, source, output):
    for frame in received(source):
        address = map_frame(frame)
        time.sleep(0.04)
        socket.send_fds(output, [b"f"], [frame])
        os.close(frame)
        if mode != "mapping":
            libc.munmap(address, FRAME_BYTES)


def writer(mode, source):
    for frame in received(source):
        time.sleep(0.03)
        if mode != "descriptor":
            os.close(frame)


def start_stage(name, work):
    """Forks a stage, and returns the socket that feeds it. It exits when that closes."""
    feed, source = socket.socketpair()
    if os.fork() == 0:
        feed.close()
        libc.prctl(PR_SET_NAME, name)
        work(source)
        os._exit(0)
    source.close()
    return feed


def main(mode, seconds="30"):
    to_writer = start_stage(b"writer", lambda source: writer(mode, source))
    to_encoder = start_stage(b"encoder", lambda source: encoder(mode, source, to_writer))
    libc.prctl(PR_SET_NAME, b"capture")
    capture(mode, float(seconds), to_encoder)


if __name__ == "__main__":
    main(*sys.argv[1:])
