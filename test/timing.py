#!/usr/bin/env python3
"""Checks the budget, the keys, the cursor and the program's speed against the real clock."""
import contextlib
import fcntl
import os
import socket
import statistics
import struct
import subprocess
import sys
import termios
import time

from harness import contents, relay, wait_for

SO_TIMESTAMP = 29
LONGEST_UPDATE = 150

# Fills the screen with new text, or clears it, as fast as it can, and notes when each key arrives.
FLOOD = r"""
import os, sys, threading, time, tty
tty.setraw(0)
columns, rows = os.get_terminal_size()

def flood():
    while True:
        text = os.urandom(columns * rows // 2).hex().encode()
        os.write(1, b"\x1b[2J" * 4096 if "clears" in sys.argv else b"\x1b[H" + text)

threading.Thread(target=flood, daemon=True).start()
with open("arrivals", "w", buffering=1) as arrivals:
    while os.read(0, 1):
        print(time.monotonic(), file=arrivals)
"""

# A busy table, and a form below it in which each key moves the cursor ten columns on.
FORM = r"""
import curses, random

def show(window):
    column = 9
    window.timeout(50)
    while True:
        for cell in range(70):
            window.addstr(cell // 7, cell % 7 * 10, str(random.randint(1000, 9999)))
        if window.getch(20, column) != -1:
            column += 10

curses.wrapper(show)
"""


def full_pipe():
    """Returns the ends of a pipe that stands for a link that has stopped taking bytes."""
    reader, writer = os.pipe()
    os.set_blocking(writer, False)
    with contextlib.suppress(BlockingIOError):
        while True:
            os.write(writer, b"\0" * 4096)
    os.set_blocking(writer, True)
    return reader, writer


def check_budget(rate):
    """The kernel stamps each write, so this script's own delays don't blur the count."""
    ours, theirs = socket.socketpair(socket.AF_UNIX, socket.SOCK_SEQPACKET)
    ours.setsockopt(socket.SOL_SOCKET, SO_TIMESTAMP, 1)
    ours.settimeout(30)
    times = []
    with relay("--rate", str(rate), sys.executable, "-c", FLOOD, stdout=theirs):
        while len(times) < rate * 4:
            data, [(_, _, stamp)], _, _ = ours.recvmsg(65536, 64)
            seconds, micros = struct.unpack("qq", stamp)
            times += [seconds * 1_000_000 + micros] * len(data)
    tightest = min(later - earlier for earlier, later in zip(times, times[rate:]))
    print(f"rate {rate}: one byte more than the budget took at least {tightest} us")
    assert tightest >= 1_000_000


def check_keys(name, link, *options, flood="text"):
    with contextlib.suppress(FileNotFoundError):
        os.remove("arrivals")
    with relay(*options, sys.executable, "-c", FLOOD, flood, stdout=link) as process:
        wait_for("the program", lambda: os.path.exists("arrivals"))
        typed = []
        for _ in range(40):
            time.sleep(0.05)
            typed.append(time.monotonic())
            process.stdin.write(b"k")
        wait_for("the keys", lambda: contents("arrivals").count(b"\n") == len(typed))
    delays = [float(arrival) - at for arrival, at in zip(contents("arrivals").split(), typed)]
    median = statistics.median(delays)
    print(f"keys, {name}: median {median * 1000:.1f} ms, worst {max(delays) * 1000:.1f} ms")
    assert median < 0.1


def check_link_pauses_for_cursor():
    """Only a stay makes this link pause. Where the cursor then is, is tested in src/stays.tests."""
    delays, stays = [], []
    with relay(sys.executable, "-c", FORM, stdout=subprocess.PIPE) as process:
        for key in [b""] + [b"\t"] * 5:
            typed = time.monotonic()
            process.stdin.write(key)
            times = [time.monotonic() for _ in range(300) if process.stdout.read(1)]
            stay, began = max((later - earlier, earlier) for earlier, later in zip(times, times[1:]))
            if key:
                delays.append(began - typed)
                stays.append(stay)
    delay, stay = statistics.median(delays), statistics.median(stays)
    print(f"the cursor: there in {delay * 1000:.0f} ms, for {stay * 1000:.0f} ms")
    assert delay <= 0.5 and stay >= 0.25


def check_stalled_link_loses_nothing():
    reader, writer = full_pipe()
    started = time.monotonic()
    script = "seq 2000000; echo finished; touch done"
    with relay("sh", "-c", script, stdout=writer) as process:
        os.close(writer)
        wait_for("the program", lambda: os.path.exists("done"), seconds=60)
        print(f"15 MB of output took {time.monotonic() - started:.1f} s")
        with os.fdopen(reader, "rb") as link:
            sent = link.read().lstrip(b"\0")
        assert process.wait() == 0
    assert b"finished" in sent and len(sent) < 300, sent


def check_little_is_queued(kind, pace):
    """Unlike full_pipe(), this link has room for minutes of frames. It's read at `pace` bytes a
    second, which is below the rate, and then closed with some still unread."""
    reader, writer = os.pipe() if kind == "pipe" else [end.detach() for end in socket.socketpair()]
    os.set_blocking(reader, False)
    with relay("--rate", "1000", sys.executable, "-c", FLOOD, stdout=writer, stderr=subprocess.DEVNULL) as process:
        os.close(writer)
        taken, started = 0, time.monotonic()
        # With a reader, it runs until the relay has had to start again after a pause.
        while time.monotonic() - started < 3 or (pace and taken < 1500):
            assert time.monotonic() - started < 30, f"the {kind} went idle"
            time.sleep(0.02)
            with contextlib.suppress(BlockingIOError):
                taken += len(os.read(reader, pace // 50))
            [queued] = struct.unpack("i", fcntl.ioctl(reader, termios.FIONREAD, bytes(4)))
            assert queued <= 1000 + LONGEST_UPDATE, f"{queued} bytes in a {kind} that's read at {pace}"
        os.close(reader)
        assert process.wait(30) == 125


check_budget(300)
check_budget(9600)
check_keys("slow link", subprocess.DEVNULL, "--rate", "30")
check_keys("stalled link", full_pipe()[1])
check_keys("largest screen", subprocess.DEVNULL, "--size", "1000x1000", "--rate", "1000000")
check_keys("costly output", subprocess.DEVNULL, "--size", "1000x1000", flood="clears")
check_keys("largest marks", subprocess.DEVNULL, "--size", "1000x1000", "--whole", "1-500", "--log", "501-1000")
check_link_pauses_for_cursor()
check_stalled_link_loses_nothing()
for kind in ("pipe", "socket"):
    for pace in (0, 500):
        check_little_is_queued(kind, pace)
