#!/usr/bin/env python3
"""Types at the prompt of a board that never pauses, and times the echoes by the real clock."""
import re
import subprocess
import sys
import time

from harness import ascii_rows, relay

BOARD = r"""
import os, random, select, tty
tty.setraw(0)
typed = b""
while True:
    if select.select([0], [], [], 0)[0]:
        typed += os.read(0, 99)
    rows = b"".join(b"\033[%dH%075d" % (row, random.getrandbits(245)) for row in range(1, 22))
    os.write(1, rows + b"\033[24H> " + typed)
"""
LETTERS = "abcdefghijkl"

with relay(sys.executable, "-c", BOARD, stdout=subprocess.PIPE) as process:
    started, sent, typed, sights = time.monotonic(), "", [], []
    while (now := time.monotonic() - started) < 10 + 2 * len(LETTERS):
        if now >= 10 + 2 * len(typed):
            process.stdin.write(LETTERS[len(typed)].encode())
            typed.append(now)
        time.sleep(0.05)
        sent += process.stdout.read(4096).decode()
        sights.append((time.monotonic() - started, len(sent)))

film = [(at, ascii_rows(re.sub(r"\x1b(\[[\d;?]*)?$", "", sent[:size]))) for at, size in sights]
delays = [
    min((at for at, rows in film if rows[23].startswith(f"> {LETTERS[:count]}")), default=99) - key
    for count, key in enumerate(typed, 1)
]
print("echoes took", " ".join(f"{delay:.2f}" for delay in delays))
assert len(delays) == len(LETTERS) and max(delays) < 1

for row in range(21):
    changes = [at for (_, before), (at, after) in zip(film, film[1:]) if before[row] != after[row]]
    assert all(later - earlier < 15 for earlier, later in zip([0] + changes, changes + [now])), row
