#!/usr/bin/env python3
"""Stops the relay while a board runs, and checks that the board can save its orders."""
import concurrent.futures
import contextlib
import itertools
import os
import random
import shlex
import signal
import subprocess
import sys
import tempfile
import time

from harness import RELAY, contents, relay, wait_for

# It prints ten lines a second. On SIGHUP it empties its file, runs its argument, and then saves.
BOARD = r"""
import os, signal, sys, time

def save(*_):
    signal.signal(signal.SIGHUP, signal.SIG_IGN)
    with open("orders", "w") as orders:
        exec(sys.argv[1])
        orders.write("saved\n")
    os._exit(0)

signal.signal(signal.SIGHUP, signal.SIG_IGN if sys.argv[1] == "ignore" else save)
with open("pid", "w") as file:
    print(os.getpid(), file=file)
for line in range(300):
    print("busy", line, flush=True)
    time.sleep(0.1)
"""

EXIT_CODES = {"term": -signal.SIGTERM, "hup": -signal.SIGHUP, "int": -signal.SIGINT, "close": 125}


def board(on_hangup):
    return shlex.join([sys.executable, "board.py", on_hangup])


def is_running(pid):
    with contextlib.suppress(ProcessLookupError):
        return contents(f"/proc/{pid}/stat").rpartition(b") ")[2][:1] not in (b"", b"Z")
    return False


class Run:
    """Runs a script that writes the file `pid` when it's ready, and then stops the relay."""

    def __init__(self, script, stop, keys=b""):
        self.what, self.stop = f"{stop}: {script}", stop
        self.folder = tempfile.mkdtemp(dir=".")
        for name, text in [("board.py", BOARD), ("orders", "old\n")]:
            with open(f"{self.folder}/{name}", "w") as file:
                file.write(text)
        self.relay = subprocess.Popen(
            [RELAY, "sh", "-c", script],
            cwd=self.folder,
            stdin=subprocess.PIPE,
            stdout=subprocess.PIPE,
            stderr=subprocess.DEVNULL,
            bufsize=0,
        )
        wait_for(self.what, lambda: self.read("pid").endswith(b"\n"))
        self.pid = int(self.read("pid"))
        if keys:
            self.relay.stdin.write(keys)
            time.sleep(0.3)
        if stop == "close":
            self.relay.stdout.close()
        else:
            self.relay.send_signal(-EXIT_CODES[stop])
        self.stopped = time.monotonic()

    def read(self, name):
        return contents(f"{self.folder}/{name}")

    def expect_end(self, seconds):
        assert self.relay.wait(30) == EXIT_CODES[self.stop], (self.what, self.relay.returncode)
        wait_for(f"the end of {self.what}", lambda: not is_running(self.pid), seconds)
        assert time.monotonic() - self.stopped < seconds, f"too slow: {self.what}"

    def expect_saved(self, seconds):
        self.expect_end(seconds)
        assert self.read("orders") == b"saved\n", (self.what, self.read("orders"))

    def expect_killed(self):
        time.sleep(1)
        assert is_running(self.pid), f"killed too soon: {self.what}"
        self.expect_end(3)


for stop in ("term", "close"):
    Run(f"{board('time.sleep(0.5)')}; echo bye", stop).expect_saved(1.5)
    Run(f"{board('ignore')}; echo bye", stop).expect_killed()
    talker = "trap 'seq 5000; echo saved > orders; exit' HUP; echo $$ > pid; while :; do echo busy; sleep 0.1; done"
    Run(talker, stop).expect_saved(1.5)

LAUNCHERS = [
    "exec {}",
    "{}; echo bye",
    "{} & wait",
    "({}; echo inner); echo outer",
    "({} &); sleep 30",  # The script that started it has long gone.
    "trap 'sleep 0.2; exit' HUP; {} & wait",
    "trap : HUP; {}; echo bye",
    "set -m; {}; echo bye",  # It has a process group of its own.
    "{} | (trap '' HUP; cat)",
]

# What a board may do between emptying its file and saving.
DELAYS = [
    "pass",
    "time.sleep(0.5)",
    "print('convoy left School\\n' * 100_000, flush=True)",
    "os.closerange(0, 3); time.sleep(0.5)",
    "os.fork() and os._exit(0); time.sleep(0.5)",
]


def check(launcher, on_hangup, stop):
    run = Run(launcher.format(board(on_hangup)), stop)
    if on_hangup == "ignore":
        run.expect_killed()
    else:
        run.expect_saved(1.5)


# However it was started and whatever it does first, a board has its time, and no more than it needs.
rng = random.Random(1)
with concurrent.futures.ThreadPoolExecutor(3) as pool:
    cases = itertools.product(LAUNCHERS, DELAYS + ["ignore"])
    for result in [pool.submit(check, *case, rng.choice(list(EXIT_CODES))) for case in cases]:
        result.result()

Run(f"{board('time.sleep(1.6)')}; echo bye", "term").expect_saved(3)

# SIGQUIT gives a board its time too, and the relay then ends by that signal.
script = "trap 'echo saved > orders; exit' HUP; echo ready; while :; do sleep 0.1; done"
with open("link", "wb") as link, relay("sh", "-c", script, stdin=subprocess.DEVNULL, stdout=link) as process:
    wait_for("the board", lambda: b"ready" in contents("link"))
    process.send_signal(signal.SIGQUIT)
    assert process.wait(1.5) == -signal.SIGQUIT and contents("orders") == b"saved\n"

# Ctrl-S has stopped the board's output.
Run(f"exec {board('os.write(1, bytes(100))')}", "term", keys=b"\x13").expect_saved(1.5)

# A job that was set apart from the terminal isn't the board, and is neither waited for nor killed.
for start in ("setsid sh -c '{}' &", "set -m; nohup sh -c '{}' &"):
    run = Run(start.format("echo $$ > job; exec sleep 10") + f" sleep 0.2; {board('pass')}; :", "term")
    run.expect_saved(1.5)
    assert is_running(int(run.read("job"))), run.what
    os.kill(int(run.read("job")), signal.SIGKILL)

# The orphans that the relay adopts don't pile up, and don't change its exit code.
script = "for n in 1 2 3; do (true & echo $! >> orphans); done; sleep 0.5; for n in $(cat orphans); do kill -0 $n && exit 1; done; exit 7"
assert subprocess.run([RELAY, "sh", "-c", script], stdin=subprocess.DEVNULL, capture_output=True).returncode == 7
