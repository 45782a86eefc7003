#!/usr/bin/env python3
"""Runs the relay on a real terminal, and checks its modes, its size and how it ends."""
import fcntl
import os
import random
import signal
import struct
import subprocess
import termios

from harness import RELAY, contents, wait_for


class Session:
    def __init__(self, script, *options, columns=100):
        self.master, self.slave = os.openpty()
        os.set_blocking(self.master, False)
        self.resize(columns, 30)
        self.modes = termios.tcgetattr(self.slave)
        self.output = b""
        self.relay = subprocess.Popen(
            [RELAY, *options, "sh", "-c", script],
            stdin=self.slave,
            stdout=self.slave,
            start_new_session=True,
            preexec_fn=lambda: fcntl.ioctl(0, termios.TIOCSCTTY, 0),
        )

    def __enter__(self):
        return self

    def __exit__(self, *_):
        self.relay.kill()
        self.relay.wait()

    def resize(self, columns, rows):
        fcntl.ioctl(self.master, termios.TIOCSWINSZ, struct.pack("4H", rows, columns, 0, 0))

    def has_sent(self, text):
        try:
            self.output += os.read(self.master, 4096)
        except BlockingIOError:
            pass
        return text in self.output

    def expect(self, text):
        wait_for(text, lambda: self.has_sent(text))

    def expect_end(self, code):
        assert self.relay.wait(30) == code, self.relay.returncode
        assert termios.tcgetattr(self.slave) == self.modes, "the terminal wasn't restored"


# Every byte reaches the program as it was typed, and the terminal adds none to the output.
with Session("stty raw -echo; printf 'a\\r\\nready\\r\\n'; head -c 256 > keys; exit 7") as session:
    session.expect(b"a\r\nready")
    os.write(session.master, bytes(range(256)))
    session.expect_end(7)
    assert contents("keys") == bytes(range(256))

# The program has the terminal's size, and hears of a new one. Ctrl-C is the program's too.
with Session("trap 'stty size' WINCH; stty size; while :; do sleep 0.1; done") as session:
    session.expect(b"30 100")
    session.resize(50, 12)
    session.expect(b"12 50")
    os.write(session.master, b"\x03")
    session.expect_end(128 + signal.SIGINT)

with Session("echo ready; read line; stty size", "--size", "40x5") as session:
    session.expect(b"ready")
    session.output = b""
    session.resize(50, 12)
    session.expect(b"ready")  # A resize may have spoiled the screen, so it's sent again.
    os.write(session.master, b"\r")
    session.expect(b"5 40")
    session.expect_end(0)

# Of a terminal that's wider than a screen can be, the program gets the first 1,000 columns.
with Session("stty size > size", columns=1200) as session:
    session.expect_end(0)
    assert contents("size") == b"30 1000\n"

# An urgent region goes first both before and after a resize.
with Session("printf 'routine\\033[9Halert\\033[12H'; read line", "--urgent", "9") as session:
    for columns in (50, 120, 80):
        session.expect(b"routine")
        assert b"alert" in session.output.partition(b"routine")[0], session.output
        session.output = b""
        session.resize(columns, 20)

# When the relay is stopped or its terminal goes away, the program is hung up on.
HANGS_UP = "trap 'echo yes > {}; exit' HUP; echo ready; while :; do sleep 0.1; done"
with Session(HANGS_UP.format("stopped")) as session:
    session.expect(b"ready")
    session.relay.terminate()
    session.expect_end(-signal.SIGTERM)
    assert contents("stopped") == b"yes\n"

with Session(HANGS_UP.format("dropped")) as session:
    session.expect(b"ready")
    os.close(session.master)
    assert session.relay.wait(30) == -signal.SIGHUP, session.relay.returncode
    assert contents("dropped") == b"yes\n"

# A process that's left holding the terminal doesn't keep the relay waiting.
with Session("trap '' HUP; cat <&2 & echo bye") as session:
    session.expect(b"bye")
    session.expect_end(0)

# A program may give up its standard streams, and then draw on /dev/tty, as dialog and fzf do.
with Session("exec <&- >&- 2>&-; sleep 0.2; exec <>/dev/tty; echo back >&0; read line") as session:
    session.expect(b"back")
    os.write(session.master, b"\r")
    session.expect_end(0)

# However often it does so, and whenever the keys come, it's heard and isn't held up.
for seed in range(6):
    rng = random.Random(seed)
    script, words = "exec 2>&-; ", "AAAA BBBB CCCC DDDD".split()
    for word in words:
        script += rng.choice(["", "exec <&- >&-; "]) + f"sleep {rng.choice([0, 0.01, 0.1])}; "
        script += f"exec <>/dev/tty >&0; read line; seq {rng.choice([1, 50000])}; echo $line | tr a-z A-Z; "
    with Session(script + "read line", "--rate", "100000") as session:
        session.expect(b"\x1b[J")
        for word in words:
            os.write(session.master, word.lower().encode() + b"\r")
            session.expect(word.encode())
        os.write(session.master, b"\r")
        session.expect_end(0)

missing = subprocess.run([RELAY, "no-such-program"], capture_output=True)
assert (missing.returncode, missing.stdout) == (127, b""), missing
