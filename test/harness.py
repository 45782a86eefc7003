"""Helpers for the scripts that run the built relay."""
import contextlib
import os
import re
import subprocess
import time

RELAY = os.environ["PROGRAM"]


@contextlib.contextmanager
def relay(*arguments, stdin=subprocess.PIPE, **options):
    """Runs the relay for the length of a `with` block."""
    process = subprocess.Popen([RELAY, *arguments], stdin=stdin, bufsize=0, **options)
    try:
        yield process
    finally:
        process.kill()
        process.wait()


def wait_for(what, condition, seconds=30):
    deadline = time.monotonic() + seconds
    while not condition():
        assert time.monotonic() < deadline, f"gave up waiting for {what}"
        time.sleep(0.005)


def contents(path):
    try:
        with open(path, "rb") as file:
            return file.read()
    except FileNotFoundError:
        return b""


def ascii_rows(output, width_of=lambda code: 1):
    """Returns what a terminal shows, with blanks for all but ASCII. It can't wrap or scroll."""
    cells, row, column = {}, 0, 0
    for short, usual in [("\r", "G"), ("\n", "B"), ("\b", "D"), ("\x1bD", "B"), ("\x1bM", "A")]:
        output = output.replace(short, f"\x1b[{usual}")
    for numbers, command, char in re.findall(r"\x1b\[\??([\d;]*)(.)|(.)", output):
        count, second = [int(number or 1) for number in (numbers + ";").split(";")[:2]]
        if char:
            for _ in range(width_of(ord(char))):
                cells[row, column] = char if char.isascii() else " "
                column += 1
        elif command in "KX":
            cells.update({(row, column + right): " " for right in range(count if command == "X" else 80)})
        elif command not in "hlmrJ":
            row, column = {
                "A": (row - count, column),
                "B": (row + count, column),
                "C": (row, column + count),
                "D": (row, column - count),
                "G": (row, count - 1),
                "H": (count - 1, second - 1),
                "d": (count - 1, column),
            }[command]
    return ["".join(cells.get((row, column), " ") for column in range(80)).rstrip() for row in range(24)]
