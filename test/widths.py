#!/usr/bin/env python3
"""Puts every character before a figure that changes, with widths from the C library, as curses does."""
import concurrent.futures
import ctypes
import locale
import os
import platform
import re
import subprocess
import sys

from harness import RELAY

if platform.libc_ver() != ("glibc", "2.36"):
    with open(os.environ["SKIP_FILE"], "w") as reason:
        reason.write("the relay keeps to the widths of the GNU C library 2.36")
    sys.exit(0)

locale.setlocale(locale.LC_ALL, "C.UTF-8")
wcwidth = ctypes.CDLL(None).wcwidth


def ascii_rows(output):
    """Returns what a terminal shows, with blanks for all but ASCII. It can't wrap or scroll."""
    cells, row, column = {}, 0, 0
    for short, usual in [("\r", "G"), ("\n", "B"), ("\b", "D"), ("\x1bD", "B"), ("\x1bM", "A")]:
        output = output.replace(short, f"\x1b[{usual}")
    for numbers, command, char in re.findall(r"\x1b\[\??([\d;]*)(.)|(.)", output):
        count, second = [int(number or 1) for number in (numbers + ";").split(";")[:2]]
        if char:
            for _ in range(wcwidth(ord(char))):
                cells[row, column] = char if char.isascii() else " "
                column += 1
        elif command in "KX":
            cells.update({(row, column + right): " " for right in range(count if command == "X" else 80)})
        elif command not in "hlmrJ":
            row, column = {
                "A": (row - count, column),
                "B": (row + count, column),
                "C": (row, column + count),
                "D": (row, column - count),
                "G": (row, count - 1),
                "H": (count - 1, second - 1),
                "d": (count - 1, column),
            }[command]
    return ["".join(cells.get((row, column), " ") for column in range(80)).rstrip() for row in range(24)]


def wrong_rows(rows):
    output = ""
    for row, signs in enumerate(rows, 1):
        text = "".join(f"a{sign}" for sign in signs) + " 5000"
        output += f"\x1b[{row}H{text}\x1b[{row};{sum(wcwidth(ord(char)) for char in text) - 1}H75"
    command = [RELAY, "--rate", "1000000", "printf", "%s", output + "\x1b[H"]
    sent = subprocess.run(command, stdin=subprocess.DEVNULL, stdout=subprocess.PIPE, check=True).stdout
    pairs = zip(rows, ascii_rows(sent.decode()), ascii_rows(output))
    return [f"from U+{ord(signs[0]):04X}: {shown}" for signs, shown, wanted in pairs if shown != wanted]


def groups(items, size):
    return [items[start : start + size] for start in range(0, len(items), size)]


# The last two planes are for private use.
known = [chr(code) for code in range(0xA0, 0xF0000) if wcwidth(code) >= 0]
with concurrent.futures.ThreadPoolExecutor(2) as pool:
    wrong = sum(pool.map(wrong_rows, groups(groups(known, 24), 24)), [])
assert not wrong, f"{len(wrong)} rows are wrong:\n" + "\n".join(wrong)
