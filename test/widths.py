#!/usr/bin/env python3
"""Puts every character before a figure that changes, with widths from the C library, as curses does."""
import concurrent.futures
import ctypes
import locale
import os
import platform
import subprocess
import sys

from harness import RELAY, ascii_rows

if platform.libc_ver() != ("glibc", "2.36"):
    with open(os.environ["SKIP_FILE"], "w") as reason:
        reason.write("the relay keeps to the widths of the GNU C library 2.36")
    sys.exit(0)

locale.setlocale(locale.LC_ALL, "C.UTF-8")
wcwidth = ctypes.CDLL(None).wcwidth


def wrong_rows(rows):
    output = ""
    for row, signs in enumerate(rows, 1):
        text = "".join(f"a{sign}" for sign in signs) + " 5000"
        output += f"\x1b[{row}H{text}\x1b[{row};{sum(wcwidth(ord(char)) for char in text) - 1}H75"
    command = [RELAY, "--rate", "1000000", "printf", "%s", output + "\x1b[H"]
    sent = subprocess.run(command, stdin=subprocess.DEVNULL, stdout=subprocess.PIPE, check=True).stdout
    pairs = zip(rows, ascii_rows(sent.decode(), wcwidth), ascii_rows(output, wcwidth))
    return [f"from U+{ord(signs[0]):04X}: {shown}" for signs, shown, wanted in pairs if shown != wanted]


def groups(items, size):
    return [items[start : start + size] for start in range(0, len(items), size)]


# The last two planes are for private use.
known = [chr(code) for code in range(0xA0, 0xF0000) if wcwidth(code) >= 0]
with concurrent.futures.ThreadPoolExecutor(2) as pool:
    wrong = sum(pool.map(wrong_rows, groups(groups(known, 24), 24)), [])
assert not wrong, f"{len(wrong)} rows are wrong:\n" + "\n".join(wrong)
