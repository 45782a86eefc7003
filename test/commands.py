#!/usr/bin/env python3
"""Runs short commands through the relay, and checks what they're given and what's sent for them."""
import os
import subprocess
import sys

from harness import RELAY, ascii_rows


def run(*arguments, seconds=30, **variables):
    return subprocess.run(
        [RELAY, *arguments],
        stdin=subprocess.DEVNULL,
        capture_output=True,
        env=dict(os.environ, **variables),
        timeout=seconds,
    )


def distant_rows(result):
    return ascii_rows(result.stdout.decode())


def check_program_has_its_own_terminal():
    script = 'echo "$TERM ${LINES-none} ${COLUMNS-none}"; stty size; echo oops >&2'
    result = run("sh", "-c", script, TERM="vt100", LINES="5", COLUMNS="20")
    assert distant_rows(result)[:3] == ["xterm-256color none none", "24 80", "oops"], result
    assert (result.returncode, result.stderr) == (0, b""), result


def check_options_after_the_name_are_the_programs():
    result = run("echo", "--rate", "5", "-u", "99")
    assert (result.returncode, distant_rows(result)[0]) == (0, "--rate 5 -u 99"), result


def check_largest_rate_and_size():
    for option, value in [("--rate", "1000001"), ("--size", "1001x24"), ("--size", "80x1001")]:
        result = run(option, value, "touch", "ran")
        assert (result.returncode, result.stdout) == (2, b""), result
        assert option in result.stderr.decode(), result
        assert not os.path.exists("ran"), result
    result = run("--rate", "1000000", "--size", "1000x1000", "touch", "ran")
    assert result.returncode == 0 and os.path.exists("ran"), result


def check_bell_title_cursor_shape_and_blinking_cost_nothing():
    plain = run("printf", "Fuel low")
    fancy = run("printf", r"\a\033]0;Depot\a\033[5 q\033[5mFuel\033[m low")
    assert distant_rows(plain)[0] == "Fuel low" and fancy.stdout == plain.stdout, (plain, fancy)


def check_killed_program_has_its_last_words_sent():
    result = run("sh", "-c", "echo Closing; kill -KILL $$")
    assert (result.returncode, distant_rows(result)[0]) == (137, "Closing"), result


def check_unread_answers_hold_nothing_up():
    asker = r"import tty; tty.setraw(0); print('\x1b[6n' * 200_000 + 'done')"
    result = run(sys.executable, "-c", asker, seconds=10)
    assert (result.returncode, distant_rows(result)[0]) == (0, "done"), result


check_program_has_its_own_terminal()
check_options_after_the_name_are_the_programs()
check_largest_rate_and_size()
check_bell_title_cursor_shape_and_blinking_cost_nothing()
check_killed_program_has_its_last_words_sent()
check_unread_answers_hold_nothing_up()
