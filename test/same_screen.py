#!/usr/bin/env python3
"""Shows programs in tmux both directly and through the relay, and compares the two screens.

tmux shares no code with the relay, so it checks both how output is read and what is sent.
"""
import os
import random
import re
import shutil
import subprocess
import sys

from harness import RELAY, wait_for

if not shutil.which("tmux"):
    with open(os.environ["SKIP_FILE"], "w") as reason:
        reason.write("tmux isn't installed")
    sys.exit(0)

BOARD = os.path.join(os.path.dirname(os.path.abspath(__file__)), "..", "demo", "board.py")


def tmux(*words):
    command = ["tmux", "-u", "-f", "/dev/null", "-S", "socket", *words]
    environment = dict(os.environ, LC_ALL="C.UTF-8")
    return subprocess.run(command, env=environment, check=True, stdout=subprocess.PIPE).stdout.decode()


def start(name, *command):
    tmux("new-session", "-d", "-s", name, "-x", "80", "-y", "24", "timeout", "--foreground", "120", *command)


def apply_codes(style, codes):
    while codes:
        code = codes.pop(0)
        if code == 0:
            style.clear()
        elif code in (39, 49):
            style.pop("ink" if code == 39 else "paper", None)
        elif code in (38, 48):
            size = 2 if codes[0] == 5 else 4
            style["ink" if code == 38 else "paper"], codes = codes[:size], codes[size:]
        elif code >= 30:
            style["ink" if code // 10 in (3, 9) else "paper"] = code
        else:
            style[code] = True


def picture(name):
    """Returns the cursor, and each row's characters with as much of their style as can be seen."""
    style, rows = {}, []
    for line in tmux("capture-pane", "-p", "-e", "-N", "-t", name).split("\n"):
        row = []
        for codes, char in re.findall(r"\x1b\[([\d;]*)m|(.)", line):
            if not char:
                apply_codes(style, [int(code or 0) for code in codes.split(";")])
            elif char == " " and not style.keys() & {4, 7, 9}:
                row.append((char, style.get("paper")))
            else:
                row.append((char, dict(style)))
        # tmux leaves out the erased end of a row, whatever its color.
        while row and row[-1][0] == " " and not isinstance(row[-1][1], dict):
            row.pop()
        rows.append(row)
    return tmux("display", "-p", "-t", name, "#{cursor_x} #{cursor_y} #{keypad_cursor_flag}"), rows


def text(name):
    return tmux("capture-pane", "-p", "-t", name)


def expect_same(name, last_words):
    near, far = f"{name}-near", f"{name}-far"
    try:
        wait_for(name, lambda: last_words in text(near) and picture(near) == picture(far))
    except AssertionError:
        print(text(near), text(far), sep="\n", file=sys.stderr)
        raise


def start_both(name, rate, *command, marks=()):
    start(f"{name}-near", "env", "TERM=xterm-256color", *command)
    start(f"{name}-far", RELAY, "--rate", str(rate), "--urgent", "3:10-40", *marks, *command)


def random_frame(rng):
    """Rewrites some rows whole, since tmux has its own ideas about halves of wide characters."""
    words = ["water", "rice 40", "   ", " " * 14, "水米", "a水", "e\u0301", "│", "🚚"]
    styles = ["0", "0", "0", "1", "2", "3", "4", "7", "9", "31", "44", "92", "38;5;200", "48;2;1;2;3"]
    frame = ""
    for _ in range(rng.randint(1, 6)):
        top = rng.randint(1, 20)
        if rng.random() < 0.3:
            margins = f"{top};{rng.randint(top + 1, 24)}"
            frame += f"\x1b[m\x1b[{margins}r\x1b[{rng.randint(1, 4)}{rng.choice('ST')}\x1b[r"
        else:
            frame += f"\x1b[m\x1b[{rng.randint(1, 24)}H\x1b[K"
            for _ in range(rng.randint(1, 5)):
                frame += f"\x1b[{rng.choice(styles)}m{rng.choice(words)}"
            frame += rng.choice(["", "\x1b[79G水", "\x1b[80G#", "\x1b[80Ge\u0301"])
    return frame


def check_random_frames(seeds, marks=()):
    for seed in seeds:
        rng = random.Random(seed)
        with open(f"frames{seed}", "w", encoding="utf-8") as file:
            file.writelines(random_frame(rng) + "\n" for _ in range(100))
        play = f'while IFS= read -r frame; do printf %s "$frame"; sleep 0.02; done < frames{seed}'
        ending = r"printf '\033[m\033[9H\033[Kthe end'; cat"
        start_both(f"random{seed}", [1500, 20000][seed % 2], "sh", "-c", f"{play}; {ending}", marks=marks)
    for seed in seeds:
        expect_same(f"random{seed}", "the end")


def check_pager(name, marks=()):
    with open("list", "w") as file:
        file.writelines(f"crate {n}: {'supplies ' * (n % 8)}\n" for n in range(1, 500))
    start_both(name, 2000, "env", "LESS=", "LESSHISTFILE=-", "less", "list", marks=marks)
    expect_same(name, "crate 23:")
    for key, line in [("Down", 24), ("d", 36), ("G", 499), ("Up", 476), ("u", 464)]:
        for side in ("near", "far"):
            tmux("send-keys", "-t", f"{name}-{side}", key)
        expect_same(name, f"crate {line}:")


STOCK = r"""
import curses, locale, time
locale.setlocale(locale.LC_ALL, "")

def show(window):
    ends = []
    for row, sign in enumerate(["\u26a0\ufe0f", "\U0001f44d\U0001f3fd", "1\ufe0f\u20e3", "\U0001f1f3\U0001f1f5"]):
        window.addstr(row, 0, sign + " diesel 5000")
        ends.append(window.getyx())
        window.addstr(" litres")
    window.refresh()
    time.sleep(1)
    for row, column in ends:
        window.addstr(row, column - 2, "75")
    window.getch()

curses.wrapper(show)
"""


def check_emoji():
    """Here it's curses that counts the widths, and the emoji arrive in their plain forms."""
    start("emoji", RELAY, sys.executable, "-c", STOCK)
    rows = [f"{sign} diesel 5075 litres" for sign in ["⚠", "👍  ", "1\u20e3", "🇳🇵"]]
    wait_for("the new figures", lambda: text("emoji").split("\n")[:4] == rows)


DAMAGE = [
    "\x1bc",
    "\x1b[3;5H9\x1b[22Hxq#\x1b[5;9r\x1b[31;44m\x1b[4h\x1b(0\x1b[?1000h\x1b[?25l\x1b[1",
    "\x1b[?6h\x1b[?7l\x1b)0\x0exq#\x1b]0;title",
    "xq#\x1b[?1l\x1bPq",
]


def check_repaints():
    """Noise is written straight to the distant terminal, and the program ignores the keys."""
    flags = "#{cursor_flag} #{insert_flag} #{mouse_any_flag} #{origin_flag} #{wrap_flag} #{scroll_region_lower}"
    script = r"stty -echo; printf '\033[?1h'; seq -f 'crate %g of diesel' 20; printf '\033[24H> '; cat > /dev/null"
    start_both("repaint", 2000, "sh", "-c", script)
    expect_same("repaint", ">")
    for noise in DAMAGE:
        with open(tmux("display", "-p", "-t", "repaint-far", "#{pane_tty}").strip(), "w") as terminal:
            terminal.write(noise)
        wait_for("the damage", lambda: picture("repaint-far") != picture("repaint-near"))
        tmux("send-keys", "-t", "repaint-far", "C-l")
        expect_same("repaint", ">")
        assert tmux("display", "-p", "-t", "repaint-far", flags) == "1 0 0 0 1 23\n", repr(noise)


def check_board():
    start("board", RELAY, "--urgent", "1", sys.executable, BOARD)
    wait_for("the board", lambda: "batteries" in text("board"))
    tmux("send-keys", "-t", "board", "alert Bridge is out", "Enter")
    wait_for("the alert", lambda: text("board").startswith(" Bridge is out"))
    wait_for("the log", lambda: "Convoy" in text("board"))


try:
    check_random_frames(range(int(os.environ.get("SEEDS", 6))))
    check_random_frames([1000, 1001], ["--whole", "1-8:2-10", "--whole", "1-12:11-79", "--log", "14-22"])
    if shutil.which("less"):
        check_pager("less")
        check_pager("marked", ["--log", "1-24"])
    check_emoji()
    check_repaints()
    check_board()
finally:
    tmux("kill-server")
