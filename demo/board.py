#!/usr/bin/env python3
"""A busy supply board, for trying the relay. Type `alert TEXT`, `pause`, `resume` or `quit`."""
import curses
import random

ITEMS = ["water", "rice", "blankets", "tents", "diesel", "dressings", "batteries", "soap"]
DEPOTS = ["Harbor", "Airstrip", "School", "Ridge", "Clinic", "Bridge"]
LOG_TOP = len(ITEMS) + 4


class Board:
    def __init__(self):
        self.random = random.Random(1)
        self.stock = {(item, depot): 5000 for item in ITEMS for depot in DEPOTS}
        self.log = []
        self.alert = "No alerts"
        self.typed = ""
        self.is_paused = False
        self.ticks = 0

    def tick(self):
        self.ticks += 1
        for _ in range(3):
            item, depot = place = self.random.choice(list(self.stock))
            self.stock[place] = abs(self.stock[place] + self.random.randint(-400, 400))
        if self.ticks % 25 == 0:
            self.log = self.log[-99:] + [f"Convoy {self.ticks // 25} left {depot} with {item}"]

    def press(self, key):
        """Returns false to quit."""
        if key in (curses.KEY_BACKSPACE, 127):
            self.typed = self.typed[:-1]
        elif 32 <= key < 127:
            self.typed += chr(key)
        elif key == 10:
            command, _, text = self.typed.partition(" ")
            self.typed = ""
            if command == "alert":
                self.alert = text
            elif command in ("pause", "resume"):
                self.is_paused = command == "pause"
            return command != "quit"
        return True

    def draw(self, window):
        rows, columns = window.getmaxyx()

        def put(row, text, style=0):
            if row < rows:
                window.addnstr(row, 0, text, columns - 1, style)

        window.erase()
        put(0, f" {self.alert} ", curses.color_pair(1) | curses.A_BOLD)
        put(2, " " * 10 + "".join(f"{depot:>10}" for depot in DEPOTS), curses.A_BOLD)
        for row, item in enumerate(ITEMS, 3):
            put(row, f"{item:10}" + "".join(f"{self.stock[item, depot]:10}" for depot in DEPOTS))
        for row, line in enumerate(self.log[-max(rows - LOG_TOP - 2, 1):], LOG_TOP):
            put(row, line)
        put(rows - 1, f"> {self.typed}")
        window.refresh()


def main(window):
    curses.use_default_colors()
    curses.init_pair(1, curses.COLOR_WHITE, curses.COLOR_RED)
    window.timeout(20)
    board = Board()
    while board.press(window.getch()):
        if not board.is_paused:
            board.tick()
        board.draw(window)


curses.wrapper(main)
