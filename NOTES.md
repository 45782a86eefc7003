# Notes

## Open questions about the spec
None.

## Rules that must always hold
1. The link never gets more bytes in a second than its budget, however fast the crew types.
2. Once the program goes quiet, the distant screen becomes identical to the real one, with every letter and figure in the cell where the program put it, whatever signs are on its row. That also holds after any of the damage that's listed under Repaints, once Ctrl-L has been pressed.
3. The cursor's line and the urgent regions are brought up to date first.
4. Neither a region that changes constantly nor any typing starves the rest of the screen.
5. Keystrokes reach the program unchanged, and never wait behind screen updates.
6. A slow or stalled link never slows the program. On a pipe, a socket or a serial line, stale frames never queue up beyond a second's worth.
7. After a key that moves the cursor, the crew sees where it went, even on a full link.
8. In a marked region, every finished line that the crew reads is one that the board really showed there. A marked log is also never out of order and never hides a gap between its lines, however its entries' styles change.
9. When the relay stops, the board has 2 seconds to save, whether or not a script started it and however much it prints.

## Other rules that a user would notice

### The link
- **Pace.** Nothing is saved up while the link is idle, and a run starts with nothing saved, so that it can follow another at the same rate. A busy link runs at about 98% of the rate, until planning sets the pace, at some 25,000 bytes a second for 80x24 and 5,000 for the largest screen. Planning waits while the stream holds more than a second's worth, so a pipe has to be read while the relay runs.
- **Sharing.** The cursor's line and the urgent regions each have an allowance, or head start, of 64 bytes plus 3 for each of their cells. After that, each gets at most two bytes for every one spent on the screen as a whole. The head starts come back whenever the distant screen is up to date. Within each of those three, stale cells are visited in reading order, round and round, so on a screen where everything is busy, a change outside the favored parts can wait a whole round.
- **Scrolls.** If a scroll blanks something that was right, and has no new text to its right, the same update puts it back. A scroll that would need over 100 bytes for that is made only as the first since the screen was up to date, and leaves it to wait its turn. Text that's repeated on adjacent rows to the left of a log waits its turn too, since putting it back at once would slow ordinary logs. Beside a log that fills the link, its lowest copy can be missing two fifths of the time.

### Keys and the cursor
- **Keys and echoes.** Keys share a thread with the planning of updates, which delays them by about a millisecond at 80x24, and up to a tenth of a second or so at the largest size. An echo waits for the update that's under way. Updates are about 20 to 60 bytes, or more with a scroll, and end between words where they can.
- **The cursor** is put in its place once the text is up to date, and for a stay. Otherwise it's wherever text is being painted. A hidden cursor has no line to favor, and no stays.
- **Where the cursor rests.** Once output has run on for 20 ms with no pause of 3 ms, the cursor is taken to rest at the lowest place that it has jumped from in the last second, while it was visible. A place that it goes up to without drawing there comes first, unless that's in the first column. If three looks in a row find it in one place, as when the board pauses briefly after each frame, it's taken as it is for as long as it keeps to that row. Its true place is used again within a tenth of a second after the output stops.
- **Stays** are the pauses that show where a key has moved the cursor.
  - One is made when a visible cursor moves or appears within a second after a key, which is anything on standard input. At 300 bytes a second it comes within half a second, if its line has little to repaint. It waits for the update that's under way, and the longest scrolls take about that long.
  - After each stay the text has the link for twice as long, so stays take at most a third of its time. When keys come quickly, places may be skipped, and the last shows within a second and a half.
  - An urgent change may wait for a stay. While moves are under 0.75 seconds apart, their places are skipped until that change is done, or the last of them is that old. Slower moves each get their stay, so an urgent change of several rows can wait for more than one.
  - An echo goes before a stay, and ends one that's under way, which is made again later. An echo is a change to the cursor's line or the modes that comes with a move, or within a second after a later key. A line that has used up its head start holds back a stay only for a quarter of a second after the key.
  - A figure that never stops changing on the cursor's line looks like an echo. There, keys that don't move the cursor keep ending its stay, and the whole stay comes a second after the last of them.
  - If the text was up to date, a key's changes to other lines get 0.15 seconds to go first, and the next key's move ends a stay. So does that key's change to another line, unless the board is changing by itself.
- **Repaints.** Byte 12 anywhere on standard input asks for one, and a form feed that the program prints doesn't.
  - A repaint waits for the update or the stay that's under way, and paints in the usual order, with the head starts back. It calls for no stay, but the cursor's line goes before one that's still to come.
  - It undoes wrong or stray text, other styles and colors, scrolling margins, insert mode, line drawing, a control sequence that was left unfinished, and any change to the cursor or the modes that the link carries.
  - Presses that are held or repeated share a repaint, since wiping the screen for each would starve its lower rows. A Ctrl-L during a repaint begins it again, once there has been no other for a quarter of a second, and then it isn't cut short. If a Ctrl-L is still waiting when a repaint has been once round the screen, the next begins a second later, so that all of it can be read.
  - The relay doesn't end while a Ctrl-L waits, unless it has already finished a repaint that began after the program ended.

### Marked regions
- **Marks** give no priority. A line with an urgent cell is urgent as a whole, and a log with one is urgent throughout. They keep their rows and columns after a resize. A mark has to start on the screen, a log can't have columns, and no two may overlap.
- **Whole lines.** Each row of a `--whole` or `--log` region, within its columns, is a line, and a wide character belongs where it starts.
  - A distant line is blank, or one that the region had on any of its rows, with its styles. A small change is made in place, and may mix old and new text for 30 bytes, within one update. For a larger one, the line shows the start of its new text and then blanks.
  - A line is finished as it was when begun, short of a resize, a repaint or a stop. It needs no finishing if the program changes it to just what's shown.
  - Lines take turns, and give way as any update does. One that the cursor has left waits for its turn. If three are unfinished, another waits for one of them, even the cursor's.
  - If a wide character comes or goes across a line's edge, that line may be blanked until its turn.
- **Logs.** The newest line goes first, and missing ones that are still on the real screen follow. None shows twice, and a line stays until others push it off the top, or a resize or a repaint wipes it. Lines that read the same may stand for each other, and a last line that changes in place is one line.
  - Styles don't tell lines apart, and a row with styles but no text counts as blank. A line keeps its older styles until the newest and the missing lines have been sent, unless it's the last line or the cursor's. Then it's painted again, as any whole line is.
  - If the cursor stands above the newest line of a log that has outrun the link, its turns go to the newest line, since repainting its own row would push off the lines that have arrived.
  - A prompt or a figure below the new entries is one line, and stays on its row. It's known by being more like the new last line than like the one in its old place. After more than a pageful at once, it has to be the only line of its kind among several, and be unchanged or have been seen to change before. Otherwise its old text stays as an entry. The first time, it's brought up to date before the entries are sent, and after that it takes turns with them.
  - A line that changed just before another came in below it is corrected first, even before the cursor's line. That takes two of the lines above it to be still on the real screen, or else its new text counts as a new line.
  - The rows stop counting as a log if most of their lines are still there but didn't move as a log's do, or after eight changes in a row that kept a heading or the rows' first words and weren't seen to scroll. They're a log again once they're up to date or get new lines.

### The screen and the program
- **"Identical"** covers the text, its colors, bold, dim, italic, underline, reverse and strike, the cursor, and the modes for arrow keys, pastes, focus and the mouse. Blinking text is steady. Bells, titles, links, the cursor's shape, the keypad's mode and scrollback aren't carried.
- **Half-drawn frames.** A change is held until the program has paused for 3 ms, but for no more than 30 ms, or 150 ms from the start of a frame that it marked with synchronized output. With marks, a program that hasn't paused gets 3 ms more to reach the end of a row.
- **Clears.** A clear is an erase of the screen, or of all that's below or above the cursor, however it's spelled. Blanking the top or bottom rows of the text in any other way counts too, from when the link next wants a frame. After a clear, a change is held for up to half a second while more than a quarter of the text, and more than 40 characters, is still missing. Meanwhile the link works from the screen as it was before that frame, or one up to 30 ms older.
- **The program's terminal** is an xterm-256color, and the relay answers its queries without using the link. If the program leaves thousands of answers unread, later ones are dropped.
- **Size.** The screen follows the terminal's size, up to the largest that `--size` allows, unless that option is given. Any resize repaints it. An urgent region has to start on the screen, and what's beyond the edge is ignored.
- **Starting and ending.** At the start the distant screen is cleared, and its modes are reset. At the end its text stays, and its modes are reset again. Those bytes count toward the budget too.
- **Stopping.** Ctrl-C is a key like any other, and goes to the program. The end of standard input stops nothing. If the link fails, or the relay gets SIGTERM, SIGINT, SIGHUP or SIGQUIT, the program's process group gets SIGHUP, and so does the job in its terminal's foreground. A board may get a second one from the system when its script ends. What they print from then on is dropped, even after Ctrl-S. The relay ends as soon as both groups are empty, and kills what's left in them after 2 seconds. Other groups, such as a daemon's or a shell's background job, are left alone. After a signal, resetting the distant terminal is given 5 seconds.
