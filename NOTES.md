# Notes

## Open questions about the spec
None.

## Rules that must always hold
1. The link never gets more bytes in a second than its budget.
2. Once the program goes quiet, the distant screen becomes identical to the real one.
3. The cursor's line and the urgent regions are brought up to date first.
4. A region that changes constantly never starves another.
5. Keystrokes reach the program unchanged, and never wait behind screen updates.
6. A slow or stalled link never slows the program, and stale frames never queue up for it beyond a second's worth, on a stream that can be watched (see Pace).
7. Once the program is quiet, every letter and figure stands in the cell where the program put it, whatever signs are on its row.
8. After a key that moves the cursor, the crew sees where it went, even on a full link.
9. No typing, however fast, breaks the budget or starves the rest of the screen.
10. In a marked region, every finished line that the crew reads is one that the board really showed there.
11. A marked log is never out of order, and never hides a gap between its lines, however its entries' styles change.
12. After Ctrl-L, once the program is quiet, the distant screen becomes identical to the real one, whichever of the kinds of damage under Repaints came before the key.
13. When the relay stops, the board has 2 seconds to save, whether or not a script started it and however much it prints.

## Other rules that a user would notice
- **The budget** is strict: no second, wherever it starts, has more bytes than the rate. Nothing is saved up while the link is idle, and a run starts with nothing saved, so that it can follow another at the same rate.
- **Urgent regions** are marked by the operator, on the command line, so the board needs no change.
- **Sharing.** The cursor's line and the urgent regions each have a head start of 64 bytes plus 3 for each of their cells. After that, each gets at most two bytes for every one spent on the screen as a whole. The head starts come back whenever the distant screen is up to date.
- **Order.** Within each of those three, stale cells are visited in reading order, round and round. On a screen where everything is busy, a change outside the favored parts can wait a whole round.
- **Scrolls.** If a scroll blanks something that was right, and has no new text to its right, the same update puts it back. A scroll that would need over 100 bytes for that is made only as the first since the screen was up to date, and leaves it to wait its turn. Text that's repeated on adjacent rows to the left of a log waits its turn too, since putting it back at once would slow ordinary logs. Beside a log that fills the link, its lowest copy can be missing two fifths of the time.
- **Echo.** Updates go in pieces of about 20 to 60 bytes, or more with a scroll, which end between words where they can. An echo waits for the piece that's under way.
- **Keys** never wait for the link. They do share a thread with the planning of updates, which delays them by about a millisecond at 80x24, and up to a tenth of a second or so at the largest size.
- **The cursor** is put in its place once the text is up to date, and for a stay. Otherwise it's wherever text is being painted. A hidden cursor has no line to favor, and no stays.
- **Where the cursor rests.** Once output has run on for 20 ms with no pause of 3 ms, the cursor is taken to rest at the lowest place that it has jumped from in the last second, while it was visible. A place that it goes up to without drawing there comes first, unless that's in the first column. If three looks in a row find it in one place, as when the board pauses briefly after each frame, it's taken as it is for as long as it keeps to that row. Its true place is used again within a tenth of a second after the output stops.
- **Stays.** When a visible cursor moves within a second after a key, the distant one goes to its place, and the link pauses for a quarter of a second. At 300 bytes a second that comes within half a second, if its line has little to repaint, though it waits for the piece that's under way, and the longest scrolls take about that long. When keys come quickly, places may be skipped, and the last shows within a second and a half. After each stay the text has the link for twice as long, so stays take at most a third of its time. An urgent change may wait for one. Anything on standard input counts as a key, and a cursor that appears has moved.
- **Stays and echoes.** An echo goes before a stay, and ends one that's under way, which is made again later. An echo is a change to the cursor's line or the modes that comes with a move, or within a second after a later key. If the text was up to date, a key's changes to other lines get 0.15 seconds to go first, and the next key's move ends a stay. So does that key's change to another line, unless the board is changing by itself. A line that has used up its head start holds back a stay only for a quarter of a second after the key.
- **Limits of stays.** A figure that never stops changing on the cursor's own line looks like an echo. There, keys that don't move the cursor keep ending its stay, and the whole stay comes a second after the last of them. While moves are under 0.75 seconds apart, their places are skipped until an urgent change is done, or the last of them is that old. Slower moves each get their stay, so an urgent change of several rows can wait for more than one.
- **Whole lines.** Each row of a `--whole` or `--log` region, within its columns, is a line, and a wide character belongs where it starts. A distant line is blank, or one that the region had on any of its rows, with its styles. It may mix old and new text for 30 bytes, within one update. Otherwise it shows the start of its new text and then blanks, and is finished as it was when begun, short of a resize, a repaint or a stop. It gives way as any piece does, lines take turns, and at most three are unfinished.
- **Unfinished lines.** If three are unfinished, another marked line waits for one of them, even the cursor's. One that the cursor has left waits for its turn. One needs no finishing if the program changes it to just what's shown. If a wide character comes or goes across a line's edge, that line may be blanked until its turn.
- **Logs.** A log's distant lines stand in the order written, none twice, with a blank row wherever some are missing. The newest goes first, and missing ones that are still on the real screen follow. A line stays until others push it off the top, or a resize or a repaint wipes it. Lines that read the same may stand for each other, and a last line that changes in place is one line. If the program uses the rows otherwise, they're only whole lines.
- **A log's styles** don't tell its lines apart, and a row with styles but no text counts as blank. A line keeps its older styles until the newest and the missing lines have been sent, unless it's the last line or the cursor's. Then it's painted again, as any whole line is.
- **Limits of logs.** If the cursor stands above the newest line of a log that has outrun the link, its turns go to the newest line, since repainting its own row would push off the lines that have arrived. A table that looks like a fast log is treated as one. The rows count as used otherwise if most of their lines are still there but didn't move as a log's do, or after eight changes in a row that kept a heading or the rows' first words and weren't seen to scroll. They're a log again once they're up to date or get new lines.
- **A prompt or a figure below a log's new entries** is one line too, and stays on its row. It's known by being more like the new last line than like the one in its old place. After more than a pageful at once, it has to be the only line of its kind among several, and be unchanged or have been seen to change before. Otherwise its old text stays as an entry. The first time, it's brought up to date before the entries are sent, and after that it takes turns with them. A line that changed just before another came in below it is corrected first, even before the cursor's line. That takes two of the lines above it to be still on the real screen, or else its new text counts as a new line.
- **Marks** give no priority. A line with an urgent cell is urgent as a whole, and a log with one is urgent throughout. They keep their rows and columns after a resize. A mark has to start on the screen, a log can't have columns, and no two may overlap.
- **Half-drawn frames.** A change is held until the program has paused for 3 ms, but for no more than 30 ms, or 150 ms from the start of a frame that it marked with synchronized output. A clear is an erase of the screen, or of all that's below or above the cursor, however it's spelled. Blanking the top or bottom rows of the text in any other way counts too, from when the link next wants a frame. After a clear, a change is held for up to half a second while more than a quarter of the text, and more than 40 characters, is still missing. Meanwhile the link works from the screen as it was before that frame, or one up to 30 ms older. With marks, a program that hasn't paused gets 3 ms more to reach the end of a row.
- **"Identical"** covers the text, its colors, bold, dim, italic, underline, reverse and strike, the cursor, and the modes for arrow keys, pastes, focus and the mouse. Blinking text is steady. Bells, titles, links, the cursor's shape, the keypad's mode and scrollback aren't carried. The distant terminal has to agree with curses on how wide characters are.
- **Widths** are counted one character at a time, as xterm and curses do, whether an emoji's parts come together or apart. README.md says how such an emoji is shown.
- **The program's terminal** is an xterm-256color. The relay answers its queries without using the link, apart from those that README.md lists. If it leaves thousands of answers unread, later ones are dropped.
- **Pace.** The rate can be from 1 to 1,000,000. A busy link runs at about 98% of it, until planning sets the pace, at some 25,000 bytes a second for 80x24 and 5,000 for the largest screen. Planning waits while a pipe, a socket or a serial line holds more than a second's worth, so a pipe has to be read while the relay runs. What's in a pseudo-terminal, or has left this machine's stream for a modem or a TCP peer, can't be seen. After a stall there, a busy screen stays nearly that far behind until it goes quiet. So set the rate no higher than the radio really carries.
- **The link** is taken not to lose or damage bytes. Nothing is acknowledged, or sent again until the crew asks for a repaint.
- **Repaints.** Byte 12 anywhere on standard input asks for one, and still goes to the program. A form feed that the program prints doesn't. A repaint waits for the piece or the stay that's under way, wipes the distant screen, and paints it in the usual order, with the head starts back. It undoes wrong or stray text, other styles and colors, scrolling margins, insert mode, line drawing, a control sequence that was left unfinished, and any change to the cursor or the modes that the link carries. It calls for no stay, but the cursor's line goes before one that's still to come.
- **Repeated repaints.** Presses of Ctrl-L that are held or repeated share a repaint, since wiping the screen for each would starve its lower rows. A Ctrl-L during a repaint begins it again, once there has been no other for a quarter of a second. A repaint that was begun again isn't cut short. If a Ctrl-L is still waiting when a repaint has been once round the screen, the next begins a second later, so that all of it can be read. The relay doesn't end while a Ctrl-L waits, unless it has already finished a repaint that began after the program ended.
- **Size.** A screen has at most 1,000 columns and 1,000 rows. It follows the terminal's size unless `--size` is given, and any resize repaints it. An urgent region has to start on the screen, and what's beyond the edge is ignored.
- **Starting and ending.** At the start the distant screen is cleared, and its modes are reset. At the end its text stays, and its modes are reset again. Those bytes count toward the budget too.
- **Stopping.** Ctrl-C is a key like any other, and goes to the program. The end of standard input stops nothing. If the link fails, or the relay gets SIGTERM, SIGINT, SIGHUP or SIGQUIT, the program's process group gets SIGHUP, and so does the job in its terminal's foreground. A board may get a second one from the system when its script ends. What they print from then on is dropped, even after Ctrl-S. The relay ends as soon as both groups are empty, and kills what's left in them after 2 seconds. Other groups, such as a daemon's or a shell's background job, are left alone. After a signal, resetting the distant terminal is given 5 seconds.
