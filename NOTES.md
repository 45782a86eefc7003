# Notes

## Open questions about the spec
- **Over what period does the byte budget hold?** We take the strict reading: no second, wherever it starts, has more bytes than the rate. Saving up while the link is idle isn't allowed, and a run starts with nothing saved, so that it can follow another at the same rate.
- **Who marks a region as urgent?** The operator does, on the command line, so the board needs no change.
- **"Go first" and "never starves" conflict** when an urgent region never stops changing. It then goes first for a limited time, and after that shares the link.
- **Is a quiet cell starved if scrolls keep blanking it?** Text that's repeated on adjacent rows to the left of a log looks like the log's own timestamp. A scroll blanks its lowest copy, which then waits its turn like any stale cell. Beside a log that fills the link, it was missing up to two fifths of the time. Putting it back at once would cure that, but in trials some ordinary logs then needed a link that's up to 40% faster.
- **Does the cursor's place count as part of its line?** We take it that only the text does. On a link that's always full the cursor is never in its place, so someone who tabs through a form sees which field they're in only when they type. Showing it would cost some 14 bytes for each update, and idle time for it to be seen.
- **Must "identical" hold for an emoji whose parts are written apart?** It doesn't. After `👍`, a move and a skin tone, the rest of that row is two columns too far left. The emulator gives out text and not cells, so curing it takes another emulator, or a pass over the screen for each such emoji.
- **Can the radio stall behind a pseudo-terminal, as with ssh?** Linux doesn't say how much of one is unread, so the relay goes on until it's full. After a stall of 10 seconds a busy screen is 10 seconds behind, and stays nearly that far behind until it goes quiet. Curing that needs answers from the far end, which would cost bytes and share the keys' path.
- **Can the radio lose or damage bytes?** We assume not, since a local stream stands in for it. Nothing is acknowledged or sent again.

## Rules that must always hold
1. The link never gets more bytes in a second than its budget.
2. Once the program goes quiet, the distant screen becomes identical to the real one.
3. The cursor's line and the urgent regions are brought up to date first.
4. A region that changes constantly never starves another.
5. Keystrokes reach the program unchanged, and never wait behind screen updates.
6. A slow or stalled link never slows the program, and stale frames never queue up for it beyond a second's worth, on a stream that can be watched (see Pace).

## Other rules that a user would notice
- **Sharing.** The cursor's line and the urgent regions each have a head start of 64 bytes plus 3 for each of their cells. After that, each gets at most two bytes for every one spent on the screen as a whole. The head starts come back whenever the distant screen is up to date.
- **Order.** Within each of those three, stale cells are visited in reading order, round and round. On a screen where everything is busy, a change outside the favored parts can wait a whole round.
- **Scrolls.** If a scroll blanks something that was right, and has no new text to its right, the same update puts it back. A scroll that would need over 100 bytes for that is made only as the first since the screen was up to date, and leaves it to wait its turn.
- **Echo.** Updates go in pieces of about 20 to 60 bytes, or more with a scroll, which end between words where they can. An echo waits for the piece that's under way.
- **Keys** never wait for the link. They do share a thread with the planning of updates, which delays them by about a millisecond at 80x24, and up to a tenth of a second or so at the largest size.
- **The cursor** is put in its place only once the text is up to date, so on a full link it's wherever text is being painted. A hidden cursor has no line to favor.
- **Half-drawn frames.** A change is held until the program has paused for 3 ms, but for no more than 30 ms, or 150 ms from the start of a frame that it marked with synchronized output. After a clear, it's held for up to half a second while more than a quarter of the text, and more than 40 characters, is still missing. Meanwhile the link works from the screen as it was before that frame, or one up to 30 ms older.
- **"Identical"** covers the text, its colors, bold, dim, italic, underline, reverse and strike, the cursor, and the modes for arrow keys, pastes, focus and the mouse. Blinking text is steady. Bells, titles, links, the cursor's shape, the keypad's mode and scrollback aren't carried. The distant terminal has to agree with Unicode on how wide characters are.
- **The program's terminal** is an xterm-256color. The relay answers its queries without using the link. If it leaves thousands of answers unread, later ones are dropped.
- **Pace.** The rate can be from 1 to 1,000,000. A busy link runs at about 98% of it, until planning sets the pace, at some 25,000 bytes a second for 80x24 and 5,000 for the largest screen. Planning waits while a pipe, a socket or a serial line holds more than a second's worth, so a pipe has to be read while the relay runs. What's in a pseudo-terminal, or has left this machine's stream for a modem or a TCP peer, can't be seen. So set the rate no higher than the radio really carries.
- **Size.** A screen has at most 1,000 columns and 1,000 rows. It follows the terminal's size unless `--size` is given, and any resize repaints it. An urgent region has to start on the screen, and what's beyond the edge is ignored.
- **Starting and ending.** At the start the distant screen is cleared, and its modes are reset. At the end its text stays, and its modes are reset again. Those bytes count toward the budget too.
- **Stopping.** Ctrl-C is a key like any other, and goes to the program. The end of standard input stops nothing. If the link fails, or the relay gets SIGTERM, SIGINT, SIGHUP or SIGQUIT, the program gets SIGHUP, and is killed 2 seconds later. After a signal, resetting the distant terminal is given 5 seconds.
