# Reviews

Bugs 1 and 5 of the first review, and 1 to 4 of the second, have since been fixed. README.md gives the other findings as limits.

## 2027-01-08, at 27d3be9

Five bugs were found. Each was seen in the built program, at 80x24 and 300 bytes a second.

### What was tried
- About 45 control sequences and texts, and 60 words and signs from many writing systems in a curses board, compared with tmux. Also vim, with resizes and Ctrl-L, with and without marks.
- Marked lines and logs, judged after every byte: bursts, floods, prompts, progress lines, and several ways of redrawing.
- Ctrl-L held, repeated, after the program has ended, and behind keys that the program doesn't read.
- 600 random boards from 2x1 to 80x24, with marks, wide characters and Ctrl-L. None panicked, and each ended with the text and cursor of a fast, unmarked run.
- Closed and full streams, a file as the link, the relay inside itself, odd arguments, and 200,000 lines at 1000x1000. Nothing was wrong.

### Bugs, worst first

**1. A fast log that shows its newest entry in bold is out of order most of the time.** Run this with `--log 1-22`:

    printf '\033[1;22r'
    for n in $(seq 100 999); do
      new="$n convoy left School with diesel and rice end $n"
      printf '\033[22H%s\n\033[1m%s\033[m\033[24H' "$old" "$new"; old=$new; sleep 0.1
    done

The numbers should rise down the screen, with none twice (rule 11), as they always do on the real one. After a second, the distant rows 17 to 22 read 103, blank, 105, blank, 107, **104**, so an old entry is shown as the newest. In 30 seconds, finished entries were out of order for 7,066 of 8,820 bytes, and one showed twice for 594. It also happens at five entries a second, but not at three, and not without the bold.

**2. A marked line can be spliced from two moments, though the program writes each version in one write.** Run this Python with `--whole 1`:

    import os, random
    for k in range(0, 10**8, 100):
        os.write(1, b"".join(b"\r%08d %040x end %08d" % (n, random.getrandbits(160), n) for n in range(k, k + 100)))

Each finished line should have the same number at both ends (rule 10). README.md's limit doesn't apply, since the program never pauses in a line. In 20 seconds, 67 of 88 finished lines were false, such as `00273393 545a…5660 end 00273392`. With `ESC [ H` in place of `\r`, none was. With one line to a write it depends on the machine's load: from none to 10 of 70, and 5 of 70 with `--log`.

It also happens to a table of five rows with `--whole 1-5`, that's drawn every 2 ms in one write, all of its first column and then all of its second. There, 5 of 63 lines had a new first column beside an old second one. At ten frames a second, none did.

**3. Repeated Ctrl-L keeps the top of a marked log from ever arriving.** Run this quiet board with `--log 1-22`, let it arrive, and then hold Ctrl-L for 30 seconds:

    stty raw -echo opost
    seq -f '%05g convoy left School with diesel for the Harbor depot' 22
    printf '\033[24H> '; cat > /dev/null

Further presses should wait for the repaint to finish (README.md), so that no row is starved (rule 9). The screen was wiped nine times, and rows 1 to 6 never arrived. With a press every second the same rows never arrived, and with one every three seconds, rows 1 to 9. They do come once the presses stop. With `--whole 1-22` or no mark, the whole screen shows about every six seconds.

**4. A log that's redrawn a row at a time hides gaps.** Run this with `--log 1-22`. Starting sha1sum makes each row take a moment, as in many shell scripts:

    for n in $(seq 100 999); do
      for r in $(seq 1 22); do
        k=$((n+r)); printf '\033[%dH%d %s end %d' $r $k "$(echo $k | sha1sum | cut -c1-40)" $k
      done; sleep 0.1
    done

A blank row should stand wherever entries are missing (rule 11). The log is neither cleared nor paged back, and the real screen never skips a number. The distant one had 123 directly above 129, and 135 above 138. In 30 seconds, a gap was hidden for 304 bytes, 198 of them in a row. It depends on timing. With a pause of 2 ms after each row, adjacent rows also read 130, 129, 127.

**5. An Arabic number sign changes the figure on its row.** A curses program shows U+0601 (the year sign) and `2026 diesel 5000 litres`, changes the figure to 5075, and goes quiet. It should read `5075 litres` (rule 7), as it does directly in tmux. Through the relay it stays as `2026 diesel 50075litres`, without the sign. U+0600 and U+06DD do the same.

### For the owner to decide
- **Half a figure can stand as a finished entry.** With `--log 1-24`, the program printed `Harbor diesel 50`, paused, and then printed `00 litres` and more than a pageful. The distant log kept `Harbor diesel 50`, with nothing to show that it's cut short. README.md gives this limit.
- **A progress line can stand below newer entries.** Each job showed `125 loading…`, and replaced that with its entry, eight jobs a second, with the cursor hidden. The distant rows read 125, 126, blank, 128, `125 loading…`, so a finished job seemed to be running. It lagged like that for three quarters of the time. NOTES.md lets such a line take turns with the entries.
- **A figure below a log can show twice, old and new.** After 40 entries at once above `Diesel left: 5000`, which became `Diesel left: 20`, the distant log still had both over a second later. NOTES.md gives this limit.
- **Ctrl-L does nothing behind a great many unread keys.** With a program in raw mode that had stopped reading, it repainted after 10,000 bytes of keys, but not after 30,000. Neither README.md nor NOTES.md gives this limit.

Two limits that the owner has already accepted were seen too. A stalled pseudo-terminal queued ten seconds of frames in ten seconds, and a busy table under `--log` was treated as a fast log.

## 2027-01-08, at fc4e720

This looked where the review above didn't, and found six more bugs. Each was seen in the built program, at 80x24 and 300 bytes a second, with no marks.

### What was tried
- Hangups, signals, job control, nohup, launcher scripts, and what the program inherits.
- Pipes, FIFOs and five kinds of socket as the link, with fast, slow and vanishing readers.
- Keys at the radio's pace, 31 queries, echoes on busy boards, and several ways of clearing the screen.
- less, bash, watch and tmux through the relay, and 31 sets of control sequences, compared with tmux. Also 40,073 characters, each before a figure that changes.
- 400 random boards under rapid resizes, down to 1x1 and 0x0, with marks and keys. Also 20 MB of random bytes, huge parameters and 100,000 accents. None panicked or hung.

### Bugs, worst first

**1. A board that a script starts is killed at once when the link drops, and loses its data.** Put some text in the file `orders`, and this in save.py. Run `tmp/main sh -c 'python3 save.py; echo bye'`, and then close the link, hang up, or send the relay SIGTERM.

    import json, signal, sys, time
    def save(*_):
        signal.signal(signal.SIGHUP, signal.SIG_IGN)
        with open("orders", "w") as file: json.dump(list(range(20000)), file)
        sys.exit()
    signal.signal(signal.SIGHUP, save)
    for n in range(200): print(n); time.sleep(0.1)

The board should have 2 seconds after SIGHUP (Stopping, in NOTES.md). It saved in none of 15 runs, and in 10 of them **`orders` was left empty**. It always saved with `exec python3 save.py`, and when the same script's terminal was hung up without the relay.

A program that prints a lot before it saves loses its data too, with no launcher. With `trap 'seq 5000; echo saved > orders; exit' HUP`, it was killed after 2 seconds, and hadn't saved. It saved with `seq 3000`, and without the relay.

**2. A board that clears its screen with other sequences never gets its lower rows through.** Run this:

    while :; do
      printf '\033[1;1H\033[0J'; sleep 0.1
      seq -f '%02g Harbor depot has diesel, rice and water for nine days' 20; sleep 2
    done

A clear should be held for up to half a second (Half-drawn frames), and no row should starve (rule 4). The distant screen was wiped every time. In 60 seconds and 17,279 bytes, **rows 12 to 20 were never sent**, though the report never changes. `ESC [ H ESC [ 0 J` does the same, and so does clearing below a heading with `ESC [ 2 H ESC [ J`. With `ESC [ H ESC [ 2 J`, all 20 rows arrive and stay, for 1,225 bytes. With a pause of only 10 ms, all arrive, but the last is missing 95% of the time.

**3. On a board that never pauses, an echo takes 18 seconds.** Run this Python, and type a letter now and then:

    import os, random, select, tty
    tty.setraw(0); typed = b""
    while True:
        if select.select([0], [], [], 0)[0]: typed += os.read(0, 99)
        rows = b"".join(b"\033[%dH%075d" % (r, random.getrandbits(245)) for r in range(1, 22))
        os.write(1, rows + b"\033[24H> " + typed)

Each frame is one write, which leaves a visible cursor at the prompt, so that line should go first (rule 3). Of 24 echoes, 19 took over 12 seconds, and the median was 18. With a pause of 1 ms between frames, all took under 0.2 seconds, and with `--urgent 24`, under 0.5.

**4. The menu sign `☰` changes the figure on its row.** A curses program shows `☰ Harbor diesel 5000 litres`, changes the figure to 5075 a second later, and goes quiet. Then press Ctrl-L. It should read `5075` (rules 7 and 12), as it does directly in tmux. Through the relay it reads 5075 before the key, and **5750** after it. It's wrong without the key too, if the change comes before the row has been sent.

This isn't just the limit about the distant terminal's widths, since the digits themselves are wrong. The system's C library gives this sign one cell. Beyond the number signs of the last review and their like, figures also went wrong after U+2630–2637, U+268A–268F, U+3248–324F, U+1171E, U+1D300–1D356 and U+1D360–1D376.

**5. The relay's answers land in the middle of keys.** A program in raw mode asks for the cursor's place with `ESC [ 6 n` ten times a second, and records what it reads. Press Up 300 times, with each key's three bytes 1/300 of a second apart, as the radio would deliver them. Each should arrive as `ESC [ A` (rule 5), since a terminal never answers inside a key. But 28 were cut in two, as in `ESC [ ESC [ 1 ; 1 R A`. With one query a second, one was.

**6. After the relay is stopped and continued, keys wait for Enter.** From bash, run `tmp/main sh -c 'stty raw -echo; cat > keys'`, send the relay SIGSTOP, and type `fg`. Keys should still reach the program at once and unchanged (rule 5). Instead, `abc` and Ctrl-L were echoed onto the link, nothing was repainted, and the program got nothing until Enter, which came as byte 10 in place of 13. Ctrl-C then ended the relay. SIGTSTP loses raw mode too. A link on another terminal than the shell's kept its mode.

### For the owner to decide
- **A report that takes over half a second after `clear` never gets its lower rows through either.** With `ESC [ H ESC [ 2 J` and `sleep 0.6` in bug 2, rows 14 to 20 were never sent in 60 seconds. NOTES.md gives the half second, but not this result.
- **Making the terminal smaller for a moment loses text for good.** A quiet board that doesn't redraw went from 24 rows to 15 and back. Its top seven rows were gone, with the alert on row 1. Narrowing it does the same. Directly in tmux, they come back.
- **Some queries get no answer,** though NOTES.md says that the relay answers them. Among them are the terminal's version (`ESC [ > c`), its size (`ESC [ 18 t`) and its colors. A script that waited for the first went on in tmux, and stayed blank through the relay.
- **A link that closes while the board is quiet isn't noticed.** A minute after its socket's peer had gone, the relay was still running the program. With one relay to a connection, they would pile up.
