# Reviews

## 2027-01-08, at 27d3be9

Five bugs were found. Each was seen in the built program, at 80x24 and 300 bytes a second.

### What was tried
- About 45 control sequences and texts, and 60 words and signs from many writing systems in a curses board, compared with tmux. Also vim, with resizes and Ctrl-L, with and without marks.
- Marked lines and logs, judged after every byte: bursts, floods, prompts, progress lines, and several ways of redrawing.
- Ctrl-L held, repeated, after the program has ended, and behind keys that the program doesn't read.
- 600 random boards from 2x1 to 80x24, with marks, wide characters and Ctrl-L. None panicked, and each ended with the text and cursor of a fast, unmarked run.
- Closed and full streams, a file as the link, the relay inside itself, odd arguments, and 200,000 lines at 1000x1000. Nothing was wrong.

### Bugs, worst first

**1. A fast log that shows its newest entry in bold is out of order most of the time.** Run this with `--log 1-22`:

    printf '\033[1;22r'
    for n in $(seq 100 999); do
      new="$n convoy left School with diesel and rice end $n"
      printf '\033[22H%s\n\033[1m%s\033[m\033[24H' "$old" "$new"; old=$new; sleep 0.1
    done

The numbers should rise down the screen, with none twice (rule 11), as they always do on the real one. After a second, the distant rows 17 to 22 read 103, blank, 105, blank, 107, **104**, so an old entry is shown as the newest. In 30 seconds, finished entries were out of order for 7,066 of 8,820 bytes, and one showed twice for 594. It also happens at five entries a second, but not at three, and not without the bold.

**2. A marked line can be spliced from two moments, though the program writes each version in one write.** Run this Python with `--whole 1`:

    import os, random
    for k in range(0, 10**8, 100):
        os.write(1, b"".join(b"\r%08d %040x end %08d" % (n, random.getrandbits(160), n) for n in range(k, k + 100)))

Each finished line should have the same number at both ends (rule 10). README.md's limit doesn't apply, since the program never pauses in a line. In 20 seconds, 67 of 88 finished lines were false, such as `00273393 545a…5660 end 00273392`. With `ESC [ H` in place of `\r`, none was. With one line to a write it depends on the machine's load: from none to 10 of 70, and 5 of 70 with `--log`.

It also happens to a table of five rows with `--whole 1-5`, that's drawn every 2 ms in one write, all of its first column and then all of its second. There, 5 of 63 lines had a new first column beside an old second one. At ten frames a second, none did.

**3. Repeated Ctrl-L keeps the top of a marked log from ever arriving.** Run this quiet board with `--log 1-22`, let it arrive, and then hold Ctrl-L for 30 seconds:

    stty raw -echo opost
    seq -f '%05g convoy left School with diesel for the Harbor depot' 22
    printf '\033[24H> '; cat > /dev/null

Further presses should wait for the repaint to finish (README.md), so that no row is starved (rule 9). The screen was wiped nine times, and rows 1 to 6 never arrived. With a press every second the same rows never arrived, and with one every three seconds, rows 1 to 9. They do come once the presses stop. With `--whole 1-22` or no mark, the whole screen shows about every six seconds.

**4. A log that's redrawn a row at a time hides gaps.** Run this with `--log 1-22`. Starting sha1sum makes each row take a moment, as in many shell scripts:

    for n in $(seq 100 999); do
      for r in $(seq 1 22); do
        k=$((n+r)); printf '\033[%dH%d %s end %d' $r $k "$(echo $k | sha1sum | cut -c1-40)" $k
      done; sleep 0.1
    done

A blank row should stand wherever entries are missing (rule 11). The log is neither cleared nor paged back, and the real screen never skips a number. The distant one had 123 directly above 129, and 135 above 138. In 30 seconds, a gap was hidden for 304 bytes, 198 of them in a row. It depends on timing. With a pause of 2 ms after each row, adjacent rows also read 130, 129, 127.

**5. An Arabic number sign changes the figure on its row.** A curses program shows U+0601 (the year sign) and `2026 diesel 5000 litres`, changes the figure to 5075, and goes quiet. It should read `5075 litres` (rule 7), as it does directly in tmux. Through the relay it stays as `2026 diesel 50075litres`, without the sign. U+0600 and U+06DD do the same.

### For the owner to decide
- **Half a figure can stand as a finished entry.** With `--log 1-24`, the program printed `Harbor diesel 50`, paused, and then printed `00 litres` and more than a pageful. The distant log kept `Harbor diesel 50`, with nothing to show that it's cut short. README.md gives this limit.
- **A progress line can stand below newer entries.** Each job showed `125 loading…`, and replaced that with its entry, eight jobs a second, with the cursor hidden. The distant rows read 125, 126, blank, 128, `125 loading…`, so a finished job seemed to be running. It lagged like that for three quarters of the time. NOTES.md lets such a line take turns with the entries.
- **A figure below a log can show twice, old and new.** After 40 entries at once above `Diesel left: 5000`, which became `Diesel left: 20`, the distant log still had both over a second later. NOTES.md gives this limit.
- **Ctrl-L does nothing behind a great many unread keys.** With a program in raw mode that had stopped reading, it repainted after 10,000 bytes of keys, but not after 30,000. Neither README.md nor NOTES.md gives this limit.

Two limits that the owner has already accepted were seen too. A stalled pseudo-terminal queued ten seconds of frames in ten seconds, and a busy table under `--log` was treated as a fast log.
