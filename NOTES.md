# Notes

## Open questions about the spec
- **Over what period does the byte budget hold?** We take the strict reading: no second, wherever it starts, has more bytes than the rate. Saving up while the link is idle isn't allowed.
- **Who marks a region as urgent?** The operator does, on the command line, so the board needs no change.
- **"Go first" and "never starves" conflict** when an urgent region never stops changing. It then goes first for a limited time, and after that shares the link.
- **Can the radio lose or damage bytes?** We assume not, since a local stream stands in for it. Nothing is acknowledged or sent again.

## Rules that must always hold
1. The link never gets more bytes in a second than its budget.
2. Once the program goes quiet, the distant screen becomes identical to the real one.
3. The cursor's line and the urgent regions are brought up to date first.
4. A region that changes constantly never starves another.
5. Keystrokes reach the program unchanged, and never wait behind screen updates.
6. A slow or stalled link never slows the program, and stale frames never queue up for it.
