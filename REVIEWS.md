# Reviews

## 2027-01-08, at 18ae1ed

One minor bug. I found none in coins, shares, votes, stone or secrets.

### Bug: a reply overtakes older news, for a client that has fallen behind
- **Input.** Bo holds shares of #1, and stops reading his connection, whose receive buffer is set to
  64 KB. 190 players each send `show 1 to bo` 100 times, which is 19,000 items of news, and under the
  limit of 35,000. A second after the last is confirmed, bo sends `give 1 1 to ann` and reads again.
- **Right answer.** All 19,000 lines, and then his reply. README.md says of a connection: "All of its
  earlier replies and news have been sent before it begins to save a change."
- **What it did.** It confirmed the gift after 7,725 lines, and sent the other 11,275 afterward. On
  a second connection that sent `quit` instead, it said `Goodbye.` after 7,757 lines, with no word of
  the rest. The gift itself was right.

### For the owner to decide
These are gaps that README.md or NOTES.md name or imply. I saw each one happen.
- **Unwanted gifts erase receipts.** While bo was away, ann sent `give 1 1 to bo` ten times. His `me`
  then listed only those, and his earlier receipt was gone. Receipts are an absent player's only
  record of sales and payouts. His coins and shares were right.
- **A name can be lost for good.** A client sent `join lost` and hung up without reading. The name
  was then taken, and nobody had its key. No command frees a name or replaces a key.
- **A stranger with many addresses can fill the yard for good.** From 1,000 addresses, I joined
  100,000 players in 67 seconds. The next `join` was refused, and no player is ever removed.
- **Shares on offer can't be given.** With 4 held and 3 on offer, `give 1 2 to bo` was refused. The
  ticket doesn't list that refusal. It's the open question in NOTES.md.

### What I tried, on the built server
- About 59,000 random commands from 8 players, against a separate model of orders, gifts, votes,
  lamps, shows, appraisals, purses and receipts. Each of its 2,368 beats came from a kill and a
  restart. All agreed, including the price of the 229 carved pieces that had been fully seen.
- Odd numbers, names and bytes, lines of 1,024 and 1,025 bytes, half-closed connections, guests,
  another player's key, a 101st bid, the limit on actions, and both timeouts in real time.
- Gifts from 40 connections at once, cut off by SIGKILL, SIGTERM or SIGINT. The holdings agreed with
  what had been confirmed. A flood of `look` from 50 guests didn't hold up an order.
- A saved file that was cut short, damaged, missing or unwritable, a linked folder, a second server
  on one folder, and a yard saved in mid-cut by 2e7271c. Nothing was lost without a warning.
- 100,000 players who had nearly all been shown a boulder. The server used about 160 MB, restarted
  in half a second, and went on to carve and pay. Held to 128 MB, it refused joins and shows from
  about 74,600 players, while beats, gifts and payouts carried on.
