# Reviews

## 2027-01-08, at 18ae1ed

One minor bug. I found none in coins, shares, votes, stone or secrets.

### Bug: a reply overtakes older news, for a client that has fallen behind
- **Input.** Bo holds shares of #1, and stops reading his connection, whose receive buffer is set to
  64 KB. 190 players each send `show 1 to bo` 100 times, which is 19,000 items of news, and under the
  limit of 35,000. A second after the last is confirmed, bo sends `give 1 1 to ann` and reads again.
- **Right answer.** All 19,000 lines, and then his reply. README.md says of a connection: "All of its
  earlier replies and news have been sent before it begins to save a change."
- **What it did.** It confirmed the gift after 7,725 lines, and sent the other 11,275 afterward. On
  a second connection that sent `quit` instead, it said `Goodbye.` after 7,757 lines, with no word of
  the rest. The gift itself was right.

### For the owner to decide
These are gaps that README.md or NOTES.md name or imply. I saw each one happen.
- **Unwanted gifts erase receipts.** While bo was away, ann sent `give 1 1 to bo` ten times. His `me`
  then listed only those, and his earlier receipt was gone. Receipts are an absent player's only
  record of sales and payouts. His coins and shares were right.
- **A name can be lost for good.** A client sent `join lost` and hung up without reading. The name
  was then taken, and nobody had its key. No command frees a name or replaces a key.
- **A stranger with many addresses can fill the yard for good.** From 1,000 addresses, I joined
  100,000 players in 67 seconds. The next `join` was refused, and no player is ever removed.
- **Shares on offer can't be given.** With 4 held and 3 on offer, `give 1 2 to bo` was refused. The
  ticket doesn't list that refusal. It's the open question in NOTES.md.

### What I tried, on the built server
- About 59,000 random commands from 8 players, against a separate model of orders, gifts, votes,
  lamps, shows, appraisals, purses and receipts. Each of its 2,368 beats came from a kill and a
  restart. All agreed, including the price of the 229 carved pieces that had been fully seen.
- Odd numbers, names and bytes, lines of 1,024 and 1,025 bytes, half-closed connections, guests,
  another player's key, a 101st bid, the limit on actions, and both timeouts in real time.
- Gifts from 40 connections at once, cut off by SIGKILL, SIGTERM or SIGINT. The holdings agreed with
  what had been confirmed. A flood of `look` from 50 guests didn't hold up an order.
- A saved file that was cut short, damaged, missing or unwritable, a linked folder, a second server
  on one folder, and a yard saved in mid-cut by 2e7271c. Nothing was lost without a warning.
- 100,000 players who had nearly all been shown a boulder. The server used about 160 MB, restarted
  in half a second, and went on to carve and pay. Held to 128 MB, it refused joins and shows from
  about 74,600 players, while beats, gifts and payouts carried on.

## 2027-01-08, a second review, at 6d2d65a

One bug, which takes a large crowd and a server that's short of memory. Again I found none in coins,
shares or payouts.

### Bug: a few seconds of shows can stop the yard until it's restarted
- **Input.** Take a yard with 99,842 players, joined from about 530 addresses, in which bo holds 10
  shares of #1, a whole boulder. Start it with `STET_MEMORY=512M` and the default beat. Ann lights
  all 96 cells of layers 1 and 4, which showed her 185 cells, and `show` passes those on to 1,000
  players. Then 998 of them, 32 at a time, each send `show 1 to NAME` for another 100 players, going
  on after refusals, and hang up. That takes 4 seconds, and nobody goes over the limit on actions.
- **Right answer.** Shows that don't fit may be refused, but #1 is cut and carved, and bo is paid in
  about five and a half minutes. NOTES.md says "The yard runs whether or not anyone is connected",
  and has it pause only while the server is down.
- **What it did.** It accepted about 29,400 shows. A minute later the beats stopped, and they hadn't
  resumed when I gave up at 15 minutes, with the crowd long gone. `yard` said `vote closes within 10s`
  all that time, no boulder arrived, and nobody was paid. The log had `can't save a beat: memory is
  full` 83 times. A join, and bo's orders, gift, lamp and vote, got `The yard can't write in its books`.
- **How often.** It stopped in 5 of 8 such runs: 1 of 1 at 128M, 1 of 2 at 256M, 2 of 3 at 512M and
  1 of 2 at 1G. At 1G the saw stood at stroke 4/6 for 13 minutes, while orders and gifts still worked.
  A restart with the same limit freed it each time, and bo was paid. It didn't stop in four other
  runs, whose crowd joined as it went and gave up at the first refusal, or in one with no limit.
- **Memory.** With no limit, showing one well-lit boulder to 99,920 players took 1,283 MB. So don't
  size a server by the 160 MB above.

### For the owner to decide
- **A reply can overtake older news even for a client that isn't behind.** Ann sent `give 1 1 to bo`,
  and bo, who held none, at once sent `give 1 1 to ann`. In all 225 tries he was told that he'd given
  the share before he heard that he had it. README.md warns only of a client that's far behind.
- **A lamp can reach two cells past rock.** Held to rock at c6/4, it showed jade at d6/4 and e6/4.
  NOTES.md says "one cell past rock and up to three through jade", which leaves this case unclear.

### What I tried, on the built server
- A long game at `--beat 2ms`: 3,877 boulders, and 3.1 million random commands from 12 connections at
  once, over half of them refused. All 32,710 purses agreed with a ledger that was rebuilt from one
  guest's 1.4 million lines of news. Nothing panicked, and the server ended at 35 MB.
- The data folder removed, moved or replaced while in use, and writes that failed and then worked
  again. It refused what it couldn't save, and carried on once it could write.
- Yards saved in mid-cut by 3245956 and 12945ef. They looked the same as under their own builds, took
  a gift and paid out.
- A line cut off by a hang-up, a reset or a shutdown, which was never carried out. Also an HTTP
  request, 120 wrong keys before the right one, IPv6, and odd values of `--beat`. A first line that
  begins with telnet's negotiation bytes counts as an unknown command, and ends the connection.
- 10,000 guests following the news, and 5,000 flooding it with bad lines. The longest wait was 1.3 s.
  One player held 14,934 connections, which shut out that address, but another address still got in.
