# Notes

## Rules that must always hold
1. What's inside a boulder never changes after it arrives.
2. Nobody sees inside a boulder except by their own lamp, the saw, the carvers' inspection or being
   shown. No reply, refusal, price or news tells me anything else about it, or what another player
   has seen.
3. What I've seen of a boulder is true, and I never forget it while any of it is in the yard.
4. A carver pays only for a block that really fits in the piece without crossing a crack, and no
   stone is sold twice.
5. A piece leaves the yard only by being cut or paid for. If it's cut, I own as many shares of each
   half as I did of the whole. If it's paid for, every share gets the same, and the payouts add up
   to exactly what the carvers paid.
6. No trade or gift makes or loses a coin or a share. I never trade at a worse price than I named,
   and a gift moves exactly the shares that I named, from me to that player, and no coins.
7. Nobody else can spend my coins or give away my shares.
8. A waiting order can always be filled.
9. Whatever wins a vote can be carried out.
10. If I've seen all of a piece, following its best plan pays each share exactly the figure that
    `appraise` gave, and no legal plan pays more.
11. A gift to me never erases a receipt of another kind.
12. No amount of showing stops the beats or my payout, or my orders, cancellations, votes and gifts.
13. What the yard has confirmed survives a crash.
14. I hear of things in the order that they happened. While my news is on, each reply or refusal
    comes after all my news from before my command took effect, and before any from later.

## Other rules
These are the details that SPEC.md and README.md leave out.

### Stone
- A boulder arrives every 15 beats, but waits while three are in the yard.
- The yard runs whether or not anyone is connected. It pauses while the server is down, and takes a
  beat as soon as it starts.
- A crack is a flat disk, 2 to 4 cells in radius. It spoils the cells that lie in it, and the nearer
  of any two neighbors that it passes between. The stone is its cells, so a graze spoils nothing.
- A cut wastes no stone, and has to leave both halves at least 2 cells thick. What it shows is
  public. The piece falls open one beat after the last stroke. Its halves get new numbers, and keep
  the boulder's coordinates.
- A lamp works on any surface cell of a piece, even during a cut. Its light starts at 4, loses 2
  through rock, 1 through jade and all at a crack, and shows each cell that it enters with any left.
  It goes from face to face and never leaves the piece, but crosses a cut until the piece falls open.

### Trading
- The dealer starts with all of a boulder's shares. He guesses a piece's worth once, from its skin
  and its exposed cells. He asks 90% to 120% of that as his stock runs down, buys any number at 75%,
  and collects the payout on what he holds.
- A price is 1 to 1,000,000 coins for a share.
- A player has one order on a piece, and a new one replaces it. It lapses when the piece falls open
  or is carved. Others hear of an order that waits, but not of its withdrawal.
- To bid, I need free coins for the whole order at its limit. Those behind a waiting bid can't be
  spent on anything else. I can't sell shares that I don't hold.
- A trade is at the waiting side's price. The best price goes first, then the oldest order, and then
  the dealer. A piece keeps its 100 best bids, and whoever's is dropped is told.

### Showing and giving
- I can't show or give to myself or the dealer. The other player needn't agree.
- A show needs no shares. My reply counts all that I've seen of the piece, whatever they knew, even
  if that's 0. They get a line of news and no receipt, so one who's away isn't told.
- A gift is of 1 to 100 shares, and is made whole or not at all.

### Votes
- A vote lasts 9 beats on a new boulder, and 6 on a half. Only holders vote, and the dealer doesn't.
- A vote weighs what its voter holds at the close, and is dropped if they sell or give away their
  last share. A tie goes to the choice with the oldest standing vote, and voting again makes mine
  the newest.
- With no votes, the foreman carves a piece of up to 72 cells, which is the most that the carvers
  take. He saws a larger one across the middle of its longest side.

### Appraising
- `appraise` needs a player, but no shares.
- The best plan pays a share the most, and then has the fewest cuts. Further ties go, at each step,
  to carving, then column cuts, row cuts and layer cuts, lowest place first. The rows are in that
  order.
- The foreman's figure ignores any votes. While a piece is on the saw, that cut is the only row, and
  the best plan and the foreman's both begin with it and count it.
- Even a fully seen boulder is answered within half a second. A player's own appraisals are answered
  one at a time.

### Carvers
- The server plays them, and `carvers` gives their blocks and prices.
- They inspect the whole piece, and bid in rounds. The highest bid takes its block, and the others
  bid again for what's left. Each buys at most one block from a piece. A tie goes to the one listed
  first. Unsold stone is thrown away.
- Their bids are whole hundreds, so a payout is never rounded.
- Everyone hears the total and the wares. The piece's holders also see its interior and each
  winning bid.

### Receipts and lists
- `me` shows the last 10 gifts that I received, and my last 10 other receipts, which include gifts
  that I made. They're one list, oldest first. Any from before gifts were told apart count as other.
- `top` lists the ten fullest purses, and doesn't count shares. Ties are in reverse order of name.
- `look` lists the five best orders on each side, and counts the rest.

### Connections
- Case doesn't matter. A name is 1 to 16 ASCII letters or digits, other than "dealer".
- If the yard can't tell whether a join was saved, it says so, and gives the key to try. A crash or a
  lost connection just as a join is saved can still leave that name with no owner.
- A guest can look but not act, and is disconnected after a wrong key, a word that isn't a command,
  or 10 silent minutes. Anyone is disconnected after a line of over 1,024 bytes, or after stalling
  for 2 minutes partway through sending one. An idle client is told when the yard shuts down.
- Telnet's option requests at the start of a line are ignored, and never answered. Each is 255, then
  251 to 254, and then any byte but 10. They're part of the line, for its 1,024 bytes and 2 minutes.

### News
- News starts when I sign in or turn it on, and `news off` drops what's waiting. If I had it on as a
  guest, what's from before I signed in is a guest's news.
- A command doesn't wait for my unread news, but its reply does. That goes for `quit`, and for the
  refusal of a line that's too long.
- A client that falls 35,000 items behind is told that it missed some.

### Limits
- An address on the Internet may take half of the connections, and one on a private network all.
- An address may try to join 200 times at once, and then once a minute. A player may act 100 times
  at once, and then 5 times a second, and `appraise`, `show` and `give` count as actions.
- When memory is short, even a lamp or a show that would add nothing is refused. A refusal for lack
  of memory changes nothing, and doesn't count toward the limits above.
