# Notes

## Open questions
None.

## Rules that must always hold
1. What's inside a boulder never changes after it arrives.
2. Nobody sees inside a boulder except by their own lamp, the saw, the carvers' inspection or being
   shown, and what they see is true. No reply, refusal, price or news tells me anything else about
   it, or what another player has seen.
3. A carver pays only for a block that really fits in the piece without crossing a crack, and no
   stone is sold twice.
4. When a piece is cut, I own as many shares of each half as I did of the whole.
5. Payouts add up to exactly what the carvers paid, and every share gets the same. A piece leaves
   the yard only as two halves, or paid for.
6. Trading never makes or loses a coin or a share, and I never trade at a worse price than I named.
   A waiting order can always be filled.
7. Nobody else can spend my coins, and what the yard has confirmed survives a crash.
8. Whatever wins a vote can be carried out.
9. If I've seen all of a piece, following its best plan pays each share exactly the figure that
   `appraise` gave, and no legal plan pays more.
10. A gift moves exactly the shares that I named, from me to that player, and no coins.
11. Nobody else can give away my shares.
12. No amount of showing stops the beats or my payout, or my orders, cancellations, votes and gifts.
13. I never forget what I've seen of a boulder while any of it is in the yard.
14. A gift to me never erases a receipt of another kind.
15. I hear of things in the order that they happened. While my news is on, each reply or refusal
    comes after all my news from before my command took effect, and before any from later.

## Other rules
The `rules` and `carvers` commands give the main ones. These are the details.

### Stone
- A boulder is 8 by 6 by 4 cells. One arrives every 15 beats, but waits while three are in the yard.
- A crack is a flat disk, 2 to 4 cells in radius. It spoils the cells that lie in it, and the nearer
  of any two neighbors that it passes between. The stone is its cells, so a graze spoils nothing.
- The yard runs whether or not anyone is connected. It pauses while the server is down, and takes a
  beat as soon as it starts.
- A lamp costs 100 coins, and works on any surface cell of a piece, even during a cut. Its light
  starts at 4, loses 2 through rock, 1 through jade and all at a crack, and shows each cell that it
  enters with any left. It goes from face to face and never leaves the piece, but crosses a cut until
  the piece falls open.
- What a lamp shows is private, unless it's shown. What the saw shows is public.
- A cut wastes no stone, and has to leave both halves at least 2 cells thick. The piece falls open
  one beat after the last stroke. Its halves get new numbers, and keep the boulder's coordinates.

### Showing
- `show` is free, needs no shares, and works during a cut or when the other player is away.
- They get the cells of that piece that `look` shows me now: none from the rest of its boulder, and
  none that I see later. From then on, it's as if their own lamp had lit those cells.
- My reply counts all that I've seen of the piece, whatever they knew, even if that's 0. They get a
  line of news and no receipt, so one who's away isn't told. Nobody else hears, nor does the dealer.
- I can't show myself or the dealer.

### Appraising
- `appraise` is free, needs a player but no shares, and changes nothing. It uses the cells that
  `look` shows me, and counts the others as rock.
- A plan finishes a piece by legal cuts, and carves every part. Its worth is what one share would
  collect, under the carvers' real rules and ties.
- The best plan has the highest worth, and then the fewest cuts. Further ties go, at each step, to
  carving, then column cuts, row cuts and layer cuts, lowest place first. The rows are in that
  order.
- The foreman's figure ignores any votes. While a piece is on the saw, that cut is the only row, and
  the best plan and the foreman's both begin with it and count it.
- Even a fully seen boulder is answered within half a second, and appraisals don't hold up beats or
  other players' orders. A player's own appraisals are answered one at a time, and a crowd that asks
  for more than the machine's cores can do waits its turn.

### Votes
- A vote lasts 9 beats on a new boulder, and 6 on a half. Only holders vote, and the dealer doesn't.
- A vote weighs what its voter holds at the close, and is dropped if they sell or give away their
  last share. A tie goes to the choice with the oldest standing vote, and voting again makes yours
  the newest.
- With no votes, the foreman carves a piece of up to 72 cells, which is the most that the carvers
  take. He saws a larger one across the middle of its longest side.

### Trading
- The server plays the dealer, who starts with all of a boulder's shares.
- A player starts with 10,000 coins. A price is 1 to 1,000,000 coins for a share.
- A player has one order on a piece, and a new one replaces it. It lapses when the piece falls open
  or is carved.
- To bid, you need free coins for the whole order at its limit. Those behind a waiting bid can't be
  spent on anything else. You can't sell shares that you don't hold.
- A trade is at the waiting side's price. The best price goes first, then the oldest order, and then
  the dealer. A piece keeps its 100 best bids, and whoever's is dropped is told.
- The dealer appraises a piece once, from its skin and its exposed cells. He asks 90% to 120% of
  that as his stock runs down, buys any number at 75%, and collects the payout on what he holds.

### Giving
- `give` moves 1 to 100 shares at once and for nothing, during a vote or a cut. The other player
  needn't agree, or be connected. I can't give to myself or the dealer.
- A gift is made whole or not at all. It can't include shares that my waiting order offers for sale,
  and it leaves every order as it was.
- Everyone else hears my reply as news, and both of us get it as a receipt.
- The shares are then theirs like any others. What I've seen doesn't go with them, and the dealer's
  prices don't move.

### Carvers
- The server plays them.
- They inspect the whole piece, and bid in rounds. The highest bid takes its block, and the others
  bid again for what's left. Each buys at most one block from a piece. A tie goes to the one listed
  first. Unsold stone is thrown away.
- Their bids are whole hundreds, so a payout is never rounded.
- Everyone hears the total and the wares. The piece's holders also see its interior and each
  winning bid.

### Connections
- Case doesn't matter. A name is 1 to 16 ASCII letters or digits, other than "dealer".
- If the yard can't tell whether a join was saved, it says so, and gives the key to try. A crash or a
  lost connection just as a join is saved can still leave that name with no owner.
- A guest can look but not act, and is disconnected after a wrong key, a word that isn't a command,
  or 10 silent minutes. Anyone is disconnected after a line of over 1,024 bytes, or after stalling
  for 2 minutes partway through sending one.
- Telnet's option requests at the start of a line are ignored, and never answered. Each is 255, then
  251 to 254, and then any byte but 10. They're part of the line, for its 1,024 bytes and 2 minutes.
- News starts when you sign in. A client that falls 35,000 items behind is told that it missed some.
- A command doesn't wait for my unread news, but its reply does. That goes for `quit`, and for the
  refusal of a line that's too long. `news off` drops what's waiting. If I had the news on as a
  guest, what's from before I signed in is a guest's news.
- `me` shows the last 10 gifts that I received, and my last 10 other receipts, which include gifts
  that I made. They're one list, oldest first. Any from before gifts were told apart count as other.
- `top` counts coins, and not shares. One person may have several players.
- An address on the Internet may take half of the connections, and one on a private network all.
- An address may try to join 200 times at once, and then once a minute. A player may act 100 times
  at once, and then 5 times a second, and `appraise`, `show` and `give` count as actions. The yard
  has room for 100,000 players.
- When memory is short, every join, lamp and show is refused, even one that would add nothing. That
  changes nothing, and doesn't count toward the limits above. Room comes back as boulders leave.
