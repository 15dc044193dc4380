# The Jade Saw Yard

A trading game that's played over TCP, a line at a time. Sealed boulders arrive with veins of jade
and cracks inside. Players buy shares, shine lamps into the stone and vote on where to saw. The blade
shows its cut a stroke at a time while trading goes on. In the end, carvers bid for the flawless
blocks in each piece, and its shareholders are paid. You can play alone, against the yard's dealer.

    stet build
    tmp/main --listen 127.0.0.1:7000

The yard is saved in ./data, or in the folder that `--data` names. `--beat 5s` doubles its pace. By
default a beat is 10 seconds, and a boulder lasts about five and a half minutes.

**A full yard needs 640 MB of memory.** That's for 100,000 players who each have 20 long receipts, and
have each been shown three boulders, whose data measured 353 MB. Without receipts or shows they take
under 10 MB, and each boulder that's shown to all of them adds about 45 MB. Set the limit with
`STET_MEMORY=640M`, or else it's the container's or the machine's.

With less, joins, lamps and shows are refused once about two thirds of it is in use, until a boulder
leaves. The beats, orders, cancellations, votes and gifts go on. Receipts are never refused, though,
so on a smaller server enough trades and gifts could still use up the rest.

## Playing

Connect with any line client, such as netcat or telnet, and type:

    join ann
    rules
    yard
    lamp 1 c4/1
    buy 1 10 at 350
    saw 1 after column d
    look 1

`1` is a piece's number, from `yard`, and `c4/1` is column c, row 4, layer 1. `help` lists every
command. `join` gives you a key to log in with next time. Nothing is encrypted, and anyone who can
reach the port can join.

A line that begins with `!` is a refusal, and one that begins with `*` is news. Each stroke of the
saw shows a line of cells on both sides of the blade:

    * #1 stroke 2/6   d2/1-d2/4 OOO/ | oOOO e2/1-e2/4   A streak of green!

`.` is rock and `/` is a crack. `o`, `O` and `@` are pale, green and imperial jade. The dealer doesn't
appraise the stone again until the cut is done, so that's the time to buy.

`appraise 1` works out what a vote could do. A plan finishes the piece by legal cuts and carves
every part. For each choice that could be voted for, you get what a share would collect under the
best plan that begins with it. Then come the foreman's figure, and the best plan's steps and sales.
It's free, and nobody else hears of it. It uses only the cells that `look` shows you, and counts the
others as rock, so **a figure for partly seen stone is neither a promise nor a forecast.** Unseen
jade usually adds to it, but can also change who wins a round of bids, and leave you with less.

`show 1 to bo` gives bo every cell of that piece that you've seen so far, even if he's away. He
keeps them as if his own lamp had lit them, and may show them onward. He gets nothing from the rest
of the boulder, and nothing that you see later. It's free, and nobody else is told.

`give 1 4 to bo` moves 4 of your shares to bo, at once and for nothing, even if he's away or the
piece is on the saw. Everyone hears of it, and you both get a receipt. They're then his like any
others, to vote, sell, give onward or collect on. What you've seen doesn't go with them, and if you
give away your last share, your vote is dropped. You can't give shares that your waiting order offers
for sale, so cancel it first.

One person may have several players, and feed one purse from the others by lopsided trades. So `top`
can be gamed.

Names are never freed, so one whose key is lost stays taken. The yard has room for 100,000 players,
and they're never removed, even from a full yard. Nobody can join it after that.

## What's proved

**Of every change that's saved**
- No coin is made or lost: the purses gain just what the books say was granted, paid by carvers or
  won from the dealer. No boulder's interior changes, and no stone is in two pieces.
- Every player could pay for all of their waiting bids at once, and holds every share that they
  offer. A piece always has exactly 100 shares.
- Each cell that has been exposed, or that a lamp or a partner has shown a player, is really there.
- Nobody forgets a cell that a lamp or a partner has shown them, while its boulder is in the yard.

**Of an action** (an order, a cancellation, a vote, a lamp, a show or a gift)
- It's accepted exactly when the game's rules allow it, and touches only the piece that it names.
- An order trades no more shares than it says, at its price or better. It moves any other
  player's shares only as their own waiting order said, and they pay or get just its price for each.
- The rest of an order waits only if nothing within its limit is on offer.
- It never moves the saw or a vote's deadline. A vote is saved as it was cast, and no action removes
  it unless its voter votes again, or sells or gives away their last share.
- A lamp costs just its fee. It shows the cells that its light gets to, and no others. Those are in
  the piece, at most three steps away, and never reached only through a crack.
- A show moves no coin or share. Your partner gains just the cells of that piece which you've seen,
  and forgets none. Nobody else sees anything new.
- A gift moves exactly the shares that it names, from the giver to the partner, and nobody else's. It
  changes no purse, waiting order or dealer's price, and shows nobody any stone. It's allowed
  exactly when the partner is another player, and the giver has that many shares not on offer.
- A gift to you leaves all of your receipts as they were, apart from those for gifts to you.
- No action takes shares from another player, except those that their waiting order offered, at its
  price. So no other player's action can give away your shares.

**Of an appraisal's search**
- There's a plan for each choice that's open. It's legal, its worth and its number of cuts are
  right, and no plan that begins the same way is worth more, or as much with fewer cuts. They're
  ranked by the same rule.
- If a player has seen all of a piece, the real auctions of its best plan pay a share exactly the
  plan's figure, and those of no other legal plan pay more. During a cut, that's among the plans
  that begin with it.

**Of a beat**
- Each piece moves on with its owners and orders, or is halved, or is carved. Each cell of a halved
  piece is in exactly one half, and everyone has as many shares of each as they had of the whole.
  The only other new pieces are the dealer's sealed boulders.
- Each purse gains exactly its shares' part of what the carvers pay in that beat, and nothing else.
- The only cells that are newly exposed are those at a blade. What lamps and shows have given each
  player is left as it was.
- Whatever wins a vote is legal, and nothing has more shares behind it. With no votes, the foreman
  always has a legal choice.

**Of the stone**
- A block that's sold has its carver's shape, lies inside the piece, and is all jade. No two blocks
  in an auction share a cell.
- Each round of an auction fetches the best price that a carver who has yet to buy would pay for any
  block that's left, which is their rate times its grade. The rounds go on while anyone can buy.
- Wherever a crack passes between the middles of two neighboring cells, one of them is cracked, so
  no block holds both. A boulder's veins are all laid before its cracks.

**Of secrets.** Take two yards that differ only in stone that a reader hasn't seen, and in what other
players have seen. These proofs are in src/proofs/privacy.stet.
- Each reply or refusal that a reader gets to a query, an appraisal, a show, an order, a
  cancellation, a gift or a vote is the same in both. So is each refusal of a lamp.
- After any action, or any step of a beat, the two still look alike to the reader, with the same
  news, prices, purses and receipts. Only these can tell them apart:
  - the reader's own lamp, by the cells that it lights
  - a show to the reader, by what its sender has seen of that piece
  - a stroke, by the cells at the blade
  - an auction, by the stone in the piece that's sold

**Of a connection**
- Whatever it has begun to send goes out before it begins to save a change.

### Where the proofs stop
- They cover calls that return. They don't rule out a panic or an endless loop, and they take the
  store's tables on trust.
- They start from a new yard. In one that was saved by a version without these proofs, nothing
  checks that players can pay for their bids, that no stone is in two pieces, or that what players
  have seen is true. What's proved of a beat rests on the first two. A boulder from such a version
  may also have a gap at a crack's rim.
- Those of the game begin once a line has been parsed and its player is known, and end before a reply
  is sent. That nobody can act or look in your name is only tested.
- An action that the game allows can still be refused, if its player is over the limit on actions,
  the yard can't save it, or it's a lamp or a show and memory is short. That last refusal depends on
  all of the yard's data, including how many players have seen something of each boulder.
- They don't say that the dealer gets a fair price, or how many coins are granted, or to whom.
- Whether a crack passes between two cells is worked out by code that the claim shares, so that
  geometry is only tested.
- The proofs of secrets take a beat one piece at a time, and say nothing of how long a reply takes.

## What's checked at run time

Before any change is saved, the server checks these, so they also bind code that's added later:
- The coins add up, and no boulder has been replaced by one with another interior.
- No player has been removed, or given another key.
- A piece that has gone has left two halves with the same owners, or else has been paid for at its
  auction's price. Then each holder has had just their part, and no other purse has moved.

## What's only tested

- That a whole beat keeps secrets, and that only a piece's holders are sent its interior when it's
  carved. Each step of some long games is also played in a twin yard whose unseen stone is scrambled.
- That each connection acts and looks as its own player, and gets only that player's news.
- That an order takes the best price first, then the oldest order and then the dealer, and that a
  waiting order is dropped only when it's the lowest of too many bids.
- That a lamp's cells are remembered, and how ties are broken in votes and auctions.
- That only a show's partner hears of it, that they get no receipt, and the count in its reply.
- That a refused action changes nothing.
- Who hears of a trade or a gift, and that `me` lists the last 10 of each kind of receipt.
- That each reply comes after older news and before later news.
- That a flood of shows stops no beat, payout or trade, and that its memory is freed when the boulder
  goes. test/flood.stet tries that on the built server, with limits of 128 MB and 32 MB.
- That receipts and notebooks from an earlier version are converted.
- Of an appraisal: that unseen stone counts as rock, the further ties between plans, the foreman's
  choices, the marks on the rows, and that the reply prints what the search found.
- That an appraisal is quick, and holds up no order. A fully seen boulder took about 30 ms, and four
  cores answered about 200 a second. If a crowd asks for more, appraisals wait, but the game
  doesn't.
- The dealer's prices, the shapes of veins and cracks, when boulders arrive, and how things are
  worded and drawn.
- That the news has room for all that one beat can tell.
- Parsing, telnet's option requests, joining and signing in, the limits on a client, players who act
  at once, and recovery from crashes and disk faults.

## The code

- **space**, **cuts**, **stone**, **quarry** and **carvers** are the stone, and what's done to it.
- **shares**, **dealer**, **market**, **ballots** and **pieces** are who owns it, and who decides.
- **state**, **players**, **purses**, **notebooks** and **news** are what's saved, and **audit** checks
  each change. **actions** changes it for a player, **work** changes it at each beat, and **views**
  and **drawing** show it. None of them waits for anything.
- **plans** searches for the best way to finish a piece, and **appraisal** reports on it.
- **terms**, **fates** and **worth** say what the claims on an action, a beat and a plan mean.
  **privacy** and **proofs/** have only proofs.
- **main**, **talk**, **protocol** and **refusal** are the server.

NOTES.md has the open questions and the finer rules.
