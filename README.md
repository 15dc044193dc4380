# The Jade Saw Yard

This is the server for a trading game, in which players bet on what's inside sealed boulders. Each
boulder has hidden veins of jade, and hidden cracks. Players buy shares in it, shine lamps into it
and vote on where to saw. The blade shows its cut a stroke at a time while trading goes on. In the
end, carvers bid for the flawless blocks in each piece, and its shareholders are paid.

You play by typing lines over TCP, with other people or alone against the yard's dealer.

## Starting a yard

Build the server and start it:

    stet build
    tmp/main --listen 127.0.0.1:7000

It's ready when it prints `listening on 127.0.0.1:7000`. A new yard also warns that it has no data
or backup yet. The yard is saved in ./data, or in the folder that `--data` names, so you can stop it
with Ctrl-C and carry on later. Its time goes by in beats of 10 seconds, and a boulder lasts about
five and a half minutes. `--beat 5s` doubles that pace.

Connect from another terminal with any line client, such as netcat or telnet:

    nc 127.0.0.1 7000

## Playing one boulder

This is a real game. Type what follows each `>`. A line that begins with `*` is news, which comes by
itself, and one that begins with `!` would be a refusal. `[...]` marks what's left out here.

**Your key will differ, and so will the skin, the stone, the prices and the payouts,** since every
boulder is random. So will the time left to vote, and in a yard that isn't new, the pieces' numbers.

    Welcome to the Jade Saw Yard.
    New here? Type: join NAME    Been before? Type: login NAME KEY    Or try: help
    > join ann
    Welcome, ann. You have 10000 coins.
    Keep this line, to come back with: login ann edba8af832f9168d20c8d0365ce60c17
    To begin, try: rules, and then: yard
    > yard
    piece  skin      size   bid  ask  yours  now
    #1     mountain  8x6x4  256  308  0      vote closes within 80s

Choose a whole boulder, of size 8x6x4, whose vote is still open. For a yard's first 90 seconds that's
#1. Later on, use another's number in place of `1` below, or wait for the news that one has arrived.

Hold a lamp to `c4/1`, which is column c, row 4, layer 1. Only you see what it shows.

    > lamp 1 c4/1
    You pay 100 for oil. The lamp shows 6 rock.
      layer 1             layer 2             layer 3             layer 4
      a b c d e f g h     a b c d e f g h     a b c d e f g h     a b c d e f g h
    1 ? ? ? ? ? ? ? ?   1 ? ? ? ? ? ? ? ?   1 ? ? ? ? ? ? ? ?   1 ? ? ? ? ? ? ? ?
    2 ? ? ? ? ? ? ? ?   2 ? ? ? ? ? ? ? ?   2 ? ? ? ? ? ? ? ?   2 ? ? ? ? ? ? ? ?
    3 ? ? . ? ? ? ? ?   3 ? ? ? ? ? ? ? ?   3 ? ? ? ? ? ? ? ?   3 ? ? ? ? ? ? ? ?
    4 ? . . . ? ? ? ?   4 ? ? . ? ? ? ? ?   4 ? ? ? ? ? ? ? ?   4 ? ? ? ? ? ? ? ?
    5 ? ? . ? ? ? ? ?   5 ? ? ? ? ? ? ? ?   5 ? ? ? ? ? ? ? ?   5 ? ? ? ? ? ? ? ?
    6 ? ? ? ? ? ? ? ?   6 ? ? ? ? ? ? ? ?   6 ? ? ? ? ? ? ? ?   6 ? ? ? ? ? ? ? ?
    ? unseen   . rock   / crack   o pale   O green   @ imperial

Buy 10 of its 100 shares, for at most 500 each. As a holder, you can then vote on where to saw.

    > buy 1 10 at 500
    #1 ann buys 10 shares from dealer for 3127.
    > saw 1 after column d
    You vote to saw after column d.

When the vote closes, each stroke shows a line of cells on both sides of the blade. The dealer
doesn't guess again at the stone's worth until the cut is done, so if you see green, buy quickly.

    * #1 goes to the saw, for a cut after column d.
    * #1 stroke 1/6   d1/1-d1/4 .//o | .//O e1/1-e1/4   The blade grates on a crack.
    * #1 stroke 2/6   d2/1-d2/4 /.oo | /oOO e2/1-e2/4
    [...]
    * #1 falls open into #3 (a1/1-d6/4) and #4 (e1/1-h6/4).

You now hold 10 shares of each half. If nobody votes on them, the foreman halves them again, and
about three minutes later the four quarters go to the carvers.

    [...]
    * #7 goes to the carvers, who pay 12200 (statue, pendant, hairpin, bead).
    [...]
    *   Master Lu takes e2/3-g3/4 for a statue at 9600, the best of 6 bids.
    [...]
    * #7 pays you 1220 for 10 shares.
    [...]
    > me
    ann has 9163 coins.
    Lately:
      #1 ann buys 10 shares from dealer for 3127.
      #5 pays you 10 for 10 shares.
      #6 pays you 0 for 10 shares.
      #7 pays you 1220 for 10 shares.
      #8 pays you 1160 for 10 shares.
    > quit
    Goodbye.

## More to do

`help` lists every command, and `rules` explains the game. `look 1` draws what you've seen of a
piece, with its holders, orders and votes. `sell 1 5 at 300` offers shares, and `cancel 1` withdraws
an order that's waiting.

`appraise 1` works out what a vote could do. A plan finishes the piece by legal cuts and carves
every part. For each choice that could be voted for, you get what a share would collect under the
best plan that begins with it. Then come the foreman's figure, and the best plan's steps and sales.
It's free, and nobody else hears of it. It uses only the cells that `look` shows you, and counts the
others as rock, so **a figure for partly seen stone is neither a promise nor a forecast.** Unseen
jade usually adds to it, but can also change who wins a round of bids, and leave you with less.

`show 1 to bo` gives bo every cell of that piece that you've seen so far, even if he's away or it's
on the saw. He keeps them as if his own lamp had lit them, and may show them onward. He gets nothing
from the rest of the boulder, and nothing that you see later. It's free, and nobody else is told.

`give 1 4 to bo` moves 4 of your shares to bo, at once and for nothing, even if he's away or the
piece is on the saw. Everyone hears of it, and you both get a receipt. They're then his like any
others, to vote, sell, give onward or collect on. What you've seen doesn't go with them. You can't
give shares that your waiting order offers for sale, so cancel it first.

## Running a yard for a crowd

Nothing is encrypted, and anyone who can reach the port can join. One person may have several
players, and feed one purse from the others by lopsided trades, so `top` can be gamed.

The yard has room for 100,000 players. They're never removed, so nobody can join after that, and a
name whose key is lost stays taken.

**A full yard needs 640 MB of memory.** That's for 100,000 players who each have 20 long receipts, and
have each been shown three boulders, whose data measured 353 MB. Without receipts or shows they take
under 10 MB, and each boulder that's shown to all of them adds about 45 MB. Set the limit with
`STET_MEMORY=640M`, or else it's the container's or the machine's.

With less, joins, lamps and shows are refused once about two thirds of it is in use, until a boulder
leaves. The beats, orders, cancellations, votes and gifts go on. Receipts are never refused, though,
so on a smaller server enough trades and gifts could still use up the rest.

A fully seen boulder took about 30 ms to appraise, and four cores answered about 200 a second. If a
crowd asks for more, appraisals wait, but the game doesn't.

## What's proved, and what's only tested

The heart of the game is proved. A boulder's interior never changes, no coin or share is made or
lost, a carver buys only flawless blocks that fit, shares carry over to both halves of a cut, and
payouts add up exactly. No query or action, and no single step of a beat, tells a player of stone
that they have no right to see.

The server around the game is mostly only tested. That includes reading lines, signing in, who hears
what and in what order, the limits on clients and memory, players who act at once, and recovery from
crashes and bad disks.

`stet prove --thorough` checks the proofs, and `stet test --thorough --scripts` runs the tests.

### Where the proofs stop

- They cover calls that return. They don't rule out a panic or an endless loop, and they take the
  store's tables on trust.
- Those of the game begin once a line has been parsed and its player is known, and end before a reply
  is sent. That nobody can act or look in your name is only tested, and so are wording and drawing.
- They start from a new yard. In one that was saved by a version without these proofs, nothing checks
  that players can pay for their bids, that no stone is in two pieces, or that what players have seen
  is true. What's proved of a beat rests on the first two. A boulder from such a version may also
  have a gap at a crack's rim. Converting older receipts and notebooks is only tested.
- An action that the game allows can still be refused, if its player is over the limit on actions,
  the yard can't save it, or it's a lamp or a show and memory is short. That last refusal depends on
  all of the yard's data, including how many players have seen something of each boulder.

### Subject by subject

In each of these paragraphs, everything before "Only tests" is proved.

**Actions.** An order, a cancellation, a vote, a lamp, a show or a gift is accepted exactly when the
game's rules allow it. It touches only the piece that it names, and never moves the saw or a vote's
deadline. Only tests show that a refused action changes nothing.

**Coins and trades.** The purses gain just what the books say was granted, paid by carvers or won from
the dealer. A piece always has 100 shares. Every player could pay for all of their bids at once, and
holds every share that they offer. An order trades no more than it says, at its price or better, and
the rest waits only if nothing within its limit is on offer. No action takes another player's shares
or coins, except as their own waiting order said and at its price. Only tests cover which offer is
taken first, which bid is dropped when there are too many, the dealer's prices, and who is granted
how many coins.

**Gifts.** A gift moves exactly the shares that it names, from the giver to the partner. It changes no
purse, order or dealer's price, shows nobody any stone, and leaves the partner's other kind of
receipts alone. Only tests show that `me` lists the last 10 of each kind.

**Votes.** A vote stands as it was cast until it closes, or its voter votes again or parts with their
last share. Whatever wins is legal, and nothing has more shares behind it. With no votes, the foreman
always has a legal choice. Only tests cover ties.

**Beats.** Each piece moves on with its owners and orders, or is halved, or is carved. Each cell of a
halved piece is in exactly one half, and both have the owners of the whole. The only other new pieces
are the dealer's sealed boulders. Each purse gains exactly its part of what the carvers pay, and only
the cells at a blade are newly exposed. Only tests cover when boulders arrive, and that the news has
room for all that a beat can tell.

**Auctions.** A block that's sold has its carver's shape, lies in the piece, is all jade and shares no
cell with another. Wherever a crack passes between two neighboring cells, one of them is cracked.
Each round fetches the most that a carver who has yet to buy would pay for any block that's left, and
the rounds go on while anyone can buy. Only tests cover ties, the shapes of veins and cracks, and the
geometry that says where a crack passes, which the claim shares with the code.

**Lamps and shows.** A lamp costs just its fee, and shows just the cells that its light gets to. A show
moves no coin or share, and gives only the partner just what its sender has seen of that piece. All
that a player has seen is really there, and what's in their notebook stays there while its boulder is
in the yard. Only tests show that a lamp's cells go into the notebook.

**Appraisals.** The search finds the best legal plan for each open choice, by worth and then by fewest
cuts, and ranks them the same way. If a player has seen all of a piece, the real auctions of its best
plan pay exactly its figure, and no other plan that's still open pays more. Only tests cover unseen
stone counting as rock, further ties, the foreman's choices, the search's speed, and that the reply
prints what it found.

**Secrets.** Take two yards that differ only in stone that a reader hasn't seen, and in what others
have seen. The reader gets the same replies and refusals in both, and after any action or any one
piece's step of a beat, they still have the same news, prices, purses and receipts. The four
exceptions are the reader's own lamp, a show to the reader, a stroke and an auction. These tell only
of the cells that are lit, shown, at the blade or in the piece that's sold. Only tests show that a
whole beat keeps secrets, and that a carved piece's interior goes just to its holders. Nothing checks
what the time that a reply takes could give away.

**Connections.** Whatever a connection has begun to send goes out before it begins to save a change.
Only tests cover the rest, such as that a flood of shows stops no beat, payout or trade, which
test/flood.stet tries with limits of 128 MB and 32 MB.

### What's checked at run time

Before any change is saved, it has to pass the five checks in src/audit.stet, so they also bind code
that's added later. The coins have to add up, every player has to keep their key, and every boulder
its interior. A piece that's cut has to leave two halves with the same owners. One that's carved has
to be paid for at its auction's price, with just their part to each holder.

## The code

These are the modules in src/:

- **space**, **cuts**, **stone**, **quarry** and **carvers** are the stone, and what's done to it.
- **shares**, **dealer**, **market**, **ballots** and **pieces** are who owns it, and who decides.
- **state**, **players**, **purses**, **notebooks** and **news** are what's saved, and **audit** checks
  each change. **actions** changes it for a player, **work** changes it at each beat, and **views**
  and **drawing** show it. None of them waits for anything.
- **plans** searches for the best way to finish a piece, and **appraisal** reports on it.
- **main** starts the server, and **talk** is a connection's loop. **telnet** and **protocol** read a
  line. **sessions** and **signing_in** carry it out within the **limits**, or give a **refusal**.
  **feed** sends each reply in its place among the news.
- **specs/** says what the claims on an action, a beat and a plan mean, and **proofs/** says why they
  hold. **proofs/privacy** has the proofs of secrets.

NOTES.md has the rules that must always hold and the finer ones, and AGENTS.md says where the tests are.
