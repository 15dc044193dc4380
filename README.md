# The Jade Saw Yard

A trading game that's played over TCP, a line at a time. Sealed boulders arrive with veins of jade
and cracks inside. Players buy shares, shine lamps into the stone and vote on where to saw. The blade
shows its cut a stroke at a time while trading goes on. In the end, carvers bid for the flawless
blocks in each piece, and its shareholders are paid. You can play alone, against the yard's dealer.

    stet build
    tmp/main --listen 127.0.0.1:7000

The yard is saved in ./data, or in the folder that `--data` names. `--beat 5s` doubles its pace. By
default a beat is 10 seconds, and a boulder lasts about five and a half minutes.

## Playing

Connect with any line client, such as netcat or telnet, and type:

    join ann
    rules
    yard
    lamp 1 c4/1
    buy 1 10 at 350
    saw 1 after column d
    look 1

`1` is a piece's number, from `yard`, and `c4/1` is column c, row 4, layer 1. `help` lists every
command. `join` gives you a key to log in with next time. Nothing is encrypted, and anyone who can
reach the port can join.

A line that begins with `!` is a refusal, and one that begins with `*` is news. Each stroke of the
saw shows a line of cells on both sides of the blade:

    * #1 stroke 2/6   d2/1-d2/4 OOO/ | oOOO e2/1-e2/4   A streak of green!

`.` is rock and `/` is a crack. `o`, `O` and `@` are pale, green and imperial jade. The dealer doesn't
appraise the stone again until the cut is done, so that's the time to buy.

## What's proved

- Nothing that can be done to a boulder changes its interior. A new one shows nothing, and every
  cell that's exposed or lit by a lamp is what's really there.
- A block that the auction sells has its carver's shape, lies inside the piece, and really is all
  jade, with no crack. No two blocks in an auction share a cell.
- A cut puts each cell in exactly one half. Splitting a piece gives everyone as many shares of each
  half as they had of the whole, and a piece always has exactly 100 shares.
- Dividing a piece's proceeds gives each holder exactly their fraction, and the parts add up to the
  whole.
- As an order is placed, it trades no more shares, and at no worse a price, than it says, and its
  owner's holding changes by just the shares that were traded.
- The foreman always has a legal choice, so no piece gets stuck for want of votes.

## What's checked at run time

Before any change is saved, the server checks that no boulder has been replaced by one with another
interior, and that the coins in the purses have moved by exactly what the yard's books say was
granted, paid by carvers or won from the dealer.

## What's only tested

- That the carvers find their best blocks and price them correctly, against a plain search.
- Which cells a lamp or a stroke reaches, how they're drawn, and that only a lamp's owner sees them.
- That waiting orders are covered, and are filled in turn and at their own prices, and that the right
  coins change hands in a trade.
- That halves are saved and payouts reach the right purses, through long random games.
- Voting, the dealer's prices, signing in, players who act at once, and recovery from crashes.

## The code

- **space**, **cuts**, **stone**, **quarry** and **carvers** are the stone, and what's done to it.
- **shares**, **dealer**, **market**, **ballots** and **pieces** are who owns it, and who decides.
- **state**, **players** and **news** are what's saved. **actions** changes it for a player, **work**
  changes it at each beat, and **views** and **drawing** show it. None of them waits for anything.
- **main**, **talk**, **protocol** and **refusal** are the server.

NOTES.md has the open questions and the finer rules.
