# Notes

## Open questions
- **Are carvers players?** The spec names them apart from players, so the server plays them.
- **Who sells the first shares?** The spec doesn't say. A dealer, played by the server, starts with
  all of them, which also gives a lone player someone to trade with.
- **Is what a lamp shows private?** It's taken to be, since that gives players a reason to trade.
  What the saw shows is public.

## Rules that must always hold
1. What's inside a boulder never changes after it arrives.
2. Nobody sees inside a boulder except by their own lamp, the saw or the carvers' inspection, and
   what they see is true.
3. A carver pays only for a block that really fits in the piece without crossing a crack, and no
   stone is sold twice.
4. When a piece is cut, I own as many shares of each half as I did of the whole.
5. Payouts add up to exactly what the carvers paid, and every share gets the same.
6. Trading never makes or loses a coin or a share, and I never trade at a worse price than I named.
7. Nobody else can spend my coins, and what the yard has confirmed survives a crash.
