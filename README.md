# Guess the Failing Drives

A training game about when to replace disks. You run 24 simulated drives in mirrored pairs for 120 days. They come from three batches, each with its own hidden Weibull wear-out curve. Each day you see failures, warnings and spares, and you order, swap or wait. At the end the server reveals the curves, and scores your waste and losses against the best fixed-age policy for them.

    stet build
    tmp/main --listen 127.0.0.1:7070

Connect with any line client, such as `nc 127.0.0.1 7070`, and type `help` for the commands and prices. `new` starts a game with a secret seed, and `new 42` always gives the same fleet:

    order A 2
    Ordered 2 of batch A, to arrive on day 4.
    [day 1 of 120 | spares A:1 B:1 C:1]
    wait 30
    Day 4.
    Delivered: 2 of batch A.
    Oldest: A in 101 at age 33, B in 105 at age 27, C in 308 at age 30.
    [day 4 of 120 | spares A:3 B:1 C:1]
    swap 101
    Bay 101: pulled working A0-1, fitted A1-1 at age 3.
    [day 4 of 120 | spares A:2 B:1 C:1]

There's no sign-in and no limit for each address, so serve it only on a network that you trust. Nothing is saved.

## What's proved
- No order, swap or wait changes any drive's failure day.
- A swap is refused exactly when its batch has no spare on the shelf. Otherwise it uses one working spare, so spares never go negative.
- An order's drives join the shelf on exactly the day that's stated, which is today plus the batch's lead time.
- Waste is the sum of the days that each drive had left when it was swapped early, and a failed drive adds none.
- A mirror loses data once on the day that its last working drive fails, and on no other day.
- A drive's health never shows a failure or a warning before its day.
- No index, sum or range in the program's own code can go out of bounds. Six assumptions, such as the longest life that a draw can give, are checked at run time instead.

The compiler keeps the seed and the curves sealed while a game is on. The only way to get them out of a game uses that game up.

## What's only tested
- That lives follow the revealed curves, and that the batches' curves differ.
- That the policy's ages are the best ones, and what the policy and the player are charged.
- Reading commands and wording replies, including that no reply before the end, and no log line, has a curve or a secret seed.
- That players don't affect or hold up each other, with floods, slow readers and 1,000 connections.

## The code
| In src/ | |
|-|-|
| rules, tally | What every player knows: racks, lead times and prices |
| world | What a seed decides: the sealed curves, and each drive's fate |
| game | Days, orders and swaps. Its tests have a plain model |
| policy | The best fixed-age policy |
| command, session, view, help, report | One player's lines and replies |
| server, main | The event loop |
