# Notes

## Open questions
There are none.

## Rules that must always hold
1. With the same seed, a drive fails on the same day, whatever I do and whatever I look at.
2. Nothing that I'm sent, and nothing in the log, gives the true curves before my game ends.
3. A drive that I swap early wastes exactly the whole days that it had left. One that failed wastes none.
4. My spares never go below zero: each swap uses one that's on the shelf, or is refused.
5. My order arrives on exactly the day that I was told.
6. I lose data when a drive fails while its mirror partner is down, and at no other time.
7. Nothing that another player sends changes my game or stops it.
8. No swap, mine or the policy's, ever takes out a working drive while its mirror partner is down. A swap is refused only for that, or for want of a spare, and a refused swap changes nothing.
9. I get a score exactly when my game has reached day 120.
10. My report says truly whether this game's seed was chosen or secret.

## Other rules
- A drive is known by its batch, the day that it arrives and its place in that delivery, as in B17-2. An order on another day gets other drives, so the policy shares only the first drives' luck with the player.
- The drives in the racks on day 1 are 1 to 30 days old, and each batch starts with one free spare.
- Spares spin, age and can fail on the shelf from the day that they arrive, so fitting one doesn't move its failure day.
- Deliveries and failures happen in the morning, before the player acts. A drive that's swapped the day before it would fail wastes one day, and days after the game's end count too.
- A swap takes no time, and the mirror is whole at once. Replacing a failed drive costs nothing beyond the failure and the spare.
- Partners that fail on the same day lose data once.
- A spare that dies on the shelf costs only its purchase price.
- A warning stays until its drive fails or is swapped. A true one comes up to 10 days ahead.
- An order is refused if it would arrive after day 120, or take a batch past 99 spares on the shelf and on order.
- A warning on a spare shows in `racks` and when the spare is fitted. It doesn't stop a `wait`, and a `swap` still takes the oldest spare.
- A `swap` of several bays serves each once, in the order that they're first named, and judges each when its turn comes. A mirror's only working drive gets just the refusal about the mirror, even if it has no spare either.
- A `wait` always stops on day 120, and the next one ends the game. The report on a game that's ended early has the curves, and the policy's costs over the same days, with a "No score" line in place of the score.
- Par uses the age, for each batch, with the lowest expected cost per day in the long run on the true curve. It has no hindsight, so a careful or lucky player can beat it. An age of 150 days or more, which no drive reaches in a game, is reported as "never".
- Each day the policy replaces every failed drive that it can, in all batches, before any planned swap. A planned swap that's refused is tried again each day, and doesn't hold up the others.
- The policy ignores warnings. It orders ahead for its planned swaps, and keeps a reserve for the failures that it expects during one lead time, plus one standard deviation.
- A player may choose the seed, and such a game is practice. Any other game gets a secret seed.
- Each game has one batch with a shape of 1.2 to 1.8, one of 2.5 to 4 and one of 5 to 8. The scales, of 45 to 60, 65 to 80 and 90 to 110 days, are dealt out separately.
- Every reply but a goodbye ends with one line that starts with `[`. A line of more than 1,024 bytes, with its ending, is refused.
- A game ends with no report at `quit`, even on day 120, or with its connection, which is closed after two silent hours, or a minute of not taking replies. Beyond 1,000 players, a newcomer waits for a place.
- There's no limit for each address, since a class may share one. So one client can take all 1,000 places.
- A log that nobody reads never stops the games. Up to 1 MB of it is kept for later, and then lines are dropped, and one line says how many.
