# Notes

## Open questions
None.

## Rules that must always hold
1. With the same seed, a drive fails on the same day, whatever I do and whatever I look at.
2. Nothing that I'm sent, and nothing in the log, gives the true curves before my game ends.
3. A drive that I swap early wastes exactly the whole days that it had left. One that failed wastes none.
4. My spares never go below zero: each swap uses one that's on the shelf, or is refused.
5. My order arrives on exactly the day that I was told.
6. I lose data when a drive fails while its mirror partner is down, and at no other time.
7. Nothing that another player sends changes my game or stops it.
8. No swap, whether mine, a plan's or the policy's, ever takes out a working drive while its mirror partner is down. A swap is refused only for that, or for want of a spare, and a refused swap changes nothing.
9. I get a score exactly when my game has reached day 120.
10. My report says truly whether this game's seed was chosen or secret.
11. A plan does only what I could have typed, and tells me all of it. Typing its swaps and orders myself, on the same days of the same seed, gives the same costs.
12. If I set the policy's ages and reserves on day 1, and then only wait, I finish level with par, on every seed.
13. Until my game ends, what a plan does and says depends only on what I've typed and could see.
14. Each game that starts gets exactly one first line in the log, and then exactly one second line, however it ends.
15. From the log alone, the fleet of any game that's over can be brought up.
16. A "finished" line in the log agrees with the report that its player was sent.
17. However I go, my place is freed.
18. When a drive in a bay gets a warning, or a plan fits one that has a warning, I get a turn by the next day, unless the game is over.
19. Where my waits stop changes neither par nor, if I set plans and then only wait, my total.

Rules 14 and 15 are about a server that isn't killed outright. The log keeps the lines that they call for, except as the last rule below says.

## Other rules
- A drive is known by its batch, the day that it arrives and its place in that delivery, as in B17-2. An order on another day gets other drives, so the policy shares only the first drives' luck with the player.
- The drives in the racks on day 1 are 1 to 30 days old, and each batch starts with one free spare.
- Spares spin, age and can fail on the shelf from the day that they arrive, so fitting one doesn't move its failure day.
- Deliveries and failures happen in the morning, before the player acts. A drive that's swapped the day before it would fail wastes one day, and days after the game's end count too.
- A swap takes no time, and the mirror is whole at once. Replacing a failed drive costs nothing beyond the failure and the spare.
- Partners that fail on the same day lose data once.
- A spare that dies on the shelf costs only its purchase price.
- A warning stays until its drive fails or is swapped. A true one comes up to 10 days ahead.
- An order is refused if it would arrive after day 120, or take a batch past 99 spares on the shelf and on order.
- A warning on a spare shows in `racks` and when the spare is fitted. It stops no `wait` while the spare is on the shelf, or if the player fits it. A swap, even a plan's, still takes the oldest spare.
- A `swap` of several bays serves each once, in the order that they're first named, and judges each when its turn comes. A mirror's only working drive gets just the refusal about the mirror, even if it has no spare either.
- A `wait` always stops on day 120, and the next one ends the game. The report on a game that's ended early has the curves, and the policy's costs over the same days, with a "No score" line in place of the score.
- Par uses the age, for each batch, with the lowest expected cost per day in the long run on the true curve. It has no hindsight, so a careful or lucky player can beat it. An age of 150 days or more, which no drive reaches in a game, is reported as "never".
- Each day the policy replaces every failed drive that it can, in all batches, before any planned swap. A planned swap that's refused is tried again each day, and doesn't hold up the others.
- The policy ignores warnings. It orders ahead for its planned swaps, and keeps a reserve for the failures that it expects during one lead time, plus one standard deviation.
- A plan has an age of 1 to 149 or `never`, and a reserve of 0 to 8. Plans need a game, each game starts with none, and setting one is free.
- Plans act once as each day closes, after whatever the player typed: on every day that a `wait` leaves, and on the day that `end` or `wait` finishes the game.
- Plans do what the policy would with their figures, and never touch a batch without a plan. The player's own orders count as stock. What would be refused is skipped silently, and judged again the next day.
- A drive is due from the day that it reaches the plan's age, counting its time on the shelf. A plan swaps a bay once a day at most, even if the spare that it fits is already due.
- A `wait` stops for a new warning in any bay, a data loss and any news of a batch without a plan, and the player then acts before the plans do. A planned batch's deliveries, dead spares and failures don't stop it.
- A `wait` also stops on the day after a plan fits a spare that has a warning, even if that drive has failed by then. That includes the plans' actions on the day that the `wait` leaves. No line gives the reason.
- A `wait`'s reply starts with the plans' actions on the day that it leaves. Then comes each day passed that had news or actions, as "Day N.", its news and its actions, and then the day on which it stops. The actions of a game's final day come before the report.
- In the report, "your age" is the last age that was set for the batch in this game, even if its plan was then turned off. "extra" compares it with the age under "swap at", even where that's a "never" that stands for 150 days or more. It's rounded to the nearest whole percent, and is never below 0%. Both are "-" for a batch that never had a plan.
- A player may choose the seed, and such a game is practice. Any other game gets a secret seed.
- Each game has one batch with a shape of 1.2 to 1.8, one of 2.5 to 4 and one of 5 to 8. The scales, of 45 to 60, 65 to 80 and 90 to 110 days, are dealt out separately.
- Every reply but a goodbye ends with one line that starts with `[`. A line of more than 1,024 bytes, with its ending, is refused.
- A game ends with no report at `quit`, even on day 120, or with its connection, which is closed after two silent hours, or a minute of not taking replies. Beyond 1,000 players, a newcomer waits for a place.
- Within a few seconds of a player's close or reset, any game gets its second line, the "left" line follows and the place is free. Lines that weren't answered yet may be dropped. A client that has only finished sending, and still reads, gets every reply.
- There's no limit for each address, since a class may share one. So one client can take all 1,000 places.
- SIGTERM, Ctrl-C and SIGHUP each give the same shutdown, except that a server started under `nohup` ignores SIGHUP. Any other signal that ends the server, such as SIGKILL or SIGQUIT, kills it outright, and the games that are on get no second line.
- A chosen seed is logged as its game starts, since that game is practice and its player knows it already. A secret seed stays out of the log until its game is over, so it's lost if the server is killed outright before then.
- A game is logged as finished when its report is handed to the connection, read or not. If a player is so far behind that the report is still held back when the connection or the server closes, the game is logged as abandoned.
- A log that nobody reads never stops the games, so it can lose lines, a game's among them. A terminal loses them once it has been paused or behind for a quarter of a second. A pipe or a socket has up to 1 MB kept for it, and loses what's beyond that, what's unread once its reader has gone, and what's still kept when the server is killed. It may also lose what's still unread 5 seconds into a shutdown. A file loses them only if it can't be written, so README.md's way of starting the server appends to one.
