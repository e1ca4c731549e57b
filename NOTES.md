# Notes

## Open questions
None.

## Rules that must always hold
1. With the same seed, a drive fails on the same day, whatever I do and whatever I look at.
2. Nothing that I'm sent, and nothing in the log, gives the true curves before my game ends.
3. A drive that I swap early wastes exactly the whole days that it had left. One that failed wastes none.
4. My spares never go below zero: each swap uses one that's on the shelf, or is refused.
5. My order arrives on exactly the day that I was told.
6. I lose data when a drive fails while its mirror partner is down, and at no other time.
7. Nothing that another player sends changes my game or stops it.
8. No swap, whether mine, a plan's or the policy's, ever takes out a working drive while its mirror partner is down. A swap is refused only for that, or for want of a spare, and a refused swap changes nothing.
9. I get a score exactly when my game has reached day 120.
10. My report says truly whether this game's seed was chosen or secret.
11. A plan does only what I could have typed, and tells me all of it. Typing its swaps and orders myself, on the same days of the same seed, gives the same costs.
12. If I set the policy's ages and reserves on day 1, and then only wait, I finish level with par, on every seed.
13. Until my game ends, what a plan does and says depends only on what I've typed and could see.
14. Each game that starts gets exactly one first line in the log, and then exactly one second line, however it ends.
15. From the log alone, the fleet of any game that's over can be brought up.
16. A "finished" line in the log agrees with the report that its player was sent.
17. However I go, my place is freed.
18. When a drive in a bay gets a warning, or a plan fits one that has a warning, I get a turn by the next day, unless the game is over.
19. Where my waits stop changes neither par nor, if I set plans and then only wait, my total.

Rules 14 and 15 don't cover the lines that README.md says can be lost.

## Other rules
### Drives and spares
- Each game has one batch with a shape of 1.2 to 1.8, one of 2.5 to 4 and one of 5 to 8. The scales, of 45 to 60, 65 to 80 and 90 to 110 days, are dealt out separately.
- A drive is known by its batch, the day that it arrives and its place in that delivery, as in B17-2. An order on another day gets other drives, so the policy shares only the first drives' luck with the player.
- The drives in the racks on day 1 are 1 to 30 days old, and each batch starts with one free spare.
- Spares spin, age, warn and fail on the shelf from the day that they arrive. One that dies there costs only its purchase price.
- A true warning comes up to 10 days before the failure. A spare's warning shows in `racks`, and when the spare is fitted.

### Orders and swaps
- An order is refused if it would arrive after day 120, or take a batch past 99 spares on the shelf and on order.
- A swap takes no time, and the mirror is whole at once. Replacing a failed drive costs nothing beyond the failure and the spare.
- Deliveries and failures happen in the morning, before the player acts. So a drive that's swapped the day before it would fail wastes one day. Days after the game's end count too.
- A `swap` of several bays serves each once, in the order that they're first named, and judges each when its turn comes. A mirror's only working drive gets just the refusal about the mirror, even if it has no spare either.

### Plans and waits
- A plan has an age of 1 to 149 or `never`, and a reserve of 0 to 8. Plans need a game, and setting one is free.
- Plans replace every failed drive that they can, in all planned batches, before any early swap, and then they order. The player's own orders count as stock. What would be refused is skipped silently, holds up nothing else, and is judged again the next day.
- A drive is due from the day that it reaches the plan's age, counting its time on the shelf. A plan fits a spare even if that's already due, but swaps a bay once a day at most.
- When a `wait` stops, the player acts before the plans do. Its stop for a warned spare that a plan fitted comes even if the drive has failed by morning, or was fitted on the day that the `wait` left, and no line gives the reason. A warning on a spare that stays on the shelf, or that the player fits, stops nothing. A `wait` on day 120 ends the game.
- A `wait`'s reply starts with the plans' actions on the day that it leaves. Then comes each day passed that had news or actions, as "Day N.", its news and its actions, and then the day on which it stops. The actions of a game's final day come before the report.

### The report
- The policy plays by a plan for each batch. Its age is the one with the lowest expected cost per day in the long run on the true curve, and an age of 150 days or more, which no drive reaches in a game, is reported as "never". Its reserve covers the failures that it expects during one lead time, plus one standard deviation.
- The report on a game that's ended early has the curves, and the policy's costs over the same days, with a "No score" line in place of the score.
- "Your age" is the last age that was set for the batch in this game, even if its plan was then turned off. "Extra" compares it with the age under "swap at", even where that's a "never" that stands for 150 days or more. It's rounded to the nearest whole percent, and is never below 0%. Both are "-" for a batch that never had a plan.

### The server
- Every reply but a goodbye ends with one line that starts with `[`. A line of more than 1,024 bytes, with its ending, is refused.
- `quit` gives no report, even on day 120.
- A connection is closed after two silent hours, or a minute of not taking replies.
- There are 1,000 places, which one client can take all of, since a class may share an address. Beyond those, a newcomer waits for a place.
- Within a few seconds of a player's close or reset, any game gets its second line, the "left" line follows and the place is free. Lines that weren't answered yet may be dropped. A client that has only finished sending, and still reads, gets every reply.
- A game is logged as finished when its report is handed to the connection, read or not. If a player is so far behind that the report is still held back when the connection or the server closes, the game is logged as abandoned, on the day that it ended.
- Any signal that ends the server, other than SIGTERM, Ctrl-C and SIGHUP, kills it outright. SIGQUIT does, for one. The secret seeds of the games that are on are then lost.
- The server exits with 2 if `--listen` is missing or isn't an address, and with 1 if it can't listen there. Otherwise it prints "listening on" and its address, with the port that it really has.
