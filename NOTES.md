# Notes

## Open questions
- **Do spares age on the shelf?** The spec fixes every drive's failure *day* whatever the player does. If a spare only began to age when it was fitted, the player would move that day. So spares are hot spares: they spin, age and can fail from the day they arrive.
- **What is the "best" fixed-age policy?** Here it's the age, for each batch, with the lowest expected cost per day in the long run on the true curve. It isn't chosen with hindsight, so a careful or lucky player can beat it.
- **May a player choose the seed?** Yes, so that a class can share a fleet and a game can be replayed. Whoever has finished a seed knows its curves, so a game without one gets a secret seed, and the report says which kind it was.

## Rules that must always hold
1. With the same seed, a drive fails on the same day, whatever I do and whatever I look at.
2. Nothing that I'm sent, and nothing in the log, gives the true curves before my game ends.
3. A drive that I swap early wastes exactly the whole days that it had left. One that failed wastes none.
4. My spares never go below zero: each swap uses one that's on the shelf, or is refused.
5. My order arrives on exactly the day that I was told.
6. I lose data when a drive fails while its mirror partner is down, and at no other time.
7. Nothing that another player sends changes my game or stops it.
