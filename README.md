# Guess the Failing Drives

This is a training game in which data-centre technicians learn when to replace disks. You run 24 simulated drives in mirrored pairs for 120 days. They come from three batches, each with its own hidden Weibull wear-out curve. Each day you see failures, warnings and spares, and you order, swap or wait. You pay points for failures, lost data and wasted life, so a low total is good. At the end the server reveals the curves, and compares your costs with those of the best fixed-age policy for them.

## Running the server
Build the server and start it:

    stet build
    tmp/main --listen 127.0.0.1:7070 2>> drives.log

That appends the log to a file, because a terminal or a pipe [can lose lines](#when-lines-can-be-lost), and a secret game's seed with them. Watch it with `tail -f drives.log`. If the server doesn't start, the reason is in that file too.

Ctrl-C, SIGTERM or a hang-up (SIGHUP, which closing the server's terminal sends) shuts the server down: it tells the players, logs their games and exits with 0. Under `nohup`, it goes on through a hang-up.

There's no sign-in and no limit for each address, so serve it only on a network that you trust. Nothing is saved but the log.

## Playing
Connect with any line client, such as `nc 127.0.0.1 7070`, and type `help` for the commands and prices. Here is a short game, from its start to its report. Type the lines that are marked with `>`, without the mark.

```text
> new 42
New game, with seed 42. Each row is a mirror.
bay  drive  age  health  |  bay  drive  age  health
101  A0-1    30  ok      |  102  B0-2    14  ok
103  C0-3     9  ok      |  104  A0-4     3  ok
105  B0-5    24  ok      |  106  C0-6    24  ok
107  A0-7    14  ok      |  108  B0-8     7  ok
201  C0-9    14  ok      |  202  A0-10    5  ok
203  B0-11    7  ok      |  204  C0-12   18  ok
205  A0-13    3  ok      |  206  B0-14   11  ok
207  C0-15    8  ok      |  208  A0-16   13  ok
301  B0-17   16  ok      |  302  C0-18   22  ok
303  A0-19   12  ok      |  304  B0-20   14  ok
305  C0-21   25  ok      |  306  A0-22    1  ok
307  B0-23    5  ok      |  308  C0-24   27  ok
Spares: A1-1 at age 0, B1-1 at age 0, C1-1 at age 0.
[day 1 of 120 | spares A:1 B:1 C:1]
> order A 2
Ordered 2 of batch A, to arrive on day 4.
[day 1 of 120 | spares A:1 B:1 C:1]
> wait 30
Day 4.
Delivered: 2 of batch A.
Oldest: A in 101 at age 33, B in 105 at age 27, C in 308 at age 30.
[day 4 of 120 | spares A:3 B:1 C:1]
> swap 101
Bay 101: pulled working A0-1, fitted A1-1 at age 3.
[day 4 of 120 | spares A:2 B:1 C:1]
> plan A 40 2
Plan for A: swap at age 40, keep 2.
[day 4 of 120 | spares A:2 B:1 C:1]
> wait 10
Day 12.
FAILED: bay 306 (A0-22) at age 12.
Plan: Bay 306: pulled failed A0-22, fitted A4-1 at age 8.
Plan: Ordered 1 of batch A, to arrive on day 15.
Day 14.
Oldest: A in 107 at age 27, B in 105 at age 37, C in 308 at age 40.
On order: 1 A on day 15.
[day 14 of 120 | spares A:1 B:1 C:1]
> end
Game over on day 14 of 120. The seed was 42, which you chose.

The true Weibull curves, and the best fixed age to swap each batch, in days:
batch  shape  scale  swap at  keep  your age  extra
A        1.2     59    never     1        40    29%
B        3.1     80       58     1         -      -
C        7.1    106       81     0         -      -
Here "keep" is the policy's reserve, "your age" is the last that you planned, and
"extra" is how much more yours costs per day in the long run than "swap at" does.

Your costs, and those of a policy that swapped at those ages over the same days:
                   price  you  cost  policy  cost
drives bought         20    3    60       1    20
early swaps           10    1    10       0     0
drive-days wasted      1   44    44       0     0
failures             150    1   150       1   150
bay-days down         10    0     0       0     0
data losses          500    0     0       0     0
total                           264           170

No score: only a game that reaches day 120 is scored.
Type new 42 to play this fleet again.
[no game | type new or help]
```

`new 42` always gives that fleet. A game with a seed that you chose is practice, since another game of that seed shows its curves. `new` by itself starts a game with a secret seed, and the report says which kind yours was.

### Plans and waits
A batch can have a standing plan. `plan A 40 2` replaces batch A's failed drives, swaps the others at age 40, and orders ahead with 2 spares in reserve. The age may be `never`. `plan A off` removes the plan, and `plan` lists all three. Plans act as each day closes, after you do, and they ignore warnings.

A `wait` stops early when you're needed. That's on a day with a new warning in a bay, a data loss or any news of a batch without a plan, and on the day after a plan fits a spare that has a warning. It goes on past a planned batch's deliveries, dead spares and failures.

### Par, and what it measures
A game that reaches day 120 is scored against par. Par is the total of a policy that plays your seed, knows the true curves, and swaps each batch at the fixed age that costs least in the long run. For example, seed 42 with a plan of `55 2` for each batch, and then nothing but waits, ends 1169 over par.

Par ignores warnings, and it ignores the game's end, so it goes on swapping early right up to day 120. A trainee can therefore beat it without learning the curves, by swapping the drives that warn or by easing off in the last days.

The report's "extra" column is the better measure of whether you've learned them. It takes the last age that you planned for each batch, and says how much more that costs per day in the long run than the policy's age does. Unlike the score, it has no luck in it.

## The log
The log, on standard error, tells who joined and left, and has two lines for each game:

    player 1 joined
    player 1 started a game with seed 42
    player 1 finished seed 42 on day 120: total 6911, 1169 over par
    player 1 started a game with seed 7
    player 1 finished seed 7 on day 1: total 177, no score
    player 1 started a game with a secret seed
    player 1 abandoned seed 7558556306828546787 on day 2
    player 1 left (closed)

A game is "finished" if it ended with a report, and the total and score are the report's. It's "abandoned" if it ended without one: at `quit`, with its connection or at a shutdown. To go over a game, type `new` and the seed in its second line. A chosen seed is in the first line too, but a secret one would give the curves away while the game is on. Players are numbered from 1 again each time that the server starts.

### When lines can be lost
Games mustn't wait for the log, so the server drops lines that it can't write, even a game's.
- **A file** loses them only if it can't be written, as on a full disk.
- **A terminal** has nothing kept for it. If it's paused, as by Ctrl-S, or falls behind for a quarter of a second, lines are dropped until it takes them again.
- **A pipe or a socket** has up to 1 MB kept for it, and lines beyond that are dropped. What's kept can also be lost, however little, if it's still unread 5 seconds into a shutdown, or if the server is killed outright. Once the reader has gone, every line is lost.

If the log takes lines again while the server runs, one says how many were dropped. Lines that are lost at a shutdown may go uncounted, and the exit code is still 0. Wherever the log goes, a server that's killed outright, as by `kill -9`, writes no second line for the games that are on.

## What's proved, and what's only tested
A rule that's **proved** holds for every seed and every way of playing. One that's **tested** has been tried only on examples. The proofs are about the game behind the words, so start with these:

| Standing | Commands and replies |
|-|-|
| Tested | Your commands are read correctly, and you're charged the prices that `help` lists. |
| Tested | Each reply during a game is true, and says nothing more. Whole games are compared, byte for byte, with a narrator that words them from a plain model's past. |

| Standing | The game |
|-|-|
| **Proved** | No order, swap or wait changes any drive's failure day. |
| **Proved** | A swap is refused exactly when it would take out a working drive whose partner is down, or its batch has no spare on the shelf. A refused swap changes nothing. |
| **Proved** | Any other swap uses one working spare, the first that was bought, so spares never go negative. |
| **Proved** | Nothing that you, a plan or the policy does takes a mirror's last working drive out of its bay. |
| **Proved** | An order's drives join the shelf on exactly the day that's stated, which is today plus the batch's lead time. |
| **Proved** | Waste is the sum of the days that each drive had left when it was swapped early. A failed drive adds none. |
| **Proved** | A mirror loses data once on the day that its last working drive fails, and on no other day. |
| Tested | Lives follow the revealed curves, and the batches' curves differ. Drives warn about as often and as early as they should. |

| Standing | Plans and waits |
|-|-|
| **Proved** | A new game starts with no plans, and plans never touch a batch that has none. |
| **Proved** | A plan swaps only in bays whose drive had failed, or had reached the plan's age, before the plans acted that day. |
| **Proved** | When a plan orders, it brings its stock up to its reserve, plus a spare for each bay that's down or will be due by the delivery, and no higher. |
| **Proved** | Plans record each swap and order that they make, and no others. |
| **Proved** | Plans act only as a day closes, and each day that you leave or finish on closes once. |
| **Proved** | A `wait` stops on any day with a new warning in a bay, a data loss, or news of a batch without a plan. It also stops on the day after a plan fits a spare that has a warning. Otherwise it runs for the days that you asked for, or to day 120. |
| Tested | The plans that act are the ones that you last set, and not one that you turned off. They act exactly once as a day closes. |
| Tested | A plan makes every swap that it should, in the right order and only once for each bay. It orders on every day that it should, by its own figures and its own batch's bays. |
| Tested | Typing a plan's swaps and orders by hand gives the same news and costs. That's tried on ten seeds. |

| Standing | The report |
|-|-|
| **Proved** | A score is worked out exactly when you finish a game that has reached day 120. |
| **Proved** | The code that writes the report is told truly whether this game's seed was secret or chosen. |
| Tested | The report's words and the score's value are right. |
| Tested | The policy's ages and reserves are the right ones, for some known curves. Its costs over whole games agree with a plain model's, and are fixed for four seeds. |
| Tested | The policy's ages and reserves, set as plans on day 1, finish level with par. That's tried on generated seeds. |
| Tested | "Your age" is the last that you planned, and "extra" agrees with a plain sum on generated curves and ages. |

| Standing | What's hidden |
|-|-|
| **Proved** | The true curves and a secret seed are read out only as your game ends, when you finish it or leave. No command runs a second game ahead to see what will fail. |
| **Proved** | Until then, replies can draw only on what has happened so far, and on today's health of the drives that you hold. |
| **Proved** | A drive's health shows no warning or failure before its day, and a warning stays until the drive fails. |
| **Proved** | A plan can learn only of the failures that have happened so far. It sees no warning and no curve. |
| **Proved** | The curves decide when drives fail. They aren't used to pick the first drives' ages or how a drive warns. |
| Tested | The curves get random numbers of their own. |

Those five proofs trust the few functions in world.stet and game.stet that may read a secret, which package.stet and main.stet list. A leak inside one of them could get past the proofs. Nor do the proofs cover the time that a reply takes, what can be inferred from the failures so far, or someone who knows the seed. A search of all 2^63 seeds would find a secret one from the first drives' ages.

| Standing | The server |
|-|-|
| **Proved** | Handling one player's input or departure changes no other player's game, and doesn't send to, pause or close another's connection. Each player's turn answers at most one line. |
| **Proved** | A turn always leaves its player due another, waiting for room to send, or being read from. A turn that drops its player closes the connection. |
| **Proved** | No index, sum or range in the program's own code can go out of bounds, apart from the checks at run time below. Libraries aren't covered. |
| Tested | A player's close or reset is noticed within a few seconds, and frees the place. |
| Tested | Players don't hold each other up, even with floods, slow readers and 1,000 connections. The limits on time and places hold. |
| Tested | The server starts and shuts down as described above. |

| Standing | The log |
|-|-|
| **Proved** | The server logs one first line as a game starts. It logs one second line when the report is sent, or when it drops the game with no report. |
| **Proved** | The figures that a session hands to the server for the log are the game's own: its seed, day and total, and a score exactly on day 120. For a first line, it hands over the seed exactly when the player chose it. |
| Tested | Those figures reach the log's lines, which agree with the report. The log has only the kinds of line shown above, in that order. |
| Tested | A shutdown logs every game, and a logged seed brings up the same fleet. |
| Tested | Games go on when nobody reads the log, and the command at the top keeps a game's lines while the terminal is paused. |

These assumptions are checked at run time, and would stop the server if they were false:
- No draw gives a life of more than 10,000 days, and no curve needs a reserve of more than 8 spares. Both are also tested on every curve.
- The counts of drives bought and of connections fit in 64 bits.
- The listener has a port.

## The code
`stet prove --thorough` runs the proofs, and `stet test --thorough --scripts` runs the tests. NOTES.md has the rules that a change has to keep.

| In src/ | What it holds |
|-|-|
| rules, tally | What every player knows: racks, lead times and prices |
| world | What a seed decides: the sealed curves, and each drive's fate |
| game | The fleet, and what an order, a swap or a new day does to it |
| plan | What a standing plan does each day |
| days | How a day closes, and where a `wait` stops |
| policy, score | The best fixed-age policy, and how a total compares with it |
| command, session | Reading one player's lines, and acting on them |
| view, help, report | The words of the replies |
| milestone, log | What the log may be told of a game, and its lines |
| server, main | The event loop, and starting and stopping |

A module's tests are in the .tests file of the same name. These have no module:

| Tests | What they hold |
|-|-|
| src/player.tests | A player for other tests, who types lines and reads reports |
| src/model.tests, src/narrator.tests | A plain model of the game, and the replies that it calls for. They're kept apart from the code that they check |
| src/whole_games.tests, src/endings.tests | Whole games, compared with the narrator or judged by their reports |
| src/readme.tests | The example above |
| test/ | Scripts that run the built server on real sockets |
