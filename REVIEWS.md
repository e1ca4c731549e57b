# Reviews

## 2027-01-07, of a7590a8
One bug was found. The program wasn't changed.

### Bug: a player who disconnects with lines unanswered never leaves
**Input.** Connect, send `new 7` and read the reply. Then send three lines at once, and close:

    import socket, time
    s = socket.create_connection(("127.0.0.1", 7070))
    s.sendall(b"new 7\n"); time.sleep(0.2); s.recv(65536)
    s.sendall(b"status\n" * 3)
    s.close()

A user could do that by pasting a few commands and closing the client, or by stopping a script. It happened 20 times out of 20 with each of 3, 4, 5 and 10 lines. With two lines it never did after a plain close, but did 14 times out of 20 after a reset. It also happens to a client that sends 20,000 lines of `help`, reads nothing and closes a second later.

**The right answer.** The log gets "player 1 abandoned seed 7 on day 1" and "player 1 left", and the place is free again. NOTES.md and README.md say that a game ends with its connection, and TICKET.md asks for that line "when its connection closes for any reason".

**What it did.** The log stops at "player 1 started a game with seed 7", and the player keeps one of the 1,000 places until the server is stopped. Only then do the two lines come.
- Neither time limit frees the place. It was still held after four minutes on the built server, and after 48 hours on the tests' simulated clock.
- Until the shutdown, the log shows the game as still on, and a secret game's seed can't be had from it.
- The lost places add up, until nobody can join. With one real player on, 999 such visits, one after another, left a newcomer with no greeting, and four minutes later another got none. The real player's game went on.

### For the owner to decide
Each of these was tried. None is counted as a bug.
- **Should a hangup signal stop the server cleanly?** SIGHUP, which closing its terminal sends, kills it at once. Players aren't told, no game gets its second line, and the secret seeds are lost. Ctrl-C and SIGTERM log every game. NOTES.md speaks only of being "killed outright".
- **May a stuck log lose games at a shutdown, even under its 1 MB?** After 2,000 games, a pipe that was first read 4 s after SIGTERM had all 4,004 lines. One that was first read after 7 s had lost 2,591, a secret seed among them. Its last line gave that count, and the exit code was 0.
- **Should a `wait` stop when a plan fits a spare that has a warning?** After `new 0` and a plan of `55 2` for each batch, the 12th `wait 120` fits A60-1 "with a warning" in bay 205, and goes on. It fails the next day, and the player had no chance to act on that line.
- **Should par allow for the game's end?** The policy goes on swapping early up to day 120. Its own plans, changed to `never` on day 110, beat it on 362 of 500 seeds and lost on 99. The mean gain was 70 points, on a par of about 5,600.
- **Is it all right that a chosen seed's curves can be looked up?** `new 42` and `end` shows them, and replaying with the policy's figures is level with par. So a class can't be marked on one shared fleet.
- **Should there be a limit for each address?** One client can take all 1,000 places, and a newcomer then waits with no message.

### Tried, with no bug found
- 1,200 random games (134,000 commands), with chosen, secret and the largest seeds, were checked by a separate bookkeeper. It covered spares, deliveries, data losses, where waits stop, the report's counts, best ages and "extra", and the log's lines.
- Each was replayed with its orders and no swaps, and had the same failure days. Waste was exact in the 201 games where the replay showed every pulled drive's failure.
- The policy's figures were level with par on 500 seeds. On average, par beat ages 10% lower, ages 10% and 20% higher, one more spare, and never swapping.
- Numbers at and past their limits, signs and leading zeros, odd bytes, lines around 1,024 bytes and in pieces, a line of 200 MB, half-closed connections, input after `quit`, a shutdown with a player who doesn't read, and a restart on the same port.

## 2027-01-07, a second review, of c0e9ea9
No new bug was found. The program wasn't changed. The bug above is still there: 20 of 20 such players kept their places.

### For the owner to decide
Each of these was tried. None is counted as a bug.
- **May a paused terminal lose the log's lines?** Run the server as README.md shows, with its log on the terminal. A player types `new`. Press Ctrl-S, have the player type `end`, and press Ctrl-Q a second later. The "finished" line never comes, so that game's secret seed is lost (3 times out of 3). Only with the next line does the log say "1 lines weren't written". NOTES.md says that up to 1 MB of an unread log is kept, but none is kept for a terminal. That's the server library's way of logging. With the log piped through `cat` to the same terminal, the line was kept.
- **Should a plan swap a working drive for a spare that's already due?** After `new 42`, `plan A 40 2`, `plan B 58 1`, `plan C 81 0` and `order A 40`, wait. On day 44 the plan pulls seven working drives of age 40, and fits spares of age 40, one of them "with a warning". Each costs an early swap and the waste, and gains nothing. NOTES.md allows it. The policy's own figures never did it on 500 seeds.
- **Should a player who ignores the curves be able to beat par?** Set `never 2` for each batch, and swap each drive that has a warning whenever a `wait` stops. That was under par on 299 of the seeds from 0 to 499 and over on 199, and 224 points under on average. With the policy's figures in place of `never 2`, it was under par on 475. Par ignores warnings, so "under par" doesn't show that a trainee has learned the ages.
- **Should `quit` on day 120 give the report?** A player who has played every day and types `quit` gets only "Goodbye.", and the log says "abandoned", with no total. NOTES.md allows it.

### Tried, with no bug found
- The lives of 88,200 spares and 7,200 first drives, on 300 seeds, fitted the revealed curves. Mirror partners' lives were unrelated, and 51% of the first drives' failures had a warning in the 10 days before.
- On average over 500 seeds, par beat one spare fewer and no reserve. It was about level with `never` in place of its ages of 90 or more.
- 400 random scripts, 40 at a time, were sent in random pieces by clients that read late. Each got the same bytes as when it was typed a line at a time, and every game had its two lines in the log. Some had lines that were too long and ended in `end` or `quit`.
- With 900 clients sending the slowest commands, another player waited 2.2 s at most. A signal in the middle of that still logged every game.
- 20,000 visits each got a different secret seed, and memory stayed at 2.3 MB.
- A second Ctrl-C, and a shutdown with a player whose replies are stuck, each logged the game but not its player's "left" line.
- Limits of 256 and 1,024 open files, a log on a full device or a closed pipe, a server suspended for 70 s, a newcomer during a shutdown, a reader at 4 KB a second, a million blank lines, and resets after no line or one.
- Telnet's opening bytes, a byte order mark, an HTTP request, bad `--listen` values, and README.md's first example.
