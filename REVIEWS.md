# Reviews

## 2027-01-07, at a7a296f

I read all of the program and drove the built server on real sockets. I tried odd bytes and line endings, the limits of lines, ratings and options, damaged tokens, 50 callers with one token, a restart, refills with the ready check on, and crowds of idle, half-typed and non-reading strangers. In a burst of 40,000 refusals, each was logged once. I found one bug.

### Bug: strangers who don't read can cost a player their seat
**Input.** Start the lobby with default options, under a hard limit of 128 open files.
1. ann and bob join at 1500, and are matched.
2. Strangers connect a tenth of a second apart, until one gets `bye full` (78 got in). Each reads the welcome, sends `status` 60,000 times, reads no more and stays connected. None joins. To fill their buffers quickly, mine set `SO_RCVBUF` to 1024 and `TCP_MAXSEG` to 200.
3. ann drops, and one more such stranger connects.
4. ann connects every 3 s, to send `resume` with her token.

**Right answer.** `resumed 1 ann:1500 bob:1500`. SPEC.md says that a player who reconnects within grace keeps their seat. Rule 7 in NOTES.md says that other people's open connections don't keep them out, and NOTES.md allows only for being turned away while a great many arrive at once.

**What it did.** ann got `bye full` at every try for 48 s, though nobody else was arriving. bob got `released ann` at 30 s, and `cancelled 1` at 45 s. When ann got in, she got `error bad_token`.

She also lost her seat under the limit of 10,000 files that README.md recommends. There, 1,400 such strangers came first, then about 6,000 who each sent one `status`, all from one address and within 27 s. Strangers with ordinary socket options cause `bye full` too, but have to send megabytes each.

### For the owner to decide
README.md or NOTES.md allows each of these, but each can hurt a user. I saw them all.
1. **A token that a client has reshaped is logged in full.** ann dropped, and sent `resume` with her token in base64, or with its secret in groups of four digits. Both times I read it from the log, and took her seat with it. Three spaces can be enough to show all 32 digits, as in `1-1-cb6 ecb f33 a3b5…`. SPEC.md says that tokens are never written to logs. This is the open question in NOTES.md.
2. **Strangers can fill the disk, or push real events out of the log.** One client that reconnects for each bad line wrote 9 MB a second, and 500 that stayed connected wrote 11 MB a second. With standard error piped to a reader that takes 100 KB a second, 100 strangers cost the log 18 of 20 `match formed` lines, and about 8,900 of their own 10,000 refusals. The server library drops lines when its reader is behind, and later says how many.
3. **The pauses after refused commands add up, and can make a prompt `ready` late.** With `--ready-check 10s`, ann's client sent an unknown `ping` 60 times a second. After 10 s in the queue she got an offer, answered at once, and got `missed`, since her `ready` was behind 20 s of pauses.
4. **A second drop can lose the seat.** A player who sends `resume`, and drops before reading the new token, gets `error bad_token` from then on, while the others are told that the seat is held.
5. **A player who comes back can find the match off.** In a match of three, one dropped, another left, and `--refill-wait` ran out. The first got `resumed` and then `cancelled`.
6. **Players who never leave can keep the lobby full,** since a match has no time limit, even after one of its players has sent `done`.

### Speed
With the ready check on, I dropped a fifth of the players at once. With 5,000 players and default bands, the slowest reply took 0.2 s. The worst that I could arrange was 5.5 s, with 9,900 players in matches of 32, ratings around 15,000 and bands from 2,000 to 10,000.

## 2027-01-07, at 17af927

A second review of the same code, on real sockets, looking where the first didn't. I tried clients that close straight after a command, players behind one public address, connections that die silently, ratings chosen to slow the search, extreme times in the options, and low limits on open files. A player still got back in past strangers who streamed blank lines, or who went on sending after they were closed. I found four bugs. The one above is still open.

### Bug 1: behind one public address, a player can't come back to a busy lobby
**Input.** All connections come from one public address, as with a proxy on another host. I had only loopback, so I had `strace` replace the address that `getpeername` gives the unchanged program (`-e inject=getpeername:poke_exit=@arg2=…`). Start with `--max-per-address 10000`, since README.md says to raise it, under the limit of 10,000 open files that it recommends.
1. 5,000 players join, and ann and bob are among those matched.
2. Strangers connect until one gets `bye full` (577 got in). Each sends one `status`, reads the answer and stays connected.
3. ann drops, and one more stranger connects.
4. ann connects every 3 s, to send `resume` with her token.

**Right answer.** `resumed 1 ann:1500 bob:1500`, by SPEC.md and rule 7 in NOTES.md. That's what she got at her first try when the address was a private one.

**What it did.** She got `bye full` at all 12 tries, no stranger was closed for her, and bob got `released ann`. The log had `listener: one address has reached its limit of 3718 connections (Options.max_per_address)`, though the option said 10000.

It needs no strangers if the lobby is full. Under a limit of 1,024 files, with all 528 players in, one whose old connection was still open got `bye full` at all five tries.

### Bug 2: a `done` is lost if its sender closes without waiting for the answer
**Input.** Default options. ann and bob are matched. ann drops and resumes, and bob's client, busy with the game, doesn't read the two lines about that. At the end, each sends `done` and closes, one straight after the other. Then each connects and joins again.

**Right answer.** Both have left the match, and both get `queued`. README.md says that `done` leaves a match, and doesn't ask a client to wait for `left`.

**What it did.** In 42 of 50 matches, one `done` was ignored and counted as a drop. That player's seat was held, and their `join` got `error name_taken`. With `--size 4`, it happened to 143 of 200 players. It's rare if clients have read all their lines: I saw it only with `--size 32`, for 5 of about 700 players, and once there for `leave`.

If the lost `done` is the only one, a newcomer is seated in a game that's over. To see that, have ann send `ready\nready\ndone\n` and close at once, which lost the `done` in 10 of 10 tries. bob got `dropped ann held 30s`. cat joined at 1500, and 30 s later got `matched 1 bob:1500 cat:1500`.

### Bug 3: with very wide bands, one `join` can freeze the lobby, or end it
This takes unusual options and a crowd that acts together, but all of it is within the limits.

**Input.** `--size 32 --band 10000 --max-band 10000 --ready-check 60s --max-players 10000 --max-per-address 10000`, with 20,000 open files and all clients at one address.
1. A joins at 15000, and B at 25000.
2. 9,792 more join in runs of 32, with random ratings. The runs alternate between 10000 to 14999 and 25001 to 30000. Nobody answers their offer.
3. A second later, the second player of each run sends `leave`, all at once. Straight after that, J, who is already connected, sends `join J 20000`.

**Right answer.** `queued J 20000 band 10000` within a moment, while other matches carry on.

**What it did.** It answered nobody for 40 s, and then exited with code 101, losing every match and token. The log ended with `stopped: Steps: a method or an atomic block ran for 30 s past its task's limit`. That happened in all four runs with a crowd of about that size.

With about 4,900 players, and the ratings scaled to the band, it survived. It froze for 25 to 30 s at a band of 10000, and then reset J's connection. It froze for 7 to 8 s at 2000, and under a second at 400. With either crowd spread over 10 or 20 addresses, and bands of 10000 or 20000, it survived and froze for 9 to 35 s.

### Bug 4: a `ready` that came before an offer can answer it
**Input.** `--ready-check 10s`. ann joins at 1500, sends `ready` 100 times in one write, and sends nothing more. 3 s later bob joins at 1500, and sends `ready`.

**Right answer.** ann gets `error no_offer` each time, and then `missed`. NOTES.md says that a `ready` counts for the offer that its sender is in when it arrives, and rule 8 says that everyone has answered that offer.

**What it did.** bob got `ready 2 of 2` and `matched 1 ann:1500 bob:1500`, though ann had sent nothing since the offer was made. Two `ready` lines are enough, if the offer comes within 50 ms of them.

### For the owner to decide
NOTES.md allows each of these, but each can hurt a user. I saw them all.
1. **A dead connection can go unnoticed for 16 minutes.** I made two clients discard all their packets. The one in a match was dropped after 193 s. The one in the queue was then matched with dan, who heard `dropped cat held 30s` only after 945 s. Meanwhile cat, who had never received a token, got `error name_taken` on a new connection.
2. **A stranger can take a released seat under the same name.** After `released ann`, a client at another address sent `join ann 1500`. bob got `refilled 1 ann:1500 bob:1500`, which is just what he'd see if it were ann.
3. **One player's `done` can strand the rest.** In a match of three, one left and another sent `done`. The third stayed seated alone, past `--refill-wait`, with no refill and no `cancelled`, while two who fit were waiting.
