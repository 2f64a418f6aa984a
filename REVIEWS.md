# Reviews

## 2027-01-07, at a7a296f

I read all of the program and drove the built server on real sockets. I tried odd bytes and line endings, the limits of lines, ratings and options, damaged tokens, 50 callers with one token, a restart, refills with the ready check on, and crowds of idle, half-typed and non-reading strangers. In a burst of 40,000 refusals, each was logged once. I found one bug.

### Bug: strangers who don't read can cost a player their seat
**Input.** Start the lobby with default options, under a hard limit of 128 open files.
1. ann and bob join at 1500, and are matched.
2. Strangers connect a tenth of a second apart, until one gets `bye full` (78 got in). Each reads the welcome, sends `status` 60,000 times, reads no more and stays connected. None joins. To fill their buffers quickly, mine set `SO_RCVBUF` to 1024 and `TCP_MAXSEG` to 200.
3. ann drops, and one more such stranger connects.
4. ann connects every 3 s, to send `resume` with her token.

**Right answer.** `resumed 1 ann:1500 bob:1500`. SPEC.md says that a player who reconnects within grace keeps their seat. Rule 7 in NOTES.md says that other people's open connections don't keep them out, and NOTES.md allows only for being turned away while a great many arrive at once.

**What it did.** ann got `bye full` at every try for 48 s, though nobody else was arriving. bob got `released ann` at 30 s, and `cancelled 1` at 45 s. When ann got in, she got `error bad_token`.

She also lost her seat under the limit of 10,000 files that README.md recommends. There, 1,400 such strangers came first, then about 6,000 who each sent one `status`, all from one address and within 27 s. Strangers with ordinary socket options cause `bye full` too, but have to send megabytes each.

### For the owner to decide
README.md or NOTES.md allows each of these, but each can hurt a user. I saw them all.
1. **A token that a client has reshaped is logged in full.** ann dropped, and sent `resume` with her token in base64, or with its secret in groups of four digits. Both times I read it from the log, and took her seat with it. Three spaces can be enough to show all 32 digits, as in `1-1-cb6 ecb f33 a3b5…`. SPEC.md says that tokens are never written to logs. This is the open question in NOTES.md.
2. **Strangers can fill the disk, or push real events out of the log.** One client that reconnects for each bad line wrote 9 MB a second, and 500 that stayed connected wrote 11 MB a second. With standard error piped to a reader that takes 100 KB a second, 100 strangers cost the log 18 of 20 `match formed` lines, and about 8,900 of their own 10,000 refusals. The server library drops lines when its reader is behind, and later says how many.
3. **The pauses after refused commands add up, and can make a prompt `ready` late.** With `--ready-check 10s`, ann's client sent an unknown `ping` 60 times a second. After 10 s in the queue she got an offer, answered at once, and got `missed`, since her `ready` was behind 20 s of pauses.
4. **A second drop can lose the seat.** A player who sends `resume`, and drops before reading the new token, gets `error bad_token` from then on, while the others are told that the seat is held.
5. **A player who comes back can find the match off.** In a match of three, one dropped, another left, and `--refill-wait` ran out. The first got `resumed` and then `cancelled`.
6. **Players who never leave can keep the lobby full,** since a match has no time limit, even after one of its players has sent `done`.

### Speed
With the ready check on, I dropped a fifth of the players at once. With 5,000 players and default bands, the slowest reply took 0.2 s. The worst that I could arrange was 5.5 s, with 9,900 players in matches of 32, ratings around 15,000 and bands from 2,000 to 10,000.
