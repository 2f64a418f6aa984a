# Notes

## Open questions about the spec
None.

## Rules that must always hold
1. I'm never matched with someone who is outside my band, or whose band I'm outside.
2. If my connection drops, my seat stays mine until my grace ends, and only my token takes it back.
3. A token works once, and only for its own seat.
4. My band never narrows while I wait, and never exceeds the ceiling.
5. My token is never sent to another connection, or written to the log. README.md gives the limit on recognizing one in a refused line.
6. I'm not left waiting when the queue has enough players who fit with me and with each other. This speaks of the players who aren't in an offer. After an offer fails, the lobby has until the next tick.
7. If I come back within grace, other people's open connections don't keep me out, whatever their address and whether or not they read.
8. With the ready check on, I get a seat from the queue only if everyone in my offer, me included, answered that offer in time.
9. An offer that fails through someone else costs me neither my place in the queue nor my band.
10. I'm in one offer at most, and it ends by the first tick after its deadline.
11. Each refused command adds exactly one line to the log, whatever bytes it holds.
12. A refused command changes nobody's place, offer or seat.
13. A `done` or `leave` that reached the lobby counts, even if I close at once. That's within README.md's limit on a connection's last lines.
14. No crowd within the limits makes the search for partners stop the lobby.

## Other rules

### Matching
- A match forms, or is offered, as soon as a player joins or a band widens. Widening, releasing, refilling, cancelling and timing out offers wait for a tick, but a token or a `ready` is judged at the moment that the lobby reads it.
- Where there's a choice of partners, those who have waited longest win, and not the closest in rating. The choice is that of the player who has just joined, whose band has just widened, or whose offer was just withdrawn. If there are several in one tick, the one who has waited longest chooses first. They may match each other, and leave out someone who has waited longer and now fits one of them.
- A wait has no time limit, so a player who is further than the ceiling from everyone else waits until someone nearer joins.
- An offer that fails after its deadline has timed out, even if someone leaves or drops before the tick, so those who hadn't answered get `missed`. The tick that times an offer out also looks again for the rest.

### Matches that lose a player
- The oldest short-handed match is refilled first, from any waiting players who fit, even one who has just left it. A refill fills all of a match's empty seats or none, and waits while all of its players are away.
- A short-handed match is cancelled by the first tick at which `--refill-wait` has run out, it has no offer, and none of its seats is held. One with no seats left doesn't wait. The wait counts from when the first of its empty seats was released, and doesn't start again, so a player who returns late may get `resumed`, and `cancelled` a moment later. It can be refilled up to and in that tick, unless an offer has failed after the wait with no seat held. It then gets no other, even if a drop before the next tick puts its cancellation off. Its players stay connected, and have to join again.
- One player's `done` ends a match, after which it's never cancelled. The others keep their seats, and count toward `--max-players`, until they go too. A match's length has no limit.

### Drops and tokens
- A drop is a closed or reset connection, or one whose sending side is closed. It loses a place in the queue, and its band, since only a seat is held. There's no heartbeat, so a dead connection is a drop only when TCP gives up on it. Until then its player keeps their name, the others aren't told, and only a ready check keeps them from being seated.
- A token works even before the lobby has noticed the drop, and the old connection is then closed with `bye replaced`.
- A player who drops again before reading the new token from a `resume` can't come back, since the old one is spent.
- In a refused `line` that doesn't begin with `resume`, such as one with a tab before that word, the digits of whatever looks like a token's secret are shown as `*`. That's each run of five or more hex digits, if the line's runs have 24 digits in all, or if it follows a token's two numbers, as in `1-1-`. A byte that isn't printable doesn't end a run.

### Connections
- A player who is waiting or seated may stay silent. But any connection is closed if it sends a line that's too long, stalls for a minute in the middle of one, or falls far behind in reading. That counts as a drop.
- When seven eighths of the connections that the machine allows are open, each new one closes the oldest that isn't waiting or seated, with `bye full`, even if it has yet to type a command. One that's behind in reading gets 20 ms to take that line, and is then reset. If a great many arrive at once, some are turned away until those have closed. That spends no token, so a client should try again.
- Once the lobby has closed a connection, it waits less than a second for the client to stop sending, so that its place is soon free.
- The 50 ms pause follows any command that's logged, and so also one that forms or leaves a match or leaves an offer. The lobby answers first, and then neither reads nor sends on that connection. The pause ends early if the lobby is closing the connection, so that it can't keep a returning player out.
- A connection's last lines are carried out when it breaks, or when a player's is closed for falling behind in reading, but not when it has been replaced or closed to make room. A half-typed line is ignored, and so is whatever follows a line that closes the connection. They get no pauses, and any that's refused is logged. An address may connect as often as it likes, so one that keeps reconnecting can add its last lines to the log each time.
