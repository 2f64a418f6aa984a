# Notes

## Open questions about the spec
- **How does a match end normally?** The spec doesn't say, and the lobby doesn't run the game. Here a player sends `done`, after which the match is neither refilled nor cancelled. The others keep their seats until they go too. So one player who sends `done` early denies the rest a refill, and players who never leave count toward `--max-players` for good. The alternatives are to need `done` from everyone, and to limit a match's length.
- **What if a match has to be cancelled while another of its seats is still held?** Here the held seat wins, and the cancellation waits until that player is back or their grace has ended. A player who returns after `--refill-wait` has run out may then get `resumed`, and `cancelled` a moment later. The alternative is to start that wait again when they return.
- **Does a token work before the lobby has noticed the drop?** Here it does, and the old connection is closed. A dead connection can look alive for minutes, which is longer than the grace period.
- **Should a dead connection be noticed sooner?** Here it counts as a drop only when TCP gives up on it. Until then its player keeps their name and can be matched, and the others aren't told. The alternative is a heartbeat, which someone typing into a plain line client would have to answer.
- **What if a player drops again before reading the new token from a `resume`?** Here they can't come back, since a token works once and the old one is spent. The alternative is to honor the old one until the client confirms the new one, which bends that rule.
- **Whose bands count in a refill?** Here it's the newcomers' current bands, and the bands that the others had when they were seated.
- **Should a newcomer refill a match before forming a new one?** Here a newcomer who can form a match is put in it at once, even if a short-handed match would have taken them, or one of their partners, a moment later. The alternative is to try refills on each `join` too.
- **Should the longest wait always win?** Here, if several bands widen in the same tenth of a second, those players choose first. They may match each other, and leave out someone who has waited longer and now fits one of them. The alternative is to search from the front of the queue, which makes each tick slower.
- **May a player refill the match that they just left?** Here they may, if they join again and still fit. The alternative is for a match to remember who left it.
- **Should an address be limited in how often it connects?** Here it isn't, since all players may share a proxy's address. One that keeps reconnecting can still add a line to the log each time, and in a crowded lobby can have others closed before they've typed a command.
- **Who vouches for a name or a rating?** Nobody, since the spec has no accounts. Both are taken on trust.

## Rules that must always hold
1. I'm never matched with someone who is outside my band, or whose band I'm outside.
2. If my connection drops, my seat stays mine until my grace ends, and only my token takes it back.
3. A token works once, and only for its own seat.
4. My band never narrows while I wait, and never exceeds the ceiling.
5. My token is never sent to another connection, or written to the log.
6. I'm not left waiting when the queue has enough players who fit with me and with each other.
7. If I come back within grace, other people's open connections don't keep me out.

## Other rules
- A match forms as soon as a player joins or a band widens. Widening, releasing, refilling and cancelling happen ten times a second, but a token's grace is judged at the moment that it's presented.
- Where there's a choice of partners, those who have waited longest win, and not the closest in rating. The choice is that of the player who has just joined, or whose band has just widened. If several widen at once, the one who has waited longest chooses first.
- Short-handed matches are refilled from the queue, oldest match first, before any new match forms from bands that have widened.
- A player who is further than the ceiling from everyone else waits until someone nearer joins.
- A drop from the queue loses the place and the band. Only a seat is held.
- A drop is a closed or reset connection, or one whose sending side is closed.
- A refill fills all of a match's empty seats or none, and waits while all of its players are away. `--refill-wait` counts from when the first of those seats was released.
- The players of a cancelled match stay connected, and have to join again.
- A name is taken, in any letter case, while its player waits or has a seat, even a held one.
- A token that's unknown, used or expired gets the same error.
- A connection that hasn't joined is closed after a bad token, a line that isn't a command, or a minute of silence. One that has joined isn't. Blank lines are ignored.
- When seven eighths of the connections that the machine allows are open, each new one closes the oldest that isn't waiting or seated, with `bye full`. If a great many arrive at once, some are turned away until those have closed. That spends no token, so a client should try again.
- Any connection is closed if it sends a line of over 256 bytes, stalls for a minute in the middle of one, or falls far behind in reading. That counts as a drop.
- After a command that's logged, such as a bad token or one that forms or leaves a match, the lobby answers and then waits 50 ms before it reads or sends anything more on that connection.
- A restart forgets every match and token.
