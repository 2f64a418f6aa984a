# Notes

## Open questions about the spec
- **How does a match end normally?** The spec doesn't say, and the lobby doesn't run the game. Here a player sends `done`, after which the match is neither refilled nor cancelled. The others keep their seats until they go too.
- **What if a match has to be cancelled while another of its seats is still held?** Here the held seat wins, and the cancellation waits until that player is back or their grace has ended.
- **Does a token work before the lobby has noticed the drop?** Here it does, and the old connection is closed. A dead connection can look alive for minutes, which is longer than the grace period.
- **Whose bands count in a refill?** Here it's the newcomers' current bands, and the bands that the others had when they were seated.
- **Should a newcomer refill a match before forming a new one?** A player who is already waiting does. Here a newcomer who can form a match is put in it at once, even if a short-handed match would have taken them a moment later.
- **Who vouches for a name or a rating?** Nobody, since the spec has no accounts. Both are taken on trust.

## Rules that must always hold
1. I'm never matched with someone who is outside my band, or whose band I'm outside.
2. If my connection drops, my seat stays mine until my grace ends, and only my token takes it back.
3. A token works once, and only for its own seat.
4. My band never narrows while I wait, and never exceeds the ceiling.
5. My token is never sent to another connection, or written to the log.
6. I'm not left waiting when the queue has enough players who fit with me and with each other.
7. If I come back within grace, other people's open connections don't keep me out.

## Other rules
- A match forms as soon as a player joins or a band widens. Widening, releasing, refilling and cancelling happen ten times a second, but a token's grace is judged at the moment that it's presented.
- Where there's a choice of partners, those who have waited longest win, and not the closest in rating. The choice is that of the player who has just joined, or whose band has just widened. If several widen at once, the one who has waited longest chooses first.
- Short-handed matches are refilled from the queue, oldest match first, before any new match forms from bands that have widened.
- A player who is further than the ceiling from everyone else waits until someone nearer joins.
- A drop from the queue loses the place and the band. Only a seat is held.
- A drop is a closed or reset connection, or one whose sending side is closed. One that just goes dead counts from when TCP gives up on it.
- A player who drops again before reading the new token from a `resume` can't come back, since the old one is spent.
- A refill fills all of a match's empty seats or none, and waits while all of its players are away. `--refill-wait` counts from when the first of those seats was released.
- The players of a cancelled match stay connected, and have to join again.
- A name is taken, in any letter case, while its player waits or has a seat, even a held one.
- A token that's unknown, used or expired gets the same error.
- A connection that hasn't joined is closed after a bad token, a line that isn't a command, or a minute of silence. One that has joined isn't. Blank lines are ignored.
- When seven eighths of the connections that the machine allows are open, each new one closes the oldest that isn't waiting or seated, with `bye full`. If a great many arrive at once, some are turned away until those have closed. That spends no token, so a client should try again.
- Any connection is closed if it sends a line of over 256 bytes, stalls for a minute in the middle of one, or falls far behind in reading. That counts as a drop.
- After a command that's logged, such as a bad token or one that forms or leaves a match, the lobby answers and then waits 50 ms before it reads or sends anything more on that connection.
- A restart forgets every match and token.
