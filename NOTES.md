# Notes

## Open questions about the spec
- **How does a match end normally?** The spec doesn't say, and the lobby doesn't run the game. Here a player sends `done`, after which the match is neither refilled nor cancelled. The others keep their seats until they go too.
- **What if a match has to be cancelled while another of its seats is still held?** Here the held seat wins, and the cancellation waits until that player is back or their grace has ended.
- **Does a token work before the lobby has noticed the drop?** Here it does, and the old connection is closed. A dead connection can look alive for minutes, which is longer than the grace period.
- **Whose bands count in a refill?** Here it's the newcomers' current bands, and the bands that the others had when they were seated.
- **Who vouches for a name or a rating?** Nobody, since the spec has no accounts. Both are taken on trust.

## Rules that must always hold
1. I'm never matched with someone who is outside my band, or whose band I'm outside.
2. If my connection drops, my seat stays mine until my grace ends, and only my token takes it back.
3. A token works once, and only for its own seat.
4. My band never narrows while I wait, and never exceeds the ceiling.
5. My token is never sent to another connection, or written to the log.
6. I'm not left waiting when the queue has enough players who fit with me and with each other.
