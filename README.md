# Rated lobby

A TCP game lobby for any line client. It matches players whose ratings are within each other's bands, widens a band as its player waits, and holds a dropped player's seat until they come back with their token. It keeps everything in memory, and logs to standard error.

    stet build
    tmp/main --listen 127.0.0.1:7000

Connect with `nc 127.0.0.1 7000`, and type the lines marked `>`. Here bob joins from a second terminal, with `join bob 1580`:

    welcome send join NAME RATING, or resume TOKEN
    > join ann 1500
    queued ann 1500 band 50
    band 100
    matched 1 ann:1500 bob:1580
    token 1-1-6f1c0b9e52d7483aa0c4e8d19b37f265

Stop ann's `nc`, start it again within 30 seconds, and present the token that you got:

    > resume 1-1-6f1c0b9e52d7483aa0c4e8d19b37f265
    resumed 1 ann:1500 bob:1580
    token 1-3-d40a77c2e19b4f06b58e3c61a92f7d08

Tokens travel in plain text, so put a TLS proxy in front of a lobby on the Internet. All players then share the proxy's address, so raise `--max-per-address`, which is the only limit on an address, public or private.

## The ready check

With `--ready-check 10s`, players are asked before they're seated, so that nobody is matched with someone who has walked away. Here bob joins with `join bob 1520`, and doesn't answer. Then cat joins, and does:

    > join ann 1500
    queued ann 1500 band 50
    offer 10s
    > ready
    ready 1 of 2
    band 100
    band 150
    withdrawn
    offer 10s
    > ready
    ready 1 of 2
    ready 2 of 2
    matched 1 ann:1500 cat:1510
    token 1-1-6f1c0b9e52d7483aa0c4e8d19b37f265

An offer names nobody. Its players keep their places in the queue, and their bands go on widening, but they aren't picked for another. Once all have sent `ready`, they're seated. An answer at the deadline is too late, and none carries over to another offer.

When time runs out, those who haven't answered get `missed`, and have to join again. An offer also fails at once if one of its players leaves or drops. Either way the rest get `withdrawn`, and the lobby looks again for them at its next tick, within a tenth of a second.

In a refill only the newcomers are asked, and `resume` needs no `ready`. A match has one offer at a time, which is withdrawn if the match loses another seat, is ended by `done`, or has all its players away. The match isn't cancelled while its offer is open. But if that fails after `--refill-wait` has run out, and no seat is held, it's cancelled without another.

Each failed offer is logged, as in `offer failed reason="missed" by="bob"`. The other reasons are `left`, `dropped`, `seat_released`, `match_finished` and `all_away`.

## Refused commands

Each command that's answered with `error` is logged as one warning, so you can see what a broken client sends:

    warn: command refused code="bad_rating" line="join ann 1500.5"
    warn: command refused code="already_joined" player="ann" line="join ann 1600"
    warn: command refused code="bad_token" line="resume ************************************"

- `code` is the code in the answer.
- `player` is the name under which that connection is waiting, offered or seated, and is left out if there's none.
- `line` is what the client sent, without its LF or CRLF. A byte that isn't printable ASCII is shown as `?`, a quote as `\x22` and a backslash as `\x5c`.

If the line begins with `resume`, in any letter case and after any spaces, each later byte that isn't a space is shown as `*`.

In any other line, tokens are hidden only by their shape, as NOTES.md describes. One that a client has put in such a line, and has encoded some other way or broken into short groups, is logged in full and may still work.

A blank line isn't logged, and nor is one that's too long. If standard error is a pipe whose reader falls behind, lines of every kind are dropped, and a later line says how many.

## Options

| Option | Default | |
|-|-|-|
| `--listen HOST:PORT` | required | Where players connect |
| `--size` | 2 | Players in a match, from 2 to 32 |
| `--band` | 50 | How far from their own rating a new player accepts others |
| `--widen-by`, `--widen-every` | 50, 5s | How a waiting player's band widens |
| `--max-band` | 400 | The ceiling on a band |
| `--grace` | 30s | How long a dropped player's seat is held |
| `--refill-wait` | 15s | How long a match waits for replacements before it's cancelled |
| `--ready-check` | 0s | How long players have to answer an offer. At `0s` they're seated without being asked |
| `--max-players` | 5000 | Players who are waiting or seated, counting held seats, up to 10000 |
| `--max-per-address` | 500 | How many of those may join from one address |

Players may have three quarters of the connections that the machine allows, so that there's room for those who come back. If `--max-players` is more than that, the lobby lowers it and logs a warning. For the default, `ulimit -Hn` has to be at least 10000, and for the maximum, 20000.

## Protocol

| A client sends | To |
|-|-|
| `join NAME RATING` | Join the queue. A name is 1 to 20 letters, digits, `_` or `-`, and a rating is from 0 to 100000 |
| `ready` | Accept your offer. Without an open one, it gets `error no_offer` |
| `resume TOKEN` | Take a seat back, and get a new token for it |
| `status` | Get `idle`, `queued …`, `offered …` or `seated …` |
| `leave` | Leave the queue, or give up a seat for someone else to fill |
| `done` | Leave a match whose game is over, so that it isn't refilled |

| The lobby sends | Meaning |
|-|-|
| `queued NAME RATING band N`, `band N` | You're waiting, and your band has widened |
| `offer TIME` | Send `ready` within that time to be seated |
| `ready K of N`, `offered K of N` | K of the N players in your offer have answered. The first is sent to all at each new answer, or to one who repeats theirs, and the second answers `status` |
| `missed`, `withdrawn` | Your offer has failed, and you're out of the queue, or still in your place |
| `matched ID ROSTER`, `resumed ID ROSTER` | You have a seat, and `token TOKEN` comes next |
| `seated ID ROSTER` | Your match, in answer to `status` |
| `dropped NAME held TIME`, `returned NAME` | Another player's seat is held, and they're back |
| `released NAME`, `finished NAME` | Another player left or ran out of grace, or sent `done` |
| `refilled ID ROSTER`, `cancelled ID` | Your match is full again, or is off |
| `left` | The answer to `leave` or `done` |
| `error CODE EXPLANATION` | The command changed nothing, and was logged |
| `bye REASON` | The connection is closing: `replaced`, `idle`, `too_long`, `full` or `shutdown` |

A roster has `NAME:RATING` for each player, with `:held` after one who is away.

A client may send `done` or `leave` and close at once. The whole lines that reached the lobby are carried out in order, and only then does the close count as a drop. Once the lobby finds that it can't answer, it carries out up to 32 more lines, and ignores the rest.

## What's proved

The lobby acts on the passing of time in a *tick*, ten times a second. These are proved of its state, for any order of commands, drops and ticks:
- A new match has exactly the set number of seats, and never gains more. Every pair in it is within the bands that both players had when they were seated, even after a refill.
- Only a player who is waiting gets a new seat, and it's with their own rating and current band. A connection has one place at most, in the queue or in a match.
- A drop holds the seat for the whole grace period. Until that ends, nothing but a `resume` with its token changes or removes it, and the first tick after that releases it.
- A token is accepted exactly when it's the seat's own, the seat's grace hasn't ended, and its sender isn't already waiting or seated. It restores that seat, touches no other, and never works again.
- A player's `leave`, `done` or drop doesn't itself change anyone else's seat, or take them out of the queue, unless they had already missed an offer's deadline.
- A band never narrows while its player waits, and never exceeds the ceiling.
- When the lobby picks a connection to close to make room for a new one, it's never that of a player who is waiting or seated. That only the one it picks is closed is only tested.
- The search for partners never misses a group that fits, among the players that it's given. It passes one of them over for a later one only if no group has both that player and those already picked.
- In a tick, refills are tried before any new match. A player who joins between ticks can still form a new match first.
- With the ready check on, a player gets a seat from the queue only when everyone in their offer has answered it before its deadline. A `ready` is accepted exactly when its sender has an offer whose deadline hasn't come. It counts for that player and that offer alone.
- A player is in one offer at most, and a match has one at most. No offer is open after a tick at or past its deadline.
- When an offer fails, everyone who hadn't missed its deadline is still waiting, with their band and the time that they joined, unless they left or dropped themselves.
- An open offer has just enough players to fill its match. A match isn't cancelled while it has an offer.
- A refused command changes nobody's place, offer or seat, and exactly one event is passed on to be logged.

Those proofs start when the lobby is handed a command. That it's given the right options and time, and each command as it was typed and from the right player, is only tested. They don't promise that a command gets there in time. A command counts from when the lobby reads it, and each one that's refused delays its connection's next by 50 ms. So a `ready` that follows many of them can miss its deadline, or answer an offer that was made meanwhile.

These are proved of tokens:
- A token's secret is 128 bits from the system's random source, and it's matched by the SHA-256 of all of them. That source and that hash are trusted.
- A token is only ever addressed to the client who then has the seat that it opens. It goes into that client's outbox, where its lines wait to be sent, and no other. Only a `token` line spells one out.
- No two connections are taken for the same client. Each speaks only as itself, from its own address, and is never sent what's in another's outbox. The server library, which carries those bytes, is trusted.
- When a refused line that begins with `resume` is prepared for the log, every later byte but a space becomes `*`.
- In any other refused line, any 24 or more hex digits in a row are hidden. That covers a token as the lobby sent it, whose secret has 32, but not one that a client has reshaped. Nothing but hex digits is hidden there, and each byte that isn't printable ASCII becomes `?`.

The compiler also keeps a token's secret sealed in one module, lets it become text only on its way into an outbox, and lets only src/main.stet and src/journal.stet log. The only texts from clients that are logged are names, which are too short for a token, and refused lines that have been prepared in that way.

These are only tested:
- The lobby itself gives nothing of a secret away, in the log or in any line but `token`. One test plays each of its histories twice with different secrets, and compares all that's sent and logged.
- In a line that doesn't begin with `resume`, a token is still hidden, but for a few digits, if it's cut short, has a stray byte in it or is sent in UTF-16. Such a line with nothing like a token in it is shown in full.
- A refusal's event is written as one line, with the right code, player and text, and is followed by a pause.
- Each player who is seated is sent a token, and its text reads back as the same token.
- A valid `join` is accepted, and a player who stays connected keeps their place until they leave, miss an offer or their match is cancelled.
- The search is run whenever a group could form, on everyone who could be in it, and with the longest waits first.
- That the search is quick. In two crowds of the largest size, answers have to come within 2 seconds on real sockets, and searches in many more have to finish within a limit on steps.
- That an offer lasts `--ready-check`, that the last answer seats everyone, and that a failed offer leaves the queue in order, removes those who missed it, and is followed by another search.
- What an offer sends and logs, and that a refill is withdrawn when all its match's players are away.
- How much and how often a band widens, that ticks come on time, and when a match is refilled or cancelled.
- Reading and writing lines, noticing a drop, the quotas, that names are unique, slow clients, and how fast a connection can add to the log.
- That addresses are told apart, that a player who comes back gets through a crowd, whether or not it reads, and that the last lines of a connection count. Those are tested on real sockets too, but public addresses only on a simulated network.

Four lookups in the shared state are checked at run time, as is the overflow of three 64-bit counters. If a bug made one fail, the server would stop.
