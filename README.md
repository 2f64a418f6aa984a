# Rated lobby

This is a lobby server for a small online game with ranked matches. Players connect over TCP with any line client, give a name and a rating, and wait to be matched with others of about the same rating. A player's *band* is how far another's rating may be from their own, and it widens as they wait. Each player in a match gets a secret token. If their connection drops, their seat is held for a *grace* period, and the token takes it back.

The lobby doesn't run the game itself. It has no accounts, so it takes names and ratings on trust. It keeps everything in memory, so a restart forgets every match and token.

## Running it

Build the lobby and start it. It prints `listening on 127.0.0.1:7000`, and logs to standard error.

    stet build
    tmp/main --listen 127.0.0.1:7000

In a second terminal, run `nc 127.0.0.1 7000` to connect as ann. Type the lines that are marked with `>`, without the mark:

    welcome send join NAME RATING, or resume TOKEN
    > join ann 1500
    queued ann 1500 band 50

In a third terminal, connect in the same way as bob. The two ratings are close enough, so he is matched at once:

    welcome send join NAME RATING, or resume TOKEN
    > join bob 1520
    queued bob 1520 band 50
    matched 1 ann:1500 bob:1520
    token 1-2-08c3e5a17b9d4f62c1e07a58d3b6942f

The same match appears in ann's terminal, with a token of her own:

    matched 1 ann:1500 bob:1520
    token 1-1-6f1c0b9e52d7483aa0c4e8d19b37f265

Stop ann's `nc` with Ctrl-C, and bob sees `dropped ann held 30s`. Start it again, and present the token that ann got. She has her seat back, with a new token for next time, and bob sees `returned ann`:

    welcome send join NAME RATING, or resume TOKEN
    > resume 1-1-6f1c0b9e52d7483aa0c4e8d19b37f265
    resumed 1 ann:1500 bob:1520
    token 1-3-d40a77c2e19b4f06b58e3c61a92f7d08

Some of these lines depend on chance or timing:
- The last 32 digits of each token are random, so copy ann's from your own terminal.
- While ann waits for bob, she gets a line such as `band 100` every 5 seconds, up to `band 400`.
- If she takes more than 30 seconds to come back, bob gets `released ann`, and she gets `error bad_token`.
- A connection that hasn't joined gets `bye idle` after a minute of silence.

Tokens travel in plain text, so put a TLS proxy in front of a lobby on the Internet. All players then share the proxy's address, so raise `--max-per-address`, which is the only limit on an address, public or private.

## Options

| Option | Default | Meaning |
|-|-|-|
| `--listen HOST:PORT` | required | Where players connect |
| `--size` | 2 | Players in a match, from 2 to 32 |
| `--band` | 50 | How far from their own rating a new player accepts others |
| `--widen-by`, `--widen-every` | 50, 5s | How a waiting player's band widens |
| `--max-band` | 400 | The ceiling on a band |
| `--grace` | 30s | How long a dropped player's seat is held |
| `--refill-wait` | 15s | How long a match waits for replacements before it's cancelled |
| `--ready-check` | 0s | How long players have to answer an offer. At `0s` they're seated without being asked |
| `--max-players` | 5000 | Players who are waiting or seated, counting held seats, up to 10000 |
| `--max-per-address` | 500 | How many of those may join from one address |

Players may have three quarters of the connections that the machine allows, so that there's room for those who come back. If `--max-players` is more than that, the lobby lowers it and logs a warning. For the default, `ulimit -Hn` has to be at least 10000, and for the maximum, 20000.

## Protocol

A client sends one command on each line, which ends with LF or CRLF and has at most 256 bytes before that. Commands are in lower case, and spaces or tabs separate their words. Blank lines are ignored.

| A client sends | To |
|-|-|
| `join NAME RATING` | Join the queue. A name is 1 to 20 letters, digits, `_` or `-`, and a rating is from 0 to 100000 |
| `ready` | Accept your offer. Without an open one, it gets `error no_offer` |
| `resume TOKEN` | Take a seat back, and get a new token for it |
| `status` | Get `idle`, `queued …`, `offered …` or `seated …` |
| `leave` | Leave the queue, or give up a seat for someone else to fill |
| `done` | Leave a match whose game is over, so that it isn't refilled |

| The lobby sends | Meaning |
|-|-|
| `welcome …` | The first line on a connection |
| `idle` | You have no place, in answer to `status` |
| `queued NAME RATING band N`, `band N` | You're waiting, and your band has widened |
| `offer TIME` | Send `ready` within that time to be seated |
| `ready K of N`, `offered K of N` | K of the N players in your offer have answered. The first is sent to all at each new answer, or to one who repeats theirs, and the second answers `status` |
| `missed`, `withdrawn` | Your offer has failed, and you're out of the queue, or still in your place |
| `matched ID ROSTER`, `resumed ID ROSTER` | You have a seat, and `token TOKEN` comes next |
| `seated ID ROSTER` | Your match, in answer to `status` |
| `dropped NAME held TIME`, `returned NAME` | Another player's seat is held, and they're back |
| `released NAME`, `finished NAME` | Another player left or ran out of grace, or sent `done` |
| `refilled ID ROSTER`, `cancelled ID` | Your match is full again, or is off |
| `left` | The answer to `leave` or `done` |
| `error CODE EXPLANATION` | The command changed nothing, and was logged |
| `bye REASON` | The connection is closing: `replaced`, `idle`, `too_long`, `full` or `shutdown` |

A roster has `NAME:RATING` for each player, with `:held` after one who is away. Its entries are sorted as ASCII text, so capitals come first.

| Error code | When it's sent |
|-|-|
| `bad_command` | The line isn't one of the commands above, or has the wrong number of words |
| `bad_name` | The name in a `join` isn't 1 to 20 letters, digits, `_` or `-` |
| `bad_rating` | The rating in a `join` isn't a whole number from 0 to 100000 |
| `already_joined` | You sent `join` or `resume` while you were waiting or seated |
| `lobby_full` | The lobby already has `--max-players` players |
| `address_full` | `--max-per-address` of its players joined from your address |
| `name_taken` | A player who is waiting or has a seat, even a held one, has that name in any letter case |
| `bad_token` | The token is unknown, used or expired. The answer doesn't say which |
| `not_joined` | You sent `leave` while you were neither waiting nor seated |
| `not_seated` | You sent `done` while you weren't in a match |
| `no_offer` | You sent `ready` with no offer, or too late |

A `join` with several faults gets the first code in this table that applies. After `bad_command` or `bad_token`, the lobby closes the connection unless its player is waiting or seated. No other error closes it.

A client may send `done` or `leave` and close at once. The whole lines that reached the lobby are carried out in order, and only then does the close count as a drop. Once the lobby finds that it can't answer, it carries out up to 32 more lines, and ignores the rest.

## The ready check

With `--ready-check 10s`, players are asked before they're seated, so that nobody is matched with someone who has walked away. Here bob joins with `join bob 1520`, and doesn't answer. Then cat joins with `join cat 1510`, and does answer. Where the `band` lines fall depends on timing:

    > join ann 1500
    queued ann 1500 band 50
    offer 10s
    > ready
    ready 1 of 2
    band 100
    band 150
    withdrawn
    offer 10s
    > ready
    ready 1 of 2
    ready 2 of 2
    matched 1 ann:1500 cat:1510
    token 1-1-6f1c0b9e52d7483aa0c4e8d19b37f265

An offer names nobody. Its players keep their places in the queue, and their bands go on widening, but they aren't picked for another. Once all have sent `ready`, they're seated. An answer at the deadline is too late, and none carries over to another offer.

When time runs out, those who haven't answered get `missed`, and have to join again, which they may do at once. An offer also fails at once if one of its players leaves or drops. Either way the rest get `withdrawn`, and the lobby looks again for them at its next *tick*. Ticks come ten times a second, and are when the lobby acts on the passing of time.

In a refill only the newcomers are asked, and `resume` needs no `ready`. A match has one offer at a time, which is withdrawn if the match loses another seat, is ended by `done`, or has all its players away. The match isn't cancelled while its offer is open. But if that fails after `--refill-wait` has run out, and no seat is held, it's cancelled without another.

Each failed offer is logged, as in `offer failed reason="missed" by="bob"`. The other reasons are `left`, `dropped`, `seat_released`, `match_finished` and `all_away`.

## Refused commands

Each command that's answered with `error` is logged as one warning, so you can see what a broken client sends:

    warn: command refused code="bad_rating" line="join ann 1500.5"
    warn: command refused code="already_joined" player="ann" line="join ann 1600"
    warn: command refused code="bad_token" line="resume ************************************"

- `code` is the code in the answer.
- `player` is the name under which that connection is waiting, offered or seated, and is left out if there's none.
- `line` is what the client sent, without its LF or CRLF. A byte that isn't printable ASCII is shown as `?`, a quote as `\x22` and a backslash as `\x5c`.

If the line begins with `resume`, in any letter case and after any spaces, each later byte that isn't a space is shown as `*`.

In any other line, tokens are hidden only by their shape, as NOTES.md describes. One that a client has put in such a line, and has encoded some other way or broken into short groups, is logged in full and may still work.

A blank line isn't logged, and nor is one that's too long. If standard error is a pipe whose reader falls behind, lines of every kind are dropped, and a later line says how many.

## What's proved, and what's only tested

Something that's *proved* holds for any order of commands, drops and ticks, and `stet prove` checks that. Something that's *only tested* held in the cases that `stet test --scripts` tries. Something that's *trusted* is taken for granted.

The proofs about the lobby's state start when it's handed a command. It's only tested that lines are read and written correctly, that drops are noticed, that ticks come on time, and that the lobby is given the right options and time, and each command as it was typed and from the right player.

The proofs also don't promise that a command gets there in time. A command counts from when the lobby reads it, and each one that's refused delays its connection's next by 50 ms. So a `ready` that follows many of them can miss its deadline, or answer an offer that was made meanwhile.

### A player gets a fair match

**Proved.** A new match has exactly the set number of seats, and never gains more. Every pair in it is within the bands that both players had when they were seated, even after a refill. Only a player who is waiting gets a new seat, and it's with their own rating and current band. A band never narrows while its player waits, and never exceeds the ceiling. A connection has one place at most, in the queue or in a match.

**Only tested.** A valid `join` is accepted, names are unique, and bands widen as much and as often as the options say.

### A player isn't left waiting or passed over

**Proved.** The search for partners never misses a group that fits, among the players that it's given. It passes one of them over for a later one only if no group has both that player and those already picked. In a tick, refills are tried before any new match, though a player who joins between ticks can still form a new match first.

**Only tested.** The search is run whenever a group could form, on everyone who could be in it, and with the longest waits first. Matches are refilled and cancelled when they should be.

### A player keeps their place, and can come back to their seat

**Proved.** A drop holds the seat for the whole grace period. Until that ends, nothing but a `resume` with its token changes or removes it, and the first tick after that releases it. A token is accepted exactly when it's the seat's own, the seat's grace hasn't ended, and its sender isn't already waiting or seated. It restores that seat, touches no other, and never works again.

A player's `leave`, `done` or drop doesn't itself change anyone else's seat. Nor does it take anyone else out of the queue, unless they had already missed an offer's deadline.

**Only tested.** Each player who is seated is sent a token, and its text reads back as the same token. A player who stays connected keeps their place until they leave, miss an offer or their match is cancelled. A connection's last lines count, which is tested on real sockets too.

### The ready check seats only those who answered

**Proved.** With the check on, a player gets a seat from the queue only when everyone in their offer has answered it before its deadline. A `ready` is accepted exactly when its sender has an offer whose deadline hasn't come, and it counts for that player and that offer alone.

A player is in one offer at most, and a match has one at most. An open offer has just enough players to fill its match, which isn't cancelled meanwhile. No offer is open after a tick at or past its deadline. When an offer fails, everyone who hadn't missed its deadline is still waiting, with their band and the time that they joined, unless they left or dropped themselves.

**Only tested.** An offer lasts `--ready-check`, it sends and logs the right lines, and its last answer seats everyone. A failed offer leaves the queue in order, removes those who missed it, and is followed by another search. A refill is withdrawn when all of its match's players are away.

### Nobody else is sent a player's token

**Proved.** A token's secret is 128 bits from the system's random source, and it's matched by the SHA-256 of all of them. A token is only ever addressed to the client who then has the seat that it opens. It goes into that client's *outbox*, where its lines wait to be sent, and into no other. Only a `token` line spells one out. No two connections are taken for the same client. Each speaks only as itself, from its own address, and is never sent what's in another's outbox.

The compiler also keeps a token's secret sealed in one module, and lets it become text only on its way into an outbox.

**Only tested.** The lobby itself gives nothing of a secret away, in the log or in any line but `token`. One test plays each of its histories twice with different secrets, and compares all that's sent and logged.

**Trusted.** The random source, the hash, and the server library that carries the bytes all do their jobs.

### An operator can see refused commands, without the tokens in them

**Proved.** A refused command changes nobody's place, offer or seat, and exactly one event is passed on to be logged. When a refused line that begins with `resume` is prepared for the log, every later byte but a space becomes `*`. In any other refused line, any 24 or more hex digits in a row are hidden. That covers a token as the lobby sent it, whose secret has 32, but not one that a client has reshaped. Nothing but hex digits is hidden there, and each byte that isn't printable ASCII becomes `?`.

The compiler also lets only src/main.stet and src/journal.stet log. The only texts from clients that are logged are names, which are too short for a token, and refused lines that have been prepared in that way.

**Only tested.** A refusal's event is written as one line, with the right code, player and text. It's followed by a pause, which limits how fast a connection can add to the log. In a line that doesn't begin with `resume`, a token is still hidden, but for a few digits, if it's cut short, has a stray byte in it or is sent in UTF-16. Such a line with nothing like a token in it is shown in full.

### The lobby keeps going in a crowd

**Proved.** When the lobby picks a connection to close to make room for a new one, it's never that of a player who is waiting or seated.

**Only tested.** Only the connection that it picks is closed, the quotas hold, and a client that stops reading is cut off. Addresses are told apart, and a player who comes back gets through a crowd, whether or not it reads. Those last two are tested on real sockets too, but public addresses only on a simulated network.

The search's speed is only tested as well. In two crowds of the largest size, answers have to come within 2 seconds on real sockets, and searches in many more have to finish within a limit on steps.

**Checked as it runs.** Four lookups in the shared state are checked at run time, as is the overflow of three 64-bit counters. If a bug made one fail, the server would stop.
