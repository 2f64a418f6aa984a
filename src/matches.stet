// One match, and who has each of its seats.
import ./grouping { within_bands }
import ./notices { Grant, Member, Notice, Refusal, Report, Roster }
import ./players { ClientId, Name, Player }
import ./tokens { Fingerprint, MatchId, Serial, Token }

pub type Occupant = present(ClientId) | held(until: MonotonicTime)

// The player's band is the one that they had when they were seated.
pub data Seat { player: Player, fingerprint: Fingerprint, occupant: Occupant }

// The grace period ends at `until`, and doesn't include it.
fn Seat.is_within_grace(self, now: MonotonicTime) -> Bool {
  @occupant is :held(until) and now < until
}

fn Seat.has_expired(self, now: MonotonicTime) -> Bool { @occupant is :held(until) and until <= now }

// The claims' own word for `has_expired`, which is kept apart so that it can check the code.
pub spec fn Seat.grace_has_ended(self, now: MonotonicTime) -> Bool {
  @occupant is :held(until) and until <= now
}

pub type Phase =
  | forming                             // It has yet to be given its players.
  | playing                             // No seat has been given up since it was last filled.
  | short_handed(since: MonotonicTime)  // A seat has been released, and is yet to be refilled.
  | out_of_time                         // It gets no more offers, and only waits to be cancelled.
  | over                                // After a `done`, it lasts until its last seat goes.

pub type Match {
  pub readonly id: MatchId,
  pub readonly seats: Map<Serial, Seat> = Map(),  // Each is under the serial of its token.
  pub readonly tokens_issued: Int = 0,
  phase: Phase = :forming,
}
  claim @tokens_issued >= 0 and every serial, _ in @seats { serial <= @tokens_issued }
  claim every _, a in @seats {
    every _, b in @seats { within_bands(a.player, b.player) }
  }
  claim every one, a in @seats {
    every other, b in @seats {
      if a.occupant is :present(_) and a.occupant == b.occupant { one == other }
    }
  }
  claim every method { follows(old self, self) }
  claim every method except [seat_all, resume, give_seat] {
    every client: ClientId {
      if @has_client(client) { (old self).has_client(client) }
    }
  }

// A serial keeps its player and its token, and one that has lost its seat never gets one again.
pub spec fn follows(before: Match, after: Match) -> Bool {
  after.id == before.id
    and after.tokens_issued >= before.tokens_issued
    and every serial, seat in after.seats {
      if before.seats.get(serial) is some(earlier) {
        seat.player == earlier.player and seat.fingerprint == earlier.fingerprint
      } else {
        serial > before.tokens_issued
      }
    }
}

pub spec fn loses_only(serial: Serial, before: Match, after: Match) -> Bool {
  after.seats.size < before.seats.size and not after.seats.has(serial) and every other: Serial {
    other == serial or after.seats.get(other) == before.seats.get(other)
  }
}

// The token opens a seat of this match, and its addressee is the client who is in that seat.
pub spec fn Match.honors(self, grant: Grant) -> Bool {
  grant.match_id == @id
    and @seats.get(grant.serial) is some(seat)
    and seat.fingerprint == grant.fingerprint
    and seat.occupant == :present(grant.client)
}

pub spec fn Match.has_client(self, client: ClientId) -> Bool {
  any _, seat in @seats { seat.occupant == :present(client) }
}

pub spec fn are_distinct(group: [(ClientId, Player)]) -> Bool {
  every i in 0..group.size {
    every j in 0..i { group[j].0 != group[i].0 }
  }
}

pub spec fn Match.is_playing(self) -> Bool { @phase is :playing }

pub fn Match.new(id: MatchId) -> Match { Match { id } }

pub fn Match.players(self) -> List<Player> { @seats.map((_, seat) => seat.player) }

pub fn Match.clients(self) -> List<ClientId> {
  claim every client: ClientId { result.has(client) == @has_client(client) }

  @seats.filter_map((_, seat) => if seat.occupant is :present(client) { client } else { none })
}

pub fn Match.seat_of(self, client: ClientId) -> Serial? {
  claim if result is some(serial) {
    @seats.get(serial) is some(seat) and seat.occupant == :present(client)
  }

  claim if result is none {
    every _, seat in @seats { seat.occupant != :present(client) }
  }

  for serial, seat in @seats {
    if seat.occupant == :present(client) { return serial }
  }

  none
}

pub fn Match.roster(self) -> Roster {
  members =
    @seats.map((_, seat) => Member { player: seat.player, is_held: seat.occupant is :held(_) })
  Roster { match_id: @id, members }
}

// Nobody is taken out of the queue to join players who are all away.
pub fn Match.wants_refill(self) -> Bool {
  @phase is :short_handed(_) and @seats.any((_, seat) => seat.occupant is :present(_))
}

// A seat that's within its grace puts the cancellation off, or its player would lose it early. One
// whose grace has ended doesn't, even if the next tick has yet to release it.
pub fn Match.is_due_to_cancel(self, now: MonotonicTime, refill_wait: Duration) -> Bool {
  has_waited = match @phase {
    :short_handed(since) => now - since >= refill_wait or @seats.is_empty()
    :out_of_time => true
    :forming | :playing | :over => false
  }

  has_waited and not @seats.any((_, seat) => seat.is_within_grace(now))
}

// An open offer puts the cancellation off too. Without this, one offer after another could do that
// for ever.
pub fn Match.note_failed_offer(edit self, now: MonotonicTime, refill_wait: Duration) {
  if @is_due_to_cancel(now, refill_wait) { @phase = :out_of_time }
}

// The players whose grace has ended, and whose seats are yet to be released.
pub fn Match.expired_names(self, now: MonotonicTime) -> List<Name> {
  @seats.filter_map((_, seat) => if seat.has_expired(now) { seat.player.name } else { none })
}

// The newcomers have to fill every empty seat.
pub fn Match.seat_all(edit self, edit report: Report, newcomers: [(ClientId, Player)]) {
  proved require are_distinct(newcomers) and every a in newcomers { not @has_client(a.0) }
  proved require every a in newcomers {
    every b in newcomers { within_bands(a.1, b.1) }
  }

  proved require every a in newcomers {
    every _, seat in @seats { within_bands(a.1, seat.player) }
  }

  claim @is_playing()
  claim every grant in report.grants() { (old report).grants().has(grant) or @honors(grant) }
  claim @seats.size == old @seats.size + newcomers.size
  claim every serial, seat in old @seats { @seats.get(serial) == seat }
  claim every serial, seat in @seats {
    (old @seats).has(serial)
      or (seat.occupant is :present(client) and newcomers.has((client, seat.player)))
  }

  var roster = @roster()
  for (_, player) in newcomers { roster.members.push(Member { player }) }
  @tell_all(edit report, :refilled(roster))
  @phase = :playing
  for at, (client, player) in newcomers {
    invariant every grant in report.grants() { (old report).grants().has(grant) or @honors(grant) }
    invariant every later in at..newcomers.size { not @has_client(newcomers[later].0) }
    invariant @is_playing() and @seats.size == old @seats.size + at
    invariant every serial, seat in old @seats { @seats.get(serial) == seat }
    invariant every serial, seat in @seats {
      (old @seats).has(serial)
        or (seat.occupant is :present(seated) and newcomers.has((seated, seat.player)))
    }

    report.tell(client, :matched(roster))
    @give_seat(edit report, client, player)
  }
}

pub fn Match.hold(
  edit self,
  edit report: Report,
  serial: Serial,
  now: MonotonicTime,
  grace: Duration,
) {
  edit seat = @seats.get(serial) else panic("only a seat of this match is held")
  seat.occupant = :held(now + grace)
  report.log(:dropped(@id, seat.player.name))
  @tell_all(edit report, :dropped(seat.player.name, grace))
}

// Exchanges a token for its seat and a new token. If the seat still has a connection, that one
// loses it, since it may have died without the lobby noticing.
pub fn Match.resume(
  edit self,
  edit report: Report,
  client: ClientId,
  token: Token,
  now: MonotonicTime,
) {
  proved require not @has_client(client)
  claim every other: ClientId {
    if @has_client(other) { other == client or (old self).has_client(other) }
  }

  claim every grant in report.grants() { (old report).grants().has(grant) or @honors(grant) }
  claim if fails { identical(self, old self) and identical(report, old report) }

  seat = @seats.get(token.serial) else fail Refusal.bad_token
  if seat.fingerprint != token.fingerprint or seat.has_expired(now) { fail Refusal.bad_token }

  @seats.swap_remove(token.serial)
  report.log(:reconnected(@id, seat.player.name))
  match seat.occupant {
    :present(previous) => report.tell(previous, :replaced)
    :held(_) => @tell_all(edit report, :returned(seat.player.name))
  }

  var roster = @roster()
  roster.members.push(Member { player: seat.player })
  report.tell(client, :resumed(roster))
  @give_seat(edit report, client, seat.player)
}

pub fn Match.release_expired(edit self, edit report: Report, now: MonotonicTime) {
  claim report.grants() == (old report).grants()
  claim @seats.size <= old @seats.size
  claim if (every _, seat in old @seats { not seat.grace_has_ended(now) }) {
    @seats.size == old @seats.size
  }

  claim every serial, seat in old @seats {
    if seat.grace_has_ended(now) { not @seats.has(serial) } else { @seats.get(serial) == seat }
  }

  expired = @seats.filter((_, seat) => seat.has_expired(now))
  @seats.retain((_, seat) => not seat.has_expired(now))
  for _, seat in expired { @announce_release(edit report, seat.player.name, now) }
}

pub fn Match.release(edit self, edit report: Report, serial: Serial, now: MonotonicTime) {
  claim report.grants() == (old report).grants()
  claim loses_only(serial, old self, self)

  seat = @seats.swap_remove(serial) else panic("only a seat of this match is released")
  @announce_release(edit report, seat.player.name, now)
}

pub fn Match.finish(edit self, edit report: Report, serial: Serial) {
  claim report.grants() == (old report).grants()
  claim loses_only(serial, old self, self)

  seat = @seats.swap_remove(serial) else panic("only a seat of this match finishes")
  report.log(:finished(@id, seat.player.name))
  @tell_all(edit report, :finished(seat.player.name))
  @phase = :over
}

pub fn Match.cancel(edit self, edit report: Report) {
  claim report.grants() == (old report).grants()

  report.log(:cancelled(@id))
  @tell_all(edit report, :cancelled(@id))
  @seats.clear()
}

// Every token is made here, and is handed straight to the client who gets its seat.
fn Match.give_seat(edit self, edit report: Report, client: ClientId, player: Player) {
  proved require not @has_client(client)
  proved require every _, seat in @seats { within_bands(player, seat.player) }

  claim every grant in report.grants() { (old report).grants().has(grant) or @honors(grant) }
  claim @seats.size == old @seats.size + 1 and @phase == old @phase
  claim @tokens_issued == old @tokens_issued + 1
  claim @seats.get(@tokens_issued) is some(seat)
    and seat.player == player
    and seat.occupant == :present(client)

  claim every serial: Serial {
    serial == @tokens_issued or @seats.get(serial) == (old @seats).get(serial)
  }

  @tokens_issued += 1
  token = tokens.mint(@id, @tokens_issued)
  @seats[@tokens_issued] = Seat {
    player,
    fingerprint: token.fingerprint,
    occupant: :present(client),
  }

  report.tell(client, :token(token))
}

fn Match.announce_release(edit self, edit report: Report, name: Name, now: MonotonicTime) {
  report.log(:released(@id, name))
  @tell_all(edit report, :released(name))
  if @phase is :playing { @phase = :short_handed(now) }
}

fn Match.tell_all(self, edit report: Report, notice: Notice) {
  claim if notice is not :token(_) { report.grants() == (old report).grants() }

  for _, seat in @seats {
    if seat.occupant is :present(client) { report.tell(client, copy notice) }
  }
}
