// The terms that the lobby's claims use. None of this runs.
part of lobby

// The group would exactly fill a new match, or a match whose players they all fit.
spec fn Lobby.has_room_for(self, purpose: Purpose, group: [(ClientId, Player)]) -> Bool {
  match purpose {
    :new_match(_) => group.size == @rules.match_size
    :refill(id) => @matches.get(id) is some(game)
      and game.seats.size > 0
      and game.seats.size + group.size == @rules.match_size
      and every member in group {
        every _, seat in game.seats { within_bands(member.1, seat.player) }
      }
  }
}

// The group's players are waiting, just as it describes them, and no offer stands in their way.
spec fn Lobby.may_seat(self, purpose: Purpose, group: [(ClientId, Player)]) -> Bool {
  offers.is_sound(purpose, group)
    and @has_room_for(purpose, group)
    and not @offers.by_purpose.has(purpose)
    and every member in group {
      not @offers.by_client.has(member.0)
        and @queue.get(member.0) is some(waiter)
        and waiter.player == member.1
    }
}

spec fn gives_no_seat(before: Lobby, after: Lobby) -> Bool {
  every id, game in after.matches {
    every serial, _ in game.seats { before.seat_at(id, serial) is not none }
  }
}

spec fn keeps_seats(before: Lobby, after: Lobby) -> Bool {
  (every id: MatchId { after.matches.has(id) == before.matches.has(id) })
    and after.matches_formed == before.matches_formed
    and every id, game in after.matches {
      before.matches.get(id) is some(earlier)
        and identical(game.seats, earlier.seats)
        and game.tokens_issued == earlier.tokens_issued
    }
}

// Each player who was waiting still is, as they were, unless they've missed an offer's deadline.
spec fn keeps_waiters(before: Lobby, after: Lobby, now: MonotonicTime, except: ClientId?) -> Bool {
  every client, waiter in before.queue {
    except == client or after.queue.get(client) == waiter or before.offers.has_missed(client, now)
  }
}

// At the very end of the clock's range, even a new offer has no later time for its deadline.
spec fn has_no_overdue_offers(lobby: Lobby, now: MonotonicTime) -> Bool {
  every _, offer in lobby.offers.by_purpose {
    now < offer.deadline or now == MonotonicTime.distant_future()
  }
}

// No match that has an offer is about to lose a held seat.
spec fn refills_outlast(lobby: Lobby, now: MonotonicTime) -> Bool {
  every id, game in lobby.matches {
    if lobby.offers.is_refilling(id) {
      every _, seat in game.seats { not seat.grace_has_ended(now) }
    }
  }
}

spec fn no_band_narrows(before: Map<ClientId, Waiter>, after: Map<ClientId, Waiter>) -> Bool {
  every client, waiter in after {
    if before.get(client) is some(earlier) { earlier.player.band <= waiter.player.band }
  }
}

spec fn Lobby.seat_at(self, id: MatchId, serial: Serial) -> Seat? {
  if @matches.get(id) is some(game) { game.seats.get(serial) } else { none }
}

// Each seat whose grace lasts past `now` is still in its match, with the same player and token.
spec fn keeps_held_seats(before: Lobby, after: Lobby, now: MonotonicTime) -> Bool {
  every id, game in before.matches {
    every serial, seat in game.seats {
      if seat.occupant is :held(until) and now < until { after.seat_at(id, serial) == seat }
    }
  }
}

// Each seat that's new has a match or a serial that was never used before.
spec fn no_token_revives(before: Lobby, after: Lobby) -> Bool {
  after.matches_formed >= before.matches_formed and every id, game in after.matches {
    if before.matches.get(id) is some(earlier) {
      matches.follows(earlier, game)
    } else {
      id > before.matches_formed
    }
  }
}

// Each seat that's new went to a client who was waiting, and has the band that they then had.
spec fn seats_only_waiters(before: Lobby, after: Lobby) -> Bool {
  every id, game in after.matches {
    every serial, seat in game.seats {
      before.seat_at(id, serial) == seat
        or (seat.occupant is :present(client)
          and before.queue.get(client) is some(waiter)
          and waiter.player == seat.player)
    }
  }
}

// What holds after any number of searches, for refills or for new matches. Waiting players have
// been seated, or with the ready check on only offered seats, and nobody else has been touched.
spec fn only_seats_or_offers(before: Lobby, after: Lobby, now: MonotonicTime) -> Bool {
  after.rules == before.rules
    and seats_only_waiters(before, after)
    and (every client, waiter in after.queue { before.queue.get(client) == waiter })
    and no_token_revives(before, after)
    and keeps_held_seats(before, after, MonotonicTime.distant_past())
    and (if has_no_overdue_offers(before, now) { has_no_overdue_offers(after, now) })
    and if after.rules.ready_check > 0s {
      identical(after.queue, before.queue) and identical(after.matches, before.matches)
    }
}

// `player` is this waiter, with the band that their wait has earned by `now`.
spec fn is_widened(waiter: Waiter, player: Player, rules: Rules, now: MonotonicTime) -> Bool {
  player.band == max(waiter.player.band, rules.band_after(now - waiter.joined_at))
    and player == Player { ..waiter.player, band: player.band }
}

// Everyone who waits was already waiting, and has the band that their wait has earned.
spec fn has_widened_waiters(before: Lobby, after: Lobby, now: MonotonicTime) -> Bool {
  every client, waiter in after.queue {
    before.queue.get(client) is some(earlier)
      and is_widened(earlier, waiter.player, after.rules, now)
  }
}

// Each seat that's new went to a client who was waiting, and has the band that their wait has
// earned.
spec fn seats_only_widened_waiters(before: Lobby, after: Lobby, now: MonotonicTime) -> Bool {
  every id, game in after.matches {
    every serial, seat in game.seats {
      before.seat_at(id, serial) == seat
        or (seat.occupant is :present(client)
          and before.queue.get(client) is some(waiter)
          and is_widened(waiter, seat.player, after.rules, now))
    }
  }
}

spec fn has_no_expired_seats(lobby: Lobby, now: MonotonicTime) -> Bool {
  every _, game in lobby.matches {
    every _, seat in game.seats { not seat.grace_has_ended(now) }
  }
}

// What a tick that began at `start` has promised of seats and bands. It holds once expired seats
// have been released, and each later step keeps it. The prover can't follow these facts through
// several steps at once, so each step hands them on.
spec fn is_up_to_date(start: Lobby, lobby: Lobby, now: MonotonicTime) -> Bool {
  has_widened_waiters(start, lobby, now)
    and seats_only_widened_waiters(start, lobby, now)
    and has_no_expired_seats(lobby, now)
    and keeps_held_seats(start, lobby, now)
    and no_token_revives(start, lobby)
    and if lobby.rules.ready_check > 0s { gives_no_seat(start, lobby) }
}

spec fn stays_up_to_date(before: Lobby, after: Lobby, now: MonotonicTime) -> Bool {
  every start: Lobby {
    if is_up_to_date(start, before, now) { is_up_to_date(start, after, now) }
  }
}

// Apart from this client's, each seat is as it was, and nobody loses their place through them.
spec fn leaves_others_alone(
  client: ClientId,
  before: Lobby,
  after: Lobby,
  now: MonotonicTime,
) -> Bool {
  keeps_waiters(before, after, now, except: client) and every id, game in before.matches {
    every serial, seat in game.seats {
      seat.occupant == :present(client) or after.seat_at(id, serial) == seat
    }
  }
}

// The client is connected, and has the seat that this token opens.
pub spec fn Lobby.is_in_seat_of(self, client: ClientId, token: Token) -> Bool {
  @seat_at(token.match_id, token.serial) is some(seat)
    and seat.fingerprint == token.fingerprint
    and seat.occupant == :present(client)
}

pub spec fn Lobby.honors(self, grant: Grant) -> Bool {
  @matches.get(grant.match_id) is some(game) and game.honors(grant)
}

// Each token in the report is addressed to the client who is now in the seat that it opens.
pub spec fn Lobby.may_send(self, report: Report) -> Bool {
  every grant in report.grants() { @honors(grant) }
}

// Each token in the report may be sent, and is for a match that's playing, so no cancellation will
// take its seat away.
spec fn Lobby.tokens_outlast_cancelling(self, report: Report) -> Bool {
  every grant in report.grants() {
    @matches.get(grant.match_id) is some(game) and game.honors(grant) and game.is_playing()
  }
}
