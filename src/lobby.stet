// The lobby's state, and what each command does to it. Nothing here waits or touches a socket.
part lobby/lookups, lobby/seating, lobby/specs, lobby/ticks, lobby/withdrawing

import ./grouping { within_bands }
import ./journal { OfferFailure }
import ./matches { Match, Seat }
import ./notices { Grant, Refusal, Report }
import ./offers { Cause, Offers, Purpose }
import ./players { ClientId, Name, Player, Rating }
import ./rules { Rules }
import ./tokens { MatchId, Serial, Token }

data Waiter { player: Player, joined_at: MonotonicTime }

pub type Lobby {
  rules: Rules,
  queue: Map<ClientId, Waiter> = Map(),  // The longest wait comes first.
  offers: Offers = Offers.new(),         // An offered player stays in the queue.
  matches: Map<MatchId, Match> = Map(),
  matches_formed: Int = 0,
}
  claim @matches_formed >= 0 and every id, game in @matches { game.id == id <= @matches_formed }
  claim every _, waiter in @queue { waiter.player.band <= @rules.max_band }
  claim every method { @rules == old @rules }
  claim every method { no_band_narrows(old @queue, @queue) }
  claim every method except [join, advance, widen_bands] {
    every client, waiter in @queue { (old @queue).get(client) == waiter }
  }
  claim every method except [join] {
    every client, _ in @queue { (old @queue).has(client) }
  }
  claim every _, game in @matches { game.seats.size <= @rules.match_size }
  claim every method {
    every id, game in @matches {
      (old @matches).has(id) or game.seats.size == @rules.match_size
    }
  }
  claim every method { no_token_revives(old self, self) }

  // The exceptions say whom they seat.
  claim every method except [join, resume, disconnect, advance] {
    seats_only_waiters(old self, self)
  }

  // A connection has one place at most, in the queue or in a match.
  claim every _, game in @matches {
    every client, _ in @queue { not game.has_client(client) }
  }
  claim every one, a in @matches {
    every other, b in @matches {
      every client: ClientId {
        if a.has_client(client) and b.has_client(client) { one == other }
      }
    }
  }

  // The exceptions say which held seats they may touch.
  claim every method except [resume, advance, release_expired_seats] {
    keeps_held_seats(old self, self, MonotonicTime.distant_past())
  }

  // An offer's players are all still waiting, and could still be seated as they were picked to be.
  claim every _, offer in @offers.by_purpose {
    every member in offer.group {
      @queue.get(member.0) is some(waiter)
        and waiter.player.rating == member.1.rating
        and waiter.player.band >= member.1.band
    }
  }
  claim every purpose, offer in @offers.by_purpose { @has_room_for(purpose, offer.group) }
  claim if @rules.ready_check == 0s { @offers.by_purpose.is_empty() }

  // With the check on, only `ready` seats anyone from the queue.
  claim every method except [ready, seat_group, resume] {
    if @rules.ready_check > 0s { gives_no_seat(old self, self) }
  }

pub fn Lobby.new(rules: Rules) -> Lobby { Lobby { rules } }

pub fn Lobby.join(
  edit self,
  edit report: Report,
  client: ClientId,
  name: Name,
  rating: Rating,
  source: u64,
  now: MonotonicTime,
) {
  // The newcomer waits with the rating that they gave, and no other waiter is changed.
  claim every waiting, waiter in @queue {
    (old @queue).get(waiting) == waiter
      or (succeeds
        and waiting == client
        and waiter.player == Player { name, rating, band: @rules.initial_band, source }
        and waiter.joined_at == now)
  }

  // Anyone else who is seated was waiting, and the newcomer has the band that everyone starts with.
  claim every id, game in @matches {
    every serial, seat in game.seats {
      (old self).seat_at(id, serial) == seat
        or (seat.occupant is :present(seated)
          and if seated == client {
            seat.player == Player { name, rating, band: @rules.initial_band, source }
          } else {
            (old @queue).get(seated) is some(waiter) and waiter.player == seat.player
          })
    }
  }

  claim if (old report).grants() == [] { @may_send(report) }
  claim if fails { identical(self, old self) and identical(report, old report) }

  if @refusal_to_join(client, name, source) is some(refusal) { fail refusal }

  player = Player { name, rating, band: @rules.initial_band, source }
  @queue[client] = Waiter { player, joined_at: now }
  report.tell(client, :queued(player))
  @try_to_match(edit report, client, now)
}

// Answers the client's offer. The last answer seats everyone in it.
pub fn Lobby.ready(edit self, edit report: Report, client: ClientId, now: MonotonicTime) {
  claim if (old report).grants() == [] { @may_send(report) }
  claim succeeds == ((old @offers).of(client) is some(offered) and now < offered.deadline)
  claim if fails { identical(self, old self) and identical(report, old report) }

  // Whoever is seated is in this client's offer, and all the others in it had already answered.
  claim every id, game in @matches {
    every serial, seat in game.seats {
      (old self).seat_at(id, serial) == seat
        or ((old @offers).of(client) is some(asked)
          and now < asked.deadline
          and (every member in asked.group { member.0 == client or asked.answered.has(member.0) })
          and seat.occupant is :present(seated)
          and asked.has(seated))
    }
  }

  purpose = @offers.answer(edit report, client, now)
  if not @offers.by_purpose[purpose].is_accepted() { return }
  offer = @offers.close(purpose) else return

  // Their bands may have widened since they were picked.
  group = offer.group.map(member => (member.0, @queue[member.0].player))
  @seat_group(edit report, purpose, group)
}

pub fn Lobby.resume(
  edit self,
  edit report: Report,
  client: ClientId,
  token: Token,
  now: MonotonicTime,
) {
  claim if (old report).grants() == [] { @may_send(report) }
  claim if fails { identical(self, old self) and identical(report, old report) }
  spec claimed = (old self).seat_at(token.match_id, token.serial)

  // A token works exactly when it's the seat's own, and any grace period hasn't ended.
  claim succeeds
    == (not (old self).has_joined(client)
      and claimed is some(seat)
      and seat.fingerprint == token.fingerprint
      and not seat.grace_has_ended(now))

  // The client then has that player's seat under a new serial, so this token is spent.
  claim if succeeds and claimed is some(seat) {
    @seat_at(token.match_id, token.serial) is none
      and @matches.get(token.match_id) is some(game)
      and game.seats.get(game.tokens_issued) is some(restored)
      and restored.player == seat.player
      and restored.occupant == :present(client)
  }

  // No other seat is given out.
  claim every id, game in @matches {
    every serial, seat in game.seats {
      (old self).seat_at(id, serial) == seat
        or (succeeds and id == token.match_id and serial == game.tokens_issued)
    }
  }

  // No other seat is touched.
  claim every id, game in old @matches {
    every serial, seat in game.seats {
      (succeeds and id == token.match_id and serial == token.serial) or @seat_at(id, serial) == seat
    }
  }

  if @has_joined(client) { fail Refusal.already_joined }
  edit game = @matches.get(token.match_id) else fail Refusal.bad_token
  game.resume(edit report, client, token, now)
}

pub fn Lobby.tell_status(self, edit report: Report, client: ClientId) {
  claim report.grants() == (old report).grants()

  if @offers.of(client) is some(offer) {
    return report.tell(client, :offered(offer.answered.size, offer.group.size))
  }

  if @queue.get(client) is some(waiter) { return report.tell(client, :queued(waiter.player)) }
  (id, _) = @seat_of(client) else return report.tell(client, :idle)
  report.tell(client, :seated(@matches[id].roster()))
}

pub fn Lobby.leave(edit self, edit report: Report, client: ClientId, now: MonotonicTime) {
  claim leaves_others_alone(client, old self, self, now)
  claim report.grants() == (old report).grants()
  claim if fails { identical(self, old self) and identical(report, old report) }

  if not @has_joined(client) { fail Refusal.not_joined }
  report.tell(client, :left)
  (id, serial) = @seat_of(client) else return @quit_queue(edit report, client, :left, now)
  @fail_refill(edit report, id, serial, :seat_released, now)
  @matches[id].release(edit report, serial, now)
}

// Leaves a match whose game has ended, so that nobody is seated in the player's place.
pub fn Lobby.finish(edit self, edit report: Report, client: ClientId, now: MonotonicTime) {
  claim leaves_others_alone(client, old self, self, now)
  claim report.grants() == (old report).grants()
  claim if fails { identical(self, old self) and identical(report, old report) }

  (id, serial) = @seat_of(client) else fail Refusal.not_seated
  report.tell(client, :left)
  @fail_refill(edit report, id, serial, :match_finished, now)
  @matches[id].finish(edit report, serial)
}

// A seat is held for the grace period, but a place in the queue isn't.
pub fn Lobby.disconnect(edit self, edit report: Report, client: ClientId, now: MonotonicTime) {
  claim leaves_others_alone(client, old self, self, now)
  claim report.grants() == (old report).grants()
  claim every id, game in @matches {
    every serial, _ in game.seats { (old self).seat_at(id, serial) is not none }
  }

  claim if (old self).seat_of(client) is some((id, serial))
      and (old self).seat_at(id, serial) is some(seat) {
    @seat_at(id, serial) == Seat { ..seat, occupant: :held(now + @rules.grace) }
  }

  (id, serial) = @seat_of(client) else return @quit_queue(edit report, client, :dropped, now)
  @matches[id].hold(edit report, serial, now, @rules.grace)
  if not @matches[id].wants_refill() { @fail_refill(edit report, id, serial, :all_away, now) }
}

// A held seat costs its player no connection, so the listener's own limits don't bound the lobby.
fn Lobby.refusal_to_join(self, client: ClientId, name: Name, source: u64) -> Refusal? {
  if @has_joined(client) { return :already_joined }
  if @count_players(_ => true) >= @rules.max_players { return :lobby_full }
  if @count_players(player => player.source == source) >= @rules.max_per_address {
    return :address_full
  }

  if @count_players(player => player.name.equals_no_case_ascii(name)) > 0 { return :name_taken }
  none
}

fn Lobby.count_players(self, test: fn(Player) -> Bool) -> Int {
  var count = @queue.count((_, waiter) => test(waiter.player))
  for _, game in @matches { count += game.seats.count((_, seat) => test(seat.player)) }
  count
}
