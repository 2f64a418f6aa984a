// The lobby's state, and the rules for changing it. Nothing here waits or touches a socket.
import ./grouping { within_bands }
import ./journal { OfferFailure }
import ./matches { Match, Seat }
import ./notices { Grant, Refusal, Report }
import ./offers { Cause, Offers, Purpose }
import ./players { ClientId, Name, Player, Rating }
import ./rules { Rules }
import ./tokens { MatchId, Serial, Token }

data Waiter { player: Player, joined_at: MonotonicTime }

pub type Lobby {
  rules: Rules,
  queue: Map<ClientId, Waiter> = Map(),  // The longest wait comes first.
  offers: Offers = Offers.new(),         // An offered player stays in the queue.
  matches: Map<MatchId, Match> = Map(),
  matches_formed: Int = 0,
}
  claim @matches_formed >= 0 and every id, game in @matches { game.id == id <= @matches_formed }
  claim every _, waiter in @queue { waiter.player.band <= @rules.max_band }
  claim every method { @rules == old @rules }
  claim every method { no_band_narrows(old @queue, @queue) }
  claim every method except [join, advance, widen_bands] {
    every client, waiter in @queue { (old @queue).get(client) == waiter }
  }
  claim every method except [join] {
    every client, _ in @queue { (old @queue).has(client) }
  }
  claim every _, game in @matches { game.seats.size <= @rules.match_size }
  claim every method {
    every id, game in @matches {
      (old @matches).has(id) or game.seats.size == @rules.match_size
    }
  }
  claim every method { no_token_revives(old self, self) }

  // The exceptions say whom they seat.
  claim every method except [join, resume, disconnect, advance] {
    seats_only_waiters(old self, self)
  }

  // A connection has one place at most, in the queue or in a match.
  claim every _, game in @matches {
    every client, _ in @queue { not game.has_client(client) }
  }
  claim every one, a in @matches {
    every other, b in @matches {
      every client: ClientId {
        if a.has_client(client) and b.has_client(client) { one == other }
      }
    }
  }

  // The exceptions say which held seats they may touch.
  claim every method except [resume, advance, release_expired_seats] {
    keeps_held_seats(old self, self, MonotonicTime.distant_past())
  }

  // An offer's players are all still waiting, and could still be seated as they were picked to be.
  claim every _, offer in @offers.by_purpose {
    every member in offer.group {
      @queue.get(member.0) is some(waiter)
        and waiter.player.rating == member.1.rating
        and waiter.player.band >= member.1.band
    }
  }
  claim every purpose, offer in @offers.by_purpose { @has_room_for(purpose, offer.group) }
  claim if @rules.ready_check == 0s { @offers.by_purpose.is_empty() }

  // With the check on, only `ready` seats anyone from the queue.
  claim every method except [ready, seat_group, resume] {
    if @rules.ready_check > 0s { gives_no_seat(old self, self) }
  }

// The group would exactly fill a new match, or a match whose players they all fit.
spec fn Lobby.has_room_for(self, purpose: Purpose, group: [(ClientId, Player)]) -> Bool {
  match purpose {
    :new_match(_) => group.size == @rules.match_size
    :refill(id) => @matches.get(id) is some(game)
      and game.seats.size > 0
      and game.seats.size + group.size == @rules.match_size
      and every member in group {
        every _, seat in game.seats { within_bands(member.1, seat.player) }
      }
  }
}

// The group's players are waiting, just as it describes them, and no offer stands in their way.
spec fn Lobby.may_seat(self, purpose: Purpose, group: [(ClientId, Player)]) -> Bool {
  offers.is_sound(purpose, group)
    and @has_room_for(purpose, group)
    and not @offers.by_purpose.has(purpose)
    and every member in group {
      not @offers.by_client.has(member.0)
        and @queue.get(member.0) is some(waiter)
        and waiter.player == member.1
    }
}

spec fn gives_no_seat(before: Lobby, after: Lobby) -> Bool {
  every id, game in after.matches {
    every serial, _ in game.seats { before.seat_at(id, serial) is not none }
  }
}

spec fn keeps_seats(before: Lobby, after: Lobby) -> Bool {
  (every id: MatchId { after.matches.has(id) == before.matches.has(id) })
    and after.matches_formed == before.matches_formed
    and every id, game in after.matches {
      before.matches.get(id) is some(earlier)
        and identical(game.seats, earlier.seats)
        and game.tokens_issued == earlier.tokens_issued
    }
}

// Each player who was waiting still is, as they were, unless they've missed an offer's deadline.
spec fn keeps_waiters(before: Lobby, after: Lobby, now: MonotonicTime, except: ClientId?) -> Bool {
  every client, waiter in before.queue {
    except == client or after.queue.get(client) == waiter or before.offers.has_missed(client, now)
  }
}

// At the very end of the clock's range, even a new offer has no later time for its deadline.
spec fn has_no_overdue_offers(lobby: Lobby, now: MonotonicTime) -> Bool {
  every _, offer in lobby.offers.by_purpose {
    now < offer.deadline or now == MonotonicTime.distant_future()
  }
}

// No match that has an offer is about to lose a held seat.
spec fn refills_outlast(lobby: Lobby, now: MonotonicTime) -> Bool {
  every id, game in lobby.matches {
    if lobby.offers.is_refilling(id) {
      every _, seat in game.seats { not (seat.occupant is :held(until) and until <= now) }
    }
  }
}

spec fn no_band_narrows(before: Map<ClientId, Waiter>, after: Map<ClientId, Waiter>) -> Bool {
  every client, waiter in after {
    if before.get(client) is some(earlier) { earlier.player.band <= waiter.player.band }
  }
}

spec fn Lobby.seat_at(self, id: MatchId, serial: Serial) -> Seat? {
  if @matches.get(id) is some(game) { game.seats.get(serial) } else { none }
}

// Each seat whose grace lasts past `now` is still in its match, with the same player and token.
spec fn keeps_held_seats(before: Lobby, after: Lobby, now: MonotonicTime) -> Bool {
  every id, game in before.matches {
    every serial, seat in game.seats {
      if seat.occupant is :held(until) and now < until { after.seat_at(id, serial) == seat }
    }
  }
}

// Each seat that's new has a match or a serial that was never used before.
spec fn no_token_revives(before: Lobby, after: Lobby) -> Bool {
  after.matches_formed >= before.matches_formed and every id, game in after.matches {
    if before.matches.get(id) is some(earlier) {
      matches.follows(earlier, game)
    } else {
      id > before.matches_formed
    }
  }
}

// Each seat that's new went to a client who was waiting, and has the band that they then had.
spec fn seats_only_waiters(before: Lobby, after: Lobby) -> Bool {
  every id, game in after.matches {
    every serial, seat in game.seats {
      before.seat_at(id, serial) == seat
        or (seat.occupant is :present(client)
          and before.queue.get(client) is some(waiter)
          and waiter.player == seat.player)
    }
  }
}

// `player` is this waiter, with the band that their wait has earned by `now`.
spec fn is_widened(waiter: Waiter, player: Player, rules: Rules, now: MonotonicTime) -> Bool {
  player.band == max(waiter.player.band, rules.band_after(now - waiter.joined_at))
    and player == Player { ..waiter.player, band: player.band }
}

spec fn has_no_expired_seats(lobby: Lobby, now: MonotonicTime) -> Bool {
  every _, game in lobby.matches {
    every _, seat in game.seats { not (seat.occupant is :held(until) and until <= now) }
  }
}

// Apart from this client's, each seat is as it was, and nobody loses their place through them.
spec fn leaves_others_alone(
  client: ClientId,
  before: Lobby,
  after: Lobby,
  now: MonotonicTime,
) -> Bool {
  keeps_waiters(before, after, now, except: client) and every id, game in before.matches {
    every serial, seat in game.seats {
      seat.occupant == :present(client) or after.seat_at(id, serial) == seat
    }
  }
}

// The client is connected, and has the seat that this token opens.
pub spec fn Lobby.is_in_seat_of(self, client: ClientId, token: Token) -> Bool {
  @seat_at(token.match_id, token.serial) is some(seat)
    and seat.fingerprint == token.fingerprint
    and seat.occupant == :present(client)
}

pub spec fn Lobby.honors(self, grant: Grant) -> Bool {
  @matches.get(grant.match_id) is some(game) and game.honors(grant)
}

// Each token in the report is addressed to the client who is now in the seat that it opens.
pub spec fn Lobby.may_send(self, report: Report) -> Bool {
  every grant in report.grants() { @honors(grant) }
}

// Likewise, and those seats are in full matches, so no cancellation will take them away.
spec fn Lobby.has_filled(self, report: Report) -> Bool {
  every grant in report.grants() {
    @matches.get(grant.match_id) is some(game) and game.honors(grant) and game.is_full()
  }
}

pub fn Lobby.new(rules: Rules) -> Lobby { Lobby { rules } }

pub fn Lobby.has_joined(self, client: ClientId) -> Bool {
  claim result == (@queue.has(client) or any _, game in @matches { game.has_client(client) })

  @queue.has(client) or @seat_of(client) is not none
}

// The name under which this client is waiting, offered or seated.
pub fn Lobby.name_of(self, client: ClientId) -> Name? {
  claim (result is not none) == @has_joined(client)

  if @queue.get(client) is some(waiter) { return waiter.player.name }
  (id, serial) = try @seat_of(client)
  @matches[id].seats[serial].player.name
}

pub fn Lobby.joined_clients(self) -> Set<ClientId> {
  claim every client: ClientId {
    result.has(client)
      == (@queue.has(client) or any _, game in @matches { game.has_client(client) })
  }

  var clients = Set.of(@queue.keys())
  for _, game in @matches {
    invariant every client: ClientId {
      clients.has(client)
        == (@queue.has(client)
          or any id, done in @matches { not _rest.has(id) and done.has_client(client) })
    }

    clients.extend(game.clients())
  }

  clients
}

pub fn Lobby.join(
  edit self,
  edit report: Report,
  client: ClientId,
  name: Name,
  rating: Rating,
  source: u64,
  now: MonotonicTime,
) {
  // The newcomer waits with the rating that they gave, and no other waiter is changed.
  claim every waiting, waiter in @queue {
    (old @queue).get(waiting) == waiter
      or (succeeds
        and waiting == client
        and waiter.player == Player { name, rating, band: @rules.initial_band, source }
        and waiter.joined_at == now)
  }

  // Anyone else who is seated was waiting, and the newcomer has the band that everyone starts with.
  claim every id, game in @matches {
    every serial, seat in game.seats {
      (old self).seat_at(id, serial) == seat
        or (seat.occupant is :present(seated)
          and if seated == client {
            seat.player == Player { name, rating, band: @rules.initial_band, source }
          } else {
            (old @queue).get(seated) is some(waiter) and waiter.player == seat.player
          })
    }
  }

  claim if (old report).grants() == [] { @may_send(report) }
  claim if fails { identical(self, old self) and identical(report, old report) }

  if @refusal_to_join(client, name, source) is some(refusal) { fail refusal }

  player = Player { name, rating, band: @rules.initial_band, source }
  @queue[client] = Waiter { player, joined_at: now }
  report.tell(client, :queued(player))
  @try_to_match(edit report, client, now)
}

// Answers the client's offer. The last answer seats everyone in it.
pub fn Lobby.ready(edit self, edit report: Report, client: ClientId, now: MonotonicTime) {
  claim if (old report).grants() == [] { @may_send(report) }
  claim succeeds == ((old @offers).of(client) is some(offered) and now < offered.deadline)
  claim if fails { identical(self, old self) and identical(report, old report) }

  // Whoever is seated is in this client's offer, and all the others in it had already answered.
  claim every id, game in @matches {
    every serial, seat in game.seats {
      (old self).seat_at(id, serial) == seat
        or ((old @offers).of(client) is some(asked)
          and now < asked.deadline
          and (every member in asked.group { member.0 == client or asked.answered.has(member.0) })
          and seat.occupant is :present(seated)
          and asked.has(seated))
    }
  }

  purpose = @offers.answer(edit report, client, now)
  if not @offers.by_purpose[purpose].is_accepted() { return }
  offer = @offers.close(purpose) else return

  // Their bands may have widened since they were picked.
  group = offer.group.map(member => (member.0, @queue[member.0].player))
  @seat_group(edit report, purpose, group)
}

pub fn Lobby.resume(
  edit self,
  edit report: Report,
  client: ClientId,
  token: Token,
  now: MonotonicTime,
) {
  claim if (old report).grants() == [] { @may_send(report) }
  claim if fails { identical(self, old self) and identical(report, old report) }
  spec claimed = (old self).seat_at(token.match_id, token.serial)

  // A token works exactly when it's the seat's own, and any grace period hasn't ended.
  claim succeeds
    == (not (old self).has_joined(client)
      and claimed is some(seat)
      and seat.fingerprint == token.fingerprint
      and not (seat.occupant is :held(until) and until <= now))

  // The client then has that player's seat under a new serial, so this token is spent.
  claim if succeeds and claimed is some(seat) {
    @seat_at(token.match_id, token.serial) is none
      and @matches.get(token.match_id) is some(game)
      and game.seats.get(game.tokens_issued) is some(restored)
      and restored.player == seat.player
      and restored.occupant == :present(client)
  }

  // No other seat is given out.
  claim every id, game in @matches {
    every serial, seat in game.seats {
      (old self).seat_at(id, serial) == seat
        or (succeeds and id == token.match_id and serial == game.tokens_issued)
    }
  }

  // No other seat is touched.
  claim every id, game in old @matches {
    every serial, seat in game.seats {
      (succeeds and id == token.match_id and serial == token.serial) or @seat_at(id, serial) == seat
    }
  }

  if @has_joined(client) { fail Refusal.already_joined }
  edit game = @matches.get(token.match_id) else fail Refusal.bad_token
  game.resume(edit report, client, token, now)
}

pub fn Lobby.tell_status(self, edit report: Report, client: ClientId) {
  claim report.grants() == (old report).grants()

  if @offers.of(client) is some(offer) {
    return report.tell(client, :offered(offer.answered.size, offer.group.size))
  }

  if @queue.get(client) is some(waiter) { return report.tell(client, :queued(waiter.player)) }
  (id, _) = @seat_of(client) else return report.tell(client, :idle)
  report.tell(client, :seated(@matches[id].roster()))
}

pub fn Lobby.leave(edit self, edit report: Report, client: ClientId, now: MonotonicTime) {
  claim leaves_others_alone(client, old self, self, now)
  claim report.grants() == (old report).grants()
  claim if fails { identical(self, old self) and identical(report, old report) }

  if not @has_joined(client) { fail Refusal.not_joined }
  report.tell(client, :left)
  (id, serial) = @seat_of(client) else return @quit_queue(edit report, client, :left, now)
  @fail_refill(edit report, id, serial, :seat_released, now)
  @matches[id].release(edit report, serial, now)
}

// Leaves a match whose game has ended, so that nobody is seated in the player's place.
pub fn Lobby.finish(edit self, edit report: Report, client: ClientId, now: MonotonicTime) {
  claim leaves_others_alone(client, old self, self, now)
  claim report.grants() == (old report).grants()
  claim if fails { identical(self, old self) and identical(report, old report) }

  (id, serial) = @seat_of(client) else fail Refusal.not_seated
  report.tell(client, :left)
  @fail_refill(edit report, id, serial, :match_finished, now)
  @matches[id].finish(edit report, serial)
}

// A seat is held for the grace period, but a place in the queue isn't.
pub fn Lobby.disconnect(edit self, edit report: Report, client: ClientId, now: MonotonicTime) {
  claim leaves_others_alone(client, old self, self, now)
  claim report.grants() == (old report).grants()
  claim every id, game in @matches {
    every serial, _ in game.seats { (old self).seat_at(id, serial) is not none }
  }

  claim if (old self).seat_of(client) is some((id, serial))
      and (old self).seat_at(id, serial) is some(seat) {
    @seat_at(id, serial) == Seat { ..seat, occupant: :held(now + @rules.grace) }
  }

  (id, serial) = @seat_of(client) else return @quit_queue(edit report, client, :dropped, now)
  @matches[id].hold(edit report, serial, now, @rules.grace)
  if not @matches[id].wants_refill() { @fail_refill(edit report, id, serial, :all_away, now) }
}

// Does all that the passing of time calls for.
pub fn Lobby.advance(edit self, edit report: Report, now: MonotonicTime) {
  claim if (old report).grants() == [] { @may_send(report) }
  claim keeps_held_seats(old self, self, now)

  // Whoever is seated was waiting, and has the band that their wait has earned.
  claim every id, game in @matches {
    every serial, seat in game.seats {
      (old self).seat_at(id, serial) == seat
        or (seat.occupant is :present(client)
          and (old @queue).get(client) is some(waiter)
          and is_widened(waiter, seat.player, @rules, now))
    }
  }

  // So has whoever still waits, and no seat is held past its grace.
  claim every client, waiter in @queue {
    (old @queue).get(client) is some(earlier) and is_widened(earlier, waiter.player, @rules, now)
  }

  claim has_no_expired_seats(self, now)

  // No offer outlasts its deadline, and one that fails takes only those who missed it out of the
  // queue.
  claim has_no_overdue_offers(self, now)
  claim if @rules.ready_check > 0s {
    every client, earlier in old @queue {
      (old @offers).has_missed(client, now)
        or (@queue.get(client) is some(waiter) and waiter.joined_at == earlier.joined_at)
    }
  }

  // Short-handed matches get the first pick of the queue.
  claim before Lobby.try_to_match { Lobby.refill_matches returned _ }

  @expire_offers(edit report, now)
  prove keeps_held_seats(old self, self, now), no_token_revives(old self, self)
  widened = @widen_bands(edit report, now)
  spec with_bands = self
  prove every id, game in @matches {
    every serial, seat in game.seats { (old self).seat_at(id, serial) == seat }
  }

  prove every client, waiter in @queue {
    (old @queue).get(client) is some(earlier) and is_widened(earlier, waiter.player, @rules, now)
  }

  @release_expired_seats(edit report, now)
  prove keeps_held_seats(old self, self, now), no_token_revives(old self, self)
  prove seats_only_waiters(with_bands, self), has_no_expired_seats(self, now)
  prove every client, waiter in @queue { with_bands.queue.get(client) == waiter }
  @refill_matches(edit report, now)
  prove if @rules.ready_check > 0s { gives_no_seat(old self, self) }
  prove every id, _ in @matches { (old @matches).has(id) }
  prove keeps_held_seats(old self, self, now), no_token_revives(old self, self)
  prove seats_only_waiters(with_bands, self), has_no_expired_seats(self, now)
  prove every client, waiter in @queue { with_bands.queue.get(client) == waiter }
  @cancel_matches(edit report, now)
  prove if @rules.ready_check > 0s { gives_no_seat(old self, self) }
  prove every id, _ in @matches { (old @matches).has(id) }
  prove keeps_held_seats(old self, self, now), no_token_revives(old self, self)
  prove seats_only_waiters(with_bands, self), has_no_expired_seats(self, now)
  prove every client, waiter in @queue { with_bands.queue.get(client) == waiter }

  // No match could form before, so any that can now includes a player whose band has widened, or
  // whose offer was withdrawn.
  choosers = @offers.take_withdrawn().union(Set.of(widened))
  @form_matches(edit report, @queue.keys().filter(client => choosers.has(client)), now)
  prove seats_only_waiters(with_bands, self)
  prove if @rules.ready_check > 0s { gives_no_seat(old self, self) }
  prove no_token_revives(old self, self)
}

// Fails each offer whose time has run out, or whose match is about to lose a held seat.
fn Lobby.expire_offers(edit self, edit report: Report, now: MonotonicTime) {
  claim has_no_overdue_offers(self, now) and refills_outlast(self, now)
  claim keeps_seats(old self, self) and keeps_waiters(old self, self, now, except: none)
  claim report.grants() == (old report).grants()

  purposes = @offers.by_purpose.keys()
  for at, purpose in purposes {
    invariant @rules == old @rules and report.grants() == (old report).grants()
    invariant keeps_seats(old self, self) and keeps_waiters(old self, self, now, except: none)
    invariant every other, waiter in @queue { (old @queue).get(other) == waiter }
    invariant every other, offer in @offers.by_purpose {
      identical((old @offers).by_purpose.get(other), offer)
    }

    invariant every later in at..purposes.size { @offers.by_purpose.has(purposes[later]) }
    invariant every done in purposes[..at] {
      if @offers.by_purpose.get(done) is some(offer) {
        now < offer.deadline
          and if done is :refill(id) and @matches.get(id) is some(game) {
            every _, seat in game.seats { not (seat.occupant is :held(until) and until <= now) }
          }
      }
    }

    if @offers.by_purpose[purpose].is_overdue(now) {
      @fail_offer(edit report, purpose, Cause { why: :missed }, now)
    } else if purpose is :refill(id) {
      who = @matches[id].expired_names(now)
      if not who.is_empty() {
        @fail_offer(edit report, purpose, Cause { why: :seat_released, who }, now)
      }
    }
  }
}

fn Lobby.release_expired_seats(edit self, edit report: Report, now: MonotonicTime) {
  proved require refills_outlast(self, now)
  claim has_no_expired_seats(self, now)
  claim identical(@offers, old @offers) and identical(@queue, old @queue)
  claim report.grants() == (old report).grants()
  claim keeps_held_seats(old self, self, now)

  for _, edit game in @matches { game.release_expired(edit report, now) }
}

fn Lobby.refill_matches(edit self, edit report: Report, now: MonotonicTime) {
  claim if (old self).has_filled(old report) { @has_filled(report) }
  claim if has_no_overdue_offers(old self, now) { has_no_overdue_offers(self, now) }
  claim if @rules.ready_check > 0s { identical(@queue, old @queue) }
  claim every id, _ in @matches { (old @matches).has(id) }

  for id in @matches.keys() {
    invariant if @rules.ready_check > 0s {
      identical(@queue, old @queue) and identical(@matches, old @matches)
    }

    invariant if has_no_overdue_offers(old self, now) { has_no_overdue_offers(self, now) }
    invariant seats_only_waiters(old self, self)
    invariant every other, waiter in @queue { (old @queue).get(other) == waiter }
    invariant no_token_revives(old self, self)
    invariant keeps_held_seats(old self, self, MonotonicTime.distant_past())
    invariant @rules == old @rules
    invariant every each_id, _ in @matches { (old @matches).has(each_id) }

    @try_to_refill(edit report, id, now)
  }
}

fn Lobby.cancel_matches(edit self, edit report: Report, now: MonotonicTime) {
  claim report.grants() == (old report).grants()
  claim identical(@offers, old @offers) and identical(@queue, old @queue)
  claim every id, _ in @matches { (old @matches).has(id) }
  claim every id, game in old @matches {
    if game.is_full() and not game.seats.is_empty() { identical(@matches.get(id), game) }
  }

  for id, edit game in @matches {
    if game.is_due_to_cancel(now, @rules.refill_wait) and not @offers.is_refilling(id) {
      game.cancel(edit report)
    }
  }

  prove every id, earlier in old @matches {
    @matches.get(id) is some(game)
      and (identical(game, earlier)
        or (earlier.is_due_to_cancel(now, @rules.refill_wait) and game.seats.is_empty()))
  }

  @matches.retain((_, game) => not game.seats.is_empty())
}

fn Lobby.form_matches(edit self, edit report: Report, clients: [ClientId], now: MonotonicTime) {
  claim if (old self).may_send(old report) { @may_send(report) }
  claim if has_no_overdue_offers(old self, now) { has_no_overdue_offers(self, now) }
  claim if @rules.ready_check > 0s { identical(@queue, old @queue) }

  for client in clients {
    invariant if @rules.ready_check > 0s {
      identical(@queue, old @queue) and identical(@matches, old @matches)
    }

    invariant if has_no_overdue_offers(old self, now) { has_no_overdue_offers(self, now) }
    invariant seats_only_waiters(old self, self)
    invariant every other, waiter in @queue { (old @queue).get(other) == waiter }
    invariant no_token_revives(old self, self)
    invariant keeps_held_seats(old self, self, MonotonicTime.distant_past())
    invariant @rules == old @rules
    invariant every id, game in @matches {
      if (old @matches).get(id) is some(earlier) {
        identical(game, earlier)
      } else {
        game.seats.size == @rules.match_size
      }
    }

    @try_to_match(edit report, client, now)
  }
}

// Returns the clients whose bands changed.
fn Lobby.widen_bands(edit self, edit report: Report, now: MonotonicTime) -> List<ClientId> {
  claim every client, waiter in @queue {
    (old @queue).get(client) is some(earlier) and is_widened(earlier, waiter.player, @rules, now)
  }

  claim report.grants() == (old report).grants()

  var widened = List<ClientId>()
  for client, edit waiter in @queue {
    band = @rules.band_after(now - waiter.joined_at)
    if band > waiter.player.band {
      waiter.player.band = band
      report.tell(client, :widened(band))
      widened.push(client)
    }
  }

  widened
}

// Forms a match around this client, or offers one, if it's still free and enough others fit.
fn Lobby.try_to_match(edit self, edit report: Report, client: ClientId, now: MonotonicTime) {
  claim if (old self).may_send(old report) { @may_send(report) }
  claim every id, game in old @matches { identical(@matches.get(id), game) }
  claim if has_no_overdue_offers(old self, now) { has_no_overdue_offers(self, now) }
  claim if @rules.ready_check > 0s {
    identical(@queue, old @queue) and identical(@matches, old @matches)
  }

  waiter = @queue.get(client) else return
  if @offers.by_client.has(client) { return }
  var group = @pick_waiters([waiter.player], @rules.match_size - 1, except: client) else return
  group.push((client, waiter.player))
  @offer_or_seat(edit report, :new_match(client), group, now)
}

fn Lobby.offer_or_seat(
  edit self,
  edit report: Report,
  purpose: Purpose,
  group: [(ClientId, Player)],
  now: MonotonicTime,
) {
  proved require @may_seat(purpose, group)
  claim if (old self).may_send(old report) { @may_send(report) }
  claim if (old self).has_filled(old report) { @has_filled(report) }
  claim every id, game in old @matches {
    purpose == :refill(id) or identical(@matches.get(id), game)
  }

  claim if purpose is :refill(_) {
    every id, _ in @matches { (old @matches).has(id) }
  }

  claim if has_no_overdue_offers(old self, now) { has_no_overdue_offers(self, now) }
  claim if @rules.ready_check > 0s {
    identical(@queue, old @queue) and identical(@matches, old @matches)
  }

  if @rules.ready_check == 0s {
    @seat_group(edit report, purpose, group)
  } else {
    @offers.open(edit report, purpose, group, @rules.ready_check, now)
  }
}

fn Lobby.seat_group(edit self, edit report: Report, purpose: Purpose, group: [(ClientId, Player)]) {
  proved require @may_seat(purpose, group)
  claim if (old self).may_send(old report) { @may_send(report) }
  claim if (old self).has_filled(old report) { @has_filled(report) }
  claim every id, game in old @matches {
    purpose == :refill(id) or identical(@matches.get(id), game)
  }

  claim if purpose is :refill(_) {
    every id, _ in @matches { (old @matches).has(id) }
  }

  claim identical(@offers, old @offers)
  claim every id, game in @matches {
    every serial, seat in game.seats {
      (old self).seat_at(id, serial) == seat
        or (seat.occupant is :present(client) and group.has((client, seat.player)))
    }
  }

  @dequeue(group.map(member => member.0))
  match purpose {
    :new_match(_) => {
      @matches_formed += 1
      var game = Match.new(@matches_formed)
      game.seat_all(edit report, group)
      report.log(:formed(game.id, game.players()))
      @matches[@matches_formed] = game
    }
    :refill(id) => {
      @matches[id].seat_all(edit report, group)
      report.log(:refilled(id, @matches[id].players()))
    }
  }
}

// Fills all of a match's empty seats or none, so that nobody gives up their place in the queue for
// a match that's then cancelled for want of another.
fn Lobby.try_to_refill(edit self, edit report: Report, id: MatchId, now: MonotonicTime) {
  claim if (old self).has_filled(old report) { @has_filled(report) }

  claim every other, _ in @matches { (old @matches).has(other) }
  claim if has_no_overdue_offers(old self, now) { has_no_overdue_offers(self, now) }
  claim if @rules.ready_check > 0s {
    identical(@queue, old @queue) and identical(@matches, old @matches)
  }

  game = @matches.get(id) else return
  if not game.wants_refill() or @offers.is_refilling(id) { return }
  group = @pick_waiters(game.players(), @rules.match_size - game.seats.size) else return
  @offer_or_seat(edit report, :refill(id), group, now)
}

// Picks waiting players who have no offer, and who fit with `core` and with each other. It favors
// the longest waits.
fn Lobby.pick_waiters(
  self,
  core: [Player],
  needed: Size,
  except: ClientId? = none,
) -> List<(ClientId, Player)>? {
  claim if result is some(group) {
    group.size == needed
      and matches.are_distinct(group)
      and (every a in group { except != a.0 and not @offers.by_client.has(a.0) })
      and (every a in group { @queue.get(a.0) is some(waiter) and waiter.player == a.1 })
      and (every a in group {
        every b in group { within_bands(a.1, b.1) }
      })
      and (every a in group {
        every other in core { within_bands(a.1, other) }
      })
  }

  var clients = List<ClientId>(), candidates = List<Player>()
  for client, waiter in @queue {
    invariant clients.size == candidates.size and every at in 0..clients.size {
      @queue.get(clients[at]) is some(picked) and picked.player == candidates[at]
    }

    invariant every at in 0..clients.size { except != clients[at] and not _rest.has(clients[at]) }
    invariant every i in 0..clients.size {
      every j in 0..i { clients[j] != clients[i] }
    }

    if except != client
        and grouping.fits_all(waiter.player, core)
        and not @offers.by_client.has(client) {
      clients.push(client)
      candidates.push(waiter.player)
    }
  }

  picks = try grouping.complete(core, candidates, needed)
  picks.map(at => (clients[at], candidates[at]))
}

fn Lobby.seat_of(self, client: ClientId) -> (MatchId, Serial)? {
  claim if result is some((id, serial)) {
    @seat_at(id, serial) is some(seat) and seat.occupant == :present(client)
  }

  claim if result is none {
    every _, game in @matches {
      every _, seat in game.seats { seat.occupant != :present(client) }
    }
  }

  for id, game in @matches {
    if game.seat_of(client) is some(serial) { return (id, serial) }
  }

  none
}

// A held seat costs its player no connection, so the listener's own limits don't bound the lobby.
fn Lobby.refusal_to_join(self, client: ClientId, name: Name, source: u64) -> Refusal? {
  if @has_joined(client) { return :already_joined }
  if @count_players(_ => true) >= @rules.max_players { return :lobby_full }
  if @count_players(player => player.source == source) >= @rules.max_per_address {
    return :address_full
  }

  if @count_players(player => player.name.equals_no_case_ascii(name)) > 0 { return :name_taken }
  none
}

fn Lobby.count_players(self, test: fn(Player) -> Bool) -> Int {
  var count = @queue.count((_, waiter) => test(waiter.player))
  for _, game in @matches { count += game.seats.count((_, seat) => test(seat.player)) }
  count
}

fn Lobby.quit_queue(
  edit self,
  edit report: Report,
  client: ClientId,
  why: OfferFailure,
  now: MonotonicTime,
) {
  claim keeps_seats(old self, self) and keeps_waiters(old self, self, now, except: client)
  claim report.grants() == (old report).grants()

  if @offers.by_client.get(client) is some(purpose) {
    cause = Cause { why, who: [@queue[client].player.name], gone: client }
    @fail_offer(edit report, purpose, cause, now)
  }

  @dequeue([client])
}

// Fails any offer to refill this match, because of the player in this seat.
fn Lobby.fail_refill(
  edit self,
  edit report: Report,
  id: MatchId,
  serial: Serial,
  why: OfferFailure,
  now: MonotonicTime,
) {
  proved require @seat_at(id, serial) is not none
  claim not @offers.is_refilling(id) and @seat_at(id, serial) == (old self).seat_at(id, serial)
  claim @matches.has(id)
  claim keeps_seats(old self, self) and keeps_waiters(old self, self, now, except: none)
  claim report.grants() == (old report).grants()

  if not @offers.is_refilling(id) { return }
  cause = Cause { why, who: [@matches[id].seats[serial].player.name] }
  @fail_offer(edit report, :refill(id), cause, now)
}

fn Lobby.fail_offer(
  edit self,
  edit report: Report,
  purpose: Purpose,
  cause: Cause,
  now: MonotonicTime,
) {
  proved require @offers.by_purpose.has(purpose)
  claim offers.closes_only(purpose, old @offers, @offers)
  claim keeps_seats(old self, self) and keeps_waiters(old self, self, now, except: none)
  claim report.grants() == (old report).grants()

  missed = @offers.withdraw(edit report, purpose, cause, now)
  if not missed.is_empty() { @dequeue(missed) }
  if purpose is :refill(id) { @matches[id].note_failed_offer(now, @rules.refill_wait) }
}

// Unlike swap_remove, this keeps the others in their order.
fn Lobby.dequeue(edit self, clients: [ClientId]) {
  proved require every client in clients { not @offers.by_client.has(client) }

  @queue.retain((client, _) => not clients.has(client))
}
