// Picks waiting players for a new match or a refill, and offers them seats or seats them.
part of lobby

// Forms a match around this client, or offers one, if it's still free and enough others fit.
fn Lobby.try_to_match(edit self, edit report: Report, client: ClientId, now: MonotonicTime) {
  claim if (old self).may_send(old report) { @may_send(report) }
  claim every id, game in old @matches { identical(@matches.get(id), game) }
  claim if has_no_overdue_offers(old self, now) { has_no_overdue_offers(self, now) }
  claim if @rules.ready_check > 0s {
    identical(@queue, old @queue) and identical(@matches, old @matches)
  }

  waiter = @queue.get(client) else return
  if @offers.by_client.has(client) { return }
  var group = @pick_waiters([waiter.player], @rules.match_size - 1, except: client) else return
  group.push((client, waiter.player))
  @offer_or_seat(edit report, :new_match(client), group, now)
}

// Fills all of a match's empty seats or none, so that nobody gives up their place in the queue for
// a match that's then cancelled for want of another.
fn Lobby.try_to_refill(edit self, edit report: Report, id: MatchId, now: MonotonicTime) {
  claim if (old self).tokens_outlast_cancelling(old report) { @tokens_outlast_cancelling(report) }

  claim every other, _ in @matches { (old @matches).has(other) }
  claim if has_no_overdue_offers(old self, now) { has_no_overdue_offers(self, now) }
  claim if @rules.ready_check > 0s {
    identical(@queue, old @queue) and identical(@matches, old @matches)
  }

  game = @matches.get(id) else return
  if not game.wants_refill() or @offers.is_refilling(id) { return }
  group = @pick_waiters(game.players(), @rules.match_size - game.seats.size) else return
  @offer_or_seat(edit report, :refill(id), group, now)
}

// Picks waiting players who have no offer, and who fit with `core` and with each other. It favors
// the longest waits.
fn Lobby.pick_waiters(
  self,
  core: [Player],
  needed: Size,
  except: ClientId? = none,
) -> List<(ClientId, Player)>? {
  claim if result is some(group) {
    group.size == needed
      and matches.are_distinct(group)
      and (every a in group { except != a.0 and not @offers.by_client.has(a.0) })
      and (every a in group { @queue.get(a.0) is some(waiter) and waiter.player == a.1 })
      and (every a in group {
        every b in group { within_bands(a.1, b.1) }
      })
      and (every a in group {
        every other in core { within_bands(a.1, other) }
      })
  }

  var clients = List<ClientId>(), candidates = List<Player>()
  for client, waiter in @queue {
    invariant clients.size == candidates.size and every at in 0..clients.size {
      @queue.get(clients[at]) is some(picked) and picked.player == candidates[at]
    }

    invariant every at in 0..clients.size { except != clients[at] and not _rest.has(clients[at]) }
    invariant every i in 0..clients.size {
      every j in 0..i { clients[j] != clients[i] }
    }

    if except != client
        and grouping.fits_all(waiter.player, core)
        and not @offers.by_client.has(client) {
      clients.push(client)
      candidates.push(waiter.player)
    }
  }

  picks = try grouping.complete_group(core, candidates, needed)
  picks.map(at => (clients[at], candidates[at]))
}

fn Lobby.offer_or_seat(
  edit self,
  edit report: Report,
  purpose: Purpose,
  group: [(ClientId, Player)],
  now: MonotonicTime,
) {
  proved require @may_seat(purpose, group)
  claim if (old self).may_send(old report) { @may_send(report) }
  claim if (old self).tokens_outlast_cancelling(old report) { @tokens_outlast_cancelling(report) }
  claim every id, game in old @matches {
    purpose == :refill(id) or identical(@matches.get(id), game)
  }

  claim if purpose is :refill(_) {
    every id, _ in @matches { (old @matches).has(id) }
  }

  claim if has_no_overdue_offers(old self, now) { has_no_overdue_offers(self, now) }
  claim if @rules.ready_check > 0s {
    identical(@queue, old @queue) and identical(@matches, old @matches)
  }

  if @rules.ready_check == 0s {
    @seat_group(edit report, purpose, group)
  } else {
    @offers.open(edit report, purpose, group, @rules.ready_check, now)
  }
}

fn Lobby.seat_group(edit self, edit report: Report, purpose: Purpose, group: [(ClientId, Player)]) {
  proved require @may_seat(purpose, group)
  claim if (old self).may_send(old report) { @may_send(report) }
  claim if (old self).tokens_outlast_cancelling(old report) { @tokens_outlast_cancelling(report) }
  claim every id, game in old @matches {
    purpose == :refill(id) or identical(@matches.get(id), game)
  }

  claim if purpose is :refill(_) {
    every id, _ in @matches { (old @matches).has(id) }
  }

  claim identical(@offers, old @offers)
  claim every id, game in @matches {
    every serial, seat in game.seats {
      (old self).seat_at(id, serial) == seat
        or (seat.occupant is :present(client) and group.has((client, seat.player)))
    }
  }

  @dequeue(group.map(member => member.0))
  match purpose {
    :new_match(_) => {
      @matches_formed += 1
      var game = Match.new(@matches_formed)
      game.seat_all(edit report, group)
      report.log(:formed(game.id, game.players()))
      @matches[@matches_formed] = game
    }
    :refill(id) => {
      @matches[id].seat_all(edit report, group)
      report.log(:refilled(id, @matches[id].players()))
    }
  }
}
