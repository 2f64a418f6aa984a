// What the passing of time does to the lobby.
part of lobby

// Does all that the passing of time calls for.
pub fn Lobby.advance(edit self, edit report: Report, now: MonotonicTime) {
  claim if (old report).grants() == [] { @may_send(report) }
  claim keeps_held_seats(old self, self, now)

  // Whoever is seated was waiting, and has the band that their wait has earned. So has whoever
  // still waits, and no seat is held past its grace.
  claim seats_only_widened_waiters(old self, self, now)
  claim has_widened_waiters(old self, self, now)
  claim has_no_expired_seats(self, now)

  // No offer outlasts its deadline, and one that fails takes only those who missed it out of the
  // queue.
  claim has_no_overdue_offers(self, now)
  claim if @rules.ready_check > 0s {
    every client, earlier in old @queue {
      (old @offers).has_missed(client, now)
        or (@queue.get(client) is some(waiter) and waiter.joined_at == earlier.joined_at)
    }
  }

  // Short-handed matches get the first pick of the queue.
  claim before Lobby.try_to_match { Lobby.refill_matches returned _ }

  @expire_offers(edit report, now)
  widened = @widen_bands(edit report, now)
  @release_expired_seats(edit report, now)
  prove is_up_to_date(old self, self, now)  // Each later step claims to keep this true.
  @refill_matches(edit report, now)
  @cancel_matches(edit report, now)
  @form_matches(edit report, @take_choosers(widened), now)
}

// No match could form before this tick, so any that can now includes a player whose band has
// widened, or whose offer was withdrawn. Returns those players, with the longest wait first.
fn Lobby.take_choosers(edit self, widened: [ClientId]) -> List<ClientId> {
  choosers = @offers.take_withdrawn().union(Set.of(widened))
  @queue.keys().filter(client => choosers.has(client))
}

// Fails each offer whose time has run out, or whose match is about to lose a held seat.
fn Lobby.expire_offers(edit self, edit report: Report, now: MonotonicTime) {
  claim has_no_overdue_offers(self, now) and refills_outlast(self, now)
  claim keeps_seats(old self, self) and keeps_waiters(old self, self, now, except: none)
  claim report.grants() == (old report).grants()

  purposes = @offers.by_purpose.keys()
  for at, purpose in purposes {
    invariant @rules == old @rules and report.grants() == (old report).grants()
    invariant keeps_seats(old self, self) and keeps_waiters(old self, self, now, except: none)
    invariant every other, waiter in @queue { (old @queue).get(other) == waiter }
    invariant every other, offer in @offers.by_purpose {
      identical((old @offers).by_purpose.get(other), offer)
    }

    invariant every later in at..purposes.size { @offers.by_purpose.has(purposes[later]) }
    invariant every done in purposes[..at] {
      if @offers.by_purpose.get(done) is some(offer) {
        now < offer.deadline
          and if done is :refill(id) and @matches.get(id) is some(game) {
            every _, seat in game.seats { not seat.grace_has_ended(now) }
          }
      }
    }

    if @offers.by_purpose[purpose].is_overdue(now) {
      @fail_offer(edit report, purpose, Cause { why: :missed }, now)
    } else if purpose is :refill(id) {
      who = @matches[id].expired_names(now)
      if not who.is_empty() {
        @fail_offer(edit report, purpose, Cause { why: :seat_released, who }, now)
      }
    }
  }
}

// Returns the clients whose bands changed.
fn Lobby.widen_bands(edit self, edit report: Report, now: MonotonicTime) -> List<ClientId> {
  claim has_widened_waiters(old self, self, now)
  claim report.grants() == (old report).grants()

  var widened = List<ClientId>()
  for client, edit waiter in @queue {
    band = @rules.band_after(now - waiter.joined_at)
    if band > waiter.player.band {
      waiter.player.band = band
      report.tell(client, :widened(band))
      widened.push(client)
    }
  }

  widened
}

fn Lobby.release_expired_seats(edit self, edit report: Report, now: MonotonicTime) {
  proved require refills_outlast(self, now)
  claim has_no_expired_seats(self, now)
  claim identical(@offers, old @offers) and identical(@queue, old @queue)
  claim report.grants() == (old report).grants()
  claim keeps_held_seats(old self, self, now)

  for _, edit game in @matches { game.release_expired(edit report, now) }
}

fn Lobby.refill_matches(edit self, edit report: Report, now: MonotonicTime) {
  claim stays_up_to_date(old self, self, now)
  claim if (old self).tokens_outlast_cancelling(old report) { @tokens_outlast_cancelling(report) }
  claim if has_no_overdue_offers(old self, now) { has_no_overdue_offers(self, now) }
  claim if @rules.ready_check > 0s { identical(@queue, old @queue) }
  claim every id, _ in @matches { (old @matches).has(id) }

  for id in @matches.keys() {
    invariant only_seats_or_offers(old self, self, now)
    invariant every each_id, _ in @matches { (old @matches).has(each_id) }

    @try_to_refill(edit report, id, now)
  }
}

fn Lobby.cancel_matches(edit self, edit report: Report, now: MonotonicTime) {
  // So a match that's due to be cancelled has no held seat at all, and all its players are told.
  proved require has_no_expired_seats(self, now)

  claim stays_up_to_date(old self, self, now)
  claim report.grants() == (old report).grants()
  claim identical(@offers, old @offers) and identical(@queue, old @queue)
  claim every id, _ in @matches { (old @matches).has(id) }
  claim every id, game in old @matches {
    if game.is_playing() and not game.seats.is_empty() { identical(@matches.get(id), game) }
  }

  for id, edit game in @matches {
    if game.is_due_to_cancel(now, @rules.refill_wait) and not @offers.is_refilling(id) {
      game.cancel(edit report)
    }
  }

  prove every id, earlier in old @matches {
    @matches.get(id) is some(game)
      and (identical(game, earlier)
        or (earlier.is_due_to_cancel(now, @rules.refill_wait) and game.seats.is_empty()))
  }

  @matches.retain((_, game) => not game.seats.is_empty())

  // With these, `stays_up_to_date` is quick to prove.
  prove every id, game in @matches { identical((old @matches).get(id), game) }
  prove keeps_held_seats(old self, self, now)
}

fn Lobby.form_matches(edit self, edit report: Report, clients: [ClientId], now: MonotonicTime) {
  claim stays_up_to_date(old self, self, now)
  claim if (old self).may_send(old report) { @may_send(report) }
  claim if has_no_overdue_offers(old self, now) { has_no_overdue_offers(self, now) }
  claim if @rules.ready_check > 0s { identical(@queue, old @queue) }

  for client in clients {
    invariant only_seats_or_offers(old self, self, now)
    invariant every id, game in @matches {
      if (old @matches).get(id) is some(earlier) {
        identical(game, earlier)
      } else {
        game.seats.size == @rules.match_size
      }
    }

    @try_to_match(edit report, client, now)
  }
}
