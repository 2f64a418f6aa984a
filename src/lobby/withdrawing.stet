// Takes players out of the queue, and fails the offers that can no longer be taken up.
part of lobby

fn Lobby.quit_queue(
  edit self,
  edit report: Report,
  client: ClientId,
  why: OfferFailure,
  now: MonotonicTime,
) {
  claim keeps_seats(old self, self) and keeps_waiters(old self, self, now, except: client)
  claim report.grants() == (old report).grants()

  if @offers.by_client.get(client) is some(purpose) {
    cause = Cause { why, who: [@queue[client].player.name], gone: client }
    @fail_offer(edit report, purpose, cause, now)
  }

  @dequeue([client])
}

// Fails any offer to refill this match, because of the player in this seat.
fn Lobby.fail_refill(
  edit self,
  edit report: Report,
  id: MatchId,
  serial: Serial,
  why: OfferFailure,
  now: MonotonicTime,
) {
  proved require @seat_at(id, serial) is not none
  claim not @offers.is_refilling(id) and @seat_at(id, serial) == (old self).seat_at(id, serial)
  claim @matches.has(id)
  claim keeps_seats(old self, self) and keeps_waiters(old self, self, now, except: none)
  claim report.grants() == (old report).grants()

  if not @offers.is_refilling(id) { return }
  cause = Cause { why, who: [@matches[id].seats[serial].player.name] }
  @fail_offer(edit report, :refill(id), cause, now)
}

fn Lobby.fail_offer(
  edit self,
  edit report: Report,
  purpose: Purpose,
  cause: Cause,
  now: MonotonicTime,
) {
  proved require @offers.by_purpose.has(purpose)
  claim offers.closes_only(purpose, old @offers, @offers)
  claim keeps_seats(old self, self) and keeps_waiters(old self, self, now, except: none)
  claim report.grants() == (old report).grants()

  missed = @offers.withdraw(edit report, purpose, cause, now)
  if not missed.is_empty() { @dequeue(missed) }
  if purpose is :refill(id) { @matches[id].note_failed_offer(now, @rules.refill_wait) }
}

// Unlike swap_remove, this keeps the others in their order.
fn Lobby.dequeue(edit self, clients: [ClientId]) {
  proved require every client in clients { not @offers.by_client.has(client) }

  @queue.retain((client, _) => not clients.has(client))
}
