// The ready check: which waiting players have been offered seats, and which of them have answered.
import ./grouping { within_bands }
import ./journal { OfferFailure }
import ./matches { are_distinct }
import ./notices { Notice, Refusal, Report }
import ./players { ClientId, Name, Player }
import ./tokens { MatchId }

// What a group was picked for. A new match has no number until it's seated, so it goes by the
// player whom it was formed around.
pub type Purpose = new_match(around: ClientId) | refill(MatchId)

// Each player's band in `group` is the one that they had when they were picked.
pub data Offer {
  group: List<(ClientId, Player)>,
  deadline: MonotonicTime,
  answered: Set<ClientId> = Set(),
}

// What ends an offer. `gone` is a player who is leaving it, and so isn't told.
pub data Cause { why: OfferFailure, who: List<Name> = [], gone: ClientId? = none }

pub type Offers {
  pub readonly by_purpose: Map<Purpose, Offer> = Map(),
  pub readonly by_client: Map<ClientId, Purpose> = Map(),
  withdrawn: Set<ClientId> = Set(),  // Those whom the next tick has to look again for.
}
  // A player is in one offer at most, which is the one that `by_client` gives.
  claim every purpose, offer in @by_purpose {
    every member in offer.group { @by_client.get(member.0) == purpose }
  }
  claim every client, purpose in @by_client {
    @by_purpose.get(purpose) is some(offer) and offer.has(client)
  }
  claim every purpose, offer in @by_purpose { is_sound(purpose, offer.group) }

  // Nothing but an answer changes an open offer, so its deadline is never put off.
  claim every method except [open, answer] {
    every purpose, offer in @by_purpose { identical((old @by_purpose).get(purpose), offer) }
  }

pub spec fn is_sound(purpose: Purpose, group: [(ClientId, Player)]) -> Bool {
  are_distinct(group)
    and (every a in group {
      every b in group { within_bands(a.1, b.1) }
    })
    and if purpose is :new_match(around) {
      any member in group { member.0 == around }
    }
}

pub spec fn Offer.has(self, client: ClientId) -> Bool {
  any member in @group { member.0 == client }
}

// The client's offer has reached its deadline, and they haven't answered it.
pub spec fn Offers.has_missed(self, client: ClientId, now: MonotonicTime) -> Bool {
  @by_client.get(client) is some(purpose)
    and @by_purpose.get(purpose) is some(offer)
    and offer.deadline <= now
    and not offer.answered.has(client)
}

pub spec fn changes_only(purpose: Purpose, before: Offers, after: Offers) -> Bool {
  every other: Purpose {
    other == purpose or identical(after.by_purpose.get(other), before.by_purpose.get(other))
  }
}

// The offer for this purpose is gone, its players are free, and nothing else has changed.
pub spec fn closes_only(purpose: Purpose, before: Offers, after: Offers) -> Bool {
  not after.by_purpose.has(purpose)
    and changes_only(purpose, before, after)
    and every client: ClientId {
      if before.by_client.get(client) == purpose {
        not after.by_client.has(client)
      } else {
        after.by_client.get(client) == before.by_client.get(client)
      }
    }
}

pub fn Offer.is_accepted(self) -> Bool { @group.all(member => @answered.has(member.0)) }

// An answer at the deadline is too late.
pub fn Offer.is_overdue(self, now: MonotonicTime) -> Bool { @deadline <= now }

fn Offer.tell_all(self, edit report: Report, notice: Notice) {
  claim if notice is not :token(_) { report.grants() == (old report).grants() }

  for (client, _) in @group { report.tell(client, copy notice) }
}

pub fn Offers.new() -> Offers { Offers {} }

pub fn Offers.of(self, client: ClientId) -> read Offer? {
  @by_purpose.get(try @by_client.get(client))
}

pub fn Offers.is_refilling(self, id: MatchId) -> Bool { @by_purpose.has(:refill(id)) }

pub fn Offers.open(
  edit self,
  edit report: Report,
  purpose: Purpose,
  group: [(ClientId, Player)],
  time: Duration,
  now: MonotonicTime,
) {
  proved require is_sound(purpose, group) and not @by_purpose.has(purpose)
  proved require every member in group { not @by_client.has(member.0) }

  // It starts with no answers, so none carries over from another.
  claim @by_purpose.get(purpose) is some(opened)
    and opened.group == group
    and opened.deadline == now + time
    and opened.answered.is_empty()
  claim changes_only(purpose, old self, self)
  claim report.grants() == (old report).grants()

  offer = Offer { group: copy group, deadline: now + time }
  offer.tell_all(edit report, :offer(time))
  for at, (client, _) in group {
    invariant every member in group[..at] { @by_client.get(member.0) == purpose }
    invariant every other, earlier in old @by_client { @by_client.get(other) == earlier }
    invariant every other, given in @by_client {
      (old @by_client).get(other) == given or (given == purpose and offer.has(other))
    }

    @by_client[client] = purpose
  }

  @by_purpose[purpose] = offer
}

// Records a `ready`, and returns the offer that it's for.
pub fn Offers.answer(
  edit self,
  edit report: Report,
  client: ClientId,
  now: MonotonicTime,
) -> Purpose {
  claim succeeds == ((old self).of(client) is some(asked) and now < asked.deadline)
  claim if fails { identical(self, old self) and identical(report, old report) }

  // It's recorded for this client alone, and in their own offer.
  claim if succeeds {
    @by_client.get(client) == result
      and changes_only(result, old self, self)
      and (old @by_purpose).get(result) is some(before)
      and @by_purpose.get(result) is some(after)
      and after.group == before.group
      and after.deadline == before.deadline
      and every other: ClientId {
        after.answered.has(other) == (other == client or before.answered.has(other))
      }
  }

  claim identical(@by_client, old @by_client)
  claim report.grants() == (old report).grants()

  purpose = @by_client.get(client) else fail Refusal.no_offer
  edit offer = @by_purpose[purpose]
  if offer.is_overdue(now) { fail Refusal.no_offer }

  is_first = offer.answered.add(client)
  tally = Notice.ready(offer.answered.size, offer.group.size)
  if is_first { offer.tell_all(edit report, tally) } else { report.tell(client, tally) }
  purpose
}

pub fn Offers.close(edit self, purpose: Purpose) -> Offer? {
  claim identical(result, (old @by_purpose).get(purpose))
  claim closes_only(purpose, old self, self)

  offer = try @by_purpose.swap_remove(purpose)
  for (client, _) in offer.group { @by_client.swap_remove(client) }
  offer
}

// Ends an offer without seating anyone, and returns the players who missed its deadline. If there
// are any, it had already failed through them, whatever the cause that's given.
pub fn Offers.withdraw(
  edit self,
  edit report: Report,
  purpose: Purpose,
  cause: Cause,
  now: MonotonicTime,
) -> List<ClientId> {
  claim closes_only(purpose, old self, self)
  claim every client: ClientId {
    result.has(client)
      == ((old @by_client).get(client) == purpose and (old self).has_missed(client, now))
  }

  claim report.grants() == (old report).grants()

  offer = @close(purpose) else return []
  var missed = List<ClientId>(), names = List<Name>()
  for at, (client, player) in offer.group {
    invariant every other in missed {
      offer.has(other) and offer.is_overdue(now) and not offer.answered.has(other)
    }

    invariant every member in offer.group[..at] {
      if offer.is_overdue(now) and not offer.answered.has(member.0) { missed.has(member.0) }
    }

    has_missed = offer.is_overdue(now) and not offer.answered.has(client)
    if has_missed {
      missed.push(client)
      names.push(player.name)
    }

    if cause.gone == client { continue }
    report.tell(client, if has_missed { :missed } else { :withdrawn })
    if not has_missed { @withdrawn.add(client) }
  }

  report.log(
    if missed.is_empty() {
      :offer_failed(cause.why, cause.who)
    } else {
      :offer_failed(:missed, names)
    }
  )
  missed
}

// Returns those whose offers were withdrawn since the last call.
pub fn Offers.take_withdrawn(edit self) -> Set<ClientId> { replace(edit @withdrawn, Set()) }
