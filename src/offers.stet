// The ready check: which waiting players have been offered seats, and which of them have answered.
import ./journal { OfferFailure }
import ./notices { Notice, Refusal, Report }
import ./players { ClientId, Name, Player }
import ./tokens { MatchId }

// What a group was picked for. A new match has no number until it's seated, so it goes by the
// player whom it was formed around.
pub type Purpose = new_match(around: ClientId) | refill(MatchId)

// Each player's band in `group` is the one that they had when they were picked.
pub data Offer {
  group: List<(ClientId, Player)>,
  deadline: MonotonicTime,
  answered: Set<ClientId> = Set(),
}

// What ends an offer. `gone` is a player who is leaving it, and so isn't told.
pub data Cause { why: OfferFailure, who: List<Name> = [], gone: ClientId? = none }

pub type Offers {
  pub readonly by_purpose: Map<Purpose, Offer> = Map(),
  pub readonly by_client: Map<ClientId, Purpose> = Map(),
  withdrawn: Set<ClientId> = Set(),  // Those whom the next tick has to look again for.
}

pub fn Offer.is_accepted(self) -> Bool { @group.all(member => @answered.has(member.0)) }

// An answer at the deadline is too late.
pub fn Offer.is_overdue(self, now: MonotonicTime) -> Bool { @deadline <= now }

fn Offer.tell_all(self, edit report: Report, notice: Notice) {
  for (client, _) in @group { report.tell(client, copy notice) }
}

pub fn Offers.new() -> Offers { Offers {} }

pub fn Offers.of(self, client: ClientId) -> read Offer? {
  @by_purpose.get(try @by_client.get(client))
}

pub fn Offers.is_refilling(self, id: MatchId) -> Bool { @by_purpose.has(:refill(id)) }

pub fn Offers.open(
  edit self,
  edit report: Report,
  purpose: Purpose,
  group: [(ClientId, Player)],
  time: Duration,
  now: MonotonicTime,
) {
  offer = Offer { group: copy group, deadline: now + time }
  offer.tell_all(edit report, :offer(time))
  for (client, _) in group { @by_client[client] = purpose }
  @by_purpose[purpose] = offer
}

// Records a `ready`, and returns the offer that it's for.
pub fn Offers.answer(
  edit self,
  edit report: Report,
  client: ClientId,
  now: MonotonicTime,
) -> Purpose {
  purpose = @by_client.get(client) else fail Refusal.no_offer
  edit offer = @by_purpose[purpose]
  if offer.is_overdue(now) { fail Refusal.no_offer }

  is_first = offer.answered.add(client)
  tally = Notice.ready(offer.answered.size, offer.group.size)
  if is_first { offer.tell_all(edit report, tally) } else { report.tell(client, tally) }
  purpose
}

pub fn Offers.close(edit self, purpose: Purpose) -> Offer? {
  offer = try @by_purpose.swap_remove(purpose)
  for (client, _) in offer.group { @by_client.swap_remove(client) }
  offer
}

// Ends an offer without seating anyone, and returns the players who missed its deadline. If there
// are any, it had already failed through them, whatever the cause that's given.
pub fn Offers.withdraw(
  edit self,
  edit report: Report,
  purpose: Purpose,
  cause: Cause,
  now: MonotonicTime,
) -> List<ClientId> {
  offer = @close(purpose) else return []
  var missed = List<ClientId>(), names = List<Name>()
  for (client, player) in offer.group {
    has_missed = offer.is_overdue(now) and not offer.answered.has(client)
    if has_missed {
      missed.push(client)
      names.push(player.name)
    }

    if cause.gone == client { continue }
    report.tell(client, if has_missed { :missed } else { :withdrawn })
    if not has_missed { @withdrawn.add(client) }
  }

  report.log(
    if missed.is_empty() {
      :offer_failed(cause.why, cause.who)
    } else {
      :offer_failed(:missed, names)
    }
  )
  missed
}

// Returns those whose offers were withdrawn since the last call.
pub fn Offers.take_withdrawn(edit self) -> Set<ClientId> { replace(edit @withdrawn, Set()) }
