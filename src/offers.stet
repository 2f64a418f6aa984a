// The ready check: which waiting players have been offered seats, and which of them have answered.
import ./journal { OfferFailure }
import ./notices { Notice, Report }
import ./players { ClientId, Name, Player }

// What a group was picked for. A new match has no number until it's seated, so it goes by the
// player whom it was formed around.
pub type Purpose = new_match(around: ClientId)

// Each player's band in `group` is the one that they had when they were picked.
pub data Offer { group: List<(ClientId, Player)>, answered: Set<ClientId> = Set() }

pub type Offers {
  pub readonly by_purpose: Map<Purpose, Offer> = Map(),
  pub readonly by_client: Map<ClientId, Purpose> = Map(),
  withdrawn: Set<ClientId> = Set(),  // Those whom the next tick has to look again for.
}

pub fn Offer.is_accepted(self) -> Bool { @group.all(member => @answered.has(member.0)) }

fn Offer.tell_all(self, edit report: Report, notice: Notice) {
  for (client, _) in @group { report.tell(client, copy notice) }
}

pub fn Offers.new() -> Offers { Offers {} }

pub fn Offers.of(self, client: ClientId) -> read Offer? {
  @by_purpose.get(try @by_client.get(client))
}

pub fn Offers.open(
  edit self,
  edit report: Report,
  purpose: Purpose,
  group: [(ClientId, Player)],
  time: Duration,
) {
  offer = Offer { group: copy group }
  offer.tell_all(edit report, :offer(time))
  for (client, _) in group { @by_client[client] = purpose }
  @by_purpose[purpose] = offer
}

// Records a `ready`, and returns the offer that it's for.
pub fn Offers.answer(edit self, edit report: Report, client: ClientId) -> Purpose {
  purpose = @by_client.get(client) else fail notices.Refusal.no_offer
  edit offer = @by_purpose[purpose]
  is_first = offer.answered.add(client)
  tally = Notice.ready(offer.answered.size, offer.group.size)
  if is_first { offer.tell_all(edit report, tally) } else { report.tell(client, tally) }
  purpose
}

pub fn Offers.close(edit self, purpose: Purpose) -> Offer? {
  offer = try @by_purpose.swap_remove(purpose)
  for (client, _) in offer.group { @by_client.swap_remove(client) }
  offer
}

// Ends an offer because one of its players has gone. The others wait on.
pub fn Offers.withdraw(
  edit self,
  edit report: Report,
  purpose: Purpose,
  why: OfferFailure,
  who: Name,
  gone: ClientId,
) {
  offer = @close(purpose) else return
  report.log(:offer_failed(why, [who]))
  for (client, _) in offer.group {
    if client == gone { continue }
    report.tell(client, :withdrawn)
    @withdrawn.add(client)
  }
}

// Returns those whose offers were withdrawn since the last call.
pub fn Offers.take_withdrawn(edit self) -> Set<ClientId> { replace(edit @withdrawn, Set()) }
