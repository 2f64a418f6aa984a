// Plays random histories against the lobby, and judges it by what its clients are told. The
// Referee is written from the spec's words, and calls none of the lobby's rules.
import random
import ./notices { Notice, Roster }
import ./protocol

const grace = 3s
const refill_wait = 2s

type GroupSize = Int where 2 <= it <= 4

data Entrant { name: Text, rating: Int, band: Int, joined_at: MonotonicTime }

// `client` is none while the seat is held.
data Place {
  entrant: Entrant,
  match_id: Int,
  client: ClientId?,
  token: Text = "",
  dropped_at: MonotonicTime,
}

// `match_id` is none unless it's for a refill.
data Invitation {
  clients: List<ClientId>,
  match_id: Int?,
  deadline: MonotonicTime,
  answered: Set<ClientId> = Set(),
}

type Referee {
  size: GroupSize,
  ready_check: Duration = 0s,
  now: MonotonicTime,
  waiting: Map<ClientId, Entrant> = Map(),
  places: List<Place> = [],
  tokens: List<Text> = [],  // every one that was ever issued
  short_since: Map<Int, MonotonicTime> = Map(),
  finished: Set<Int> = Set(),
  invitations: List<Invitation> = [],
  given_up: Set<Int> = Set(),         // the matches that may have no more offers
  withdrawn: Set<ClientId> = Set(),   // since the last tick
  accepted: List<ClientId> = [],      // those whom this step has to seat
  due_lines: List<(Int, Text)> = [],  // what this step has to say about open offers
  due_failures: Int = 0,              // and how many failures it has to log
}

fn all_fit(group: [Entrant]) -> Bool {
  group.all(a => group.all(b => (a.rating - b.rating).abs() <= a.band))
}

fn can_fill(group: [Entrant], others: [Entrant], size: Int) -> Bool {
  if not all_fit(group) { return false }
  if group.size == size { return true }
  any at in 0..others.size { can_fill(group + [others[at]], others[at + 1..], size) }
}

fn Referee.place_of(self, client: ClientId) -> Int? {
  @places.find_where(place => place.client == client)
}

fn Referee.is_free(self, client: ClientId) -> Bool {
  not @waiting.has(client) and @place_of(client) is none
}

fn Referee.seated_in(self, id: Int) -> List<Place> { @places.filter(place => place.match_id == id) }

fn Referee.has_lapsed(self, place: Place) -> Bool {
  place.client is none and @now - place.dropped_at >= grace
}

fn Referee.stop_waiting(edit self, client: ClientId) {
  @waiting.retain((other, _) => other != client)
}

fn Referee.invitation_of(self, client: ClientId) -> Int? {
  @invitations.find_where(invitation => invitation.clients.has(client))
}

fn Referee.refill_of(self, id: Int) -> Int? {
  @invitations.find_where(invitation => invitation.match_id == id)
}

// The waiting players who could be picked, less any that the lobby has yet to look again for.
fn Referee.available(self) -> List<Entrant> {
  @waiting
    .filter((client, _) => @invitation_of(client) is none and not @withdrawn.has(client))
    .values()
}

fn Referee.fail_invitation(edit self, at: Int?, gone: ClientId? = none) {
  invitation = @invitations.remove(at else return)
  @due_failures += 1
  for client in invitation.clients {
    if gone == client { continue }
    if @now >= invitation.deadline and not invitation.answered.has(client) {
      @due_lines.push((Int(client), "missed"))
      @stop_waiting(client)
    } else {
      @due_lines.push((Int(client), "withdrawn"))
      @withdrawn.add(client)
    }
  }

  id = invitation.match_id else return
  is_held = @seated_in(id).any(place => place.client is none and not @has_lapsed(place))
  if @now - @short_since[id] >= refill_wait and not is_held { @given_up.add(id) }
}

// An offer names nobody, so the lobby has to say who is in it with whom. The rest is judged here.
fn Referee.hear_offers(edit self, lobby: Lobby, report: Report) {
  offered = report.notices.filter_map(sent => if sent.1 is :offer(_) { sent.0 } else { none })
  expect offered.all(client => @invitation_of(client) is none)
  expect Set.of(offered).size == offered.size
  for client in offered {
    if @invitation_of(client) is not none { continue }
    purpose = lobby.offers.by_client[client]
    clients = lobby.offers.by_purpose[purpose].group.map(member => member.0)
    expect @ready_check > 0s and clients.all(member => offered.has(member))

    var group = clients.map(member => @waiting[member]), match_id: Int? = none
    if purpose is :refill(id) {
      expect @may_refill(id)
      group.extend(@seated_in(id).map(place => place.entrant))
      match_id = id
    }

    expect group.size == @size and all_fit(group)
    @invitations.push(Invitation { clients, match_id, deadline: @now + @ready_check })
  }
}

fn Referee.may_refill(self, id: Int) -> Bool {
  not @finished.has(id)
    and not @given_up.has(id)
    and @refill_of(id) is none
    and @seated_in(id).any(place => place.client is not none)
}

fn Referee.expect_what_was_due(edit self, report: Report) {
  said = report.notices
    .filter(sent => sent.1 is :ready(_, _) | :offered(_, _) | :missed | :withdrawn)
    .map(((client, notice)) => (Int(client), protocol.format_notice(notice)))
  expect said.sorted() == replace(edit @due_lines, []).sorted()
  expect report.events.count(event => event is :offer_failed(_, _))
    == replace(edit @due_failures, 0)
  expect @accepted.is_empty()
}

fn Referee.vacate(edit self, at: Int) {
  id = @places.remove(at).match_id
  @fail_invitation(@refill_of(id))
  if not @short_since.has(id) { @short_since[id] = @now }
}

fn Referee.expect_roster(self, roster: Roster) {
  seated = @seated_in(roster.match_id)
  expect roster.members.map(member => ("{member.player.name}", member.is_held)).sorted()
    == seated.map(place => (place.entrant.name, place.client is none)).sorted()
}

fn Referee.hear(edit self, lobby: Lobby, report: Report) {
  for (client, notice) in report.notices { @hear_notice(client, notice) }
  @hear_offers(lobby, report)
  @expect_what_was_due(report)
  for (_, notice) in report.notices {
    if notice is :resumed(roster) | :seated(roster) { @expect_roster(roster) }
    if notice is :matched(roster) | :refilled(roster) {
      @expect_roster(roster)
      group = @seated_in(roster.match_id).map(place => place.entrant)
      expect group.size == @size and all_fit(group)
    }
  }

  expect @places.all(place => place.token != "")
  expect not can_fill([], @available(), @size)
  expect lobby.queue.keys() == @waiting.keys()
}

fn Referee.hear_notice(edit self, client: ClientId, notice: Notice) {
  match notice {
    :widened(band) => {
      expect band > @waiting[client].band
      @waiting[client].band = band
    }
    :matched(roster) => {
      entrant = copy (@waiting.get(client) else panic("a client was seated without waiting"))
      @stop_waiting(client)
      if @ready_check > 0s {
        _ = @accepted.remove(@accepted.find(client) else panic("seated before all were ready"))
      }

      expect roster.members.any(
        member => member.player.name == entrant.name and member.player.band == entrant.band
      )
      expect not @finished.has(roster.match_id)
      @short_since.swap_remove(roster.match_id)
      @places.push(Place { entrant, match_id: roster.match_id, client, dropped_at: @now })
    }
    :token(token) => {
      edit place = @places[@place_of(client) else panic("a token went to a client with no seat")]
      expect place.token == "" and not @tokens.has(token.spell_out())
      place.token = token.spell_out()
      @tokens.push(token.spell_out())
    }
    :cancelled(id) => {
      expect @now - @short_since[id] >= refill_wait and not @finished.has(id)
      expect @refill_of(id) is none
      expect @seated_in(id).all(place => place.client is not none)
      expect @places.remove(@place_of(client) else panic("not seated")).match_id == id
    }
    else => {}
  }
}

// What has to be true whenever the lobby has just been given the time.
fn Referee.expect_nothing_overdue(self) {
  for _, entrant in @waiting {
    expect entrant.band == min(2 + 3 * ((@now - entrant.joined_at) / 1s), 12)
  }

  for id, since in @short_since {
    seated = @seated_in(id)
    if @finished.has(id) or seated.all(place => place.client is none) { continue }
    if @refill_of(id) is not none { continue }
    expect @given_up.has(id)
      or not can_fill(seated.map(place => place.entrant), @available(), @size)
    expect @now - since < refill_wait or seated.any(place => place.client is none)
  }
}

// Nobody was put in a new match, or offered one, while a short-handed one could have been refilled.
fn Referee.expect_refills_came_first(self, earlier_matches: Set<Int>, earlier_offers: Size) {
  newly_matched = @places.filter(place => not earlier_matches.has(place.match_id))
  var available = @available() + newly_matched.map(place => place.entrant)
  for invitation in @invitations[earlier_offers..] {
    if invitation.match_id is none {
      available.extend(invitation.clients.map(client => @waiting[client]))
    }
  }

  for id, _ in @short_since {
    if not @may_refill(id) { continue }
    expect not can_fill(@seated_in(id).map(place => place.entrant), available, @size)
  }
}

fn Referee.join(
  edit self,
  edit lobby: Lobby,
  edit report: Report,
  client: ClientId,
  name: Name,
  rating: Rating,
) {
  is_taken = @waiting.any((_, entrant) => entrant.name == name)
    or @places.any(place => place.entrant.name == name)
  is_allowed = @is_free(client) and not is_taken
  lobby.join(edit report, client, name, rating, 0, @now) catch _ {
    expect not is_allowed
    return
  }

  expect is_allowed
  @waiting[client] = Entrant { name, rating, band: 2, joined_at: @now }
}

fn Referee.resume(edit self, edit lobby: Lobby, edit report: Report, client: ClientId, text: Str) {
  found = @places.find_where(place => place.token == text and not @has_lapsed(place))
  token = tokens.parse(text) else panic("a token that was issued can't be read")
  lobby.resume(edit report, client, token, @now) catch _ {
    expect found is none or not @is_free(client)
    return
  }

  expect @is_free(client)
  edit place = @places[found else panic("a dead token worked")]
  place.client = client
  place.token = ""
}

fn Referee.disconnect(edit self, edit lobby: Lobby, edit report: Report, client: ClientId) {
  lobby.disconnect(edit report, client, @now)
  @fail_invitation(@invitation_of(client), gone: client)
  @stop_waiting(client)
  edit place = @places[@place_of(client) else return]
  place.client = none
  place.dropped_at = @now
  id = place.match_id
  if @seated_in(id).all(other => other.client is none) { @fail_invitation(@refill_of(id)) }
}

fn Referee.leave(edit self, edit lobby: Lobby, edit report: Report, client: ClientId) {
  if @is_free(client) {
    expect lobby.leave(edit report, client, @now) fails :not_joined
    return
  }

  lobby.leave(edit report, client, @now)
  @fail_invitation(@invitation_of(client), gone: client)
  @stop_waiting(client)
  @vacate(@place_of(client) else return)
}

fn Referee.finish(edit self, edit lobby: Lobby, edit report: Report, client: ClientId) {
  at = @place_of(client) else {
    expect lobby.finish(edit report, client, @now) fails :not_seated
    return
  }

  lobby.finish(edit report, client, @now)
  id = @places.remove(at).match_id
  @fail_invitation(@refill_of(id))
  @finished.add(id)
}

fn Referee.ask_status(edit self, lobby: Lobby, edit report: Report, client: ClientId) {
  lobby.tell_status(edit report, client)
  invitation = @invitations[@invitation_of(client) else return]
  @due_lines.push((Int(client), "offered {invitation.answered.size} of {invitation.clients.size}"))
}

fn Referee.answer(edit self, edit lobby: Lobby, client: ClientId) {
  var report = Report.new()
  if @invitation_of(client) is some(at) and @now < @invitations[at].deadline {
    lobby.ready(edit report, client, @now)
    is_new = @invitations[at].answered.add(client)
    (count, clients) = (@invitations[at].answered.size, copy @invitations[at].clients)
    for other in clients {
      if is_new or other == client {
        @due_lines.push((Int(other), "ready {count} of {clients.size}"))
      }
    }

    if count == clients.size { @accepted = @invitations.remove(at).clients }
  } else {
    expect lobby.ready(edit report, client, @now) fails :no_offer
  }

  @hear(lobby, report)
}

fn Referee.advance(edit self, edit lobby: Lobby) {
  var report = Report.new()
  earlier_matches = Set.of(@places.map(place => place.match_id))
  lobby.advance(edit report, @now)
  while @places.find_where(place => @has_lapsed(place)) is some(at) { @vacate(at) }
  while @invitations.find_where(invitation => @now >= invitation.deadline) is some(at) {
    @fail_invitation(at)
  }

  earlier_offers = @invitations.size
  @withdrawn.clear()
  @hear(lobby, report)
  @expect_nothing_overdue()
  @expect_refills_came_first(earlier_matches, earlier_offers)
}

fn Referee.take_step(edit self, edit lobby: Lobby, edit rng: random.Rng) {
  var report = Report.new()
  client = ClientId(rng.below(10))
  match rng.below(20) {
    0..=6 => @join(edit lobby, edit report, client, "p{rng.below(16)}", rng.below(20))
    7..=9 => @resume(edit lobby, edit report, client, rng.choice(@tokens.last_items(8)) else return)
    10..=11 => @disconnect(edit lobby, edit report, client)
    12 => @leave(edit lobby, edit report, client)
    13 => @finish(edit lobby, edit report, client)
    14 => @ask_status(lobby, edit report, client)
    15..=16 => @now += 500ms * rng.below(4)  // Deadlines may pass before the lobby next advances.
    else => @advance(edit lobby)
  }

  @hear(lobby, report)
  for other in 0..10 {
    expect lobby.has_joined(ClientId(other)) != @is_free(ClientId(other))
  }
}

fn small_lobby(size: GroupSize, ready_check: rules.Wait = 0s) -> Lobby {
  Lobby.new(Rules {
    match_size: size,
    initial_band: 2,
    widen_by: 3,
    widen_every: 1s,
    max_band: 12,
    grace,
    refill_wait,
    ready_check,
    max_players: 100,
    max_per_address: 100,
  })
}

test "the lobby keeps to the spec through a random history" (seed: u32, size: GroupSize) {
  var lobby = small_lobby(size)
  var referee = Referee { size, now: Clock.monotonic() }, rng = random.new(seed)
  for _ in 0..300 { referee.take_step(edit lobby, edit rng) }
}

test "the lobby keeps to the ready check's rules through a random history" (
  seed: u32,
  size: GroupSize,
  is_long: Bool,
) {
  // An offer may be shorter than the grace and the refill wait, or longer than both.
  ready_check = if is_long { 4s } else { 1s }
  var lobby = small_lobby(size, ready_check)
  var referee = Referee { size, ready_check, now: Clock.monotonic() }, rng = random.new(seed)
  for step in 0..600 {
    referee.take_step(edit lobby, edit rng)

    // Spells of eager answers fill matches, and slow ones leave offers open for things to happen
    // to.
    answer_count = if step % 100 < 40 { 4 } else { rng.below(8) / 7 }
    for _ in 0..answer_count { referee.answer(edit lobby, ClientId(rng.below(10))) }
  }
}

test "of the players whose bands widen at once, the one who has waited longest chooses first" {
  var lobby = small_lobby(2), report = Report.new()
  start = Clock.monotonic()
  lobby.join(edit report, ClientId(1), "ann", 0, 0, start)
  lobby.join(edit report, ClientId(2), "bob", 5, 0, start)
  lobby.join(edit report, ClientId(3), "cat", 8, 0, start)
  lobby.join(edit report, ClientId(4), "dan", 11, 0, start)
  lobby.join(edit report, ClientId(5), "eve", 14, 0, start)
  lobby.advance(edit report, start + 1s)
  expect lobby.queue.keys() == [ClientId(5)]
}

// Joins a player of rating 0 for each name, as clients 1, 2 and so on.
fn Lobby.join_all(edit self, names: [Name], now: MonotonicTime) {
  var report = Report.new()
  for at, name in names { @join(edit report, ClientId(at + 1), name, 0, 0, now) }
}

test "an answer counts until the deadline, and not at it, even before the tick" {
  var lobby = small_lobby(2, ready_check: 1s), report = Report.new()
  start = Clock.monotonic()
  lobby.join_all(["ann", "bob"], start)
  lobby.ready(edit report, ClientId(1), start + 999ms)
  expect lobby.ready(edit report, ClientId(each(1, 2)), start + 1s) fails :no_offer
  expect lobby.matches.is_empty()
}

test "a player who has missed the deadline isn't let off by one who leaves before the tick" {
  var lobby = small_lobby(3, ready_check: 1s), early = Report.new(), report = Report.new()
  start = Clock.monotonic()
  lobby.join_all(["ann", "bob", "cat"], start)
  for number in [1, 2] { lobby.ready(edit early, ClientId(number), start) }
  lobby.leave(edit report, ClientId(1), start + 1s)
  expect report.notices.map(((client, notice)) => (Int(client), protocol.format_notice(notice)))
    == [(1, "left"), (2, "withdrawn"), (3, "missed")]
  expect report.events == [:offer_failed(:missed, ["cat"])]
  expect lobby.queue.keys() == [ClientId(2)]
}

test "after a refill has failed too late, done still ends the match, and a drop still holds a seat" {
  var lobby = small_lobby(2, ready_check: 5s), report = Report.new()
  start = Clock.monotonic()
  lobby.join_all(["ann", "bob", "cat"], start)
  for number in [1, 2] { lobby.ready(edit report, ClientId(number), start) }
  lobby.leave(edit report, ClientId(2), start)
  lobby.advance(edit report, start)
  late = start + refill_wait
  lobby.leave(edit report, ClientId(3), late)

  // Neither a match that's over nor a seat that's held is cancelled.
  is_done = each(true, false)
  if is_done {
    lobby.finish(edit report, ClientId(1), late)
  } else {
    lobby.disconnect(edit report, ClientId(1), late)
  }

  lobby.advance(edit report, late)
  expect not report.events.has(:cancelled(1))
  lobby.advance(edit report, late + grace)
  expect report.events.has(:cancelled(1)) == not is_done
}

fn huge_lobby(
  size: rules.MatchSize,
  initial_band: players.Band,
  max_band: players.Band,
  ready_check: rules.Wait = 60s,
) -> Lobby {
  Lobby.new(Rules {
    ..rules.usual,
    match_size: size,
    initial_band,
    max_band,
    ready_check,
    max_players: 10_000,
    max_per_address: 10_000,
  })
}

// Queues a player for each rating and band, as clients 0, 1 and so on, and searches for none of
// them. That's how a mass of failed offers leaves the queue, before the next tick.
fn Lobby.fill_queue(edit self, crowd: [(Int, Int)], now: MonotonicTime) {
  for number, (rating, band) in crowd {
    player = Player { name: "p{number}", rating, band, source: 0 }
    @queue[ClientId(number)] = Waiter { player, joined_at: now }
  }
}

// A search that tried every spread of ratings for each of them would run out of time here.
test "when a thousand offers fail in one tick, those who answered are offered again in order" {
  var lobby = huge_lobby(2, 2000, 2000, ready_check: 1s), report = Report.new()
  start = Clock.monotonic()
  for number in 0..2000 {
    lobby.join(edit report, ClientId(number), "p{number}", number, 0, start)
  }

  for number in 0..2000 by 2 { lobby.ready(edit report, ClientId(number), start) }
  lobby.advance(edit report, start + 1s)
  expect lobby.queue.size == 1000
  for number in 0..2000 by 4 {
    expect lobby.offers.of(ClientId(number)) is some(offer)
      and offer.group.map(member => Int(member.0)).sorted() == [number, number + 2]
  }
}

test "a newcomer between two large crowds is offered a match with the longest waits" {
  var lobby = huge_lobby(32, 10_000, 10_000), report = Report.new(), rng = random.new(1)
  now = Clock.monotonic()
  runs =
    List.filled_by(9486, at => (if at / 31 % 2 == 0 { 10_000 } else { 25_001 }) + rng.below(5000))
  lobby.fill_queue(([15_000, 25_000] + runs).map(rating => (rating, 10_000)), now)

  lobby.join(edit report, ClientId(10_000), "J", 20_000, 0, now)
  expect lobby.offers.of(ClientId(10_000)) is some(offer)
    and offer.group.map(member => Int(member.0))
      == [0] + List.filled_by(30, at => at + 2) + [10_000]
}

// A search that takes too long fails by stet's limit on a test's steps. test/searching.stet has the
// limit in seconds.
test "whatever the crowd, the searches for a newcomer and for the longest waits finish" (
  seed: u32,
) {
  var rng = random.new(seed), report = Report.new()
  (size, widest) = (2 + rng.below(31), 1000 + rng.below(14_000))
  narrowest = if rng.below(2) == 0 { widest } else { rng.below(widest) }
  var lobby = huge_lobby(size, narrowest, widest)

  // Two clusters of ratings, with a gap that's wider than a band. Those who have waited longest are
  // in the gap, so taking them first often leads to a dead end.
  (width, gap) = (1 + rng.below(widest / 2), widest + rng.below(widest / 2))
  stragglers = rng.below(size)
  now = Clock.monotonic()
  crowd = List.filled_by(9999, number => {
    clustered = rng.below(2) * (width + gap) + rng.below(width)
    rating = if number < stragglers { width + rng.below(gap) } else { clustered }
    (rating, widest - (widest - narrowest) * number / 9999)
  })

  lobby.fill_queue(crowd, now)
  lobby.join(edit report, ClientId(9999), "J", width + gap / 2, 0, now)
  lobby.form_matches(edit report, lobby.queue.keys()[..64], now)
  expect lobby.offers.by_client.size >= 32
}
