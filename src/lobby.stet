// The lobby's state, and the rules for changing it. Nothing here waits or touches a socket.
import ./grouping { within_bands }
import ./matches { Match }
import ./notices { Refusal, Report }
import ./players { ClientId, Name, Player, Rating }
import ./rules { Rules }
import ./tokens { MatchId, Serial, Token }

data Waiter { player: Player, joined_at: MonotonicTime }

pub type Lobby {
  rules: Rules,
  queue: Map<ClientId, Waiter> = Map(),  // The longest wait comes first.
  matches: Map<MatchId, Match> = Map(),
  matches_formed: Int = 0,
}
  claim @matches_formed >= 0 and every id, game in @matches { game.id == id <= @matches_formed }
  claim every _, waiter in @queue { waiter.player.band <= @rules.max_band }
  claim every method { @rules == old @rules }
  claim every method { no_band_narrows(old @queue, @queue) }
  claim every method except [join] {
    every client, _ in @queue { (old @queue).has(client) }
  }

spec fn no_band_narrows(before: Map<ClientId, Waiter>, after: Map<ClientId, Waiter>) -> Bool {
  every client, waiter in after {
    if before.get(client) is some(earlier) { earlier.player.band <= waiter.player.band }
  }
}

pub fn Lobby.new(rules: Rules) -> Lobby { Lobby { rules } }

pub fn Lobby.has_joined(self, client: ClientId) -> Bool {
  @queue.has(client) or @seat_of(client) is not none
}

pub fn Lobby.join(
  edit self,
  edit report: Report,
  client: ClientId,
  name: Name,
  rating: Rating,
  source: u64,
  now: MonotonicTime,
) {
  if @refusal_to_join(client, name, source) is some(refusal) { fail refusal }

  player = Player { name, rating, band: @rules.initial_band, source }
  @queue[client] = Waiter { player, joined_at: now }
  report.tell(client, :queued(player))
  @try_to_match(edit report, client)
}

pub fn Lobby.resume(
  edit self,
  edit report: Report,
  client: ClientId,
  token: Token,
  now: MonotonicTime,
) {
  if @has_joined(client) { fail Refusal.already_joined }
  edit game = @matches.get(token.match_id) else fail Refusal.bad_token
  game.resume(edit report, client, token, now)
}

pub fn Lobby.tell_status(self, edit report: Report, client: ClientId) {
  if @queue.get(client) is some(waiter) { return report.tell(client, :queued(waiter.player)) }
  (id, _) = @seat_of(client) else return report.tell(client, :idle)
  report.tell(client, :seated(@matches[id].roster()))
}

pub fn Lobby.leave(edit self, edit report: Report, client: ClientId, now: MonotonicTime) {
  if not @has_joined(client) { fail Refusal.not_joined }
  report.tell(client, :left)
  (id, serial) = @seat_of(client) else return @dequeue([client])
  @matches[id].release(edit report, serial, now)
}

// Leaves a match whose game has ended, so that nobody is seated in the player's place.
pub fn Lobby.finish(edit self, edit report: Report, client: ClientId) {
  (id, serial) = @seat_of(client) else fail Refusal.not_seated
  report.tell(client, :left)
  @matches[id].finish(edit report, serial)
}

// A seat is held for the grace period, but a place in the queue isn't.
pub fn Lobby.disconnect(edit self, edit report: Report, client: ClientId, now: MonotonicTime) {
  (id, serial) = @seat_of(client) else return @dequeue([client])
  @matches[id].hold(edit report, serial, now, @rules.grace)
}

// Does all that the passing of time calls for.
pub fn Lobby.advance(edit self, edit report: Report, now: MonotonicTime) {
  widened = @widen_bands(edit report, now)
  for _, edit game in @matches { game.release_expired(edit report, now) }
  for id in @matches.keys() { @try_to_refill(edit report, id) }
  for _, edit game in @matches {
    if game.is_due_to_cancel(now, @rules.refill_wait) { game.cancel(edit report) }
  }

  @matches.retain((_, game) => not game.seats.is_empty())

  // No match could form before, so any that can now includes a player whose band has widened.
  for client in widened { @try_to_match(edit report, client) }
}

// Returns the clients whose bands changed.
fn Lobby.widen_bands(edit self, edit report: Report, now: MonotonicTime) -> List<ClientId> {
  var widened = List<ClientId>()
  for client, edit waiter in @queue {
    band = @rules.band_after(now - waiter.joined_at)
    if band > waiter.player.band {
      waiter.player.band = band
      report.tell(client, :widened(band))
      widened.push(client)
    }
  }

  widened
}

// Forms a match around this client, if it's still waiting and enough others fit.
fn Lobby.try_to_match(edit self, edit report: Report, client: ClientId) {
  waiter = @queue.get(client) else return
  var group = @pick_waiters([waiter.player], @rules.match_size - 1, except: client) else return
  group.push((client, waiter.player))
  @dequeue(group.map(member => member.0))

  @matches_formed += 1
  var game = Match.new(@matches_formed)
  game.seat_all(edit report, group)
  report.log(:formed(game.id, game.players()))
  @matches[@matches_formed] = game
}

// Fills all of a match's empty seats or none, so that nobody gives up their place in the queue for
// a match that's then cancelled for want of another.
fn Lobby.try_to_refill(edit self, edit report: Report, id: MatchId) {
  game = @matches.get(id) else return
  if not game.wants_refill() { return }
  group = @pick_waiters(game.players(), @rules.match_size - game.seats.size) else return
  @dequeue(group.map(member => member.0))
  @matches[id].seat_all(edit report, group)
  report.log(:refilled(id, @matches[id].players()))
}

// Picks waiting players who fit with `core` and with each other, and favors the longest waits.
fn Lobby.pick_waiters(
  self,
  core: [Player],
  needed: Size,
  except: ClientId? = none,
) -> List<(ClientId, Player)>? {
  claim if result is some(group) {
    group.size == needed
      and (every a in group {
        every b in group { within_bands(a.1, b.1) }
      })
      and (every a in group {
        every other in core { within_bands(a.1, other) }
      })
  }

  var clients = List<ClientId>(), candidates = List<Player>()
  for client, waiter in @queue {
    if except != client and grouping.fits_all(waiter.player, core) {
      clients.push(client)
      candidates.push(waiter.player)
    }
  }

  picks = try grouping.complete(core, candidates, needed)
  picks.map(at => (clients[at], candidates[at]))
}

fn Lobby.seat_of(self, client: ClientId) -> (MatchId, Serial)? {
  for id, game in @matches {
    if game.seat_of(client) is some(serial) { return (id, serial) }
  }

  none
}

// A held seat costs its player no connection, so the listener's own limits don't bound the lobby.
fn Lobby.refusal_to_join(self, client: ClientId, name: Name, source: u64) -> Refusal? {
  if @has_joined(client) { return :already_joined }
  if @count_players(_ => true) >= @rules.max_players { return :lobby_full }
  if @count_players(player => player.source == source) >= @rules.max_per_address {
    return :address_full
  }

  if @count_players(player => player.name.equals_no_case_ascii(name)) > 0 { return :name_taken }
  none
}

fn Lobby.count_players(self, test: fn(Player) -> Bool) -> Int {
  var count = @queue.count((_, waiter) => test(waiter.player))
  for _, game in @matches { count += game.seats.count((_, seat) => test(seat.player)) }
  count
}

// Unlike swap_remove, this keeps the others in their order.
fn Lobby.dequeue(edit self, clients: [ClientId]) {
  @queue.retain((client, _) => not clients.has(client))
}
