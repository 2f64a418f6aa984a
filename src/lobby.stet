// The lobby's state, and the rules for changing it. Nothing here waits or touches a socket.
import ./notices { Refusal, Report }
import ./players { ClientId, Name, Player, Rating }
import ./rules { Rules }

data Waiter { player: Player, joined_at: MonotonicTime }

pub type Lobby {
  rules: Rules,
  queue: Map<ClientId, Waiter> = Map(),  // The longest wait comes first.
}
  claim every _, waiter in @queue { waiter.player.band <= @rules.max_band }
  claim every method { @rules == old @rules }
  claim every method { no_band_narrows(old @queue, @queue) }

spec fn no_band_narrows(before: Map<ClientId, Waiter>, after: Map<ClientId, Waiter>) -> Bool {
  every client, waiter in after {
    if before.get(client) is some(earlier) { earlier.player.band <= waiter.player.band }
  }
}

pub fn Lobby.new(rules: Rules) -> Lobby { Lobby { rules } }

pub fn Lobby.has_joined(self, client: ClientId) -> Bool { @queue.has(client) }

pub fn Lobby.join(
  edit self,
  edit report: Report,
  client: ClientId,
  name: Name,
  rating: Rating,
  now: MonotonicTime,
) {
  if @has_joined(client) { fail Refusal.already_joined }
  if @is_name_taken(name) { fail Refusal.name_taken }

  player = Player { name, rating, band: @rules.initial_band }
  @queue[client] = Waiter { player, joined_at: now }
  report.tell(client, :queued(player))
}

pub fn Lobby.tell_status(self, edit report: Report, client: ClientId) {
  waiter = @queue.get(client) else return report.tell(client, :idle)
  report.tell(client, :queued(waiter.player))
}

pub fn Lobby.leave(edit self, edit report: Report, client: ClientId) {
  if not @has_joined(client) { fail Refusal.not_joined }
  @dequeue(client)
  report.tell(client, :left)
}

pub fn Lobby.disconnect(edit self, client: ClientId) { @dequeue(client) }

// Does all that the passing of time calls for.
pub fn Lobby.advance(edit self, edit report: Report, now: MonotonicTime) {
  for client, edit waiter in @queue {
    band = @rules.band_after(now - waiter.joined_at)
    if band > waiter.player.band {
      waiter.player.band = band
      report.tell(client, :widened(band))
    }
  }
}

fn Lobby.is_name_taken(self, name: Str) -> Bool {
  @queue.any((_, waiter) => waiter.player.name.equals_no_case_ascii(name))
}

// Unlike swap_remove, this keeps the others in their order.
fn Lobby.dequeue(edit self, client: ClientId) { @queue.retain((other, _) => other != client) }
