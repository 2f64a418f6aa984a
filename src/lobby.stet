// The lobby's state, and the rules for changing it. Nothing here waits or touches a socket.
import ./notices { Refusal, Report }
import ./players { ClientId, Name, Player, Rating }
import ./rules { Rules }

data Waiter { player: Player }

pub type Lobby {
  rules: Rules,
  queue: Map<ClientId, Waiter> = Map(),  // The longest wait comes first.
}

pub fn Lobby.new(rules: Rules) -> Lobby { Lobby { rules } }

pub fn Lobby.has_joined(self, client: ClientId) -> Bool { @queue.has(client) }

pub fn Lobby.join(edit self, edit report: Report, client: ClientId, name: Name, rating: Rating) {
  if @has_joined(client) { fail Refusal.already_joined }
  if @is_name_taken(name) { fail Refusal.name_taken }

  player = Player { name, rating, band: @rules.initial_band }
  @queue[client] = Waiter { player }
  report.tell(client, :queued(player))
}

pub fn Lobby.tell_status(self, edit report: Report, client: ClientId) {
  waiter = @queue.get(client) else return report.tell(client, :idle)
  report.tell(client, :queued(waiter.player))
}

pub fn Lobby.leave(edit self, edit report: Report, client: ClientId) {
  if not @has_joined(client) { fail Refusal.not_joined }
  @dequeue(client)
  report.tell(client, :left)
}

pub fn Lobby.disconnect(edit self, client: ClientId) { @dequeue(client) }

fn Lobby.is_name_taken(self, name: Str) -> Bool {
  @queue.any((_, waiter) => waiter.player.name.equals_no_case_ascii(name))
}

// Unlike swap_remove, this keeps the others in their order.
fn Lobby.dequeue(edit self, client: ClientId) { @queue.retain((other, _) => other != client) }
