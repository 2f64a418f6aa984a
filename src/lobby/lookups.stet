// Finds where a client is in the lobby.
part of lobby

pub fn Lobby.has_joined(self, client: ClientId) -> Bool {
  claim result == (@queue.has(client) or any _, game in @matches { game.has_client(client) })

  @queue.has(client) or @seat_of(client) is not none
}

// The name under which this client is waiting, offered or seated.
pub fn Lobby.name_of(self, client: ClientId) -> Name? {
  claim (result is not none) == @has_joined(client)

  if @queue.get(client) is some(waiter) { return waiter.player.name }
  (id, serial) = try @seat_of(client)
  @matches[id].seats[serial].player.name
}

pub fn Lobby.joined_clients(self) -> Set<ClientId> {
  claim every client: ClientId {
    result.has(client)
      == (@queue.has(client) or any _, game in @matches { game.has_client(client) })
  }

  var clients = Set.of(@queue.keys())
  for _, game in @matches {
    invariant every client: ClientId {
      clients.has(client)
        == (@queue.has(client)
          or any id, done in @matches { not _rest.has(id) and done.has_client(client) })
    }

    clients.extend(game.clients())
  }

  clients
}

fn Lobby.seat_of(self, client: ClientId) -> (MatchId, Serial)? {
  claim if result is some((id, serial)) {
    @seat_at(id, serial) is some(seat) and seat.occupant == :present(client)
  }

  claim if result is none {
    every _, game in @matches {
      every _, seat in game.seats { seat.occupant != :present(client) }
    }
  }

  for id, game in @matches {
    if game.seat_of(client) is some(serial) { return (id, serial) }
  }

  none
}
