// One match, and who has each of its seats.
import ./grouping { within_bands }
import ./notices { Notice, Report, Roster }
import ./players { ClientId, Player }
import ./tokens { Fingerprint, MatchId, Serial }

// The player's band is the one that they had when they were seated.
pub data Seat { player: Player, fingerprint: Fingerprint, client: ClientId }

pub type Match {
  pub readonly id: MatchId,
  pub readonly seats: Map<Serial, Seat> = Map(),  // Each is under the serial of its token.
  pub readonly tokens_issued: Int = 0,
}
  claim @tokens_issued >= 0 and every serial, _ in @seats { serial <= @tokens_issued }
  claim every _, a in @seats {
    every _, b in @seats { within_bands(a.player, b.player) }
  }

pub fn Match.new(id: MatchId) -> Match { Match { id } }

pub fn Match.players(self) -> List<Player> { @seats.map((_, seat) => seat.player) }

pub fn Match.seat_of(self, client: ClientId) -> Serial? {
  for serial, seat in @seats {
    if seat.client == client { return serial }
  }

  none
}

pub fn Match.roster(self) -> Roster { Roster { match_id: @id, players: @players() } }

pub fn Match.seat_all(edit self, edit report: Report, newcomers: [(ClientId, Player)]) {
  proved require every a in newcomers {
    every b in newcomers { within_bands(a.1, b.1) }
  }

  proved require every a in newcomers {
    every _, seat in @seats { within_bands(a.1, seat.player) }
  }

  var roster = @roster()
  for (_, player) in newcomers { roster.players.push(player) }
  for (client, player) in newcomers {
    report.tell(client, :matched(roster))
    @give_seat(edit report, client, player)
  }
}

pub fn Match.release(edit self, edit report: Report, serial: Serial) {
  seat = @seats.swap_remove(serial) else panic("only a seat of this match is released")
  @tell_all(edit report, :released(seat.player.name))
}

// Every token is made here, and is handed straight to the client who gets its seat.
fn Match.give_seat(edit self, edit report: Report, client: ClientId, player: Player) {
  proved require every _, seat in @seats { within_bands(player, seat.player) }

  @tokens_issued += 1
  token = tokens.mint(@id, @tokens_issued)
  @seats[@tokens_issued] = Seat { player, fingerprint: token.fingerprint, client }
  report.tell(client, :token(token))
}

fn Match.tell_all(self, edit report: Report, notice: Notice) {
  for _, seat in @seats { report.tell(seat.client, copy notice) }
}
