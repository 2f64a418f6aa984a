// Shares out the connections that the machine allows, so that there's one for a player who returns.
import ./rules { Quota }

// Once `crowded_at` connections are open, each new one closes the oldest that hasn't joined.
// Players stop short of that, which gives a new connection time to send its token. The rest is
// slack for those that have yet to finish closing.
pub data Capacity { max_players: Quota, crowded_at: Int }

pub fn share_out(max_connections: Int, wanted_players: Quota) -> Capacity {
  eighth = max_connections / 8
  Capacity { max_players: (6 * eighth).clamp(1, wanted_players), crowded_at: 7 * eighth }
}

expect share_out(80, 5000) == Capacity { max_players: 60, crowded_at: 70 }
expect share_out(80, 59) == Capacity { max_players: 59, crowded_at: 70 }
