// The hub is edited in place, so a panic there would end every player's match.
must only panic explicitly

import cli
import logging
import net
import tasks
import server/config
import server/listener
import ./capacity
import ./hub { Hub }
import ./lobby
import ./offers
import ./outboxes
import ./players { Band }
import ./protocol
import ./rules { Interval, MatchSize, Quota, Rules, Wait }
import ./talk
import ./tokens

// A token's text has one way out, and each function on that way has claims about it.
claim never uses tokens.Token.spell_out except [protocol.format_notice]
claim never uses protocol.format_notice except [outboxes.Outboxes.open, outboxes.Outboxes.post]
claim never uses outboxes.Outboxes.take_output except [hub.State.take_output]
claim never uses Hub.take_output except [talk.handle_connection]

// Nothing but a player's own `ready` answers an offer.
claim never uses offers.Offers.answer except [lobby.Lobby.ready]

// Starting any of these afresh would get around the claims on its methods.
claim never uses lobby.Lobby.new except [hub.new]
claim never uses offers.Offers.new except [lobby.Lobby.new]
claim never uses outboxes.Outboxes.new except [hub.new]

// A game lobby that matches players by rating.
data Options is cli.Cli {
  listen: net.Address,           // where players connect
  size: MatchSize = 2,           // the number of players in a match
  band: Band = 50,               // how far from their own rating a new player accepts others
  widen_by: Band = 50,           // how much a waiting player's band widens at a time
  widen_every: Interval = 5s,    // how often it widens
  max_band: Band = 400,          // the ceiling on a band
  grace: Interval = 30s,         // how long a seat is held after its connection drops
  refill_wait: Wait = 15s,       // how long a match waits for a replacement before it's cancelled
  ready_check: Wait = 0s,        // how long players have to say they're ready, or 0s not to ask
  max_players: Quota = 5000,     // how many may be waiting or seated, counting held seats
  max_per_address: Quota = 500,  // how many of those may come from one address
}
  where band <= max_band, "--band is above --max-band",
    size <= max_players, "--size is above --max-players"

fn Options.rules(self) -> Rules {
  Rules {
    match_size: @size,
    initial_band: @band,
    widen_by: @widen_by,
    widen_every: @widen_every,
    max_band: @max_band,
    grace: @grace,
    refill_wait: @refill_wait,
    ready_check: @ready_check,
    max_players: @max_players,
    max_per_address: @max_per_address,
  }
}

// The exit code is 2 for a bad option, and 1 for any other failure.
fn main() {
  options = cli.read<Options>("lobby")
  address = options.listen
  config.enable_log_timestamps()
  room = capacity.share_out(talk.options.effective_max_connections(), options.max_players)
  if room.max_players < options.max_players {
    logging.warn("--max-players was lowered to fit the limits on file descriptors and memory", [
      ("max_players", "{room.max_players}"),
    ])
  }

  with Hub = hub.new(Rules { ..options.rules(), max_players: room.max_players }, room.crowded_at) {
    has_listened = listener.serve(
      address.host,
      address.port,
      talk.options,
      port => Console.line("listening on {address.line_with_port(port)}"),
      connection => talk.handle_connection(edit connection),
      talk.send_goodbye,
      background: hub.keep_time,
    )
    if not has_listened { tasks.quit(1) }
  }
}
