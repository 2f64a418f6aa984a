// Writes the log. An Event has no room for a token, or for any text but a player's name.
import logging
import ./players { Name, Player }
import ./tokens { MatchId }

pub type OfferFailure = missed | left | dropped | seat_released | match_finished | all_away

pub type Event =
  | formed(MatchId, List<Player>)
  | refilled(MatchId, List<Player>)
  | cancelled(MatchId)
  | dropped(MatchId, Name)
  | reconnected(MatchId, Name)
  | released(MatchId, Name)
  | finished(MatchId, Name)
  | offer_failed(why: OfferFailure, who: List<Name>)
  | token_refused

pub fn record(event: Event) {
  match event {
    :formed(id, members) => log_roster("match formed", id, members)
    :refilled(id, members) => log_roster("match refilled", id, members)
    :cancelled(id) => logging.info("match cancelled", [("match", "{id}")])
    :dropped(id, name) => log_player("player dropped", id, name)
    :reconnected(id, name) => log_player("player reconnected", id, name)
    :released(id, name) => log_player("seat released", id, name)
    :finished(id, name) => log_player("player finished", id, name)
    :offer_failed(why, who) => log_failed_offer(why, who)
    :token_refused => logging.warn("token refused")
  }
}

fn log_roster(message: LogLine, id: MatchId, members: [Player]) {
  entries = members.map(player => "{player.name}:{player.rating}").sorted().join(" ")
  logging.info(message, [("match", "{id}"), ("players", "{entries}")])
}

fn log_player(message: LogLine, id: MatchId, name: Name) {
  logging.info(message, [("match", "{id}"), ("player", "{name}")])
}

fn log_failed_offer(why: OfferFailure, who: [Name]) {
  names = who.map(name => "{name}").sorted().join(" ")
  logging.info("offer failed", [("reason", "{why.name}"), ("by", "{names}")])
}
