// Writes the log. An Event has no room for a token, since its only texts are names and redacted
// lines.
import logging
import ./notices { Refusal }
import ./players { Name, Player }
import ./redaction { Redacted }
import ./tokens { MatchId }

pub type OfferFailure = missed | left | dropped | seat_released | match_finished | all_away

pub type Event =
  | formed(MatchId, List<Player>)
  | refilled(MatchId, List<Player>)
  | cancelled(MatchId)
  | dropped(MatchId, Name)
  | reconnected(MatchId, Name)
  | released(MatchId, Name)
  | finished(MatchId, Name)
  | offer_failed(why: OfferFailure, who: List<Name>)
  | refused(why: Refusal, who: Name?, line: Redacted)

pub fn record(event: Event) {
  match event {
    :formed(id, members) => log_roster("match formed", id, members)
    :refilled(id, members) => log_roster("match refilled", id, members)
    :cancelled(id) => logging.info("match cancelled", [("match", "{id}")])
    :dropped(id, name) => log_player("player dropped", id, name)
    :reconnected(id, name) => log_player("player reconnected", id, name)
    :released(id, name) => log_player("seat released", id, name)
    :finished(id, name) => log_player("player finished", id, name)
    :offer_failed(why, who) => log_failed_offer(why, who)
    :refused(why, who, line) => log_refusal(why, who, line)
  }
}

fn log_roster(message: LogLine, id: MatchId, members: [Player]) {
  entries = members.map(player => "{player.name}:{player.rating}").sorted().join(" ")
  logging.info(message, [("match", "{id}"), ("players", "{entries}")])
}

fn log_player(message: LogLine, id: MatchId, name: Name) {
  logging.info(message, [("match", "{id}"), ("player", "{name}")])
}

fn log_failed_offer(why: OfferFailure, who: [Name]) {
  names = who.map(name => "{name}").sorted().join(" ")
  logging.info("offer failed", [("reason", "{why.name}"), ("by", "{names}")])
}

fn log_refusal(why: Refusal, who: Name?, line: Redacted) {
  var fields: List<(LogLine, LogLine)> = [("code", "{why.name}")]
  if who is some(name) { fields.push(("player", "{name}")) }
  fields.push(("line", "{line.text}"))
  logging.warn("command refused", fields)
}
