// What the lobby has to say. Its rules only collect this, and leave the sending to the hub.
import ./journal { Event }
import ./players { Band, ClientId, Name, Player }
import ./tokens { Fingerprint, MatchId, Serial, Token }

pub table Refusal | explanation: Str {
  bad_command     | "the commands are join, ready, resume, status, leave and done"
  bad_name        | "a name is 1 to 20 letters, digits, _ or -"
  bad_rating      | "a rating is a whole number from 0 to 100000"
  bad_token       | "that token is unknown, used or expired"
  name_taken      | "another player has that name"
  lobby_full      | "try again later"
  address_full    | "too many players have joined from your address"
  already_joined  | "leave first"
  not_joined      | "join first"
  not_seated      | "you aren't in a match"
  no_offer        | "you have no offer to answer"
}

pub data Member { player: Player, is_held: Bool = false }
pub data Roster { match_id: MatchId, members: List<Member> }

pub type Notice =
  | welcome
  | idle
  | queued(Player)
  | widened(Band)
  | offer(time: Duration)
  | offered(answers: Size, players: Size)
  | ready(answers: Size, players: Size)
  | missed
  | withdrawn
  | matched(Roster)
  | seated(Roster)
  | token(Token)
  | dropped(Name, grace: Duration)
  | resumed(Roster)
  | returned(Name)
  | replaced
  | crowded_out
  | released(Name)
  | refilled(Roster)
  | cancelled(MatchId)
  | finished(Name)
  | left
  | refused(Refusal)

pub type Report {
  pub readonly notices: List<(ClientId, Notice)> = [],
  pub readonly events: List<Event> = [],
}

// What proofs need to know of a token that's addressed to a client.
pub data Grant { client: ClientId, match_id: MatchId, serial: Serial, fingerprint: Fingerprint }

pub spec fn grant_in(client: ClientId, notice: Notice) -> Grant? {
  :token(token) = notice else return none
  Grant { client, match_id: token.match_id, serial: token.serial, fingerprint: token.fingerprint }
}

pub spec fn Report.grants(self) -> [Grant] {
  opaque
  @notices.filter_map(sent => grant_in(sent.0, sent.1))
}

pub fn Report.new() -> Report {
  claim result.grants() == []

  Report {}
}

pub fn Report.tell(edit self, client: ClientId, take notice: Notice) {
  claim if grant_in(client, notice) is some(grant) {
    @grants() == (old self).grants() + [grant]
  } else {
    @grants() == (old self).grants()
  }

  @notices.push((client, notice))
}

pub fn Report.log(edit self, take event: Event) {
  claim @grants() == (old self).grants()

  @events.push(event)
}
