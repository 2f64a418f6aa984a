// What the lobby has to say. Its rules only collect this, and leave the sending to the hub.
import ./journal { Event }
import ./players { Band, ClientId, Name, Player }
import ./tokens { MatchId, Token }

pub table Refusal | explanation: Str {
  bad_command     | "the commands are join, resume, status, leave and done"
  bad_name        | "a name is 1 to 20 letters, digits, _ or -"
  bad_rating      | "a rating is a whole number from 0 to 100000"
  bad_token       | "that token is unknown, used or expired"
  name_taken      | "another player has that name"
  lobby_full      | "try again later"
  address_full    | "too many players have joined from your address"
  already_joined  | "leave first"
  not_joined      | "join first"
  not_seated      | "you aren't in a match"
}

pub data Member { player: Player, is_held: Bool = false }
pub data Roster { match_id: MatchId, members: List<Member> }

pub type Notice =
  | welcome
  | idle
  | queued(Player)
  | widened(Band)
  | matched(Roster)
  | seated(Roster)
  | token(Token)
  | dropped(Name, grace: Duration)
  | resumed(Roster)
  | returned(Name)
  | replaced
  | released(Name)
  | refilled(Roster)
  | cancelled(MatchId)
  | finished(Name)
  | left
  | refused(Refusal)

pub type Report {
  pub readonly notices: List<(ClientId, Notice)> = [],
  pub readonly events: List<Event> = [],
}

pub fn Report.new() -> Report { Report {} }

pub fn Report.tell(edit self, client: ClientId, take notice: Notice) {
  @notices.push((client, notice))
}

pub fn Report.log(edit self, take event: Event) { @events.push(event) }
