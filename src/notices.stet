// What the lobby has to say. Its rules only collect this, and leave the sending to the hub.
import ./players { Band, ClientId, Name, Player }
import ./tokens { MatchId, Token }

pub table Refusal | explanation: Str {
  bad_command     | "the commands are join, status and leave"
  bad_name        | "a name is 1 to 20 letters, digits, _ or -"
  bad_rating      | "a rating is a whole number from 0 to 100000"
  name_taken      | "another player has that name"
  already_joined  | "leave first"
  not_joined      | "join first"
}

pub data Roster { match_id: MatchId, players: List<Player> }

pub type Notice =
  | welcome
  | idle
  | queued(Player)
  | widened(Band)
  | matched(Roster)
  | seated(Roster)
  | token(Token)
  | released(Name)
  | left
  | refused(Refusal)

pub type Report { pub readonly notices: List<(ClientId, Notice)> = [] }

pub fn Report.new() -> Report { Report {} }

pub fn Report.tell(edit self, client: ClientId, take notice: Notice) {
  @notices.push((client, notice))
}
