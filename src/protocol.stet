// The lines that clients send and receive.
import ./notices { Notice, Refusal, Roster }
import ./players { Name, Rating }

pub type Command = join(name: Name, rating: Rating) | status | leave

// Returns none for a blank line. A refusal never repeats the line, which might hold a token.
pub fn parse_command(line: [u8]) -> Command? fails Refusal {
  text = line.utf8() else fail Refusal.bad_command
  match text.words().list() {
    [] => none
    ["join", name, rating] => :join(
      Name.of(name) else fail Refusal.bad_name,
      parse_rating(rating) else fail Refusal.bad_rating,
    )
    ["status"] => :status
    ["leave"] => :leave
    else => fail Refusal.bad_command
  }
}

fn parse_rating(word: Str) -> Rating? { Rating.of(try word.parse_digits(10)) }

pub fn format_notice(notice: Notice) -> Text {
  match notice {
    :welcome => "welcome send join NAME RATING"
    :idle => "idle"
    :queued(player) => "queued {player.name} {player.rating} band {player.band}"
    :widened(band) => "band {band}"
    :matched(roster) => "matched {format_roster(roster)}"
    :seated(roster) => "seated {format_roster(roster)}"
    :token(token) => "token {token.spell_out()}"
    :released(name) => "released {name}"
    :left => "left"
    :refused(refusal) => "error {refusal.name} {refusal.explanation}"
  }
}

fn format_roster(roster: Roster) -> Text {
  entries = roster.players.map(player => "{player.name}:{player.rating}")
  "{roster.match_id} {entries.sorted().join(" ")}"
}
