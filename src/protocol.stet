// The lines that clients send and receive.
import ./notices { Notice, Refusal, Roster }
import ./players { Name, Rating }
import ./tokens { Token }

pub type Command = join(name: Name, rating: Rating) | ready | resume(Token) | status | leave | done

// Returns none for a blank line. A refusal never repeats the line, which might hold a token.
pub fn parse_command(line: [u8]) -> Command? fails Refusal {
  text = line.utf8() else fail Refusal.bad_command
  match text.words().list() {
    [] => none
    ["join", name, rating] => :join(
      Name.of(name) else fail Refusal.bad_name,
      parse_rating(rating) else fail Refusal.bad_rating,
    )
    ["ready"] => :ready
    ["resume", token] => :resume(tokens.parse(token) else fail Refusal.bad_token)
    ["status"] => :status
    ["leave"] => :leave
    ["done"] => :done
    else => fail Refusal.bad_command
  }
}

fn parse_rating(word: Str) -> Rating? { Rating.of(try word.parse_digits(10)) }

pub fn format_notice(notice: Notice) -> Text {
  // No other kind of notice shows a token.
  claim before Token.spell_out(_) { notice is :token(_) }

  match notice {
    :welcome => "welcome send join NAME RATING, or resume TOKEN"
    :idle => "idle"
    :queued(player) => "queued {player.name} {player.rating} band {player.band}"
    :widened(band) => "band {band}"
    :offer(time) => "offer {time}"
    :offered(answers, size) => "offered {answers} of {size}"
    :ready(answers, size) => "ready {answers} of {size}"
    :missed => "missed"
    :withdrawn => "withdrawn"
    :matched(roster) => "matched {format_roster(roster)}"
    :seated(roster) => "seated {format_roster(roster)}"
    :token(token) => "token {token.spell_out()}"
    :dropped(name, grace) => "dropped {name} held {grace}"
    :resumed(roster) => "resumed {format_roster(roster)}"
    :returned(name) => "returned {name}"
    :replaced => "bye replaced"
    :crowded_out => "bye full"
    :released(name) => "released {name}"
    :refilled(roster) => "refilled {format_roster(roster)}"
    :cancelled(id) => "cancelled {id}"
    :finished(name) => "finished {name}"
    :left => "left"
    :refused(refusal) => "error {refusal.name} {refusal.explanation}"
  }
}

fn format_roster(roster: Roster) -> Text {
  entries = roster.members.map(member => {
    "{member.player.name}:{member.player.rating}{if member.is_held { ":held" } else { "" }}"
  })

  "{roster.match_id} {entries.sorted().join(" ")}"
}
