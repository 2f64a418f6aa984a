// Fills the built server to its largest size, on real sockets, and has players reconnect. Then
// fills it again with the ready check on.
import net
import ./clients { Client }

const max_players = 10_000
const returning_count = 400

// Matches two players and drops them both, so that their seats are held. Returns their tokens.
fn match_and_drop(port: net.Port, number: Int) -> List<Text> {
  var pair: List<Client> = [Client.connect(port), Client.connect(port)], tokens = List<Text>()
  for side, client in pair { client.send("join p{number}-{side} {number}") }
  for edit client in pair {
    _ = client.read("queued")
    _ = client.read("matched")
    tokens.push(client.read("token"))
  }

  tokens
}

fn expect_refusal(port: net.Port, line: Str, code: Str) {
  var client = Client.connect(port)
  client.send(line)
  if not client.read("error").starts_with(code) { panic("expected {code}") }
}

// Every seat is held, so a newcomer is refused, and then many of the players come back.
fn check_mass_return(port: net.Port) {
  server = clients.start_lobby(port, [
    "--grace=10m",
    "--max-players={max_players}",
    "--max-per-address={max_players}",
  ])

  var tokens = List<Text>()
  for number in 0..max_players / 2 { tokens.append(match_and_drop(port, number)) }
  expect_refusal(port, "join late 1500", "lobby_full")

  // One player from each of the first matches comes back, and they all ask at once.
  var returning = List.filled_by(returning_count, _ => Client.connect(port))
  for at, client in returning { client.send("resume {tokens[2 * at]}") }
  for at, edit client in returning {
    roster = client.read("resumed")
    if roster != "{at + 1} p{at}-0:{at} p{at}-1:{at}:held" { panic("wrong seat: {roster}") }
  }

  // They all send the longest line, with as many runs of hex digits as fit, for the log to redact.
  for client in returning { client.send("abcde ".repeat(43)[..256]) }
  for edit client in returning {
    for word in ["token", "error"] { _ = client.read(word) }
  }

  expect_refusal(port, "resume {tokens[0]}", "bad_token")
  clients.stop_lobby(server)
}

// Everyone is in an offer of four, and one in each drops. The rest are offered again, and seated.
fn check_mass_withdrawal(port: net.Port) {
  server = clients.start_lobby(port, [
    "--ready-check=10m",
    "--size=4",
    "--band={max_players}",
    "--max-band={max_players}",
    "--max-players={max_players}",
    "--max-per-address={max_players}",
  ])

  var staying = List<Client>(), dropping = List<Client>()
  for number in 0..max_players {
    client = Client.joined(port, "p{number}", number)
    if number % 4 == 0 { dropping.push(client) } else { staying.push(client) }
  }

  dropping.clear()
  for edit client in staying {
    for word in ["offer", "withdrawn", "offer"] { _ = client.read(word) }
    client.send("ready")
  }

  for edit client in staying { _ = client.skip_to("token") }
  clients.stop_lobby(server)
}

fn main() {
  port = clients.free_port()
  clients.if_largest_lobby_fits(() => {
    check_mass_return(port)
    check_mass_withdrawal(port)
  })
}
