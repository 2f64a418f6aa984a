// Fills the built server to its largest size, on real sockets, and has players reconnect. Then
// fills it again with the ready check on.
import exec
import io
import net
import settings
import server/listener
import ./clients { Client }

const max_players = 10_000
const connections_needed = 13_336  // Players may have three quarters of them.
const returning_count = 400

// Matches two players and drops them both, so that their seats are held. Returns their tokens.
fn match_and_drop(port: net.Port, number: Int) -> List<Text> {
  var pair: List<Client> = [Client.connect(port), Client.connect(port)], tokens = List<Text>()
  for side, client in pair { client.send("join p{number}-{side} {number}") }
  for edit client in pair {
    _ = client.read("queued")
    _ = client.read("matched")
    tokens.push(client.read("token"))
  }

  tokens
}

fn expect_refusal(port: net.Port, line: Str, code: Str) {
  var client = Client.connect(port)
  client.send(line)
  if not client.read("error").starts_with(code) { panic("expected {code}") }
}

// Everyone is in an offer of four, and one in each drops. The rest are offered again, and seated.
fn check_mass_withdrawal(port: net.Port) {
  server = clients.start_lobby(port, [
    "--ready-check=10m",
    "--size=4",
    "--band={max_players}",
    "--max-band={max_players}",
    "--max-players={max_players}",
    "--max-per-address={max_players}",
  ])

  var staying = List<Client>(), dropping = List<Client>()
  for number in 0..max_players {
    var client = Client.connect(port)
    client.send("join p{number} {number}")
    _ = client.read("queued")
    if number % 4 == 0 { dropping.push(client) } else { staying.push(client) }
  }

  dropping.clear()
  for edit client in staying {
    for word in ["offer", "withdrawn", "offer"] { _ = client.read(word) }
    client.send("ready")
  }

  for edit client in staying { _ = client.skip_to("token") }
  if exec.stop(server, :term, 10s) is not :exited(0) { panic("the server didn't stop cleanly") }
}

fn main() {
  port = settings.port("PORT") else panic("PORT isn't set")
  if listener.Options { files_per_connection: 0 }.effective_max_connections() < connections_needed {
    skip_file = settings.path("SKIP_FILE") else panic("SKIP_FILE isn't set")
    return io.save(skip_file, "this machine doesn't allow {connections_needed} connections")
  }

  server = clients.start_lobby(port, [
    "--grace=10m",
    "--max-players={max_players}",
    "--max-per-address={max_players}",
  ])

  var tokens = List<Text>()
  for number in 0..max_players / 2 { tokens.append(match_and_drop(port, number)) }
  expect_refusal(port, "join late 1500", "lobby_full")

  // One player from each of the first matches comes back, and they all ask at once.
  var returning = List.filled_by(returning_count, _ => Client.connect(port))
  for at, client in returning { client.send("resume {tokens[2 * at]}") }
  for at, edit client in returning {
    roster = client.read("resumed")
    if roster != "{at + 1} p{at}-0:{at} p{at}-1:{at}:held" { panic("wrong seat: {roster}") }
  }

  // They all send the longest line, with as many runs of hex digits as fit, for the log to redact.
  for client in returning { client.send("abcde ".repeat(43)[..256]) }
  for edit client in returning {
    for word in ["token", "error"] { _ = client.read(word) }
  }

  expect_refusal(port, "resume {tokens[0]}", "bad_token")
  if exec.stop(server, :term, 10s) is not :exited(0) { panic("the server didn't stop cleanly") }
  check_mass_withdrawal(port)
}
