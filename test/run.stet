// Fills the built server to its largest size, on real sockets, and has players reconnect.
// PROGRAM is its path, and PORT is a free port.
import exec
import net
import settings
import streams
import tasks

const max_players = 10_000
const returning_count = 400

unique type Client { socket: net.Conn, lines: streams.LineReader }

fn Client.connect(port: net.Port) -> Client {
  var client = Client {
    socket: net.connect("127.0.0.1", port),
    lines: streams.LineReader.new(4096),
  }

  _ = client.read("welcome")
  client
}

fn Client.send(self, line: Str) { @socket.add("{line}\n") }

// Reads one line, which has to begin with `word`, and returns the rest of it.
fn Client.read(edit self, word: Str) -> Text {
  if not tasks.limit_waits(30s, () => @socket.next_line(edit @lines)) { panic("no more lines") }
  line = @lines.line().utf8_lossy()
  (first, rest) = line.cut(' ')
  if first != word { panic("expected {word}, and got {line}") }
  rest else ""
}

// Matches two players and drops them both, so that their seats are held. Returns their tokens.
fn match_and_drop(port: net.Port, number: Int) -> List<Text> {
  var pair: List<Client> = [Client.connect(port), Client.connect(port)], tokens = List<Text>()
  for side, client in pair { client.send("join p{number}-{side} {number}") }
  for edit client in pair {
    _ = client.read("queued")
    _ = client.read("matched")
    tokens.push(client.read("token"))
  }

  tokens
}

fn expect_refusal(port: net.Port, line: Str, code: Str) {
  var client = Client.connect(port)
  client.send(line)
  if not client.read("error").starts_with(code) { panic("expected {code}") }
}

fn main() {
  program = Env.get("PROGRAM") else panic("PROGRAM isn't set")
  port = settings.port("PORT") else panic("PORT isn't set")
  command = exec.any_program(program, [
    "--listen=127.0.0.1:{port}",
    "--grace=10m",
    "--max-players={max_players}",
    "--max-per-address={max_players}",
  ])
  :started(server) =
    exec.start(command, exec.Start { output: :pipe }) else panic("the server didn't start")
  if Exec.stream(server, :output)?.next() is none { panic("the server didn't start") }

  var tokens = List<Text>()
  for number in 0..max_players / 2 { tokens.append(match_and_drop(port, number)) }
  expect_refusal(port, "join late 1500", "lobby_full")

  // One player from each of the first matches comes back, and they all ask at once.
  var returning = List.filled_by(returning_count, _ => Client.connect(port))
  for at, client in returning { client.send("resume {tokens[2 * at]}") }
  for at, edit client in returning {
    roster = client.read("resumed")
    if roster != "{at + 1} p{at}-0:{at} p{at}-1:{at}:held" { panic("wrong seat: {roster}") }
  }

  expect_refusal(port, "resume {tokens[0]}", "bad_token")
  if exec.stop(server, :term, 10s) is not :exited(0) { panic("the server didn't stop cleanly") }
}
