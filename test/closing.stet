// Players send `done` and close with lines unread, which resets their connections. Whether what
// they sent can then be read is up to the system, so this uses real sockets.
import net
import tasks
import ./clients { Client }

const match_count = 50

// The first player drops and resumes, and the others don't read the lines about that.
fn play_and_close(port: net.Port, names: [Text]) {
  var players = names.map(name => Client.joined(port, name, 1500)), tokens = List<Text>()
  for edit player in players { tokens.push(player.skip_to("token")) }
  _ = players.remove(0)

  var returning = Client.connect(port)
  returning.send("resume {tokens[0]}")
  _ = returning.skip_to("token")
  players.insert(0, returning)
  for player in take players { player.send("done") }
}

fn check_all_can_join_again(port: net.Port, size: Size) {
  server = clients.start_lobby(port, ["--size={size}"])
  names = List.filled_by(match_count * size, number => "p{number}")
  for team in names.chunks(size) { play_and_close(port, team) }
  _ = tasks.sleep(1s)
  for name in names { _ = Client.joined(port, name, 1500) }
  clients.stop_lobby(server)
}

fn main() {
  port = clients.free_port()
  for size in [2, 4] { check_all_can_join_again(port, size) }
}
