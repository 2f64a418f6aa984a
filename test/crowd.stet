// A crowd mustn't keep a player from their seat. A scene never runs out of connections, so this
// starts the built server with few file descriptors.
import exec
import net
import random
import sockets { Sockets }
import tasks
import ./clients { Client }

const max_files = 128
const regular_count = 20

// A player who has a seat throughout. `client` is none while it's held.
unique type Regular { client: Client?, token: Text }

fn start_small_lobby(port: net.Port) -> exec.Child {
  clients.start_lobby(port, ["--grace=10m"], max_files: max_files)
}

// Connects, sends `text` unless the lobby turns the connection away, and stays.
fn visit(port: net.Port, text: Str) -> Client {
  var visitor = Client.new(net.connect("127.0.0.1", port))
  if visitor.next_line().starts_with("welcome ") { visitor.send(text) }
  visitor
}

fn check_return_through_crowd(port: net.Port, line_for: fn(Int) -> Text) {
  server = start_small_lobby(port)
  var bob = visit(port, "join bob 1500")
  token = {
    var ann = visit(port, "join ann 1500")
    ann.skip_to("token")
  }

  _ = bob.skip_to("dropped")
  crowd = List.filled_by(max_files, number => visit(port, line_for(number)))
  var returning = Client.connect(port)
  returning.send("resume {token}")
  _ = returning.read("resumed")
  _ = bob.read("returned")
  clients.stop_lobby(server)
}

fn seat_regulars(port: net.Port) -> List<Regular> {
  seated = List.filled_by(regular_count, number => visit(port, "join r{number} 1500"))
  var regulars = List<Regular>()
  for client in take seated {
    var player = take client
    token = player.skip_to("token")
    regulars.push(Regular { client: player, token })
  }

  regulars
}

fn Regular.drop_or_return(edit self, port: net.Port) {
  if @client.take() is not none { return }
  var client = Client.connect(port)
  client.send("resume {@token}")
  _ = client.read("resumed")
  @token = client.read("token")
  @client = client
}

fn random_visit(edit rng: random.Rng, number: Int) -> Text {
  match rng.below(7) {
    0 => ""
    1 => "status"
    2 => "join not:allowed 9000"
    3 => "join v{number} 9000\nleave"
    4 => "join v{number} {10_000 + 100 * number}"
    else => "join v{number} 9000"
  }
}

// Whoever else comes and goes, a player who returns gets in, and one who is connected stays so.
fn check_random_crowd(port: net.Port, seed: u32) {
  server = start_small_lobby(port)
  var rng = random.new(seed), regulars = seat_regulars(port), crowd = List<Client>()
  for number in 0..600 {
    match rng.below(10) {
      0..=2 => regulars[rng.below(regulars.size)].drop_or_return(port)
      3 if not crowd.is_empty() => _ = crowd.swap_remove(rng.below(crowd.size))
      else => crowd.push(visit(port, random_visit(edit rng, number)))
    }
  }

  for edit regular in regulars {
    if edit regular.client is some(client) {
      client.send("status")
      _ = client.skip_to("seated")
    }
  }

  clients.stop_lobby(server)
}

// Each stranger is in the pause after a refusal when the lobby closes them to make room.
fn check_paused_crowd(port: net.Port) {
  server = start_small_lobby(port)
  var regulars = seat_regulars(port)
  var crowd = List.filled_by(max_files, number => visit(port, "join p{number} 9000"))
  for _ in 0..300 {
    var stranger = Client.connect(port)
    stranger.send("leave\n".repeat(50))
    _ = stranger.read("error")
    crowd.push(stranger)
    regulars[0].drop_or_return(port)
  }

  clients.stop_lobby(server)
}

// Asks for far more than it has room for, and reads none of it.
fn visit_without_reading(port: net.Port) -> Client {
  :ok(socket) = Sockets.open(:ipv4) else panic("there's no socket to be had")
  _ = Sockets.set_option(socket, :receive_buffer, :number(1024))
  _ = Sockets.set_option(socket, :segment_size, :number(200))
  if Sockets.connect(socket, "127.0.0.1", port) is not :connected { panic("couldn't connect") }
  var stranger = Client.new(socket)
  _ = stranger.next_line()
  _ = tasks.all(
    () => tasks.limit_waits(100ms, () => Net.write(stranger.socket, "status\n".repeat(60_000))),
    () => tasks.sleep(100ms),
  )
  stranger
}

fn check_crowd_that_does_not_read(port: net.Port) {
  server = start_small_lobby(port)
  var ann = visit(port, "join ann 1500"), bob = visit(port, "join bob 1500")
  token = ann.skip_to("token")
  var crowd = List.filled_by(max_files, _ => visit_without_reading(port))
  Net.close(ann.socket)
  _ = bob.skip_to("dropped")
  crowd.push(visit_without_reading(port))

  ann = Client.connect(port)
  ann.send("resume {token}")
  _ = ann.read("resumed")
  _ = bob.read("returned")
  clients.stop_lobby(server)
}

fn main() {
  port = clients.free_port()
  for seed in 0..5 { check_random_crowd(port, u32(seed)) }
  check_return_through_crowd(port, _ => "status")
  check_return_through_crowd(port, number => "join p{number} 9000")
  check_paused_crowd(port)
  check_crowd_that_does_not_read(port)
}
