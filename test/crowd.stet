// A crowd mustn't keep a player from their seat. A scene never runs out of connections, so this
// starts the built server with few file descriptors.
import exec
import net
import settings
import ./clients { Client }

const max_files = 128

fn start_small_lobby(port: net.Port) -> exec.Child {
  clients.start_lobby(port, ["--grace=10m"], max_files: max_files)
}

fn stop(take server: exec.Child) {
  if exec.stop(server, :term, 10s) is not :exited(0) { panic("the server didn't stop cleanly") }
}

// Connects, sends `text` unless the lobby turns the connection away, and stays.
fn visit(port: net.Port, text: Str) -> Client {
  var visitor = Client.new(net.connect("127.0.0.1", port))
  if visitor.next_line().starts_with("welcome ") { visitor.send(text) }
  visitor
}

fn check_return_through_crowd(port: net.Port, line_for: fn(Int) -> Text) {
  server = start_small_lobby(port)
  var bob = visit(port, "join bob 1500")
  token = {
    var ann = visit(port, "join ann 1500")
    ann.skip_to("token")
  }

  _ = bob.skip_to("dropped")
  crowd = List.filled_by(max_files, number => visit(port, line_for(number)))
  var returning = Client.connect(port)
  returning.send("resume {token}")
  _ = returning.read("resumed")
  _ = bob.read("returned")
  stop(server)
}

fn main() {
  port = settings.port("PORT") else panic("PORT isn't set")
  check_return_through_crowd(port, _ => "status")
  check_return_through_crowd(port, number => "join p{number} 9000")
}
