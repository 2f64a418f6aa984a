// Tries the built server on real sockets. PROGRAM is its path, and PORT is a free port.
import exec
import net
import settings
import streams
import tasks

unique type Client { socket: net.Conn, lines: streams.LineReader }

fn Client.connect(port: net.Port) -> Client {
  var client = Client {
    socket: net.connect("127.0.0.1", port),
    lines: streams.LineReader.new(4096),
  }

  _ = client.read("welcome")
  client
}

fn Client.send(self, line: Str) { @socket.add("{line}\n") }

// Reads one line, which has to begin with `word`, and returns the rest of it.
fn Client.read(edit self, word: Str) -> Text {
  if not tasks.limit_waits(30s, () => @socket.next_line(edit @lines)) { panic("no more lines") }
  line = @lines.line().utf8_lossy()
  (first, rest) = line.cut(' ')
  if first != word { panic("expected {word}, and got {line}") }
  rest else ""
}

fn main() {
  program = Env.get("PROGRAM") else panic("PROGRAM isn't set")
  port = settings.port("PORT") else panic("PORT isn't set")
  command = exec.any_program(program, ["--listen", "127.0.0.1:{port}"])
  :started(server) = exec.start(command, exec.Start { output: :pipe, error: :inherit })
    else panic("the server didn't start")
  if Exec.stream(server, :output)?.next() is none { panic("the server didn't start") }

  var ann = Client.connect(port)
  ann.send("join ann 1500")
  _ = ann.read("queued")

  if exec.stop(server, :term, 10s) is not :exited(0) { panic("the server didn't stop cleanly") }
}
