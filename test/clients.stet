// What the scripts share. PROGRAM is the built server's path, and PORT is a free port.
import exec
import io
import net
import settings
import streams
import tasks
import server/listener

const connections_for_largest_lobby = 13_336  // Its 10,000 players may have three quarters of them.

pub fn free_port() -> net.Port { settings.port("PORT") else panic("PORT isn't set") }

// Reports that the script can't run on this machine. The script should then return.
pub fn skip(reason: Str) {
  skip_file = settings.path("SKIP_FILE") else panic("SKIP_FILE isn't set")
  io.save(skip_file, reason)
}

// Runs `checks`, or skips the script if the machine has too few connections for 10,000 players.
pub fn if_largest_lobby_fits<E>(checks: fn() fails E) {
  allowed = listener.Options { files_per_connection: 0 }.effective_max_connections()
  if allowed < connections_for_largest_lobby {
    return skip("this machine doesn't allow {connections_for_largest_lobby} connections")
  }

  checks()
}

// Returns once the server is listening.
pub fn start_lobby(port: net.Port, flags: [Text], max_files: Int? = none) -> exec.Child {
  program = Env.get("PROGRAM") else panic("PROGRAM isn't set")
  var arguments: List<Text> = ["--listen=127.0.0.1:{port}"]
  arguments.extend(flags)
  command = exec.any_program(program, arguments)
  var start = exec.Start { output: :pipe }
  if max_files is some(most) {
    start.limits.push(exec.ResourceLimit { resource: :files, soft: most, hard: most })
  }

  :started(server) = exec.start(command, start) else panic("the server didn't start")
  if Exec.stream(server, :output)?.next() is none { panic("the server didn't start") }
  server
}

pub fn stop_lobby(take server: exec.Child) {
  if exec.stop(server, :term, 10s) is not :exited(0) { panic("the server didn't stop cleanly") }
}

pub unique type Client { pub readonly socket: net.Conn, lines: streams.LineReader }

pub fn Client.connect(port: net.Port) -> Client { Client.greeted(net.connect("127.0.0.1", port)) }

pub fn Client.new(take socket: net.Conn) -> Client {
  Client { socket, lines: streams.LineReader.new(4096) }
}

pub fn Client.greeted(take socket: net.Conn) -> Client {
  var client = Client.new(socket)
  _ = client.read("welcome")
  client
}

// Connects, and returns once the player is in the queue.
pub fn Client.joined(port: net.Port, name: Str, rating: Int) -> Client {
  var client = Client.connect(port)
  client.join(name, rating)
  client
}

pub fn Client.join(edit self, name: Str, rating: Int) {
  @send("join {name} {rating}")
  _ = @read("queued")
}

pub fn Client.send(self, line: Str) { @socket.add("{line}\n") }

pub fn Client.next_line(edit self) -> Text {
  if not tasks.limit_waits(30s, () => @socket.next_line(edit @lines)) { panic("no more lines") }
  @lines.line().utf8_lossy()
}

// Reads one line, which has to begin with `word`, and returns the rest of it.
pub fn Client.read(edit self, word: Str) -> Text {
  line = @next_line()
  (first, rest) = line.cut(' ')
  if first != word { panic("expected {word}, and got {line}") }
  rest else ""
}

// Likewise, but skips any lines that come before it.
pub fn Client.skip_to(edit self, word: Str) -> Text {
  loop {
    if @next_line().strip_prefix("{word} ") is some(rest) { return rest }
  }
}
