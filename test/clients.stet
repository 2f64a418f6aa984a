// What the scripts share. PROGRAM is the built server's path, and PORT is a free port.
import exec
import net
import streams
import tasks

// Returns once the server is listening.
pub fn start_lobby(port: net.Port, flags: [Text], max_files: Int? = none) -> exec.Child {
  program = Env.get("PROGRAM") else panic("PROGRAM isn't set")
  var arguments: List<Text> = ["--listen=127.0.0.1:{port}"]
  arguments.extend(flags)
  command = exec.any_program(program, arguments)
  var start = exec.Start { output: :pipe }
  if max_files is some(most) {
    start.limits.push(exec.ResourceLimit { resource: :files, soft: most, hard: most })
  }

  :started(server) = exec.start(command, start) else panic("the server didn't start")
  if Exec.stream(server, :output)?.next() is none { panic("the server didn't start") }
  server
}

pub unique type Client { pub readonly socket: net.Conn, lines: streams.LineReader }

pub fn Client.connect(port: net.Port) -> Client { Client.greeted(net.connect("127.0.0.1", port)) }

pub fn Client.new(take socket: net.Conn) -> Client {
  Client { socket, lines: streams.LineReader.new(4096) }
}

pub fn Client.greeted(take socket: net.Conn) -> Client {
  var client = Client.new(socket)
  _ = client.read("welcome")
  client
}

pub fn Client.send(self, line: Str) { @socket.add("{line}\n") }

pub fn Client.next_line(edit self) -> Text {
  if not tasks.limit_waits(30s, () => @socket.next_line(edit @lines)) { panic("no more lines") }
  @lines.line().utf8_lossy()
}

// Reads one line, which has to begin with `word`, and returns the rest of it.
pub fn Client.read(edit self, word: Str) -> Text {
  line = @next_line()
  (first, rest) = line.cut(' ')
  if first != word { panic("expected {word}, and got {line}") }
  rest else ""
}

// Likewise, but skips any lines that come before it.
pub fn Client.skip_to(edit self, word: Str) -> Text {
  loop {
    if @next_line().strip_prefix("{word} ") is some(rest) { return rest }
  }
}
