// A scene runs the real main on a simulated network and clock. This file has the helpers that
// scenes share, and then the tests of starting up. The other scenes are in src/scenes/, by subject.
import system { FakeEnv }
import server/scenarios { write_bytes }

pub fn with_lobby(flags: [Str], scene: fn()) {
  var settings: List<Str> = ["--listen", "127.0.0.1:8090"]
  settings.extend(flags)
  scenarios.run(main, settings: settings, scene)
}

pub fn with_ready_check(flags: [Str], scene: fn()) {
  var settings: List<Str> = ["--ready-check", "10s"]
  settings.extend(flags)
  with_lobby(settings, scene)
}

// Sends text on the named connection, and returns what arrives, apart from the greeting.
pub fn send(connection: Str, text: Str) -> Text {
  reply = write_bytes(connection, text, 200ms).bytes().utf8_lossy()
  if reply.starts_with("welcome ") { reply.cut('\n').1 else "" } else { reply }
}

pub fn receive(connection: Str) -> Text { send(connection, "") }

// Like `send`, but leaves out the lines that say that a band has widened.
pub fn send_ignoring_bands(connection: Str, text: Str) -> Text {
  lines = send(connection, text).lines().filter(line => not line.starts_with("band "))
  lines.map(line => "{line}\n").join("")
}

pub fn receive_ignoring_bands(connection: Str) -> Text { send_ignoring_bands(connection, "") }

// This misses a close that came with an earlier reply, since the name then gets a new connection.
pub fn is_closed(connection: Str) -> Bool { write_bytes(connection, "", 200ms).is_closed() }

// Whether `reply` is one line, which reports this error.
pub fn is_error(reply: Str, code: Str) -> Bool {
  reply.starts_with("error {code} ") and reply.lines().size == 1
}

// Splits a reply that ends with a token into the lines before it, and the token.
pub fn cut_token(reply: Str) -> (Text, Text) {
  (before, token) = reply.cut_text("token ")
  (before, (token else panic("no token in {reply}")).trim())
}

// Puts ann and bob in a match of two, on connections "a" and "b", and returns their tokens.
pub fn match_ann_and_bob() -> (Text, Text) {
  _ = send("a", "join ann 1500\n")
  bobs = cut_token(send("b", "join bob 1520\n")).1
  (cut_token(receive("a")).1, bobs)
}

// Seats these players at 1500, each on a connection of their own name. Returns their tokens.
pub fn seat(names: [Str]) -> List<Text> {
  replies = names.map(name => send(name, "join {name} 1500\n"))
  List.filled_by(names.size, at => cut_token(replies[at] + receive(names[at])).1)
}

test "the defaults are those that README.md gives"
    with Env = FakeEnv { arguments: ["--listen=127.0.0.1:8090"] } {
  expect cli.read<Options>("lobby").rules() == Rules {
    match_size: 2,
    initial_band: 50,
    widen_by: 50,
    widen_every: 5s,
    max_band: 400,
    grace: 30s,
    refill_wait: 15s,
    ready_check: 0s,
    max_players: 5000,
    max_per_address: 500,
  }
}

test "an option that makes no sense is refused" with scenarios {
  scenarios.run(main, autostart: false, () => {
    flags = each(
      "--band 401",
      "--widen-every 0s",
      "--widen-by=-1",
      "--size 1",
      "--size 33",
      "--size 3 --max-players 2",
      "--max-players 10001",
      "--grace 0s",
      "--ready-check=-1s",
    )
    expect scenarios.run_command("--listen 127.0.0.1:8090 {flags}").exit_code == 2
  })
}

test "a lobby that can't listen exits with a failure" with scenarios {
  with_lobby([], () => {
    expect scenarios.run_command("--listen 127.0.0.1:8090").exit_code == 1
  })
}
