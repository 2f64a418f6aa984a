import random
import system { FakeLog }
import ./notices { Refusal }
import ./rules { usual }

with Log = FakeLog {}

const uncrowded = 100
const two_per_address = Rules { ..usual, max_per_address: 2 }

// Connects a client, sends one line from it, and returns the last line that it's sent.
fn State.arrive(edit self, line: Str, source: u64 = 0) -> (ClientId, Text) {
  client = @connect()
  @receive(client, source, line)
  (client, @take_output(client).text.lines().last() else panic("no greeting"))
}

test "a client that stops reading is cut off, and the others carry on" {
  var state = new(usual, uncrowded)
  (slow, _) = state.arrive("join ann 1500")
  var flapping = state.arrive("join bob 1500")
  for _ in 0..3000 {
    state.disconnect(flapping.0)
    flapping = state.arrive("resume {flapping.1.trim_prefix("token ")}")
    expect flapping.1.starts_with("token ")
  }

  outbox = state.take_output(slow)
  expect outbox.ending == :fell_behind and outbox.text.size < endings.max_outbox_size + 100
  expect outbox.text.size > 64 << 10
}

test "a player who is cut off for not reading can still finish" {
  var state = new(usual, uncrowded)
  (slow, _) = state.arrive("join ann 1500")
  (bob, _) = state.arrive("join bob 1500")
  while state.ending_of(slow) is none { state.receive(slow, 0, "status") }
  _ = state.take_output(slow)
  for line in ["done", "join ann 1500"] { state.receive(slow, 0, line) }
  expect state.take_output(bob).text == "finished ann\n"
  expect not state.has_joined(slow)
}

test "what a connection hadn't read is forgotten when it ends" {
  var state = new(usual, uncrowded)
  client = state.connect()
  expect state.has_output(client)
  state.disconnect(client)
  expect not state.has_output(client)
}

test "a connection that has lost its seat can do nothing more" {
  var state = new(usual, uncrowded)
  _ = state.arrive("join ann 1500")
  (replaced, token_line) = state.arrive("join bob 1500")
  _ = state.arrive("resume {token_line.trim_prefix("token ")}")
  state.receive(replaced, 1, "join cat 1500")
  expect state.take_output(replaced) == Outbox { text: "bye replaced\n", ending: :replaced }
  expect not state.has_joined(replaced)
}

test "in a crowd, each new connection closes the oldest one that hasn't joined" {
  var state = new(usual, crowded_at: 6)
  lines = ["join ann 1500", "join bob 1500", "status", "join cat 900", "status", "status"]
  clients = lines.map(line => state.arrive(line).0)
  expect not clients.any(client => state.ending_of(client) is not none)

  for _ in 0..2 { _ = state.connect() }
  expect clients.filter(client => state.ending_of(client) is not none) == [clients[2], clients[4]]
  expect state.take_output(clients[2]).text == "bye full\n"
}

test "a connection that's slow to end gives way in its turn, and is picked only once" {
  var state = new(usual, crowded_at: 3)
  clients = ["help", "status", "status"].map(line => state.arrive(line).0)
  for _ in 0..2 {
    _ = state.connect()
    for client in clients { _ = state.take_output(client) }
  }

  expect clients.filter(client => state.ending_of(client) == :crowded_out) == clients[..2]
}

test "an offered player isn't closed to make room" {
  var state = new(Rules { ..usual, ready_check: 10s }, crowded_at: 3)
  clients = ["join ann 1500", "join bob 1500", "status"].map(line => state.arrive(line).0)
  for _ in 0..3 { _ = state.connect() }
  expect clients.filter(client => state.ending_of(client) is not none) == [clients[2]]
}

test "a token isn't spent by a connection that has been crowded out" {
  var state = new(usual, crowded_at: 3)
  _ = state.arrive("join ann 1500")
  line = "resume {state.arrive("join bob 1500").1.trim_prefix("token ")}"
  (slow, _) = state.arrive("")
  _ = state.connect()
  state.receive(slow, 0, line)
  expect state.arrive(line).1.starts_with("token ")
}

test "an address that has used its quota doesn't keep others out" {
  var state = new(two_per_address, uncrowded)
  for name in ["ann", "bob"] { _ = state.arrive("join {name} 1500", source: 1) }
  expect state.arrive("join cat 1500", source: 1).1.starts_with("error address_full ")
  expect state.arrive("join cat 1500", source: 2).1 == "queued cat 1500 band 50"
}

test "a seat counts against the address that it joined from, wherever it's resumed" {
  var state = new(two_per_address, uncrowded)
  _ = state.arrive("join ann 1500", source: 1)
  (_, token_line) = state.arrive("join bob 1500", source: 1)
  expect state.arrive("resume {token_line.trim_prefix("token ")}", source: 2).1
    .starts_with("token ")
  expect state.arrive("join cat 900", source: 1).1.starts_with("error address_full ")
}

test "a line that is no command gets one line back, which doesn't repeat it" (line: List<u8>) {
  var state = new(usual, uncrowded)
  client = state.connect()
  _ = state.take_output(client)
  state.receive(client, 0, concat(["marker", line]))
  text = state.take_output(client).text
  expect text.lines().size == 1 and not text.contains("marker")
}

// Five connections type random lines, many of which hold a token that someone was sent. Returns
// all that they were sent and all that was logged, less the secret of each `token` line.
fn play_without_secrets(seed: u32) -> List<Text> {
  var state = new(Rules { ..usual, grace: 3s, refill_wait: 2s }, uncrowded)
  var rng = random.new(seed), clients = List.filled_by(5, _ => state.connect())
  var sent_tokens = List<Text>(), transcript = List<Text>()
  for _ in 0..200 {
    at = rng.below(5)
    token = rng.choice(sent_tokens.last_items(4)) else "1-1-0"
    var hangs_up = false
    match rng.below(10) {
      0 => hangs_up = true
      1..=2 => {
        _ = tasks.sleep(1s)
        state.tick()
      }
      else => state.receive(clients[at], 0, random_line(edit rng, token))
    }

    for number, edit client in clients {
      outbox = state.take_output(client)
      var previous = ""
      for line in outbox.text.lines() {
        if line.strip_prefix("token ") is some(text) {
          expect previous.starts_with("matched ") or previous.starts_with("resumed ")
          expect not sent_tokens.has(text)
          sent_tokens.push(text)
          transcript.push("{number}: {line.cut_last('-').0}")
        } else {
          transcript.push("{number}: {line}")
        }

        previous = line
      }

      if outbox.ending is not none or (hangs_up and number == at) {
        state.disconnect(client)
        client = state.connect()
      }
    }
  }

  expect not sent_tokens.is_empty()
  transcript + replace(edit Log.lines, [])
}

fn random_line(edit rng: random.Rng, token: Str) -> Text {
  (seat, secret) = token.cut_last('-')
  match rng.below(16) {
    0..=4 => "join p{rng.below(8)} {1500 + 20 * rng.below(4)}"
    5..=6 => "resume {token}"
    7 => "resume {seat}-{"0".repeat(32)}"
    8 => "resume {1 + rng.below(3)}-{1 + rng.below(3)}-{secret else ""}"
    9 => "join {secret else ""} 1500"
    10 => "join p0 {token}"
    11 => "{token}"
    12..=13 => "status"
    14 => "leave"
    else => "done"
  }
}

// The two runs differ only in the secrets that they draw.
test "no line but a token's own depends on a secret, and nor does the log" (seed: u32) {
  expect play_without_secrets(seed) == play_without_secrets(seed)
}

// A line that's refused with this code, for a client who hasn't joined a lobby where ann waits.
table line_refused_as(refusal: Refusal) -> Str {
  :bad_command                                => "help"
  :bad_name                                   => "join a:b 900"
  :bad_rating                                 => "join bob -1"
  :bad_token                                  => "resume x"
  :name_taken or :lobby_full or :address_full => "join ann 900"
  :already_joined                             => "join ann 900"
  :not_joined                                 => "leave"
  :not_seated                                 => "done"
  :no_offer                                   => "ready"
}

test "each code is logged as it's answered, and is followed by a pause" {
  refusal = each(Refusal.all)
  var state = new(Rules { ..two_per_address, max_players: 3 }, uncrowded)
  (ann, _) = state.arrive("join ann 1500")
  if refusal is :lobby_full | :address_full { _ = state.arrive("join cat 3000") }
  if refusal is :lobby_full { _ = state.arrive("join dan 5000", source: 1) }
  client = if refusal is :already_joined { ann } else { state.connect() }
  _ = state.take_output(client)

  line = line_refused_as(refusal)
  expect state.receive(client, 0, line)
  expect state.take_output(client).text.starts_with("error {refusal.name} ")
  player = if client == ann { " player=\"ann\"" } else { "" }
  shown = if refusal is :bad_token { "resume *" } else { line }
  expect Log.lines == ["warn: command refused code=\"{refusal.name}\"{player} line=\"{shown}\""]
}

test "a refusal is one printable line in the log, whatever its bytes" (bytes: List<u8>) {
  var state = new(usual, uncrowded)
  state.receive(state.connect(), 0, concat(["x", bytes.first_items(255)]))
  expect Log.lines.size == 1 and Log.lines[0].bytes.all(byte => 32 <= byte <= 126)
}
