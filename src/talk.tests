import fake_net
import streams
import system { FakeLog }
import ./capacity
import ./rules { Rules, usual }

with Log = FakeLog {}

const public_address = "8.8.4.4"

test "a client that the listener has no room for is told so" with fake_net {
  server = net.listen("127.0.0.1", 7000)
  client = net.connect("127.0.0.1", 7000)
  :ok(socket) = Net.accept(server) else panic("the client wasn't accepted")
  send_goodbye(socket, :full)
  expect client.next() is some(bytes) and bytes == "bye full\n"
}

test "a pause ends early for a connection that's crowded out, and not for one that's sent a line"
    with Hub = hub.new(usual, crowded_at: 2) {
  (stranger, player) = (Hub.connect(), Hub.connect())
  _ = Hub.receive(player, 0, "join ann 1500")
  start = Clock.monotonic()
  _ = tasks.all(
    () => {
      pause(stranger)
      expect 10ms <= Clock.monotonic() - start < 12ms
    },
    () => {
      pause(player)
      expect 50ms <= Clock.monotonic() - start < 52ms
    },
    () => {
      _ = tasks.sleep(10ms)
      _ = Hub.receive(Hub.connect(), 0, "join bob 1500")
    },
  )
}

type FileLimit { max_files: Int }

FileLimit is net.ProcessCounters {
  fn measure(self, what: net.Metric) -> Int? {
    if what is :handles { @max_files } else { none }
  }

  forward take, give, keep, count, watch
}

// Runs `scene` beside a lobby that may open only this many files. A scene in src/scenes/ never runs
// out of connections, and has no public addresses.
fn with_small_lobby(
  max_files: Int,
  max_per_address: rules.Quota = 10_000,
  has_ticks: Bool = true,
  scene: fn(),
) {
  with net.ProcessCounters = FileLimit { max_files } {
    room = capacity.share_out(options.effective_max_connections(), 5000)
    quotas = Rules { ..usual, max_players: room.max_players, max_per_address }
    with Hub = hub.new(quotas, room.crowded_at) {
      tasks.cancel_when(
        () => {
          _ = tasks.sleep(10ms)
          scene()
        },
        () => {
          _ = listener.serve(
            "127.0.0.1",
            7000,
            options,
            _ => {},
            connection => handle_connection(edit connection),
            send_goodbye,
            background: () => if has_ticks { hub.keep_time() },
          )
        },
      )
    }
  }
}

unique type Client { socket: net.Conn, lines: streams.LineReader }

// Connects and sends `text`, without reading anything.
fn visit(text: Str) -> Client {
  socket = net.connect("127.0.0.1", 7000) catch _ { panic("couldn't connect") }
  _ = Net.write(socket, text)
  Client { socket, lines: streams.LineReader.new(4096) }
}

// Skips to the next line that begins with `prefix`, and returns the rest of it. Returns none if the
// connection ends or goes quiet first.
fn Client.skip_to(edit self, prefix: Str) -> Text? {
  while (tasks.limit_waits(1s, () => @socket.next_line(edit @lines)) catch _ { false }) {
    if @lines.line().strip_prefix(prefix) is some(rest) { return rest.utf8_lossy() }
  }

  none
}

// Visits, and waits for the answer to `line` or for the connection to end.
fn visit_and_read(line: Str) -> Client {
  var client = visit("{line}\n")
  for _ in 0..2 { _ = client.skip_to("") }
  client
}

// Returns their connections, and ann's token.
fn match_ann_and_bob() -> (Client, Client, Text) {
  var ann = visit_and_read("join ann 1500")
  bob = visit_and_read("join bob 1500")
  token = ann.skip_to("token ") else panic("ann wasn't seated")
  (ann, bob, token)
}

test "behind one public address, a player comes back through idle strangers" with fake_net {
  set_time_limit(120s)
  with_small_lobby(10_000, () => {
    fake_net.at(public_address)
    var (ann, bob, token) = match_ann_and_bob()
    var crowd = List.filled_by(4998, number => visit_and_read("join p{number} 3000"))
    for _ in 0..3000 { crowd.push(visit_and_read("status")) }
    Net.close(ann.socket)
    crowd.push(visit_and_read("status"))

    ann = visit("resume {token}\n")
    expect ann.skip_to("resumed ") == "1 ann:1500 bob:1500"
    expect bob.skip_to("returned ") == "ann"
  })
}

test "behind one public address, a player replaces their connection in a full lobby" with fake_net {
  with_small_lobby(1024, () => {
    fake_net.at(public_address)
    var (first, _bob, token) = match_ann_and_bob()
    _crowd = List.filled_by(526, number => visit_and_read("join p{number} 3000"))
    var second = visit("resume {token}\n")
    expect second.skip_to("resumed ") == "1 ann:1500 bob:1500"
    expect first.skip_to("bye ") == "replaced"

    var late = visit("join late 3000\n")
    expect late.skip_to("error lobby_full ") is not none
  })
}

test "--max-per-address still counts each public address by itself" with fake_net {
  with_small_lobby(128, max_per_address: 1, () => {
    fake_net.at(public_address)
    _ann = visit_and_read("join ann 1500")
    var amy = visit("join amy 900\n")
    expect amy.skip_to("error address_full ") is not none

    fake_net.at("9.9.9.9")
    var bob = visit("join bob 900\n")
    expect bob.skip_to("queued ") == "bob 900 band 50"
  })
}

test "a player who closes only their sending side has dropped" with fake_net {
  with_small_lobby(128, () => {
    var (ann, bob, token) = match_ann_and_bob()
    _ = bob.skip_to("token ")
    Net.shutdown(ann.socket)
    expect not tasks.limit_waits(1s, () => ann.socket.next_line(edit ann.lines))
    expect bob.skip_to("") == "dropped ann held 30s"

    ann = visit("resume {token}\n")
    expect ann.skip_to("resumed ") == "1 ann:1500 bob:1500"
  })
}

table Origin | address: Str {
  loopback   | "127.0.0.1"
  office     | "10.1.2.3"
  proxy      | "8.8.4.4"
  ipv6_proxy | "2606:4700::1111"
}

// What someone else does with a connection that they then leave open. None of them reads.
type Habit =
  | silent
  | asks
  | half_types
  | refused
  | joins
  | floods
  | floods_and_joins
  | floods_then_talks_nonsense
  | floods_then_overruns
  | leaves_no_room_for_goodbye
  | floods_then_stops_sending
  | floods_and_is_replaced
  | keeps_typing
  | keeps_typing_after_nonsense

type Visitors = List<(Origin, Habit)> where 1 <= it.size <= 4

// The answers to a flood don't fit in this network's buffers, so the lobby's write has to wait.
const narrow_network = fake_net.Faults { buffer_bytes: 1024 }
const flood: Text = "status\n".repeat(220)

// `token` is for a seat that the visitors pass on from one to the next.
fn visit_as(habit: Habit, number: Int, edit token: Text) -> Client {
  match habit {
    :silent | :keeps_typing => visit("")
    :asks => visit("status\n")
    :half_types => visit("status\nsta")
    :refused => visit("leave\n".repeat(20))
    :joins => visit("join p{number} 3000\n")
    :floods => visit(flood)
    :floods_and_joins => visit("join p{number} 3000\n{flood[..700]}")
    :floods_then_talks_nonsense => visit("{flood}help\n")
    :floods_then_overruns => visit("{flood}{"x".repeat(300)}\n")
    :leaves_no_room_for_goodbye => visit("{"status\n".repeat(195)}{"x".repeat(300)}\n")
    :keeps_typing_after_nonsense => visit("help\n")
    :floods_then_stops_sending => {
      visitor = visit(flood)
      Net.shutdown(visitor.socket)
      visitor
    }
    :floods_and_is_replaced => {
      var visitor = visit("resume {token}\n")
      token = visitor.skip_to("token ") else token
      _ = Net.write(visitor.socket, flood[..700])
      _ = tasks.sleep(pause_after_logging)
      visitor
    }
  }
}

// The visitors come by turns, until there have been twice as many as the lobby has room for.
// Meanwhile ann keeps dropping, and has to get in at her first try.
fn check_returns(home: Origin, visitors: Visitors) {
  fake_net.Network.set_faults(narrow_network)
  with_small_lobby(128, () => {
    fake_net.at(home.address)
    var (ann, bob, token) = match_ann_and_bob()
    var cat = visit_and_read("join cat 900"), crowd = List<(Habit, Client)>()
    var dan = visit_and_read("join dan 6000")
    _eve = visit_and_read("join eve 6000")
    var shared_token = dan.skip_to("token ") else panic("dan wasn't seated")
    for number in 0..160 {
      is_away = number % 10 == 9
      if is_away {
        Net.close(ann.socket)
        expect bob.skip_to("dropped ") == "ann held 30s"
      }

      (origin, habit) = visitors[number % visitors.size]
      fake_net.at(origin.address)
      crowd.push((habit, visit_as(habit, number, edit shared_token)))
      for (other_habit, other) in crowd {
        if other_habit is :keeps_typing | :keeps_typing_after_nonsense {
          _ = Net.write_some(other.socket, "\n")
        }
      }

      _ = tasks.sleep(50ms)
      if not is_away { continue }

      fake_net.at(home.address)
      ann = visit("resume {token}\n")
      expect ann.skip_to("resumed ") == "1 ann:1500 bob:1500"
      token = ann.skip_to("token ") else panic("ann got no new token")
    }

    _ = Net.write(cat.socket, "status\n")
    expect cat.skip_to("queued cat ") is not none
  })
}

test "no kind of crowd at their own address keeps a player from coming back" with fake_net {
  origin = each(Origin.all)
  check_returns(origin, [(origin, each(Habit.all))])
}

test "those who wait for room to be told goodbye don't keep a player out of a crowd" with fake_net {
  check_returns(:loopback, [(:loopback, :asks), (:loopback, :leaves_no_room_for_goodbye)])
}

test "no mix of addresses and habits keeps a player from coming back" (
  home: Origin,
  visitors: Visitors,
) with fake_net {
  check_returns(home, visitors)
}

// Padding makes the next line longer, and a `done` after it is as long as a line may be.
table Typed  | text: Str {
  done       | "done\n"
  leave      | "leave\r\n"
  join       | "join ann 900\n"
  status     | "status\n"
  ready      | "ready\n"
  blank      | "\n"
  nonsense   | "help\r\r\n"
  half_typed | "done"
  padding    | padding
}

const padding: Text = " ".repeat(252)

type LastWords = List<Typed> where it.size <= 12

// Returns all that's logged and all that bob and cat hear, if ann sends `text` and closes.
fn outcome_of(text: Str, closes_after: Duration) -> List<Text> {
  // On this network a reset loses what the lobby hasn't read, as if it had never come. So the text
  // has to arrive in one piece. test/closing.stet has the real thing.
  fake_net.Network.set_faults(fake_net.Faults { slow_writes_per_1000: 0 })
  var outcome = List<Text>()

  // A tick could seat ann in a refill, but only if she stayed for it.
  with_small_lobby(128, has_ticks: false, () => {
    var (ann, bob, _) = match_ann_and_bob()
    var others: List<Client> = [bob, visit_and_read("join cat 900")]
    _ = tasks.sleep(100ms)
    Log.lines.clear()
    _ = Net.write(ann.socket, text)
    _ = tasks.sleep(closes_after)
    Net.close(ann.socket)
    for edit other in others {
      while other.skip_to("") is some(line) {
        if not line.starts_with("token ") { outcome.push(line) }
      }
    }

    outcome.extend(Log.lines)
  })

  outcome
}

test "whatever a player sends last, closing at once ends as waiting for the answers does" (
  last_words: LastWords,
) with fake_net {
  text = "ready\nready\n" + last_words.map(typed => typed.text).join("")
  expect outcome_of(text, closes_after: 0s) == outcome_of(text, closes_after: 1s)
}
