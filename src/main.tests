// These tests run the real main on a simulated network and clock.
import system { FakeEnv }
import tasks
import server/scenarios { checkpoint, close, send_sigterm, wait, write_bytes, write_bytes_until }

fn with_lobby(flags: [Str], scene: fn()) {
  var settings: List<Str> = ["--listen", "127.0.0.1:8090"]
  settings.extend(flags)
  scenarios.run(main, settings: settings, scene)
}

// Sends text on the named connection, and returns what arrives, apart from the greeting.
fn send(connection: Str, text: Str) -> Text {
  reply = write_bytes(connection, text, 200ms).bytes().utf8_lossy()
  if reply.starts_with("welcome ") { reply.cut('\n').1 else "" } else { reply }
}

fn receive(connection: Str) -> Text { send(connection, "") }

fn is_closed(connection: Str) -> Bool { write_bytes(connection, "", 200ms).is_closed() }

// Whether `reply` is one line, which reports this error.
fn is_error(reply: Str, code: Str) -> Bool {
  reply.starts_with("error {code} ") and reply.lines().size == 1
}

// Splits a reply that ends with a token into the lines before it, and the token.
fn cut_token(reply: Str) -> (Text, Text) {
  (before, token) = reply.cut_text("token ")
  (before, (token else panic("no token in {reply}")).trim())
}

// A token as the log shows it after `resume`.
fn hidden(token: Str) -> Text { "*".repeat(token.size) }

// Puts ann and bob in a match of two, on connections "a" and "b", and returns their tokens.
fn match_ann_and_bob() -> (Text, Text) {
  _ = send("a", "join ann 1500\n")
  bobs = cut_token(send("b", "join bob 1520\n")).1
  (cut_token(receive("a")).1, bobs)
}

test "a player joins the queue, and leaves it" with scenarios {
  with_lobby([], () => {
    expect write_bytes("a", "", 1s).bytes().starts_with("welcome ")
    expect send("a", "status\n") == "idle\n"
    expect send("a", "\r\n  join ann  1500\r\n") == "queued ann 1500 band 50\n"
    expect send("a", "status\n") == "queued ann 1500 band 50\n"
    expect is_error(send("a", "join amy 1500\n"), "already_joined")
    expect send("a", "leave\nstatus\n") == "left\nidle\n"
    expect is_error(send("a", "leave\n"), "not_joined")
  })
}

test "a name is taken until its player disconnects" with scenarios {
  with_lobby([], () => {
    _ = send("a", "join ann 1500\n")
    expect is_error(send("b", "join ANN 900\n"), "name_taken")
    close("a")
    wait(100ms)
    expect send("b", "join ANN 900\n") == "queued ANN 900 band 50\n"
  })
}

test "of the clients that ask for one name at once, one gets it" with scenarios {
  with_lobby([], () => {
    replies = simulate(only: [], () => tasks.map_index(3, i => send("c{i}", "join ann 1500\n")))
    expect replies.count(reply => reply == "queued ann 1500 band 50\n") == 1
    expect replies.count(reply => is_error(reply, "name_taken")) == 2
  })
}

test "a line that isn't a command ends only a connection that hasn't joined" with scenarios {
  with_lobby([], () => {
    expect is_error(send("a", "join ann -1\n"), "bad_rating")
    _ = send("a", "join ann 1500\n")
    expect is_error(send("a", "staus\n"), "bad_command")
    expect not is_closed("a")

    reply = write_bytes("b", "hello\njoin bob 1500\n", 1s)
    expect reply.is_closed()
    expect not reply.bytes().contains("queued")
    expect send("c", "{"x".repeat(300)}\n") == "bye too_long\n"
  })
}

test "silence ends only a connection that hasn't joined" with scenarios {
  with_lobby([], () => {
    _ = send("a", "join ann 1500\n")
    _ = send("b", "status\n")
    wait(70s)
    expect receive("b") == "bye idle\n"
    expect not is_closed("a")
  })
}

test "a bad token doesn't cost a player their place" with scenarios {
  with_lobby([], () => {
    _ = send("a", "join ann 1500\n")
    expect is_error(send("a", "resume nonsense\n"), "bad_token")
    expect send("a", "status\n") == "queued ann 1500 band 50\n"
  })
}

test "each line gives a connection that hasn't joined another minute" with scenarios {
  with_lobby([], () => {
    for _ in 0..2 {
      expect send("a", "status\n") == "idle\n"
      wait(59s)
    }

    expect receive("a") == ""
    wait(1s)
    expect receive("a") == "bye idle\n"
  })
}

test "a line of over 256 bytes is a drop, and the seat is held" with scenarios {
  with_lobby([], () => {
    (token, _) = match_ann_and_bob()
    expect send("a", "{"status".pad_end(256)}\n") == "seated 1 ann:1500 bob:1520\n"
    expect send("a", "{"status".pad_end(257)}\n") == "bye too_long\n"
    expect receive("b") == "dropped ann held 30s\n"
    expect send("a2", "resume {token}\n").starts_with("resumed 1 ")
  })
}

test "a minute's stall in the middle of a line is a drop, and the seat is held" with scenarios {
  with_lobby([], () => {
    (token, _) = match_ann_and_bob()
    _ = send("a", "sta")
    wait(59s)
    expect receive("b") == ""
    wait(1s)
    expect receive("b") == "dropped ann held 30s\n"
    expect send("a2", "resume {token}\n").starts_with("resumed 1 ")
  })
}

test "a shutdown doesn't wait for players" with scenarios {
  with_lobby([], () => {
    _ = send("a", "join ann 1500\n")
    since = checkpoint()
    send_sigterm()
    expect since.exit_codes() == [0]
    expect checkpoint().at - since.at < 1000
    expect receive("a") == "bye shutdown\n"
  })
}

test "a waiting player is told each time that their band widens" with scenarios {
  with_lobby(["--max-band", "120"], () => {
    _ = send("a", "join ann 1500\n")
    wait(4s)
    expect receive("a") == ""
    wait(1s)
    expect receive("a") == "band 100\n"

    scenarios.move_clock(-1h)
    wait(20s)
    expect send("a", "status\n") == "band 120\nqueued ann 1500 band 120\n"
  })
}

test "bands are widened ten times a second" with scenarios {
  with_lobby(["--band=0", "--widen-by=1", "--widen-every=100ms", "--max-band=4"], () => {
    heard = write_bytes_until("a", "join ann 1500\n", 1s, reply => reply.bytes().contains("band 4"))
    expect heard.bytes().ends_with("band 0\nband 1\nband 2\nband 3\nband 4\n")
  })
}

test "the options set a band's start, its step, its pace and its ceiling" with scenarios {
  with_lobby(["--band=7", "--widen-by=110", "--widen-every=2s", "--max-band=200"], () => {
    expect send("a", "join ann 1500\n") == "queued ann 1500 band 7\n"
    wait(1500ms)
    expect receive("a") == ""
    wait(300ms)
    expect receive("a") == "band 117\n"
    wait(10s)
    expect receive("a") == "band 200\n"
  })
}

test "--refill-wait sets how long a match waits for a replacement" with scenarios {
  seconds = each(2, 40)
  with_lobby(["--refill-wait", "{seconds}s"], () => {
    _ = match_ann_and_bob()
    _ = send("a", "leave\n")
    wait(1s * seconds - 500ms)
    expect receive("b") == "released ann\n"
    wait(400ms)
    expect receive("b") == "cancelled 1\n"
  })
}

test "the defaults are those that README.md gives"
    with Env = FakeEnv { arguments: ["--listen=127.0.0.1:8090"] } {
  expect cli.read<Options>("lobby").rules() == Rules {
    match_size: 2,
    initial_band: 50,
    widen_by: 50,
    widen_every: 5s,
    max_band: 400,
    grace: 30s,
    refill_wait: 15s,
    ready_check: 0s,
    max_players: 5000,
    max_per_address: 500,
  }
}

test "an option that makes no sense is refused" with scenarios {
  scenarios.run(main, autostart: false, () => {
    flags = each(
      "--band 401",
      "--widen-every 0s",
      "--widen-by=-1",
      "--size 1",
      "--size 33",
      "--size 3 --max-players 2",
      "--max-players 10001",
      "--grace 0s",
      "--ready-check=-1s",
    )
    expect scenarios.run_command("--listen 127.0.0.1:8090 {flags}").exit_code == 2
  })
}

test "a lobby that can't listen exits with a failure" with scenarios {
  with_lobby([], () => {
    expect scenarios.run_command("--listen 127.0.0.1:8090").exit_code == 1
  })
}

test "players who fit are matched at once, and each gets their own token" with scenarios {
  with_lobby([], () => {
    _ = send("a", "join ann 1500\n")
    _ = send("c", "join cat 1601\n")
    (to_bob, bobs_token) = cut_token(send("b", "join bob 1550\n"))
    (to_ann, anns_token) = cut_token(receive("a"))
    expect to_bob == "queued bob 1550 band 50\nmatched 1 ann:1500 bob:1550\n"
    expect to_ann == "matched 1 ann:1500 bob:1550\n"
    expect anns_token != bobs_token
    expect receive("c") == ""

    expect send("a", "status\n") == "seated 1 ann:1500 bob:1550\n"
    expect is_error(send("a", "join amy 1500\n"), "already_joined")
    expect is_error(send("d", "join ann 1500\n"), "name_taken")
  })
}

test "a match waits until both bands are wide enough" with scenarios {
  with_lobby([], () => {
    _ = send("a", "join ann 1500\n")
    wait(11s)
    expect send("b", "join bob 1600\n") == "queued bob 1600 band 50\n"
    wait(4s)
    expect receive("b") == ""
    wait(1s)
    expect cut_token(receive("b")).0 == "band 100\nmatched 1 ann:1500 bob:1600\n"
  })
}

test "of two who fit a newcomer, the one who has waited longer is matched" with scenarios {
  with_lobby([], () => {
    _ = send("a", "join ann 1450\n")
    _ = send("b", "join bob 1501\n")
    expect send("c", "join cat 1500\n").contains("matched 1 ann:1450 cat:1500\n")
  })
}

test "a player who leaves the queue doesn't change the others' order" with scenarios {
  with_lobby([], () => {
    _ = send("x", "join xan 9000\n")
    _ = send("a", "join ann 1450\n")
    _ = send("b", "join bob 1501\n")
    _ = send("x", "leave\n")
    expect send("c", "join cat 1500\n").contains("matched 1 ann:1450 cat:1500\n")
  })
}

test "players who join at once each get one seat, in a full match" with scenarios {
  with_lobby(["--size", "3"], () => {
    _ = simulate(only: [], () => tasks.map_index(7, i => send("c{i}", "join p{i} 1500\n")))
    places = List.filled_by(7, i => {
      _ = receive("c{i}")
      send("c{i}", "status\n")
    })

    expect places.count(place => place.starts_with("seated 1 ")) == 3
    expect places.count(place => place.starts_with("seated 2 ")) == 3
    expect places.count(place => place.starts_with("queued ")) == 1
  })
}

test "a player who leaves a match gives up their seat at once" with scenarios {
  with_lobby([], () => {
    _ = match_ann_and_bob()
    expect send("a", "leave\nstatus\n") == "left\nidle\n"
    expect send("b", "status\n") == "released ann\nseated 1 bob:1520\n"
  })
}

test "a player who reconnects within grace keeps their seat" with scenarios {
  with_lobby([], () => {
    (token, _) = match_ann_and_bob()
    close("a")
    expect receive("b") == "dropped ann held 30s\n"
    expect send("b", "status\n") == "seated 1 ann:1500:held bob:1520\n"
    expect is_error(send("c", "join ann 1500\n"), "name_taken")
    expect send("c", "join cat 1500\n") == "queued cat 1500 band 50\n"

    wait(28s)
    expect cut_token(send("a2", "resume {token}\n")).0 == "resumed 1 ann:1500 bob:1520\n"
    wait(10s)
    expect receive("b") == "returned ann\n"
  })
}

test "a token works once, and the one that replaces it works next" with scenarios {
  with_lobby([], () => {
    (first, _) = match_ann_and_bob()
    close("a")
    second = cut_token(send("a2", "resume {first}\n")).1
    close("a2")
    expect is_error(send("thief", "resume {first}\n"), "bad_token")
    expect send("a3", "resume {second}\n").starts_with("resumed 1 ")
  })
}

test "a token opens only its own seat, and a wrong one ends the connection" with scenarios {
  with_lobby([], () => {
    (anns, bobs) = match_ann_and_bob()
    close("a")
    anns_prefix = anns.cut_last('-').0
    bobs_secret = bobs.cut_last('-').1 else ""
    forged = each("{anns_prefix}-{bobs_secret}", "2{anns[1..]}", "{anns}0", "nonsense")

    reply = write_bytes("thief", "resume {forged}\nresume {anns}\n", 1s)
    expect reply.bytes().ends_with("error bad_token that token is unknown, used or expired\n")
    expect reply.is_closed()
    expect send("a2", "resume {anns}\n").starts_with("resumed 1 ")
  })
}

test "one connection can't take two seats" with scenarios {
  with_lobby([], () => {
    (anns, _) = match_ann_and_bob()
    expect is_error(send("b", "resume {anns}\n"), "already_joined")
    expect send("a2", "resume {anns}\n").starts_with("resumed 1 ")
  })
}

test "a token takes its seat from a connection that still looks alive" with scenarios {
  with_lobby([], () => {
    (token, _) = match_ann_and_bob()
    expect send("a2", "resume {token}\n").starts_with("resumed 1 ")
    reply = write_bytes("a", "", 1s)
    expect reply.bytes() == "bye replaced\n"
    expect reply.is_closed()

    close("a")
    wait(5s)
    expect send("b", "status\n") == "seated 1 ann:1500 bob:1520\n"
  })
}

test "of the clients that present one token at once, one gets the seat" with scenarios {
  with_lobby([], () => {
    (token, _) = match_ann_and_bob()
    close("a")
    replies = simulate(only: [], () => tasks.map_index(3, i => send("c{i}", "resume {token}\n")))
    expect replies.count(reply => reply.starts_with("resumed 1 ")) == 1
    expect replies.count(reply => is_error(reply, "bad_token")) == 2
  })
}

test "after grace the seat and the name are released" with scenarios {
  with_lobby(["--grace", "10s"], () => {
    (token, _) = match_ann_and_bob()
    close("a")
    wait(11s)
    expect receive("b") == "dropped ann held 10s\nreleased ann\n"
    expect is_error(send("a2", "resume {token}\n"), "bad_token")
    expect send("a3", "join ann 900\n") == "queued ann 900 band 50\n"
  })
}

test "a released seat goes to a waiting player who fits, and the old token is dead" with scenarios {
  with_lobby(["--widen-by", "0"], () => {
    (token, _) = match_ann_and_bob()
    close("a")
    _ = send("d", "join dan 1460\n")
    _ = send("c", "join cat 1570\n")
    wait(28s)
    expect receive("c") == ""

    wait(2s)
    expect cut_token(receive("c")).0 == "matched 1 bob:1520 cat:1570\n"
    expect receive("b") == "dropped ann held 30s\nreleased ann\nrefilled 1 bob:1520 cat:1570\n"
    expect is_error(send("a2", "resume {token}\n"), "bad_token")
    wait(20s)
    expect receive("b") == "" and receive("d") == ""
  })
}

test "a match that nobody refills is cancelled, and its players may join again" with scenarios {
  with_lobby([], () => {
    (_, token) = match_ann_and_bob()
    _ = send("a", "leave\n")
    wait(14s)
    expect receive("b") == "released ann\n"
    wait(1s)
    expect receive("b") == "cancelled 1\n"
    expect is_error(send("b2", "resume {token}\n"), "bad_token")
    expect send("b", "join bob 1520\n") == "queued bob 1520 band 50\n"
  })
}

test "a match isn't cancelled or refilled around a player who is away" with scenarios {
  with_lobby(["--widen-by", "0"], () => {
    (_, token) = match_ann_and_bob()
    close("b")
    _ = send("a", "leave\n")
    _ = send("c", "join cat 1520\n")
    wait(25s)
    expect receive("c") == ""
    expect send("b2", "resume {token}\n").starts_with("resumed 1 bob:1520\n")
    expect receive("c").starts_with("matched 1 bob:1520 cat:1520\n")
  })
}

test "a player whose band widens refills a match before they form a new one" with scenarios {
  with_lobby(["--max-band", "100"], () => {
    _ = send("a", "join ann 1420\n")
    _ = send("b", "join bob 1500\n")
    _ = send("d", "join dan 1660\n")
    wait(6s)
    expect send("a", "leave\n").contains("matched 1 ann:1420 bob:1500\n")

    // The others' bands are 100 by now. Once cat's is too, she fits both bob and dan.
    expect send("c", "join cat 1580\n") == "queued cat 1580 band 50\n"
    wait(6s)
    expect cut_token(receive("c")).0 == "band 100\nmatched 1 bob:1500 cat:1580\n"
    expect receive("d") == "band 100\n"
  })
}

test "a newcomer who can form a match at once doesn't wait for a refill" with scenarios {
  with_lobby([], () => {
    _ = match_ann_and_bob()
    _ = send("a", "leave\n")
    _ = send("d", "join dan 1600\n")
    expect send("c", "join cat 1560\n").contains("matched 2 cat:1560 dan:1600\n")
  })
}

test "of two matches that a player could refill, the older one gets them" with scenarios {
  with_lobby([], () => {
    for name in ["ann", "bob", "cat", "dan"] { _ = send(name, "join {name} 1500\n") }
    for name in ["cat", "ann"] { _ = send(name, "leave\n") }
    reply = send("eve", "join eve 1500\n") + receive("eve")
    expect reply.contains("matched 1 bob:1500 eve:1500\n")
  })
}

test "two empty seats are refilled together" with scenarios {
  with_lobby(["--size", "3"], () => {
    for name in ["ann", "bob", "cat"] { _ = send(name, "join {name} 1500\n") }
    for name in ["ann", "bob"] { _ = send(name, "leave\n") }
    _ = send("dan", "join dan 1500\n")
    expect receive("dan") == ""
    _ = send("eve", "join eve 1500\n")
    expect receive("dan").starts_with("matched 1 cat:1500 dan:1500 eve:1500\n")
  })
}

test "a finished match is neither refilled nor cancelled, and still holds seats" with scenarios {
  with_lobby(["--widen-by", "0"], () => {
    since = checkpoint()
    (_, token) = match_ann_and_bob()
    expect send("a", "done\n") == "left\n"
    expect is_error(send("a", "done\n"), "not_seated")
    _ = send("a", "join ann 1500\n")
    wait(20s)
    expect receive("a") == ""
    expect receive("b") == "finished ann\n"
    expect since.was_logged(`player finished match=1 player="ann"`)

    close("b")
    expect send("b2", "resume {token}\n").starts_with("resumed 1 bob:1520\n")
    expect send("b2", "done\njoin bob 1520\n").contains("matched 2 ann:1500 bob:1520\n")
  })
}

test "matches, drops and reconnects are logged" with scenarios {
  with_lobby([], () => {
    since = checkpoint()
    (token, _) = match_ann_and_bob()
    close("a")
    wait(1s)
    _ = send("a2", "resume {token}\n")
    _ = send("thief", "resume {token}\n")
    _ = send("a2", "leave\n")
    _ = send("c", "join cat 1500\n")
    _ = send("b", "leave\n")
    wait(16s)
    expect since.log_lines() == [
      `info: match formed match=1 players="ann:1500 bob:1520"`,
      `info: player dropped match=1 player="ann"`,
      `info: player reconnected match=1 player="ann"`,
      "warn: command refused code=\"bad_token\" line=\"resume {hidden(token)}\"",
      `info: seat released match=1 player="ann"`,
      `info: match refilled match=1 players="bob:1520 cat:1500"`,
      `info: seat released match=1 player="bob"`,
      `info: match cancelled match=1`,
    ]
  })
}

test "a token reaches neither the log nor anyone else, wherever it's typed" with scenarios {
  with_lobby([], () => {
    since = checkpoint()
    (token, _) = match_ann_and_bob()
    secret = token.cut_last('-').1 else panic("a token ends with its secret")
    lines = [
      token,
      "join {secret} 1500",
      "join cat {token}",
      "resume {token} now",
      "resume 9{token}",
    ]

    var heard = ""
    for at, line in lines {
      heard += send("a", "{line}\n") + send("stranger{at}", "{line}\n")
    }

    close("a")
    heard += send("a2", "resume {token}\n") + send("thief", "resume {token}\n")
    heard += send("b", "status\n")

    expect heard.contains("resumed 1 ") and since.places_reached("ann") == [:log]
    expect not heard.contains(secret)
    expect since.places_reached(secret) == [] and not since.output().contains(secret)
  })
}

test "a full lobby refuses a newcomer, but not a player who comes back" with scenarios {
  (flag, code) = each(("--max-players", "lobby_full"), ("--max-per-address", "address_full"))
  with_lobby([flag, "2"], () => {
    (token, _) = match_ann_and_bob()
    close("a")
    expect is_error(send("c", "join cat 900\n"), code)
    expect send("a2", "resume {token}\ndone\n").starts_with("resumed 1 ")
    expect send("c", "join cat 900\n") == "queued cat 900 band 50\n"
  })
}

test "a lobby counts those who wait toward both of its limits" with scenarios {
  (flag, code) = each(("--max-players", "lobby_full"), ("--max-per-address", "address_full"))
  with_lobby([flag, "2"], () => {
    _ = send("a", "join ann 1500\n")
    _ = send("b", "join bob 9000\n")
    expect is_error(send("c", "join cat 900\n"), code)
    _ = send("a", "leave\n")
    expect send("c", "join cat 900\n") == "queued cat 900 band 50\n"
  })
}

test "a player who was silent in a cancelled match has a minute to join again" with scenarios {
  with_lobby([], () => {
    _ = match_ann_and_bob()
    wait(60s)
    _ = send("a", "leave\n")
    wait(70s)
    expect receive("b") == "released ann\ncancelled 1\n"
    wait(10s)
    expect receive("b") == "bye idle\n"
  })
}

test "a match that everyone abandons is cancelled at once" with scenarios {
  with_lobby([], () => {
    _ = match_ann_and_bob()
    since = checkpoint()
    for connection in ["a", "b"] { close(connection) }
    wait(31s)
    expect since.was_logged("match cancelled match=1")
  })
}

test "a player who repeats a bad token doesn't flood the log" with scenarios {
  with_lobby([], () => {
    _ = send("a", "join ann 1500\n")
    since = checkpoint()
    _ = send("a", "resume x\n".repeat(1000))
    expect 0 < since.log_lines().size <= 10
  })
}

test "whichever commands a connection repeats, it logs at most 50 lines a second" with scenarios {
  set_time_limit(120s)
  commands = ["join NAME 1500", "leave", "done", "status", "resume 1-1-{"0".repeat(32)}", "what"]
  pair = "{commands[each(0..commands.size)]}\n{commands[each(0..commands.size)]}\n"
  with_lobby([], () => {
    floods = List.filled_by(3, i => "join NAME 1500\n{pair.repeat(200)}".replace("NAME", "p{i}"))
    since = checkpoint()
    _ = simulate(only: [], () => tasks.map_index(floods.size, i => send("c{i}", floods[i])))
    seconds = (checkpoint().at - since.at).ceil_div(1000)
    expect since.log_lines().size <= floods.size * 50 * seconds
  })
}

test "only the commands that are logged are slowed, and each is still answered" with scenarios {
  with_lobby([], () => {
    _ = send("a", "join ann 1500\n")
    expect send("a", "status\n".repeat(500)).lines().size == 500

    reply = write_bytes("a", "resume x\n".repeat(20), 1100ms).bytes().utf8_lossy()
    expect reply.lines().size == 20
  })
}

test "a drop is noticed while the connection still has commands waiting" with scenarios {
  with_lobby([], () => {
    _ = match_ann_and_bob()
    _ = send("a", "resume x\n".repeat(1000))
    close("a")
    wait(200ms)
    expect receive("b") == "dropped ann held 30s\n"
  })
}

// Sends text and closes, without waiting for any answer.
fn send_and_close(connection: Str, text: Str) {
  _ = write_bytes(connection, text, 0ms)
  close(connection)
}

test "a done counts if its sender closes at once, so nobody is seated in their place"
    with scenarios {
  with_lobby(["--grace", "1s"], () => {
    _ = match_ann_and_bob()
    send_and_close("a", "ready\nready\ndone\n")
    expect send("c", "join cat 1500\n") == "queued cat 1500 band 50\n"
    wait(2s)
    expect receive("b") == "finished ann\n"
    expect send("c", "status\n") == "queued cat 1500 band 50\n"
  })
}

test "a leave counts if its sender closes at once, and a half-typed line doesn't" with scenarios {
  (text, heard) = each(
    ("ready\nready\nleave\n", "released ann\n"),
    ("done", "dropped ann held 1s\n"),
    ("ready\nready\ndone", "dropped ann held 1s\n"),
  )
  with_lobby(["--grace", "1s"], () => {
    _ = match_ann_and_bob()
    send_and_close("a", text)
    wait(200ms)
    expect receive("b") == heard
  })
}

test "a connection that has broken is heard for 32 more lines, and no further" with scenarios {
  (count, heard) = each((31, "finished ann\n"), (32, "dropped ann held 30s\n"))
  with_lobby([], () => {
    _ = match_ann_and_bob()

    // The lobby finds that the connection is broken when it answers the second line.
    send_and_close("a", "{"ready\n".repeat(2 + count)}done\n")
    expect receive("b") == heard
  })
}

test "a stranger who closes at once still gets only one guess at a token" with scenarios {
  with_lobby([], () => {
    (token, _) = match_ann_and_bob()
    send_and_close("thief", "ready\nready\nresume nonsense\nresume {token}\n")
    wait(1s)
    expect send("a", "status\n") == "seated 1 ann:1500 bob:1520\n"
  })
}

fn with_ready_check(flags: [Str], scene: fn()) {
  var settings: List<Str> = ["--ready-check", "10s"]
  settings.extend(flags)
  with_lobby(settings, scene)
}

// Like `send`, but leaves out the lines that say that a band has widened.
fn send_ignoring_bands(connection: Str, text: Str) -> Text {
  lines = send(connection, text).lines().filter(line => not line.starts_with("band "))
  lines.map(line => "{line}\n").join("")
}

fn receive_ignoring_bands(connection: Str) -> Text { send_ignoring_bands(connection, "") }

// Has ann and bob offered a match of two, on connections "a" and "b".
fn offer_to_ann_and_bob() {
  expect send_ignoring_bands("a", "join ann 1500\n") == "queued ann 1500 band 50\n"
  expect send_ignoring_bands("b", "join bob 1520\n") == "queued bob 1520 band 50\noffer 10s\n"
  expect receive_ignoring_bands("a") == "offer 10s\n"
}

test "offered players are seated once all of them are ready" with scenarios {
  with_ready_check([], () => {
    offer_to_ann_and_bob()
    expect send_ignoring_bands("a", "ready\n") == "ready 1 of 2\n"
      and receive_ignoring_bands("b") == "ready 1 of 2\n"
    expect send_ignoring_bands("a", "ready\n") == "ready 1 of 2\n"
      and receive_ignoring_bands("b") == ""
    expect send_ignoring_bands("b", "status\n") == "offered 1 of 2\n"

    (to_bob, bobs_token) = cut_token(send_ignoring_bands("b", "ready\n"))
    (to_ann, anns_token) = cut_token(receive_ignoring_bands("a"))
    expect to_bob == "ready 2 of 2\nmatched 1 ann:1500 bob:1520\n" and to_ann == to_bob
    expect anns_token != bobs_token
    expect is_error(send_ignoring_bands("b", "ready\n"), "no_offer")
  })
}

test "without the check, ready is refused and nobody is asked" with scenarios {
  with_lobby([], () => {
    expect is_error(send("a", "ready\n"), "no_offer")
    expect send("a", "join ann 1500\n") == "queued ann 1500 band 50\n"
    expect send("a", "redy\n")
      == "error bad_command the commands are join, ready, resume, status, leave and done\n"
    expect cut_token(send("b", "join bob 1520\n")).0
      == "queued bob 1520 band 50\nmatched 1 ann:1500 bob:1520\n"
    expect cut_token(receive("a")).0 == "matched 1 ann:1500 bob:1520\n"
  })
}

test "an offered player is still waiting, and their band goes on widening" with scenarios {
  with_ready_check(["--max-players", "3"], () => {
    offer_to_ann_and_bob()
    expect is_error(send("c", "join ANN 1500\n"), "name_taken")
    expect send("c", "join cat 1500\n") == "queued cat 1500 band 50\n"
    expect is_error(send("d", "join dan 1500\n"), "lobby_full")
    expect is_error(send("a", "done\n"), "not_seated")
    wait(5s)
    expect send("a", "status\n") == "band 100\noffered 0 of 2\n"
  })
}

test "when an offered player leaves, the other is offered again from their old place"
    with scenarios {
  with_ready_check([], () => {
    offer_to_ann_and_bob()
    expect send_ignoring_bands("c", "join cat 1450\n") == "queued cat 1450 band 50\n"
    expect send_ignoring_bands("d", "join dan 1550\n") == "queued dan 1550 band 50\n"
    since = checkpoint()
    expect send_ignoring_bands("b", "leave\n") == "left\n"
    expect receive_ignoring_bands("a") == "withdrawn\noffer 10s\n"
      and receive_ignoring_bands("c") == "offer 10s\n"
    expect send_ignoring_bands("d", "status\n") == "queued dan 1550 band 50\n"
    expect since.log_lines() == [`info: offer failed reason="left" by="bob"`]
  })
}

test "a drop fails an offer even after an answer, and no seat is held" with scenarios {
  with_ready_check(["--size", "3"], () => {
    since = checkpoint()
    for name in ["ann", "bob", "cat"] { _ = send_ignoring_bands(name, "join {name} 1500\n") }
    expect send_ignoring_bands("ann", "ready\n") == "offer 10s\nready 1 of 3\n"
    expect receive_ignoring_bands("bob") == "offer 10s\nready 1 of 3\n"
      and receive_ignoring_bands("cat") == "ready 1 of 3\n"
    close("ann")
    expect receive_ignoring_bands("bob") == "withdrawn\n"
      and receive_ignoring_bands("cat") == "withdrawn\n"
    expect send_ignoring_bands("bob", "status\n") == "queued bob 1500 band 50\n"
    expect since.log_lines() == [`info: offer failed reason="dropped" by="ann"`]
    expect send_ignoring_bands("ann", "join ann 9000\n") == "queued ann 9000 band 50\n"
  })
}

test "players who answer at once are each counted once, and seated together" with scenarios {
  with_ready_check(["--size", "3"], () => {
    for i in 0..3 { _ = send_ignoring_bands("c{i}", "join p{i} 1500\n") }
    for i in 0..3 { _ = receive_ignoring_bands("c{i}") }
    replies =
      simulate(only: [], () => tasks.map_index(3, i => send_ignoring_bands("c{i}", "ready\n")))
    for i, reply in replies {
      expect cut_token(reply + receive_ignoring_bands("c{i}")).0
        == "ready 1 of 3\nready 2 of 3\nready 3 of 3\nmatched 1 p0:1500 p1:1500 p2:1500\n"
    }
  })
}

test "a player who doesn't answer is out of the queue, and no answer carries over" with scenarios {
  with_ready_check([], () => {
    since = checkpoint()
    offer_to_ann_and_bob()
    _ = send_ignoring_bands("a", "ready\n")
    wait(9s)
    expect receive_ignoring_bands("b") == "ready 1 of 2\n"
    wait(1s)
    expect receive_ignoring_bands("b") == "missed\n"
      and receive_ignoring_bands("a") == "withdrawn\n"
    expect since.log_lines() == [`info: offer failed reason="missed" by="bob"`]
    expect is_error(send_ignoring_bands("b", "ready\n"), "no_offer")
    expect send_ignoring_bands("b", "status\n") == "idle\n"
    expect send_ignoring_bands("a", "status\n") == "queued ann 1500 band 150\n"

    expect send_ignoring_bands("b", "join bob 1520\n") == "queued bob 1520 band 50\noffer 10s\n"
    expect send_ignoring_bands("b", "ready\n") == "ready 1 of 2\n"
    expect cut_token(send_ignoring_bands("a", "ready\n")).0
      == "offer 10s\nready 1 of 2\nready 2 of 2\nmatched 1 ann:1500 bob:1520\n"
  })
}

test "players who were silent for a long offer have a minute to join again" with scenarios {
  with_lobby(["--ready-check", "90s", "--widen-by", "0"], () => {
    since = checkpoint()
    _ = send("a", "join ann 1500\n")
    _ = send("b", "join bob 1520\n")
    wait(145s)
    expect receive("b") == "missed\n"
    expect send("b", "join bob 1520\n") == "queued bob 1520 band 50\n"
    expect since.log_lines() == [`info: offer failed reason="missed" by="ann bob"`]
  })
}

test "a ready that waits behind pauses answers an offer that's made meanwhile" with scenarios {
  with_ready_check([], () => {
    _ = send_ignoring_bands("a", "join ann 1500\n{"ready\n".repeat(20)}")
    _ = send_ignoring_bands("b", "join bob 1520\n")
    wait(1s)
    expect cut_token(send_ignoring_bands("b", "ready\n")).0
      .ends_with("ready 2 of 2\nmatched 1 ann:1500 bob:1520\n")
  })
}

// Seats these players at 1500, each on a connection of their own name. Returns their tokens.
fn seat_when_ready(names: [Str]) -> List<Text> {
  for name in names { _ = send_ignoring_bands(name, "join {name} 1500\n") }
  replies = names.map(name => send_ignoring_bands(name, "ready\n"))
  List.filled_by(names.size, at => cut_token(replies[at] + receive_ignoring_bands(names[at])).1)
}

// Bob leaves ann alone in match 1, and 11 seconds later cat is offered his seat. Returns ann's
// token.
fn offer_refill_to_cat() -> Text {
  offer_to_ann_and_bob()
  _ = send_ignoring_bands("a", "ready\n")
  _ = send_ignoring_bands("b", "ready\n")
  token = cut_token(receive_ignoring_bands("a")).1
  _ = send_ignoring_bands("b", "leave\n")
  expect receive_ignoring_bands("a") == "released bob\n"
  wait(11s)
  expect send_ignoring_bands("c", "join cat 1510\n") + receive_ignoring_bands("c")
    == "queued cat 1510 band 50\noffer 10s\n"
  token
}

test "only the newcomer is asked in a refill, and the match waits for the answer" with scenarios {
  with_ready_check([], () => {
    _ = offer_refill_to_cat()
    wait(8s)
    expect receive_ignoring_bands("a") == ""
    expect cut_token(send_ignoring_bands("c", "ready\n")).0
      == "ready 1 of 1\nmatched 1 ann:1500 cat:1510\n"
    expect receive_ignoring_bands("a") == "refilled 1 ann:1500 cat:1510\n"
  })
}

test "a refill that fails after the wait has run out is the match's last" with scenarios {
  with_ready_check([], () => {
    _ = offer_refill_to_cat()
    wait(9s)
    expect send_ignoring_bands("d", "join dan 1510\n") == "queued dan 1510 band 50\n"
    wait(1s)
    expect receive_ignoring_bands("c") == "missed\n"
      and receive_ignoring_bands("a") == "cancelled 1\n"
    expect send_ignoring_bands("d", "status\n") == "queued dan 1510 band 50\n"
  })
}

test "a refill that fails before the wait has run out is followed by another" with scenarios {
  with_ready_check([], () => {
    _ = offer_refill_to_cat()
    expect send_ignoring_bands("d", "join dan 1510\n") + receive_ignoring_bands("d")
      == "queued dan 1510 band 50\n"
    _ = send_ignoring_bands("c", "leave\n")
    expect receive_ignoring_bands("d") == "offer 10s\n" and receive_ignoring_bands("a") == ""
  })
}

test "a refill is withdrawn while everyone is away, and resume needs no ready" with scenarios {
  with_ready_check([], () => {
    token = offer_refill_to_cat()
    wait(each(1s, 5s))  // The held seat keeps the match alive even once its wait has run out.
    since = checkpoint()
    close("a")
    expect receive_ignoring_bands("c") == "withdrawn\n"
    expect since.was_logged(`offer failed reason="all_away" by="ann"`)
    wait(1s)
    expect cut_token(send_ignoring_bands("a2", "resume {token}\n")).0 == "resumed 1 ann:1500\n"
    expect receive_ignoring_bands("c") == "offer 10s\n"
  })
}

test "a refill is withdrawn when its match loses another seat, or is finished" with scenarios {
  (command, reason) = each(("leave", "seat_released"), ("done", "match_finished"))
  with_ready_check(["--size", "3"], () => {
    _ = seat_when_ready(["ann", "bob", "cat"])
    _ = send_ignoring_bands("ann", "leave\n")
    expect (
      send_ignoring_bands("dan", "join dan 1500\n") + receive_ignoring_bands("dan")
    ).ends_with("offer 10s\n")
    wait(9s)
    since = checkpoint()
    _ = send_ignoring_bands("bob", "{command}\n")
    expect receive_ignoring_bands("dan") == "withdrawn\n"
    expect since.was_logged("offer failed reason=\"{reason}\" by=\"bob\"")
    wait(10s)
    expect receive_ignoring_bands("cat")
      .ends_with(if command == "done" { "finished bob\n" } else { "cancelled 1\n" })
  })
}

test "a refill outlasts one player's drop, but not the end of their grace" with scenarios {
  with_ready_check(["--size", "3", "--grace", "3s"], () => {
    _ = seat_when_ready(["ann", "bob", "cat"])
    _ = send_ignoring_bands("ann", "leave\n")
    expect (
      send_ignoring_bands("dan", "join dan 1500\n") + receive_ignoring_bands("dan")
    ).ends_with("offer 10s\n")
    since = checkpoint()
    close("bob")
    wait(2s)
    expect receive_ignoring_bands("dan") == ""
    wait(1s)
    expect receive_ignoring_bands("dan") == "withdrawn\n"
    expect since.was_logged(`offer failed reason="seat_released" by="bob"`)
  })
}

test "a refused command is logged, and one that's accepted isn't" with scenarios {
  with_lobby([], () => {
    since = checkpoint()
    expect is_error(send("a", "join ann 1500.5\n"), "bad_rating")
    expect send("a", "join ann 1500\n") == "queued ann 1500 band 50\n"
    expect since.log_lines() == [`warn: command refused code="bad_rating" line="join ann 1500.5"`]
  })
}

test "a waiting player's refused line is logged with their name and its spaces" with scenarios {
  with_lobby([], () => {
    since = checkpoint()
    _ = send("a", "join ann 1500\n")
    expect is_error(send("a", "join  ann 1600\r\n"), "already_joined")
    expect send("a", "status\n") == "queued ann 1500 band 50\n"
    expect since.log_lines()
      == [`warn: command refused code="already_joined" player="ann" line="join  ann 1600"`]
  })
}

test "a name that's refused isn't logged as the player" with scenarios {
  with_lobby([], () => {
    since = checkpoint()
    _ = send("a", "join ann 1500\n")
    expect is_error(send("b", "join ANN 1500\n"), "name_taken")
    expect since.log_lines() == [`warn: command refused code="name_taken" line="join ANN 1500"`]
  })
}

test "a refusal that closes the connection is logged, and no line after it" with scenarios {
  with_lobby([], () => {
    since = checkpoint()
    _ = receive("a")
    reply = write_bytes("a", each("help\n", "help\nleave\n"), 200ms)
    expect is_error(reply.bytes().utf8_lossy(), "bad_command") and reply.is_closed()
    expect since.log_lines() == [`warn: command refused code="bad_command" line="help"`]
  })
}

test "a seated player's unprintable bytes are logged as question marks" with scenarios {
  with_lobby([], () => {
    _ = match_ann_and_bob()
    since = checkpoint()
    reply = write_bytes("b", concat(["sta", [0x1b], "tus", [0xff], "\n"]), 200ms)
    expect is_error(reply.bytes().utf8_lossy(), "bad_command")
    expect send("b", "status\n") == "seated 1 ann:1500 bob:1520\n"
    expect receive("a") == ""
    expect since.log_lines()
      == [`warn: command refused code="bad_command" player="bob" line="sta?tus?"`]
  })
}

test "an offered player is named in a refusal, until they leave" with scenarios {
  with_ready_check([], () => {
    since = checkpoint()
    for name in ["ann", "bob"] { _ = send_ignoring_bands(name, "join {name} 1500\n") }
    _ = send_ignoring_bands("ann", "done\n")
    _ = send_ignoring_bands("bob", "leave\nleave\n")
    expect since.log_lines() == [
      `warn: command refused code="not_seated" player="ann" line="done"`,
      `info: offer failed reason="left" by="bob"`,
      `warn: command refused code="not_joined" line="leave"`,
    ]
  })
}

test "neither a blank line nor one that's too long is logged" with scenarios {
  with_lobby([], () => {
    since = checkpoint()
    expect send("a", "\nstatus\n{"x".repeat(300)}\n") == "idle\nbye too_long\n"
    expect since.log_lines() == []
  })
}

test "a line's quotes and backslashes can't forge a field, and the longest is whole"
    with scenarios {
  (line, logged) = each(
    (`x" player="bob\`, `x\x22 player=\x22bob\x5c`),
    (" x\r\r", " x?"),
    (`"`.repeat(256), `\x22`.repeat(256)),
  )
  with_lobby([], () => {
    since = checkpoint()
    _ = send("a", "{line}\n")
    expect since.log_lines() == ["warn: command refused code=\"bad_command\" line=\"{logged}\""]
  })
}

test "a token that still works is hidden when its line is refused" with scenarios {
  with_lobby([], () => {
    (token, _) = match_ann_and_bob()
    since = checkpoint()
    _ = send("b", "resume {token}\n")
    _ = send("c", "RESUME {token}\n")
    expect since.log_lines() == [
      "warn: command refused code=\"already_joined\" player=\"bob\" line=\"resume {hidden(token)}\"",
      "warn: command refused code=\"bad_command\" line=\"RESUME {hidden(token)}\"",
    ]

    expect send("a2", "resume {token}\n").starts_with("resumed 1 ")
  })
}

test "nothing after a refused resume is logged, however the token is written" with scenarios {
  (line, code, logged) = each(
    ("resume MS0xLTJkM2UzMmE4", "bad_token", "resume ****************"),
    ("  RESUME 1-1-d3fc 8588", "bad_command", "  RESUME ******** ****"),
    ("resum 1-1-{"ab12".repeat(8)}", "bad_command", "resum 1-1-{"*".repeat(32)}"),
  )
  with_lobby([], () => {
    since = checkpoint()
    expect is_error(send("a", "{line}\n"), code)
    expect since.log_lines() == ["warn: command refused code=\"{code}\" line=\"{logged}\""]
  })
}

test "players who are refused at once each get a line and a pause for every refusal"
    with scenarios {
  with_lobby([], () => {
    for i in 0..3 { _ = send("c{i}", "join p{i} {1000 * i}\n") }
    since = checkpoint()
    replies = simulate(only: [], () => tasks.map_index(3, i => send("c{i}", "done\n".repeat(20))))
    expect replies.all(reply => reply.lines().size <= 7)  // `send` listens for 300 ms.

    wait(1s)
    expect since.log_lines().size == 60
    for i in 0..3 {
      expected = "warn: command refused code=\"not_seated\" player=\"p{i}\" line=\"done\""
      expect since.log_lines().count(line => line == expected) == 20
    }
  })
}

test "tabs separate words, a rating may have leading zeros, and a command is in lower case"
    with scenarios {
  with_lobby([], () => {
    since = checkpoint()
    expect send("a", "join\tann\t01500\n") == "queued ann 1500 band 50\n"
    _ = receive("b")
    reply = write_bytes("b", "JOIN bob 1500\n", 200ms)
    expect is_error(reply.bytes().utf8_lossy(), "bad_command") and reply.is_closed()
    expect is_error(send("c", "\tresume nonsense\n"), "bad_token")
    expect since.was_logged(`line="?resume nonsense"`)
  })
}

test "a roster has capitals first, in the answer and in the log" with scenarios {
  with_lobby([], () => {
    since = checkpoint()
    _ = send("b", "join bob 1500\n")
    expect cut_token(send("z", "join Zed 1500\n")).0
      == "queued Zed 1500 band 50\nmatched 1 Zed:1500 bob:1500\n"
    expect cut_token(receive("b")).0 == "matched 1 Zed:1500 bob:1500\n"
    expect since.was_logged(`players="Zed:1500 bob:1500"`)
  })
}

// Seats these players at 1500, each on a connection of their own name. Returns their tokens.
fn seat(names: [Str]) -> List<Text> {
  replies = names.map(name => send(name, "join {name} 1500\n"))
  List.filled_by(names.size, at => cut_token(replies[at] + receive(names[at])).1)
}

test "a token works in capitals, and replacing a connection isn't a drop" with scenarios {
  with_lobby([], () => {
    anns = seat(["ann", "bob"])[0]
    since = checkpoint()
    (reply, token) = cut_token(send("ann2", "resume {anns.upper_ascii()}\n"))
    expect reply == "resumed 1 ann:1500 bob:1500\n" and token.starts_with("1-3-")
    expect receive("ann") == "bye replaced\n" and receive("bob") == ""
    expect since.log_lines() == [`info: player reconnected match=1 player="ann"`]
  })
}

test "a player may refill the match that they just left" with scenarios {
  with_lobby([], () => {
    _ = seat(["ann", "bob"])
    expect send("ann", "leave\n") == "left\n"
    wait(200ms)
    (reply, token) = cut_token(send("ann", "join ann 1500\n") + receive("ann"))
    expect reply == "queued ann 1500 band 50\nmatched 1 ann:1500 bob:1500\n"
    expect token.starts_with("1-3-")
    expect receive("bob") == "released ann\nrefilled 1 ann:1500 bob:1500\n"
  })
}

test "with no refill wait, a match is still refilled if someone is already waiting" with scenarios {
  with_lobby(["--refill-wait", "0s"], () => {
    _ = seat(["ann", "bob"])
    _ = send("cat", "join cat 1500\n")
    _ = send("ann", "leave\n")
    wait(100ms)
    expect receive("bob") == "released ann\nrefilled 1 bob:1500 cat:1500\n"
    _ = send("cat", "leave\n")
    wait(100ms)
    expect receive("bob") == "released cat\ncancelled 1\n"
  })
}

test "a held seat puts a cancellation off only until its player is back" with scenarios {
  with_lobby(["--size", "3", "--refill-wait", "1s"], () => {
    anns = seat(["ann", "bob", "cat"])[0]
    close("ann")
    wait(10ms)
    _ = send("bob", "leave\n")
    wait(2s)
    expect receive("cat") == "dropped ann held 30s\nreleased bob\n"

    reply = send("ann2", "resume {anns}\n") + receive("ann2")
    expect reply.lines() is ["resumed 1 ann:1500 cat:1500", token_line, "cancelled 1"]
      and token_line.starts_with("token ")
    expect receive("cat") == "returned ann\ncancelled 1\n"
  })
}

test "a join with several faults is refused for the first of them" with scenarios {
  (max_players, code) = each(("2", "lobby_full"), ("5000", "address_full"))
  with_lobby(["--max-players", max_players, "--max-per-address", "2"], () => {
    _ = send("a", "join ann 1500\n")
    _ = send("b", "join bob 9000\n")
    expect is_error(send("a", "join a:b x\n"), "bad_name")
    expect is_error(send("a", "join bob 1\n"), "already_joined")
    _ = receive("c")
    reply = write_bytes("c", "join ann 1500\n", 200ms)
    expect is_error(reply.bytes().utf8_lossy(), code) and not reply.is_closed()
    expect not is_closed("c")
  })
}
