// Offers, for new matches and for refills.
import tasks
import server/scenarios { checkpoint, close, wait }
import /src/main {
  cut_token, is_error, receive, receive_ignoring_bands, send, send_ignoring_bands, with_lobby,
  with_ready_check,
}

// Has ann and bob offered a match of two, on connections "a" and "b".
fn offer_to_ann_and_bob() {
  expect send_ignoring_bands("a", "join ann 1500\n") == "queued ann 1500 band 50\n"
  expect send_ignoring_bands("b", "join bob 1520\n") == "queued bob 1520 band 50\noffer 10s\n"
  expect receive_ignoring_bands("a") == "offer 10s\n"
}

// Seats these players at 1500, each on a connection of their own name. Returns their tokens.
fn seat_when_ready(names: [Str]) -> List<Text> {
  for name in names { _ = send_ignoring_bands(name, "join {name} 1500\n") }
  replies = names.map(name => send_ignoring_bands(name, "ready\n"))
  List.filled_by(names.size, at => cut_token(replies[at] + receive_ignoring_bands(names[at])).1)
}

// Bob leaves ann alone in match 1, and 11 seconds later cat is offered his seat. Returns ann's
// token.
fn offer_refill_to_cat() -> Text {
  offer_to_ann_and_bob()
  _ = send_ignoring_bands("a", "ready\n")
  _ = send_ignoring_bands("b", "ready\n")
  token = cut_token(receive_ignoring_bands("a")).1
  _ = send_ignoring_bands("b", "leave\n")
  expect receive_ignoring_bands("a") == "released bob\n"
  wait(11s)
  expect send_ignoring_bands("c", "join cat 1510\n") + receive_ignoring_bands("c")
    == "queued cat 1510 band 50\noffer 10s\n"
  token
}

test "offered players are seated once all of them are ready" with scenarios {
  with_ready_check([], () => {
    offer_to_ann_and_bob()
    expect send_ignoring_bands("a", "ready\n") == "ready 1 of 2\n"
      and receive_ignoring_bands("b") == "ready 1 of 2\n"
    expect send_ignoring_bands("a", "ready\n") == "ready 1 of 2\n"
      and receive_ignoring_bands("b") == ""
    expect send_ignoring_bands("b", "status\n") == "offered 1 of 2\n"

    (to_bob, bobs_token) = cut_token(send_ignoring_bands("b", "ready\n"))
    (to_ann, anns_token) = cut_token(receive_ignoring_bands("a"))
    expect to_bob == "ready 2 of 2\nmatched 1 ann:1500 bob:1520\n" and to_ann == to_bob
    expect anns_token != bobs_token
    expect is_error(send_ignoring_bands("b", "ready\n"), "no_offer")
  })
}

test "without the check, ready is refused and nobody is asked" with scenarios {
  with_lobby([], () => {
    expect is_error(send("a", "ready\n"), "no_offer")
    expect send("a", "join ann 1500\n") == "queued ann 1500 band 50\n"
    expect send("a", "redy\n")
      == "error bad_command the commands are join, ready, resume, status, leave and done\n"
    expect cut_token(send("b", "join bob 1520\n")).0
      == "queued bob 1520 band 50\nmatched 1 ann:1500 bob:1520\n"
    expect cut_token(receive("a")).0 == "matched 1 ann:1500 bob:1520\n"
  })
}

test "an offered player is still waiting, and their band goes on widening" with scenarios {
  with_ready_check(["--max-players", "3"], () => {
    offer_to_ann_and_bob()
    expect is_error(send("c", "join ANN 1500\n"), "name_taken")
    expect send("c", "join cat 1500\n") == "queued cat 1500 band 50\n"
    expect is_error(send("d", "join dan 1500\n"), "lobby_full")
    expect is_error(send("a", "done\n"), "not_seated")
    wait(5s)
    expect send("a", "status\n") == "band 100\noffered 0 of 2\n"
  })
}

test "when an offered player leaves, the other is offered again from their old place"
    with scenarios {
  with_ready_check([], () => {
    offer_to_ann_and_bob()
    expect send_ignoring_bands("c", "join cat 1450\n") == "queued cat 1450 band 50\n"
    expect send_ignoring_bands("d", "join dan 1550\n") == "queued dan 1550 band 50\n"
    since = checkpoint()
    expect send_ignoring_bands("b", "leave\n") == "left\n"
    expect receive_ignoring_bands("a") == "withdrawn\noffer 10s\n"
      and receive_ignoring_bands("c") == "offer 10s\n"
    expect send_ignoring_bands("d", "status\n") == "queued dan 1550 band 50\n"
    expect since.log_lines() == [`info: offer failed reason="left" by="bob"`]
  })
}

test "a drop fails an offer even after an answer, and no seat is held" with scenarios {
  with_ready_check(["--size", "3"], () => {
    since = checkpoint()
    for name in ["ann", "bob", "cat"] { _ = send_ignoring_bands(name, "join {name} 1500\n") }
    expect send_ignoring_bands("ann", "ready\n") == "offer 10s\nready 1 of 3\n"
    expect receive_ignoring_bands("bob") == "offer 10s\nready 1 of 3\n"
      and receive_ignoring_bands("cat") == "ready 1 of 3\n"
    close("ann")
    expect receive_ignoring_bands("bob") == "withdrawn\n"
      and receive_ignoring_bands("cat") == "withdrawn\n"
    expect send_ignoring_bands("bob", "status\n") == "queued bob 1500 band 50\n"
    expect since.log_lines() == [`info: offer failed reason="dropped" by="ann"`]
    expect send_ignoring_bands("ann", "join ann 9000\n") == "queued ann 9000 band 50\n"
  })
}

test "players who answer at once are each counted once, and seated together" with scenarios {
  with_ready_check(["--size", "3"], () => {
    for i in 0..3 { _ = send_ignoring_bands("c{i}", "join p{i} 1500\n") }
    for i in 0..3 { _ = receive_ignoring_bands("c{i}") }
    replies =
      simulate(only: [], () => tasks.map_index(3, i => send_ignoring_bands("c{i}", "ready\n")))
    for i, reply in replies {
      expect cut_token(reply + receive_ignoring_bands("c{i}")).0
        == "ready 1 of 3\nready 2 of 3\nready 3 of 3\nmatched 1 p0:1500 p1:1500 p2:1500\n"
    }
  })
}

test "a player who doesn't answer is out of the queue, and no answer carries over" with scenarios {
  with_ready_check([], () => {
    since = checkpoint()
    offer_to_ann_and_bob()
    _ = send_ignoring_bands("a", "ready\n")
    wait(9s)
    expect receive_ignoring_bands("b") == "ready 1 of 2\n"
    wait(1s)
    expect receive_ignoring_bands("b") == "missed\n"
      and receive_ignoring_bands("a") == "withdrawn\n"
    expect since.log_lines() == [`info: offer failed reason="missed" by="bob"`]
    expect is_error(send_ignoring_bands("b", "ready\n"), "no_offer")
    expect send_ignoring_bands("b", "status\n") == "idle\n"
    expect send_ignoring_bands("a", "status\n") == "queued ann 1500 band 150\n"

    expect send_ignoring_bands("b", "join bob 1520\n") == "queued bob 1520 band 50\noffer 10s\n"
    expect send_ignoring_bands("b", "ready\n") == "ready 1 of 2\n"
    expect cut_token(send_ignoring_bands("a", "ready\n")).0
      == "offer 10s\nready 1 of 2\nready 2 of 2\nmatched 1 ann:1500 bob:1520\n"
  })
}

test "players who were silent for a long offer have a minute to join again" with scenarios {
  with_lobby(["--ready-check", "90s", "--widen-by", "0"], () => {
    since = checkpoint()
    _ = send("a", "join ann 1500\n")
    _ = send("b", "join bob 1520\n")
    wait(145s)
    expect receive("b") == "missed\n"
    expect send("b", "join bob 1520\n") == "queued bob 1520 band 50\n"
    expect since.log_lines() == [`info: offer failed reason="missed" by="ann bob"`]
  })
}

test "only the newcomer is asked in a refill, and the match waits for the answer" with scenarios {
  with_ready_check([], () => {
    _ = offer_refill_to_cat()
    wait(8s)
    expect receive_ignoring_bands("a") == ""
    expect cut_token(send_ignoring_bands("c", "ready\n")).0
      == "ready 1 of 1\nmatched 1 ann:1500 cat:1510\n"
    expect receive_ignoring_bands("a") == "refilled 1 ann:1500 cat:1510\n"
  })
}

test "a refill that fails after the wait has run out is the match's last" with scenarios {
  with_ready_check([], () => {
    _ = offer_refill_to_cat()
    wait(9s)
    expect send_ignoring_bands("d", "join dan 1510\n") == "queued dan 1510 band 50\n"
    wait(1s)
    expect receive_ignoring_bands("c") == "missed\n"
      and receive_ignoring_bands("a") == "cancelled 1\n"
    expect send_ignoring_bands("d", "status\n") == "queued dan 1510 band 50\n"
  })
}

test "a refill that fails before the wait has run out is followed by another" with scenarios {
  with_ready_check([], () => {
    _ = offer_refill_to_cat()
    expect send_ignoring_bands("d", "join dan 1510\n") + receive_ignoring_bands("d")
      == "queued dan 1510 band 50\n"
    _ = send_ignoring_bands("c", "leave\n")
    expect receive_ignoring_bands("d") == "offer 10s\n" and receive_ignoring_bands("a") == ""
  })
}

test "a refill is withdrawn while everyone is away, and resume needs no ready" with scenarios {
  with_ready_check([], () => {
    token = offer_refill_to_cat()
    wait(each(1s, 5s))  // The held seat keeps the match alive even once its wait has run out.
    since = checkpoint()
    close("a")
    expect receive_ignoring_bands("c") == "withdrawn\n"
    expect since.was_logged(`offer failed reason="all_away" by="ann"`)
    wait(1s)
    expect cut_token(send_ignoring_bands("a2", "resume {token}\n")).0 == "resumed 1 ann:1500\n"
    expect receive_ignoring_bands("c") == "offer 10s\n"
  })
}

test "a refill is withdrawn when its match loses another seat, or is finished" with scenarios {
  (command, reason) = each(("leave", "seat_released"), ("done", "match_finished"))
  with_ready_check(["--size", "3"], () => {
    _ = seat_when_ready(["ann", "bob", "cat"])
    _ = send_ignoring_bands("ann", "leave\n")
    expect (
      send_ignoring_bands("dan", "join dan 1500\n") + receive_ignoring_bands("dan")
    ).ends_with("offer 10s\n")
    wait(9s)
    since = checkpoint()
    _ = send_ignoring_bands("bob", "{command}\n")
    expect receive_ignoring_bands("dan") == "withdrawn\n"
    expect since.was_logged("offer failed reason=\"{reason}\" by=\"bob\"")
    wait(10s)
    expect receive_ignoring_bands("cat")
      .ends_with(if command == "done" { "finished bob\n" } else { "cancelled 1\n" })
  })
}

test "a refill outlasts one player's drop, but not the end of their grace" with scenarios {
  with_ready_check(["--size", "3", "--grace", "3s"], () => {
    _ = seat_when_ready(["ann", "bob", "cat"])
    _ = send_ignoring_bands("ann", "leave\n")
    expect (
      send_ignoring_bands("dan", "join dan 1500\n") + receive_ignoring_bands("dan")
    ).ends_with("offer 10s\n")
    since = checkpoint()
    close("bob")
    wait(2s)
    expect receive_ignoring_bands("dan") == ""
    wait(1s)
    expect receive_ignoring_bands("dan") == "withdrawn\n"
    expect since.was_logged(`offer failed reason="seat_released" by="bob"`)
  })
}
