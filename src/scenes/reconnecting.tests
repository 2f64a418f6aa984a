// Held seats, and the tokens that take them back.
import tasks
import server/scenarios { checkpoint, close, wait, write_bytes }
import /src/main { cut_token, is_error, match_ann_and_bob, receive, seat, send, with_lobby }

test "README.md's first example runs as it's shown" with scenarios {
  with_lobby([], () => {
    expect write_bytes("a", "join ann 1500\n", 200ms).bytes()
      == "welcome send join NAME RATING, or resume TOKEN\nqueued ann 1500 band 50\n"
    (to_bob, bobs) = cut_token(send("b", "join bob 1520\n"))
    expect to_bob == "queued bob 1520 band 50\nmatched 1 ann:1500 bob:1520\n"
    (to_ann, anns) = cut_token(receive("a"))
    expect to_ann == "matched 1 ann:1500 bob:1520\n"

    close("a")
    expect receive("b") == "dropped ann held 30s\n"
    (reply, next) = cut_token(send("a2", "resume {anns}\n"))
    expect reply == "resumed 1 ann:1500 bob:1520\n" and receive("b") == "returned ann\n"
    expect anns.starts_with("1-1-") and bobs.starts_with("1-2-") and next.starts_with("1-3-")
  })
}

test "a player who reconnects within grace keeps their seat" with scenarios {
  with_lobby([], () => {
    (token, _) = match_ann_and_bob()
    close("a")
    expect receive("b") == "dropped ann held 30s\n"
    expect send("b", "status\n") == "seated 1 ann:1500:held bob:1520\n"
    expect is_error(send("c", "join ann 1500\n"), "name_taken")
    expect send("c", "join cat 1500\n") == "queued cat 1500 band 50\n"

    wait(28s)
    expect cut_token(send("a2", "resume {token}\n")).0 == "resumed 1 ann:1500 bob:1520\n"
    wait(10s)
    expect receive("b") == "returned ann\n"
  })
}

test "a token works once, and the one that replaces it works next" with scenarios {
  with_lobby([], () => {
    (first, _) = match_ann_and_bob()
    close("a")
    second = cut_token(send("a2", "resume {first}\n")).1
    close("a2")
    expect is_error(send("thief", "resume {first}\n"), "bad_token")
    expect send("a3", "resume {second}\n").starts_with("resumed 1 ")
  })
}

test "a token opens only its own seat, and a wrong one ends the connection" with scenarios {
  with_lobby([], () => {
    (anns, bobs) = match_ann_and_bob()
    close("a")
    anns_prefix = anns.cut_last('-').0
    bobs_secret = bobs.cut_last('-').1 else ""
    forged = each("{anns_prefix}-{bobs_secret}", "2{anns[1..]}", "{anns}0", "nonsense")

    reply = write_bytes("thief", "resume {forged}\nresume {anns}\n", 1s)
    expect reply.bytes().ends_with("error bad_token that token is unknown, used or expired\n")
    expect reply.is_closed()
    expect send("a2", "resume {anns}\n").starts_with("resumed 1 ")
  })
}

test "one connection can't take two seats" with scenarios {
  with_lobby([], () => {
    (anns, _) = match_ann_and_bob()
    expect is_error(send("b", "resume {anns}\n"), "already_joined")
    expect send("a2", "resume {anns}\n").starts_with("resumed 1 ")
  })
}

test "a token takes its seat from a connection that still looks alive" with scenarios {
  with_lobby([], () => {
    (token, _) = match_ann_and_bob()
    expect send("a2", "resume {token}\n").starts_with("resumed 1 ")
    reply = write_bytes("a", "", 1s)
    expect reply.bytes() == "bye replaced\n"
    expect reply.is_closed()

    close("a")
    wait(5s)
    expect send("b", "status\n") == "seated 1 ann:1500 bob:1520\n"
  })
}

test "a token works in capitals, and replacing a connection isn't a drop" with scenarios {
  with_lobby([], () => {
    anns = seat(["ann", "bob"])[0]
    since = checkpoint()
    (reply, token) = cut_token(send("ann2", "resume {anns.upper_ascii()}\n"))
    expect reply == "resumed 1 ann:1500 bob:1500\n" and token.starts_with("1-3-")
    expect receive("ann") == "bye replaced\n" and receive("bob") == ""
    expect since.log_lines() == [`info: player reconnected match=1 player="ann"`]
  })
}

test "of the clients that present one token at once, one gets the seat" with scenarios {
  with_lobby([], () => {
    (token, _) = match_ann_and_bob()
    close("a")
    replies = simulate(only: [], () => tasks.map_index(3, i => send("c{i}", "resume {token}\n")))
    expect replies.count(reply => reply.starts_with("resumed 1 ")) == 1
    expect replies.count(reply => is_error(reply, "bad_token")) == 2
  })
}

test "after grace the seat and the name are released" with scenarios {
  with_lobby(["--grace", "10s"], () => {
    (token, _) = match_ann_and_bob()
    close("a")
    wait(11s)
    expect receive("b") == "dropped ann held 10s\nreleased ann\n"
    expect is_error(send("a2", "resume {token}\n"), "bad_token")
    expect send("a3", "join ann 900\n") == "queued ann 900 band 50\n"
  })
}
