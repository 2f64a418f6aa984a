// What becomes of a match that loses a player: it's refilled, cancelled or finished.
import server/scenarios { checkpoint, close, wait }
import /src/main { cut_token, is_error, match_ann_and_bob, receive, seat, send, with_lobby }

test "a player who leaves a match gives up their seat at once" with scenarios {
  with_lobby([], () => {
    _ = match_ann_and_bob()
    expect send("a", "leave\nstatus\n") == "left\nidle\n"
    expect send("b", "status\n") == "released ann\nseated 1 bob:1520\n"
  })
}

test "a released seat goes to a waiting player who fits, and the old token is dead" with scenarios {
  with_lobby(["--widen-by", "0"], () => {
    (token, _) = match_ann_and_bob()
    close("a")
    _ = send("d", "join dan 1460\n")
    _ = send("c", "join cat 1570\n")
    wait(28s)
    expect receive("c") == ""

    wait(2s)
    expect cut_token(receive("c")).0 == "matched 1 bob:1520 cat:1570\n"
    expect receive("b") == "dropped ann held 30s\nreleased ann\nrefilled 1 bob:1520 cat:1570\n"
    expect is_error(send("a2", "resume {token}\n"), "bad_token")
    wait(20s)
    expect receive("b") == "" and receive("d") == ""
  })
}

test "a player may refill the match that they just left" with scenarios {
  with_lobby([], () => {
    _ = seat(["ann", "bob"])
    expect send("ann", "leave\n") == "left\n"
    wait(200ms)
    (reply, token) = cut_token(send("ann", "join ann 1500\n") + receive("ann"))
    expect reply == "queued ann 1500 band 50\nmatched 1 ann:1500 bob:1500\n"
    expect token.starts_with("1-3-")
    expect receive("bob") == "released ann\nrefilled 1 ann:1500 bob:1500\n"
  })
}

test "a match isn't cancelled or refilled around a player who is away" with scenarios {
  with_lobby(["--widen-by", "0"], () => {
    (_, token) = match_ann_and_bob()
    close("b")
    _ = send("a", "leave\n")
    _ = send("c", "join cat 1520\n")
    wait(25s)
    expect receive("c") == ""
    expect send("b2", "resume {token}\n").starts_with("resumed 1 bob:1520\n")
    expect receive("c").starts_with("matched 1 bob:1520 cat:1520\n")
  })
}

test "a player whose band widens refills a match before they form a new one" with scenarios {
  with_lobby(["--max-band", "100"], () => {
    _ = send("a", "join ann 1420\n")
    _ = send("b", "join bob 1500\n")
    _ = send("d", "join dan 1660\n")
    wait(6s)
    expect send("a", "leave\n").contains("matched 1 ann:1420 bob:1500\n")

    // The others' bands are 100 by now. Once cat's is too, she fits both bob and dan.
    expect send("c", "join cat 1580\n") == "queued cat 1580 band 50\n"
    wait(6s)
    expect cut_token(receive("c")).0 == "band 100\nmatched 1 bob:1500 cat:1580\n"
    expect receive("d") == "band 100\n"
  })
}

test "a newcomer who can form a match at once doesn't wait for a refill" with scenarios {
  with_lobby([], () => {
    _ = match_ann_and_bob()
    _ = send("a", "leave\n")
    _ = send("d", "join dan 1600\n")
    expect send("c", "join cat 1560\n").contains("matched 2 cat:1560 dan:1600\n")
  })
}

test "of two matches that a player could refill, the older one gets them" with scenarios {
  with_lobby([], () => {
    for name in ["ann", "bob", "cat", "dan"] { _ = send(name, "join {name} 1500\n") }
    for name in ["cat", "ann"] { _ = send(name, "leave\n") }
    reply = send("eve", "join eve 1500\n") + receive("eve")
    expect reply.contains("matched 1 bob:1500 eve:1500\n")
  })
}

test "two empty seats are refilled together" with scenarios {
  with_lobby(["--size", "3"], () => {
    for name in ["ann", "bob", "cat"] { _ = send(name, "join {name} 1500\n") }
    for name in ["ann", "bob"] { _ = send(name, "leave\n") }
    _ = send("dan", "join dan 1500\n")
    expect receive("dan") == ""
    _ = send("eve", "join eve 1500\n")
    expect receive("dan").starts_with("matched 1 cat:1500 dan:1500 eve:1500\n")
  })
}

test "with no refill wait, a match is still refilled if someone is already waiting" with scenarios {
  with_lobby(["--refill-wait", "0s"], () => {
    _ = seat(["ann", "bob"])
    _ = send("cat", "join cat 1500\n")
    _ = send("ann", "leave\n")
    wait(100ms)
    expect receive("bob") == "released ann\nrefilled 1 bob:1500 cat:1500\n"
    _ = send("cat", "leave\n")
    wait(100ms)
    expect receive("bob") == "released cat\ncancelled 1\n"
  })
}

test "a match that nobody refills is cancelled, and its players may join again" with scenarios {
  with_lobby([], () => {
    (_, token) = match_ann_and_bob()
    _ = send("a", "leave\n")
    wait(14s)
    expect receive("b") == "released ann\n"
    wait(1s)
    expect receive("b") == "cancelled 1\n"
    expect is_error(send("b2", "resume {token}\n"), "bad_token")
    expect send("b", "join bob 1520\n") == "queued bob 1520 band 50\n"
  })
}

test "--refill-wait sets how long a match waits for a replacement" with scenarios {
  seconds = each(2, 40)
  with_lobby(["--refill-wait", "{seconds}s"], () => {
    _ = match_ann_and_bob()
    _ = send("a", "leave\n")
    wait(1s * seconds - 500ms)
    expect receive("b") == "released ann\n"
    wait(400ms)
    expect receive("b") == "cancelled 1\n"
  })
}

test "a held seat puts a cancellation off only until its player is back" with scenarios {
  with_lobby(["--size", "3", "--refill-wait", "1s"], () => {
    anns = seat(["ann", "bob", "cat"])[0]
    close("ann")
    wait(10ms)
    _ = send("bob", "leave\n")
    wait(2s)
    expect receive("cat") == "dropped ann held 30s\nreleased bob\n"

    reply = send("ann2", "resume {anns}\n") + receive("ann2")
    expect reply.lines() is ["resumed 1 ann:1500 cat:1500", token_line, "cancelled 1"]
      and token_line.starts_with("token ")
    expect receive("cat") == "returned ann\ncancelled 1\n"
  })
}

test "a match that everyone abandons is cancelled at once" with scenarios {
  with_lobby([], () => {
    _ = match_ann_and_bob()
    since = checkpoint()
    for connection in ["a", "b"] { close(connection) }
    wait(31s)
    expect since.was_logged("match cancelled match=1")
  })
}

test "a finished match is neither refilled nor cancelled, and still holds seats" with scenarios {
  with_lobby(["--widen-by", "0"], () => {
    since = checkpoint()
    (_, token) = match_ann_and_bob()
    expect send("a", "done\n") == "left\n"
    expect is_error(send("a", "done\n"), "not_seated")
    _ = send("a", "join ann 1500\n")
    wait(20s)
    expect receive("a") == ""
    expect receive("b") == "finished ann\n"
    expect since.was_logged(`player finished match=1 player="ann"`)

    close("b")
    expect send("b2", "resume {token}\n").starts_with("resumed 1 bob:1520\n")
    expect send("b2", "done\njoin bob 1520\n").contains("matched 2 ann:1500 bob:1520\n")
  })
}
