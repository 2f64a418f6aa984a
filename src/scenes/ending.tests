// What ends a connection, and which of its last lines still count.
import server/scenarios { checkpoint, close, send_sigterm, wait, write_bytes }
import /src/main { is_closed, is_error, match_ann_and_bob, receive, send, with_lobby }

// Sends text and closes, without waiting for any answer.
fn send_and_close(connection: Str, text: Str) {
  _ = write_bytes(connection, text, 0ms)
  close(connection)
}

test "a line that isn't a command ends only a connection that hasn't joined" with scenarios {
  with_lobby([], () => {
    expect is_error(send("a", "join ann -1\n"), "bad_rating")
    _ = send("a", "join ann 1500\n")
    expect is_error(send("a", "staus\n"), "bad_command")
    expect not is_closed("a")
    expect send("a", "status\n") == "queued ann 1500 band 50\n"

    reply = write_bytes("b", "hello\njoin bob 1500\n", 1s)
    expect reply.is_closed()
    expect not reply.bytes().contains("queued")
    expect send("c", "{"x".repeat(300)}\n") == "bye too_long\n"
  })
}

test "a bad token doesn't cost a player their place" with scenarios {
  with_lobby([], () => {
    _ = send("a", "join ann 1500\n")
    expect is_error(send("a", "resume nonsense\n"), "bad_token")
    expect send("a", "status\n") == "queued ann 1500 band 50\n"
  })
}

test "silence ends only a connection that hasn't joined" with scenarios {
  with_lobby([], () => {
    _ = send("a", "join ann 1500\n")
    _ = send("b", "status\n")
    wait(70s)
    expect receive("b") == "bye idle\n"
    expect not is_closed("a")
  })
}

test "each line gives a connection that hasn't joined another minute" with scenarios {
  with_lobby([], () => {
    for _ in 0..2 {
      expect send("a", "status\n") == "idle\n"
      wait(59s)
    }

    expect receive("a") == ""
    wait(1s)
    expect receive("a") == "bye idle\n"
  })
}

test "a player who was silent in a cancelled match has a minute to join again" with scenarios {
  with_lobby([], () => {
    _ = match_ann_and_bob()
    wait(60s)
    _ = send("a", "leave\n")
    wait(70s)
    expect receive("b") == "released ann\ncancelled 1\n"
    wait(10s)
    expect receive("b") == "bye idle\n"
  })
}

test "a line of over 256 bytes is a drop, and the seat is held" with scenarios {
  with_lobby([], () => {
    (token, _) = match_ann_and_bob()
    expect send("a", "{"status".pad_end(256)}\n") == "seated 1 ann:1500 bob:1520\n"
    expect send("a", "{"status".pad_end(257)}\n") == "bye too_long\n"
    expect receive("b") == "dropped ann held 30s\n"
    expect send("a2", "resume {token}\n").starts_with("resumed 1 ")
  })
}

test "a minute's stall in the middle of a line is a drop, and the seat is held" with scenarios {
  with_lobby([], () => {
    (token, _) = match_ann_and_bob()
    _ = send("a", "sta")
    wait(59s)
    expect receive("b") == ""
    wait(1s)
    expect receive("b") == "dropped ann held 30s\n"
    expect send("a2", "resume {token}\n").starts_with("resumed 1 ")
  })
}

test "a shutdown doesn't wait for players" with scenarios {
  with_lobby([], () => {
    _ = send("a", "join ann 1500\n")
    since = checkpoint()
    send_sigterm()
    expect since.exit_codes() == [0]
    expect checkpoint().at - since.at < 1000
    expect receive("a") == "bye shutdown\n"
  })
}

test "a done counts if its sender closes at once, so nobody is seated in their place"
    with scenarios {
  with_lobby(["--grace", "1s"], () => {
    _ = match_ann_and_bob()
    send_and_close("a", "ready\nready\ndone\n")
    expect send("c", "join cat 1500\n") == "queued cat 1500 band 50\n"
    wait(2s)
    expect receive("b") == "finished ann\n"
    expect send("c", "status\n") == "queued cat 1500 band 50\n"
  })
}

test "a leave counts if its sender closes at once, and a half-typed line doesn't" with scenarios {
  (text, heard) = each(
    ("ready\nready\nleave\n", "released ann\n"),
    ("done", "dropped ann held 1s\n"),
    ("ready\nready\ndone", "dropped ann held 1s\n"),
  )
  with_lobby(["--grace", "1s"], () => {
    _ = match_ann_and_bob()
    send_and_close("a", text)
    wait(200ms)
    expect receive("b") == heard
  })
}

test "a connection that has broken is heard for 32 more lines, and no further" with scenarios {
  (count, heard) = each((31, "finished ann\n"), (32, "dropped ann held 30s\n"))
  with_lobby([], () => {
    _ = match_ann_and_bob()

    // The lobby finds that the connection is broken when it answers the second line.
    send_and_close("a", "{"ready\n".repeat(2 + count)}done\n")
    expect receive("b") == heard
  })
}

test "a stranger who closes at once still gets only one guess at a token" with scenarios {
  with_lobby([], () => {
    (token, _) = match_ann_and_bob()
    send_and_close("thief", "ready\nready\nresume nonsense\nresume {token}\n")
    wait(1s)
    expect send("a", "status\n") == "seated 1 ann:1500 bob:1520\n"
  })
}
