// What's logged, and what never is.
import server/scenarios { checkpoint, close, wait, write_bytes }
import /src/main {
  is_error, match_ann_and_bob, receive, send, send_ignoring_bands, with_lobby, with_ready_check,
}

// A token as the log shows it after `resume`.
fn hidden(token: Str) -> Text { "*".repeat(token.size) }

test "matches, drops and reconnects are logged" with scenarios {
  with_lobby([], () => {
    since = checkpoint()
    (token, _) = match_ann_and_bob()
    close("a")
    wait(1s)
    _ = send("a2", "resume {token}\n")
    _ = send("thief", "resume {token}\n")
    _ = send("a2", "leave\n")
    _ = send("c", "join cat 1500\n")
    _ = send("b", "leave\n")
    wait(16s)
    expect since.log_lines() == [
      `info: match formed match=1 players="ann:1500 bob:1520"`,
      `info: player dropped match=1 player="ann"`,
      `info: player reconnected match=1 player="ann"`,
      "warn: command refused code=\"bad_token\" line=\"resume {hidden(token)}\"",
      `info: seat released match=1 player="ann"`,
      `info: match refilled match=1 players="bob:1520 cat:1500"`,
      `info: seat released match=1 player="bob"`,
      `info: match cancelled match=1`,
    ]
  })
}

test "a refused command is logged, and one that's accepted isn't" with scenarios {
  with_lobby([], () => {
    since = checkpoint()
    expect is_error(send("a", "join ann 1500.5\n"), "bad_rating")
    expect send("a", "join ann 1500\n") == "queued ann 1500 band 50\n"
    expect since.log_lines() == [`warn: command refused code="bad_rating" line="join ann 1500.5"`]
  })
}

test "a waiting player's refused line is logged with their name and its spaces" with scenarios {
  with_lobby([], () => {
    since = checkpoint()
    _ = send("a", "join ann 1500\n")
    expect is_error(send("a", "join  ann 1600\r\n"), "already_joined")
    expect send("a", "status\n") == "queued ann 1500 band 50\n"
    expect since.log_lines()
      == [`warn: command refused code="already_joined" player="ann" line="join  ann 1600"`]
  })
}

test "a name that's refused isn't logged as the player" with scenarios {
  with_lobby([], () => {
    since = checkpoint()
    _ = send("a", "join ann 1500\n")
    expect is_error(send("b", "join ANN 1500\n"), "name_taken")
    expect since.log_lines() == [`warn: command refused code="name_taken" line="join ANN 1500"`]
  })
}

test "a refusal that closes the connection is logged, and no line after it" with scenarios {
  with_lobby([], () => {
    since = checkpoint()
    _ = receive("a")
    reply = write_bytes("a", each("help\n", "help\nleave\n"), 200ms)
    expect is_error(reply.bytes().utf8_lossy(), "bad_command") and reply.is_closed()
    expect since.log_lines() == [`warn: command refused code="bad_command" line="help"`]
  })
}

test "a seated player's unprintable bytes are logged as question marks" with scenarios {
  with_lobby([], () => {
    _ = match_ann_and_bob()
    since = checkpoint()
    reply = write_bytes("b", concat(["sta", [0x1b], "tus", [0xff], "\n"]), 200ms)
    expect is_error(reply.bytes().utf8_lossy(), "bad_command")
    expect send("b", "status\n") == "seated 1 ann:1500 bob:1520\n"
    expect receive("a") == ""
    expect since.log_lines()
      == [`warn: command refused code="bad_command" player="bob" line="sta?tus?"`]
  })
}

test "an offered player is named in a refusal, until they leave" with scenarios {
  with_ready_check([], () => {
    since = checkpoint()
    for name in ["ann", "bob"] { _ = send_ignoring_bands(name, "join {name} 1500\n") }
    _ = send_ignoring_bands("ann", "done\n")
    _ = send_ignoring_bands("bob", "leave\nleave\n")
    expect since.log_lines() == [
      `warn: command refused code="not_seated" player="ann" line="done"`,
      `info: offer failed reason="left" by="bob"`,
      `warn: command refused code="not_joined" line="leave"`,
    ]
  })
}

test "neither a blank line nor one that's too long is logged" with scenarios {
  with_lobby([], () => {
    since = checkpoint()
    expect send("a", "\nstatus\n{"x".repeat(300)}\n") == "idle\nbye too_long\n"
    expect since.log_lines() == []
  })
}

test "a line's quotes and backslashes can't forge a field, and the longest is whole"
    with scenarios {
  (line, logged) = each(
    (`x" player="bob\`, `x\x22 player=\x22bob\x5c`),
    (" x\r\r", " x?"),
    (`"`.repeat(256), `\x22`.repeat(256)),
  )
  with_lobby([], () => {
    since = checkpoint()
    _ = send("a", "{line}\n")
    expect since.log_lines() == ["warn: command refused code=\"bad_command\" line=\"{logged}\""]
  })
}

test "a token reaches neither the log nor anyone else, wherever it's typed" with scenarios {
  with_lobby([], () => {
    since = checkpoint()
    (token, _) = match_ann_and_bob()
    secret = token.cut_last('-').1 else panic("a token ends with its secret")
    lines = [
      token,
      "join {secret} 1500",
      "join cat {token}",
      "resume {token} now",
      "resume 9{token}",
    ]

    var heard = ""
    for at, line in lines {
      heard += send("a", "{line}\n") + send("stranger{at}", "{line}\n")
    }

    close("a")
    heard += send("a2", "resume {token}\n") + send("thief", "resume {token}\n")
    heard += send("b", "status\n")

    expect heard.contains("resumed 1 ") and since.places_reached("ann") == [:log]
    expect not heard.contains(secret)
    expect since.places_reached(secret) == [] and not since.output().contains(secret)
  })
}

test "a token that still works is hidden when its line is refused" with scenarios {
  with_lobby([], () => {
    (token, _) = match_ann_and_bob()
    since = checkpoint()
    _ = send("b", "resume {token}\n")
    _ = send("c", "RESUME {token}\n")
    expect since.log_lines() == [
      "warn: command refused code=\"already_joined\" player=\"bob\" line=\"resume {hidden(token)}\"",
      "warn: command refused code=\"bad_command\" line=\"RESUME {hidden(token)}\"",
    ]

    expect send("a2", "resume {token}\n").starts_with("resumed 1 ")
  })
}

test "nothing after a refused resume is logged, however the token is written" with scenarios {
  (line, code, logged) = each(
    ("resume MS0xLTJkM2UzMmE4", "bad_token", "resume ****************"),
    ("  RESUME 1-1-d3fc 8588", "bad_command", "  RESUME ******** ****"),
    ("resum 1-1-{"ab12".repeat(8)}", "bad_command", "resum 1-1-{"*".repeat(32)}"),
  )
  with_lobby([], () => {
    since = checkpoint()
    expect is_error(send("a", "{line}\n"), code)
    expect since.log_lines() == ["warn: command refused code=\"{code}\" line=\"{logged}\""]
  })
}
