// Joining the queue, and the names and quotas that can keep a player out.
import tasks
import server/scenarios { checkpoint, close, wait, write_bytes }
import /src/main { is_closed, is_error, match_ann_and_bob, receive, send, with_lobby }

test "a player joins the queue, and leaves it" with scenarios {
  with_lobby([], () => {
    expect write_bytes("a", "", 1s).bytes().starts_with("welcome ")
    expect send("a", "status\n") == "idle\n"
    expect send("a", "\r\n  join ann  1500\r\n") == "queued ann 1500 band 50\n"
    expect send("a", "status\n") == "queued ann 1500 band 50\n"
    expect is_error(send("a", "join amy 1500\n"), "already_joined")
    expect send("a", "leave\nstatus\n") == "left\nidle\n"
    expect is_error(send("a", "leave\n"), "not_joined")
  })
}

test "a name is taken until its player disconnects" with scenarios {
  with_lobby([], () => {
    _ = send("a", "join ann 1500\n")
    expect is_error(send("b", "join ANN 900\n"), "name_taken")
    close("a")
    wait(100ms)
    expect send("b", "join ANN 900\n") == "queued ANN 900 band 50\n"
  })
}

test "of the clients that ask for one name at once, one gets it" with scenarios {
  with_lobby([], () => {
    replies = simulate(only: [], () => tasks.map_index(3, i => send("c{i}", "join ann 1500\n")))
    expect replies.count(reply => reply == "queued ann 1500 band 50\n") == 1
    expect replies.count(reply => is_error(reply, "name_taken")) == 2
  })
}

test "tabs separate words, a rating may have leading zeros, and a command is in lower case"
    with scenarios {
  with_lobby([], () => {
    since = checkpoint()
    expect send("a", "join\tann\t01500\n") == "queued ann 1500 band 50\n"
    _ = receive("b")
    reply = write_bytes("b", "JOIN bob 1500\n", 200ms)
    expect is_error(reply.bytes().utf8_lossy(), "bad_command") and reply.is_closed()
    expect is_error(send("c", "\tresume nonsense\n"), "bad_token")
    expect since.was_logged(`line="?resume nonsense"`)
  })
}

test "a join with several faults is refused for the first of them" with scenarios {
  (max_players, code) = each(("2", "lobby_full"), ("5000", "address_full"))
  with_lobby(["--max-players", max_players, "--max-per-address", "2"], () => {
    _ = send("a", "join ann 1500\n")
    _ = send("b", "join bob 9000\n")
    expect is_error(send("a", "join a:b x\n"), "bad_name")
    expect is_error(send("a", "join bob 1\n"), "already_joined")
    _ = receive("c")
    reply = write_bytes("c", "join ann 1500\n", 200ms)
    expect is_error(reply.bytes().utf8_lossy(), code) and not reply.is_closed()
    expect not is_closed("c")
  })
}

test "a full lobby refuses a newcomer, but not a player who comes back" with scenarios {
  (flag, code) = each(("--max-players", "lobby_full"), ("--max-per-address", "address_full"))
  with_lobby([flag, "2"], () => {
    (token, _) = match_ann_and_bob()
    close("a")
    expect is_error(send("c", "join cat 900\n"), code)
    expect send("a2", "resume {token}\ndone\n").starts_with("resumed 1 ")
    expect send("c", "join cat 900\n") == "queued cat 900 band 50\n"
  })
}

test "a lobby counts those who wait toward both of its limits" with scenarios {
  (flag, code) = each(("--max-players", "lobby_full"), ("--max-per-address", "address_full"))
  with_lobby([flag, "2"], () => {
    _ = send("a", "join ann 1500\n")
    _ = send("b", "join bob 9000\n")
    expect is_error(send("c", "join cat 900\n"), code)
    _ = send("a", "leave\n")
    expect send("c", "join cat 900\n") == "queued cat 900 band 50\n"
  })
}
