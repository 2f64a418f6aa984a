// The pause after a command that's logged.
import tasks
import server/scenarios { checkpoint, close, wait, write_bytes }
import /src/main {
  cut_token, match_ann_and_bob, receive, send, send_ignoring_bands, with_lobby, with_ready_check,
}

test "a player who repeats a bad token doesn't flood the log" with scenarios {
  with_lobby([], () => {
    _ = send("a", "join ann 1500\n")
    since = checkpoint()
    _ = send("a", "resume x\n".repeat(1000))
    expect 0 < since.log_lines().size <= 10
  })
}

test "whichever commands a connection repeats, it logs at most 50 lines a second" with scenarios {
  set_time_limit(120s)
  commands = ["join NAME 1500", "leave", "done", "status", "resume 1-1-{"0".repeat(32)}", "what"]
  pair = "{commands[each(0..commands.size)]}\n{commands[each(0..commands.size)]}\n"
  with_lobby([], () => {
    floods = List.filled_by(3, i => "join NAME 1500\n{pair.repeat(200)}".replace("NAME", "p{i}"))
    since = checkpoint()
    _ = simulate(only: [], () => tasks.map_index(floods.size, i => send("c{i}", floods[i])))
    seconds = (checkpoint().at - since.at).ceil_div(1000)
    expect since.log_lines().size <= floods.size * 50 * seconds
  })
}

test "only the commands that are logged are slowed, and each is still answered" with scenarios {
  with_lobby([], () => {
    _ = send("a", "join ann 1500\n")
    expect send("a", "status\n".repeat(500)).lines().size == 500

    reply = write_bytes("a", "resume x\n".repeat(20), 1100ms).bytes().utf8_lossy()
    expect reply.lines().size == 20
  })
}

test "players who are refused at once each get a line and a pause for every refusal"
    with scenarios {
  with_lobby([], () => {
    for i in 0..3 { _ = send("c{i}", "join p{i} {1000 * i}\n") }
    since = checkpoint()
    replies = simulate(only: [], () => tasks.map_index(3, i => send("c{i}", "done\n".repeat(20))))
    expect replies.all(reply => reply.lines().size <= 7)  // `send` listens for 300 ms.

    wait(1s)
    expect since.log_lines().size == 60
    for i in 0..3 {
      expected = "warn: command refused code=\"not_seated\" player=\"p{i}\" line=\"done\""
      expect since.log_lines().count(line => line == expected) == 20
    }
  })
}

test "a drop is noticed while the connection still has commands waiting" with scenarios {
  with_lobby([], () => {
    _ = match_ann_and_bob()
    _ = send("a", "resume x\n".repeat(1000))
    close("a")
    wait(200ms)
    expect receive("b") == "dropped ann held 30s\n"
  })
}

test "a ready that waits behind pauses answers an offer that's made meanwhile" with scenarios {
  with_ready_check([], () => {
    _ = send_ignoring_bands("a", "join ann 1500\n{"ready\n".repeat(20)}")
    _ = send_ignoring_bands("b", "join bob 1520\n")
    wait(1s)
    expect cut_token(send_ignoring_bands("b", "ready\n")).0
      .ends_with("ready 2 of 2\nmatched 1 ann:1500 bob:1520\n")
  })
}
