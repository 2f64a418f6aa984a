// How bands widen, and who is matched with whom.
import tasks
import server/scenarios { checkpoint, wait, write_bytes_until }
import /src/main { cut_token, is_error, receive, send, with_lobby }

test "a waiting player is told each time that their band widens" with scenarios {
  with_lobby(["--max-band", "120"], () => {
    _ = send("a", "join ann 1500\n")
    wait(4s)
    expect receive("a") == ""
    wait(1s)
    expect receive("a") == "band 100\n"

    scenarios.move_clock(-1h)
    wait(20s)
    expect send("a", "status\n") == "band 120\nqueued ann 1500 band 120\n"
  })
}

test "bands are widened ten times a second" with scenarios {
  with_lobby(["--band=0", "--widen-by=1", "--widen-every=100ms", "--max-band=4"], () => {
    heard = write_bytes_until("a", "join ann 1500\n", 1s, reply => reply.bytes().contains("band 4"))
    expect heard.bytes().ends_with("band 0\nband 1\nband 2\nband 3\nband 4\n")
  })
}

test "the options set a band's start, its step, its pace and its ceiling" with scenarios {
  with_lobby(["--band=7", "--widen-by=110", "--widen-every=2s", "--max-band=200"], () => {
    expect send("a", "join ann 1500\n") == "queued ann 1500 band 7\n"
    wait(1500ms)
    expect receive("a") == ""
    wait(300ms)
    expect receive("a") == "band 117\n"
    wait(10s)
    expect receive("a") == "band 200\n"
  })
}

test "players who fit are matched at once, and each gets their own token" with scenarios {
  with_lobby([], () => {
    _ = send("a", "join ann 1500\n")
    _ = send("c", "join cat 1601\n")
    (to_bob, bobs_token) = cut_token(send("b", "join bob 1550\n"))
    (to_ann, anns_token) = cut_token(receive("a"))
    expect to_bob == "queued bob 1550 band 50\nmatched 1 ann:1500 bob:1550\n"
    expect to_ann == "matched 1 ann:1500 bob:1550\n"
    expect anns_token != bobs_token
    expect receive("c") == ""

    expect send("a", "status\n") == "seated 1 ann:1500 bob:1550\n"
    expect is_error(send("a", "join amy 1500\n"), "already_joined")
    expect is_error(send("d", "join ann 1500\n"), "name_taken")
  })
}

test "a match waits until both bands are wide enough" with scenarios {
  with_lobby([], () => {
    _ = send("a", "join ann 1500\n")
    wait(11s)
    expect send("b", "join bob 1600\n") == "queued bob 1600 band 50\n"
    wait(4s)
    expect receive("b") == ""
    wait(1s)
    expect cut_token(receive("b")).0 == "band 100\nmatched 1 ann:1500 bob:1600\n"
  })
}

test "of two who fit a newcomer, the one who has waited longer is matched" with scenarios {
  with_lobby([], () => {
    _ = send("a", "join ann 1450\n")
    _ = send("b", "join bob 1501\n")
    expect send("c", "join cat 1500\n").contains("matched 1 ann:1450 cat:1500\n")
  })
}

test "a player who leaves the queue doesn't change the others' order" with scenarios {
  with_lobby([], () => {
    _ = send("x", "join xan 9000\n")
    _ = send("a", "join ann 1450\n")
    _ = send("b", "join bob 1501\n")
    _ = send("x", "leave\n")
    expect send("c", "join cat 1500\n").contains("matched 1 ann:1450 cat:1500\n")
  })
}

test "players who join at once each get one seat, in a full match" with scenarios {
  with_lobby(["--size", "3"], () => {
    _ = simulate(only: [], () => tasks.map_index(7, i => send("c{i}", "join p{i} 1500\n")))
    places = List.filled_by(7, i => {
      _ = receive("c{i}")
      send("c{i}", "status\n")
    })

    expect places.count(place => place.starts_with("seated 1 ")) == 3
    expect places.count(place => place.starts_with("seated 2 ")) == 3
    expect places.count(place => place.starts_with("queued ")) == 1
  })
}

test "a roster has capitals first, in the answer and in the log" with scenarios {
  with_lobby([], () => {
    since = checkpoint()
    _ = send("b", "join bob 1500\n")
    expect cut_token(send("z", "join Zed 1500\n")).0
      == "queued Zed 1500 band 50\nmatched 1 Zed:1500 bob:1500\n"
    expect cut_token(receive("b")).0 == "matched 1 Zed:1500 bob:1500\n"
    expect since.was_logged(`players="Zed:1500 bob:1500"`)
  })
}
