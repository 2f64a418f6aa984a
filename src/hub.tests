const usual = Rules {
  match_size: 2,
  initial_band: 50,
  widen_by: 50,
  widen_every: 5s,
  max_band: 400,
  grace: 30s,
  refill_wait: 15s,
  max_players: 10,
  max_per_address: 2,
}

// Connects a client, sends one line from it, and returns the last line that it's sent.
fn State.arrive(edit self, line: Str, source: u64 = 0) -> (ClientId, Text) {
  client = @connect()
  @receive(client, source, line)
  (client, @take_output(client).0.text.lines().last() else panic("no greeting"))
}

test "a client that stops reading is cut off, and the others carry on" {
  var state = new(usual)
  (slow, _) = state.arrive("join ann 1500")
  var flapping = state.arrive("join bob 1500")
  for _ in 0..3000 {
    state.disconnect(flapping.0)
    flapping = state.arrive("resume {flapping.1.trim_prefix("token ")}")
    expect flapping.1.starts_with("token ")
  }

  (outbox, _) = state.take_output(slow)
  expect outbox.is_last and outbox.text.size < outboxes.max_outbox_size + 100
}

test "a connection that has lost its seat can do nothing more" {
  var state = new(usual)
  _ = state.arrive("join ann 1500")
  (replaced, token_line) = state.arrive("join bob 1500")
  _ = state.arrive("resume {token_line.trim_prefix("token ")}")
  state.receive(replaced, 1, "join cat 1500")
  expect state.take_output(replaced) == (Outbox { text: "bye replaced\n", is_last: true }, false)
}

test "an address that has used its quota doesn't keep others out" {
  var state = new(usual)
  for name in ["ann", "bob"] { _ = state.arrive("join {name} 1500", source: 1) }
  expect state.arrive("join cat 1500", source: 1).1.starts_with("error address_full ")
  expect state.arrive("join cat 1500", source: 2).1 == "queued cat 1500 band 50"
}

test "a seat counts against the address that it joined from, wherever it's resumed" {
  var state = new(usual)
  _ = state.arrive("join ann 1500", source: 1)
  (_, token_line) = state.arrive("join bob 1500", source: 1)
  expect state.arrive("resume {token_line.trim_prefix("token ")}", source: 2).1
    .starts_with("token ")
  expect state.arrive("join cat 900", source: 1).1.starts_with("error address_full ")
}

test "a line that is no command gets one line back, which doesn't repeat it" (line: List<u8>) {
  var state = new(usual)
  client = state.connect()
  _ = state.take_output(client)
  state.receive(client, 0, concat(["marker", line]))
  text = state.take_output(client).0.text
  expect text.lines().size == 1 and not text.contains("marker")
}
