import fake_net
import system { FakeLog }
import ./rules { Rules }

const usual = Rules {
  match_size: 2,
  initial_band: 50,
  widen_by: 50,
  widen_every: 5s,
  max_band: 400,
  grace: 30s,
  refill_wait: 15s,
  ready_check: 0s,
  max_players: 10,
  max_per_address: 10,
}

test "a client that the listener has no room for is told so" with fake_net {
  server = net.listen("127.0.0.1", 7000)
  client = net.connect("127.0.0.1", 7000)
  :ok(socket) = Net.accept(server) else panic("the client wasn't accepted")
  send_goodbye(socket, :full)
  expect client.next() is some(bytes) and bytes == "bye full\n"
}

test "a pause ends early for a connection that's crowded out, and not for one that's sent a line"
    with Log = FakeLog {}, Hub = hub.new(usual, crowded_at: 2) {
  (stranger, player) = (Hub.connect(), Hub.connect())
  _ = Hub.receive(player, 0, "join ann 1500")
  start = Clock.monotonic()
  _ = tasks.all(
    () => {
      pause(stranger)
      expect 10ms <= Clock.monotonic() - start < 12ms
    },
    () => {
      pause(player)
      expect 50ms <= Clock.monotonic() - start < 52ms
    },
    () => {
      _ = tasks.sleep(10ms)
      _ = Hub.receive(Hub.connect(), 0, "join bob 1500")
    },
  )
}
