import fake_net

test "a client that the listener has no room for is told so" with fake_net {
  server = net.listen("127.0.0.1", 7000)
  client = net.connect("127.0.0.1", 7000)
  :ok(socket) = Net.accept(server) else panic("the client wasn't accepted")
  send_goodbye(socket, :full)
  expect client.next() is some(bytes) and bytes == "bye full\n"
}
