// Each address has a quota of its own. A scene can't show that, since its clients all have the
// same source, so these come from two loopback addresses.
import net
import sockets { Sockets }
import ./clients { Client }

// Returns none if this machine doesn't have the address, as a Mac doesn't by default.
fn connect_from(address: net.Host, port: net.Port) -> Client? {
  :ok(socket) = Sockets.open(:ipv4) else panic("there's no socket to be had")
  if Sockets.bind(socket, address, 0) is :failed(_) { return none }
  if Sockets.connect(socket, "127.0.0.1", port) is not :connected { panic("couldn't connect") }
  Client.greeted(socket)
}

fn main() {
  port = clients.free_port()
  server = clients.start_lobby(port, ["--max-per-address=1", "--widen-by=0"])
  var ann = Client.connect(port), amy = Client.connect(port)
  var bob = connect_from("127.0.0.2", port)
    else return clients.skip("127.0.0.2 isn't an address of this machine")

  ann.join("ann", 1000)
  amy.send("join amy 2000")
  if not amy.read("error").starts_with("address_full ") { panic("expected address_full") }
  bob.join("bob", 3000)
  clients.stop_lobby(server)
}
