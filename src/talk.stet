// Handles one connection: it passes each line to the hub, and sends what the hub has for it.
// src/endings.stet has the ways that it can end.
import net
import tasks
import server/listener
import ./endings
import ./hub { Hub }
import ./outboxes
import ./players { ClientId }

const idle_timeout = 60s

// Without this, one client could fill the disk, or push other players' events out of the log.
const pause_after_logging = 50ms

const read_size = 4096  // How much of a connection's last lines is asked for at a time.

pub const options: listener.Options = listener.Options {
  idle_timeout,
  read_timeout: 60s,
  shutdown_timeout: 4s,

  // The hub can't make room by closing a connection that's in one of these waits, so keep them
  // short.
  on_end_timeout: 100ms,
  close_wait: 100ms,

  files_per_connection: 0,
  behind_proxy: true,  // Otherwise a public address may have only half of the connections.
}

// However a connection ends, its Session is dropped, and that tells the hub.
unique type Session { client: ClientId } cleanup Hub.disconnect(client)

pub fn handle_connection(edit connection: listener.Connection) {
  // The hub hears each line as this connection's own client, and from this connection's address.
  claim Hub.connect.calls.size <= 1
  claim before Hub.receive(client, source, _) {
    Hub.connect returned client and last listener.Connection.source returned source
  }

  // It sends nothing but what the hub had for that client.
  claim before Hub.take_output(client) { Hub.connect returned client }
  claim before listener.Connection.send(_, bytes) {
    last Hub.take_output returned outbox and bytes == outbox.text.bytes
  }

  session = Session { client: Hub.connect() }
  var failure: listener.EndReason? = none
  tasks.cancel_when(
    () => converse(edit connection, session.client),
    () => wait_until_in_the_way(session.client),
  ) catch reason {
    failure = reason
  }

  if endings.passes_last_lines_on(failure) { pass_last_lines_on(connection, session.client) }
  if failure is some(reason) { fail reason }
}

// However it ends, it leaves no output held back. The listener would wait to send that, and
// couldn't be made to give way.
fn converse(edit connection: listener.Connection, client: ClientId) {
  var last_heard = Clock.monotonic(), was_logged = false
  loop {
    outbox = Hub.take_output(client)
    connection.send(outbox.text)
    if outbox.ending is not none { return connection.flush() }

    // A player may wait or play in silence. TCP keepalive finds one whose connection is dead.
    // The timeout counts from the last input, so leave out the silence before a cancellation.
    silence = Clock.monotonic() - last_heard
    connection.idle_timeout = if Hub.has_joined(client) { forever } else { silence + idle_timeout }
    connection.mark_idle()
    if replace(edit was_logged, false) {
      connection.flush()
      pause(client)
      if tasks.is_canceled() { return }
    }

    line = next_line(edit connection, client) else continue
    last_heard = Clock.monotonic()
    was_logged = Hub.receive(client, connection.source(), line)
  }
}

// Returns none if the hub has something to send first.
fn next_line(edit connection: listener.Connection, client: ClientId) -> List<u8>? {
  connection.read_line_or(
    endings.max_line_size,
    outboxes.output_signal(client),
    () => Hub.has_output(client),
  ) catch reason {
    connection.flush()
    fail reason
  }
}

// Returns once a connection has been crowded out and has had time to close. If it's still open
// then, it's waiting to write to a client who doesn't read.
fn wait_until_in_the_way(client: ClientId) {
  _ = outboxes.crowding_signal(client)
    .wait_until(forever, () => Hub.ending_of(client) is some(:crowded_out))
  _ = tasks.sleep(endings.time_to_give_way)
}

fn pass_last_lines_on(connection: listener.Connection, client: ClientId) {
  for line in endings.last_lines(unread_input(connection)) {
    _ = Hub.receive(client, connection.source(), line)
  }
}

// What has arrived and hasn't been read. A Connection reads nothing more once a write has failed,
// but the system still has it.
fn unread_input(connection: listener.Connection) -> List<u8> {
  var input = copy connection.buffered()
  while input.size < endings.max_last_bytes {
    if Net.read_some(connection.socket, edit input, read_size) is not :ok(1..) { break }
  }

  input
}

// Ends early if the lobby is closing the connection, which may be in a returning player's way.
fn pause(client: ClientId) {
  _ = outboxes.output_signal(client)
    .wait_until(pause_after_logging, () => Hub.ending_of(client) is not none)
}

pub fn send_goodbye(socket: net.Conn, reason: listener.EndReason) {
  if endings.goodbye(reason) is some(line) { _ = Net.write(socket, line) }
}
