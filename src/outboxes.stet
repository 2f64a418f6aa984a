// The text that each client has yet to be sent. It may hold a token, so it's private to this
// module, and the only way to add to it is to post a notice.
import tasks
import ./lobby { Lobby }
import ./notices { Notice }
import ./players { ClientId }
import ./protocol

pub const max_outbox_size = 64 << 10  // A client that falls further behind than this is cut off.
const output_added = tasks.Notify.new()
const crowded_out = tasks.Notify.new()

// If `is_last` is set, the connection ends once the text is sent. If it's also crowded out, it
// ends even if the text can't be.
pub data Outbox { text: Text = "", is_last: Bool = false, is_crowded_out: Bool = false }

pub type Outboxes { by_client: Map<ClientId, Outbox> = Map(), clients_seen: Int = 0 }
  claim every client, _ in @by_client { Int(client) <= @clients_seen }
  claim every method { @clients_seen >= old @clients_seen }

  // Only a notice that's posted adds to an outbox that's open.
  claim every method except [open, post] {
    every client, outbox in @by_client { outbox.text == "" or (old self).of(client) == outbox }
  }

pub spec fn Outboxes.of(self, client: ClientId) -> Outbox? { @by_client.get(client) }

spec fn changes_only(client: ClientId, before: Outboxes, after: Outboxes) -> Bool {
  every other: ClientId { other == client or after.of(other) == before.of(other) }
}

pub fn Outboxes.new() -> Outboxes { Outboxes {} }

// Is woken whenever `has_output` or `is_ending` becomes true for this client.
pub fn output_signal(client: ClientId) -> tasks.Notify { output_added.derive(Int(client)) }

// Is woken when `is_crowded_out` becomes true for this client.
pub fn crowding_signal(client: ClientId) -> tasks.Notify { crowded_out.derive(Int(client)) }

pub fn Outboxes.open(edit self) -> ClientId {
  // No id is given out twice, so a new connection never inherits another's outbox or seat.
  claim old @clients_seen < Int(result) <= @clients_seen
  claim changes_only(result, old self, self)
  claim @of(result) is some(outbox) and outbox.text == line_for(:welcome)

  @clients_seen += 1
  client = ClientId(@clients_seen)
  @by_client[client] = Outbox { text: line_for(:welcome) }
  client
}

pub fn Outboxes.close(edit self, client: ClientId) { @by_client.swap_remove(client) }

pub fn Outboxes.size(self) -> Size { @by_client.size }

// Passes over those that are already crowded out, but not others that are ending, which may be
// stuck.
pub fn Outboxes.oldest_except(self, spared: Set<ClientId>) -> ClientId? {
  claim if result is some(client) { not spared.has(client) }

  var oldest: ClientId? = none
  for client, outbox in @by_client {
    if oldest is some(older) and Int(older) < Int(client) { continue }
    if not outbox.is_crowded_out and not spared.has(client) { oldest = client }
  }

  oldest
}

pub fn Outboxes.is_ending(self, client: ClientId) -> Bool {
  @by_client.get(client) is some(outbox) and outbox.is_last
}

pub fn Outboxes.is_crowded_out(self, client: ClientId) -> Bool {
  @by_client.get(client) is some(outbox) and outbox.is_crowded_out
}

pub fn Outboxes.has_output(self, client: ClientId) -> Bool {
  @by_client.get(client) is some(outbox) and not outbox.text.is_empty()
}

pub fn Outboxes.take_output(edit self, client: ClientId) -> Outbox {
  claim (old self).of(client) == result and @of(client) == Outbox { ..result, text: "" }
  claim changes_only(client, old self, self)

  edit outbox = @by_client.get(client) else panic("a client has an outbox until it disconnects")
  Outbox { ..outbox, text: replace(edit outbox.text, "") }
}

pub fn Outboxes.post(edit self, lobby: Lobby, client: ClientId, notice: Notice) {
  // A token is only posted to the client who is in the seat that it opens.
  proved require if notice is :token(token) { lobby.is_in_seat_of(client, token) }

  // That client's outbox gains this notice, and nobody else's changes.
  claim changes_only(client, old self, self)
  claim if (old self).of(client) is some(before) and not before.is_last {
    @of(client) is some(after) and after.text == before.text + line_for(notice)
  } else if notice is :crowded_out and (old self).of(client) is some(ending) {
    @of(client) == Outbox { ..ending, is_crowded_out: true }
  } else {
    @of(client) == (old self).of(client)
  }

  edit outbox = @by_client.get(client) else return
  if notice is :crowded_out {
    outbox.is_crowded_out = true
    crowding_signal(client).wake_all()
  }

  if outbox.is_last { return }

  outbox.text.add(line_for(notice))
  outbox.is_last = outbox.text.size > max_outbox_size or ends_connection(notice, lobby, client)
  output_signal(client).wake_all()
}

fn line_for(notice: Notice) -> Text { "{protocol.format_notice(notice)}\n" }

// A stranger who sends nonsense may be speaking some other protocol, or guessing at tokens. But a
// typo shouldn't cost a player their place.
fn ends_connection(notice: Notice, lobby: Lobby, client: ClientId) -> Bool {
  notice is :replaced | :crowded_out
    or (notice is :refused(:bad_command | :bad_token) and not lobby.has_joined(client))
}
