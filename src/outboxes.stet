// The text that each client has yet to be sent. It may hold a token, so it's private to this
// module, and the only way to add to it is to post a notice.
import tasks
import ./endings { Ending }
import ./lobby { Lobby }
import ./notices { Notice }
import ./players { ClientId }
import ./protocol

const output_added = tasks.Notify.new()
const crowded_out = tasks.Notify.new()

pub data Outbox { text: Text = "", ending: Ending? = none }

pub type Outboxes { by_client: Map<ClientId, Outbox> = Map(), clients_seen: Int = 0 }
  claim every client, _ in @by_client { Int(client) <= @clients_seen }
  claim every method { @clients_seen >= old @clients_seen }

  // Only a notice that's posted adds to an outbox that's open. The exceptions say what they add.
  claim every method except [open, post, crowd_out] {
    every client, outbox in @by_client { outbox.text == "" or (old self).of(client) == outbox }
  }

pub spec fn Outboxes.of(self, client: ClientId) -> Outbox? { @by_client.get(client) }

spec fn changes_only(client: ClientId, before: Outboxes, after: Outboxes) -> Bool {
  every other: ClientId { other == client or after.of(other) == before.of(other) }
}

pub fn Outboxes.new() -> Outboxes { Outboxes {} }

// Is woken whenever this client gets output, or its connection begins to end.
pub fn output_signal(client: ClientId) -> tasks.Notify { output_added.derive(Int(client)) }

// Is woken when this client is crowded out.
pub fn crowding_signal(client: ClientId) -> tasks.Notify { crowded_out.derive(Int(client)) }

pub fn Outboxes.open(edit self) -> ClientId {
  // No id is given out twice, so a new connection never inherits another's outbox or seat.
  claim old @clients_seen < Int(result) <= @clients_seen
  claim changes_only(result, old self, self)
  claim @of(result) is some(outbox) and outbox.text == line_for(:welcome)

  @clients_seen += 1
  client = ClientId(@clients_seen)
  @by_client[client] = Outbox { text: line_for(:welcome) }
  client
}

pub fn Outboxes.close(edit self, client: ClientId) { @by_client.swap_remove(client) }

pub fn Outboxes.size(self) -> Size { @by_client.size }

// Passes over those that are already crowded out, but not others that are ending, which may be
// stuck.
pub fn Outboxes.oldest_except(self, spared: Set<ClientId>) -> ClientId? {
  claim if result is some(client) { not spared.has(client) }

  var oldest: ClientId? = none
  for client, outbox in @by_client {
    if oldest is some(older) and Int(older) < Int(client) { continue }
    if outbox.ending is not some(:crowded_out) and not spared.has(client) { oldest = client }
  }

  oldest
}

pub fn Outboxes.ending_of(self, client: ClientId) -> Ending? { (try @by_client.get(client)).ending }

pub fn Outboxes.has_output(self, client: ClientId) -> Bool {
  @by_client.get(client) is some(outbox) and not outbox.text.is_empty()
}

pub fn Outboxes.take_output(edit self, client: ClientId) -> Outbox {
  claim (old self).of(client) == result and @of(client) == Outbox { ..result, text: "" }
  claim changes_only(client, old self, self)

  edit outbox = @by_client.get(client) else panic("a client has an outbox until it disconnects")
  Outbox { ..outbox, text: replace(edit outbox.text, "") }
}

pub fn Outboxes.post(edit self, lobby: Lobby, client: ClientId, notice: Notice) {
  // A token is only posted to the client who is in the seat that it opens.
  proved require if notice is :token(token) { lobby.is_in_seat_of(client, token) }

  // That client's outbox gains this notice, and nobody else's changes.
  claim changes_only(client, old self, self)
  claim if (old self).of(client) is some(before) and before.ending is none {
    @of(client) is some(after) and after.text == before.text + line_for(notice)
  } else {
    @of(client) == (old self).of(client)
  }

  edit outbox = @by_client.get(client) else return
  if outbox.ending is not none { return }

  outbox.text.add(line_for(notice))
  outbox.ending = endings.after_notice(notice, outbox.text.size, lobby, client)
  output_signal(client).wake_all()
}

pub fn Outboxes.crowd_out(edit self, lobby: Lobby, client: ClientId) {
  // That client is told so, unless its connection was already ending, and nobody else is.
  claim changes_only(client, old self, self)
  claim if (old self).of(client) is some(before) {
    @of(client) is some(after)
      and after.ending == :crowded_out
      and if before.ending is none {
        after.text == before.text + line_for(:crowded_out)
      } else {
        after.text == before.text
      }
  } else {
    @of(client) is none
  }

  @post(lobby, client, :crowded_out)
  edit outbox = @by_client.get(client) else return
  outbox.ending = :crowded_out
  crowding_signal(client).wake_all()
}

fn line_for(notice: Notice) -> Text { "{protocol.format_notice(notice)}\n" }
