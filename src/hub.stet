// What all connections share: the lobby, and the text that each client has yet to be sent.
import tasks
import ./journal
import ./lobby { Lobby }
import ./notices { Notice, Report }
import ./players { ClientId }
import ./protocol { Command }
import ./rules { Rules }

const max_outbox_size = 64 << 10  // A client that falls further behind than this is disconnected.
const tick_interval = 100ms
const output_added = tasks.Notify.new()

pub shared port Hub = State { connect, receive, has_output, take_output, disconnect, tick }

// If `is_last` is set, the connection ends once the text is sent.
pub data Outbox { text: Text = "", is_last: Bool = false }

pub type State { lobby: Lobby, outboxes: Map<ClientId, Outbox> = Map(), clients_seen: Int = 0 }

pub fn new(rules: Rules) -> State { State { lobby: Lobby.new(rules) } }

// Is woken whenever `has_output` becomes true for this client.
pub fn output_signal(client: ClientId) -> tasks.Notify { output_added.derive(Int(client)) }

pub fn keep_time() {
  while tasks.sleep(tick_interval) is :woke { Hub.tick() }
}

pub fn State.connect(edit self) -> ClientId {
  @clients_seen += 1
  client = ClientId(@clients_seen)
  @outboxes[client] = Outbox { text: "{protocol.format_notice(:welcome)}\n" }
  client
}

pub fn State.receive(edit self, client: ClientId, source: u64, line: [u8]) {
  if @outboxes.get(client) is some(outbox) and outbox.is_last { return }

  var report = Report.new()
  {
    if protocol.parse_command(line) is some(command) { @run(edit report, client, source, command) }
  } catch refusal {
    report.tell(client, :refused(refusal))
    if refusal is :bad_token { report.log(:token_refused) }
  }

  @deliver(report)
}

pub fn State.has_output(self, client: ClientId) -> Bool {
  @outboxes.get(client) is some(outbox) and not outbox.text.is_empty()
}

// Also returns whether the client has a place in the lobby.
pub fn State.take_output(edit self, client: ClientId) -> (Outbox, Bool) {
  edit outbox = @outboxes.get(client) else panic("a client has an outbox until it disconnects")
  (replace(edit outbox, Outbox {}), @lobby.has_joined(client))
}

pub fn State.disconnect(edit self, client: ClientId) {
  @outboxes.swap_remove(client)
  var report = Report.new()
  @lobby.disconnect(edit report, client, Clock.monotonic())
  @deliver(report)
}

pub fn State.tick(edit self) {
  var report = Report.new()
  @lobby.advance(edit report, Clock.monotonic())
  @deliver(report)
}

fn State.run(edit self, edit report: Report, client: ClientId, source: u64, command: Command) {
  match command {
    :join(name, rating) => @lobby.join(edit report, client, name, rating, source, Clock.monotonic())
    :resume(token) => @lobby.resume(edit report, client, token, Clock.monotonic())
    :done => @lobby.finish(edit report, client)
    :status => @lobby.tell_status(edit report, client)
    :leave => @lobby.leave(edit report, client, Clock.monotonic())
  }
}

fn State.deliver(edit self, report: Report) {
  // Whatever made the report, each token in it is addressed to the client who now has its seat.
  proved require @lobby.may_send(report)

  for event in report.events { journal.record(event) }
  for (client, notice) in report.notices {
    edit outbox = @outboxes.get(client) else continue
    if outbox.is_last { continue }

    outbox.text.add("{protocol.format_notice(notice)}\n")
    outbox.is_last = outbox.text.size > max_outbox_size or ends_connection(notice, @lobby, client)
    output_signal(client).wake_all()
  }
}

// A stranger who sends nonsense may be speaking some other protocol, or guessing at tokens. But a
// typo shouldn't cost a player their place.
fn ends_connection(notice: Notice, lobby: Lobby, client: ClientId) -> Bool {
  notice is :replaced
    or (notice is :refused(:bad_command | :bad_token) and not lobby.has_joined(client))
}
