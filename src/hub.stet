// What all connections share: the lobby, and the text that each client has yet to be sent.
import tasks
import ./endings { Ending }
import ./journal
import ./lobby { Lobby }
import ./notices { Report }
import ./outboxes { Outbox, Outboxes }
import ./players { ClientId }
import ./protocol { Command }
import ./redaction
import ./rules { Rules }

const tick_interval = 100ms

pub shared port Hub = State {
  connect,
  receive,
  has_output,
  has_joined,
  ending_of,
  take_output,
  disconnect,
  tick,
}

pub type State { lobby: Lobby, outboxes: Outboxes, crowded_at: Int }

pub fn new(rules: Rules, crowded_at: Int) -> State {
  State { lobby: Lobby.new(rules), outboxes: Outboxes.new(), crowded_at }
}

pub fn keep_time() {
  while tasks.sleep(tick_interval) is :woke { Hub.tick() }
}

pub fn State.connect(edit self) -> ClientId {
  claim Outboxes.open returned result

  // Nobody who is waiting or seated loses their place or their connection to a newcomer.
  claim identical(@lobby, old @lobby)
  claim every client: ClientId {
    if client != result and @lobby.has_joined(client) {
      @outboxes.of(client) == (old @outboxes).of(client)
    }
  }

  if @outboxes.size() >= @crowded_at { @make_room() }
  @outboxes.open()
}

spec fn was_refused() -> Bool { protocol.parse_command failed _ or State.run failed _ }

// Returns whether the line added anything to the log.
pub fn State.receive(edit self, client: ClientId, source: u64, line: [u8]) -> ignorable Bool {
  // A refusal changes nothing in the lobby, gives the journal one event, and asks for a pause.
  claim not was_refused() or (identical(@lobby, old @lobby) and result)
  claim not was_refused() or journal.record.calls.size == 1

  if @ending_of(client) is some(ending) and not ending.still_hears(@lobby, client) { return false }

  var report = Report.new()
  {
    if protocol.parse_command(line) is some(command) { @run(edit report, client, source, command) }
  } catch refusal {
    report.tell(client, :refused(refusal))
    report.log(:refused(refusal, @lobby.name_of(client), redaction.redact(line)))
  }

  @deliver(report)
  not report.events.is_empty()
}

pub fn State.has_output(self, client: ClientId) -> Bool { @outboxes.has_output(client) }

pub fn State.has_joined(self, client: ClientId) -> Bool { @lobby.has_joined(client) }

pub fn State.ending_of(self, client: ClientId) -> Ending? { @outboxes.ending_of(client) }

pub fn State.take_output(edit self, client: ClientId) -> Outbox {
  claim (old @outboxes).of(client) == result

  @outboxes.take_output(client)
}

pub fn State.disconnect(edit self, client: ClientId) {
  @outboxes.close(client)
  var report = Report.new()
  @lobby.disconnect(edit report, client, Clock.monotonic())
  @deliver(report)
}

pub fn State.tick(edit self) {
  var report = Report.new()
  @lobby.advance(edit report, Clock.monotonic())
  @deliver(report)
}

// The newcomer may be a player with a token, and mustn't be kept out by those who never joined.
fn State.make_room(edit self) {
  client = @outboxes.oldest_except(@lobby.joined_clients()) else return
  @outboxes.crowd_out(@lobby, client)
}

fn State.run(edit self, edit report: Report, client: ClientId, source: u64, command: Command) {
  claim if (old report).grants() == [] { @lobby.may_send(report) }
  claim if fails { identical(self, old self) and identical(report, old report) }

  match command {
    :join(name, rating) => @lobby.join(edit report, client, name, rating, source, Clock.monotonic())
    :ready => @lobby.ready(edit report, client, Clock.monotonic())
    :resume(token) => @lobby.resume(edit report, client, token, Clock.monotonic())
    :done => @lobby.finish(edit report, client, Clock.monotonic())
    :status => @lobby.tell_status(edit report, client)
    :leave => @lobby.leave(edit report, client, Clock.monotonic())
  }
}

fn State.deliver(edit self, report: Report) {
  // Whatever made the report, each token in it is addressed to the client who now has its seat.
  proved require @lobby.may_send(report)
  claim journal.record.calls.size == report.events.size

  for event in report.events { journal.record(event) }
  for (client, notice) in report.notices { @outboxes.post(@lobby, client, notice) }
}
