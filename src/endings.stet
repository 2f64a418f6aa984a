// The ways that a connection ends, and what's still sent and heard in each. However it ends, the
// hub is told last of all, and that's a drop for a player who still has a place.
//
//   Ended by      Why              Still sent                    Still heard
//   the hub       fell_behind      what was in its outbox        its lines, while it has a place
//                 talked_nonsense  that, and then the error      nothing
//                 replaced         that, and `bye replaced`      nothing
//                 crowded_out      what goes in 20 ms, which     nothing
//                                  normally ends in `bye full`
//   the listener  aborted          nothing, since it's broken    its last lines
//                 closed           the answers so far            nothing, since all was read
//                 idle, too_long,  those, and a `bye`            nothing
//                 draining, full
//                 stopped          nothing                       nothing
import server/listener { EndReason }
import ./lobby { Lobby }
import ./notices { Notice }
import ./players { ClientId }

pub const max_line_size = 256

// A client that falls further behind than this is cut off.
pub const max_outbox_size = 64 << 10

// A connection that's crowded out has this long for its `bye full`, which normally takes no wait.
pub const time_to_give_way = 20ms

// The lines that a connection leaves behind get no pauses, so they need a limit instead.
const max_last_lines = 32
pub const max_last_bytes = max_last_lines * (max_line_size + "\r\n".size)

// Why the hub is ending a connection. Nothing more is added to its outbox, and it's closed once
// that has been sent. A client that doesn't read can hold that up, so one that's ending for another
// reason can still be crowded out.
pub type Ending = fell_behind | talked_nonsense | replaced | crowded_out

// The ending, if any, that a notice brings once it has made an outbox this large.
pub fn after_notice(notice: Notice, outbox_size: Size, lobby: Lobby, client: ClientId) -> Ending? {
  match notice {
    :replaced => :replaced

    // A stranger who sends nonsense may be speaking some other protocol, or guessing at tokens. But
    // a typo shouldn't cost a player their place.
    :refused(:bad_command | :bad_token) if not lobby.has_joined(client) => :talked_nonsense
    else => if outbox_size > max_outbox_size { :fell_behind } else { none }
  }
}

pub fn Ending.still_hears(self, lobby: Lobby, client: ClientId) -> Bool {
  match self {
    :fell_behind => lobby.has_joined(client)  // This is so that a player's `done` counts.
    :talked_nonsense | :replaced | :crowded_out => false
  }
}

// Whether the lines that have yet to be read are passed on to the hub. `reason` is none if the
// listener didn't end the connection, and then `Ending.still_hears` has the last word.
pub fn passes_last_lines_on(reason: EndReason?) -> Bool { reason is none | some(:aborted) }

// The lines that count in what a connection left unread. A half-typed one doesn't, and nor does any
// from the first that's too long.
pub fn last_lines(unread: [u8]) -> List<List<u8>> {
  var lines = List<List<u8>>()
  (whole_lines, after_last) = unread.cut_last('\n')
  if after_last is none { return lines }
  for typed in whole_lines.split('\n').list().first_items(max_last_lines) {
    line = typed.strip_suffix("\r") else typed
    if line.size > max_line_size { break }
    lines.push(copy line)
  }

  lines
}

pub fn goodbye(reason: EndReason) -> Str? {
  match reason {
    :full => "bye full\n"
    :idle => "bye idle\n"
    :too_long => "bye too_long\n"
    :draining => "bye shutdown\n"
    :stopped(_) | :closed | :aborted => none
  }
}
