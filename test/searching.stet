// No crowd may make the search for partners hold the lobby up. Work takes no time in a scene, so
// this times the built server at its largest size.
import exec
import net
import random
import tasks
import ./clients { Client }

const longest_wait = 2s

fn start_large_lobby(port: net.Port, flags: [Text]) -> exec.Child {
  clients.start_lobby(
    port,
    flags + ["--ready-check=60s", "--max-players=10000", "--max-per-address=10000"],
  )
}

fn join_all(port: net.Port, ratings: [Int]) -> List<Client> {
  List.filled_by(ratings.size, number => Client.joined(port, "p{number}", ratings[number]))
}

// Sends a line, and returns the rest of the answer that begins with `word`.
fn ask_in_time(edit client: Client, line: Str, word: Str) -> Text {
  start = Clock.monotonic()
  client.send(line)
  answer = client.skip_to(word)
  waited = Clock.monotonic() - start
  if waited > longest_wait { panic("the answer to {line} took {waited}") }
  answer
}

// Each refusal is followed by a pause, so this spans about ten ticks.
fn expect_prompt_answers(edit bystander: Client) {
  for _ in 0..20 { _ = ask_in_time(edit bystander, "ready", "error") }
}

// Everyone fits the newcomer, but nobody fits both of the two who have waited longest.
fn check_join_between_two_crowds(port: net.Port) {
  server = start_large_lobby(port, ["--size=32", "--band=10000", "--max-band=10000"])
  var rng = random.new(1), newcomer = Client.connect(port), bystander = Client.connect(port)
  runs =
    List.filled_by(9792, at => (if at / 32 % 2 == 0 { 10_000 } else { 25_001 }) + rng.below(5000))
  crowd = join_all(port, [15_000, 25_000] + runs)
  _ = tasks.sleep(1s)
  for run in crowd[2..].chunks(32) { run[1].send("leave") }
  answer = ask_in_time(edit newcomer, "join J 20000", "queued")
  if answer != "J 20000 band 10000" { panic("J got {answer}") }
  expect_prompt_answers(edit bystander)
  clients.stop_lobby(server)
}

// Ratings are spread over several bands' width, and bands widen while a share of the offers fail.
fn check_widening_crowd(port: net.Port) {
  server = start_large_lobby(port, [
    "--size=8",
    "--band=5000",
    "--widen-by=2000",
    "--widen-every=3s",
    "--max-band=15000",
  ])

  var rng = random.new(2), bystander = Client.connect(port)
  crowd = join_all(port, List.filled_by(10_000, _ => rng.below(40_000)))
  for client in crowd {
    if rng.below(8) == 0 { client.send("leave") }
  }

  expect_prompt_answers(edit bystander)
  clients.stop_lobby(server)
}

fn main() {
  port = clients.free_port()
  clients.if_largest_lobby_fits(() => {
    check_join_between_two_crowds(port)
    check_widening_crowd(port)
  })
}
