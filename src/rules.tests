// The default options, in a lobby for ten. Other modules' tests start from these too.
pub const usual = Rules {
  match_size: 2,
  initial_band: 50,
  widen_by: 50,
  widen_every: 5s,
  max_band: 400,
  grace: 30s,
  refill_wait: 15s,
  ready_check: 0s,
  max_players: 10,
  max_per_address: 10,
}

// Its ceiling isn't a whole number of steps from its start.
const uneven = Rules { ..usual, widen_by: 40, max_band: 150 }

test "a band widens at each whole interval, and stops at the ceiling" {
  waits = [0s, 4999ms, 5s, 9999ms, 10s, 15s, 1000h]
  expect waits.map(waited => Int(uneven.band_after(waited))) == [50, 50, 90, 90, 130, 150, 150]
}

test "the longest wait and the fastest widening don't overflow" {
  fastest = Rules { ..uneven, widen_by: 100_000, widen_every: 1ms }
  expect fastest.band_after(forever) == 150
  expect Rules { ..uneven, widen_by: 0 }.band_after(forever) == 50
}
