// What the operator chooses for a lobby, and the band that a wait earns.
import ./players { Band }

pub type MatchSize = Int where 2 <= it <= 32
pub type Quota = Int where 1 <= it <= 10_000
pub type Interval = Duration where it >= 1ms
pub type Wait = Duration where it >= 0s

pub data Rules {
  match_size: MatchSize,
  initial_band: Band,
  widen_by: Band,
  widen_every: Interval,
  max_band: Band,
  grace: Interval,
  refill_wait: Wait,
  ready_check: Wait,  // At 0s, players are seated without being asked.
  max_players: Quota,
  max_per_address: Quota,
} where initial_band <= max_band

pub fn Rules.band_after(self, waited: Duration) -> Band {
  claim @initial_band <= result <= @max_band

  intervals = max(waited, 0s) / @widen_every
  Int(min(@initial_band + i128(@widen_by) * intervals, @max_band))
}

pub proof fn waiting_longer_never_narrows(rules: Rules, shorter: Duration, longer: Duration) {
  require shorter <= longer
  claim rules.band_after(shorter) <= rules.band_after(longer)
}
