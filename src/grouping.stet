// Finds players who can share a match.
//
// Every pair in a group is within both players' bands exactly when each player's band covers the
// group's whole spread of ratings. So the search tries each spread, and not each subset.
import ./players { Player, Rating }

pub spec fn within_bands(a: Player, b: Player) -> Bool {
  (a.rating - b.rating).abs() <= a.band and (a.rating - b.rating).abs() <= b.band
}

// Picks `needed` candidates to add to `core`, and returns their positions. If there's a choice, it
// favors the earliest candidate, then the next earliest, and so on.
pub fn complete(core: [Player], candidates: [Player], needed: Size) -> List<Size>? {
  claim if result is some(picks) { picks.size == needed and is_group(core, candidates, picks) }

  if candidates.size < needed { return none }
  var ratings = core.map(player => player.rating) + candidates.map(player => player.rating)
  ratings.sort()
  ratings.dedup()

  // Most searches fail, and this usually shows it without trying any pair of ends.
  lows = ratings.filter(
    low => has_enough(core, candidates, needed, player => 0 <= player.rating - low <= player.band)
  )
  highs = ratings.filter(
    high => has_enough(core, candidates, needed, player => 0 <= high - player.rating <= player.band)
  )

  var best: List<Size>? = none
  for low in lows {
    for high in highs {
      picks = pick_between(core, candidates, needed, low, high) else continue
      if best is some(earlier) and earlier <= picks { continue }
      best = picks
    }
  }

  best
}

// A quick test that leaves out the players who can't be candidates.
pub fn fits_all(player: Player, core: [Player]) -> Bool {
  claim result == every other in core { within_bands(player, other) }

  core.all(other => (player.rating - other.rating).abs() <= min(player.band, other.band))
}

pub spec fn is_group(core: [Player], candidates: [Player], picks: [Size]) -> Bool {
  (every pick in picks { pick < candidates.size })
    and (every i in 0..picks.size {
      every j in 0..i { picks[j] < picks[i] }
    })
    and (every a in picks {
      every b in picks { within_bands(candidates[a], candidates[b]) }
    })
    and (every a in picks {
      every other in core { within_bands(candidates[a], other) }
    })
}

fn has_enough(
  core: [Player],
  candidates: [Player],
  needed: Size,
  test: fn(Player) -> Bool,
) -> Bool {
  core.all(test) and candidates.count(test) >= needed
}

fn pick_between(
  core: [Player],
  candidates: [Player],
  needed: Size,
  low: Rating,
  high: Rating,
) -> List<Size>? {
  claim if result is some(picks) { picks.size == needed and is_group(core, candidates, picks) }

  if not core.all(player => covers(player, low, high)) { return none }
  var picks = List<Size>()
  for at, candidate in candidates {
    if picks.size < needed and covers(candidate, low, high) { picks.push(at) }
  }

  if picks.size == needed { picks } else { none }
}

fn covers(player: Player, low: Rating, high: Rating) -> Bool {
  low <= player.rating <= high and max(player.rating - low, high - player.rating) <= player.band
}
