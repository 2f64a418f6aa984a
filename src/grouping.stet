// Finds players who can share a match.
//
// Every pair in a group is within both players' bands exactly when each player's band covers the
// group's whole spread of ratings. So the search tries each spread, and not each subset.
part grouping_proofs

import ./players { Player, Rating }

pub spec fn within_bands(a: Player, b: Player) -> Bool {
  (a.rating - b.rating).abs() <= a.band and (a.rating - b.rating).abs() <= b.band
}

// Picks `needed` candidates to add to `core`, and returns their positions. If there's a choice, it
// favors the earliest candidate, then the next earliest, and so on.
pub fn complete(core: [Player], candidates: [Player], needed: Size) -> List<Size>? {
  claim if result is some(picks) { picks.size == needed and is_group(core, candidates, picks) }
  claim if result is none {
    every low: Rating {
      every high: Rating { not is_spread(core, candidates, needed, low, high) }
    }
  }

  if candidates.size < needed { return none }

  // When many offers fail at once, thousands of candidates may fit, and trying each spread for each
  // of them would stop the lobby for many seconds.
  if pick_greedily(core, candidates, needed) is some(picks) { return picks }

  var ratings = core.map(player => player.rating) + candidates.map(player => player.rating)
  ratings.sort()
  ratings.dedup()
  prove every player in core { ratings.has(player.rating) }
  prove every player in candidates { ratings.has(player.rating) }

  // Most searches fail, and this usually shows it without trying any pair of ends.
  lows = ratings.filter(low => could_be_lowest(core, candidates, needed, low))
  highs = ratings.filter(high => could_be_highest(core, candidates, needed, high))
  prove every low: Rating {
    every high: Rating {
      if is_spread(core, candidates, needed, low, high) { lows.has(low) and highs.has(high) }
    }
  } by {
    each_end_has_enough(core, candidates, needed, low, high)
  }

  var best: List<Size>? = none
  for i, low in lows {
    for j, high in highs {
      invariant if best is none {
        (every tried in lows[..i] {
          every other in highs { not enough_cover(core, candidates, needed, tried, other) }
        }) and every tried in highs[..j] { not enough_cover(core, candidates, needed, low, tried) }
      }

      picks = pick_between(core, candidates, needed, low, high) else continue
      if best is some(earlier) and earlier <= picks { continue }
      best = picks
    }
  }

  best
}

// A quick test that leaves out the players who can't be candidates.
pub fn fits_all(player: Player, core: [Player]) -> Bool {
  claim result == every other in core { within_bands(player, other) }

  core.all(other => fits(player, other))
}

pub spec fn is_group(core: [Player], candidates: [Player], picks: [Size]) -> Bool {
  (every pick in picks { pick < candidates.size })
    and (every i in 0..picks.size {
      every j in 0..i { picks[j] < picks[i] }
    })
    and (every a in picks {
      every b in picks { within_bands(candidates[a], candidates[b]) }
    })
    and (every a in picks {
      every other in core { within_bands(candidates[a], other) }
    })
}

// Some player has each of these two ratings, and enough players' bands cover both.
pub spec fn is_spread(
  core: [Player],
  candidates: [Player],
  needed: Size,
  low: Rating,
  high: Rating,
) -> Bool {
  (has_rating(core, low) or has_rating(candidates, low))
    and (has_rating(core, high) or has_rating(candidates, high))
    and enough_cover(core, candidates, needed, low, high)
}

spec fn has_rating(group: [Player], rating: Rating) -> Bool {
  any player in group { player.rating == rating }
}

spec fn enough_cover(
  core: [Player],
  candidates: [Player],
  needed: Size,
  low: Rating,
  high: Rating,
) -> Bool {
  (every player in core { covers(player, low, high) })
    and candidates.count(player => covers(player, low, high)) >= needed
}

// Takes each candidate who fits with those taken so far. That can miss a group, but no group has
// earlier candidates than one that it finds.
fn pick_greedily(core: [Player], candidates: [Player], needed: Size) -> List<Size>? {
  claim if result is some(picks) { picks.size == needed and is_group(core, candidates, picks) }

  if not core.all(player => fits_all(player, core)) { return none }
  var picks = List<Size>()
  for at, candidate in candidates {
    if picks.size == needed { break }
    if fits_all(candidate, core) and picks.all(pick => fits(candidate, candidates[pick])) {
      picks.push(at)
    }
  }

  if picks.size == needed { picks } else { none }
}

fn fits(a: Player, b: Player) -> Bool { (a.rating - b.rating).abs() <= min(a.band, b.band) }

fn could_be_lowest(core: [Player], candidates: [Player], needed: Size, low: Rating) -> Bool {
  has_enough(core, candidates, needed, player => 0 <= player.rating - low <= player.band)
}

fn could_be_highest(core: [Player], candidates: [Player], needed: Size, high: Rating) -> Bool {
  has_enough(core, candidates, needed, player => 0 <= high - player.rating <= player.band)
}

fn has_enough(
  core: [Player],
  candidates: [Player],
  needed: Size,
  test: fn(Player) -> Bool,
) -> Bool {
  core.all(test) and candidates.count(test) >= needed
}

fn pick_between(
  core: [Player],
  candidates: [Player],
  needed: Size,
  low: Rating,
  high: Rating,
) -> List<Size>? {
  claim if result is some(picks) { picks.size == needed and is_group(core, candidates, picks) }
  claim (result is not none) == enough_cover(core, candidates, needed, low, high)

  if not core.all(player => covers(player, low, high)) { return none }
  var picks = List<Size>()
  for at, candidate in candidates {
    invariant picks.size == min(needed, candidates[..at].count(player => covers(player, low, high)))

    if picks.size < needed and covers(candidate, low, high) { picks.push(at) }
  }

  if picks.size == needed { picks } else { none }
}

fn covers(player: Player, low: Rating, high: Rating) -> Bool {
  low <= player.rating <= high and max(player.rating - low, high - player.rating) <= player.band
}
