// Finds players who can share a match.
//
// Every pair in a group is within both players' bands exactly when each player accepts the group's
// whole spread of ratings. So the search looks for a spread, and doesn't try subsets.
part grouping_proofs

import ./players { Player }
import ./regions { Spread }

pub spec fn within_bands(a: Player, b: Player) -> Bool {
  (a.rating - b.rating).abs() <= a.band and (a.rating - b.rating).abs() <= b.band
}

// Picks `needed` candidates to add to `core`, and returns their positions. If there's a choice, it
// favors the earliest candidate, then the next earliest, and so on.
pub fn complete_group(core: [Player], candidates: [Player], needed: Size) -> List<Size>? {
  claim if result is some(picks) { picks.size == needed and is_group(core, candidates, picks) }
  claim if result is some(picks) { favors_earliest(core, candidates, needed, picks) }
  claim if result is none {
    every spread: Spread { not enough_accept(core, candidates, needed, spread) }
  }

  if candidates.size < needed { return none }

  // This is much quicker, and usually works.
  if pick_greedily(core, candidates, needed) is some(picks) { return picks }

  pick_with_foresight(core, candidates, needed)
}

// A quick test that leaves out the players who can't be candidates.
pub fn fits_all(player: Player, core: [Player]) -> Bool {
  claim result == every other in core { within_bands(player, other) }

  core.all(other => fits(player, other))
}

pub spec fn is_group(core: [Player], candidates: [Player], picks: [Size]) -> Bool {
  (every pick in picks { pick < candidates.size })
    and (every i in 0..picks.size {
      every j in 0..i { picks[j] < picks[i] }
    })
    and (every a in picks {
      every b in picks { within_bands(candidates[a], candidates[b]) }
    })
    and (every a in picks {
      every other in core { within_bands(candidates[a], other) }
    })
}

spec fn accepts(player: Player, spread: Spread) -> Bool {
  spread.low <= player.rating <= spread.high
    and max(player.rating - spread.low, spread.high - player.rating) <= player.band
}

spec fn enough_accept(core: [Player], candidates: [Player], needed: Size, spread: Spread) -> Bool {
  (every player in core { accepts(player, spread) })
    and candidates.count(player => accepts(player, spread)) >= needed
}

// A candidate is passed over for a later one only if no group has both them and the picks before
// them.
spec fn favors_earliest(core: [Player], candidates: [Player], needed: Size, picks: [Size]) -> Bool {
  every passed in 0..candidates.size {
    if not picks.has(passed) and (any pick in picks { pick > passed }) {
      is_ruled_out(core, candidates, needed, picks, passed)
    }
  }
}

spec fn is_ruled_out(
  core: [Player],
  candidates: [Player],
  needed: Size,
  picks: [Size],
  passed: Int,
) -> Bool {
  every spread: Spread {
    if enough_accept(core, candidates, needed, spread)
        and 0 <= passed < candidates.size
        and accepts(candidates[passed], spread) {
      any pick in picks { pick < passed and not accepts(candidates[pick], spread) }
    }
  }
}

// Takes each candidate who fits with those taken so far. That can miss a group, but no group has
// earlier candidates than one that it finds.
fn pick_greedily(core: [Player], candidates: [Player], needed: Size) -> List<Size>? {
  claim if result is some(picks) { picks.size == needed and is_group(core, candidates, picks) }
  claim if result is some(picks) { favors_earliest(core, candidates, needed, picks) }

  if not core.all(player => fits_all(player, core)) { return none }
  var picks = List<Size>()
  for at, candidate in candidates {
    invariant every passed in 0..at {
      picks.has(passed) or is_ruled_out(core, candidates, needed, picks, passed)
    }

    if picks.size == needed { break }
    if fits_all(candidate, core) and picks.all(pick => fits(candidate, candidates[pick])) {
      picks.push(at)
    }
  }

  if picks.size == needed { picks } else { none }
}

// Takes each candidate with whom the group can still be completed.
fn pick_with_foresight(core: [Player], candidates: [Player], needed: Size) -> List<Size>? {
  claim if result is some(picks) { picks.size == needed and is_group(core, candidates, picks) }
  claim if result is some(picks) { favors_earliest(core, candidates, needed, picks) }
  claim if result is none {
    every spread: Spread { not enough_accept(core, candidates, needed, spread) }
  }

  // This has the spreads that the core and the picks all accept, and `workable` is one of them that
  // enough candidates do.
  var group_region = regions.whole
  for at, player in core {
    invariant every spread: Spread {
      group_region.has(spread) == every done in core[..at] { accepts(done, spread) }
    }

    group_region = group_region.intersection(regions.region_of(player))
  }

  candidate_regions = candidates.map(regions.region_of)
  var workable = try regions.find_shared(group_region, candidate_regions, needed)

  var picks = List<Size>()
  for at, region in candidate_regions {
    invariant every pick in picks { pick < at }
    invariant every passed in 0..at {
      picks.has(passed) or is_ruled_out(core, candidates, needed, picks, passed)
    }

    invariant group_region.has(workable)
      and candidate_regions.count(each => each.has(workable)) >= needed
    invariant every spread: Spread {
      group_region.has(spread)
        == ((every player in core { accepts(player, spread) })
          and every pick in picks { accepts(candidates[pick], spread) })
    }

    // Nobody who has been passed over is needed for any spread that could still work.
    invariant every spread: Spread {
      if group_region.has(spread) and candidate_regions.count(each => each.has(spread)) >= needed {
        candidate_regions[..at].count(each => each.has(spread)) <= picks.size
      }
    }

    if picks.size == needed { break }
    narrowed = group_region.intersection(region)
    if not region.has(workable) {
      workable = regions.find_shared(narrowed, candidate_regions, needed) else continue
    }

    group_region = narrowed
    picks.push(at)
  }

  picks
}

fn fits(a: Player, b: Player) -> Bool { (a.rating - b.rating).abs() <= min(a.band, b.band) }
