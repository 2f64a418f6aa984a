// Proves that the search, for all its shortcuts, never misses a group.
part of grouping

// If any of the candidates make a group with the core, then the search finds as many that do.
pub proof fn no_group_is_missed(core: [Player], candidates: [Player], picks: [Size]) {
  require not core.is_empty(), core.size + picks.size <= Size.max_items()
  require is_group(core, candidates, picks)
  require every a in core {
    every b in core { within_bands(a, b) }
  }

  claim complete_group(core, candidates, picks.size) is not none

  group = core + picks.map(at => candidates[at])
  if group.min_by(player => player.rating) is some(lowest)
      and group.max_by(player => player.rating) is some(highest) {
    spread = Spread { low: lowest.rating, high: highest.rating }

    // Everyone is within bands of the two at the ends, so the search can't rule their spread out.
    prove every player in group { accepts(player, spread) }
    picks_are_counted(candidates, picks, spread)
  }
}

proof fn picks_are_counted(candidates: [Player], picks: [Size], spread: Spread) {
  require every at in picks { at < candidates.size and accepts(candidates[at], spread) }
  require every i in 0..picks.size {
    every j in 0..i { picks[j] < picks[i] }
  }

  claim candidates.count(player => accepts(player, spread)) >= picks.size

  if picks.last() is some(last) {
    picks_are_counted(candidates[..last], picks[..picks.size - 1], spread)
  }
}
