import random

type Small = Int where 0 <= it <= 12
type Few = Int where 1 <= it <= 4
type Crowd = List<(Small, Small)> where it.size <= 9

fn rated(rating: players.Rating, band: players.Band) -> Player {
  Player { name: "p", rating, band, source: 0 }
}

// Tries every subset in order, and tests each pair as the spec words it.
fn slow_complete(group: [Player], candidates: [Player], from: Size, needed: Int) -> List<Size>? {
  if not group.all(a => group.all(b => (a.rating - b.rating).abs() <= a.band)) { return none }
  if needed == 0 { return [] }
  for at in from..candidates.size {
    var picks: List<Size> = [at]
    picks.extend(
      slow_complete(group + [candidates[at]], candidates, at + 1, needed - 1) else continue
    )
    return picks
  }

  none
}

test "both bands have to cover the gap, and its edge counts" {
  expect complete_group([rated(1500, 50)], [rated(1550, 50)], 1) == [0]
  expect complete_group([rated(1500, 400)], [rated(1551, 50)], 1) is none
  expect complete_group([rated(1500, 50)], [rated(1551, 400)], 1) is none
  expect complete_group([rated(0, 0)], [rated(0, 0)], 1) == [0]
  expect complete_group([rated(0, 0)], [], 1) is none
}

test "two who fit a third needn't fit each other" {
  expect complete_group([rated(1500, 50)], [rated(1460, 50), rated(1540, 50)], 2) is none
}

test "an early candidate who fits no group doesn't block the later ones" {
  candidates = [rated(1490, 50), rated(1545, 50), rated(1550, 50)]
  expect complete_group([rated(1500, 50)], candidates, 2) == [1, 2]
}

test "the search finds the same group as trying every subset" (
  first: (Small, Small),
  crowd: Crowd,
  needed: Few,
  has_second: Bool,
) {
  var core: List<Player> = [rated(first.0, first.1)]
  if has_second { core.push(rated(6, 6)) }
  candidates = crowd.map(((rating, band)) => rated(rating, band))
  expect complete_group(core, candidates, needed) == slow_complete(core, candidates, 0, needed)
}

test "it finds the same group when ratings are far apart, or at the ends of their range" (
  seed: u32,
) {
  var rng = random.new(seed)
  for _ in 0..20 {
    scale = [8, 1000, 100_000][rng.below(3)]
    from = rng.below(2) * (100_000 - scale)
    crowd = List.filled_by(16, _ => rated(from + rng.below(scale + 1), rng.below(scale + 1)))
    (core, candidates, needed) = (crowd[..1 + rng.below(2)], crowd[2..], 1 + rng.below(6))
    expected = slow_complete(core, candidates, 0, needed)
    expect complete_group(core, candidates, needed) == expected
    expect pick_with_foresight(core, candidates, needed) == expected
  }
}
