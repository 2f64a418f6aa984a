// A group's spread is its lowest and highest ratings. This finds one that enough players accept.
//
// The spreads that a player accepts make a region, which is a range of lows by a range of highs. So
// the job is to find a spread that's in enough regions.
import ./players { Player, Rating, max_rating }

pub data Spread { low: Rating, high: Rating }

// A region includes its edges. It's empty if a minimum is above its maximum.
pub data Region { min_low: Rating, max_low: Rating, min_high: Rating, max_high: Rating }

pub const whole = Region { min_low: 0, max_low: max_rating, min_high: 0, max_high: max_rating }

// A player accepts a spread that has their rating in it, and whose ends are within their band.
pub fn region_of(player: Player) -> Region {
  Region {
    min_low: max(player.rating - player.band, 0),
    max_low: player.rating,
    min_high: player.rating,
    max_high: min(player.rating + player.band, max_rating),
  }
}

pub fn Region.has(self, spread: Spread) -> Bool {
  @min_low <= spread.low <= @max_low and @min_high <= spread.high <= @max_high
}

pub fn Region.intersection(self, other: Region) -> Region {
  Region {
    min_low: max(@min_low, other.min_low),
    max_low: min(@max_low, other.max_low),
    min_high: max(@min_high, other.min_high),
    max_high: min(@max_high, other.max_high),
  }
}

fn Region.is_empty(self) -> Bool { @min_low > @max_low or @min_high > @max_high }

// Finds a spread within `bounds` that at least `needed` of the regions have.
//
// It cuts `bounds` in the middle of the range that they disagree about. That halves the range, so
// the recursion is at most 34 deep, and each side loses some of the regions.
pub fn find_shared(bounds: Region, regions: [Region], needed: Size) -> Spread? {
  claim terminates
  decreases max(bounds.max_low - bounds.min_low, 0) + max(bounds.max_high - bounds.min_high, 0)
  claim if result is some(found) {
    bounds.has(found) and regions.count(each => each.has(found)) >= needed
  } else {
    every spread: Spread {
      if bounds.has(spread) { regions.count(each => each.has(spread)) < needed }
    }
  }

  if bounds.is_empty() { return none }
  near = regions.filter(each => not each.intersection(bounds).is_empty())
  if near.size < needed { return none }

  var common = bounds
  for at, each in near {
    invariant common.intersection(bounds) == common
    invariant common.min_low <= bounds.max_low and common.max_low >= bounds.min_low
    invariant common.min_high <= bounds.max_high and common.max_high >= bounds.min_high
    invariant every done in near[..at] { common.intersection(done) == common }

    common = common.intersection(each)
  }

  middle = Spread {
    low: (common.min_low + common.max_low) / 2,
    high: (common.min_high + common.max_high) / 2,
  }

  if not common.is_empty() or near.count(each => each.has(middle)) >= needed { return middle }

  (below, above) = if common.min_low - common.max_low > common.min_high - common.max_high {
    (Region { ..bounds, max_low: middle.low }, Region { ..bounds, min_low: middle.low + 1 })
  } else {
    (Region { ..bounds, max_high: middle.high }, Region { ..bounds, min_high: middle.high + 1 })
  }

  // allow(deep-input): each cut halves a range of ratings
  find_shared(below, near, needed) else find_shared(above, near, needed)
}
