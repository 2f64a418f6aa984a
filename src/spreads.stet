// A group's spread is its lowest and highest ratings. This finds one that enough players accept.
//
// A player accepts a range of lows and a range of highs, which make a rectangle of spreads. So the
// job is to find a point that's in enough rectangles.
import ./players { Player, Rating, max_rating }

pub data Spread { low: Rating, high: Rating }

// A rectangle of spreads, with its edges. It's empty if a minimum is above its maximum.
pub data Spreads { min_low: Rating, max_low: Rating, min_high: Rating, max_high: Rating }

pub const unlimited = Spreads { min_low: 0, max_low: max_rating, min_high: 0, max_high: max_rating }

// The spreads that have the player's rating in them, and that their band covers.
pub fn accepted_by(player: Player) -> Spreads {
  Spreads {
    min_low: max(player.rating - player.band, 0),
    max_low: player.rating,
    min_high: player.rating,
    max_high: min(player.rating + player.band, max_rating),
  }
}

pub fn Spreads.has(self, spread: Spread) -> Bool {
  @min_low <= spread.low <= @max_low and @min_high <= spread.high <= @max_high
}

pub fn Spreads.intersection(self, other: Spreads) -> Spreads {
  Spreads {
    min_low: max(@min_low, other.min_low),
    max_low: min(@max_low, other.max_low),
    min_high: max(@min_high, other.min_high),
    max_high: min(@max_high, other.max_high),
  }
}

fn Spreads.is_empty(self) -> Bool { @min_low > @max_low or @min_high > @max_high }

// Finds a spread in `region` that at least `needed` of the rectangles have.
//
// It cuts the region in the middle of the range that they disagree about. That halves the range, so
// the recursion is at most 34 deep, and each side loses some of the rectangles.
pub fn find_shared(region: Spreads, rectangles: [Spreads], needed: Size) -> Spread? {
  claim terminates
  decreases max(region.max_low - region.min_low, 0) + max(region.max_high - region.min_high, 0)
  claim if result is some(found) {
    region.has(found) and rectangles.count(each => each.has(found)) >= needed
  } else {
    every spread: Spread {
      if region.has(spread) { rectangles.count(each => each.has(spread)) < needed }
    }
  }

  if region.is_empty() { return none }
  near = rectangles.filter(each => not each.intersection(region).is_empty())
  if near.size < needed { return none }

  var common = region
  for at, each in near {
    invariant common.intersection(region) == common
    invariant common.min_low <= region.max_low and common.max_low >= region.min_low
    invariant common.min_high <= region.max_high and common.max_high >= region.min_high
    invariant every done in near[..at] { common.intersection(done) == common }

    common = common.intersection(each)
  }

  middle = Spread {
    low: (common.min_low + common.max_low) / 2,
    high: (common.min_high + common.max_high) / 2,
  }

  if not common.is_empty() or near.count(each => each.has(middle)) >= needed { return middle }

  (below, above) = if common.min_low - common.max_low > common.min_high - common.max_high {
    (Spreads { ..region, max_low: middle.low }, Spreads { ..region, min_low: middle.low + 1 })
  } else {
    (Spreads { ..region, max_high: middle.high }, Spreads { ..region, min_high: middle.high + 1 })
  }

  // allow(deep-input): each cut halves a range of ratings
  find_shared(below, near, needed) else find_shared(above, near, needed)
}
