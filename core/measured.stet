// A group of measured matches, and what can be wrong with one.

import ./matrix { Vector }
import ./moments { Group, Moments, PackedMoments }
import ./promises

// `from[i]` is matched with `to[i]`. The lists are borrowed, so they can be slices of long ones.
pub data MeasuredGroup {
  from: [Vector],
  to: [Vector],
  // How much each match counts, which is otherwise 1. A weight of 0 hides its match, whose
  // coordinates can then be anything.
  weights: [F32]? = none,
  // Whether the fit also finds a scale.
  has_scaling: Bool = false,
  limit: Limit? = none,
} where from.size == to.size, if weights is some(given) { given.size == from.size }

pub data Limit {
  // The farthest that a kept match may miss.
  distance: F32,
  // How many matches may be dropped to meet that. Three are always kept.
  most_dropped: Size = 0,
}

// Why a group was refused. A position counts from 0, and counts hidden matches too.
pub type Refusal =
  | bad_limit             // Its distance is negative, or isn't finite.
  | bad_weight(Size)      // It's negative, or isn't finite.
  | bad_coordinate(Size)  // This match isn't hidden, and has a NaN or an infinity.
  | out_of_range          // A number of the fit would overflow, or its scale be subnormal or 0.

pub Refusal is Shown {
  fn text(self) -> Text {
    match self {
      :bad_limit => "the limit is negative or isn't finite"
      :bad_weight(at) => "match {at} has a weight that's negative or isn't finite"
      :bad_coordinate(at) => "match {at} has a coordinate that isn't finite"
      :out_of_range => "the fit is out of an F32's range"
    }
  }
}

internal inline fn MeasuredGroup.weight(self, i: Size) -> F32 {
  require i < @from.size

  if @weights is some(given) { given[i] } else { 1.0 }
}

// Whether there's a match at this position, and it isn't hidden.
internal spec fn MeasuredGroup.is_shown(self, i: Int) -> Bool {
  0 <= i < @from.size and if @weights is some(given) { given[i] != 0.0 }
}

internal inline fn MeasuredGroup.weight_list(self) -> List<F32> {
  if @weights is some(given) { copy given } else { List.filled(@from.size, F32(1.0)) }
}

// The total weight, over that of the lightest match that isn't hidden.
internal fn MeasuredGroup.unevenness(self) -> F64 {
  given = @weights else return F64(@from.size)
  var total = 0.0, lightest = F64.infinity()
  for weight in given {
    total += F64(weight)
    if weight != 0.0 { lightest = min(lightest, F64(weight)) }
  }

  total / lightest
}

// How many matches aren't hidden.
internal inline fn MeasuredGroup.shown_count(self) -> Size {
  if @weights is some(given) { given.count(weight => weight != 0.0) } else { @from.size }
}

// The first thing that's wrong with the numbers that were passed in.
internal inline fn MeasuredGroup.refusal(self) -> Refusal? {
  claim if result is some(why) {
    promises.is_first_fault(self, why)
  } else {
    promises.is_good_before(self, @from.size)
  }

  if @limit is some(limit) and not is_amount(limit.distance) { return :bad_limit }

  for i, point in @from {
    invariant promises.is_good_before(self, i)

    weight = @weight(i)
    if not is_amount(weight) { return :bad_weight(i) }
    if weight != 0.0 and not (point.is_finite() and @to[i].is_finite()) {
      return :bad_coordinate(i)
    }
  }

  none
}

inline fn is_amount(x: F32) -> Bool { 0.0 <= x <= F32.max_value() }

// Whether a miss with this square is allowed. The limit's own square is exact.
internal inline fn MeasuredGroup.allows(self, square: F64) -> Bool {
  limit = @limit else return true
  square <= F64(limit.distance) * F64(limit.distance)
}

// Whether a fit with no miss at all would be allowed. Only a limit of NaN rules that out, and it's
// refused before any fit. So a fit that's over the limit has a match that really misses.
internal spec fn MeasuredGroup.allows_exact_fit(self) -> Bool { @allows(0.0) }

// How many more matches may be dropped, if this many of the hidden ones already were.
internal inline fn MeasuredGroup.drops_left(self, dropped_count: Size) -> Int {
  allowed = (@limit?.most_dropped else 0) - dropped_count
  if allowed > 0 { min(allowed, @shown_count() - 3) } else { 0 }
}

internal simd fn MeasuredGroup.moments(self) -> Moments {
  points = Group { from: @from, to: @to }
  weights = @weights else return PackedMoments.of(points).unpacked()
  PackedMoments.weighted(points, weights).unpacked()
}
