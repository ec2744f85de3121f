// The tests for a line and a tie, which are the two ways that a group can have no one best motion.

import ./moments { Cloud, Moments }
import ./wide { WideMatrix }

// A distance counts as zero if it's within this share of the points' distance from the origin.
// That's about eight steps of an F32, which allows for points that came from a short calculation.
const resolution = 1e-6

// Fewer than three points always lie along a line.
pub inline fn is_too_few(count: Size) -> Bool { count < 3 }

// Whether either side's points lie along a line.
pub inline fn has_line(moments: Moments) -> Bool { is_line(moments.from) | is_line(moments.to) }

inline fn is_line(cloud: Cloud) -> Bool { cloud.is_thinner_than(resolution * cloud.reach) }

// Whether rounding the points could account for all that some turn matters. `rolled` is the best
// rotation times `v`, `pulls` is the covariance times `v`, and `firmness` is the roll's.
pub inline fn is_tie(
  moments: Moments,
  rolled: WideMatrix,
  v: WideMatrix,
  pulls: WideMatrix,
  firmness: F64,
) -> Bool {
  (from, to) = (moments.from, moments.to)
  [x, y, z] = rolled.columns

  // No turn matters less than the roll, and `tilt` is the least that one across it does. But a
  // shape can be long in a direction that its match ignores, and then that turn may be the noisier
  // one.
  lengthwise = x.dot(pulls.columns[0])
  tilt = lengthwise + z.dot(pulls.columns[2])
  is_firm = (firmness > noise(moments, from.distance_from(v.columns[0]), to.distance_from(x)))
    & (tilt > noise(moments, from.spread(), to.spread()))
    & (firmness > lost_by_tilting(moments, tilt, lengthwise + y.dot(pulls.columns[1])))
  not is_firm
}

// How much a turn could seem to matter from rounding alone, given each side's distance from its
// axis.
inline fn noise(moments: Moments, from_distance: F64, to_distance: F64) -> F64 {
  resolution * (moments.from.reach * to_distance + moments.to.reach * from_distance) * 0.5
}

// Rounding can also tilt the roll's axis, and the roll about the new one may matter less. With the
// stretches x >= y >= |z|, putting a and b in the covariance between the first two axes lowers y by
// about (a + b)^2 / 4(x - y) - (a - b)^2 / 4(x + y). Near a tie, x - y is the least that a tilt
// matters, and x + y is the most.
inline fn lost_by_tilting(moments: Moments, least: F64, most: F64) -> F64 {
  (a, b) = (noise(moments, 0.0, moments.to.spread()), noise(moments, moments.from.spread(), 0.0))
  ((a + b) * (a + b) / least - (a - b) * (a - b) / most) * 0.25
}
