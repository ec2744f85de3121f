// Takes a covariance's F32 factors, `u` and `v`, further in F64. As they are, they can't give a
// least sum whose misses are under a thousandth of the shape, or the roll about a heavy hinge.

import ./alignment { Summary, best_turn }
import ./matrix { Matrix, Plane, xy, xz, yz }
import ./measured { MeasuredGroup }
import ./wide { WideMatrix }

// The most that any rotation agrees with the covariance, even for a line or a tie.
pub inline fn best_agreement(covariance: WideMatrix, u: Matrix, v: Matrix) -> F64 {
  pulls = covariance.times(squared_up(v))
  swept(squared_up(u), pulls).agreement(pulls)
}

// One of the rotations that agree that much.
pub fn best_rotation(covariance: WideMatrix, u: Matrix, v: Matrix) -> WideMatrix {
  starts = squared_up(v)
  swept(squared_up(u), covariance.times(starts)).times(starts.transposed())
}

// Whether matches along one line so outweigh the rest that the F32 factors may misplace those. The
// factors' rounding leaks about 3e-14 of the line's pull into the roll about it. That can move a
// light match by `3e-8 * sqrt(unevenness)` of the points' distance from the origin, which is about
// a millionth at 2,000.
pub inline fn is_hinge(group: MeasuredGroup, summary: Summary, roll_firmness: F64) -> Bool {
  roll_firmness < 1e-6 * summary.from.spread() * summary.to.spread() and group.unevenness() > 2000.0
}

// The best rotation for a hinge that's no tie, and how firmly its roll is held. Even the F64
// covariance has rounded away much of the light matches' pull, so that's summed again, across the
// hinge, where the heavy ones add next to nothing.
pub fn hinge_rotation(
  group: MeasuredGroup,
  summary: Summary,
  u: Matrix,
  v: Matrix,
) -> (Matrix, F64) {
  starts = squared_up(v)
  ends = WideMatrix.frame(summary.covariance.apply(starts.columns[0]), u.columns[1].to_f64())
  hinge = ends.columns[0]
  var pulls = WideMatrix.zero()
  for i, point in group.from {
    weight = F64(group.weight(i))
    if weight == 0.0 { continue }

    (a, b) = (point.to_f64() - summary.from.center, group.to[i].to_f64() - summary.to.center)
    across = (b - hinge * b.dot(hinge)) * weight
    for k in 1..3 { pulls.columns[k] += across * a.dot(starts.columns[k]) }
  }

  (rolled, firmness) = best_turn(ends, pulls, yz)
  (rolled.times(starts.transposed()).rounded(), firmness)
}

inline fn swept(axes: WideMatrix, pulls: WideMatrix) -> WideMatrix {
  improved(improved(improved(axes, pulls, yz), pulls, xy), pulls, xz)
}

inline fn improved(axes: WideMatrix, pulls: WideMatrix, plane: Plane) -> WideMatrix {
  (turned, firmness) = best_turn(axes, pulls, plane)
  if firmness > 0.0 { turned } else { axes }
}

// Makes a rotation's columns orthonormal to an F64's precision.
inline fn squared_up(rotation: Matrix) -> WideMatrix {
  WideMatrix.frame(rotation.columns[0].to_f64(), rotation.columns[1].to_f64())
}
