// Takes a covariance's F32 factors, `u` and `v`, further in F64. As they are, they can't give a
// least sum whose misses are under a thousandth of the shape, or the roll about a heavy hinge.

import vectors { vec3 }
import ./alignment { Summary, agreement, apply, best_turn, times }
import ./matrix { Matrix, Plane, xy, xz, yz }
import ./measured { MeasuredGroup }
import ./moments { Wide }

// The most that any rotation agrees with the covariance, even for a line or a tie.
pub inline fn best_agreement(covariance: [Wide; 3], u: Matrix, v: Matrix) -> F64 {
  pulls = times(covariance, squared_up(v))
  agreement(swept(squared_up(u), pulls), pulls)
}

// One of the rotations that agree that much.
pub fn best_rotation(covariance: [Wide; 3], u: Matrix, v: Matrix) -> [Wide; 3] {
  starts = squared_up(v)
  times(swept(squared_up(u), times(covariance, starts)), transposed(starts))
}

// Whether matches along one line so outweigh the rest that the F32 factors may misplace those. The
// factors' rounding leaks about 3e-14 of the line's pull into the roll about it. That can move a
// light match by `3e-8 * sqrt(unevenness)` of the points' distance from the origin, which is about
// a millionth at 2,000.
pub inline fn is_hinge(group: MeasuredGroup, summary: Summary, roll_firmness: F64) -> Bool {
  roll_firmness < 1e-6 * summary.from.spread() * summary.to.spread() and group.unevenness() > 2000.0
}

// The best rotation for a hinge that's no tie, and how firmly its roll is held. Even the F64
// covariance has rounded away much of the light matches' pull, so that's summed again, across the
// hinge, where the heavy ones add next to nothing.
pub fn hinge_rotation(
  group: MeasuredGroup,
  summary: Summary,
  u: Matrix,
  v: Matrix,
) -> (Matrix, F64) {
  starts = squared_up(v)
  ends = frame(apply(summary.covariance, starts[0]), u.columns[1].to_f64())
  var pulls = [Wide.zero(); 3]
  for i, point in group.from {
    weight = F64(group.weight(i))
    if weight == 0.0 { continue }

    (a, b) = (point.to_f64() - summary.from.center, group.to[i].to_f64() - summary.to.center)
    across = (b - ends[0] * b.dot(ends[0])) * weight
    for k in 1..3 { pulls[k] += across * a.dot(starts[k]) }
  }

  (rolled, firmness) = best_turn(ends, pulls, yz)
  [x, y, z] = times(rolled, transposed(starts))
  (Matrix { columns: [x.to_f32(), y.to_f32(), z.to_f32()] }, firmness)
}

inline fn swept(axes: [Wide; 3], pulls: [Wide; 3]) -> [Wide; 3] {
  improved(improved(improved(axes, pulls, yz), pulls, xy), pulls, xz)
}

inline fn improved(axes: [Wide; 3], pulls: [Wide; 3], plane: Plane) -> [Wide; 3] {
  (turned, firmness) = best_turn(axes, pulls, plane)
  if firmness > 0.0 { turned } else { axes }
}

// Makes a rotation's columns orthonormal to an F64's precision.
inline fn squared_up(rotation: Matrix) -> [Wide; 3] {
  frame(rotation.columns[0].to_f64(), rotation.columns[1].to_f64())
}

// The rotation whose first column is along `first`, and whose second is nearest to `second`.
inline fn frame(first: Wide, second: Wide) -> [Wide; 3] {
  x = unit(first)
  z = unit(x.cross(second))
  [x, z.cross(x), z]
}

inline fn unit(v: Wide) -> Wide { v * (1.0 / v.length_squared().sqrt()) }

inline fn transposed(columns: [Wide; 3]) -> [Wide; 3] {
  [a, b, c] = columns
  [vec3(a.x, b.x, c.x), vec3(a.y, b.y, c.y), vec3(a.z, b.z, c.z)]
}
