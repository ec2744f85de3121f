// Takes a covariance's F32 factors, `u` and `v`, further in F64. As they are, they can't give a
// least sum whose misses are under a thousandth of the shape, or the roll about a heavy hinge.

import ./matrix { Matrix, Plane, xy, xz, yz }
import ./measured { MeasuredGroup }
import ./moments { Moments }
import ./motion { Motion }
import ./plain
import ./solving { Solution, best_turn, shift }
import ./wide { WideMatrix }

// The most that any rotation agrees with the covariance, even for a line or a tie.
pub inline fn best_agreement(covariance: WideMatrix, u: Matrix, v: Matrix) -> F64 {
  pulls = covariance.times(squared_up(v))
  swept(squared_up(u), pulls).agreement(pulls)
}

// One of the rotations that agree that much.
pub fn best_rotation(covariance: WideMatrix, u: Matrix, v: Matrix) -> WideMatrix {
  starts = squared_up(v)
  swept(squared_up(u), covariance.times(starts)).times(starts.transposed())
}

// The factors' rounding leaks about 3e-14 of the pull along the first axis into the roll about it.
// While the roll's firmness is at least this share of that pull, the leak turns it by no more than
// 3e-8 radians, which is lost in rounding a rotation to F32s. It has nothing to do with how finely
// the points were rounded, which `resolution` is about.
const least_safe_roll = 1e-6

// However loose the roll is, the leak moves a light match by only `3e-8 * sqrt(unevenness)` of the
// points' distance from the origin. That's about a millionth at this unevenness.
const most_safe_unevenness = 2000.0

// Whether matches along one line so outweigh the rest that the F32 factors may misplace those.
pub inline fn is_hinge(group: MeasuredGroup, moments: Moments, roll_firmness: F64) -> Bool {
  roll_firmness < least_safe_roll * moments.from.spread() * moments.to.spread()
    and group.unevenness() > most_safe_unevenness
}

// Finds the best motion for a hinge that's no tie. Even the F64 covariance has rounded away much of
// the light matches' pull, so that's summed again, across the hinge, where the heavy ones add next
// to nothing.
pub fn solve_hinge(group: MeasuredGroup, moments: Moments, u: Matrix, v: Matrix) -> Solution {
  claim if result.motion.translation.is_finite() { plain.is_finite(result.motion.rotation) }

  starts = squared_up(v)
  ends = WideMatrix.frame(moments.covariance.apply(starts.columns[0]), u.columns[1].to_f64())
  hinge = ends.columns[0]
  var pulls = WideMatrix.zero()
  for i, point in group.from {
    weight = F64(group.weight(i))
    if weight == 0.0 { continue }

    (a, b) = (point.to_f64() - moments.from.center, group.to[i].to_f64() - moments.to.center)
    across = (b - hinge * b.dot(hinge)) * weight
    for k in 1..3 { pulls.columns[k] += across * a.dot(starts.columns[k]) }
  }

  roll = best_turn(ends, pulls, yz)
  rotation = roll.axes.times(starts.transposed()).rounded()
  motion = Motion { rotation, translation: shift(rotation, moments.from.center, moments.to.center) }
  Solution { motion, roll_firmness: roll.firmness, is_tie: false }
}

inline fn swept(axes: WideMatrix, pulls: WideMatrix) -> WideMatrix {
  improved(improved(improved(axes, pulls, yz), pulls, xy), pulls, xz)
}

inline fn improved(axes: WideMatrix, pulls: WideMatrix, plane: Plane) -> WideMatrix {
  turn = best_turn(axes, pulls, plane)
  if turn.firmness > 0.0 { turn.axes } else { axes }
}

// Makes a rotation's columns orthonormal to an F64's precision.
inline fn squared_up(rotation: Matrix) -> WideMatrix {
  WideMatrix.frame(rotation.columns[0].to_f64(), rotation.columns[1].to_f64())
}
