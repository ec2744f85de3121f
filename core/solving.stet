// Finds the rigid motion that best aligns a group, from its moments, by Kabsch's method: the
// rotation is the one that's nearest to the points' covariance. Here and in the callers, `u` and
// `v` are that covariance's factors.

import vectors { vec3 }
import ./lanes { Matrices, width }
import ./matrix { Matrix, Plane, Vector, yz }
import ./moments { Moments }
import ./motion { Motion }
import ./plain
import ./svd
import ./uniqueness
import ./wide { Wide, WideMatrix, widen }

// Scales the covariance to fit in F32s, which doesn't change its nearest rotation. If it's zero or
// isn't finite, this has NaNs, and so is never turned. Its group is then a tie, a line or refused.
pub inline fn narrow_covariance(covariance: WideMatrix) -> Matrix {
  covariance.normalized().rounded()
}

// Returns `u` and `v` for each group of a block, side by side.
pub fn factor(moments: [Moments]) -> (Matrices, Matrices) {
  require moments.size <= width
  claim every lane, own in moments {
    identical(result.0.get(lane), plain.decompose(narrow_covariance(own.covariance)).u)
      and identical(result.1.get(lane), plain.decompose(narrow_covariance(own.covariance)).v)
  }

  var covariances = Matrices.zero()
  for lane, own in moments {
    invariant every k in 0..lane {
      identical(covariances.get(k), narrow_covariance(moments[k].covariance))
    }

    covariances.set(lane, narrow_covariance(own.covariance))
  }

  svd.rotations(covariances)
}

pub data Solution {
  motion: Motion,
  // How firmly the points hold the turn that matters least, which is the roll about the first axis.
  roll_firmness: F64,
  // Whether other rotations are as good, within rounding.
  is_tie: Bool,
}

pub inline fn solve(moments: Moments, u: Matrix, v: Matrix) -> Solution {
  claim if result.motion.translation.is_finite() { plain.is_finite(result.motion.rotation) }

  // The covariance holds squares of lengths, so for a shape that's a thousand times as long as it
  // is wide, F32s give only its long axis. The roll about that axis is found again from the F64s.
  starts = widen(v)
  pulls = moments.covariance.times(starts)
  roll = best_turn(widen(u), pulls, yz)
  rotation = roll.axes.times(starts.transposed()).rounded()
  is_tie = uniqueness.is_tie(moments, roll.axes, starts, pulls, roll.firmness)
  translation = shift(rotation, moments.from.center, moments.to.center)
  Solution { motion: Motion { rotation, translation }, roll_firmness: roll.firmness, is_tie }
}

// `firmness` is how well the two axes that were turned now agree with their pulls.
pub data BestTurn { axes: WideMatrix, firmness: F64 }

// Turns two axes in their plane until they agree best with their pulls. A turn by an angle scores
// `cos * along + sin * across`.
pub inline fn best_turn(axes: WideMatrix, pulls: WideMatrix, plane: Plane) -> BestTurn {
  (p, q) = (plane.p, plane.q)
  (a, b) = (axes.columns[p], axes.columns[q])
  along = a.dot(pulls.columns[p]) + b.dot(pulls.columns[q])
  across = b.dot(pulls.columns[p]) - a.dot(pulls.columns[q])
  firmness = (along * along + across * across).sqrt()
  (cos, sin) = (along / firmness, across / firmness)
  var turned = axes
  turned.columns[p] = a * cos + b * sin
  turned.columns[q] = b * cos - a * sin
  BestTurn { axes: turned, firmness }
}

// The best scale for a rotation. It's positive for any group that isn't a tie.
pub inline fn best_scale(moments: Moments, rotation: WideMatrix) -> F64 {
  rotation.agreement(moments.covariance) / moments.from.spread_squared()
}

// The translation that brings a turned `start` to `end`. It uses the rotation as it was rounded, so
// that the two meet even far from the origin.
pub inline fn shift(rotation: Matrix, start: Wide, end: Wide) -> Vector {
  claim if result.is_finite() { plain.is_finite(rotation) } by {
    [a, b, c] = rotation.columns
    row_is_finite(vec3(a.x, b.x, c.x), start, end.x)
    row_is_finite(vec3(a.y, b.y, c.y), start, end.y)
    row_is_finite(vec3(a.z, b.z, c.z), start, end.z)
  }

  (end - widen(rotation).apply(start)).to_f32()
}

// A NaN or an infinity in a row of the rotation would reach the translation.
proof fn row_is_finite(row: Vector, start: Wide, end: F64) {
  spec x = F64(row.x) * start.x
  spec y = F64(row.y) * start.y
  spec z = F64(row.z) * start.z

  claim if F32(end - (x + y + z)).is_finite() { row.is_finite() }

  if F32(end - (x + y + z)).is_finite() {
    factor_is_finite(row.x, start.x)
    factor_is_finite(row.y, start.y)
    factor_is_finite(row.z, start.z)
  }
}

proof fn factor_is_finite(a: F32, b: F64) {
  claim if (F64(a) * b).is_finite() { a.is_finite() }
}
