// What `fit` returns for a group.

import ./matrix { Matrix, Vector }
import ./measured { Refusal }
import ./motion { Motion }

// A match's miss is the distance from its moved point to its partner. "The sum" is the weighted sum
// of the kept matches' squared misses, and no other fit has a smaller one.
pub data Fit {
  rotation: Matrix,
  translation: Vector,
  // It's positive, and exactly 1 unless the group has scaling.
  scale: F32,
  // The positions of the matches that were dropped, increasing. They count hidden matches too.
  dropped: List<Size>,
  // The root of the weighted mean of the squared kept misses.
  error: F32,
  worst_miss: F32,
  // How far the moved points can turn, about the loosest axis through their weighted center, before
  // the sum doubles. It's in radians, and is pi if even a half turn doesn't double it.
  play: F32,
}

// Scales a point, turns it, and then shifts it.
pub inline fn Fit.apply(self, point: Vector) -> Vector {
  Motion { rotation: @rotation, translation: @translation }.apply_scaled(point, @scale)
}

internal inline fn Fit.is_in_range(self) -> Bool {
  F32.smallest_normal() <= @scale <= F32.max_value()
    and @translation.is_finite()
    and @error.is_finite()
    and @worst_miss.is_finite()
    and @play.is_finite()
}

pub type FitResult =
  | fitted(Fit)
  // One side's kept points lie along a line.
  | collinear
  // Neither side is a line, but several rotations tie. Either their error is within the limit, or
  // no more may be dropped.
  | ambiguous
  // A kept match misses by more than the limit, and no more may be dropped.
  | no_fit
  | refused(Refusal)
