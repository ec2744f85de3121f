// Measures how good a fit is.

import math { pi }
import ./matrix { Vector }
import ./measured { MeasuredGroup }
import ./moments { Moments }
import ./motion { Motion }
import ./solving { best_scale }
import ./wide { WideMatrix }

// The point is moved just as `Fit.apply` will move it, so that its rounding is counted too.
pub inline fn squared_miss(motion: Motion, scale: F32, from: Vector, to: Vector) -> F64 {
  (motion.apply_scaled(from, scale).to_f64() - to.to_f64()).length_squared()
}

pub data Misses { sum: F64 = 0.0, weight: F64 = 0.0, worst: Size = 0, worst_square: F64 = 0.0 }

pub inline fn measure(group: MeasuredGroup, square_of: pure fn(Vector, Vector) -> F64) -> Misses {
  claim identical(result.worst_square, 0.0) or group.is_shown(result.worst)
  claim result.worst_square.is_nan() or every i in 0..group.from.size {
    if group.is_shown(i) { square_of(group.from[i], group.to[i]) <= result.worst_square }
  }

  var misses = Misses {}
  for i, point in group.from {
    invariant misses.worst_square.is_nan() or every j in 0..i {
      if group.is_shown(j) { square_of(group.from[j], group.to[j]) <= misses.worst_square }
    }

    weight = F64(group.weight(i))
    if weight == 0.0 { continue }

    square = square_of(point, group.to[i])
    misses.sum += weight * square
    misses.weight += weight
    if square > misses.worst_square or square.is_nan() {
      (misses.worst, misses.worst_square) = (i, square)
    }
  }

  misses
}

// The misses of the best fit that has this rotation, in F64. Each is let off the share `slack` of
// its moved point's distance from the center.
pub fn measure_wide(
  group: MeasuredGroup,
  moments: Moments,
  rotation: WideMatrix,
  slack: F64,
) -> Misses {
  claim identical(result.worst_square, 0.0) or group.is_shown(result.worst)

  scale = if group.has_scaling { best_scale(moments, rotation) } else { 1.0 }
  measure(group, (from, to) => {
    moved = rotation.apply(from.to_f64() - moments.from.center) * scale
    miss = (moved - (to.to_f64() - moments.to.center)).length()
    max(miss - slack * moved.length(), 0.0).powi(2)
  })
}

pub inline fn rounded_up(x: F64) -> F32 {
  nearest = F32(x)
  if F64(nearest) < x { nearest.nextafter(F32.infinity()) } else { nearest }
}

// A roll by an angle adds `4 * firmness * sin(angle / 2)^2` to the sum.
pub inline fn play(sum: F64, firmness: F64) -> F32 {
  share = sum / (4.0 * firmness)
  F32(if share < 1.0 { 2.0 * share.sqrt().asin() } else { pi })
}
