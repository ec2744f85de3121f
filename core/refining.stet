// Takes a covariance's F32 factors, `u` and `v`, further in F64. As they are, they would hide
// misses of under a thousandth of the shape from a sum of squares.

import vectors { vec3 }
import ./alignment { agreement, best_turn, times }
import ./matrix { Matrix, Plane, xy, xz, yz }
import ./moments { Wide }

// The most that any rotation agrees with the covariance, even for a line or a tie.
pub inline fn best_agreement(covariance: [Wide; 3], u: Matrix, v: Matrix) -> F64 {
  pulls = times(covariance, squared_up(v))
  agreement(swept(squared_up(u), pulls), pulls)
}

// One of the rotations that agree that much.
pub fn best_rotation(covariance: [Wide; 3], u: Matrix, v: Matrix) -> [Wide; 3] {
  starts = squared_up(v)
  times(swept(squared_up(u), times(covariance, starts)), transposed(starts))
}

inline fn swept(axes: [Wide; 3], pulls: [Wide; 3]) -> [Wide; 3] {
  improved(improved(improved(axes, pulls, yz), pulls, xy), pulls, xz)
}

inline fn improved(axes: [Wide; 3], pulls: [Wide; 3], plane: Plane) -> [Wide; 3] {
  (turned, firmness) = best_turn(axes, pulls, plane)
  if firmness > 0.0 { turned } else { axes }
}

// Makes a rotation's columns orthonormal to an F64's precision.
inline fn squared_up(rotation: Matrix) -> [Wide; 3] {
  x = unit(rotation.columns[0].to_f64())
  z = unit(x.cross(rotation.columns[1].to_f64()))
  [x, z.cross(x), z]
}

inline fn unit(v: Wide) -> Wide { v * (1.0 / v.length_squared().sqrt()) }

inline fn transposed(columns: [Wide; 3]) -> [Wide; 3] {
  [a, b, c] = columns
  [vec3(a.x, b.x, c.x), vec3(a.y, b.y, c.y), vec3(a.z, b.z, c.z)]
}
