// What's promised about the way that the principal axes point. It's never built.

import ./matrix { Matrix, Vector }
import ./plain { Factors }

pub spec fn is_pointed(axes: Matrix) -> Bool {
  points_forward(axes.columns[0]) and points_forward(axes.columns[2])
}

// That an axis is finite and isn't zero is left to the tests.
spec fn points_forward(axis: Vector) -> Bool {
  opaque
  not axis.is_finite() or axis == Vector.zero() or largest_coordinate(axis) > 0.0
}

spec fn largest_coordinate(v: Vector) -> F32 {
  size = v.abs()
  if size.x >= size.y and size.x >= size.z { v.x } else if size.y >= size.z { v.y } else { v.z }
}

// Whether all that differs is that two axes may be reversed, in both u and v. That keeps each axis
// on its line, keeps the product, and can't make a mirror image.
pub spec fn only_reverses(swept: Factors, found: Factors) -> Bool {
  identical(found, swept) or any kept in 0..3 {
    (u, v) = (reversed_but(swept.u, kept), reversed_but(swept.v, kept))
    identical(found, Factors { ..swept, u, v })
  }
}

spec fn reversed_but(m: Matrix, kept: Int) -> Matrix {
  [a, b, c] = m.columns
  match kept {
    0 => Matrix { columns: [a, -b, -c] }
    1 => Matrix { columns: [-a, b, -c] }
    else => Matrix { columns: [-a, -b, c] }
  }
}

pub proof fn pointing_works(swept: Factors) {
  claim is_pointed(plain.pointed(swept).v)

  ends_up_forward(swept.v.columns[0])
  ends_up_forward(swept.v.columns[2])
}

proof fn ends_up_forward(axis: Vector) {
  claim if plain.points_back(axis) { points_forward(-axis) } else { points_forward(axis) }

  reversing_keeps_size(axis.x)
  reversing_keeps_size(axis.y)
  reversing_keeps_size(axis.z)
}

proof fn reversing_keeps_size(x: F32) {
  claim (-x).is_finite() == x.is_finite()
  claim if x.is_finite() { (-x).abs() == x.abs() }
}
