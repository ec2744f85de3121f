// Judges results in F64, straight from the definitions, and with none of the package's arithmetic.

import jacobi3 { Matrix, Vector }
import vectors { Vec3, vec3 }

// The error that README.md promises to stay within.
pub const tolerance = 4e-6

// The gap between the very smallest F32s, which limits how well a tiny stretch can be stored.
pub const smallest_step = 1.5e-45

pub fn column(m: Matrix, index: Int) -> Vec3<F64> { m.columns[index].to_f64() }

pub fn apply(m: Matrix, v: Vec3<F64>) -> Vec3<F64> {
  column(m, 0) * v.x + column(m, 1) * v.y + column(m, 2) * v.z
}

// The root of the sum of the squared entries.
pub fn size(m: Matrix) -> F64 { [0, 1, 2].sum(j => column(m, j).length_squared()).sqrt() }

pub fn distance(a: Matrix, b: Matrix) -> F64 {
  [0, 1, 2].sum(j => (column(a, j) - column(b, j)).length_squared()).sqrt()
}

pub fn determinant(m: Matrix) -> F64 { column(m, 0).cross(column(m, 1)).dot(column(m, 2)) }

// Whether the columns have length one, are at right angles, and are right-handed.
pub fn is_rotation(m: Matrix) -> Bool {
  for i in 0..3 {
    for j in i..3 {
      wanted = if i == j { 1.0 } else { 0.0 }
      if not column(m, i).dot(column(m, j)).is_near(wanted, tolerance) { return false }
    }
  }

  determinant(m) > 0.0
}

// Whether the earliest of the largest coordinates is positive.
pub fn points_forward(axis: Vector) -> Bool {
  [axis.x, axis.y, axis.z].first_where(x => x.abs() == axis.max_abs_component()) is some(largest)
    and largest > 0.0
}

pub fn is_pointed(axes: Matrix) -> Bool {
  points_forward(axes.columns[0]) and points_forward(axes.columns[2])
}

// The distance from m to u * diagonal(stretches) * transposed(v).
pub fn product_error(m: Matrix, u: Matrix, stretches: Vector, v: Matrix) -> F64 {
  squares = [0, 1, 2].sum(j => {
    row = Vec3 {
      x: v.columns[0].component(j),
      y: v.columns[1].component(j),
      z: v.columns[2].component(j),
    }

    (apply(u, row.to_f64().times(stretches.to_f64())) - column(m, j)).length_squared()
  })

  squares.sqrt()
}

pub fn multiplies_back(m: Matrix, u: Matrix, stretches: Vector, v: Matrix) -> Bool {
  product_error(m, u, stretches, v) <= tolerance * size(m) + smallest_step
}

// Compares a rotation with all others at once, and without any decomposition. It's the nearest to m
// just when S = transposed(rotation) * m is symmetric, and trace(S) * I - S has no negative
// eigenvalue. That's tested by its leading minors, after adding the tolerance to its diagonal.
pub fn is_nearest(rotation: Matrix, m: [Vec3<F64>]) -> Bool {
  length = m.sum(each_column => each_column.length_squared()).sqrt()
  if length == 0.0 { return true }

  s = List.filled_by(3, i => List.filled_by(3, j => { column(rotation, i).dot(m[j]) / length }))

  skew = vec3(s[0][1] - s[1][0], s[0][2] - s[2][0], s[1][2] - s[2][1])
  shift = s[0][0] + s[1][1] + s[2][2] + tolerance
  (xy, xz, yz) = ((s[0][1] + s[1][0]) / 2.0, (s[0][2] + s[2][0]) / 2.0, (s[1][2] + s[2][1]) / 2.0)
  x = vec3(shift - s[0][0], -xy, -xz)
  y = vec3(-xy, shift - s[1][1], -yz)
  z = vec3(-xz, -yz, shift - s[2][2])
  skew.length() <= tolerance and x.x > 0.0 and x.cross(y).z > 0.0 and x.cross(y).dot(z) > 0.0
}

// The rank by determinants, which are exact if the entries are small integers.
pub fn exact_rank(m: Matrix) -> Int {
  if determinant(m) != 0.0 { return 3 }
  if [0, 1, 2].any(j => column(m, j).cross(column(m, (j + 1) % 3)).length() != 0.0) { return 2 }
  if size(m) != 0.0 { 1 } else { 0 }
}

// The bits of each entry. Comparing these tells -0 from 0, which `==` and printing don't.
pub fn bits(vectors: [Vector]) -> List<u32> {
  vectors.flat_map(v => [v.x.bits(), v.y.bits(), v.z.bits()])
}
