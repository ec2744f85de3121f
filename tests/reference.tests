// Works out the true answers in F64, with no Jacobi sweeps and none of the package's limits or
// rounding. Everything comes from the greatest eigenvalues of symmetric matrices, found by
// bisection.

import jacobi3 { Matrix, Vector }
import vectors { Vec3, vec3 }

pub type Wide = Vec3<F64>

// A matrix's columns.
pub type Columns = [Wide; 3]

pub fn widen(m: Matrix) -> Columns {
  [m.columns[0].to_f64(), m.columns[1].to_f64(), m.columns[2].to_f64()]
}

fn negated(m: Columns) -> Columns { [-m[0], -m[1], -m[2]] }

// Whether `x * I - m` is positive definite, which is when elimination meets only positive pivots.
fn is_above<n>(x: F64, m: [[F64; n]; n]) -> Bool {
  var rest = m
  for i in 0..n {
    pivot = x - rest[i][i]
    if not pivot > 0.0 { return false }
    for j in i + 1..n {
      for k in i + 1..n { rest[j][k] += rest[j][i] * rest[i][k] / pivot }
    }
  }

  true
}

fn greatest_eigenvalue<n>(m: [[F64; n]; n]) -> F64 {
  var high = m.sum(row => row.sum(entry => entry.abs()))
  var low = -high
  for _ in 0..56 {
    middle = (low + high) / 2.0
    if is_above(middle, m) { high = middle } else { low = middle }
  }

  high
}

fn greatest(m: Columns) -> F64 {
  [a, b, c] = m
  greatest_eigenvalue([[a.x, a.y, a.z], [b.x, b.y, b.z], [c.x, c.y, c.z]])
}

// For a symmetric matrix, from greatest to least.
pub fn eigenvalues(m: Columns) -> Wide {
  (most, least) = (greatest(m), -greatest(negated(m)))
  vec3(most, m[0].x + m[1].y + m[2].z - most - least, least)
}

// The most that the trace of `transposed(rotation) * m` can be, by Horn's quaternion method.
pub fn best_score(m: Columns) -> F64 {
  [a, b, c] = m
  greatest_eigenvalue([
    [a.x + b.y + c.z, b.z - c.y, c.x - a.z, a.y - b.x],
    [b.z - c.y, a.x - b.y - c.z, a.y + b.x, c.x + a.z],
    [c.x - a.z, a.y + b.x, b.y - a.x - c.z, b.z + c.y],
    [a.y - b.x, c.x + a.z, b.z + c.y, c.z - a.x - b.y],
  ])
}

// The singular values x >= y >= |z|, with z negative for a mirror. The best score is x + y + z, and
// that of the matrix's negative is x + y - z.
pub fn stretches(m: Columns) -> Wide {
  [a, b, c] = m
  products = m.map(column => vec3(a.dot(column), b.dot(column), c.dot(column)))
  x = greatest([products[0], products[1], products[2]]).sqrt()
  (plus, minus) = (best_score(m), best_score(negated(m)))
  vec3(x, (plus + minus) / 2.0 - x, (plus - minus) / 2.0)
}

// Whether a rank counts the values that are over 2e-6 of the largest, as README.md says. Within a
// quarter of that limit, F32s can't tell.
pub fn is_rank(rank: Int, values: Wide) -> Bool {
  (sizes, limit) =
    ([values.x.abs(), values.y.abs(), values.z.abs()], 2e-6 * values.max_abs_component())
  sizes.count(size => size > 1.25 * limit) <= rank <= sizes.count(size => size > 0.75 * limit)
}

pub fn center(points: [Vector]) -> Wide {
  var total = Wide.zero()
  for point in points { total += point.to_f64() }
  total / F64(points.size)
}

fn centered(points: [Vector]) -> List<Wide> {
  middle = center(points)
  points.map(point => point.to_f64() - middle)
}

pub fn covariance(from: [Vector], to: [Vector]) -> Columns {
  var sums = [Wide.zero(); 3]
  ends = centered(to)
  for i, start in centered(from) {
    for j in 0..3 { sums[j] += ends[i] * start.component(j) }
  }

  sums
}

// The root of the sum of the squared distances from the origin.
pub fn reach(points: [Vector]) -> F64 {
  points.sum(point => point.to_f64().length_squared()).sqrt()
}

// The same, from the points' center.
pub fn spread(points: [Vector]) -> F64 {
  centered(points).sum(point => point.length_squared()).sqrt()
}

// The same, from the line that fits best.
pub fn width(points: [Vector]) -> F64 {
  values = eigenvalues(covariance(points, points))
  max(values.y + values.z, 0.0).sqrt()
}

// How much the fit suffers from the turn that matters least. It's 0 just when rotations tie.
pub fn firmness(from: [Vector], to: [Vector]) -> F64 {
  values = stretches(covariance(from, to))
  values.y + values.z
}

test "the reference finds values that are known" {
  shear = widen(Matrix.from_rows([1.0, 1.0, 0.0], [0.0, 1.0, 0.0], [0.0, 0.0, -1.0]))
  golden = (1.0 + F64(5.0).sqrt()) / 2.0
  expect (stretches(shear) - vec3(golden, 1.0, 1.0 - golden)).length() < 1e-14

  spring = widen(Matrix.from_rows([0.0, 1.0, 0.0], [1.0, 0.0, 1.0], [0.0, 1.0, 0.0]))
  expect (eigenvalues(spring) - vec3(1.0, 0.0, -1.0) * F64(2.0).sqrt()).length() < 1e-14
}
