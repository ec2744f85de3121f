// The plain version: one matrix at a time, with ordinary branches, and sharing no code with the
// package's. A sweep count can turn on the last bit of a sum, so it rounds in the same places.

import jacobi3 { Matrix, Vector }
import vectors { vec3 }
import ./measure
import ./samples

// An off-diagonal entry has settled once it's within this share of the matrix's size.
const settled: F32 = 2e-7
const rank_tolerance: F32 = 2e-6

pub data Factors { u: Matrix, stretches: Vector, v: Matrix, rank: Int, sweeps: Int }

fn dot(a: Vector, b: Vector) -> F32 { a.z.mul_add(b.z, a.y.mul_add(b.y, a.x * b.x)) }

// Returns the matrix with its largest entry brought near 1, and the power of two that undoes that.
fn normalized(m: Matrix) -> ([Vector; 3], Int) {
  [a, b, c] = m.columns
  (_, exponent) = a.abs().max(b.abs()).max(c.abs()).max_abs_component().frexp()
  ([shifted(a, 1 - exponent), shifted(b, 1 - exponent), shifted(c, 1 - exponent)], exponent - 1)
}

fn shifted(v: Vector, exponent: Int) -> Vector { v.map(x => x.ldexp(exponent)) }

// The cosine and sine of the smaller turn that makes [[pp, pq], [pq, qq]] diagonal.
fn jacobi_angle(pp: F32, qq: F32, pq: F32) -> (F32, F32) {
  gap = qq - pp
  rise = if gap < 0.0 { -2.0 * pq } else { 2.0 * pq }
  run = gap.abs() + gap.mul_add(gap, rise * rise).sqrt()
  scale = 1.0 / run.mul_add(run, rise * rise).sqrt()
  (run * scale, rise * scale)
}

fn turn(edit columns: [Vector; 3], p: Int, q: Int, cos: F32, sin: F32) {
  (a, b) = (columns[p], columns[q])
  columns[p] = blend(cos, a, -sin, b)
  columns[q] = blend(cos, b, sin, a)
}

fn blend(s: F32, a: Vector, t: F32, b: Vector) -> Vector {
  vec3(s.mul_add(a.x, t * b.x), s.mul_add(a.y, t * b.y), s.mul_add(a.z, t * b.z))
}

// Swaps two columns, and reverses one so that a rotation stays a rotation.
fn exchange(edit columns: [Vector; 3], p: Int, q: Int) {
  (columns[p], columns[q]) = (columns[q], -columns[p])
}

// Reverses the first or last axis if it points back, and then the middle one if that left a mirror
// image. U's columns follow, so that the product is the same.
fn pointed(take factors: Factors) -> Factors {
  for j in [0, 2] {
    if not measure.points_forward(factors.v.columns[j]) { factors.reverse_axis(j) }
  }

  if measure.determinant(factors.v) < 0.0 { factors.reverse_axis(1) }
  factors
}

fn Factors.reverse_axis(edit self, j: Int) {
  @u.columns[j] = -@u.columns[j]
  @v.columns[j] = -@v.columns[j]
}

fn rank_of(values: Vector) -> Int {
  [values.x, values.y, values.z].count(x => x.abs() > rank_tolerance * values.max_abs_component())
}

pub fn decompose(m: Matrix) -> Factors {
  (start, exponent) = normalized(m)
  var b = copy start, v = Matrix.identity().columns, sweeps = 0
  limit = (dot(b[0], b[0]) + dot(b[1], b[1]) + dot(b[2], b[2])) * (settled * settled)
  loop {
    var has_turned = false
    for (p, q) in [(0, 1), (0, 2), (1, 2)] {
      (pp, qq, pq) = (dot(b[p], b[p]), dot(b[q], b[q]), dot(b[p], b[q]))
      if pq * pq <= limit * max(pp, qq) { continue }
      (cos, sin) = jacobi_angle(pp, qq, pq)
      turn(edit b, p, q, cos, sin)
      turn(edit v, p, q, cos, sin)
      has_turned = true
    }

    if not has_turned { break }
    sweeps += 1
  }

  for (p, q) in [(0, 1), (0, 2), (1, 2)] {
    if dot(b[p], b[p]) < dot(b[q], b[q]) {
      exchange(edit b, p, q)
      exchange(edit v, p, q)
    }
  }

  u = directions(b)
  var stretches = vec3(dot(b[0], b[0]).sqrt(), dot(b[1], b[1]).sqrt(), dot(b[2], b[2]).sqrt())
  if dot(u.columns[2], b[2]) < 0.0 { stretches.z = -stretches.z }
  pointed(Factors {
    u,
    stretches: shifted(stretches, exponent),
    v: Matrix { columns: v },
    rank: rank_of(stretches),
    sweeps,
  })
}

// The rotation whose first two columns point along the given ones, as far as those have a
// direction.
fn directions(columns: [Vector; 3]) -> Matrix {
  x = columns[0].to_f64().normalize() else vec3(1.0, 0.0, 0.0)
  across = x.cross(columns[1].to_f64())
  z = if across.length() > 1e-9 { across.normalize() } else { x.unit_perpendicular() }
  third = z else panic("a unit vector has a perpendicular")
  Matrix { columns: [x.to_f32(), third.cross(x).to_f32(), third.to_f32()] }
}

// For a symmetric matrix. The eigenvalues are returned as the stretches, and u is the same as v.
pub fn principal_axes(m: Matrix) -> Factors {
  (start, exponent) = normalized(m)
  var a = start.map(column => [column.x, column.y, column.z])
  var v = Matrix.identity().columns, sweeps = 0
  diagonal = vec3(a[0][0], a[1][1], a[2][2])
  off = vec3(a[0][1], a[0][2], a[1][2])
  limit = (dot(diagonal, diagonal) + 2.0 * dot(off, off)).sqrt() * settled
  loop {
    var has_turned = false
    for (p, q, r) in [(0, 1, 2), (0, 2, 1), (1, 2, 0)] {
      (pp, qq, pq, pr, qr) = (a[p][p], a[q][q], a[p][q], a[p][r], a[q][r])
      if pq.abs() <= limit { continue }
      (cos, sin) = jacobi_angle(pp, qq, pq)
      shift = sin * (2.0 * cos * pq - sin * (qq - pp))
      (a[p][p], a[q][q], a[p][q]) = (pp - shift, qq + shift, 0.0)
      (a[p][r], a[q][r]) = (cos * pr - sin * qr, cos * qr + sin * pr)
      (a[q][p], a[r][p], a[r][q]) = (a[p][q], a[p][r], a[q][r])
      turn(edit v, p, q, cos, sin)
      has_turned = true
    }

    if not has_turned { break }
    sweeps += 1
  }

  var sorted = [a[0][0], a[1][1], a[2][2]]
  for (p, q) in [(0, 1), (0, 2), (1, 2)] {
    if sorted[p] < sorted[q] {
      sorted.swap(p, q)
      exchange(edit v, p, q)
    }
  }

  values = vec3(sorted[0], sorted[1], sorted[2])
  axes = Matrix { columns: v }
  stretches = shifted(values, exponent)
  pointed(Factors { u: axes, stretches, v: axes, rank: rank_of(values), sweeps })
}

test "the plain factors are rotations that multiply back" (seed: Int) {
  for m in samples.matrices(seed, 50) {
    factors = decompose(m)
    expect measure.multiplies_back(m, factors.u, factors.stretches, factors.v)
    expect measure.is_rotation(factors.u) and measure.is_rotation(factors.v)
  }
}

test "the plain rank is the exact one" {
  for m in samples.sign_matrices() { expect decompose(m).rank == measure.exact_rank(m) }
}
