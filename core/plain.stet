// The plain version, which the tuned code is proved to match bit for bit. It takes one matrix at a
// time, and skips a turn that isn't needed. It's never built.
//
// It has its own copy of the arithmetic, so that a slip in the tuned code can't reach it.

import vectors { Axis, vec3 }
import ./matrix { Matrix, Plane, Vector, xy, xz, yz }

const settled: F32 = 2e-7
const rank_tolerance: F32 = 2e-6
const vanishing: F32 = 1e-30

// For a symmetric matrix, the values are its eigenvalues, and u is the same as v.
pub spec data Factors { u: Matrix, values: Vector, v: Matrix, rank: Int, sweeps: Int }

pub spec fn decompose(m: Matrix) -> Factors {
  opaque

  claim 0 <= result.rank <= 3

  state = settle(:one_sided, start_one_sided(m))
  sorted = sort_one_sided(state)
  u = directions(sorted)
  (x, y, z) = (sorted.keys.x.sqrt(), sorted.keys.y.sqrt(), sorted.keys.z.sqrt())
  stretches = vec3(x, y, if dot(u.columns[2], sorted.matrix.columns[2]) < 0.0 { -z } else { z })
  values = unscaled(stretches, state.largest_entry)
  Factors { u, values, v: sorted.axes, rank: rank(stretches), sweeps: state.sweeps }
}

pub spec fn nearest_rotation(m: Matrix) -> Matrix {
  factors = decompose(m)
  factors.u.times(factors.v.transposed())
}

// The matrix has to be symmetric.
pub spec fn principal_axes(m: Matrix) -> Factors {
  opaque

  claim 0 <= result.rank <= 3

  state = settle(:two_sided, start_two_sided(m))
  sorted = sort_two_sided(state)
  values = unscaled(sorted.keys, state.largest_entry)
  Factors { u: sorted.axes, values, v: sorted.axes, rank: rank(sorted.keys), sweeps: state.sweeps }
}

// Makes the largest coordinates of v's first and last columns positive. Each is reversed by a half
// turn about the other, and u turns along with v.
pub spec fn pointed(factors: Factors) -> Factors {
  v = factors.v
  Factors { ..factors, u: pointed_like(v, factors.u), v: pointed_like(v, v) }
}

spec fn pointed_like(axes: Matrix, m: Matrix) -> Matrix {
  turned = if points_back(axes.columns[0]) { half_turn(m, xy) } else { m }
  if points_back(axes.columns[2]) { half_turn(turned, yz) } else { turned }
}

pub spec fn points_back(axis: Vector) -> Bool {
  so_far = if axis.y.abs() > axis.x.abs() { axis.y } else { axis.x }
  if axis.z.abs() > so_far.abs() { axis.z < 0.0 } else { so_far < 0.0 }
}

spec fn half_turn(m: Matrix, plane: Plane) -> Matrix {
  with_columns(m, plane, -m.columns[plane.p], -m.columns[plane.q])
}

pub spec fn is_finite(m: Matrix) -> Bool {
  m.columns[0].is_finite() and m.columns[1].is_finite() and m.columns[2].is_finite()
}

// One-sided sweeps turn a matrix's columns, and two-sided ones turn its rows as well.
pub spec type Kind = one_sided | two_sided

// A scaled matrix on its way to being factored. Its largest entry was noted before it was scaled.
pub spec data State { matrix: Matrix, axes: Matrix, limit: F32, largest_entry: F32, sweeps: Int }

pub spec fn start_one_sided(m: Matrix) -> State {
  claim result.largest_entry.is_finite() == is_finite(m)

  most = larger(larger(largest(m.columns[0]), largest(m.columns[1])), largest(m.columns[2]))
  (a, b, c) = (scaled(m.columns[0], most), scaled(m.columns[1], most), scaled(m.columns[2], most))
  State {
    matrix: Matrix { columns: [a, b, c] },
    axes: Matrix.identity(),
    limit: (dot(a, a) + dot(b, b) + dot(c, c)) * (settled * settled),
    largest_entry: if is_finite(m) { most } else { F32.infinity() },
    sweeps: 0,
  }
}

pub spec fn start_two_sided(m: Matrix) -> State {
  claim result.largest_entry.is_finite() == is_finite(m)

  most = larger(largest(diagonal(m)), largest(across(m)))
  (on, off) = (scaled(diagonal(m), most), scaled(across(m), most))
  in_order = vec3(off.z, off.y, off.x)
  State {
    matrix: symmetric(on, off),
    axes: Matrix.identity(),
    limit: (dot(on, on) + 2.0 * dot(in_order, in_order)).sqrt() * settled,
    largest_entry: if is_finite(m) { most } else { F32.infinity() },
    sweeps: 0,
  }
}

// Sweeps until no turn is needed. A proof needs a limit, and the package panics before this one.
pub spec fn settle(kind: Kind, state: State) -> State { settle_within(kind, state, 30) }

pub spec fn settle_within(kind: Kind, state: State, most: Int) -> State {
  claim identical(result.largest_entry, state.largest_entry)
  decreases most

  if most <= 0 or is_settled(kind, state) { return state }
  settle_within(kind, sweep(kind, state, state.sweeps + 1), most - 1)
}

pub spec fn is_settled(kind: Kind, state: State) -> Bool {
  not (needs_turn(kind, state, xy) or needs_turn(kind, state, xz) or needs_turn(kind, state, yz))
}

pub spec fn sweep(kind: Kind, state: State, number: Int) -> State {
  step(kind, step(kind, step(kind, state, xy, number), xz, number), yz, number)
}

// Turns the matrix in one plane if it needs that, which makes sweep `number` count.
pub spec fn step(kind: Kind, state: State, plane: Plane, number: Int) -> State {
  if not needs_turn(kind, state, plane) { return state }

  (pp, qq, pq) = corner(kind, state.matrix, plane)
  (cos, sin) = angle(qq - pp, pq)
  turned = match kind {
    :one_sided => turn_columns(state.matrix, plane, cos, sin)
    :two_sided => turn_both_sides(state.matrix, plane, cos, sin)
  }

  State { ..state, matrix: turned, axes: turn_columns(state.axes, plane, cos, sin), sweeps: number }
}

pub spec fn needs_turn(kind: Kind, state: State, plane: Plane) -> Bool {
  (pp, qq, pq) = corner(kind, state.matrix, plane)
  match kind {
    :one_sided => pq * pq > state.limit * larger(pp, qq)
    :two_sided => pq.abs() > state.limit
  }
}

// The entries pp, qq and pq of the symmetric matrix that a turn makes more nearly diagonal.
pub spec fn corner(kind: Kind, m: Matrix, plane: Plane) -> (F32, F32, F32) {
  (a, b) = (m.columns[plane.p], m.columns[plane.q])
  match kind {
    :one_sided => (dot(a, a), dot(b, b), dot(a, b))
    :two_sided => (a.component(plane.p), b.component(plane.q), a.component(plane.q))
  }
}

// The cosine and sine of the smaller turn that makes [[pp, pq], [pq, pp + gap]] diagonal.
pub spec fn angle(gap: F32, pq: F32) -> (F32, F32) {
  rise = if gap < 0.0 { -(pq + pq) } else { pq + pq }
  run = gap.abs() + gap.mul_add(gap, rise * rise).sqrt()
  scale = 1.0 / run.mul_add(run, rise * rise).sqrt()
  (run * scale, rise * scale)
}

pub spec fn turn_columns(m: Matrix, plane: Plane, cos: F32, sin: F32) -> Matrix {
  (a, b) = (m.columns[plane.p], m.columns[plane.q])
  with_columns(m, plane, blend(cos, a, -sin, b), blend(cos, b, sin, a))
}

pub spec fn turn_both_sides(m: Matrix, plane: Plane, cos: F32, sin: F32) -> Matrix {
  (p, q, r) = (plane.p, plane.q, plane.r)
  (pp, qq, pq) = corner(:two_sided, m, plane)
  (pr, qr) = (m.columns[p].component(r), m.columns[q].component(r))
  shift = sin * (2.0 * cos * pq - sin * (qq - pp))
  on = placed(plane, pp - shift, qq + shift, m.columns[r].component(r))
  symmetric(on, placed(plane, cos * qr + sin * pr, cos * pr - sin * qr, 0.0))
}

// The columns of a matrix and its axes, with a key for each.
pub spec data Sorted { keys: Vector, matrix: Matrix, axes: Matrix }

// The keys are the columns' squared lengths.
pub spec fn sort_one_sided(state: State) -> Sorted {
  (a, b, c) = (state.matrix.columns[0], state.matrix.columns[1], state.matrix.columns[2])
  sort(state, vec3(dot(a, a), dot(b, b), dot(c, c)))
}

pub spec fn sort_two_sided(state: State) -> Sorted { sort(state, diagonal(state.matrix)) }

spec fn sort(state: State, keys: Vector) -> Sorted {
  order(order(order(Sorted { keys, matrix: state.matrix, axes: state.axes }, xy), xz), yz)
}

// Puts the greater of two keys first. One column is reversed, so that a rotation stays a rotation.
spec fn order(s: Sorted, plane: Plane) -> Sorted {
  (p, q) = (plane.p, plane.q)
  if not s.keys.component(p) < s.keys.component(q) { return s }
  Sorted {
    keys: placed(plane, s.keys.component(q), s.keys.component(p), s.keys.component(plane.r)),
    matrix: with_columns(s.matrix, plane, s.matrix.columns[q], -s.matrix.columns[p]),
    axes: with_columns(s.axes, plane, s.axes.columns[q], -s.axes.columns[p]),
  }
}

// The rotation whose first two columns point along the matrix's. Where those have no direction, it
// follows the axes.
pub spec fn directions(s: Sorted) -> Matrix {
  first = first_direction(s)
  (v1, v2) = (s.axes.columns[1], s.axes.columns[2])
  spare = if dot(first, v1).abs() < 0.7 { v1 } else { v2 }
  rest = without(s.matrix.columns[1], first)
  has_direction = dot(rest, rest) > larger(0.25 * s.keys.y, vanishing)
  chosen = if has_direction { rest } else { without(spare, first) }
  second = chosen * (1.0 / dot(chosen, chosen).sqrt())
  Matrix { columns: [first, second, first.cross(second)] }
}

pub spec fn first_direction(s: Sorted) -> Vector {
  if s.keys.x > vanishing {
    s.matrix.columns[0] * (1.0 / s.keys.x.sqrt())
  } else {
    s.axes.columns[0]
  }
}

pub spec fn rank(values: Vector) -> Int {
  least = rank_tolerance * largest(values)
  Int(values.x.abs() > least) + Int(values.y.abs() > least) + Int(values.z.abs() > least)
}

// Multiplies by two powers of two, which together bring `most` to between 1 and 2.
spec fn scaled(v: Vector, most: F32) -> Vector { v * coarse(most) * fine(most) }

pub spec fn unscaled(v: Vector, most: F32) -> Vector {
  v * inverse(fine(most)) * inverse(coarse(most))
}

pub spec fn coarse(most: F32) -> F32 {
  if most < 1e30 { 16_777_216.0 } else { 0.5 }
}

pub spec fn fine(most: F32) -> F32 {
  inverse(F32.from_bits((most * coarse(most)).bits() & 0x7f80_0000))
}

spec fn inverse(power: F32) -> F32 { F32.from_bits(0x7f00_0000 -% power.bits()) }

// `off.x` is the entry between y and z, and so on.
pub spec fn symmetric(on: Vector, off: Vector) -> Matrix {
  Matrix { columns: [vec3(on.x, off.z, off.y), vec3(off.z, on.y, off.x), vec3(off.y, off.x, on.z)] }
}

spec fn diagonal(m: Matrix) -> Vector { vec3(m.columns[0].x, m.columns[1].y, m.columns[2].z) }

spec fn across(m: Matrix) -> Vector { vec3(m.columns[1].z, m.columns[0].z, m.columns[0].y) }

spec fn placed(plane: Plane, at_p: F32, at_q: F32, at_r: F32) -> Vector {
  match plane.r {
    0 => vec3(at_r, at_p, at_q)
    1 => vec3(at_p, at_r, at_q)
    else => vec3(at_p, at_q, at_r)
  }
}

spec fn with_columns(m: Matrix, plane: Plane, at_p: Vector, at_q: Vector) -> Matrix {
  match plane.r {
    0 => Matrix { columns: [m.columns[0], at_p, at_q] }
    1 => Matrix { columns: [at_p, m.columns[1], at_q] }
    else => Matrix { columns: [at_p, at_q, m.columns[2]] }
  }
}

pub spec fn blend(s: F32, a: Vector, t: F32, b: Vector) -> Vector {
  vec3(s.mul_add(a.x, t * b.x), s.mul_add(a.y, t * b.y), s.mul_add(a.z, t * b.z))
}

spec fn without(v: Vector, direction: Vector) -> Vector { v - direction * dot(v, direction) }

spec fn dot(a: Vector, b: Vector) -> F32 { a.z.mul_add(b.z, a.y.mul_add(b.y, a.x * b.x)) }

spec fn largest(v: Vector) -> F32 { larger(larger(v.x.abs(), v.y.abs()), v.z.abs()) }

spec fn larger(a: F32, b: F32) -> F32 {
  if a > b { a } else { b }
}
