// What the decompositions share: a block of matrices that are stored side by side, one in each
// lane, and the steps that are taken on all of them at once.
//
// Each `for lane in 0..width` becomes vector instructions, so its `if`s only choose between values.
// tests/plain.tests has to round in the same places, or its sweep counts will differ.

import vectors { Axis, vec3 }
import ./matrix { Matrix, Vector }

// A rotation is a long chain of square roots and divisions, so a block is several vectors wide to
// give the processor other work while it waits.
pub const width = 32

// An off-diagonal entry has settled once it's within this share of its matrix's size. That has to
// be more than a rotation's own rounding leaves behind, or the sweeps might never end.
pub const settled: F32 = 2e-7

// A stretch counts toward the rank if it's more than this share of the largest.
pub const rank_tolerance: F32 = 2e-6

// The hardest of 100 million test matrices took 4 sweeps, so reaching this many is a bug.
pub const max_sweeps = 30

pub type Lane = Int where 0 <= it < width
pub type Row = [F32; width]
pub const zeros: Row = [0.0; width]

// A vector for each lane.
pub data Vectors { x: Row = zeros, y: Row = zeros, z: Row = zeros }

pub inline fn Vectors.get(self, lane: Lane) -> Vector { vec3(@x[lane], @y[lane], @z[lane]) }

pub inline fn Vectors.set(edit self, lane: Lane, v: Vector) {
  @x[lane] = v.x
  @y[lane] = v.y
  @z[lane] = v.z
}

// A matrix for each lane. The nine rows are one flat array, because loops that store into nested
// arrays of this width aren't vectorized, and take four times as long.
pub type Matrices { entries: [F32; 9 * width] = [0.0; 9 * width] }

inline fn position(column: Axis, row: Axis, lane: Lane) -> Int { (3 * column + row) * width + lane }

pub inline fn Matrices.zero() -> Matrices { Matrices {} }

pub inline fn Matrices.identity() -> Matrices {
  var out = Matrices {}
  for j in 0..3 {
    for lane in 0..width { out.set_entry(j, j, lane, 1.0) }
  }

  out
}

pub inline fn Matrices.entry(self, column: Axis, row: Axis, lane: Lane) -> F32 {
  @entries[position(column, row, lane)]
}

pub inline fn Matrices.set_entry(edit self, column: Axis, row: Axis, lane: Lane, value: F32) {
  @entries[position(column, row, lane)] = value
}

pub inline fn Matrices.column(self, j: Axis, lane: Lane) -> Vector {
  vec3(@entry(j, 0, lane), @entry(j, 1, lane), @entry(j, 2, lane))
}

inline fn Matrices.set_column(edit self, j: Axis, lane: Lane, v: Vector) {
  @set_entry(j, 0, lane, v.x)
  @set_entry(j, 1, lane, v.y)
  @set_entry(j, 2, lane, v.z)
}

pub inline fn Matrices.get(self, lane: Lane) -> Matrix {
  Matrix { columns: [@column(0, lane), @column(1, lane), @column(2, lane)] }
}

pub inline fn Matrices.set(edit self, lane: Lane, m: Matrix) {
  @set_column(0, lane, m.columns[0])
  @set_column(1, lane, m.columns[1])
  @set_column(2, lane, m.columns[2])
}

// Turns columns p and q in their plane.
pub inline fn Matrices.turn(edit self, p: Axis, q: Axis, angles: Angles) {
  for lane in 0..width {
    (a, b) = turned(@column(p, lane), @column(q, lane), angles.cos[lane], angles.sin[lane])
    @set_column(p, lane, a)
    @set_column(q, lane, b)
  }
}

// Swaps columns p and q in the chosen lanes. A bare swap would turn a rotation into a mirror image,
// so this also reverses one of them.
pub inline fn Matrices.exchange(edit self, p: Axis, q: Axis, lane: Lane, is_chosen: Bool) {
  (a, b) = (@column(p, lane), @column(q, lane))
  @set_column(p, lane, choose(is_chosen, b, a))
  @set_column(q, lane, choose(is_chosen, -a, b))
}

// A Jacobi rotation for each lane.
pub data Angles { cos: Row = zeros, sin: Row = zeros }

// Sets the lane to the smaller turn that makes [[pp, pq], [pq, qq]] diagonal. If none is needed,
// the cosine is exactly 1 and the sine 0, so a lane that has settled is left as it is.
pub inline fn Angles.set(edit self, lane: Lane, pp: F32, qq: F32, pq: F32, is_needed: Bool) {
  gap = if is_needed { qq - pp } else { 1.0 }
  twice = if is_needed { pq + pq } else { 0.0 }
  rise = if gap < 0.0 { -twice } else { twice }
  run = gap.abs() + gap.mul_add(gap, rise * rise).sqrt()
  scale = 1.0 / run.mul_add(run, rise * rise).sqrt()
  @cos[lane] = run * scale
  @sin[lane] = rise * scale
}

inline fn turned(a: Vector, b: Vector, cos: F32, sin: F32) -> (Vector, Vector) {
  (
    vec3(cos.mul_add(a.x, -sin * b.x), cos.mul_add(a.y, -sin * b.y), cos.mul_add(a.z, -sin * b.z)),
    vec3(cos.mul_add(b.x, sin * a.x), cos.mul_add(b.y, sin * a.y), cos.mul_add(b.z, sin * a.z)),
  )
}

// Powers of two that bring a matrix's largest entry to between 1 and 2, so that products of four
// entries neither overflow nor vanish. It takes two, since 2^149 isn't an F32.
pub data Scale { coarse: F32, fine: F32 }

const exponent_bits: u32 = 0x7f80_0000

pub inline fn Scale.for_largest(entry: F32) -> Scale {
  coarse: F32 = if entry < 1e30 { 16_777_216.0 } else { 0.5 }
  exponent = (entry * coarse).bits() & exponent_bits
  Scale { coarse, fine: reciprocal(F32.from_bits(exponent)) }
}

pub inline fn Scale.apply(self, v: Vector) -> Vector { v * @coarse * @fine }

pub inline fn Scale.undo(self, v: Vector) -> Vector { v * reciprocal(@fine) * reciprocal(@coarse) }

// Inverts a power of two by negating its exponent.
inline fn reciprocal(power: F32) -> F32 { F32.from_bits(0x7f00_0000 -% power.bits()) }

// Counts the values that aren't negligible beside the largest.
pub inline fn rank(values: Vector) -> u32 {
  least = rank_tolerance * largest(values)
  u32(values.x.abs() > least) + u32(values.y.abs() > least) + u32(values.z.abs() > least)
}

pub inline fn dot(a: Vector, b: Vector) -> F32 { a.z.mul_add(b.z, a.y.mul_add(b.y, a.x * b.x)) }

pub inline fn largest(v: Vector) -> F32 { larger(larger(v.x.abs(), v.y.abs()), v.z.abs()) }

// Unlike `max`, this has no rule for NaN, and so is one instruction.
pub inline fn larger(a: F32, b: F32) -> F32 {
  if a > b { a } else { b }
}

pub inline fn choose(is_first: Bool, a: Vector, b: Vector) -> Vector {
  vec3(
    if is_first { a.x } else { b.x },
    if is_first { a.y } else { b.y },
    if is_first { a.z } else { b.z },
  )
}
