// What the decompositions share: vectors and matrices that are stored side by side, one in each
// lane, and the arithmetic that's done on all of them at once.
//
// Each `for lane in 0..width` becomes vector instructions, so its `if`s only choose between values.
// The plain versions, plain.stet and tests/plain.stet, have to round in the same places.

import vectors { Axis, vec3 }
import ./matrix { Matrix, Plane, Vector }
import ./plain

// This many F32s fill the widest vector.
pub const width = 16

// An off-diagonal entry has settled once it's within this share of its matrix's size. That has to
// be more than a rotation's own rounding leaves behind, or the sweeps might never end.
pub const settled: F32 = 2e-7

// A stretch counts toward the rank if it's more than this share of the largest.
pub const rank_tolerance: F32 = 2e-6

pub type Lane = Int where 0 <= it < width
pub type Row = [F32; width]
pub const zeros: Row = [0.0; width]

// A vector for each lane.
pub data Vectors { x: Row = zeros, y: Row = zeros, z: Row = zeros }

pub inline fn Vectors.get(self, lane: Lane) -> Vector { vec3(@x[lane], @y[lane], @z[lane]) }

pub inline fn Vectors.set(edit self, lane: Lane, v: Vector) {
  @x[lane] = v.x
  @y[lane] = v.y
  @z[lane] = v.z
}

// A matrix for each lane. The nine rows are one flat array, because loops that store into nested
// arrays aren't always vectorized.
pub type Matrices { entries: [F32; 9 * width] = [0.0; 9 * width] }

inline fn position(column: Axis, row: Axis, lane: Lane) -> Int { (3 * column + row) * width + lane }

pub inline fn Matrices.zero() -> Matrices { Matrices {} }

inline fn Matrices.entry(self, column: Axis, row: Axis, lane: Lane) -> F32 {
  @entries[position(column, row, lane)]
}

pub inline fn Matrices.set_entry(edit self, column: Axis, row: Axis, lane: Lane, value: F32) {
  @entries[position(column, row, lane)] = value
}

pub inline fn Matrices.column(self, j: Axis, lane: Lane) -> Vector {
  vec3(@entry(j, 0, lane), @entry(j, 1, lane), @entry(j, 2, lane))
}

pub inline fn Matrices.set_column(edit self, j: Axis, lane: Lane, v: Vector) {
  @set_entry(j, 0, lane, v.x)
  @set_entry(j, 1, lane, v.y)
  @set_entry(j, 2, lane, v.z)
}

pub inline fn Matrices.get(self, lane: Lane) -> Matrix {
  Matrix { columns: [@column(0, lane), @column(1, lane), @column(2, lane)] }
}

pub inline fn Matrices.set(edit self, lane: Lane, m: Matrix) {
  claim identical(@get(lane), m)
  claim every other in 0..width {
    other == lane or identical(@get(other), (old self).get(other))
  }

  @set_column(0, lane, m.columns[0])
  @set_column(1, lane, m.columns[1])
  @set_column(2, lane, m.columns[2])
}

// Tests all the lanes at once.
pub inline fn any_lane(test: fn(Lane) -> Bool) -> Bool {
  claim result == any lane in 0..width { test(lane) }

  var bits: u32 = 0
  for lane in 0..width {
    bits |= if test(lane) { u32(1) << lane } else { 0 }
  }

  bits != 0
}

// A lane's rotation. If it isn't needed, its cosine is exactly 1.
pub data Turn { is_needed: Bool, cos: F32, sin: F32 }

pub spec fn Turn.is_valid(self) -> Bool { @is_needed or identical(@cos, F32(1.0)) }

pub spec fn Turn.follows(self, gap: F32, pq: F32) -> Bool {
  if @is_needed { identical((@cos, @sin), plain.angle(gap, pq)) } else { @is_valid() }
}

// What the plain version does to a matrix's columns.
pub spec fn Turn.of_columns(self, m: Matrix, plane: Plane) -> Matrix {
  if @is_needed { plain.turn_columns(m, plane, @cos, @sin) } else { m }
}

// Returns `amount`, or 0 if the turn isn't needed. Taking that 0 from a number changes none of its
// bits, where adding 0 would turn -0 into 0. This costs less than choosing between two results.
pub inline fn Turn.only_if_needed(self, amount: F32) -> F32 {
  if @is_needed { amount } else { 0.0 }
}

// Turns two columns in their plane.
pub inline fn turned(m: Matrix, plane: Plane, turn: Turn) -> Matrix {
  claim if turn.is_valid() { identical(result, turn.of_columns(m, plane)) }

  (p, q) = (plane.p, plane.q)
  (a, b) = (m.columns[p], m.columns[q])
  with_columns(m, p, q, turn.blend(a, -turn.sin, b), turn.blend(b, turn.sin, a))
}

// Returns `cos * v + sin * other`.
inline fn Turn.blend(self, v: Vector, sin: F32, other: Vector) -> Vector {
  claim if @is_needed { identical(result, plain.blend(@cos, v, sin, other)) }

  claim if @is_valid() and not @is_needed { identical(result, v) } by {
    one_changes_nothing(v.x)
    one_changes_nothing(v.y)
    one_changes_nothing(v.z)
  }

  vec3(
    @cos.mul_add(v.x, -@only_if_needed(-sin * other.x)),
    @cos.mul_add(v.y, -@only_if_needed(-sin * other.y)),
    @cos.mul_add(v.z, -@only_if_needed(-sin * other.z)),
  )
}

// The prover works out `mul_add` for constants, and bounds it for finite numbers.
proof fn one_changes_nothing(x: F32) {
  claim identical(F32(1.0).mul_add(x, -0.0), x)

  one: F32 = 1.0
  infinity = F32.infinity()
  prove identical(one.mul_add(F32.nan(), -0.0), F32.nan())
  prove identical(one.mul_add(infinity, -0.0), infinity)
  prove identical(one.mul_add(-infinity, -0.0), -infinity)
  prove identical(one.mul_add(0.0, -0.0), F32(0.0))
  prove identical(one.mul_add(-0.0, -0.0), F32(-0.0))
  prove if x.is_finite() { one.mul_add(x, -0.0) == x }
}

inline fn with_columns(m: Matrix, p: Axis, q: Axis, a: Vector, b: Vector) -> Matrix {
  var out = m
  out.columns[p] = a
  out.columns[q] = b
  out
}

// The swaps that sort three values from greatest to least, which can be repeated on columns.
pub data Order { swaps_xy: Bool, swaps_xz: Bool, swaps_yz: Bool, sorted: Vector }

pub inline fn Order.of(v: Vector) -> Order {
  (swaps_xy, x, y) = descending(v.x, v.y)
  (swaps_xz, greatest, z) = descending(x, v.z)
  (swaps_yz, middle, least) = descending(y, z)
  Order { swaps_xy, swaps_xz, swaps_yz, sorted: vec3(greatest, middle, least) }
}

inline fn descending(a: F32, b: F32) -> (Bool, F32, F32) {
  (a < b, if a < b { b } else { a }, if a < b { a } else { b })
}

pub inline fn Order.apply(self, m: Matrix) -> Matrix {
  (x, y) = exchanged(@swaps_xy, m.columns[0], m.columns[1])
  (first, z) = exchanged(@swaps_xz, x, m.columns[2])
  (second, third) = exchanged(@swaps_yz, y, z)
  Matrix { columns: [first, second, third] }
}

// A bare swap of two columns would turn a rotation into a mirror image, so this also reverses one.
inline fn exchanged(is_chosen: Bool, a: Vector, b: Vector) -> (Vector, Vector) {
  (choose(is_chosen, b, a), choose(is_chosen, -a, b))
}

// The reversals that make the largest coordinates of the first and last axes positive, which can be
// repeated on another matrix's columns.
pub data Pointing { reverses_first: Bool, reverses_last: Bool }

pub inline fn Pointing.of(axes: Matrix) -> Pointing {
  [first, _, last] = axes.columns
  Pointing { reverses_first: leading(first) < 0.0, reverses_last: leading(last) < 0.0 }
}

// Reversing just one column would turn a rotation into a mirror image, so the middle one joins it.
pub inline fn Pointing.apply(self, m: Matrix) -> Matrix {
  [a, b, c] = m.columns
  middle = choose(@reverses_first != @reverses_last, -b, b)
  Matrix { columns: [choose(@reverses_first, -a, a), middle, choose(@reverses_last, -c, c)] }
}

// The earliest of the coordinates that are farthest from 0.
inline fn leading(v: Vector) -> F32 { farther(farther(v.x, v.y), v.z) }

inline fn farther(a: F32, b: F32) -> F32 {
  if b.abs() > a.abs() { b } else { a }
}

// Powers of two that bring a matrix's largest entry to between 1 and 2, so that products of four
// entries neither overflow nor vanish. It takes two, since 2^149 isn't an F32.
pub data Scale { coarse: F32, fine: F32 }

const exponent_bits: u32 = 0x7f80_0000

pub inline fn Scale.for_largest(entry: F32) -> Scale {
  claim identical(result, Scale { coarse: plain.coarse(entry), fine: plain.fine(entry) })

  coarse: F32 = if entry < 1e30 { 16_777_216.0 } else { 0.5 }
  exponent = (entry * coarse).bits() & exponent_bits
  Scale { coarse, fine: reciprocal(F32.from_bits(exponent)) }
}

pub inline fn Scale.apply(self, v: Vector) -> Vector { v * @coarse * @fine }

pub inline fn Scale.undo(self, v: Vector) -> Vector { v * reciprocal(@fine) * reciprocal(@coarse) }

// Inverts a power of two by negating its exponent.
inline fn reciprocal(power: F32) -> F32 { F32.from_bits(0x7f00_0000 -% power.bits()) }

pub type Rank = u32 where it <= 3

// Counts the values that aren't negligible beside the largest.
pub inline fn rank(values: Vector) -> Rank {
  least = rank_tolerance * largest(values)
  u32(values.x.abs() > least) + u32(values.y.abs() > least) + u32(values.z.abs() > least)
}

pub inline fn dot(a: Vector, b: Vector) -> F32 { a.z.mul_add(b.z, a.y.mul_add(b.y, a.x * b.x)) }

pub inline fn largest(v: Vector) -> F32 { larger(larger(v.x.abs(), v.y.abs()), v.z.abs()) }

// Unlike the vector's own method, this has no branches.
pub inline fn is_finite(v: Vector) -> Bool {
  claim result == v.is_finite()

  fits(v.x) & fits(v.y) & fits(v.z)
}

inline fn fits(x: F32) -> Bool {
  claim result == x.is_finite()

  x.abs() <= F32.max_value()
}

// Unlike `max`, this has no rule for NaN, and so is one instruction.
pub inline fn larger(a: F32, b: F32) -> F32 {
  if a > b { a } else { b }
}

pub inline fn choose(is_first: Bool, a: Vector, b: Vector) -> Vector {
  vec3(
    if is_first { a.x } else { b.x },
    if is_first { a.y } else { b.y },
    if is_first { a.z } else { b.z },
  )
}
